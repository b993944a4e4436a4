{"troupe":"twelve","runs":[
  {"cue":{"rings":[{"outs":1,"ins":1,"is_in_pairs":false},"counterclockwise"]},"beats":178},
  {"cue":{"all":"outward"},"beats":18},
  {"cue":{"walk":[0,{"from":{"bearing":540,"radius":450},"to":{"bearing":660,"radius":450}}]},"beats":41},
  {"cue":{"walk":[0,{"from":{"bearing":660,"radius":450},"to":{"bearing":60,"radius":450}}]},"beats":41},
  {"cue":{"walk":[0,{"from":{"bearing":60,"radius":450},"to":{"bearing":180,"radius":450}}]},"beats":41},
  {"cue":{"walk":[0,{"from":{"bearing":180,"radius":450},"to":{"bearing":300,"radius":450}}]},"beats":41},
  {"cue":{"walk":[0,{"from":{"bearing":300,"radius":450},"to":{"bearing":420,"radius":450}}]},"beats":41},
  {"cue":{"walk":[0,{"from":{"bearing":420,"radius":450},"to":{"bearing":520,"radius":450}}]},"beats":34}
],"beat":435}
