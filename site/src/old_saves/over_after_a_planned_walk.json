{"troupe":"twelve","runs":[
  {"cue":{"planned":[{"outs":1,"ins":1,"is_in_pairs":false},0]},"beats":50},
  {"cue":{"planned":[{"outs":3,"ins":3,"is_in_pairs":false},3]},"beats":10},
  {"cue":{"planned_all":["outward",{"outs":3,"ins":3,"is_in_pairs":false},3]},"beats":23},
  {"cue":{"pointer":[0,{"bearing":183,"radius":420},{"bearing":183,"radius":450}]},"beats":1},
  {"cue":{"pointer":[0,{"bearing":183,"radius":450},{"bearing":283,"radius":450}]},"beats":34},
  {"cue":{"pointer":[0,{"bearing":283,"radius":450},{"bearing":383,"radius":450}]},"beats":34}
],"beat":152}
