{"troupe":"twelve","runs":[
  {"cue":{"rings":[{"outs":1,"ins":1,"is_in_pairs":false},"counterclockwise"]},"beats":178},
  {"cue":{"drag":[0,{"bearing":540,"radius":312},{"bearing":660,"radius":290}]},"beats":40},
  {"cue":{"drag":[0,{"bearing":660,"radius":290},{"bearing":60,"radius":290}]},"beats":40},
  {"cue":{"drag":[0,{"bearing":60,"radius":290},{"bearing":180,"radius":340}]},"beats":40},
  {"cue":{"drag":[0,{"bearing":180,"radius":340},{"bearing":300,"radius":290}]},"beats":40},
  {"cue":{"drag":[0,{"bearing":300,"radius":290},{"bearing":180,"radius":340}]},"beats":40},
  {"cue":{"drag":[0,{"bearing":180,"radius":340},{"bearing":60,"radius":290}]},"beats":40},
  {"cue":{"rings":[{"outs":1,"ins":1,"is_in_pairs":true},"counterclockwise"]},"beats":60}
],"beat":455}
