{"troupe":"twelve","runs":[
  {"cue":{"planned":[{"outs":1,"ins":1,"is_in_pairs":false},0]},"beats":50},
  {"cue":{"planned":[{"outs":3,"ins":3,"is_in_pairs":false},3]},"beats":10},
  {"cue":{"all":"inward"},"beats":48},
  {"cue":{"all":"outward"},"beats":54},
  {"cue":{"rings":[{"outs":3,"ins":3,"is_in_pairs":false},"counterclockwise"]},"beats":90}
],"beat":252}
