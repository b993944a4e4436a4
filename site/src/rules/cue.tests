const spot = Spot { bearing: 1, radius: 2 }
const spot_text = `{"bearing":1,"radius":2}`
const figure_text = `{"outs":3,"ins":4,"is_in_pairs":false}`

test "each cue is saved under the name that it always had" {
  (stroke, stroke_text) = (Stroke { from: none, to: spot }, "\{\"to\":{spot_text}\}")
  figure = Figure { outs: 3, ins: 4 }
  (cue, name, values) = each(
    (Cue.rings(figure, :clockwise), "rings", "[{figure_text},\"clockwise\"]"),
    (Cue.planned(figure, 5), "planned", "[{figure_text},5]"),
    (Cue.plain_walk(:inward), "all", "\"inward\""),
    (Cue.planned_walk(:inward, figure, 5), "planned_all", "[\"inward\",{figure_text},5]"),
    (Cue.solo_drag(0, spot, spot), "pointer", "[0,{spot_text},{spot_text}]"),
    (Cue.solo_nudge(0, stroke), "walk", "[0,{stroke_text}]"),
    (Cue.nudge_after_a_gap(0, stroke), "rejoin", "[0,{stroke_text}]"),
    (Cue.old_drag(0, spot, spot), "drag", "[0,{spot_text},{spot_text}]"),
    (Cue.old_nudge(0, spot), "solo", "[0,{spot_text}]"),
  )

  text = "\{\"{name}\":{values}\}"
  expect json.encode(cue) == text and json.decode<Cue>(text) == cue
}
