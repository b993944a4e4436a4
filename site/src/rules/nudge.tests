import ./green { Green, Troupe }

// A key is held down, for one dancer or for the rings.
data Hold { who: u8, nudge: Nudge, presses: u8, is_alone: Bool }

test "the opposite keys, in the opposite order, undo any dance a press at a time" (
  troupe: Troupe,
  figure: Figure,
  holds: [Hold; 8],
) {
  set_time_limit(120s)
  var score = Score(troupe), presses = List<(Dancer, Nudge, Figure?, Green)>(), aside = Aside()
  for hold in holds {
    dancer = hold.who % 3
    rings: Figure? = if hold.is_alone { none } else { figure }
    for _ in 0..hold.presses {
      before = copy score.green()
      hold.nudge.lead(edit score, edit aside, dancer, rings: rings)

      // A press that moves nobody is no part of the dance.
      if score.green() == before { break }
      presses.push((dancer, hold.nudge, rings, before))
    }
  }

  for (dancer, nudge, rings, before) in reverse presses {
    nudge.opposite().lead(edit score, edit aside, dancer, rings: rings)
    expect score.green() == before
  }
}

test "stepping to the other side before turning back still twists two ribbons" {
  var score = Score(:twelve), aside = Aside()
  (who, sidestep) = each((0, Nudge.outward), (1, Nudge.inward))
  for _ in 0..15 { Nudge.counterclockwise.lead(edit score, edit aside, 0) }
  for _ in 0..5 { sidestep.lead(edit score, edit aside, who) }
  for _ in 0..15 { Nudge.clockwise.lead(edit score, edit aside, 0) }
  expect score.green().plait.crossings.map(it => (it.over, it.under)) == [(1, 0), (0, 1)]
}
