import ./green { Green, Troupe }
import ./muddles { Burst }
import ./samples { chain, hoops, plan_from }

test "the opposite keys, in the opposite order, undo any dance a press at a time" (
  troupe: Troupe,
  figure: Figure,
  bursts: [Burst; 8],
) {
  set_time_limit(120s)
  var score = Score(troupe), presses = List<(Dancer, Nudge, Figure?, Green)>(), aside = Aside()
  for burst in bursts {
    dancer = burst.who % 3
    rings: Figure? = if burst.is_alone { none } else { figure }
    for _ in 0..burst.presses {
      before = copy score.green()
      burst.nudge.lead(edit score, edit aside, dancer, rings: rings)

      // A press that moves nobody is no part of the dance.
      if score.green() == before { break }
      presses.push((dancer, burst.nudge, rings, before))
    }
  }

  for (dancer, nudge, rings, before) in reverse presses {
    nudge.opposite().lead(edit score, edit aside, dancer, rings: rings)
    expect score.green() == before
  }
}

test "a press that's forgotten is still undone by the opposite key, from odd beats as from even" {
  (figure, beat) = (chain, each(2..60))
  var score = Score(:twelve), aside = Aside()
  for _ in 0..beat { score.perform(:rings(figure, :counterclockwise)) }
  (before, first) = (copy score.green(), each(Nudge.counterclockwise, Nudge.clockwise))
  for nudge in [first, first.opposite()] { nudge.lead(edit score, edit aside, 0, rings: figure) }
  expect score.green() == before
}

test "a forgotten press that ran the ribbons out after one beat is undone by one beat" {
  var score = Score(:twelve), aside = Aside()
  figure = chain
  while Nudge.counterclockwise.lead(edit score, edit aside, 0, rings: figure) == :danced {}
  expect score.beat() == 783
  Nudge.clockwise.lead(edit score, edit aside, 0, rings: figure)
  expect score.beat() == 782
}

test "a press from the first beat stops at the bare pole, and replaces nothing" {
  var score = plan_from([(hoops, 2)]).score(:twelve), aside = Aside()
  cues = copy score.cues
  score.seek(1)
  Nudge.clockwise.lead(edit score, edit aside, 0, rings: hoops)
  expect score.beat() == 0 and score.cues == cues
}

test "stepping to the other side before turning back still twists two ribbons" {
  var score = Score(:twelve), aside = Aside()
  (who, sidestep) = each((0, Nudge.outward), (1, Nudge.inward))
  for _ in 0..15 { Nudge.counterclockwise.lead(edit score, edit aside, 0) }
  for _ in 0..5 { sidestep.lead(edit score, edit aside, who) }
  for _ in 0..15 { Nudge.clockwise.lead(edit score, edit aside, 0) }
  expect score.green().plait.crossings.map(it => (it.over, it.under)) == [(1, 0), (0, 1)]
}
