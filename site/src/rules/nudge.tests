import random
import ./cueing { figure_after }
import ./drag { Earlier, muddled }
import ./figure { Classic }
import ./green { Green, Troupe }
import ./plan { FewRows, plan_from }
import ./together { Direction, walk_all }

// A key is held down, for one dancer or for the rings.
data Hold { who: u8, nudge: Nudge, presses: u8, is_alone: Bool }

test "the opposite keys, in the opposite order, undo any dance a press at a time" (
  troupe: Troupe,
  figure: Figure,
  holds: [Hold; 8],
) {
  set_time_limit(120s)
  var score = Score(troupe), presses = List<(Dancer, Nudge, Figure?, Green)>(), aside = Aside()
  for hold in holds {
    dancer = hold.who % 3
    rings: Figure? = if hold.is_alone { none } else { figure }
    for _ in 0..hold.presses {
      before = copy score.green()
      hold.nudge.lead(edit score, edit aside, dancer, rings: rings)

      // A press that moves nobody is no part of the dance.
      if score.green() == before { break }
      presses.push((dancer, hold.nudge, rings, before))
    }
  }

  for (dancer, nudge, rings, before) in reverse presses {
    nudge.opposite().lead(edit score, edit aside, dancer, rings: rings)
    expect score.green() == before
  }
}

// The keys of a page, which also keeps the figure that's chosen.
data Keyboard { score: Score, figure: Figure, aside: Aside = Aside(), presses: Presses = Presses() }

fn Keyboard.press(edit self, nudge: Nudge, dancer: Dancer, is_alone: Bool) {
  from = @score.beat()
  _ = @presses.lead(
    edit @score,
    edit @aside,
    nudge,
    dancer,
    rings: if is_alone { none } else { @figure },
  )
  @figure = figure_after(@score, from, @figure)
}

fn expect_the_opposite_keys_to_undo(take keys: Keyboard, holds: [Hold]) {
  var presses = List<(Nudge, Dancer, Bool, Green)>()
  for hold in holds {
    (nudge, dancer) = (hold.nudge, Dancer(hold.who % 3))
    is_alone = hold.is_alone or nudge is :inward | :outward
    for _ in 0..=hold.presses % 12 {
      before = copy keys.score.green()
      keys.press(nudge, dancer, is_alone)
      after = copy keys.score.green()
      if after == before { break }

      // Each press is undone and made again at once.
      for (key, expected) in [(nudge.opposite(), before), (nudge, after)] {
        keys.press(key, dancer, is_alone)
        expect keys.score.green() == expected
      }

      // One that has been taken back is over, since something new may replace its beats.
      if presses.last() == (nudge.opposite(), dancer, is_alone, after) {
        _ = presses.pop()
      } else {
        presses.push((nudge, dancer, is_alone, before))
      }
    }
  }

  for (nudge, dancer, is_alone, before) in reverse presses {
    keys.press(nudge.opposite(), dancer, is_alone)
    expect keys.score.green() == before
  }
}

test "the opposite keys put everything back, from any beat of any dance, whatever is chosen" (
  troupe: Troupe,
  earlier: [Earlier; 3],
  parts: [(Figure, FewRows); 2]?,
  walk: Direction?,
  chosen: Figure,
  holds: [Hold; 3],
  seed: u32,
) {
  set_time_limit(120s)
  var score = if parts is some(both) {
    plan_from(both).score(troupe)
  } else {
    muddled(troupe, earlier)
  }

  var rng = random.new(seed), aside = Aside()
  for _ in 0..rng.below(3) { Nudge.all[rng.below(4)].lead(edit score, edit aside, 0) }
  if walk is some(direction) { walk_all(edit score, direction) }

  // It's often near the bare pole or the end, where a press may be cut short.
  last = score.cues.size
  score.seek([rng.below(5), rng.below(last + 1), last - rng.below(5)][rng.below(3)])
  expect_the_opposite_keys_to_undo(Keyboard { score, figure: chosen }, holds)
}

test "the opposite keys put the rings back from any beat, down to the end of the ribbons" {
  set_time_limit(120s)
  (figure, nudge) = (Classic.grand_chain.figure, each(Nudge.counterclockwise, Nudge.clockwise))
  var score = Score(:twelve)
  loop {
    holds = [Hold { who: 0, nudge, presses: 1, is_alone: false }]
    expect_the_opposite_keys_to_undo(Keyboard { score, figure }, holds)
    if score.perform(:rings(figure, :counterclockwise)) != :danced { break }
  }
}

test "a press that's forgotten is still undone by the opposite key, from odd beats as from even" {
  (figure, beat) = (Classic.grand_chain.figure, each(2..60))
  var score = Score(:twelve), aside = Aside()
  for _ in 0..beat { score.perform(:rings(figure, :counterclockwise)) }
  (before, first) = (copy score.green(), each(Nudge.counterclockwise, Nudge.clockwise))
  for nudge in [first, first.opposite()] { nudge.lead(edit score, edit aside, 0, rings: figure) }
  expect score.green() == before
}

test "a forgotten press that ran the ribbons out after one beat is undone by one beat" {
  var score = Score(:twelve), aside = Aside()
  figure = Classic.grand_chain.figure
  while Nudge.counterclockwise.lead(edit score, edit aside, 0, rings: figure) == :danced {}
  expect score.beat() == 783
  Nudge.clockwise.lead(edit score, edit aside, 0, rings: figure)
  expect score.beat() == 782
}

test "a press from the first beat stops at the bare pole, and replaces nothing" {
  var score = plan_from([(Classic.hoops.figure, 2)]).score(:twelve), aside = Aside()
  cues = copy score.cues
  score.seek(1)
  Nudge.clockwise.lead(edit score, edit aside, 0, rings: Classic.hoops.figure)
  expect score.beat() == 0 and score.cues == cues
}

test "stepping to the other side before turning back still twists two ribbons" {
  var score = Score(:twelve), aside = Aside()
  (who, sidestep) = each((0, Nudge.outward), (1, Nudge.inward))
  for _ in 0..15 { Nudge.counterclockwise.lead(edit score, edit aside, 0) }
  for _ in 0..5 { sidestep.lead(edit score, edit aside, who) }
  for _ in 0..15 { Nudge.clockwise.lead(edit score, edit aside, 0) }
  expect score.green().plait.crossings.map(it => (it.over, it.under)) == [(1, 0), (0, 1)]
}
