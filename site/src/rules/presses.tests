import random
import ./cueing { figure_after }
import ./green { Green, Troupe }
import ./muddles { Burst, Earlier, muddled }
import ./samples { FewRows, chain, plan_from, walk_all }
import ./together { Direction }

// The keys of a page, which also keeps the figure that's chosen.
data Keyboard { score: Score, figure: Figure, aside: Aside = Aside(), presses: Presses = Presses() }

fn Keyboard.press(edit self, nudge: Nudge, dancer: Dancer, is_alone: Bool) {
  from = @score.beat()
  _ = @presses.lead(
    edit @score,
    edit @aside,
    nudge,
    dancer,
    rings: if is_alone { none } else { @figure },
  )
  @figure = figure_after(@score, from, @figure)
}

fn expect_the_opposite_keys_to_undo(take keys: Keyboard, bursts: [Burst]) {
  var presses = List<(Nudge, Dancer, Bool, Green)>()
  for burst in bursts {
    (nudge, dancer) = (burst.nudge, Dancer(burst.who % 3))
    is_alone = burst.is_alone or nudge is :inward | :outward
    for _ in 0..=burst.presses % 12 {
      before = copy keys.score.green()
      keys.press(nudge, dancer, is_alone)
      after = copy keys.score.green()
      if after == before { break }

      // Each press is undone and made again at once.
      for (key, expected) in [(nudge.opposite(), before), (nudge, after)] {
        keys.press(key, dancer, is_alone)
        expect keys.score.green() == expected
      }

      // One that has been taken back is over, since something new may replace its beats.
      if presses.last() == (nudge.opposite(), dancer, is_alone, after) {
        _ = presses.pop()
      } else {
        presses.push((nudge, dancer, is_alone, before))
      }
    }
  }

  for (nudge, dancer, is_alone, before) in reverse presses {
    keys.press(nudge.opposite(), dancer, is_alone)
    expect keys.score.green() == before
  }
}

test "the opposite keys put everything back, from any beat of any dance, whatever is chosen" (
  troupe: Troupe,
  earlier: [Earlier; 3],
  parts: [(Figure, FewRows); 2]?,
  walk: Direction?,
  chosen: Figure,
  bursts: [Burst; 3],
  seed: u32,
) {
  set_time_limit(120s)
  var score = if parts is some(both) {
    plan_from(both).score(troupe)
  } else {
    muddled(troupe, earlier)
  }

  var rng = random.new(seed), aside = Aside()
  for _ in 0..rng.below(3) { Nudge.all[rng.below(4)].lead(edit score, edit aside, 0) }
  if walk is some(direction) { walk_all(edit score, direction) }

  // It's often near the bare pole or the end, where a press may be cut short.
  last = score.cues.size
  score.seek([rng.below(5), rng.below(last + 1), last - rng.below(5)][rng.below(3)])
  expect_the_opposite_keys_to_undo(Keyboard { score, figure: chosen }, bursts)
}

test "the opposite keys put the rings back from any beat, down to the end of the ribbons" {
  set_time_limit(120s)
  (figure, nudge) = (chain, each(Nudge.counterclockwise, Nudge.clockwise))
  var score = Score(:twelve)
  loop {
    bursts = [Burst { who: 0, nudge, presses: 1, is_alone: false }]
    expect_the_opposite_keys_to_undo(Keyboard { score, figure }, bursts)
    if score.perform(:rings(figure, :counterclockwise)) != :danced { break }
  }
}
