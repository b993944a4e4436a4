// What the rules' tests share to make a dance, and to read one.
import json
import ./aside { Aside }
import ./cue { Stroke }
import ./cueing { cue_for_walk }
import ./drag { Drag }
import ./figure { Classic, Figure }
import ./green { Dancer, Spot }
import ./lead { dance_out }
import ./notation { Notation }
import ./performance { Outcome }
import ./plait { Crossing }
import ./plan { Plan }
import ./score { Score }
import ./together { Direction }

pub const chain = Classic.grand_chain.figure
pub const hoops = Classic.hoops.figure

// Twelve dancers after so many beats of a grand chain.
pub fn chain_of(beats: Int) -> Score {
  var score = Score(:twelve)
  for _ in 0..beats { score.perform(:rings(chain, :counterclockwise)) }
  score
}

// Returns how many beats it took them to come to rest.
pub fn walk_all(edit score: Score, direction: Direction) -> ignorable Int {
  var aside = Aside()
  from = score.beat()
  expect dance_out(edit score, edit aside, cue_for_walk(score, direction)) == :stood_still
  score.beat() - from
}

// The parts, cut short where they'd pass the last row.
pub fn plan_of(parts: [(Figure, Int)]) -> Plan {
  var plan = Plan()
  for (figure, rows) in parts {
    room = 39 - plan.rows()
    if room == 0 { break }
    plan.add(figure)
    plan.set_rows(plan.parts.size - 1, min(rows, room))
  }

  plan
}

pub type FewRows = Int where 1 <= it <= 12

pub fn plan_from(parts: [(Figure, FewRows)]) -> Plan {
  plan_of(parts.map(((figure, rows)) => (figure, Int(rows))))
}

pub fn spot_at(ticks: Int, radius: Int) -> Spot { Spot { bearing: ticks.floor_mod(720), radius } }

// Goes from so many degrees to so many, ten at a time.
pub fn circle(from: Int, to: Int, radius: Int) -> List<Spot> {
  step = if from < to { 10 } else { -10 }
  List.filled_by((to - from) / step + 1, move => spot_at(2 * (from + move * step), radius))
}

// Takes hold of a dancer, drags her through some spots, and lets go.
pub fn drag_through(
  edit score: Score,
  dancer: Dancer,
  path: [Spot],
  rings: Figure? = none,
) -> ignorable Outcome {
  var outcome = Outcome.stood_still, drag = Drag(score, dancer), aside = Aside()
  for spot in path {
    outcome = drag.move(edit score, edit aside, spot, rings: rings)
  }

  outcome
}

// Twelve dancers at a bare pole, after the first has been dragged along a path.
pub fn dragged(path: [Spot]) -> Score {
  var score = Score(:twelve)
  drag_through(edit score, 0, path)
  score
}

pub fn reloaded(score: Score) -> Score {
  json.decode<Notation>(json.encode(Notation.of_score(score))).score()
}

pub fn listed(score: Score) -> List<Text> {
  score.green().plait.crossings.map(it => "{it.over}/{it.under}")
}

// The crossings that have been laid or taken out since a beat, latest first.
pub fn changes_since(take score: Score, first: Int) -> List<Crossing> {
  var changes = List<Crossing>()
  for beat in reverse first..score.beat() {
    after = copy score.green().plait.crossings
    score.seek(beat)
    before = score.green().plait.crossings
    if before == after { continue }
    changes.extend(after.filter(it => not before.has(it)).reversed())
    changes.extend(before.filter(it => not after.has(it)))
  }

  changes
}

// Whether she has gone outside just those who stood inside a stroke, of all that she has passed
// since a beat.
pub fn has_kept_to(take score: Score, first: Int, dancer: Dancer, stroke: Stroke) -> Bool {
  for beat in reverse first..score.beat() {
    after = copy score.green().plait.crossings
    score.seek(beat)
    before = score.green().plait.crossings
    for crossing in after.filter(it => not before.has(it))
        + before.filter(it => not after.has(it)) {
      is_outside = crossing.over == dancer
      other = score.green().spots[if is_outside { crossing.under } else { crossing.over }]
      if is_outside != (stroke.at(other.bearing).radius > other.radius) { return false }
    }
  }

  true
}
