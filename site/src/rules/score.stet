// A score is the dance as the teacher led it, a beat at a time, with a place in it that can be
// moved back and forth.
import ./aside { Aside }
import ./cue { Cue, RowsBefore, Stroke }
import ./figure { Classic, Figure }
import ./green { Dancer, Green, Spot, Troupe, ticks_per_turn }
import ./performance { Outcome, Performance, each_beat_leads_to_the_last, performed }
import ./plait { Way }
import ./route { distance_round, leeway }
import ./tether { most_rows }
import ./together { Direction, have_walked, only_in_or_out }

// No goal is more than half a turn away, and a dancer who can move goes at least a tick in a beat.
pub const most_beats_to_a_goal = ticks_per_turn / 2

// All in, All out and drags that have been led back don't stand in the way of rings that turn back.
// Keys unwind their own beats.
fn may_unwind_with_the_rings(cue: Cue) -> Bool {
  cue.direction() is not none or cue.stroke()?.from is not none
}

pub type Score {
  pub readonly troupe: Troupe,
  pub readonly cues: List<Cue> = [],
  // For each cue that has been danced, how many steps came before it.
  marks: List<Size> = [],
  performance: Performance,
}
  claim @marks.size <= @cues.size
  claim (@marks.first() else @performance.trail.steps.size) == 0
  claim every cue in @cues { cue.suits(@troupe) }
  // However it came to this beat, it's just as if its cues had been danced straight to here.
  claim performed(@troupe, @cues[..@marks.size]) == @performance
  // The rest of them can be danced too.
  claim performed(@troupe, @cues) is not none
  claim every beat, mark in @marks {
    performed(@troupe, @cues[..beat]) is some(earlier) and earlier.trail.steps.size == mark
  }

pub fn Score.new(troupe: Troupe) -> Score { Score { troupe, performance: Performance(troupe) } }

pub fn Score.green(self) -> read Green { @performance.trail.green }

// How many of the cues have been danced.
pub fn Score.beat(self) -> Size { @marks.size }

// How many beats in a row, up to this one, have such a cue.
pub fn Score.latest_beats(self, is_such: fn(Cue) -> Bool) -> Int {
  @beat() - 1 - (@cues[..@beat()].find_last_where(cue => not is_such(cue)) else -1)
}

// Whether the last row has been woven, and the latest cue can't be danced again.
pub fn Score.has_run_out(self) -> Bool {
  @green().plait.rows() == most_rows and @performance.after(@cues[@beat() - 1]) is none
}

// The figure and the way that the rings dance next, or else those that they last danced. All in
// and All out don't count as coming next, and in a plan they stand for their part.
fn Score.ring_dance(self) -> (Figure, Way) {
  walks = @cues[@beat()..].find_where(cue => cue.direction() is none) else @cues.size
  for cue in reverse @cues[..min(@beat() + walks + 1, @cues.size)] {
    if cue.ring_dance() is some(dance) { return dance }
    if cue.part() is some((figure, _)) { return (figure, :counterclockwise) }
  }

  (Classic.grand_chain.figure, :counterclockwise)
}

pub fn Score.figure(self) -> Figure { @ring_dance().0 }
pub fn Score.way(self) -> Way { @ring_dance().1 }

// Whether the dance has this beat, counting from 0, and the rings dance a part of a plan in it.
pub fn Score.is_planned(self, beat: Int) -> Bool { @cues.get(beat) is some(:planned(_, _)) }

// The figure that's chosen once the dance has moved here from another beat. It only changes among
// planned beats and their walks, which always come first in a dance.
pub fn Score.figure_after(self, from: Size, chosen: Figure) -> Figure {
  is_in_the_plan = [min(from, @beat()), @beat() - 1].any(at => @cues.get(at)?.part() is not none)
  if is_in_the_plan and from != @beat() { @figure() } else { chosen }
}

// The part of a plan that's being danced: that of the next beat, or else of the last. In old saves
// a walk doesn't remember its part, so that's the one before it.
fn Score.part(self) -> (Figure, RowsBefore)? {
  if @cues.get(@beat())?.part() is some(part) { return part }
  @cues[..@beat()].last_where(cue => cue is not :all(_))?.part()
}

// What the rings dance from here. With a part's own figure they keep its count, even past its end.
pub fn Score.cue_for_rings(self, figure: Figure, way: Way) -> Cue {
  claim result.ring_dance() == (figure, way)
  claim if @is_planned(@beat()) and (figure, way) == (@figure(), @way()) {
    result == @cues[@beat()]
  }

  beat = @beat()
  if @cues.get(beat)?.ring_dance() == (figure, way) { return @cues[beat] }
  if way == :counterclockwise
      and @part() is some((its_figure, rows_before))
      and its_figure == figure {
    return :planned(figure, rows_before)
  }

  :rings(figure, way)
}

// A beat of All in or All out from here.
pub fn Score.cue_for_all(self, direction: Direction) -> Cue {
  claim result.direction() == direction

  (figure, rows_before) = @part() else return :all(direction)
  :planned_all(direction, figure, rows_before)
}

// If the rings would have danced a part of a plan, they dance it with the same count after a beat
// of All in or All out has replaced the rest.
pub proof fn a_walk_keeps_the_count(
  before: Score,
  after: Score,
  direction: Direction,
  figure: Figure,
) {
  require after.cues == before.cues[..before.beat()] + [before.cue_for_all(direction)]
  require after.beat() == after.cues.size

  spec next = before.cue_for_rings(figure, :counterclockwise)
  claim if next is :planned(_, _) { after.cue_for_rings(figure, :counterclockwise) == next }
}

pub proof fn the_plait_is_empty_at_the_beginning(score: Score) {
  require score.beat() == 0

  claim score.green().plait.crossings.is_empty()
}

// A save needs only the troupe, the cues and the beat.
pub proof fn the_cues_and_the_beat_settle_everything(a: Score, b: Score) {
  require a.troupe == b.troupe and a.cues == b.cues and a.beat() == b.beat()

  claim a == b
}

// Dances a cue from here. Any later cues are dropped, unless this one was next anyway.
pub fn Score.perform(edit self, cue: Cue) -> ignorable Outcome {
  require cue.suits(@troupe)

  claim if result == :danced {
    @beat() == old @beat() + 1 and @cues[..@beat()] == (old @cues)[..old @beat()] + [cue]
  } else {
    self == old self
  }

  claim (result == :danced) == (performed(@troupe, (old @cues)[..old @beat()] + [cue]) is not none)
  claim @troupe == old @troupe
  claim if (old @cues).get(old @beat()) == cue {
    result == :danced and @cues == old @cues
  } else if result == :danced {
    @cues.size == @beat()
  }

  // All in and All out are never refused, and are a beat of the dance just when someone moves.
  claim if cue.direction() is some(direction) {
    only_in_or_out(old @green(), @green())
      and have_walked(old @green(), @green(), direction)
      and (result == :danced) == (@green() != old @green())
  }

  // A cue that's next anyway has been danced from just this state before.
  proof each_beat_leads_to_the_last(@troupe, @cues, min(@beat() + 1, @cues.size))

  mark = @performance.trail.steps.size
  outcome = @performance.follow(cue)
  prove (old @performance).after(cue)
    == (if outcome == :danced { some(@performance) } else { none })
  if outcome != :danced { return outcome }
  if @cues.get(@marks.size) != cue {
    @cues.truncate(@marks.size)
    @cues.push(cue)
  }

  @marks.push(mark)
  :danced
}

// Walks one dancer as near to a spot as she can get.
pub fn Score.lead_one(
  edit self,
  edit aside: Aside,
  dancer: Dancer,
  goal: Spot,
) -> ignorable Outcome {
  stroke = Stroke { from: none, to: goal }
  is_off = @performance.is_off_her_route(dancer)
  @dance_out(edit aside, if is_off { :rejoin(dancer, stroke) } else { :walk(dancer, stroke) })
}

// Repeats a soloist's cue until she comes to rest.
pub fn Score.dance_out(edit self, edit aside: Aside, cue: Cue) -> ignorable Outcome {
  for _ in 0..most_beats_to_a_goal {
    outcome = aside.perform(edit self, cue)
    if outcome != :danced { return outcome }
  }

  :danced
}

// Rings that turn back retrace their last beat, and don't add a new one.
pub fn Score.turn_rings(
  edit self,
  edit aside: Aside,
  figure: Figure,
  way: Way,
) -> ignorable Outcome {
  // Going forward through a plan with the dance's own figure replaces nothing.
  claim if old (@is_planned(@beat()) and every cue in @cues[..@beat()] { cue.part() is not none })
      and (figure, way) == old (@figure(), @way()) {
    @beat() == old @beat() + 1 and @cues == old @cues and aside.line == old aside.line
  }

  if @beat_to_retrace(way) is some(last) {
    @seek(last)
    return :danced
  }

  aside.perform(edit self, @cue_for_rings(figure, way))
}

// The rings' last beat, if going this way turns them back over it.
pub fn Score.beat_to_retrace(self, way: Way) -> Size? {
  last = try @cues[..@beat()].find_last_where(cue => not may_unwind_with_the_rings(cue))
  (_, last_way) = try @cues[last].ring_dance()
  if last_way != way and @is_back_at(last + 1) { last } else { none }
}

// The plait is as it was at an earlier beat, and everyone is about as far round as she was then.
fn Score.is_back_at(self, beat: Size) -> Bool {
  if beat == @beat() { return true }
  var earlier = copy @performance.trail
  earlier.retrace_to(@marks[beat])
  for dancer, spot in @green().spots {
    if distance_round(spot, earlier.green.spots[dancer]) > leeway { return false }
  }

  @green().plait == earlier.green.plait
}

// Dances backward or forward to a beat, or to the end that's nearest to it.
pub fn Score.seek(edit self, beat: Int) {
  // By the claims on Score, the dancers and the plait are then as they were at that beat.
  claim @beat() == beat.clamp(0, @cues.size)
  claim @cues == old @cues and @troupe == old @troupe
  claim if beat <= 0 { @green().plait.crossings.is_empty() }

  goal = beat.clamp(0, @cues.size)
  if goal < @beat() {
    proof each_beat_leads_to_the_last(@troupe, @cues[..@beat()], goal)
    @performance.retrace_to(@marks[goal])
    @marks.truncate(goal)
  } else {
    for cue in copy @cues[@beat()..goal] { @perform(cue) }
  }
}
