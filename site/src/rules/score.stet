// A score is the dance as the teacher led it, a beat at a time, with a place in it that can be
// moved back and forth.
import ./cue { Cue }
import ./green { Green, Troupe }
import ./performance { Outcome, Performance, each_beat_leads_to_the_last, performed }
import ./together { have_walked, only_in_or_out }

pub type Score {
  pub readonly troupe: Troupe,
  pub readonly cues: List<Cue> = [],
  // For each cue that has been danced, how many steps came before it.
  marks: List<Size> = [],
  pub readonly performance: Performance,
}
  claim @marks.size <= @cues.size
  claim (@marks.first() else @performance.trail.steps.size) == 0
  claim every cue in @cues { cue.suits(@troupe) }
  // However it came to this beat, it's just as if its cues had been danced straight to here.
  claim performed(@troupe, @cues[..@marks.size]) == @performance
  // The rest of them can be danced too.
  claim performed(@troupe, @cues) is not none
  claim every beat, mark in @marks {
    performed(@troupe, @cues[..beat]) is some(earlier) and earlier.trail.steps.size == mark
  }

pub fn Score.new(troupe: Troupe) -> Score { Score { troupe, performance: Performance(troupe) } }

pub fn Score.green(self) -> read Green { @performance.trail.green }

// How many of the cues have been danced.
pub fn Score.beat(self) -> Size { @marks.size }

// The dancers and the plait as they were at a beat that has since been danced on from.
pub fn Score.green_at(self, beat: Size) -> Green {
  var earlier = copy @performance.trail
  earlier.retrace_to(@marks[beat])
  earlier.green
}

pub proof fn the_plait_is_empty_at_the_beginning(score: Score) {
  require score.beat() == 0

  claim score.green().plait.crossings.is_empty()
}

// A save needs only the troupe, the cues and the beat.
pub proof fn the_cues_and_the_beat_settle_everything(a: Score, b: Score) {
  require a.troupe == b.troupe and a.cues == b.cues and a.beat() == b.beat()

  claim a == b
}

// Dances a cue from here. Any later cues are dropped, unless this one was next anyway.
pub fn Score.perform(edit self, cue: Cue) -> ignorable Outcome {
  require cue.suits(@troupe)

  claim if result == :danced {
    @beat() == old @beat() + 1 and @cues[..@beat()] == (old @cues)[..old @beat()] + [cue]
  } else {
    self == old self
  }

  claim (result == :danced) == (performed(@troupe, (old @cues)[..old @beat()] + [cue]) is not none)
  claim @troupe == old @troupe
  claim if (old @cues).get(old @beat()) == cue {
    result == :danced and @cues == old @cues
  } else if result == :danced {
    @cues.size == @beat()
  }

  // All in and All out are never refused, and are a beat of the dance just when someone moves.
  claim if cue.direction() is some(direction) {
    only_in_or_out(old @green(), @green())
      and have_walked(old @green(), @green(), direction)
      and (result == :danced) == (@green() != old @green())
  }

  // A cue that's next anyway has been danced from just this state before.
  proof each_beat_leads_to_the_last(@troupe, @cues, min(@beat() + 1, @cues.size))

  mark = @performance.trail.steps.size
  outcome = @performance.follow(cue)
  prove (old @performance).after(cue)
    == (if outcome == :danced { some(@performance) } else { none })
  if outcome != :danced { return outcome }
  if @cues.get(@marks.size) != cue {
    @cues.truncate(@marks.size)
    @cues.push(cue)
  }

  @marks.push(mark)
  :danced
}

// Dances backward or forward to a beat, or to the end that's nearest to it.
pub fn Score.seek(edit self, beat: Int) {
  // By the claims on Score, the dancers and the plait are then as they were at that beat.
  claim @beat() == beat.clamp(0, @cues.size)
  claim @cues == old @cues and @troupe == old @troupe
  claim if beat <= 0 { @green().plait.crossings.is_empty() }

  goal = beat.clamp(0, @cues.size)
  if goal < @beat() {
    proof each_beat_leads_to_the_last(@troupe, @cues[..@beat()], goal)
    @performance.retrace_to(@marks[goal])
    @marks.truncate(goal)
  } else {
    for cue in copy @cues[@beat()..goal] { @perform(cue) }
  }
}
