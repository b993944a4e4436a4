// A dance whose later beats are replaced is set aside, and waits in a line to be brought back.
import ./cue { Cue }
import ./performance { Outcome, each_beat_leads_to_the_last, performed }
import ./score { Score }

const most_kept = 10

pub type Aside { pub readonly line: List<Score> = [] }
  claim @line.size <= 10

pub fn Aside.new() -> Aside { Aside {} }

// Dances a cue. If that replaces later beats with a passing in them, the dance is set aside.
pub fn Aside.perform(edit self, edit score: Score, cue: Cue) -> ignorable Outcome {
  require cue.suits(score.troupe)

  claim if not (old score.cues).is_prefix_of(score.cues) and weaves_later(old score) {
    @line == [old score] + (old @line)[..min(old @line.size, 9)]
  } else {
    @line == old @line
  }

  // The line never stands in the way of the dance.
  spec so_far = (old score.cues)[..old score.beat()] + [cue]
  claim (result == :danced) == (performed(old score.troupe, so_far) is not none)
  claim if result == :danced { score.cues[..score.beat()] == so_far } else { score == old score }

  // A long dance is slow to copy.
  if (score.cues.get(score.beat()) else cue) == cue { return score.perform(cue) }

  before = copy score
  outcome = score.perform(cue)
  if outcome == :danced and has_a_passing_to_come(before) { @keep(before) }
  outcome
}

// The plait at some later beat isn't what it is now.
spec fn weaves_later(score: Score) -> Bool {
  any beat in score.beat() + 1..=score.cues.size {
    performed(score.troupe, score.cues[..beat])?.trail.green.plait != score.green().plait
  }
}

// Two passings can't cancel within a beat, since nobody turns round in one.
fn has_a_passing_to_come(score: Score) -> Bool {
  claim result == weaves_later(score)

  var ahead = copy score
  for beat in score.beat() + 1..=score.cues.size {
    ahead.seek(beat)
    if ahead.green().plait != score.green().plait { return true }
  }

  false
}

// Changes a dance for another. It's set aside, unless it has no passing or is that very dance.
pub fn Aside.replace(edit self, edit score: Score, take next: Score) {
  claim score == old next

  spec is_the_same = old (score.troupe == next.troupe and score.cues == next.cues)
  claim if weaves(old score) and not is_the_same {
    @line == [old score] + (old @line)[..min(old @line.size, 9)]
  } else {
    @line == old @line
  }

  if (score.troupe != next.troupe or score.cues != next.cues) and has_a_passing(score) {
    @keep(score)
  }

  score = next
}

// Something is woven at some beat, even if it's taken out again.
spec fn weaves(score: Score) -> Bool {
  any beat in 0..=score.cues.size {
    performed(score.troupe, score.cues[..beat]) is some(then)
      and not then.trail.green.plait.crossings.is_empty()
  }
}

fn has_a_passing(score: Score) -> Bool {
  claim result == weaves(score)

  // A long dance is slow to unwind.
  if not score.green().plait.crossings.is_empty() { return true }

  var unwound = copy score
  unwound.seek(0)

  // From a bare pole, any change is something woven.
  prove every beat in 0..=score.cues.size {
    performed(score.troupe, score.cues[..beat]) is not none
  } by {
    each_beat_leads_to_the_last(score.troupe, score.cues, beat)
  }

  has_a_passing_to_come(unwound)
}

// Puts a dance first in line.
pub fn Aside.keep(edit self, take score: Score) {
  @line.insert(0, score)
  @line.truncate(most_kept)
}

// Changes a dance for the first in line, and sends it to the back.
pub fn Aside.swap(edit self, take score: Score) -> Score {
  require not @line.is_empty()

  // No dance is lost or altered.
  claim [result] + @line == old @line + [old score]

  first = @line.remove(0)
  @line.push(score)
  first
}
