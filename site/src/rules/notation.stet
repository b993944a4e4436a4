// A score as it's saved. Only the cues are written down, and they're danced again when it's read,
// so even a damaged copy can't make a plait that breaks the rules.
import json { Json }
import ./cue { Cue }
import ./green { Troupe }
import ./performance { each_beat_leads_to_the_last, performed }
import ./score { Score, the_cues_and_the_beat_settle_everything }

const longest_run = 999

type Beats = Int where 1 <= it <= longest_run

pub data Run { cue: Cue, beats: Beats }
pub Run is Json

pub data Notation { troupe: Troupe, runs: List<Run>, beat: Int }
pub Notation is Json

// The cue for each beat.
spec fn spelled_out(runs: [Run]) -> [Cue] {
  last = runs.last() else return []
  spelled_out(runs[..runs.size - 1]) + range_list(0, last.beats).map(_ => last.cue)
}

pub fn Notation.of_score(score: Score) -> Notation {
  claim result.troupe == score.troupe and result.beat == score.beat()
  claim spelled_out(result.runs) == score.cues

  var runs = List<Run>()
  for cue in score.cues {
    if runs.last() is some(run) and run.cue == cue and run.beats < longest_run {
      runs[runs.size - 1].beats += 1
    } else {
      runs.push(Run { cue, beats: 1 })
    }
  }

  Notation { troupe: score.troupe, runs, beat: score.beat() }
}

// A cue that can't be danced is left out.
pub fn Notation.score(self) -> Score {
  // Nothing is left out of a sound copy.
  spec cues = spelled_out(@runs)
  spec is_sound = performed(@troupe, cues) is not none and every cue in cues { cue.suits(@troupe) }
  claim result.troupe == @troupe and result.beat() == @beat.clamp(0, result.cues.size)
  claim if is_sound { result.cues == cues }

  var score = Score(@troupe)
  for at, run in @runs {
    invariant if is_sound { score.cues == spelled_out(@runs[..at]) }

    // This run's cues are the next in the whole list.
    proof earlier_runs_come_first(@runs, at + 1)
    spec first = score.cues.size

    prove if is_sound {
      every beat in first..first + run.beats { cues[beat] == run.cue }
    }

    prove if is_sound { cues[first] == run.cue }
    if not run.cue.suits(@troupe) { continue }
    for beat in 0..run.beats {
      invariant score.troupe == @troupe and score.beat() == score.cues.size
      invariant if is_sound { score.cues == cues[..first + beat] }

      prove if is_sound { performed(@troupe, cues[..first + beat + 1]) is not none } by {
        each_beat_leads_to_the_last(@troupe, cues, first + beat + 1)
      }

      score.perform(run.cue)
    }
  }

  score.seek(@beat)
  score
}

// A dance that's saved and read back is the same in every way, routes and later beats included.
pub proof fn a_save_reads_back(score: Score, saved: Notation, opened: Score) {
  require Notation.of_score(score) == saved and saved.score() == opened

  claim json.try_decode<Notation>(json.encode(saved)) == saved
  claim opened == score

  // They have the same troupe, cues and beat.
  the_cues_and_the_beat_settle_everything(opened, score)
}

proof fn earlier_runs_come_first(runs: [Run], count: Int) {
  require 0 <= count <= runs.size

  claim spelled_out(runs[..count]).is_prefix_of(spelled_out(runs))

  if count < runs.size { earlier_runs_come_first(runs[..runs.size - 1], count) }
}
