// A score as it's saved. Only the cues are written down, and they're danced again when it's read,
// so even a damaged copy can't make a plait that breaks the rules.
import json { Json }
import ./green { Troupe }
import ./score { Cue, Score }

const longest_run = 999

type Beats = Int where 1 <= it <= longest_run

pub data Run { cue: Cue, beats: Beats }
pub Run is Json

pub data Notation { troupe: Troupe, runs: List<Run>, beat: Int }
pub Notation is Json

pub fn Notation.of_score(score: Score) -> Notation {
  var runs = List<Run>()
  for cue in score.cues {
    if runs.last() is some(run) and run.cue == cue and run.beats < longest_run {
      runs[runs.size - 1].beats += 1
    } else {
      runs.push(Run { cue, beats: 1 })
    }
  }

  Notation { troupe: score.troupe, runs, beat: score.beat() }
}

// A cue that can't be danced is left out.
pub fn Notation.score(self) -> Score {
  var score = Score(@troupe)
  for run in @runs {
    if run.cue.soloist() is some(dancer) and dancer >= @troupe.size { continue }
    for _ in 0..run.beats { score.perform(run.cue) }
  }

  score.seek(@beat)
  score
}
