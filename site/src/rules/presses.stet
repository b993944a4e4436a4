// Remembers the arrow keys that were pressed, so that the opposite key takes one back exactly. The
// score alone doesn't tell how, since a press may have been cut short, or have unwound a walk or
// another figure than the chosen one. Any other press is a plain nudge, and so is the opposite of
// one that has been forgotten.
import ./aside { Aside }
import ./cue { Cue }
import ./figure { Figure }
import ./green { Dancer }
import ./nudge { Nudge }
import ./performance { Outcome }
import ./score { Score }

data Request { nudge: Nudge, dancer: Dancer, is_alone: Bool }

// Before it, the dance was what it still is up to `beat`, and then any cues that it has unwound.
data Press { request: Request, beat: Size, unwound: List<Cue> }

// They only hold until something else changes the score, so its owner has to forget them then.
pub type Presses { made: List<Press> = [] }

pub fn Presses.new() -> Presses { Presses {} }

pub fn Presses.lead(
  edit self,
  edit score: Score,
  edit aside: Aside,
  nudge: Nudge,
  dancer: Dancer,
  rings: Figure? = none,
) -> Outcome {
  request = Request { nudge, dancer, is_alone: rings is none or nudge.ticks == 0 }
  if @take_back(edit score, edit aside, Request { ..request, nudge: nudge.opposite() }) {
    return :danced
  }

  from = score.beat()
  outcome = nudge.lead(edit score, edit aside, dancer, rings: rings)
  beat = min(from, score.beat())
  if score.beat() != from {
    @made.push(Press { request, beat, unwound: score.cues[beat..from] })
  }

  outcome
}

// Puts the dance back as it was before the latest press, if that was this one.
fn Presses.take_back(edit self, edit score: Score, edit aside: Aside, request: Request) -> Bool {
  if @made.last()?.request != request { return false }
  press = @made.remove(@made.size - 1)
  score.seek(press.beat)
  for cue in press.unwound { aside.perform(edit score, cue) }
  true
}
