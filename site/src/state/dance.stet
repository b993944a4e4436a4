// The dance that's on the page, and playing it in either direction.
import ../rules/aside { Aside }
import ../rules/cueing { cue_for_rings, cue_for_walk, figure_after, next_figure, next_way }
import ../rules/drag { Drag }
import ../rules/figure { Figure }
import ../rules/green { Dancer, Spot, Troupe }
import ../rules/nudge { Nudge }
import ../rules/performance { Outcome }
import ../rules/plan { Plan }
import ../rules/presses { Presses }
import ../rules/score { Score }
import ./saving

pub table Playback | beats_per_second: F64 {
  dancing          | 30.0
  replaying        | 45.0
  unwinding        | 60.0
  all_in           | 30.0
  all_out          | 30.0
}

pub table Leading | title: Str {
  rings           | "Two rings"
  one             | "One dancer"
}

pub var score: Score = saving.saved_score()
pub var figure: Figure = next_figure(@score)
pub var playback: Playback? = none

// These belong to this tab, and aren't saved.
var aside = Aside()
pub live dances_aside = @aside.line.size

// These are forgotten when the teacher chooses a figure, or anything but an arrow key changes the
// score. So a key's own work mustn't go through `choose` or `note`.
var presses = Presses()

pub var leading = Leading.rings
live figure_to_lead: Figure? = if @leading == :rings { @figure } else { none }

// The dancer who was last taken by the hand.
pub var picked: Dancer? = none

// Whether the latest move was refused because a ribbon was too short.
pub var is_out_of_ribbon = false

// This counts up whenever the score may have changed, since scores are slow to compare.
pub var changes = 0

pub live green = @score.green()
pub live can_unwind = @score.beat() > 0
pub live can_replay = @score.beat() < @score.cues.size

pub fn choose(figure: Figure) {
  @figure = figure
  @presses = Presses()
}

pub fn set_leading(leading: Leading) { @leading = leading }
pub fn pick(dancer: Dancer) { @picked = dancer }

pub fn lead(dancer: Dancer, nudge: Nudge) {
  take_by_the_hand(dancer)
  from = @score.beat()
  count_change(@presses.lead(edit @score, edit @aside, nudge, dancer, rings: @figure_to_lead))
  keep_to_the_plan(from)
}

pub fn follow_pointer(edit drag: Drag, goal: Spot) {
  take_by_the_hand(drag.dancer)
  note(drag.move(edit @score, edit @aside, goal, rings: @figure_to_lead))
  if drag.rings is some(next) { choose(next) }
}

fn keep_to_the_plan(from: Size) { @figure = figure_after(@score, from, @figure) }

pub fn take_by_the_hand(dancer: Dancer) {
  pause()
  pick(dancer)
}

pub fn toggle(playback: Playback) {
  @playback = if @playback == playback { none } else { playback }
}

// The first beat is danced at once, so that nothing plays if nobody would move.
pub fn walk_or_pause(walk: Playback) {
  @playback = if @playback != walk and play_beat(walk) { walk } else { none }
}

pub fn pause() { @playback = none }

// Shows another score. That doesn't count as a change, so it isn't saved.
pub fn open(take score: Score) {
  pause()
  @score = score
  @presses = Presses()
  if not @score.cues.is_empty() { @figure = next_figure(@score) }
  @picked = none
  @is_out_of_ribbon = false
}

pub fn start_afresh(troupe: Troupe) {
  open(Score(troupe))
  @aside = Aside()
  note(:danced)
}

pub fn dance_plan(plan: Plan) {
  var planned = plan.score(@score.troupe)
  planned.seek(0)
  @aside.replace(edit @score, planned)
  open(@score)
  note(:danced)
  @playback = :replaying
}

pub fn bring_back() {
  open(@aside.swap(@score))

  // Unlike a new dance, even a bare pole has the figure that it would after a reload.
  choose(next_figure(@score))
  note(:danced)
}

pub fn seek(beat: Int) {
  from = @score.beat()
  @score.seek(beat)
  note(:danced)
  keep_to_the_plan(from)
}

// Notes a change that no arrow key made. Returns whether anyone moved.
fn note(outcome: Outcome) -> ignorable Bool {
  @presses = Presses()
  count_change(outcome)
  outcome == :danced
}

// Every change to the score ends here.
fn count_change(outcome: Outcome) {
  @changes += 1
  @is_out_of_ribbon = outcome == :out_of_ribbon
}

task play {
  restart on @playback

  playing = @playback else return
  var last_frame = await Window.next_frame(), beats_due = 0.0
  loop {
    now = await Window.next_frame()
    beats_due += min(now - last_frame, 250.0) / 1000.0 * playing.beats_per_second
    last_frame = now
    while beats_due >= 1.0 {
      beats_due -= 1.0
      if not play_beat(playing) { return pause() }
    }
  }
}

// Returns whether there may be more to play.
fn play_beat(playing: Playback) -> Bool {
  match playing {
    :dancing => {
      (from, cue) = (@score.beat(), cue_for_rings(@score, @figure, next_way(@score)))
      outcome = @aside.perform(edit @score, cue)
      keep_to_the_plan(from)
      note(outcome)
    }
    :replaying => {
      seek(@score.beat() + 1)
      @can_replay
    }
    :unwinding => {
      seek(@score.beat() - 1)
      @can_unwind
    }
    :all_in => note(@aside.perform(edit @score, cue_for_walk(@score, :inward)))
    :all_out => note(@aside.perform(edit @score, cue_for_walk(@score, :outward)))
  }
}
