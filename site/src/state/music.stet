// When the page makes a sound.
import storage
import ../sound/notes
import ../sound/speaker { Speaker, Voice }
import ./dance

live setting = storage.slot("sound", true)
pub live is_on = @setting.value

live crossing_count = dance.green.plait.crossings.size

pub fn toggle() { @setting.set(not @is_on) }

fn play(voice: Voice, note: Int) {
  if @is_on { Speaker.play(voice, note) }
}

pub fn pluck(ribbon: Size) {
  play(:string, notes.of_ribbon(ribbon, dance.green.plait.depth(ribbon)))
}

var last_count: Size = @crossing_count

task ring_for_passings {
  restart on @crossing_count

  rows = dance.green.plait.rows()
  if @crossing_count != @last_count and rows > 0 { play(:bell, notes.of_row(rows)) }
  @last_count = @crossing_count
}
