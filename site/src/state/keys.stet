// The keyboard can do all that the pointer can.
import widgets/shortcuts { Command }
import ./dance
import ./motion
import ./music

pub table Key      | keys: shortcuts.Keys | label: Str {
  counterclockwise | "right"              | "Lead her counterclockwise"
  clockwise        | "left"               | "Lead her clockwise"
  inward           | "up"                 | "Step her toward the pole"
  outward          | "down"               | "Step her away from it"
  next             | "n"                  | "Take the next dancer"
  pluck            | "p"                  | "Pluck her ribbon"
  turn             | "t"                  | "Turn the pole"
  dance            | "d"                  | "Dance, or pause"
  unwind           | "u"                  | "Unwind, or pause"
}

pub const commands = Key.all.map(key => Command { id: key, label: key.label, keys: key.keys })

var listener = shortcuts.Listener()

pub fn press(event: KeyEvent) {
  key = @listener.press(event, commands) else return
  dancer = dance.picked else 0
  match key {
    :counterclockwise => dance.lead(dancer, :counterclockwise)
    :clockwise => dance.lead(dancer, :clockwise)
    :inward => dance.lead(dancer, :inward)
    :outward => dance.lead(dancer, :outward)
    :next => dance.pick(if dance.picked is none { 0 } else { (dancer + 1) % motion.ribbons })
    :pluck => {
      motion.pluck(dancer)
      music.pluck(dancer)
    }
    :turn => motion.turn_by(motion.notch)
    :dance => dance.toggle(:dancing)
    :unwind => dance.toggle(:unwinding)
  }
}
