// The keyboard can do all that the pointer can.
import widgets/shortcuts { Command }
import ../rules/green { Spot, ticks_per_turn }
import ./dance
import ./motion
import ./music

pub table Key      | keys: shortcuts.Keys | label: Str {
  counterclockwise | "right"              | "Lead her counterclockwise"
  clockwise        | "left"               | "Lead her clockwise"
  inward           | "up"                 | "Step her toward the pole"
  outward          | "down"               | "Step her away from it"
  next             | "n"                  | "Take the next dancer"
  pluck            | "p"                  | "Pluck her ribbon"
  turn             | "t"                  | "Turn the pole"
  dance            | "d"                  | "Dance, or pause"
  unwind           | "u"                  | "Unwind, or pause"
}

pub const commands = Key.all.map(key => Command { id: key, label: key.label, keys: key.keys })

var listener = shortcuts.Listener()

pub fn press(event: KeyEvent) {
  key = @listener.press(event, commands) else return
  dancer = dance.picked else 0
  match key {
    :counterclockwise => dance.lead(dancer, moved(dancer, ticks: 6))
    :clockwise => dance.lead(dancer, moved(dancer, ticks: -6))
    :inward => dance.lead_alone(dancer, moved(dancer, outward: -20))
    :outward => dance.lead_alone(dancer, moved(dancer, outward: 20))
    :next => dance.pick(if dance.picked is none { 0 } else { (dancer + 1) % motion.ribbons })
    :pluck => {
      motion.pluck(dancer)
      music.pluck(dancer)
    }
    :turn => motion.turn_by(motion.nudge)
    :dance => dance.toggle(:dancing)
    :unwind => dance.toggle(:unwinding)
  }
}

fn moved(dancer: Size, ticks: Int = 0, outward: Int = 0) -> Spot {
  spot = dance.green.spots[dancer]
  Spot { bearing: (spot.bearing + ticks).floor_mod(ticks_per_turn), radius: spot.radius + outward }
}
