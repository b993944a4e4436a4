// A plan is a dance in parts, each of them a figure for so many rows.
import json { Json }
import ./figure { Figure }

// The ribbons leave no room to pass after this many.
pub const most_rows = 39
const usual_rows = 6

pub type Rows = Int where 1 <= it <= most_rows

// A part keeps its id when it's changed or moved.
pub data Part { key id: Int, figure: Figure, rows: Rows }

pub type Refusal = not_whole | too_few | too_many(room: Int) | full

pub type Plan { pub readonly parts: List<Part> }
  claim @parts.sum(part => part.rows) <= 39
  // allow(slow-guard): the claim above leaves at most 39 parts.
  claim every j in 0..@parts.size {
    every i in 0..j { @parts[i].id != @parts[j].id }
  }

pub Plan is Json

pub fn Plan.new() -> Plan { Plan { parts: [] } }

pub fn Plan.rows(self) -> Int { @parts.sum(part => part.rows) }

pub fn Plan.add(edit self, figure: Figure) {
  claim fails == ((old self).rows() == 39)
  claim if fails { self == old self }
  claim if succeeds {
    @parts[..@parts.size - 1] == old @parts
      and @parts[@parts.size - 1].figure == figure
      and @parts[@parts.size - 1].rows == min(6, 39 - (old self).rows())
  }

  room = most_rows - @rows()
  if room == 0 { fail Refusal.full }
  var id = 0
  while @parts.any(part => part.id == id) { id += 1 }
  @parts.push(Part { id, figure, rows: min(usual_rows, room) })
}

pub fn Plan.set_figure(edit self, at: Size, figure: Figure) {
  require at < @parts.size

  claim @parts == (old @parts)[..at] + [Part { ..old @parts[at], figure }] + (old @parts)[at + 1..]

  @parts[at].figure = figure
}

pub fn Plan.set_rows(edit self, at: Size, rows: Int) {
  require at < @parts.size

  claim succeeds == (rows >= 1 and (old self).rows() - old @parts[at].rows + rows <= 39)
  claim if fails { self == old self }
  claim if succeeds {
    @parts == (old @parts)[..at] + [Part { ..old @parts[at], rows }] + (old @parts)[at + 1..]
  }

  room = most_rows - @rows() + @parts[at].rows
  if rows < 1 { fail Refusal.too_few }
  if rows > room { fail Refusal.too_many(room) }
  @parts[at].rows = rows
}

// A number of rows as it's typed. One that's too large for an Int is too large for a part too.
pub fn read_rows(text: Str) -> Int {
  number = text.trim().to_float() else fail Refusal.not_whole
  if number != number.floor() { fail Refusal.not_whole }
  number.to_int_clamped(0, most_rows + 1)
}

pub fn Plan.remove(edit self, at: Size) {
  require at < @parts.size

  claim @parts == (old @parts)[..at] + (old @parts)[at + 1..]

  _ = @parts.remove(at)
}

pub fn Plan.move(edit self, from: Size, to: Size) {
  require from < @parts.size and to < @parts.size

  // The others keep their order.
  claim @parts[to] == old @parts[from]
  claim @parts[..to] + @parts[to + 1..] == (old @parts)[..from] + (old @parts)[from + 1..]

  part = @parts.remove(from)
  @parts.insert(to, part)
}
