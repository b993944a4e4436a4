// A plan is a dance in parts, each of them a figure for so many rows.
import json { Json }
import ./cue { Cue }
import ./figure { Figure }
import ./footwork { stride }
import ./green { Troupe, ticks_per_turn }
import ./score { Score }
import ./tether { most_rows }

const usual_rows = 6

pub type Rows = Int where 1 <= it <= most_rows

// A part keeps its id when it's changed or moved.
pub data Part { key id: Int, figure: Figure, rows: Rows }

pub fn Part.title(self) -> Text { "{@figure.title()}, {@rows.with_noun("row", "rows")}" }

pub type Refusal = not_whole | too_few | too_many(room: Int) | full

pub type Plan { pub readonly parts: List<Part> }
  claim @parts.sum(part => part.rows) <= 39
  // allow(slow-guard): the claim above leaves at most 39 parts.
  claim every j in 0..@parts.size {
    every i in 0..j { @parts[i].id != @parts[j].id }
  }

pub Plan is Json

pub fn Plan.new() -> Plan { Plan { parts: [] } }

pub fn Plan.rows(self) -> Int { @parts.sum(part => part.rows) }

pub fn Plan.add(edit self, figure: Figure) {
  claim fails == ((old self).rows() == 39)
  claim if fails { self == old self }
  claim if succeeds {
    @parts[..@parts.size - 1] == old @parts
      and @parts[@parts.size - 1].figure == figure
      and @parts[@parts.size - 1].rows == min(6, 39 - (old self).rows())
  }

  room = most_rows - @rows()
  if room == 0 { fail Refusal.full }
  var id = 0
  while @parts.any(part => part.id == id) { id += 1 }
  @parts.push(Part { id, figure, rows: min(usual_rows, room) })
}

pub fn Plan.set_figure(edit self, at: Size, figure: Figure) {
  require at < @parts.size

  claim @parts == (old @parts)[..at] + [Part { ..old @parts[at], figure }] + (old @parts)[at + 1..]

  @parts[at].figure = figure
}

pub fn Plan.set_rows(edit self, at: Size, rows: Int) {
  require at < @parts.size

  claim succeeds == (rows >= 1 and (old self).rows() - old @parts[at].rows + rows <= 39)
  claim if fails { self == old self }
  claim if succeeds {
    @parts == (old @parts)[..at] + [Part { ..old @parts[at], rows }] + (old @parts)[at + 1..]
  }

  room = most_rows - @rows() + @parts[at].rows
  if rows < 1 { fail Refusal.too_few }
  if rows > room { fail Refusal.too_many(room) }
  @parts[at].rows = rows
}

// A number of rows as it's typed. One that's too large for an Int is too large for a part too.
pub fn read_rows(text: Str) -> Int {
  number = text.trim().to_float() else fail Refusal.not_whole
  if number != number.floor() { fail Refusal.not_whole }
  number.to_int_clamped(0, most_rows + 1)
}

pub fn Plan.remove(edit self, at: Size) {
  require at < @parts.size

  claim @parts == (old @parts)[..at] + (old @parts)[at + 1..]

  _ = @parts.remove(at)
}

pub fn Plan.move(edit self, from: Size, to: Size) {
  require from < @parts.size and to < @parts.size

  // The others keep their order.
  claim @parts[to] == old @parts[from]
  claim @parts[..to] + @parts[to + 1..] == (old @parts)[..from] + (old @parts)[from + 1..]

  part = @parts.remove(from)
  @parts.insert(to, part)
}

// The whole dance from a bare pole, with its place at the end.
pub fn Plan.score(self, troupe: Troupe) -> Score {
  claim result.troupe == troupe and result.beat() == result.cues.size
  claim every cue in result.cues { cue is :planned(_, _) }

  // This is checked as it runs.
  claim result.green().plait.rows() == @rows()

  // The rings meet all round the pole at once, so a row is woven in a single beat.
  var score = Score(troupe), rows = 0
  for part in @parts {
    cue = Cue.planned(part.figure, rows)
    rows += part.rows
    while score.green().plait.rows() < rows { dance(edit score, cue) }
  }

  // They go on until they're evenly spaced again, halfway to the next passing.
  if copy score.cues.last() is some(cue) {
    for _ in 0..ticks_per_turn / troupe.size / (2 * stride) { dance(edit score, cue) }
  }

  if score.green().plait.rows() != @rows() { panic("a dance didn't weave its plan's rows") }
  score
}

fn dance(edit score: Score, cue: Cue) {
  if score.perform(cue) != :danced { panic("a planned beat couldn't be danced") }
}

pub proof fn a_saved_plan_reads_back(plan: Plan) {
  claim json.try_decode<Plan>(json.encode(plan)) == plan
}
