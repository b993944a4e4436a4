import ./cue { Stroke }
import ./green { Spot }
import ./samples { chain, chain_of, hoops }

const chain_beat = Cue.rings(chain, :counterclockwise)
const hoops_beat = Cue.rings(hoops, :counterclockwise)

fn nudge_to(to: Spot) -> Cue { :solo_nudge(0, Stroke { from: none, to }) }

test "a dance is set aside up to the beat of its last passing, and not after" {
  // The rings first pass in their tenth beat.
  (beat, is_kept) = each((0, true), (9, true), (10, false), (15, false))
  var score = chain_of(15), aside = Aside()
  score.seek(beat)
  before = copy score
  aside.perform(edit score, hoops_beat)
  expect score.cues == before.cues[..beat] + [hoops_beat]
  expect aside.line == (if is_kept { [before] } else { [] })
}

test "a cue that's next anyway, or that moves nobody, sets nothing aside" {
  var score = chain_of(15), aside = Aside()
  score.seek(5)
  expect aside.perform(edit score, chain_beat) == :danced
  expect aside.perform(edit score, nudge_to(score.green().spots[0])) == :stood_still
  expect aside.line.is_empty()
}

test "later beats count even if they take their own crossing out again" {
  var score = Score(:twelve), aside = Aside()
  for bearing in [90, 0] {
    while score.perform(nudge_to(Spot { bearing, radius: 250 })) == :danced {}
  }

  expect score.green().plait.crossings.is_empty()
  score.seek(0)
  before = copy score
  aside.perform(edit score, hoops_beat)
  expect aside.line == [before]
}

test "the line has the ten newest, and swapping goes round them all" {
  var score = chain_of(300), aside = Aside()
  for turn in 0..11 {
    score.seek(220 - 20 * turn)
    aside.perform(edit score, hoops_beat)
  }

  var sizes = List<Int>()
  for _ in 0..12 {
    score = aside.swap(score)
    sizes.push(score.cues.size)
  }

  expect sizes == [41, 61, 81, 101, 121, 141, 161, 181, 201, 221, 21, 41]
}

test "a dance that's changed for another is set aside if it has a passing at any beat" {
  (length, beat, is_kept) = each((9, 9, false), (10, 0, true), (10, 10, true), (0, 0, false))
  var score = chain_of(length), aside = Aside()
  score.seek(beat)
  before = copy score
  aside.replace(edit score, chain_of(30))
  expect score == chain_of(30) and aside.line == (if is_kept { [before] } else { [] })
}

test "the very same dance isn't set aside, whatever its place, but another troupe's is" {
  var score = chain_of(30), aside = Aside(), eight = Score(:eight)
  score.seek(12)
  aside.replace(edit score, chain_of(30))
  expect aside.line.is_empty() and score.beat() == 30

  for _ in 0..30 { eight.perform(chain_beat) }
  aside.replace(edit score, eight)
  expect aside.line == [chain_of(30)]
}
