// A save only holds cues, so what a cue does is part of the saved format. These tests pin that, on
// dances that are drawn from fixed seeds. If one fails, the change would alter dances that people
// have saved. So don't record a new fingerprint. Give the new behavior a new kind of cue, and pin
// that too.
import crc
import json
import random { Rng }
import ../rules/notation { Notation }
import ../rules/score { Score }

// How builds have saved a solo: first as old drags and old nudges, then all as nudges, and today as
// drags and nudges.
type Era = oldest | all_nudges | today

// The saves are written here as text, with none of the page's code. So the cues go by their saved
// names, which rules/cue.stet lists.
type Save { rng: Rng, dancers: Int, runs: List<Text> = [], era: Era = :oldest }

fn Save.new(seed: Int) -> Save { Save { rng: random.new(seed), dancers: 8 + 4 * (seed % 3) } }

fn Save.add(edit self, kind: Str, values: Str, beats: Int) {
  @runs.push("\{\"cue\":\{\"{kind}\":[{values}]\},\"beats\":{beats}\}")
}

// A key has no `from`.
fn Save.add_stroke(edit self, dancer: Int, from: Text?, to: Str, beats: Int) {
  if @era == :today and from is some(spot) {
    @add("pointer", "{dancer},{spot},{to}", beats)
  } else if @era != :oldest {
    @add("walk", "{dancer},\{\"from\":{from else "null"},\"to\":{to}\}", beats)
  } else if from is some(spot) {
    @add("drag", "{dancer},{spot},{to}", beats)
  } else {
    @add("solo", "{dancer},{to}", beats)
  }
}

fn Save.within(edit self, most: Int) -> Int { @rng.below(2 * most + 1) - most }

fn spot(ticks: Int, radius: Int) -> Text {
  json.fill(`{"bearing":?,"radius":?}`, ticks.floor_mod(720), radius)
}

fn Save.figure(edit self) -> Text {
  (outs, ins, is_in_pairs) = (1 + @rng.below(4), @rng.below(5), @rng.below(2) == 0)
  json.fill(`{"outs":?,"ins":?,"is_in_pairs":?}`, outs, ins, is_in_pairs)
}

fn Save.turn_rings(edit self, most_beats: Int) {
  figure = @figure()
  way = if @rng.below(3) == 0 { "clockwise" } else { "counterclockwise" }
  @add("rings", "{figure},\"{way}\"", 1 + @rng.below(most_beats))
}

// One dancer goes along a path, and then to and fro on it with a wobble. The path may be anything
// from a few steps to several laps.
fn Save.lead_one(edit self, is_dragged: Bool) {
  dancer = @rng.below(@dancers)
  (longest, swerve) = ([6, 40, 200][@rng.below(3)], [10, 40, 300][@rng.below(3)])
  (drift, wobble) = (longest * (@rng.below(3) - 1) * 4 / 5, [0, 20, 40][@rng.below(3)])
  var path: List<(Int, Int)> = [(@rng.below(@dancers) * 720 / @dancers, 150 + @rng.below(300))]
  for at in 0..15 {
    ticks = path[at].0 + drift + @within(longest)
    path.push((ticks, (path[at].1 + @within(swerve)).clamp(40, 700)))
  }

  var from = spot(path[0].0, path[0].1), ticks_before = path[0].0 + 360
  for (ticks, radius) in path + path.reversed() + path + path.reversed()[..8] {
    to = spot(ticks, radius + @within(wobble))
    beats = (ticks - ticks_before).abs() / 3 + 2
    @add_stroke(dancer, if is_dragged { from } else { none }, to, beats)
    (from, ticks_before) = (to, ticks)
  }
}

// The first dancer is dragged about among a few spots near the second, so that her paths tie. Now
// and then someone else is led, which makes her forget them in the oldest saves.
fn Save.scribble(edit self) {
  (longest, swerve) = ([4, 12, 60][@rng.below(3)], [20, 80, 330][@rng.below(3)])
  var bearings = List<Int>(), radii = List<Int>()
  for _ in 0..4 {
    bearings.push(720 / @dancers + @within(longest))
    radii.push(370 + @within(swerve))
  }

  var from = spot(0, 370)
  for _ in 0..60 {
    if @rng.below(30) == 0 { @add_stroke(4, none, spot(360, 200 + @rng.below(100)), 1) }
    to = spot(bearings[@rng.below(4)], radii[@rng.below(4)])

    // The second's crossings with her decide which route she takes up.
    dancer = if @era != :oldest and @rng.below(4) == 0 { 1 } else { 0 }
    @add_stroke(dancer, from, to, 50)
    from = to
  }
}

// The first dancer stops by the second, and the rings carry her on. Then she's led back, or onward
// and back, at another radius.
fn Save.carry_on(edit self, kind: Str) {
  (stop, radius) = (720 / @dancers + @within(8), 150 + @rng.below(300))
  @add_stroke(0, spot(0, radius), spot(stop, radius), 50)
  @turn_rings(3)

  other_radius = 150 + @rng.below(300)
  var from = spot(stop, radius)
  for ticks in [stop + @within(6), stop + @within(20), 0] {
    to = spot(ticks, other_radius + @within(60))
    @add(kind, "0,\{\"from\":{from},\"to\":{to}\}", 50)
    from = to
  }
}

// The first dancer stops by the second, and everyone walks in or out, or part of the way. Then
// she's led on and back.
fn Save.walk_together(edit self) {
  stop = 720 / @dancers + @within(8)
  var from = spot(0, 370)
  for ticks in [stop, stop + 20, 0] {
    to = spot(ticks, 100 + @rng.below(350))
    @add("rejoin", "0,\{\"from\":{from},\"to\":{to}\}", 50)
    from = to
    direction = if @rng.below(2) == 0 { "inward" } else { "outward" }
    @runs.push(json.fill(`{"cue":{"all":?},"beats":?}`, direction, 1 + @rng.below(80)))
  }
}

fn Save.opened(self) -> Score {
  troupe = ["eight", "twelve", "sixteen"][@dancers / 4 - 2]
  text = "\{\"troupe\":\"{troupe}\",\"runs\":[{@runs.join(",")}],\"beat\":1000000\}"
  json.decode<Notation>(text).score()
}

// Adds to a checksum the plait, and where everyone stands, at every beat. Where they stand matters
// even if this plait is the same, since in another dance it decides who passes outside.
fn add_fingerprint(edit sum: u32, take score: Score) {
  for beat in reverse 0..=score.cues.size {
    score.seek(beat)
    var bytes = List<u8>()
    for place in score.green().spots {
      bytes.put_be16(u16(place.bearing))
      bytes.put_be16(u16(place.radius))
    }

    for it in score.green().plait.crossings {
      bytes.extend([
        u8(it.row),
        u8(it.over),
        u8(it.under),
        if it.way == :clockwise { 0 } else { 1 },
      ])
    }

    sum = crc.crc32(sum, bytes)
  }
}

fn fingerprint(dances: Int, write: fn(edit Save)) -> u32 {
  var sum: u32 = 0
  for seed in 0..dances {
    var save = Save(seed)
    write(edit save)
    add_fingerprint(edit sum, save.opened())
  }

  sum
}

test "saved figures are danced as they always were, to the end of the ribbons" {
  set_time_limit(120s)
  sum = fingerprint(24, (edit save) => {
    for most_beats in [60, 900, 60, 600] { save.turn_rings(most_beats) }
  })

  expect sum == 271_550_853
}

test "saved solos are danced as they always were, and so are the figures after them" {
  set_time_limit(120s)
  sum = fingerprint(24, (edit save) => {
    for _ in 0..3 {
      save.lead_one(is_dragged: false)
      save.turn_rings(200)
    }
  })

  expect sum == 1_591_237_417
}

test "saved drags find their way back as they always did" {
  set_time_limit(120s)
  sum = fingerprint(60, (edit save) => {
    save.lead_one(is_dragged: true)
    save.turn_rings(400)
    save.lead_one(is_dragged: true)
  })

  expect sum == 3_304_681_077
}

test "saved scribbles round a neighbor twist and untwist as they always did" {
  set_time_limit(120s)
  expect fingerprint(300, (edit save) => save.scribble()) == 3_971_961_790
}

test "saved nudges keep their routes while others dance, as they always did" {
  set_time_limit(120s)
  sum = fingerprint(92, (edit save) => {
    save.era = :all_nudges
    save.scribble()
    save.lead_one(is_dragged: true)
    save.turn_rings(200)
    save.lead_one(is_dragged: false)
  })

  expect sum == 1_888_768_956
}

test "a saved nudge joins her route across a gap as it always did, and one after a gap doesn't" {
  set_time_limit(120s)
  (kind, expected) = each(("walk", 2_193_047_139), ("rejoin", 1_063_970_010))
  sum = fingerprint(150, (edit save) => {
    save.era = :all_nudges
    save.carry_on(kind)
  })

  expect sum == expected
}

test "saved parts of a plan count as they always did, and so do the figures after them" {
  set_time_limit(120s)
  sum = fingerprint(24, (edit save) => {
    for _ in 0..5 {
      (figure, rows_before, beats) = (save.figure(), save.rng.below(39), 1 + save.rng.below(200))
      save.add("planned", "{figure},{rows_before}", beats)
    }

    save.turn_rings(200)
  })

  expect sum == 3_801_073_647
}

test "All in and All out walk as they always did, and so do the solos and figures among them" {
  set_time_limit(120s)
  sum = fingerprint(60, (edit save) => {
    for _ in 0..3 {
      save.walk_together()
      save.turn_rings(200)
    }
  })

  expect sum == 3_332_233_034
}

test "saved drags that go by the pointer pass and find their way back as they always did" {
  set_time_limit(120s)
  sum = fingerprint(60, (edit save) => {
    save.era = :today
    save.scribble()
    save.turn_rings(400)
    save.lead_one(is_dragged: true)
  })

  expect sum == 2_581_395_620
}

test "saved walks in a part of a plan go as they always did, and so do the rings after them" {
  set_time_limit(120s)
  sum = fingerprint(24, (edit save) => {
    (figure, rows_before) = (save.figure(), save.rng.below(39))
    for direction in ["inward", "outward"] {
      save.add("planned_all", "\"{direction}\",{figure},{rows_before}", 1 + save.rng.below(80))
      save.add("planned", "{figure},{rows_before}", 1 + save.rng.below(200))
    }
  })

  expect sum == 1_437_338_024
}

test "a saved drag forgets paths after a walk as it always did, unless it was saved as a nudge" {
  set_time_limit(120s)
  (era, expected) = each((Era.all_nudges, 1_202_155_531), (Era.today, 2_800_411_949))
  sum = fingerprint(60, (edit save) => {
    save.era = era
    for direction in ["outward", "inward", "outward"] {
      save.scribble()
      save.runs.push(json.fill(`{"cue":{"all":?},"beats":?}`, direction, 1 + save.rng.below(80)))
    }
  })

  expect sum == expected
}
