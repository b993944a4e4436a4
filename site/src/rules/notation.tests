import ./green { Spot }

test "a damaged score is danced as far as the rules allow" {
  runs: List<Run> = [
    Run { cue: :old_nudge(8, Spot { bearing: 5, radius: 200 }), beats: 3 },
    Run {
      cue: :old_drag(8, Spot { bearing: 0, radius: 0 }, Spot { bearing: 5, radius: 200 }),
      beats: 3,
    },
    Run { cue: :old_nudge(0, Spot { bearing: 0, radius: Int.max_value() }), beats: 999 },
    Run { cue: :old_nudge(1, Spot { bearing: 90, radius: Int.min_value() }), beats: 1 },
  ]

  read = Notation { troupe: :eight, runs, beat: 5000 }.score()
  expect read.beat() == 2
  expect read.green().spots[..3].map(spot => spot.radius) == [456, 100, 370]
}

test "a damaged drag is danced within the rules too" {
  (from, to) =
    (Spot { bearing: 400, radius: Int.max_value() }, Spot { bearing: 120, radius: Int.min_value() })
  runs: List<Run> = [
    Run { cue: :old_drag(0, from, to), beats: 999 },
    Run { cue: :old_drag(0, to, Spot { ..to, bearing: 0 }), beats: 999 },
  ]
  read = Notation { troupe: :eight, runs, beat: 5000 }.score()
  expect read.beat() == 80 and read.green().plait.crossings.is_empty()
}
