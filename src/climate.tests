import ./samples { any_climate, between, cold, warm }

test "the program is in the middle of what the trays share" {
  expect choose_program(any_climate, [between(15, 25), between(20, 30)]) == Program {
    day_celsius: 22.5,
    night_celsius: 22.5,
    humidity_percent: 50,
    light_percent: 50,
    day_hours: 12,
  }
}

test "ranges that only touch still have a program, and those a step apart don't" {
  expect choose_program(any_climate, [between(15, 20), between(20, 25)])?.day_celsius == 20
  expect choose_program(any_climate, [between(15, 20), between(20.1, 25)]) is none
}

test "a cabinet isn't asked for what it can't do" {
  expect choose_program(between(6, 40), [cold])?.night_celsius == 6.5
  expect choose_program(between(10, 40), [cold]) is none
}

test "trays that differ only in light have no program" {
  dark = Ranges { ..warm, light_percent: Range { min: 0, max: 0 } }
  lit = Ranges { ..warm, light_percent: Range { min: 50, max: 100 } }
  expect choose_program(any_climate, [dark, lit]) is none
}

test "a tray that's expected is suited too, but never at the cost of one that's there" {
  expect choose_program(any_climate, [between(0, 20)], expected: [cold])?.day_celsius == 5
  expect choose_program(any_climate, [warm], expected: [cold])?.day_celsius == 22
}

expect choose_program(between(-0.2, -0.1), [])?.day_celsius == -0.1

test "a stage lacks day_hours if it allows any, and its day is unlike its night" {
  any_light = Range { min: 0, max: 100 }
  (night_celsius, light_percent, is_unlike) = each(
    (Range { min: 3, max: 7 }, any_light, false),
    (Range { min: 3, max: 7 }, Range { min: 0, max: 0 }, false),
    (Range { min: 3, max: 7 }, Range { min: 0.1, max: 100 }, true),
    (Range { min: 3, max: 7.1 }, any_light, true),
    (Range { min: 3.1, max: 7 }, any_light, true),
  )

  needs = Ranges { day_celsius: Range { min: 3, max: 7 }, night_celsius, light_percent }
  expect needs.lacks_day_hours() == is_unlike
  for day_hours in [Range { min: 0.1, max: 24 }, Range { min: 0, max: 23.9 }] {
    expect not Ranges { ..needs, day_hours }.lacks_day_hours()
  }
}
