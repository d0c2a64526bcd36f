import ./climate { Range }
import ./samples { cold }

// 30 °C in the light for 8 to 12 hours, and then 20 °C in the dark.
const hot_bright_days = Ranges {
  day_celsius: Range { min: 28, max: 32 },
  night_celsius: Range { min: 18, max: 22 },
  humidity_percent: Range { min: 80, max: 100 },
  light_percent: Range { min: 50, max: 100 },
  day_hours: Range { min: 8, max: 12 },
}

const day = Reading { celsius: 30, humidity_percent: 90, light_percent: 75 }
const night = Reading { celsius: 20, humidity_percent: 90, light_percent: 0 }

fn meets_at(utc: Duration, reading: Reading) -> Bool {
  Report { at: Moment.epoch() + utc, reading }.meets(hot_bright_days)
}

test "it has to be day from dawn for the shortest day, and night after the longest" {
  expect meets_at(6h - 1ms, night) and not meets_at(6h - 1ms, day)
  expect meets_at(6h, day) and not meets_at(6h, night)
  expect meets_at(14h - 1ms, day) and not meets_at(14h - 1ms, night)
  expect meets_at(14h, day) and meets_at(14h, night)
  expect meets_at(18h - 1ms, day) and meets_at(18h - 1ms, night)
  expect meets_at(18h, night) and not meets_at(18h, day)
}

test "each condition counts" {
  expect not meets_at(7h, Reading { ..day, celsius: 32.1 })
  expect not meets_at(7h, Reading { ..day, humidity_percent: 79.9 })
  expect not meets_at(7h, Reading { ..day, light_percent: 0 })
  expect not meets_at(23h, Reading { ..night, celsius: 17.9 })
  expect not meets_at(23h, Reading { ..night, light_percent: 1 })
}

test "a stage that only asks for cold is met by cold at any time" (at: Moment) {
  expect Report { at, reading: samples.reading(5) }.meets(cold)
  expect not Report { at, reading: samples.reading(8) }.meets(cold)
}

test "a cabinet follows its program only if it keeps time, and holds its humidity and light" {
  sample = each(
    (15h, day, true),
    (16h, day, false),
    (16h, night, true),
    (16h, Reading { ..night, humidity_percent: 80 }, true),
    (16h, Reading { ..night, humidity_percent: 79.9 }, false),
    (15h, Reading { ..day, light_percent: 64.9 }, false),
  )

  (utc, reading, expected) = sample
  expect Report { at: Moment.epoch() + utc, reading }.follows(hot_bright_days.middle()) == expected
}
