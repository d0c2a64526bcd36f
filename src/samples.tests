// Values and helpers that several test files use.
import random { Rng }
import ./climate { Level, Range, Ranges }
import ./reading { Reading }
import ./tray { Hours, Stage }

pub fn degrees(n: Int) -> Level { Level.units(n * 10) }

// The same range of temperatures by day and by night, with any humidity, light and length of day.
pub fn between(low: Level, high: Level) -> Ranges {
  Ranges {
    day_celsius: Range { min: low, max: high },
    night_celsius: Range { min: low, max: high },
  }
}

pub const any_climate = between(0, 40)

// A cabinet with these limits is following its program when it reports darkness by day.
pub const no_lamps = Ranges { ..any_climate, light_percent: Range { min: 0, max: 0 } }

pub const cold = between(3, 7)
pub const warm = between(18, 26)

// Warm days and cold nights, in the dark. It needs day from 06:00 to 14:00, and night from 18:00.
pub const alternating = Ranges {
  day_celsius: Range { min: 18, max: 22 },
  night_celsius: Range { min: 4, max: 6 },
  light_percent: Range { min: 0, max: 0 },
  day_hours: Range { min: 8, max: 12 },
}

pub fn stage(hours: Hours, needs: Ranges) -> Stage { Stage { name: "stage", hours, needs } }

pub fn reading(celsius: Level) -> Reading {
  Reading { celsius, humidity_percent: 50, light_percent: 0 }
}

pub fn one_of<T: Copy>(edit rng: Rng, choices: [T]) -> T { choices[rng.below(choices.size)] }
