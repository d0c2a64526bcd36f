// Ranges, stages and readings that several test files use.
import ./climate { Level, Range, Ranges }
import ./reading { Reading }
import ./tray { Hours, Stage }

// The same range of temperatures by day and by night, with any humidity, light and length of day.
pub fn between(low: Level, high: Level) -> Ranges {
  Ranges {
    day_celsius: Range { min: low, max: high },
    night_celsius: Range { min: low, max: high },
  }
}

pub const any_climate = between(0, 40)
pub const cold = between(3, 7)
pub const warm = between(18, 26)

pub fn stage(hours: Hours, needs: Ranges) -> Stage { Stage { name: "stage", hours, needs } }

pub fn reading(celsius: Level) -> Reading {
  Reading { celsius, humidity_percent: 50, light_percent: 0 }
}
