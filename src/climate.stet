// Programs, the ranges that they have to be within, and how one is chosen for several trays.
import json { Json }

// A temperature, a percentage or a number of hours.
pub type Level = Decimal(1) where -100 <= it <= 100

// Both ends are included.
pub data Range is Json { min: Level, max: Level } where min <= max, "min can't be above max"

// What a cabinet runs. Nights are dark, and take up the hours that the day leaves.
pub data Program is Json {
  day_celsius: Level,
  night_celsius: Level,
  humidity_percent: Level,
  light_percent: Level,
  day_hours: Level,
} where humidity_percent >= 0 and light_percent >= 0 and 0 <= day_hours <= 24

// The programs that a stage accepts, or that a cabinet can run.
pub data Ranges is Json {
  day_celsius: Range,
  night_celsius: Range,
  humidity_percent: Range = Range { min: 0, max: 100 },
  light_percent: Range = Range { min: 0, max: 100 },
  day_hours: Range = Range { min: 0, max: 24 },
}
  where humidity_percent.min >= 0 and light_percent.min >= 0, "a percentage must be 0 to 100",
    day_hours.min >= 0 and day_hours.max <= 24, "day_hours must be 0 to 24"

// What the spec means by "falls within the ranges". Claims use this, and the code doesn't.
pub spec fn is_within(program: Program, ranges: Ranges) -> Bool {
  ranges.day_celsius.min <= program.day_celsius <= ranges.day_celsius.max
    and ranges.night_celsius.min <= program.night_celsius <= ranges.night_celsius.max
    and ranges.humidity_percent.min <= program.humidity_percent <= ranges.humidity_percent.max
    and ranges.light_percent.min <= program.light_percent <= ranges.light_percent.max
    and ranges.day_hours.min <= program.day_hours <= ranges.day_hours.max
}

fn exactly(level: Level) -> Range { Range { min: level, max: level } }

pub fn Range.has(self, level: Level) -> Bool { @min <= level <= @max }

fn Range.overlap(self, other: Range) -> Range? {
  (low, high) = (max(@min, other.min), min(@max, other.max))
  if low <= high { Range { min: low, max: high } } else { none }
}

fn Range.middle(self) -> Level { Level.units((@min.units + @max.units) / 2) }

pub fn Ranges.allow(self, program: Program) -> Bool {
  claim result == is_within(program, self)

  @day_celsius.has(program.day_celsius)
    and @night_celsius.has(program.night_celsius)
    and @humidity_percent.has(program.humidity_percent)
    and @light_percent.has(program.light_percent)
    and @day_hours.has(program.day_hours)
}

// Whether a cabinet could meet these needs with no day at all, though they ask for one that's
// unlike the night.
pub fn Ranges.lacks_day_hours(self) -> Bool {
  @day_hours == Range { min: 0, max: 24 }
    and (@day_celsius != @night_celsius or not @light_percent.has(0))
}

// Returns the programs that both allow, or none if there aren't any.
pub fn Ranges.overlap(self, other: Ranges) -> Ranges? {
  claim every program: Program {
    (result is some(both) and is_within(program, both))
      == (is_within(program, self) and is_within(program, other))
  }

  Ranges {
    day_celsius: try @day_celsius.overlap(other.day_celsius),
    night_celsius: try @night_celsius.overlap(other.night_celsius),
    humidity_percent: try @humidity_percent.overlap(other.humidity_percent),
    light_percent: try @light_percent.overlap(other.light_percent),
    day_hours: try @day_hours.overlap(other.day_hours),
  }
}

// The program that leaves a cabinet the most room to waver.
pub fn Ranges.middle(self) -> Program {
  claim is_within(result, self)

  Program {
    day_celsius: @day_celsius.middle(),
    night_celsius: @night_celsius.middle(),
    humidity_percent: @humidity_percent.middle(),
    light_percent: @light_percent.middle(),
    day_hours: @day_hours.middle(),
  }
}

// Returns the ranges that allow this program and no other.
pub fn Program.alone(self) -> Ranges {
  claim every program: Program { is_within(program, result) == (program == self) }

  Ranges {
    day_celsius: exactly(@day_celsius),
    night_celsius: exactly(@night_celsius),
    humidity_percent: exactly(@humidity_percent),
    light_percent: exactly(@light_percent),
    day_hours: exactly(@day_hours),
  }
}

// Returns the programs within `limits` that suit all of `needs`, or none if there aren't any.
pub fn common_ranges(limits: Ranges, needs: [Ranges]) -> Ranges? {
  claim every program: Program {
    (result is some(common) and is_within(program, common))
      == (is_within(program, limits) and every need in needs { is_within(program, need) })
  }

  var common = limits
  for at, need in needs {
    invariant every program: Program {
      is_within(program, common)
        == (is_within(program, limits) and every done in needs[..at] { is_within(program, done) })
    }

    common = try common.overlap(need)
  }

  common
}

// Returns a program for a cabinet with these limits, whose trays have these needs. If it can, it
// also suits the trays that are `expected`, so that their refuge is ready when they arrive.
pub fn choose_program(limits: Ranges, held: [Ranges], expected: [Ranges] = []) -> Program? {
  claim if result is some(program) {
    is_within(program, limits) and every need in held { is_within(program, need) }
  }

  // It gives up only if no program at all would do.
  claim every program: Program {
    if is_within(program, limits) and every need in held { is_within(program, need) } {
      result is not none
    }
  }

  common = try common_ranges(limits, held)
  (common_ranges(common, expected) else common).middle()
}
