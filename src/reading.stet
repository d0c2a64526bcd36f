// What a cabinet measures, and whether that follows its program and meets a stage's needs.
import json { Json }
import ./climate { Level, Program, Ranges }

pub type Percent = Level where it >= 0

pub data Reading is Json { celsius: Level, humidity_percent: Percent, light_percent: Percent }

// `at` is when the reading arrived, by the server's clock.
pub data Report is Json { at: Moment, reading: Reading }

// Every cabinet's day starts at this time in UTC, so a tray that's moved keeps its rhythm.
const dawn = 6h

// The clock says whether it should be day, so a cabinet whose timer is stuck can't pass for sound.
fn Report.is_daytime(self, day_hours: Level) -> Bool {
  (@at - Moment.epoch() - dawn).micros().floor_mod(24h.micros())
    < (day_hours.units * 1h / 10).micros()
}

pub fn Report.meets(self, needs: Ranges) -> Bool {
  // Seeds that are too hot, too cold, too dry or too damp never count as being well kept.
  claim if result {
    (needs.day_celsius.min <= @reading.celsius <= needs.day_celsius.max
        or needs.night_celsius.min <= @reading.celsius <= needs.night_celsius.max)
      and needs.humidity_percent.min <= @reading.humidity_percent <= needs.humidity_percent.max
  }

  // Nor do seeds that have the day's warmth without its light, or light in the night.
  claim if result {
    (needs.day_celsius.min <= @reading.celsius <= needs.day_celsius.max
        and needs.light_percent.min <= @reading.light_percent <= needs.light_percent.max)
      or (needs.night_celsius.min <= @reading.celsius <= needs.night_celsius.max
        and @reading.light_percent == 0)
  }

  // Nor does a night that's kept in place of a day, or a day in place of a night.
  spec since_dawn = (@at.micros() - 6h.micros()).floor_mod(24h.micros())
  claim if result and since_dawn < needs.day_hours.min.units * 6m.micros() {
    needs.day_celsius.min <= @reading.celsius <= needs.day_celsius.max
      and needs.light_percent.min <= @reading.light_percent <= needs.light_percent.max
  }

  claim if result and since_dawn >= needs.day_hours.max.units * 6m.micros() {
    needs.night_celsius.min <= @reading.celsius <= needs.night_celsius.max
      and @reading.light_percent == 0
  }

  Reading { celsius, humidity_percent, light_percent } = @reading
  is_good_day = @is_daytime(needs.day_hours.max)
    and needs.day_celsius.has(celsius)
    and needs.light_percent.has(light_percent)
  is_good_night =
    not @is_daytime(needs.day_hours.min) and needs.night_celsius.has(celsius) and light_percent == 0

  needs.humidity_percent.has(humidity_percent) and (is_good_day or is_good_night)
}

// Whether the cabinet is as close to its program as a sound one would be.
pub fn Report.follows(self, program: Program) -> Bool {
  (celsius, humidity_percent, light_percent) = @target(program)
  (@reading.celsius - celsius).abs() <= 2
    and (@reading.humidity_percent - humidity_percent).abs() <= 10
    and (@reading.light_percent - light_percent).abs() <= 10
}

// The temperature, humidity and light that a program asks for at the time of this report.
fn Report.target(self, program: Program) -> (Level, Level, Level) {
  if @is_daytime(program.day_hours) {
    (program.day_celsius, program.humidity_percent, program.light_percent)
  } else {
    (program.night_celsius, program.humidity_percent, 0)
  }
}

// A cabinet that does just what it's told meets the needs that its program was chosen for.
pub proof fn obeying_meets_needs(report: Report, program: Program, needs: Ranges) {
  require climate.is_within(program, needs)
  require report.target(program)
    == (report.reading.celsius, report.reading.humidity_percent, report.reading.light_percent)
  claim report.meets(needs)
}
