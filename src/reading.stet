// What a cabinet measures, and whether that follows its program and meets a stage's needs.
import json { Json }
import ./climate { Level, Program, Ranges }

pub type Percent = Level where it >= 0

pub data Reading is Json { celsius: Level, humidity_percent: Percent, light_percent: Percent }

// `at` is when the reading arrived, by the server's clock.
pub data Report is Json { at: Moment, reading: Reading }

// Two reports that are further apart than this don't show what happened between them.
pub const longest_gap = 15m

// Every cabinet's day starts at this time in UTC, so a tray that's moved keeps its rhythm.
const dawn = 6h

pub type Phase = day | night

pub fn Report.since_dawn(self) -> Duration {
  claim result.micros() == (@at.micros() - 6h.micros()).floor_mod(24h.micros())

  (@at - Moment.epoch() - dawn).micros().floor_mod(24h.micros()) * 1us
}

// The clock says whether it should be day, so a cabinet whose timer is stuck can't pass for sound.
fn Report.is_daytime(self, day_hours: Level) -> Bool { @since_dawn() < day_hours.units * 1h / 10 }

// What a stage needs at the time of this report, or none if either will do.
pub fn Report.needed_phase(self, needs: Ranges) -> Phase? {
  claim (result == :day) == (@since_dawn().micros() < needs.day_hours.min.units * 6m.micros())
  claim (result == :night) == (@since_dawn().micros() >= needs.day_hours.max.units * 6m.micros())

  if @is_daytime(needs.day_hours.min) { return :day }
  if not @is_daytime(needs.day_hours.max) { return :night }
  none
}

// Whether this would do as part of a stage's day, or as part of its night.
pub fn Report.meets_as(self, phase: Phase, needs: Ranges) -> Bool {
  // A cold night never passes for a warm day, nor a dark one for a bright one, nor the reverse.
  claim if result and phase == :day {
    needs.day_celsius.min <= @reading.celsius <= needs.day_celsius.max
      and needs.light_percent.min <= @reading.light_percent <= needs.light_percent.max
      and @needed_phase(needs) != :night
  }

  claim if result and phase == :night {
    needs.night_celsius.min <= @reading.celsius <= needs.night_celsius.max
      and @reading.light_percent == 0
      and @needed_phase(needs) != :day
  }

  Reading { celsius, humidity_percent, light_percent } = @reading
  is_right = match phase {
    :day => needs.day_celsius.has(celsius) and needs.light_percent.has(light_percent)
    :night => needs.night_celsius.has(celsius) and light_percent == 0
  }

  is_right
    and needs.humidity_percent.has(humidity_percent)
    and (@needed_phase(needs) else phase) == phase
}

pub fn Report.meets(self, needs: Ranges) -> Bool {
  // Seeds that are too hot, too cold, too dry or too damp never count as being well kept.
  claim if result {
    (needs.day_celsius.min <= @reading.celsius <= needs.day_celsius.max
        or needs.night_celsius.min <= @reading.celsius <= needs.night_celsius.max)
      and needs.humidity_percent.min <= @reading.humidity_percent <= needs.humidity_percent.max
  }

  // Nor do seeds that have the day's warmth without its light, or light in the night.
  claim if result {
    (needs.day_celsius.min <= @reading.celsius <= needs.day_celsius.max
        and needs.light_percent.min <= @reading.light_percent <= needs.light_percent.max)
      or (needs.night_celsius.min <= @reading.celsius <= needs.night_celsius.max
        and @reading.light_percent == 0)
  }

  // Nor does a night that's kept in place of a day, or a day in place of a night.
  spec since_dawn = (@at.micros() - 6h.micros()).floor_mod(24h.micros())
  claim if result and since_dawn < needs.day_hours.min.units * 6m.micros() {
    needs.day_celsius.min <= @reading.celsius <= needs.day_celsius.max
      and needs.light_percent.min <= @reading.light_percent <= needs.light_percent.max
  }

  claim if result and since_dawn >= needs.day_hours.max.units * 6m.micros() {
    needs.night_celsius.min <= @reading.celsius <= needs.night_celsius.max
      and @reading.light_percent == 0
  }

  @meets_as(:day, needs) or @meets_as(:night, needs)
}

// Whether the cabinet is as close to its program as a sound one would be.
pub fn Report.follows(self, program: Program) -> Bool {
  (celsius, humidity_percent, light_percent) = @target(program)
  (@reading.celsius - celsius).abs() <= 2
    and (@reading.humidity_percent - humidity_percent).abs() <= 10
    and (@reading.light_percent - light_percent).abs() <= 10
}

// The temperature, humidity and light that a program asks for at the time of this report.
fn Report.target(self, program: Program) -> (Level, Level, Level) {
  if @is_daytime(program.day_hours) {
    (program.day_celsius, program.humidity_percent, program.light_percent)
  } else {
    (program.night_celsius, program.humidity_percent, 0)
  }
}

// A cabinet that does just what it's told meets the needs that its program was chosen for.
pub proof fn obeying_meets_needs(report: Report, program: Program, needs: Ranges) {
  require climate.is_within(program, needs)
  require report.target(program)
    == (report.reading.celsius, report.reading.humidity_percent, report.reading.light_percent)
  claim report.meets(needs)
}
