// What a tray has been through.
import json { Json }
import server/store
import ./climate { Level, Range }
import ./reading { Reading }

// The lowest and the highest of some readings.
pub data Extremes is Json { celsius: Range, humidity_percent: Range, light_percent: Range }

// Adds a reading to some others, or to none.
pub fn widened(others: Extremes?, reading: Reading) -> Extremes {
  Extremes {
    celsius: stretched(others?.celsius, reading.celsius),
    humidity_percent: stretched(others?.humidity_percent, reading.humidity_percent),
    light_percent: stretched(others?.light_percent, reading.light_percent),
  }
}

fn stretched(range: Range?, level: Level) -> Range {
  Range { min: min(range?.min else level, level), max: max(range?.max else level, level) }
}

// A stretch in one place and one stage.
pub data Spell {
  stage: Size,
  cabinet: Text?,  // None is the bench.
  from: Moment,
  until: Moment? = none,
  earned: Duration = 0s,
  lost: Duration = 0s,  // Time that reports accounted for, and that wasn't earned.
  readings: Extremes? = none,
} where (until else from) >= from and earned >= 0s and lost >= 0s

// An open spell reaches up to now. None ends before it starts, even if the clock is set back.
pub fn Spell.end(self, now: Moment) -> Moment { @until else max(now, @from) }

// If the clock has been set back, reports may account for more than a spell's length.
pub fn Spell.unknown(self, now: Moment) -> Duration { max(@end(now) - @from - @earned - @lost, 0s) }

// Both ends are included, and a period may lack either.
pub data Period { since: Moment? = none, until: Moment? = none }

pub fn Spell.touches(self, period: Period, now: Moment) -> Bool {
  (period.since else @from) <= @end(now) and @from <= (period.until else @from)
}

const shortest_interruption = 2h

// The time from one report that earns toward a stage to the next, with the readings between them.
// One starts at each report that earns, but it's shown and kept only if it lasts long enough.
pub data Interruption {
  stage: Size,
  from: Moment,
  until: Moment? = none,
  readings: Extremes? = none,
}

pub Interruption is Json { writes_null = true }

pub fn Interruption.is_long_enough(self, now: Moment) -> Bool {
  (@until else now) - @from >= shortest_interruption
}

// The reports that a finished tray has had in its cabinet. They're shown only if it goes on.
pub data Overstay {
  from: Moment,  // The report that finished it, or the first of these if it has no record.
  heard_at: Moment,
  lost: Duration,
  readings: Extremes,
} where lost >= 0s

// The end of a record, which is all that a report or a move needs. It's saved with its tray, and
// what has closed is saved apart, so a long record slows nothing down.
pub data OpenRecord {
  spell: Spell? = none,  // There's none before the record starts, or after it ends.
  closed_spells: Size = 0,
  heard_at: Moment? = none,  // The record's latest report, unless the tray has been moved since.
  // This runs from the latest report that earned, and may not be long enough yet. There's none
  // until a stage starts to earn, or after its end.
  pending_interruption: Interruption? = none,
  closed_interruptions: Size = 0,
  overstay: Overstay? = none,
}

// This field is stored under the name that it first had.
pub OpenRecord is store.Row { pending_interruption as "pause" }

pub fn OpenRecord.open_interruption(self, now: Moment) -> Interruption? {
  if @pending_interruption is some(open) and open.is_long_enough(now) { open } else { none }
}

pub fn OpenRecord.interruption_count(self, now: Moment) -> Int {
  @closed_interruptions + Int(@open_interruption(now) is not none)
}

// What a report or a move has closed, which the caller has to save.
pub data Closed { spell: Spell? = none, interruption: Interruption? = none }
