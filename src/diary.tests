// A plain model of one tray, written from NOTES.md. It keeps every report, and searches them again
// for each answer. Times are whole minutes from a midnight in UTC, and it's always dark.
import random { Rng }
import ./cabinet { Cabinet }
import ./climate { Level, Range, Ranges }
import ./reading { Report }
import ./samples { alternating, any_climate, cold, one_of, stage }
import ./state { State }
import ./tray { Hours, Stage, Tray }

const day_minutes = 24 * 60

fn is_in(level: Level, range: Range) -> Bool { range.min <= level <= range.max }

// What a report meant for the days, or for the nights.
data Verdict { is_needed: Bool, is_met: Bool }

data Entry { minute: Int, is_suited: Bool, verdicts: [Verdict; 2], has_earned: Bool = false }

fn Entry.new(minute: Int, celsius: Level, program: climate.Program, needs: Ranges) -> Entry {
  since_dawn = (minute - 6 * 60).floor_mod(day_minutes)
  needs_day = since_dawn < needs.day_hours.min.units * 6
  needs_night = since_dawn >= needs.day_hours.max.units * 6
  Entry {
    minute,
    is_suited: is_in(program.day_celsius, needs.day_celsius)
      and is_in(program.night_celsius, needs.night_celsius)
      and is_in(program.light_percent, needs.light_percent)
      and is_in(program.day_hours, needs.day_hours),
    verdicts: [
      Verdict {
        is_needed: needs_day,
        is_met: not needs_night and is_in(celsius, needs.day_celsius),
      },
      Verdict {
        is_needed: needs_night,
        is_met: not needs_day and is_in(celsius, needs.night_celsius),
      },
    ],
  }
}

fn Entry.is_good(self) -> Bool { @verdicts.any(verdict => verdict.is_met) }
fn Entry.date(self) -> Int { (@minute - 6 * 60).floor_div(day_minutes) }

// `entries` has the reports since the tray's stage began, or it was last moved.
type Diary { stages: List<Stage>, stage: Size = 0, minutes: Int = 0, entries: List<Entry> = [] }

fn Diary.is_held_back(self, phase: Size) -> Bool {
  last_met = @entries.find_last_where(entry => entry.verdicts[phase].is_met) else -1
  @entries[last_met + 1..]
    .chunks_by(entry => (entry.date(), entry.is_suited and entry.verdicts[phase].is_needed))
    .any(run => {
      run[0].is_suited
        and run[0].verdicts[phase].is_needed
        and run[run.size - 1].minute - run[0].minute >= 120
    })
}

fn Diary.hear(edit self, minute: Int, celsius: Level, program: climate.Program) {
  entry = Entry(minute, celsius, program, @stages[@stage].needs)
  may_earn = entry.is_suited and entry.is_good() and not @is_held_back(0) and not @is_held_back(1)
  gap = if @entries.last() is some(last) and last.is_good() { minute - last.minute } else { 0 }
  has_earned = may_earn and 0 < gap <= 15
  if has_earned { @minutes += gap }
  if @minutes >= @stages[@stage].hours * 60 { self = Diary { stages: @stages, stage: @stage + 1 } }
  @entries.push(Entry { ..Entry(minute, celsius, program, @stages[@stage].needs), has_earned })
}

fn Diary.has_stalled(self) -> Bool {
  before = @entries.find_last_where(entry => entry.has_earned or not entry.is_suited) else -1
  stalling = @entries[before + 1..]
  not stalling.is_empty() and stalling[stalling.size - 1].minute - stalling[0].minute >= 120
}

// Days may be too short to be missed for two hours, and may be as cold as the nights.
fn any_needs(edit rng: Rng) -> Ranges {
  lengths: List<(Level, Level)> = [(8, 12), (8, 12), (12, 12), (2.5, 21.5), (1, 23), (0, 24)]
  (shortest, longest) = one_of(edit rng, lengths)
  Ranges {
    ..alternating,
    day_celsius: if rng.chance(0.8) { alternating.day_celsius } else { cold.day_celsius },
    day_hours: Range { min: shortest, max: longest },
  }
}

// Cabinet A holds the tray t, and at first a tray c that keeps it cold.
type Bank { state: State = State {}, minute: Int }

fn Bank.new(stages: List<Stage>, minute: Int) -> Bank {
  var bank = Bank { minute }
  bank.state.cabinets.insert("A", Cabinet { places: 2, limits: any_climate, key_hash: "" })
  bank.report(20)
  bank.state.trays.insert("t", Tray { sample: "", stages, cabinet: "A" })
  bank.state.trays.insert("c", Tray { sample: "", stages: [stage(1000, cold)], cabinet: "A" })
  bank
}

fn Bank.now(self) -> Moment { Moment.epoch() + @minute * 1m }

fn Bank.report(edit self, celsius: Level) {
  _ = @state.take_report("A", Report { at: @now(), reading: samples.reading(celsius) })
  @state.edit_cabinet("A", cabinet => cabinet.return_to_service())
}

fn Bank.is_listed_as_stalled(self) -> Bool {
  var asked = copy @state  // So that no place is reserved.
  asked.replan(@now()).stranded.any(move => move.tray == "t" and move.reason == :needs_not_met)
}

test "a tray earns, and is listed, as a diary of its cabinet's reports shows" (seed: u64) {
  var rng = random.new(seed)
  stages = [stage(1, cold), stage(6, any_needs(edit rng)), stage(100_000, any_needs(edit rng))]
  var bank = Bank(stages, rng.below(144) * 10), diary = Diary { stages }
  for _ in 0..40 {
    celsius = one_of<Level>(edit rng, [5, 5, 20, 20, 30])
    interval = one_of(edit rng, [10, 10, 10, 15, 20, 60])
    if rng.chance(0.1) { bank.minute += rng.below(200) * 10 }
    for _ in 0..rng.between(1, 20) {
      bank.minute += interval
      program = bank.state.cabinet("A").program else panic("it has been sent one")
      diary.hear(bank.minute, celsius, program)
      bank.report(celsius)
      tray = bank.state.tray("t")
      expect (tray.stage, tray.earned) == (diary.stage, diary.minutes * 1m)
      expect diary.has_stalled() == bank.is_listed_as_stalled()
    }

    // New hours leave the diary's entries alone, so they cost no time and end no hold or stall.
    number = rng.between(diary.stage, 2)
    hours = one_of<Hours>(edit rng, if number == 2 { [9000, 100_000] } else { [1, 2, 6] })
    if rng.chance(0.2) and (number > diary.stage or hours * 60 > diary.minutes) {
      bank.state.set_hours_and_resume("t", number, hours)
      diary.stages[number].hours = hours
    }

    if rng.chance(0.1) {
      for label in ["c", "t"] { bank.state.take_out(label, bank.now()) }

      // A may have been away from its program for an hour, and ending an outage clears that.
      bank.state.edit_cabinet("A", cabinet => cabinet.withdraw())
      bank.state.edit_cabinet("A", cabinet => cabinet.return_to_service())
      bank.state.put_in("t", "A", bank.now())
      diary.entries.clear()
    }
  }
}

type MinuteOfDay = Int where 0 <= it < day_minutes
type Interval = Int where 5 <= it <= 15

test "one steady temperature never finishes a whole day of warm days and cold nights" (
  start: MinuteOfDay,
  interval: Interval,
  is_warm: Bool,
  is_alone: Bool,
) {
  var bank = Bank([stage(24, alternating)], start)
  if is_alone { bank.state.take_out("c", bank.now()) }
  while bank.minute < 4 * day_minutes {
    bank.minute += interval
    bank.report(if is_warm { 20 } else { 5 })
  }

  expect not bank.state.tray("t").is_finished()
}
