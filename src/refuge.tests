// Follows one list after another, and asks what becomes of the trays.
import ./cabinet { Cabinet }
import ./climate { Level, Ranges }
import ./reading { Report }
import ./samples { between, degrees, no_lamps, stage }
import ./state { State }
import ./tray { Tray }

// A weak cabinet can't quite reach a cold program, but is never far enough off to have drifted.
type Flaw = weak | too_warm | too_cold

type Tolerance = Int where 3 <= it <= 8
type Few = Int where 1 <= it <= 3
type Roomy = Int where 7 <= it <= 9  // Any cabinet has places for all of the trays.

// A cabinet may hold a tray that accepts any temperature from 2 °C to 2 °C plus its tolerance.
data DrawnCabinet { flaw: Flaw, resident: Tolerance?, places: Roomy }
type Position = Int where 0 <= it <= 3

// The cabinet at `sound` doesn't have its flaw.
data DrawnBank { cabinets: [DrawnCabinet; 4], sound: Position, fussy_trays: Few }

fn DrawnBank.temperature(self, at: Size, program: Level) -> Level {
  if at == @sound { return program }
  error = match @cabinets[at].flaw {
    :weak => if program < 10 { 18 } else { 0 }
    :too_warm => 18
    :too_cold => -18
  }

  Level.units(program.units + error)
}

type Bank { drawn: DrawnBank, state: State = State {}, now: Moment = Moment.epoch() }

fn Bank.add_tray(edit self, label: Str, needs: Ranges, cabinet: Text?) {
  @state.trays.insert(label, Tray { sample: "", stages: [stage(999, needs)], cabinet })
}

fn Bank.new(drawn: DrawnBank) -> Bank {
  var bank = Bank { drawn }
  for at, cabinet in drawn.cabinets {
    bank.state.cabinets.insert("c{at}", Cabinet {
      places: cabinet.places,
      limits: no_lamps,
      key_hash: "{at}",
    })

    if cabinet.resident is some(tolerance) {
      bank.add_tray("resident{at}", between(2, degrees(2 + tolerance)), "c{at}")
    }
  }

  for i in 0..drawn.fussy_trays { bank.add_tray("fussy{i}", between(4, 6), none) }
  bank
}

fn Bank.report_after(edit self, time: Duration) {
  @now += time
  for at in 0..@drawn.cabinets.size {
    program = @state.cabinet("c{at}").program?.day_celsius else 20
    reading = samples.reading(@drawn.temperature(at, program))
    _ = @state.take_report("c{at}", Report { at: @now, reading })
  }
}

// A technician may put a tray on the bench, and ask again, in place of carrying it straight there.
fn Bank.follow_list(edit self, by_bench: Bool) {
  if by_bench {
    for move in @state.replan(@now).moves { @state.take_out(move.tray, @now) }
  }

  for move in @state.replan(@now).moves {
    @state.put_in(move.tray, move.to else panic("a move has a destination"), @now)
  }
}

test "every tray ends up earning, if a sound cabinet has room for it" (
  drawn: DrawnBank,
  by_bench: Bool,
) {
  var bank = Bank(drawn)
  bank.report_after(0s)
  for _ in 0..12 {
    bank.follow_list(by_bench)
    for _ in 0..10 { bank.report_after(15m) }
  }

  before = bank.state.trays.all().to_map()
  bank.report_after(5m)
  expect before.all((label, tray) => bank.state.tray(label).earned == tray.earned + 5m)
}
