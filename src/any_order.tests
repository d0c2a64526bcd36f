// Rules 4 and 7, where cabinets have different limits, and trays can disagree in more than one way.
// The drawn days in scenes/model.tests go through the server, but have just one temperature.
import random { Rng }
import ./cabinet { Cabinet }
import ./climate { Level, Range, Ranges }
import ./lapse { Lapse }
import ./reading { Report }
import ./samples { any_climate, stage }
import ./state { State }
import ./tray { Tray }

const now = Moment.epoch()
const names = ["A", "B", "C", "D"]
const labels: List<Text> = List.filled_by(12, i => "t{i}")

fn any_range(edit rng: Rng) -> Range {
  low = rng.below(4)
  Range { min: Level.units(low * 10), max: Level.units((low + rng.below(4)) * 10) }
}

fn any_ranges(edit rng: Rng) -> Ranges {
  Ranges { day_celsius: any_range(edit rng), night_celsius: any_range(edit rng) }
}

// The reading suits no tray, so that those which have stalled stay so. No time passes.
fn report(edit state: State, name: Str) {
  _ = state.take_report(name, Report { at: now, reading: samples.reading(40) })
}

fn any_bank(edit rng: Rng) -> State {
  var state = State {}
  for name in names {
    limits = if rng.chance(0.3) { any_ranges(edit rng) } else { any_climate }
    state.cabinets.insert(name, Cabinet { places: rng.between(3, 6), limits, key_hash: name })
    report(edit state, name)
  }

  for label in labels {
    stages = List.filled_by(3, _ => stage(1, any_ranges(edit rng)))
    state.trays.insert(label, Tray { sample: "", stages })
  }

  state
}

// A tray goes on to its next stage, finishes or stalls, or a cabinet is withdrawn or comes back.
fn change_bank(edit state: State, edit rng: Rng) {
  label = labels[rng.below(labels.size)]
  var tray = state.tray(label)
  match rng.below(6) {
    0 | 1 | 2 => if tray.stage < 2 { tray.stage += 1 } else { tray.earned = 1h }
    3 => if tray.cabinet is not none { tray.stalling = Lapse { since: now - 2h, until: now } }
    4 => state.edit_cabinet(names[rng.below(names.size)], cabinet => cabinet.withdraw())
    else => for name in names {
      state.edit_cabinet(name, cabinet => cabinet.return_to_service())
    }
  }

  state.trays.put(label, tray)
}

test "a list's moves are accepted in any order, and each refuge suits its newcomer" (seed: u64) {
  var rng = random.new(seed)
  var state = any_bank(edit rng)
  for _ in 0..12 {
    plan = state.replan(now)
    var jobs = plan.moves + plan.take_out
    rng.shuffle(edit jobs)
    if rng.chance(0.5) { jobs.truncate(rng.below(3)) }
    for job in jobs {
      if job.to is some(name) {
        state.put_in(job.tray, name, now)
      } else {
        state.take_out(job.tray, now)
      }

      report(edit state, names[rng.below(names.size)])
    }

    for name in names { report(edit state, name) }
    for job in jobs {
      if job.to is some(name) {
        expect state.cabinet(name).suits(state.tray(job.tray).needs())
      }
    }

    for _ in 0..3 { change_bank(edit state, edit rng) }
  }
}
