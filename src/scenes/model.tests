// A plain model of the bank, written from SPEC.md and NOTES.md, and a drawn day's work that checks
// the server against it. It shares no code with the server. Temperatures are whole degrees, the
// same by day and night, and time passes in ticks of ten minutes.
import json
import random { Rng }
import server/scenarios { TestClient, kill, start, wait }
import ./bank { botanist }
import ../climate { Level }
import ../planner { Move, Plan }
import ../samples { degrees, one_of }

const ticks_in_hour = 6

data Band { low: Int, high: Int }

// Some of these overlap, so there are several ways for trays to diverge.
const bands = [
  Band { low: 3, high: 7 },
  Band { low: 3, high: 7 },
  Band { low: 3, high: 5 },
  Band { low: 6, high: 10 },
  Band { low: 18, high: 22 },
  Band { low: 18, high: 22 },
]

fn Band.has(self, celsius: Level) -> Bool { degrees(@low) <= celsius <= degrees(@high) }

data ModelStage { hours: Int, band: Band }

data ModelTray {
  label: Text,
  stages: List<ModelStage>,
  stage: Size = 0,
  earned_ticks: Int = 0,
  cabinet: Text? = none,
  met_at: Int? = none,
  stalling_since: Int? = none,
  is_stalled: Bool = false,
}

fn ModelTray.band(self) -> Band { @stages[@stage].band }

fn ModelTray.is_finished(self) -> Bool { @earned_ticks == @stages[@stage].hours * ticks_in_hour }

fn ModelTray.hear(edit self, celsius: Level, program: Level, now: Int) {
  // A second report in the same tick earns a moment, which is too short to count here.
  earns = @band().has(program) and @band().has(celsius) and @met_at is some(at) and now - at <= 1
  if earns and @met_at != now and not @is_finished() { @earned_ticks += 1 }
  if @is_finished() and @stage + 1 < @stages.size {
    @stage += 1
    @earned_ticks = 0
  }

  @met_at = if @band().has(celsius) { now } else { none }
  is_stalling = @band().has(program) and not earns
  @stalling_since = if is_stalling { @stalling_since else now } else { none }
  @is_stalled = now - (@stalling_since else now) >= 2 * ticks_in_hour
}

fn share_a_program(trays: [ModelTray]) -> Bool {
  List.filled_by(41, n => degrees(n)).any(level => trays.all(tray => tray.band().has(level)))
}

data ModelCabinet {
  client: TestClient,
  places: Int,
  program: Level = 20,
  heard_at: Int = 0,
  has_failed: Bool = false,
  is_mute: Bool = false,
  error: Int = 0,  // How many degrees too warm it runs.
  away_since: Int? = none,
  is_an_hour_away: Bool = false,
}

fn ModelCabinet.name(self) -> Str { @client.name }

// A day's work has too few close reports for bad time to add up. cabinet.tests has a model of that.
fn ModelCabinet.hear(edit self, now: Int) {
  @heard_at = now
  @away_since = if @error > 2 { @away_since else now } else { none }
  away = now - (@away_since else now)
  @is_an_hour_away = away >= ticks_in_hour
  if away >= 2 * ticks_in_hour { @has_failed = true }
}

type Model {
  rng: Rng,
  cabinets: List<ModelCabinet> = [],
  trays: List<ModelTray> = [],
  reserved: Map<Text, Text> = Map(),  // Where the last list sent each tray that has yet to go in.
  now: Int = 0,
}

fn Model.held_in(self, name: Str) -> List<ModelTray> { @trays.filter(tray => tray.cabinet == name) }

fn Model.is_working(self, cabinet: ModelCabinet) -> Bool {
  not cabinet.has_failed and @now - cabinet.heard_at <= 3
}

fn Model.position_of(self, label: Str) -> Size {
  @trays.find_where(tray => tray.label == label) else panic("no tray is called {label}")
}

fn Model.move(edit self, at: Size, cabinet: Text?) {
  if cabinet is not none { _ = @reserved.swap_remove(@trays[at].label) }
  @trays[at] = ModelTray {
    ..@trays[at],
    cabinet,
    met_at: none,
    stalling_since: none,
    is_stalled: false,
  }
}

// ## What people and cabinets do

// Most trays begin with chilling, and half of them end it after an hour.
fn Model.add_tray(edit self) {
  first = bands[@rng.below(if @rng.chance(0.9) { 3 } else { bands.size })]
  second = bands[@rng.between(2, bands.size - 1)]
  stages: List<ModelStage> = [
    ModelStage { hours: if @rng.chance(0.5) { 1 } else { 100 }, band: first },
    ModelStage { hours: if @rng.chance(0.2) { 1 } else { 100 }, band: second },
  ]

  label = "t{@trays.size}"
  bank.add_tray(label, stages.map(stage => {
    samples.stage(stage.hours, samples.between(degrees(stage.band.low), degrees(stage.band.high)))
  }))

  @trays.push(ModelTray { label, stages })
}

// Rule 1.
fn Model.report(edit self, at: Size) {
  cabinet = copy @cabinets[at]
  if cabinet.is_mute { return }
  celsius = Level.units(cabinet.program.units + cabinet.error * 10)
  sent = bank.report(cabinet.client, celsius)
  @cabinets[at].hear(@now)
  for edit tray in @trays {
    if tray.cabinet == cabinet.name() { tray.hear(celsius, cabinet.program, @now) }
  }

  held = @held_in(cabinet.name())
  expect (sent.json_at("program") != "null") == share_a_program(held)
  if share_a_program(held) {
    program = json.decode<Level>(sent.json_at("program.day_celsius"))
    expect held.all(tray => tray.band().has(program))
    @cabinets[at].program = program
  }
}

// Lets some time pass, and then has every cabinet report.
fn Model.report_after(edit self, ticks: Int) {
  wait(ticks * 10m)
  @now += ticks
  for at in 0..@cabinets.size { @report(at) }
}

fn Model.take_out(edit self, label: Str) {
  expect bank.take_out(label).status() == 204
  @move(@position_of(label), none)
}

fn Model.set_hours(edit self, at: Size, number: Size, hours: Int) {
  edit tray = @trays[at]
  is_earned =
    number < tray.stage or (number == tray.stage and hours * ticks_in_hour <= tray.earned_ticks)
  is_over = tray.is_finished() and tray.cabinet is none
  is_accepted = hours == tray.stages[number].hours or not (is_earned or is_over)
  expect bank.set_hours(tray.label, number, hours).status() == if is_accepted { 200 } else { 409 }
  if is_accepted { tray.stages[number].hours = hours }
}

// A move that isn't on a list may be refused, for the sake of those that are.
fn Model.try_move(edit self, at: Size, cabinet: ModelCabinet) {
  tray = copy @trays[at]
  if tray.cabinet == cabinet.name() { return }
  status = bank.put_in(tray.label, cabinet.name()).status()
  expect status is 204 | 409
  if status == 409 { return }

  held = @held_in(cabinet.name())
  expect @is_working(cabinet) and held.size < cabinet.places and not tray.is_finished()
  expect not cabinet.is_an_hour_away
  expect share_a_program(held + [tray])
    or (not share_a_program(held) and tray.band().has(cabinet.program))
  @move(at, copy cabinet.name())
}

// Asks for a list, and does it in a drawn order, with reports in between. If it's left unfinished,
// the next list has to allow for this one.
fn Model.work_through_list(edit self, finishes: Bool) {
  plan = json.decode<Plan>(bank.replan().body)
  @check_list(plan)
  @reserved = Map.of(
    plan.moves + plan.delayed,
    move => (move.tray, move.to else panic("a move has a destination")),
  )

  var jobs = plan.moves + plan.take_out
  @rng.shuffle(edit jobs)
  if not finishes { jobs.truncate(@rng.below(2)) }
  for job in jobs {
    if job.to is some(name) {
      expect bank.put_in(job.tray, name).status() == 204
      @move(@position_of(job.tray), name)
    } else {
      @take_out(job.tray)
    }

    @report(@rng.below(@cabinets.size))
  }

  // Each tray that was moved gets a program that suits it, even beside those that were stranded.
  for at in 0..@cabinets.size {
    arrived = @held_in(@cabinets[at].name()).filter(tray => jobs.any(job => job.tray == tray.label))
    if arrived.is_empty() { continue }
    @report(at)
    expect arrived.all(tray => tray.band().has(@cabinets[at].program))
  }
}

// ## What has to hold

// Rules 3, 4, 5 and 11.
fn Model.check_list(self, plan: Plan) {
  entries = plan.moves + plan.stranded + plan.take_out + plan.delayed
  expect plan.delayed.all(move => @reserved.get(move.tray) == move.to)
  for tray in @trays {
    own = entries.filter(entry => entry.tray == tray.label)
    expect own.size <= 1 and own.all(entry => entry.from == tray.cabinet)
    expect plan.take_out.any(entry => entry.tray == tray.label)
      == (tray.is_finished() and tray.cabinet is not none)
    if tray.cabinet is none { expect own.is_empty() == tray.is_finished() }
  }

  for cabinet in @cabinets {
    held = @held_in(cabinet.name())
    staying = held.filter(tray => entries.all(entry => entry.tray != tray.label))
    arriving = (plan.moves + plan.delayed)
      .filter(move => move.to == cabinet.name())
      .map(move => copy @trays[@position_of(move.tray)])
    expect held.size + arriving.size <= cabinet.places
    expect staying.all(tray => not tray.is_stalled) and share_a_program(staying + arriving)
    expect @is_working(cabinet) or (staying.is_empty() and arriving.is_empty())
    wrong_list = if cabinet.is_an_hour_away { plan.moves } else { plan.delayed }
    expect wrong_list.all(move => move.to != cabinet.name())

    // A tray that has to move loses its place there only if the cabinet can no longer suit it.
    if @is_working(cabinet) and cabinet.is_an_hour_away {
      for entry in plan.moves + plan.stranded {
        tray = @trays[@position_of(entry.tray)]
        expect @reserved.get(tray.label) != cabinet.name()
          or not share_a_program(held + arriving + [tray])
      }
    }

    // A newcomer that can't share with them all has to have an ally that keeps the old program.
    if not arriving.is_empty() and not share_a_program(held + arriving) {
      expect not staying.is_empty()
      expect (staying + arriving).all(tray => tray.band().has(cabinet.program))
    }

    // A working cabinet is never emptied of trays that would do well there alone.
    sound = held.filter(tray => not tray.is_stalled and not tray.is_finished())
    if @is_working(cabinet) and not sound.is_empty() {
      jobs = plan.moves + plan.take_out + plan.delayed
      expect held.any(tray => jobs.all(job => job.tray != tray.label))
    }

    // A sound cabinet's trays are left in peace.
    if @is_working(cabinet) and share_a_program(held) { expect staying == sound }
  }
}

// Rule 2. Each request takes a moment, so a tick is slightly over ten minutes.
fn Model.check_trays(self) {
  shown = json.parse(botanist().get("/trays").body)
  expect shown.at("trays").items().count() == @trays.size
  for item in shown.at("trays").items() {
    tray = @trays[@position_of(item.at("label").text())]
    expect item.at("cabinet").opt_text() == tray.cabinet and item.at("stage").int() == tray.stage
    expect item.at("stages").items().map(stage => stage.at("hours").int())
      == tray.stages.map(stage => stage.hours)
    expect item.at("earned_seconds").int() / 60 == tray.earned_ticks * 10
  }
}

// ## A day's work

fn Model.change_bank(edit self) {
  (at, tray) = (@rng.below(@cabinets.size), @rng.below(@trays.size))
  cabinet = copy @cabinets[at]
  match @rng.below(15) {
    0 | 1 => for _ in 0..3 { @report_after(1) }
    2 | 3 => @add_tray()
    4 => @try_move(tray, cabinet)
    5 | 6 => @take_out(copy @trays[tray].label)
    7 | 8 => {
      expect bank.send_fault(cabinet.client, `{"description":"fan"}`).status() == 204
      @cabinets[at].has_failed = true
    }
    9 | 10 => for edit mended in @cabinets {
      if mended.has_failed {
        bank.set_service(mended.name(), true)
        mended = ModelCabinet { ..mended, away_since: none, is_an_hour_away: false }
      }

      mended = ModelCabinet { ..mended, has_failed: false, is_mute: false, error: 0 }
    }
    11 => {
      @cabinets[at].error = 2
      @report(at)
      @report_after(2 * ticks_in_hour)
    }
    12 => {
      @cabinets[at].is_mute = true
      @report_after(4)
    }
    13 => {
      @cabinets[at].error = 20
      @report(at)
      @report_after(ticks_in_hour)
    }
    else => {
      kill()
      start([])
    }
  }
}

pub fn work_a_day(seed: u64) {
  var model = Model { rng: random.new(seed) }
  for name in ["A", "B", "C", "D"] {
    places = model.rng.between(3, 6)
    model.cabinets.push(ModelCabinet { client: bank.start_cabinet(name, places), places })
  }

  for at in 0..9 {
    model.add_tray()
    model.try_move(at, copy model.cabinets[at % 4])
  }

  for _ in 0..ticks_in_hour + 2 { model.report_after(1) }
  for _ in 0..8 {
    model.work_through_list(finishes: false)
    model.change_bank()
    hours = one_of(edit model.rng, [1, 2, 100])
    model.set_hours(model.rng.below(model.trays.size), model.rng.below(2), hours)
    if model.rng.chance(0.3) { model.work_through_list(finishes: true) }
  }

  model.check_trays()
}
