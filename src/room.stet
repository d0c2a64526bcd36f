// What a cabinet can still take in. Places are booked only through this module, so its claims hold
// however the planner searches.
import ./cabinet { Cabinet }
import ./climate { is_within, Program, Ranges }
import ./tray { Summary }

// These are the codes that a refused move gets. `cabinet_off_program` means an hour away from it.
pub type Refusal = cabinet_not_working | cabinet_off_program | cabinet_full | no_shared_program

// The worst that's wrong with a cabinet, for the trays that are in it.
pub type Condition = not_working | diverged | sound

// A tray that's leaving counts as held, so the moves can be made in any order.
pub type Room {
  pub readonly is_working: Bool,
  pub readonly is_an_hour_away: Bool,
  pub readonly places: Size,
  pub readonly held: Size,
  pub readonly booked: Size = 0,
  pub readonly has_diverged: Bool,  // No program suits all of the trays that it holds.
  pub readonly window: Ranges?,     // A newcomer has to accept one of these programs.
}
  claim @booked == 0 or (@is_working and @held + @booked <= @places and @window is not none)

pub fn Room.new(cabinet: Cabinet, held: [Summary], now: Moment) -> Room {
  claim result.places == cabinet.places and result.held == held.size and result.booked == 0
  claim if result.is_working { cabinet.outage is none }
  claim result.has_diverged or result.window is not none
  claim every program: Program {
    if result.offers(program) {
      if result.has_diverged {
        cabinet.program == program
      } else {
        is_within(program, cabinet.limits) and every tray in held { is_within(program, tray.needs) }
      }
    }
  }

  common = climate.common_ranges(cabinet.limits, held.map(tray => tray.needs))
  Room {
    is_working: cabinet.status(now) == :working,
    is_an_hour_away: cabinet.is_an_hour_away(),
    places: cabinet.places,
    held: held.size,
    has_diverged: common is none,
    window: common else kept_program(cabinet, held),
  }
}

// A cabinet whose trays have diverged keeps its program. While that's of use to one of them, it can
// take others that the program suits. Without this, two such cabinets could never trade trays.
fn kept_program(cabinet: Cabinet, held: [Summary]) -> Ranges? {
  program = try cabinet.program
  if held.any(tray => not tray.is_finished and tray.needs.allow(program)) {
    program.alone()
  } else {
    none
  }
}

pub spec fn Room.offers(self, program: Program) -> Bool {
  @window is some(window) and is_within(program, window)
}

pub fn Room.condition(self) -> Condition {
  if not @is_working { :not_working } else if @has_diverged { :diverged } else { :sound }
}

pub fn Room.free_places(self) -> Int { @places - @held - @booked }

fn Room.could_suit(self, needs: Ranges) -> Bool { @window?.overlap(needs) is not none }

// Why a tray can't go in now, or be given a new place here.
pub fn Room.refusal(self, needs: Ranges) -> Refusal? {
  claim if @is_an_hour_away { result is not none }

  if not @is_working { return :cabinet_not_working }
  if @is_an_hour_away { return :cabinet_off_program }
  if @free_places() <= 0 { return :cabinet_full }
  if not @could_suit(needs) { return :no_shared_program }
  none
}

// Whether a place can be kept for a tray, even if it can't go in yet.
pub fn Room.has_place_for(self, needs: Ranges) -> Bool {
  @is_working and @free_places() > 0 and @could_suit(needs)
}

// Keeps a place for a tray, if there's one for it. Ask `refusal` before booking a new one.
pub fn Room.book(edit self, needs: Ranges) -> Bool {
  claim @places == old @places and @held == old @held and @is_working == old @is_working
  claim @is_an_hour_away == old @is_an_hour_away
  claim if result { @booked == old @booked + 1 and @window is not none } else { self == old self }

  // What's left on offer suits this tray, and all that it suited before.
  claim every program: Program {
    if result {
      @offers(program) == ((old self).offers(program) and is_within(program, needs))
    }
  }

  // A tray isn't turned away from a free place that could suit it.
  claim every program: Program {
    if @is_working and @held + old @booked < @places {
      if (old self).offers(program) and is_within(program, needs) { result }
    }
  }

  if not @has_place_for(needs) { return false }
  @window = @window?.overlap(needs)
  @booked += 1
  true
}

// Turns away any more trays.
pub fn Room.close(edit self) {
  require @booked == 0

  @window = none
}
