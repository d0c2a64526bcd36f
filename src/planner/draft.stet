// A plan that's being made. Its claims hold however the planner searches.
part of planner

// A tray that has to move. `site` is the position of its cabinet.
data Leaver { tray: Summary, site: Size?, reason: Reason }

// `to` is the position of the tray's refuge, or none if it's stranded.
data Step { leaver: Leaver, to: Size? }

fn Step.is_rescue(self) -> Bool { @leaver.reason == :cabinet_not_working }

// There's a room for each site. A trial starts with the bookings of the steps `before` it.
type Draft {
  sites: [Site],
  bench: [Summary],
  reserved: read Reservations,
  now: Moment,
  rooms: List<Room>,
  steps: List<Step> = [],
  before: ProofOnly<List<Step>> = proof_only([]),
}
  claim @rooms.size == @sites.size
  claim every step in @steps {
    is_known(step.leaver.tray, @sites, @bench) and if step.to is some(at) { at < @sites.size }
  }

  // Each room stands for its cabinet, and has a place booked for each tray that's sent there.
  claim every at, room in @rooms {
    room.places == @sites[at].cabinet.places
      and room.held == @sites[at].trays.size
      and room.is_working == (@sites[at].cabinet.status(@now) == :working)
      and room.is_an_hour_away == @sites[at].cabinet.is_an_hour_away()
      and room.booked == sent_to(@before, at) + sent_to(@steps, at)
  }

  // No new place is booked in a cabinet that has been away from its program for an hour.
  claim every step in @steps {
    if step.to is some(at) and at < @sites.size and @sites[at].cabinet.is_an_hour_away() {
      @reserved.get(step.leaver.tray.label) == @sites[at].name
    }
  }

  // What a room offers suits its newcomers. It suits its own trays too, unless they have diverged.
  claim every at, room in @rooms {
    every program: Program {
      if room.offers(program) {
        suits_sent(program, @before, at)
          and suits_sent(program, @steps, at)
          and if room.has_diverged {
            @sites[at].cabinet.program == program
          } else {
            suits_all(program, @sites[at])
          }
      }
    }
  }

  claim every at, room in @rooms {
    room.has_diverged or any program: Program { suits_all(program, @sites[at]) }
  }

spec fn suits_sent(program: Program, steps: [Step], at: Int) -> Bool {
  every step in steps {
    if step.to == at { is_within(program, step.leaver.tray.needs) }
  }
}

spec fn suits_all(program: Program, site: Site) -> Bool {
  is_within(program, site.cabinet.limits)
    and every tray in site.trays { is_within(program, tray.needs) }
}

spec fn sent_to(steps: [Step], at: Int) -> Int { steps.count(step => step.to == at) }

fn Draft.new(sites: [Site], bench: [Summary], reserved: Reservations, now: Moment) -> Draft {
  rooms = sites.map(site => Room(site.cabinet, site.trays, now))
  prove every room in rooms {
    if room.window is some(window) { room.offers(window.middle()) }
  }

  Draft { sites, bench, reserved, now, rooms }
}

fn Draft.is_reserved(self, tray: Summary, at: Size) -> Bool {
  @reserved.get(tray.label) == @sites[at].name
}

fn Draft.can_send(self, tray: Summary, to: Size) -> Bool {
  not @is_shut_out(tray, to) and @rooms[to].has_place_for(tray.needs)
}

// Lists a tray and books its place, unless that's refused.
fn Draft.send(edit self, leaver: Leaver, to: Size) -> Bool {
  proved require is_known(leaver.tray, @sites, @bench)
  claim @extends(old self)
  claim if result { lists(@steps, leaver.tray.label) }

  // An hour away turns away just the trays whose places aren't reserved there.
  claim result
    == ((old @rooms)[to].has_place_for(leaver.tray.needs)
      and (not @rooms[to].is_an_hour_away or @reserved.get(leaver.tray.label) == @sites[to].name))

  if @is_shut_out(leaver.tray, to) or not @rooms[to].book(leaver.tray.needs) { return false }
  @steps.push(Step { leaver, to })
  true
}

fn Draft.strand(edit self, leaver: Leaver) {
  proved require is_known(leaver.tray, @sites, @bench)
  claim @extends(old self) and lists(@steps, leaver.tray.label)

  @steps.push(Step { leaver, to: none })
}

// Has a room that has no bookings turn every tray away.
fn Draft.close(edit self, at: Size) {
  claim @extends(old self) and @steps == old @steps and @rooms[at].window is none

  @rooms[at].close()
}

// Returns a draft in which to try some more steps. It has just those, so it's cheap to make.
fn Draft.trial(self) -> Draft {
  Draft {
    sites: @sites,
    bench: @bench,
    reserved: @reserved,
    now: @now,
    rooms: @rooms,
    before: proof_only(@before + @steps),
  }
}

fn Draft.unrescued(self) -> Int { @steps.count(step => step.is_rescue() and step.to is none) }
