// A plan that's being made. Its claims hold however the planner searches.
part of planner

// A tray that has to move. `site` is the position of its cabinet.
data Leaver { tray: Summary, site: Size?, reason: Reason }

// `to` is the position of the tray's refuge, or none if it's stranded.
data Step { leaver: Leaver, to: Size? }

// There's a room for each site. A trial starts with the bookings of the steps `before` it.
type Draft {
  sites: [Site],
  now: Moment,
  rooms: List<Room>,
  steps: List<Step> = [],
  before: ProofOnly<List<Step>> = proof_only([]),
}
  claim @rooms.size == @sites.size
  claim every step in @steps {
    if step.to is some(at) { at < @sites.size }
  }

  // Each room stands for its cabinet, and has a place booked for each tray that's sent there.
  claim every at, room in @rooms {
    room.places == @sites[at].cabinet.places
      and room.held == @sites[at].trays.size
      and room.is_working == (@sites[at].cabinet.status(@now) == :working)
      and room.booked == sent_to(@before, at) + sent_to(@steps, at)
  }

spec fn sent_to(steps: [Step], at: Int) -> Int { steps.count(step => step.to == at) }

spec fn lists(steps: [Step], label: Str) -> Bool {
  any step in steps { step.leaver.tray.label == label }
}

spec fn includes(leavers: [Leaver], tray: Summary) -> Bool {
  any leaver in leavers { leaver.tray == tray }
}

// A draft only grows: a tray stays listed, and a room stays closed.
spec fn Draft.extends(self, earlier: Draft) -> Bool {
  identical(@sites, earlier.sites)
    and @now == earlier.now
    and @before == earlier.before
    and @rooms.size == earlier.rooms.size
    and (every at, room in @rooms {
      room.has_diverged == earlier.rooms[at].has_diverged
        and room.is_working == earlier.rooms[at].is_working
        and (earlier.rooms[at].window is not none or room.window is none)
    })
    and every label: Text {
      if lists(earlier.steps, label) { lists(@steps, label) }
    }
}

fn Draft.new(sites: [Site], now: Moment) -> Draft {
  Draft { sites, now, rooms: sites.map(site => Room(site.cabinet, site.trays, now)) }
}

// Lists a tray and books its place, unless that's refused.
fn Draft.send(edit self, leaver: Leaver, to: Size) -> Bool {
  claim @extends(old self)
  claim if result { lists(@steps, leaver.tray.label) }

  if not @rooms[to].book(leaver.tray.needs) { return false }
  @steps.push(Step { leaver, to })
  true
}

fn Draft.strand(edit self, leaver: Leaver) {
  claim @extends(old self) and lists(@steps, leaver.tray.label)

  @steps.push(Step { leaver, to: none })
}

// Has a room that has no bookings turn every tray away.
fn Draft.close(edit self, at: Size) {
  claim @extends(old self) and @steps == old @steps

  @rooms[at].close()
}

// Returns a draft in which to try some more steps. It has just those, so it's cheap to make.
fn Draft.trial(self) -> Draft {
  Draft { sites: @sites, now: @now, rooms: @rooms, before: proof_only(@before + @steps) }
}
