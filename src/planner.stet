// Decides which trays have to move, and where to.
part draft

import json { Json }
import ./cabinet { Cabinet }
import ./climate { Ranges }
import ./room { Room }
import ./tray { Summary }

// A cabinet and the trays in it.
pub data Site { name: Text, cabinet: Cabinet, trays: List<Summary> }

pub type Reason = cabinet_not_working | no_shared_program | needs_not_met | on_bench | finished

// A null stands for the bench in `from`, and for no cabinet in `to`.
pub data Move { tray: Text, from: Text?, to: Text?, reason: Reason }
pub Move is Json { writes_null = true }

pub data Plan is Json {
  moves: List<Move>,     // from cabinets first, and then from the bench
  stranded: List<Move>,  // These have to move, but no cabinet can take them.
  take_out: List<Move>,  // These have finished.
}

// `earlier` has the cabinet that the last plan sent each tray to.
pub fn plan(sites: [Site], bench: [Summary], earlier: Map<Text, Text>, now: Moment) -> Plan {
  proved require sites.all_distinct(site => site.name)

  // The trays that are leaving a cabinet are counted too, so the order of the moves doesn't matter.
  claim every site in sites {
    arriving = result.moves.count(move => move.to == site.name)
    arriving == 0
      or (site.cabinet.status(now) == :working
        and site.trays.size + arriving <= site.cabinet.places)
  }

  claim every move in result.moves {
    any site in sites { move.to == site.name }
  }

  steps = decide(sites, bench, earlier, now).steps
  Plan {
    moves: described(sites, steps.filter(step => step.to is not none)),
    stranded: described(sites, steps.filter(step => step.to is none)),
    take_out: sites.flat_map(site => finished(site)),
  }
}

fn described(sites: [Site], steps: [Step]) -> List<Move> {
  steps.map(step => Move {
    tray: step.leaver.tray.label,
    from: step.leaver.site.map(at => copy sites[at].name),
    to: step.to.map(at => copy sites[at].name),
    reason: step.leaver.reason,
  })
}

fn decide(sites: [Site], bench: [Summary], earlier: Map<Text, Text>, now: Moment) -> Draft {
  claim identical(result.sites, sites) and result.now == now and result.before == []

  var draft = Draft(sites, now)
  promised = positions(sites, earlier)
  draft.close_unsettled(promised)

  var evacuees = List<Leaver>(), stalled = List<Leaver>()
  var diverged = List<(Size, List<Leaver>)>()
  for at, site in sites {
    if not draft.rooms[at].is_working {
      evacuees.append(draft.keep(unfinished(site, at, :cabinet_not_working), promised))
    } else if draft.rooms[at].has_diverged {
      diverged.push((at, draft.keep(unfinished(site, at, :no_shared_program), promised)))
    } else {
      stalled.append(draft.keep(only_stalled(unfinished(site, at, :needs_not_met)), promised))
    }
  }

  draft.place(evacuees)
  for (at, trays) in diverged { stalled.append(only_stalled(draft.separate(at, trays))) }
  draft.place(stalled)

  // The bench comes last, even for places that it was promised.
  waiting = bench.map(tray => Leaver { tray, site: none, reason: :on_bench })
  draft.place(draft.keep(waiting, promised))
  draft
}

// Replaces each cabinet's name with its position.
fn positions(sites: [Site], destinations: Map<Text, Text>) -> Map<Text, Size> {
  var by_name = Map<Text, Size>(), found = Map<Text, Size>()
  for at, site in sites { by_name[site.name] = at }
  for label, name in destinations {
    found[label] = by_name.get(name) else panic("a reserved cabinet exists")
  }

  found
}

fn unfinished(site: Site, at: Size, reason: Reason) -> List<Leaver> {
  site.trays.filter(tray => not tray.is_finished).map(tray => Leaver { tray, site: at, reason })
}

fn only_stalled(trays: [Leaver]) -> List<Leaver> {
  trays
    .filter(leaver => leaver.tray.is_stalled)
    .map(leaver => Leaver { ..leaver, reason: :needs_not_met })
}

fn finished(site: Site) -> List<Move> {
  site.trays
    .filter(tray => tray.is_finished)
    .map(tray => Move { tray: tray.label, from: site.name, to: none, reason: :finished })
}

// A cabinet whose trays have diverged offers only the program that it has now. So it can't be a
// refuge if it might give that up partway through the list.
fn Draft.close_unsettled(edit self, promised: Map<Text, Size>) {
  for at, site in @sites {
    if not @rooms[at].has_diverged { continue }
    staying =
      site.trays.filter(tray => site.cabinet.suits(tray.needs) and not @may_leave(tray, promised))
    if not holds_program(site, staying) { @close(at) }
  }
}

// Whether a tray may be listed, although its cabinet is working and its program suits the tray.
// `separate` can list it too, but only by closing a room that has no bookings.
fn Draft.may_leave(self, tray: Summary, promised: Map<Text, Size>) -> Bool {
  tray.is_finished
    or tray.is_stalled
    or (promised.get(tray.label) is some(to) and @rooms[to].refusal(tray.needs) is none)
}

// Whether the trays that are `staying` leave a cabinet no new program to run, until the last tray
// that its old one doesn't suit has gone.
fn holds_program(site: Site, staying: [Summary]) -> Bool {
  if staying.is_empty() { return false }
  shared =
    climate.common_ranges(site.cabinet.limits, staying.map(tray => tray.needs)) else return false
  site.trays.all(tray => site.cabinet.suits(tray.needs) or shared.overlap(tray.needs) is none)
}

// Sends trays where the last plan did, if they can still go there, since someone may be working
// from that list. Returns the others.
fn Draft.keep(edit self, leavers: [Leaver], promised: Map<Text, Size>) -> List<Leaver> {
  var others = List<Leaver>()
  for leaver in leavers {
    if not (promised.get(leaver.tray.label) is some(to) and @send(leaver, to)) {
      others.push(leaver)
    }
  }

  others
}

// Moves enough of a cabinet's trays for the rest to share a program. Either the trays that its
// program doesn't suit leave, or they stay and the cabinet changes over to them. Returns
// those that stay.
fn Draft.separate(edit self, at: Size, trays: [Leaver]) -> List<Leaver> {
  cabinet = @sites[at].cabinet
  suited = trays.filter(leaver => cabinet.suits(leaver.tray.needs))
  unsuited = trays.filter(leaver => not cabinet.suits(leaver.tray.needs))
  var best = @tried(unsuited)

  // A tray that's on its way in counts on the program that the cabinet has now.
  if @rooms[at].booked == 0 {
    var changeover = @tried(misfits(cabinet.limits, commonest_first(unsuited) + suited))
    changeover.close(at)
    is_shorter = changeover.steps.size < best.steps.size
    if changeover.places_all() and (is_shorter or not best.places_all()) { best = changeover }
  }

  leaving = Set.of(best.steps.map(step => step.leaver.tray.label))
  @rooms = best.rooms
  @steps.append(best.steps)
  trays.filter(leaver => not leaving.has(leaver.tray.label))
}

// Returns what placing these trays would do, with just their steps.
fn Draft.tried(self, leavers: [Leaver]) -> Draft {
  var trial = @trial()
  trial.place(leavers)
  trial
}

fn Draft.places_all(self) -> Bool { @steps.all(step => step.to is not none) }

// Returns the trays that can't share a program with those before them that stay.
fn misfits(limits: Ranges, trays: [Leaver]) -> List<Leaver> {
  var shared = limits, found = List<Leaver>()
  for leaver in trays {
    if shared.overlap(leaver.tray.needs) is some(narrower) {
      shared = narrower
    } else {
      found.push(leaver)
    }
  }

  found
}

fn commonest_first(trays: [Leaver]) -> List<Leaver> {
  var counts = Map<Ranges, Int>()
  for leaver in trays { counts.increment(leaver.tray.needs) }
  trays.sorted_by(leaver => -counts[leaver.tray.needs])
}

// Those with the fewest cabinets to choose from go first.
fn Draft.place(edit self, leavers: [Leaver]) {
  choices = leavers.map(leaver => @rooms.count(room => room.refusal(leaver.tray.needs) is none))
  var order = List.filled_by(leavers.size, i => i)
  order.sort_by_int(i => choices[i])
  for i in order {
    leaver = leavers[i]
    if not (@best_refuge(leaver) is some(to) and @send(leaver, to)) { @strand(leaver) }
  }
}

// An empty cabinet can run any program, so it's saved for a tray that nothing else suits. After
// that, the best is one that needn't change its program, and then the fullest. Each
// newcomer limits what a cabinet can run, so it's better to fill one than to spread over many.
fn Draft.best_refuge(self, leaver: Leaver) -> Size? {
  var best: ((Bool, Bool, Bool, Int), Size)? = none
  for at, room in @rooms {
    if at == leaver.site or room.refusal(leaver.tray.needs) is not none { continue }
    is_ready = @sites[at].cabinet.suits(leaver.tray.needs)
    cost = (room.held + room.booked == 0, room.has_diverged, not is_ready, room.free_places())
    if not (best is some((lowest, _)) and lowest <= cost) { best = (cost, at) }
  }

  (try best).1
}
