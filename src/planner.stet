// Decides which trays have to move, and where to.
part draft, give_way, planner_proofs

import json { Json }
import ./cabinet { Cabinet }
import ./climate { is_within, Program, Ranges }
import ./room { Room }
import ./tray { Summary }

// A cabinet and the trays in it.
pub data Site { name: Text, cabinet: Cabinet, trays: List<Summary> }

pub type Reason = cabinet_not_working | no_shared_program | needs_not_met | on_bench | finished

// A null stands for the bench in `from`, and for no cabinet in `to`.
pub data Move { tray: Text, from: Text?, to: Text?, reason: Reason }
pub Move is Json { writes_null = true }

pub data Plan is Json {
  moves: List<Move>,     // from cabinets first, and then from the bench
  stranded: List<Move>,  // These have to move, but no cabinet can take them.
  take_out: List<Move>,  // These have finished.
  delayed: List<Move>,   // These keep their places in cabinets that can't take them yet.
}

// A stranded or delayed tray counts as one that has to move, and not as one that stays.
pub spec fn Plan.has_to_move(self, label: Str) -> Bool {
  (any move in @moves { move.tray == label })
    or (any move in @stranded { move.tray == label })
    or (any move in @delayed { move.tray == label })
}

pub spec fn is_in_trouble(tray: Summary, site: Site, now: Moment) -> Bool {
  not tray.is_finished and (tray.is_stalled or site.cabinet.status(now) != :working)
}

pub spec fn can_run(cabinet: Cabinet, program: Program) -> Bool {
  is_within(program, cabinet.limits) or cabinet.program == program
}

pub spec fn Plan.leaves_suited(self, site: Site, program: Program) -> Bool {
  every tray in site.trays {
    tray.is_finished or @has_to_move(tray.label) or is_within(program, tray.needs)
  }
}

pub spec fn is_known(tray: Summary, sites: [Site], bench: [Summary]) -> Bool {
  bench.has(tray) or any site in sites { site.trays.has(tray) }
}

pub spec fn is_suited(label: Str, program: Program, sites: [Site], bench: [Summary]) -> Bool {
  any tray: Summary {
    is_known(tray, sites, bench) and tray.label == label and is_within(program, tray.needs)
  }
}

pub spec fn suits_moves(
  program: Program,
  moves: [Move],
  to: Site,
  sites: [Site],
  bench: [Summary],
) -> Bool {
  every move in moves {
    if move.to == to.name { is_suited(move.tray, program, sites, bench) }
  }
}

spec fn Plan.unrescued(self) -> Int { @stranded.count(move => move.reason == :cabinet_not_working) }

// Nothing calls this. Its claim is that an earlier list never leaves more trays stranded in
// cabinets that aren't working.
pub fn strands_no_more(
  sites: [Site],
  bench: [Summary],
  earlier: Map<Text, Text>,
  now: Moment,
) -> ProofOnly<Bool> {
  proved require sites.all_distinct(site => site.name) and not earlier.is_empty()
  claim result

  (made, afresh) = (plan(sites, bench, earlier, now), plan(sites, bench, Map(), now))
  proof_only(made.unrescued() <= afresh.unrescued())
}

// `earlier` has the cabinet that the last plan sent each tray to.
pub fn plan(sites: [Site], bench: [Summary], earlier: Map<Text, Text>, now: Moment) -> Plan {
  proved require sites.all_distinct(site => site.name)

  // The trays that are leaving a cabinet are counted too, so the order of the moves doesn't matter.
  claim every site in sites {
    arriving = result.moves.count(move => move.to == site.name)
    waiting = result.delayed.count(move => move.to == site.name)
    (if site.cabinet.is_an_hour_away() { arriving == 0 } else { waiting == 0 })
      and (arriving + waiting == 0
        or (site.cabinet.status(now) == :working
          and site.trays.size + arriving + waiting <= site.cabinet.places))
  }

  claim every move in result.moves {
    any site in sites { move.to == site.name }
  }

  claim every move in result.delayed {
    earlier.get(move.tray) == move.to and any site in sites { move.to == site.name }
  }

  // No tray that has to move is left off the list.
  claim every tray in bench { result.has_to_move(tray.label) }
  claim every site in sites {
    every tray in site.trays {
      if tray.is_finished {
        any job in result.take_out { job.tray == tray.label }
      } else if is_in_trouble(tray, site, now) {
        result.has_to_move(tray.label)
      }
    }
  }

  // Each cabinet has a program that suits both the trays that stay and those that it expects.
  claim every site in sites {
    any program: Program {
      can_run(site.cabinet, program)
        and result.leaves_suited(site, program)
        and suits_moves(program, result.moves, site, sites, bench)
        and suits_moves(program, result.delayed, site, sites, bench)
    }
  }

  // `strands_no_more` rests on this.
  claim result.unrescued() == choose(sites, bench, earlier, now).unrescued()

  draft = choose(sites, bench, earlier, now)
  steps = draft.steps
  made = Plan {
    moves: described(
      sites,
      steps.filter(step => step.to is not none and not step.is_delayed(sites)),
    ),
    stranded: described(sites, steps.filter(step => step.to is none)),
    take_out: sites.flat_map(site => finished(site)),
    delayed: described(sites, steps.filter(step => step.is_delayed(sites))),
  }

  prove every at, site in sites {
    sent = if site.cabinet.is_an_hour_away() { 0 } else { sent_to(steps, at) }
    made.moves.count(move => move.to == site.name) == sent
  }

  prove every at, site in sites {
    sent = if site.cabinet.is_an_hour_away() { sent_to(steps, at) } else { 0 }
    made.delayed.count(move => move.to == site.name) == sent
  }

  // This step only makes the proof quicker.
  prove every site in sites {
    every job in finished(site) { made.take_out.has(job) }
  }

  prove every label: Text {
    if lists(steps, label) { made.has_to_move(label) }
  }

  prove every at, site in sites {
    every program: Program {
      if suits_sent(program, steps, at) {
        suits_moves(program, made.moves, site, sites, bench)
          and suits_moves(program, made.delayed, site, sites, bench)
      }
    }
  }

  made
}

const nothing_reserved = Map<Text, Text>()

// Keeps the `earlier` destinations, unless that would strand more trays in cabinets that aren't
// working than a first list would.
fn choose(sites: [Site], bench: [Summary], earlier: Map<Text, Text>, now: Moment) -> Draft {
  claim result.is_complete(sites, bench, now)
  claim identical(result.reserved, earlier) or result.reserved.is_empty()
  claim if earlier.is_empty() {
    result.unrescued() == settle(sites, bench, earlier, earlier, now).unrescued()
  } else {
    result.unrescued() == 0
      or result.unrescued() <= settle(sites, bench, Map(), Map(), now).unrescued()
  }

  kept = settle(sites, bench, earlier, earlier, now)
  if earlier.is_empty() or kept.unrescued() == 0 { return kept }
  fresh = settle(sites, bench, Map(), nothing_reserved, now)
  if kept.unrescued() <= fresh.unrescued() { return kept }

  // The proof doesn't follow `give_way`, so its proposal is checked.
  revised = settle(sites, bench, give_way(kept, fresh, earlier), earlier, now)
  if revised.unrescued() <= fresh.unrescued() { revised } else { fresh }
}

fn Step.is_rescue(self) -> Bool { @leaver.reason == :cabinet_not_working }

fn Step.is_delayed(self, sites: [Site]) -> Bool {
  @to is some(at) and sites[at].cabinet.is_an_hour_away()
}

fn Draft.unrescued(self) -> Int { @steps.count(step => step.is_rescue() and step.to is none) }

// Keeps those of the `earlier` moves that still have a cause. `reserved` has all of the last list's
// destinations, even those that have been dropped from `earlier` to be planned afresh.
fn settle(
  sites: [Site],
  bench: [Summary],
  earlier: Map<Text, Text>,
  reserved: Map<Text, Text>,
  now: Moment,
) -> Draft {
  from sites, bench, reserved
  decreases earlier.size
  claim result.is_complete(sites, bench, now) and identical(result.reserved, reserved)

  draft = decide(sites, bench, earlier, reserved, now)
  current = draft.without_outdated(earlier)

  // allow(deep-input): each round drops a whole cabinet's moves, so there's one per cabinet at most.
  if current.size < earlier.size { settle(sites, bench, current, reserved, now) } else { draft }
}

// A move can outlast its cause, as when an outage ends, or the tray that was in the way finishes.
// Returns the `earlier` destinations, apart from those of any cabinet that has such a move.
fn Draft.without_outdated(self, earlier: Map<Text, Text>) -> Map<Text, Text> {
  var current = earlier
  for from, steps in @steps.group_by(step => step.leaver.site) {
    at = from else continue
    if reason_to_leave(@rooms[at]) == :no_shared_program and has_needless_move(@sites[at], steps) {
      for tray in @sites[at].trays { _ = current.swap_remove(tray.label) }
    }
  }

  current
}

// Whether these steps move a tray that could stay with those that they leave in a diverged cabinet.
fn has_needless_move(site: Site, steps: [Step]) -> Bool {
  listed = Set.of(steps.map(step => step.leaver.tray.label))
  moved = steps.filter(step => step.to is not none).map(step => step.leaver.tray)
  growing = site.trays.filter(tray => not tray.is_finished)
  staying = growing.filter(tray => not tray.is_stalled and not listed.has(tray.label))
  shared = site.shared_by(staying) else return false

  // A cabinet may keep its program for a tray that's left there, and send away all that it doesn't
  // suit.
  may_keep_program = moved.size < growing.size and site.shared_by(growing) is none
  moved.any(
    tray => not tray.is_stalled
      and shared.overlap(tray.needs) is not none
      and (site.cabinet.suits(tray.needs) or not may_keep_program)
  )
}

// Returns the programs that a cabinet could run for these trays.
fn Site.shared_by(self, trays: [Summary]) -> Ranges? {
  climate.common_ranges(@cabinet.limits, trays.map(tray => tray.needs))
}

fn described(sites: [Site], steps: [Step]) -> List<Move> {
  steps.map(step => Move {
    tray: step.leaver.tray.label,
    from: step.leaver.site.map(at => copy sites[at].name),
    to: step.to.map(at => copy sites[at].name),
    reason: step.leaver.reason,
  })
}

fn decide(
  sites: [Site],
  bench: [Summary],
  earlier: Map<Text, Text>,
  reserved: Map<Text, Text>,
  now: Moment,
) -> Draft {
  from sites, bench, reserved
  claim identical(result.sites, sites) and identical(result.bench, bench)
  claim identical(result.reserved, reserved) and result.now == now and result.before == []
  claim every tray in bench { lists(result.steps, tray.label) }
  claim every site in sites {
    every tray in site.trays {
      if is_in_trouble(tray, site, now) { lists(result.steps, tray.label) }
    }
  }

  claim every at, site in sites {
    any program: Program {
      can_run(site.cabinet, program)
        and suits_unlisted(program, site, result.steps)
        and suits_sent(program, result.steps, at)
    }
  } by {
    separated_has_program(result, at)
  }

  var draft = Draft(sites, bench, reserved, now)
  promised = positions(sites, earlier)
  draft.close_unsettled(promised)

  undecided = draft.keep_promises(promised)
  draft.place(draft.gather(undecided, :cabinet_not_working))
  left_behind = draft.separate_all(undecided)
  draft.place(draft.gather(undecided, :needs_not_met) + left_behind)

  // The bench comes last, even for places that it was promised.
  waiting = bench.map(tray => Leaver { tray, site: none, reason: :on_bench })
  draft.place(draft.keep(waiting, promised))
  draft
}

// Why a tray would have to leave this room.
fn reason_to_leave(room: Room) -> Reason {
  if not room.is_working {
    :cabinet_not_working
  } else if room.has_diverged {
    :no_shared_program
  } else {
    :needs_not_met
  }
}

// Sends trays that may have to leave their cabinets where the last plan did. Returns the others,
// site by site.
fn Draft.keep_promises(edit self, promised: Map<Text, Size>) -> List<List<Leaver>> {
  claim @extends(old self) and result.size == @sites.size
  claim every at in 0..@sites.size { @accounts_for(at, result[at]) and @knows(result[at]) }

  var undecided = List<List<Leaver>>()
  for at, site in @sites {
    invariant @extends(old self) and undecided.size == at
    invariant every done in 0..at {
      @accounts_for(done, undecided[done]) and @knows(undecided[done])
    }

    reason = reason_to_leave(@rooms[at])
    stalled_reason = if reason == :no_shared_program { :needs_not_met } else { reason }
    leavers = site.trays
      .filter(tray => not tray.is_finished and (tray.is_stalled or reason != :needs_not_met))
      .map(tray => Leaver {
        tray,
        site: at,
        reason: if tray.is_stalled { stalled_reason } else { reason },
      })

    undecided.push(@keep(leavers, promised))
  }

  undecided
}

// Returns the undecided trays of the sites that have this reason.
fn Draft.gather(self, undecided: [List<Leaver>], reason: Reason) -> List<Leaver> {
  proved require every leavers in undecided { @knows(leavers) }
  claim @knows(result)
  claim every at, leavers in undecided {
    if at < @rooms.size and reason_to_leave(@rooms[at]) == reason {
      every leaver in leavers { result.has(leaver) }
    }
  }

  var found = List<Leaver>()
  for at, leavers in undecided {
    if reason_to_leave(@rooms[at]) == reason { found.extend(leavers) }
  }

  found
}

// Separates the trays in each cabinet where they have diverged. Returns those that could stay for
// that, but have stalled.
fn Draft.separate_all(edit self, undecided: [List<Leaver>]) -> List<Leaver> {
  require undecided.size == @rooms.size
  proved require every at, leavers in undecided { @accounts_for(at, leavers) and @knows(leavers) }
  claim @extends(old self) and @knows(result)
  claim every at in 0..@sites.size {
    if @rooms[at].is_working { @is_separated(at) }
  }

  claim every at, leavers in undecided {
    if reason_to_leave(@rooms[at]) == :no_shared_program { covers_stalled(@steps, result, leavers) }
  }

  var stalled = List<Leaver>()
  for at, leavers in undecided {
    invariant @extends(old self) and @knows(stalled)
    invariant every done in 0..at {
      if reason_to_leave(@rooms[done]) == :no_shared_program {
        covers_stalled(@steps, stalled, undecided[done])
      }
    }

    if reason_to_leave(@rooms[at]) == :no_shared_program {
      stalled.append(only_stalled(@separate(at, leavers)))
    }
  }

  stalled
}

// Replaces each cabinet's name with its position.
fn positions(sites: [Site], destinations: Map<Text, Text>) -> Map<Text, Size> {
  var by_name = Map<Text, Size>(), found = Map<Text, Size>()
  for at, site in sites { by_name[site.name] = at }
  for label, name in destinations {
    found[label] = by_name.get(name) else panic("a reserved cabinet exists")
  }

  found
}

fn only_stalled(trays: [Leaver]) -> List<Leaver> {
  claim every leaver in trays {
    if leaver.tray.is_stalled { includes(result, leaver.tray) }
  }

  trays.filter(leaver => leaver.tray.is_stalled)
}

fn finished(site: Site) -> List<Move> {
  claim every tray in site.trays {
    if tray.is_finished {
      any job in result { job.tray == tray.label }
    }
  }

  site.trays
    .filter(tray => tray.is_finished)
    .map(tray => Move { tray: tray.label, from: site.name, to: none, reason: :finished })
}

// A cabinet whose trays have diverged offers only the program that it has now. So it can't be a
// refuge if it might give that up partway through the list.
fn Draft.close_unsettled(edit self, promised: Map<Text, Size>) {
  claim @extends(old self)

  for at, site in @sites {
    if not @rooms[at].has_diverged { continue }
    staying =
      site.trays.filter(tray => site.cabinet.suits(tray.needs) and not @may_leave(tray, promised))
    if not holds_program(site, staying) { @close(at) }
  }
}

// Whether a tray may be listed, although its cabinet is working and its program suits the tray.
// `separate` can list it too, but only by closing a room that has no bookings.
fn Draft.may_leave(self, tray: Summary, promised: Map<Text, Size>) -> Bool {
  tray.is_finished
    or tray.is_stalled
    or (promised.get(tray.label) is some(to)
      and @rooms[to].refusal(tray.needs, @is_reserved(tray, to)) is none)
}

// Whether the trays that are `staying` leave a cabinet no new program to run, until the last tray
// that its old one doesn't suit has gone.
fn holds_program(site: Site, staying: [Summary]) -> Bool {
  if staying.is_empty() { return false }
  shared = site.shared_by(staying) else return false
  site.trays.all(tray => site.cabinet.suits(tray.needs) or shared.overlap(tray.needs) is none)
}

// Sends trays where the last plan did, if they can still go there, since someone may be working
// from that list. Returns the others.
fn Draft.keep(edit self, leavers: [Leaver], promised: Map<Text, Size>) -> List<Leaver> {
  proved require @knows(leavers)
  claim @extends(old self) and @knows(result)
  claim every leaver in leavers { lists(@steps, leaver.tray.label) or result.has(leaver) }

  var others = List<Leaver>()
  for leaver in leavers {
    if not (promised.get(leaver.tray.label) is some(to) and @send(leaver, to)) {
      others.push(leaver)
    }
  }

  others
}

// Moves enough of a cabinet's trays for the rest to share a program. Either the trays that its
// program doesn't suit leave, or they stay and the cabinet changes over to them. Returns
// those that stay.
fn Draft.separate(edit self, at: Size, trays: [Leaver]) -> List<Leaver> {
  proved require at < @sites.size and @accounts_for(at, trays) and @knows(trays)
  proved require reason_to_leave(@rooms[at]) == :no_shared_program
  claim @extends(old self) and @knows(result) and @is_separated(at)
  claim every leaver in trays { lists(@steps, leaver.tray.label) or result.has(leaver) }

  cabinet = @sites[at].cabinet
  suited = trays.filter(leaver => cabinet.suits(leaver.tray.needs))
  unsuited = trays.filter(leaver => not cabinet.suits(leaver.tray.needs))
  var best = @tried(unsuited)

  // A tray that's on its way in counts on the program that the cabinet has now.
  if @rooms[at].booked == 0 {
    // It's never given over to a tray that has stalled, since that's leaving.
    favored_first = (commonest_first(unsuited) + suited).sorted_by(leaver => leaver.tray.is_stalled)
    changeover = @changed_over(at, favored_first)
    prove every leaver in trays { favored_first.has(leaver) }
    prove every program: Program {
      if every leaver in favored_first {
        lists(changeover.steps, leaver.tray.label) or is_within(program, leaver.tray.needs)
      } {
        suits_unlisted(program, @sites[at], @steps + changeover.steps)
      }
    }

    is_shorter = changeover.extra_moves() < best.extra_moves()
    if changeover.places_all() and (is_shorter or not best.places_all()) { best = changeover }
  }

  leaving = Set.of(best.steps.map(step => step.leaver.tray.label))
  @rooms = best.rooms
  @steps.append(best.steps)
  trays.filter(leaver => not leaving.has(leaver.tray.label))
}

// Returns what it would do to give a cabinet over to the first of these trays, and to as many of
// the rest as can share a program with it.
fn Draft.changed_over(self, at: Size, trays: [Leaver]) -> Draft {
  proved require at < @sites.size and @knows(trays)
  claim result.is_trial_of(self) and result.rooms[at].window is none
  claim any program: Program {
    is_within(program, @sites[at].cabinet.limits) and every leaver in trays {
      lists(result.steps, leaver.tray.label) or is_within(program, leaver.tray.needs)
    }
  }

  var trial = @tried(misfits(@sites[at].cabinet.limits, trays))
  trial.close(at)
  trial
}

// Returns what placing these trays would do, with just their steps.
fn Draft.tried(self, leavers: [Leaver]) -> Draft {
  from self
  proved require @knows(leavers)
  claim result.is_trial_of(self)
  claim every leaver in leavers { lists(result.steps, leaver.tray.label) }

  var trial = @trial()
  trial.place(leavers)
  trial
}

// A tray that has stalled leaves in any case, so it isn't counted.
fn Draft.extra_moves(self) -> Int { @steps.count(step => not step.leaver.tray.is_stalled) }

fn Draft.places_all(self) -> Bool { @steps.all(step => step.to is not none) }

// Returns the trays that can't share a program with those before them that stay.
fn misfits(limits: Ranges, trays: [Leaver]) -> List<Leaver> {
  claim every leaver in result { trays.has(leaver) }
  claim any program: Program {
    is_within(program, limits)
      and every leaver in trays { result.has(leaver) or is_within(program, leaver.tray.needs) }
  }

  var shared = limits, found = List<Leaver>()
  for at, leaver in trays {
    invariant every program: Program {
      if is_within(program, shared) {
        is_within(program, limits)
          and every done in trays[..at] { found.has(done) or is_within(program, done.tray.needs) }
      }
    }

    if shared.overlap(leaver.tray.needs) is some(narrower) {
      shared = narrower
    } else {
      found.push(leaver)
    }
  }

  prove is_within(shared.middle(), shared)
  found
}

fn commonest_first(trays: [Leaver]) -> List<Leaver> {
  claim every leaver: Leaver { result.has(leaver) == trays.has(leaver) }

  var counts = Map<Ranges, Int>()
  for leaver in trays { counts.increment(leaver.tray.needs) }
  trays.sorted_by(leaver => -counts[leaver.tray.needs])
}

// Those with the fewest cabinets to choose from go first.
fn Draft.place(edit self, leavers: [Leaver]) {
  proved require @knows(leavers)
  claim @extends(old self)
  claim every leaver in leavers { lists(@steps, leaver.tray.label) }

  choices = leavers.map(leaver => @rooms.count(room => room.refusal(leaver.tray.needs) is none))
  var order = List.filled_by(leavers.size, i => i)
  order.sort_by_int(i => choices[i])
  for at, i in order {
    invariant every done in order[..at] {
      0 <= done < leavers.size and lists(@steps, leavers[done].tray.label)
    }

    leaver = leavers[i]
    if @awaited_refuge(leaver.tray) is some(to) and @send(leaver, to) { continue }
    if not (best_refuge(leaver, @sites, @rooms) is some(to) and @send(leaver, to)) {
      @strand(leaver)
    }
  }
}

// Returns the cabinet where a tray's place is reserved, if that has been away from its program too
// long to be chosen as a refuge. A tray that's planned afresh tries it first, or would lose its
// place.
fn Draft.awaited_refuge(self, tray: Summary) -> Size? {
  name = try @reserved.get(tray.label)
  @sites.find_where(site => site.name == name and site.cabinet.is_an_hour_away())
}

// A cabinet where the tray has stalled is a last resort. Those take turns, since one may have been
// mended. An empty cabinet can run any program, so it's saved for a tray that nothing else suits.
// After that, the best is one that needn't change its program, and then the fullest. Each newcomer
// limits what a cabinet can run, so it's better to fill one than to spread over many.
fn best_refuge(leaver: Leaver, sites: [Site], rooms: [Room]) -> Size? {
  var best: ((Int, Bool, Bool, Bool, Int), Size)? = none
  for at, room in rooms {
    if at == leaver.site or room.refusal(leaver.tray.needs) is not none { continue }
    is_ready = sites[at].cabinet.suits(leaver.tray.needs)
    turn = leaver.tray.stalled_in.find(sites[at].name) else -1
    cost = (turn, room.held + room.booked == 0, room.has_diverged, not is_ready, room.free_places())
    if not (best is some((lowest, _)) and lowest <= cost) { best = (cost, at) }
  }

  (try best).1
}
