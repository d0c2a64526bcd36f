// Decides which of the last list's moves give way to a rescue, which is a move out of a cabinet
// that isn't working. This only proposes preferences, so the planner's claims don't depend on it.
part of planner

// Returns preferences that rescue as many trays as the `fresh` draft does. It starts from that
// draft's rescues, and restores each move that `kept` has from the last list, unless too few
// trays would then be rescued.
fn give_way(kept: Draft, fresh: Draft, as_reserved: Preferences) -> Preferences {
  // The bench comes last in any case, so it needn't give way here.
  on_bench = Set.of(kept.bench.map(tray => tray.label))
  var revised = as_reserved
  revised.retain((label, _) => on_bench.has(label))

  var layout = Layout(fresh), waiting = kept.reserved_moves(), is_done = false
  allowed = fresh.unrescued()

  // A rescue that's restored frees a place elsewhere, so the moves that are left are tried again.
  while not is_done {
    is_done = true
    for to, edit moves in waiting {
      // Those that displace nobody go first, so that one which has to give way can't block them.
      moves.sort_by(move => not layout.filled[to].has_place_for(move.leaver.tray.needs))
      count =
        longest_prefix(moves, first => layout.restoring(first, to, kept).unrescued() <= allowed)
      if count == 0 { continue }

      layout = layout.restoring(moves[..count], to, kept)
      for move in moves[..count] { revised[move.leaver.tray.label] = to }
      moves.remove_range(0, count)
      is_done = false
    }
  }

  for rescue in layout.rescues {
    tray = rescue.leaver.tray
    if rescue.to is some(to) { revised[tray.label] = to }

    // `kept` may have given its reserved place to a tray whose move has now given way.
    if kept.delayed_place(tray) is some(to) and layout.filled[to].book(tray.needs) {
      revised[tray.label] = to
    }
  }

  revised
}

// Returns the moves out of cabinets that go to their reserved places, by their destination.
// Rescues come first.
fn Draft.reserved_moves(self) -> Map<Size, List<Step>> {
  var found = Map<Size, List<Step>>()
  for step in @steps.sorted_by(step => not step.is_rescue()) {
    to = step.to else continue
    if step.leaver.site is not none and @is_reserved(step.leaver.tray, to) {
      found.get_or_insert(to, []).push(step)
    }
  }

  found
}

// Returns how many of the first moves pass a test. A bank may have too many to try one at a time.
fn longest_prefix(moves: [Step], passes: fn([Step]) -> Bool) -> Size {
  if moves.is_empty() or passes(moves) { return moves.size }
  if not passes(moves[..1]) { return 0 }
  longer = List.filled_by(moves.size - 1, i => i + 2)
  1 + longer.partition_point(count => passes(moves[..count]))
}

// `to` is none if the tray is stranded.
data Rescue { leaver: Frozen<Leaver>, to: Size? }

// The moves that have been restored so far, and the other rescues, which are fitted around them.
data Layout {
  rooms: List<Room>,        // with just the restored moves booked
  filled: List<Room> = [],  // with the other rescues too
  rescues: List<Rescue> = [],
}

fn Layout.new(fresh: Draft) -> Layout {
  var start = Draft(fresh.sites, fresh.bench, fresh.reserved, fresh.now)
  start.close_unsettled(Map())
  rescues = fresh.steps
    .filter(step => step.is_rescue())
    .map(step => Rescue { leaver: Frozen.of(step.leaver), to: step.to })
  var layout = Layout { rooms: start.rooms, rescues }
  layout.refit(fresh.sites, changed: [])
  layout
}

fn Layout.unrescued(self) -> Int { @rescues.count(rescue => rescue.to is none) }

// Returns the layout once these of `kept`'s moves are restored.
fn Layout.restoring(self, moves: [Step], to: Size, kept: Draft) -> Layout {
  var layout = Layout { rooms: copy @rooms }
  for move in moves {
    Leaver { tray, site, .. } = move.leaver
    from = site else panic("a move that's restored is out of a cabinet")
    if not layout.rooms[to].book(tray.needs) { panic("one draft's moves fit together") }

    // A diverged cabinet may be a refuge only while this tray stays (see `close_unsettled`).
    keeps_program = not tray.is_stalled and kept.sites[from].cabinet.suits(tray.needs)
    if keeps_program and kept.rooms[from].window is none { layout.rooms[from].close() }
  }

  restored = Set.of(moves.map(move => move.leaver.tray.label))
  var changed: List<Size> = [to]
  for rescue in @rescues {
    if not restored.has(rescue.leaver.tray.label) {
      layout.rescues.push(rescue)
    } else if rescue.to is some(vacated) {
      changed.push_unique(vacated)
    }
  }

  layout.refit(kept.sites, changed)
  layout
}

// Each rescue keeps its refuge if it still fits there, and otherwise goes wherever it can. One that
// was stranded already can only have gained a place in a room that has `changed`.
fn Layout.refit(edit self, sites: [Site], changed: [Size]) {
  @filled = copy @rooms
  var displaced = List<Size>(), stranded = List<Size>()
  for i, rescue in @rescues {
    if rescue.to is some(to) {
      if not @filled[to].book(rescue.leaver.tray.needs) { displaced.push(i) }
    } else {
      stranded.push(i)
    }
  }

  for i in displaced { @place(i, sites) }
  for i in stranded {
    if changed.any(at => @filled[at].refusal(@rescues[i].leaver.tray.needs) is none) {
      @place(i, sites)
    }
  }
}

fn Layout.place(edit self, i: Size, sites: [Site]) {
  edit rescue = @rescues[i]
  refuge = best_new_refuge(rescue.leaver, sites, @filled)
  is_booked = refuge is some(to) and @filled[to].book(rescue.leaver.tray.needs)
  rescue.to = if is_booked { refuge } else { none }
}
