// Making the list of moves, and reserving its places.
part of state

// Brings the list of moves up to date, and reserves a place for each, even if it's delayed.
pub fn State.replan(edit self, now: Moment) -> Plan {
  claim every name: Text {
    if (old self).fits(name) { @fits(name) }
  }

  // The list never sends a cabinet more trays than it has free places, counting the delayed ones.
  claim every name: Text {
    arriving =
      result.moves.count(move => move.to == name) + result.delayed.count(move => move.to == name)
    arriving == 0
      or (@cabinets.row(name) is some(cabinet)
        and cabinet.status(now) == :working
        and @held(name) + arriving <= cabinet.places)
  }

  // Nor does it send any to a cabinet that has been away from its program for an hour, or reserve
  // a new place there.
  claim every name: Text {
    if @cabinets.row(name) is some(cabinet) and is_an_hour_away(cabinet) {
      result.moves.count(move => move.to == name) == 0 and every label: Text {
        if @reservations.row(label) == name { (old @reservations).row(label) == name }
      }
    }
  }

  // No other cabinet delays a move.
  claim every name: Text {
    result.delayed.count(move => move.to == name) == 0
      or (@cabinets.row(name) is some(cabinet) and is_an_hour_away(cabinet))
  }

  claim every move in result.moves { @reservations.row(move.tray) == move.to }
  claim every move in result.delayed {
    @reservations.row(move.tray) == move.to and (old @reservations).row(move.tray) == move.to
  }

  // No tray that has to move is left off the list.
  claim every label: Text {
    if @trays.row(label) is some(tray) and @has_to_move(tray, now) { result.has_to_move(label) }
  }

  // Nor is a finished tray that's still in a cabinet.
  claim every label: Text {
    if @trays.row(label) is some(tray) and tray.is_done() and tray.cabinet is some(name) {
      @cabinets.row(name) is none or any job in result.take_out { job.tray == label }
    }
  }

  sites = @sites()
  bench = @bench()
  earlier = @reservations.all().to_map()
  plan = planner.plan(sites, bench, earlier, now)
  @reserve(plan.moves + plan.delayed, earlier)
  plan
}

// An unfinished tray has to move if it's on the bench, its cabinet isn't working, or it has earned
// nothing for two hours.
spec fn State.has_to_move(self, tray: Tray, now: Moment) -> Bool {
  if tray.is_done() { return false }
  name = tray.cabinet else return true
  cabinet = @cabinets.row(name) else return false
  cabinet.status(now) != :working or tray.has_stalled()
}

// Replaces the `earlier` reservations with a place for each move.
fn State.reserve(edit self, moves: [Move], earlier: Map<Text, Text>) {
  proved require every label: Text { earlier.get(label) == @reservations.row(label) }
  claim every name: Text { @reserved(name) <= moves.count(move => move.to == name) } by {
    reserved_by_moves(self, moves, name)
  }

  claim every move in moves { @reservations.row(move.tray) == move.to }
  claim every label: Text {
    @reservations.row(label) is none or any move in moves { move.tray == label }
  }

  planned = Map.of(moves, move => (move.tray, move.to else panic("a move has a destination")))
  if planned.size != moves.size { panic("no tray is moved twice") }

  prove every move in moves { planned.get(move.tray) == move.to }

  // Only what has changed is written, since technicians may ask often.
  for label, _ in earlier {
    invariant every other: Text {
      @reservations.row(other)
        == if _rest.has(other) or planned.has(other) { earlier.get(other) } else { none }
    }

    if not planned.has(label) { @reservations.remove(label) }
  }

  for label, name in planned {
    invariant every other: Text {
      @reservations.row(other)
        == if _rest.has(other) { earlier.get(other) } else { planned.get(other) }
    }

    if earlier.get(label) != name { @reservations.put(label, name) }
  }
}
