// Moving trays, and saving and deleting rows.
part of state

pub fn State.edit_cabinet(edit self, name: Str, change: fn(edit Cabinet)) {
  var cabinet = @cabinet(name)
  change(edit cabinet)
  @cabinets.put(name, cabinet)
}

// Saves a tray after a move or a report, along with what that closed in its record.
fn State.save_tray(edit self, label: Str, take tray: Tray, closed: Closed) {
  if closed.spell is some(spell) {
    @spells.insert((label, tray.record.closed_spells - 1), spell)
  }

  if closed.interruption is some(interruption) {
    @interruptions.insert((label, tray.record.closed_interruptions - 1), interruption)
  }

  @trays.put(label, tray)
}

// Records that a tray goes into a cabinet, from the bench or from another.
pub fn State.put_in(edit self, label: Str, name: Str, now: Moment) {
  claim every other: Text {
    if succeeds and (old self).fits(other) { @fits(other) }
  }

  var tray = @tray(label)
  if tray.cabinet == name { return }
  if tray.is_finished() { fail error.conflict(code: "tray_finished") }

  @reservations.remove(label)
  room = @book_expected(name, now)
  if room.refusal(tray.needs()) is some(refusal) { fail error.conflict(code: "{refusal}") }
  closed = tray.record_move(name, now)
  @save_tray(label, tray, closed)
}

// Returns the room that a cabinet has for one more tray. Those that it expects keep their places,
// unless it can no longer take them.
fn State.book_expected(edit self, name: Str, now: Moment) -> Room {
  claim every other: Text { @reserved(other) <= (old self).reserved(other) }
  claim if succeeds {
    result.places == @cabinets.row(name)?.places
      and result.held == @held(name)
      and result.booked == @reserved(name)
  }

  var room = Room(@cabinet(name), @trays_in(name), now)
  expected = @labels_expected_in(name)
  for done, label in expected {
    invariant @reserved(name) == room.booked + expected.size - done
    invariant every i in done..expected.size { @reservations.row(expected[i]) == name }

    if not room.book(@tray(label).needs()) { @reservations.remove(label) }
  }

  room
}

// Records that a tray goes on the bench.
pub fn State.take_out(edit self, label: Str, now: Moment) {
  var tray = @tray(label)
  if tray.cabinet is none { return }
  closed = tray.record_move(none, now)
  @save_tray(label, tray, closed)
}

pub fn State.remove_cabinet(edit self, name: Str) {
  claim every other: Text {
    if succeeds and (old self).fits(other) { @fits(other) }
  }

  _ = @cabinet(name)
  if not @labels_in(name).is_empty() { fail error.conflict(code: "cabinet_not_empty") }
  expected = @labels_expected_in(name)
  for done, label in expected {
    invariant @reserved(name) == expected.size - done
    invariant every i in done..expected.size { @reservations.row(expected[i]) == name }

    @reservations.remove(label)
  }

  @cabinets.remove(name)
}

pub fn State.remove_tray(edit self, label: Str) {
  if @tray(label).cabinet is not none { fail error.conflict(code: "tray_in_cabinet") }
  @reservations.remove(label)
  @trays.remove(label)
  _ = @spells.remove_range(:under(label))
  _ = @interruptions.remove_range(:under(label))
}
