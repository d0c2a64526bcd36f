// What a change may do to a tray's record. The checks on one tray are in recording.stet, whose
// claims use them too.
part of state

fn spells_follow(before: State, after: State) -> Bool {
  after.trays.all_changes(before.trays, (label, old_tray, new_tray) => {
    was = old_tray else return true
    tray = new_tray else return true
    has_closed_one = tray.record.closed_spells != was.record.closed_spells
    closed = if has_closed_one { after.spells.get((label, was.record.closed_spells)) } else { none }
    continues_record(was, tray, closed)
  })
}

fn records_resume(before: State, after: State) -> Bool {
  after.trays.all_changes(before.trays, (label, old_tray, new_tray) => {
    was = old_tray else return true
    tray = new_tray else return true
    if not was.is_finished() or tray.is_finished() { return true }
    resumes_record(was, tray, before.spells.get((label, was.record.closed_spells - 1)))
  })
}

fn records_last(before: State, after: State) -> Bool {
  after.spells.all_changes(before.spells, (key, old_spell, spell) => {
    old_spell is none or (spell is none and not after.trays.has(key.0))
  })
    and after.interruptions.all_changes(before.interruptions, (key, was, interruption) => {
      was is none or (interruption is none and not after.trays.has(key.0))
    })
}
