// Setting a stage's hours, and resuming the record of a finished tray that's given more.
part of state

// Sets the whole length of one of a tray's stages. If that gives a finished tray more hours, it
// goes on, and its record resumes.
pub fn State.set_hours_and_resume(edit self, label: Str, number: Size, hours: Hours) {
  claim if succeeds {
    (old @trays).row(label) is some(was)
      and @trays.row(label) is some(tray)
      and has_new_hours(was, tray, number, hours)
  }

  claim every other: Text {
    if other != label or fails { identical(@trays.row(other), (old @trays).row(other)) }
  }

  claim every other: Text { @reservations.row(other) == (old @reservations).row(other) }

  // Hours that a tray has yet to earn are never refused, unless it has finished.
  claim if (old @trays).row(label) is some(was) and not was.is_done() {
    if number > was.stage or (number == was.stage and hours * 1h > was.earned) { succeeds }
  }

  var tray = @tray(label)
  if tray.stages[number].hours == hours { return }

  // A stage ends at a report, and its spells then hold exactly its hours. That can't be rewritten.
  if number < tray.stage { fail error.conflict(code: "stage_ended") }
  if number == tray.stage and hours * 1h <= tray.earned {
    fail error.conflict(code: "hours_already_earned")
  }

  was_finished = tray.is_finished()
  tray.stages[number].hours = hours
  if was_finished { @resume_record_of(label, edit tray) }
  @trays.put(label, tray)
}

spec fn has_new_hours(was: Tray, tray: Tray, number: Size, hours: Hours) -> Bool {
  tray.stages.size == was.stages.size and every i, stage in tray.stages {
    stage.hours == if i == number { hours } else { was.stages[i].hours }
  }
}

// Opens a spell for a tray that had finished. If nothing has been kept about the tray, its record
// starts at its next report or move instead.
fn State.resume_record_of(self, label: Str, edit tray: Tray) {
  if tray.record.spell is not none { panic("a finished tray has no open spell") }
  from = @resumes_from(label, tray) else return

  // Nothing says when a finished tray was taken out, so its record would have a gap.
  name = tray.cabinet else fail error.conflict(code: "tray_finished")
  tray.resume_record(from, @cabinet(name).last_report?.at)
}

// Returns when a finished tray's next spell would start, or none if nothing has been kept about it.
fn State.resumes_from(self, label: Str, tray: Tray) -> Moment? {
  last = @spells.get((label, tray.record.closed_spells - 1)) else return tray.record.overstay?.from
  last.until else panic("a closed spell has an end")
}
