// Who may make a change. Each route checks its caller, and these cover one that's added later, and
// takes the wrong kind.
part of state

fn check_roles(before: State, after: State, edit tx: Tx) {
  tx.guard_rule("only a cabinet reports its own conditions", reports_are_own(before, after, tx))
  tx.guard_rule("only a technician ends an outage", outages_last(before, after, tx))
  tx.guard_rule(
    "only botanists add or delete trays or set their hours, and only technicians move them",
    roles_are_kept(before, after, tx),
  )
}

fn reports_are_own(before: State, after: State, tx: Tx) -> Bool {
  after.cabinets.all_changes(before.cabinets, (name, old_cabinet, cabinet) => {
    report = cabinet?.last_report else return true
    old_cabinet?.last_report == report
      or (tx.role == cabinet_role and tx.user_id == cabinet_id(name))
  })
}

fn outages_last(before: State, after: State, tx: Tx) -> Bool {
  after.cabinets.all_changes(before.cabinets, (_, old_cabinet, cabinet) => {
    old_cabinet?.outage is none or cabinet?.outage is not none or tx.role == technician_role
  })
}

fn roles_are_kept(before: State, after: State, tx: Tx) -> Bool {
  after.trays.all_changes(before.trays, (_, old_tray, new_tray) => {
    if old_tray is some(was) and new_tray is some(tray) {
      (tray.cabinet == was.cabinet or tx.role == technician_role)
        and (tray.stages == was.stages or tx.role == botanist_role)
    } else {
      tx.role == botanist_role
    }
  })
}
