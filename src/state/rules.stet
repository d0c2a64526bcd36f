// The rules that every change has to pass.
part of state

// These bound the work of making a plan.
const max_cabinets = 200
const max_waiting_trays = 10_000

pub State is saved_state.Stored {
  // A cabinet's key may be replaced while one of its requests is under way.
  fn check_caller(self, user: saved_state.AppUser, _now: Moment) {
    hash = user.key_hash else return
    if @cabinet_with_key(hash) is none { fail error.new(401, code: "key_replaced") }
  }

  // Every rule is tested at each change. One that has a `proved require` is also proved for every
  // route, and that line only works here, and not in a helper.
  fn rules(before: State, after: State, edit tx: Tx) {
    // Cabinets (cabinet_rules.stet)
    suited =
      tx.keeps_rule("a new program suits every tray in the cabinet", programs_suit(before, after))
    proved require suited

    tx.guard_rule(
      "a cabinet has a place for each tray that it holds or expects",
      trays_fit(before, after),
    )

    counted = tx.keeps_rule(
      "a cabinet's time away is just what its reports show",
      time_away_is_counted(before, after),
    )
    proved require counted

    sound = tx.keeps_rule(
      "no tray enters a cabinet that's an hour away from its program",
      refuges_are_sound(before, after),
    )
    proved require sound

    // Trays (tray_rules.stet)
    earned = tx.keeps_rule(
      "a tray earns just the time that its cabinet's reports show",
      time_is_earned(before, after, tx.now),
    )
    proved require earned

    reached = tx.keeps_rule(
      "a report reaches every tray in the cabinet",
      reports_reach_trays(before, after),
    )
    proved require reached

    fixed = tx.keeps_rule(
      "a tray's stages change only in hours that it has yet to earn",
      stages_last(before, after),
    )
    proved require fixed

    held = tx.keeps_rule(
      "a tray is held back until what it missed is met, or it's moved",
      holds_last(before, after),
    )
    proved require held

    stalled =
      tx.keeps_rule("a tray stays stalled until it earns or is moved", stalls_last(before, after))
    proved require stalled

    // Records (record_rules.stet)
    unbroken = tx.keeps_rule(
      "a tray's spells follow one another, and hold what it earns",
      spells_follow(before, after),
    )
    proved require unbroken

    resumed = tx.keeps_rule(
      "a finished tray that goes on leaves no gap in its record",
      records_resume(before, after),
    )
    proved require resumed

    lasting = tx.keeps_rule(
      "what's closed in a record stays as it is, until its tray goes",
      records_last(before, after),
    )
    proved require lasting

    check_roles(before, after, edit tx)
    check_limits(before, after, edit tx)

    // So the guard on places above refuses nothing, unless the saved data was overfull already.
    if not tx.skips_proof {
      proved require every name: Text {
        if before.fits(name) { after.fits(name) }
      }
    }
  }
}

fn check_limits(before: State, after: State, edit tx: Tx) {
  tx.guard_rule(
    "there are at most 200 cabinets",
    after.cabinets.size() <= max_cabinets,
    message: "There are too many cabinets.",
  )

  // A tray can always be taken out of a cabinet, however many are waiting.
  tx.guard_rule(
    "a new tray doesn't make more than 10,000 that wait for a cabinet",
    after.trays.size() <= before.trays.size()
      or after.trays.count_by(it => it.is_waiting, true) <= max_waiting_trays,
    message: "Too many trays are waiting for a cabinet.",
  )
}

// The rules on cabinets and on trays both use this, and the code that they check doesn't.
fn lasts_two_hours(run: Lapse?) -> Bool { run is some(lapse) and lapse.until - lapse.since >= 2h }
