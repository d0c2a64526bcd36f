// Finding rows. Nothing here changes one.
part of state

pub fn State.cabinet(self, name: Str) -> Cabinet {
  @cabinets.get(name) else fail error.new(404, code: "no_such_cabinet")
}

pub fn State.cabinet_with_key(self, hash: Str) -> Text? {
  (name, _) = try @cabinets.find(it => it.key_hash, hash)
  name
}

pub fn State.tray(self, label: Str) -> Tray {
  @trays.get(label) else fail error.new(404, code: "no_such_tray")
}

pub fn State.stage_number(self, label: Str, written: Str) -> Size {
  count = @tray(label).stages.size
  if written.to_int() is some(number) and 0 <= number < count { return number }
  fail error.new(404, code: "no_such_stage")
}

// ## A tray's record

// Returns a tray's spells, oldest first.
pub fn State.spells_of(self, label: Str, tray: Tray) -> List<Spell> {
  var spells = @spells.all().under(label).values()
  if tray.record.spell is some(open) { spells.push(open) }
  spells
}

// Whether a tray has a spell in a cabinet that touches this period.
pub fn State.was_in(self, label: Str, tray: Tray, name: Str, period: Period, now: Moment) -> Bool {
  @spells_of(label, tray).any(spell => spell.cabinet == name and spell.touches(period, now))
}

// Returns a tray's interruptions, oldest first.
pub fn State.interruptions_of(self, label: Str, tray: Tray, now: Moment) -> List<Interruption> {
  var interruptions = @interruptions.all().under(label).values()
  if tray.record.open_interruption(now) is some(open) { interruptions.push(open) }
  interruptions
}

// ## Where the trays are

// Returns the labels of the trays in a cabinet.
pub fn State.labels_in(self, name: Str) -> List<Text> {
  claim every label: Text { result.has(label) == (@trays.row(label)?.cabinet == name) }
  claim result.size == @held(name) by { same_size(result, @held_labels(name)) }

  @trays.all_with_key(it => it.cabinet, name).keys()
}

fn State.trays_in(self, name: Str) -> List<Summary> {
  claim result.size == @held(name) and @lists_trays_in(name, result)

  @labels_in(name).map(label => @summary(label))
}

spec fn State.lists_trays_in(self, name: Str, summaries: [Summary]) -> Bool {
  every label: Text {
    if @trays.row(label) is some(tray) and tray.cabinet == name {
      any summary in summaries { summary.describes(label, tray) }
    }
  }
}

// Returns the trays that are waiting for a cabinet.
fn State.bench(self) -> List<Summary> {
  claim every label: Text {
    if @trays.row(label) is some(tray) and tray.cabinet is none and not tray.is_done() {
      any summary in result { summary.describes(label, tray) }
    }
  }

  @trays.all_with_key(it => it.is_waiting, true).keys().map(label => @summary(label))
}

fn State.summary(self, label: Str) -> Summary {
  claim @trays.row(label) is some(tray) and result.describes(label, tray)

  @trays.read(label, tray => tray.summary(label)) else panic("an index lists only trays that exist")
}

fn State.sites(self) -> List<Site> {
  claim result.all_distinct(site => site.name)
  claim every site in result {
    @cabinets.row(site.name) == site.cabinet
      and site.trays.size == @held(site.name)
      and @lists_trays_in(site.name, site.trays)
  }

  claim every name: Text {
    @cabinets.row(name) is none or any site in result { site.name == name }
  }

  @cabinets.all()
    .map(row => Site { name: row.key(), cabinet: row.value(), trays: @trays_in(row.key()) })
}

fn State.needs_in(self, name: Str) -> List<Ranges> {
  claim every label: Text {
    if @trays.row(label) is some(tray) and tray.cabinet == name {
      result.has(tray.stages[tray.stage].needs)
    }
  }

  claim every needs in result {
    any label: Text {
      @trays.row(label) is some(tray)
        and tray.cabinet == name
        and needs == tray.stages[tray.stage].needs
    }
  }

  @trays.all_with_key(it => it.cabinet, name).values().map(tray => tray.needs())
}

// Returns the labels of the trays that have a place reserved in a cabinet.
pub fn State.labels_expected_in(self, name: Str) -> List<Text> {
  claim result.size == @reserved(name) by { same_size(result, @reserved_labels(name)) }
  claim result.all_distinct(label => label)
  claim every label: Text { result.has(label) == (@reservations.row(label) == name) }

  @reservations.all_with_key(it => it.cabinet, name).keys()
}
