// The route by which staff read a tray's record.
import json { Json }
import server/http { Request }
import server/verbs { Verbs }
import ./access { Staff }
import ./record { Extremes, Interruption, Spell }
import ./state { database, State }

pub fn add_routes(edit router: http.Router<Text>) { router.read("GET /trays/:label/record", show) }

pub data SpellView {
  stage: Int,
  cabinet: Text?,
  from: Moment,
  until: Moment?,
  earned_seconds: Int,
  lost_seconds: Int,
  unknown_seconds: Int,
  readings: Extremes?,
}

SpellView is Json { writes_null = true }

fn spell_view(spell: Spell, now: Moment) -> SpellView {
  SpellView {
    stage: spell.stage,
    cabinet: spell.cabinet,
    from: spell.from,
    until: spell.until,
    earned_seconds: spell.earned.seconds(),
    lost_seconds: spell.lost.seconds(),
    unknown_seconds: spell.unknown(now).seconds(),
    readings: spell.readings,
  }
}

pub data RecordView is Json {
  is_partial: Bool,
  spells: List<SpellView>,
  interruptions: List<Interruption>,
}

pub fn view(state: State, label: Str, now: Moment) -> RecordView {
  tray = state.tray(label)
  spells = state.spells_of(label, tray)
  RecordView {
    is_partial: tray.has_unrecorded_time(spells),
    spells: spells.map(spell => spell_view(spell, now)),
    interruptions: state.interruptions_of(label, tray, now),
  }
}

fn show(_: Staff, request: Request, label: Str) -> RecordView {
  now = Clock.now()
  database.read(request, state => view(state, label, now))
}
