// The routes for trays.
import error
import json { Json }
import server/http { Created, Reply, Request, Response }
import server/verbs { Verbs }
import ./access { Botanist, Staff, Technician }
import ./label { Label }
import ./state { database }
import ./tray { Description, Stage, Stages, Tray }

pub fn add_routes(edit router: http.Router<Text>) {
  router.write("POST /trays", add)
  router.read("GET /trays", list)
  router.read("GET /trays/:label", show)
  router.write("DELETE /trays/:label", remove)
  router.write("PUT /trays/:label/cabinet", put_in)
  router.write("DELETE /trays/:label/cabinet", take_out)
}

data TrayView {
  label: Text,
  sample: Text,
  cabinet: Text?,
  is_finished: Bool,
  stage: Int,
  earned_seconds: Int,
  interruptions: Int,
  stages: List<Stage>,
}

TrayView is Json { writes_null = true }

fn view(label: Str, tray: Tray, now: Moment) -> TrayView {
  TrayView {
    label,
    sample: tray.sample,
    cabinet: tray.cabinet,
    is_finished: tray.is_finished(),
    stage: tray.stage,
    earned_seconds: tray.earned.seconds(),
    interruptions: tray.record.interruption_count(now),
    stages: tray.stages,
  }
}

data NewTray is Json { label: Label, sample: Description = "", stages: Stages }

fn add(botanist: Botanist, request: Request, new: NewTray) -> Response {
  // This isn't a rule of Stage, since trays that are already stored may break it.
  if new.stages.find_where(stage => stage.needs.lacks_day_hours()) is some(at) {
    refusal = error.bad_request("must be narrower than 0 to 24 if day and night differ")
    fail error.with_field(refusal, "stages[{at}].needs.day_hours")
  }

  database.write(request, botanist.by, (state, tx) => {
    if state.trays.has(new.label) { fail error.conflict(code: "label_taken") }
    tray = Tray { sample: new.sample, stages: new.stages }
    state.trays.insert(new.label, tray)
    Created(view(new.label, tray, tx.now)).respond()
  })
}

type PageSize = Int where 1 <= it <= 200
data Wanted is http.Query { from: Text = "", limit: PageSize = 50 }

data TrayPage { trays: List<TrayView>, next: Text? }
TrayPage is Json { writes_null = true }

fn list(_: Staff, request: Request, wanted: Wanted) -> TrayPage {
  now = Clock.now()
  database.read(request, state => {
    page = state.trays.all()
      .page(wanted.from, wanted.limit, (label, tray) => some(view(label, tray, now)))
    TrayPage { trays: page.items, next: page.next }
  })
}

fn show(_: Staff, request: Request, label: Str) -> TrayView {
  now = Clock.now()
  database.read(request, state => view(label, state.tray(label), now))
}

fn remove(botanist: Botanist, request: Request, label: Str) -> Response {
  database.write(request, botanist.by, (state, _) => {
    state.remove_tray(label)
    http.empty(204)
  })
}

data Placing is Json { cabinet: Label }

fn put_in(technician: Technician, request: Request, label: Str, placing: Placing) -> Response {
  database.write(request, technician.by, (state, tx) => {
    state.put_in(label, placing.cabinet, tx.now)
    http.empty(204)
  })
}

fn take_out(technician: Technician, request: Request, label: Str) -> Response {
  database.write(request, technician.by, (state, tx) => {
    state.take_out(label, tx.now)
    http.empty(204)
  })
}
