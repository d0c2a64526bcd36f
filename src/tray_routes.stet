// The routes for trays.
import error
import json { Json }
import server/http { Created, Reply, Request, Response }
import server/verbs { Verbs }
import ./access { Botanist, Staff, Technician }
import ./description { Description }
import ./label { Label }
import ./record { Period }
import ./state { database, State }
import ./tray { Hours, Stage, Stages, Tray }

pub fn add_routes(edit router: http.Router<Text>) {
  router.write("POST /trays", add)
  router.read("GET /trays", list)
  router.read("GET /trays/:label", show)
  router.write("DELETE /trays/:label", remove)
  router.write("PUT /trays/:label/stages/:number/hours", set_hours)
  router.write("PUT /trays/:label/cabinet", put_in)
  router.write("DELETE /trays/:label/cabinet", take_out)
}

data TrayView {
  label: Text,
  sample: Text,
  cabinet: Text?,
  is_finished: Bool,
  stage: Int,
  earned_seconds: Int,
  interruptions: Int,
  stages: List<Stage>,
}

TrayView is Json { writes_null = true }

fn view(label: Str, tray: Tray, now: Moment) -> TrayView {
  TrayView {
    label,
    sample: tray.sample,
    cabinet: tray.cabinet,
    is_finished: tray.is_finished(),
    stage: tray.stage,
    earned_seconds: tray.earned.seconds(),
    interruptions: tray.record.interruption_count(now),
    stages: tray.stages,
  }
}

data NewTray is Json { label: Label, sample: Description = "", stages: Stages }

fn add(botanist: Botanist, request: Request, new: NewTray) -> Response {
  // This isn't a rule of Stage, since trays that are already stored may break it.
  if new.stages.find_where(stage => stage.needs.lacks_day_hours()) is some(at) {
    refusal = error.bad_request("must be narrower than 0 to 24 if day and night differ")
    fail error.with_field(refusal, "stages[{at}].needs.day_hours")
  }

  database.write(request, botanist.by, (state, tx) => {
    if state.trays.has(new.label) { fail error.conflict(code: "label_taken") }
    tray = Tray { sample: new.sample, stages: new.stages }
    state.trays.insert(new.label, tray)
    Created(view(new.label, tray, tx.now)).respond()
  })
}

type PageSize = Int where 1 <= it <= 200

// A Bool would also take other spellings, such as 1.
type Flag = Text where it == "true" or it == "false", "must be true or false"

data Wanted {
  from: Text = "",
  limit: PageSize = 50,
  interrupted: Flag?,
  was_in: Label?,
  since: Moment?,
  until: Moment?,
}

// A filter that's left blank is refused, or it would seem to have matched every tray.
Wanted is http.Query { null_is_none = false }

fn Wanted.check_period(self) {
  if @was_in is none and (@since else @until) is not none {
    fail error.with_field(error.bad_request("is needed with since or until"), "was_in")
  }

  if @since is some(since) and @until is some(until) and until < since {
    fail error.with_field(error.bad_request("can't be before since"), "until")
  }
}

fn Wanted.keeps(self, state: State, label: Str, tray: Tray, now: Moment) -> Bool {
  is_interrupted = tray.record.interruption_count(now) > 0
  if @interrupted is some(flag) and (flag == "true") != is_interrupted { return false }
  name = @was_in else return true
  state.was_in(label, tray, name, Period { since: @since, until: @until }, now)
}

data TrayPage { trays: List<TrayView>, next: Text? }
TrayPage is Json { writes_null = true }

fn list(_: Staff, request: Request, wanted: Wanted) -> TrayPage {
  wanted.check_period()
  now = Clock.now()
  database.read(request, state => {
    page = state.trays.all().page(wanted.from, wanted.limit, (label, tray) => {
      if wanted.keeps(state, label, tray, now) { some(view(label, tray, now)) } else { none }
    })

    TrayPage { trays: page.items, next: page.next }
  })
}

fn show(_: Staff, request: Request, label: Str) -> TrayView {
  now = Clock.now()
  database.read(request, state => view(label, state.tray(label), now))
}

fn remove(botanist: Botanist, request: Request, label: Str) -> Response {
  database.write(request, botanist.by, (state, _) => {
    state.remove_tray(label)
    http.empty(204)
  })
}

data NewHours is Json { hours: Hours }

// `number` is text so that one that can't be read gets the same 404 as any other missing stage.
fn set_hours(
  botanist: Botanist,
  request: Request,
  label: Str,
  number: Str,
  new: NewHours,
) -> Response {
  database.write(request, botanist.by, (state, tx) => {
    state.set_hours_and_resume(label, state.stage_number(label, number), new.hours)
    http.json_of(200, view(label, state.tray(label), tx.now))
  })
}

data Placing is Json { cabinet: Label }

fn put_in(technician: Technician, request: Request, label: Str, placing: Placing) -> Response {
  database.write(request, technician.by, (state, tx) => {
    state.put_in(label, placing.cabinet, tx.now)
    http.empty(204)
  })
}

fn take_out(technician: Technician, request: Request, label: Str) -> Response {
  database.write(request, technician.by, (state, tx) => {
    state.take_out(label, tx.now)
    http.empty(204)
  })
}
