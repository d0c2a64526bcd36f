// The routes for trays.
import error
import json { Json }
import server/http { Created, Reply, Request, Response }
import server/verbs { Verbs }
import ./access { Botanist, Staff }
import ./label { Label }
import ./state { database }
import ./tray { Description, Stage, Stages, Tray }

pub fn add_routes(edit router: http.Router<Text>) {
  router.write("POST /trays", add)
  router.read("GET /trays", list)
  router.read("GET /trays/:label", show)
  router.write("DELETE /trays/:label", remove)
}

data TrayView {
  label: Text,
  sample: Text,
  is_finished: Bool,
  stage: Int,
  earned_seconds: Int,
  stages: List<Stage>,
}

TrayView is Json { writes_null = true }

fn view(label: Str, tray: Tray) -> TrayView {
  TrayView {
    label,
    sample: tray.sample,
    is_finished: tray.is_finished(),
    stage: tray.stage,
    earned_seconds: tray.earned.seconds(),
    stages: tray.stages,
  }
}

data NewTray is Json { label: Label, sample: Description = "", stages: Stages }

fn add(botanist: Botanist, request: Request, new: NewTray) -> Response {
  database.write(request, botanist.by, (state, _) => {
    if state.trays.has(new.label) { fail error.conflict(code: "label_taken") }
    tray = Tray { sample: new.sample, stages: new.stages }
    state.trays.insert(new.label, tray)
    Created(view(new.label, tray)).respond()
  })
}

type PageSize = Int where 1 <= it <= 200
data Wanted is http.Query { from: Text = "", limit: PageSize = 50 }

data TrayPage { trays: List<TrayView>, next: Text? }
TrayPage is Json { writes_null = true }

fn list(_: Staff, request: Request, wanted: Wanted) -> TrayPage {
  database.read(request, state => {
    page =
      state.trays.all().page(wanted.from, wanted.limit, (label, tray) => some(view(label, tray)))
    TrayPage { trays: page.items, next: page.next }
  })
}

fn show(_: Staff, request: Request, label: Str) -> TrayView {
  database.read(request, state => view(label, state.tray(label)))
}

fn remove(botanist: Botanist, request: Request, label: Str) -> Response {
  database.write(request, botanist.by, (state, _) => {
    _ = state.tray(label)
    state.trays.remove(label)
    http.empty(204)
  })
}
