// The routes by which staff look after cabinets.
import codec
import error
import json { Json }
import server/auth
import server/http { Created, Reply, Request, Response }
import server/verbs { Verbs }
import ./access { Staff, Technician }
import ./cabinet { Cabinet, Places }
import ./climate { Program, Ranges }
import ./label { Label }
import ./reading { Report }
import ./state { database, State }

pub fn add_routes(edit router: http.Router<Text>) {
  router.write("POST /cabinets", add)
  router.read("GET /cabinets", list)
  router.read("GET /cabinets/:name", show)
  router.write("POST /cabinets/:name/key", replace_key)
  router.write("DELETE /cabinets/:name", remove)
}

data CabinetView {
  name: Text,
  places: Int,
  limits: Ranges,
  program: Program?,
  last_report: Report?,
  trays: List<Text>,
}

CabinetView is Json { writes_null = true }

fn view(state: State, name: Str) -> CabinetView {
  cabinet = state.cabinet(name)
  CabinetView {
    name,
    places: cabinet.places,
    limits: cabinet.limits,
    program: cabinet.program,
    last_report: cabinet.last_report,
    trays: state.labels_in(name),
  }
}

data NewCabinet is Json { name: Label, places: Places, limits: Ranges }

fn add(technician: Technician, request: Request, new: NewCabinet) -> Response {
  key = auth.new_token()
  database
    .write(request, technician.by, (state, _) => {
      if state.cabinets.has(new.name) { fail error.conflict(code: "name_taken") }
      cabinet = Cabinet { places: new.places, limits: new.limits, key_hash: codec.hex(key.hash) }
      state.cabinets.insert(new.name, cabinet)
      Created(view(state, new.name)).respond()
    })
    .with_token("key", key)
}

data CabinetList is Json { cabinets: List<CabinetView> }

fn list(_: Staff, request: Request) -> CabinetList {
  database.read(request, state => {
    CabinetList { cabinets: state.cabinets.all().keys().map(name => view(state, name)) }
  })
}

fn show(_: Staff, request: Request, name: Str) -> CabinetView {
  database.read(request, state => view(state, name))
}

fn replace_key(technician: Technician, request: Request, name: Str) -> Response {
  key = auth.new_token()
  database
    .write(request, technician.by, (state, _) => {
      state.cabinets.put(name, Cabinet { ..state.cabinet(name), key_hash: codec.hex(key.hash) })
      http.empty(200)
    })
    .with_token("key", key)
}

fn remove(technician: Technician, request: Request, name: Str) -> Response {
  database.write(request, technician.by, (state, _) => {
    state.remove_cabinet(name)
    http.empty(204)
  })
}
