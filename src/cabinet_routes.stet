// The routes by which staff look after cabinets.
import codec
import error
import json { Json }
import server/auth
import server/http { Created, Reply, Request, Response }
import server/verbs { Verbs }
import ./access { Staff, Technician }
import ./cabinet { Cabinet, Places, Status }
import ./climate { Program, Ranges }
import ./label { Label }
import ./reading { Report }
import ./state { database, State }

pub fn add_routes(edit router: http.Router<Text>) {
  router.write("POST /cabinets", add)
  router.read("GET /cabinets", list)
  router.read("GET /cabinets/:name", show)
  router.write("POST /cabinets/:name/key", replace_key)
  router.write("PUT /cabinets/:name/service", set_service)
  router.write("DELETE /cabinets/:name", remove)
}

data CabinetView {
  name: Text,
  status: Status,
  fault: Text?,
  places: Int,
  limits: Ranges,
  program: Program?,
  last_report: Report?,
  trays: List<Text>,
  expected_trays: List<Text>,
}

CabinetView is Json { writes_null = true }

fn view(state: State, name: Str, now: Moment) -> CabinetView {
  cabinet = state.cabinet(name)
  CabinetView {
    name,
    status: cabinet.status(now),
    fault: if cabinet.outage is some(:failed(description)) { description } else { none },
    places: cabinet.places,
    limits: cabinet.limits,
    program: cabinet.program,
    last_report: cabinet.last_report,
    trays: state.labels_in(name),
    expected_trays: state.labels_expected_in(name),
  }
}

// Nothing calls this. Its claim is that no cabinet's view, or refusal, depends on any stored key.
pub fn hides_keys(
  edit state: State,
  asked: Str,
  now: Moment,
  name: Str,
  other_hash: Text,
) -> ProofOnly<Bool> fails nothing {
  claim result

  var cabinet = state.cabinets.get(name) else return proof_only(true)
  before = outcome(() => view(state, asked, now))
  cabinet.key_hash = other_hash
  state.cabinets.put(name, cabinet)
  after = outcome(() => view(state, asked, now))
  proof_only(identical(before, after))
}

type Outcome<T, E> = replied(T) | refused(E)

fn outcome<T, E>(f: fn() -> T fails E) -> Outcome<T, E> {
  :replied(f() catch failure { return :refused(failure) })
}

data NewCabinet is Json { name: Label, places: Places, limits: Ranges }

fn add(technician: Technician, request: Request, new: NewCabinet) -> Response {
  key = auth.new_token()
  database
    .write(request, technician.by, (state, tx) => {
      if state.cabinets.has(new.name) { fail error.conflict(code: "name_taken") }
      cabinet = Cabinet { places: new.places, limits: new.limits, key_hash: codec.hex(key.hash) }
      state.cabinets.insert(new.name, cabinet)
      Created(view(state, new.name, tx.now)).respond()
    })
    .with_token("key", key)
}

data CabinetList is Json { cabinets: List<CabinetView> }

fn list(_: Staff, request: Request) -> CabinetList {
  now = Clock.now()
  database.read(request, state => {
    CabinetList { cabinets: state.cabinets.all().keys().map(name => view(state, name, now)) }
  })
}

fn show(_: Staff, request: Request, name: Str) -> CabinetView {
  now = Clock.now()
  database.read(request, state => view(state, name, now))
}

fn replace_key(technician: Technician, request: Request, name: Str) -> Response {
  key = auth.new_token()
  database
    .write(request, technician.by, (state, _) => {
      state.edit_cabinet(name, cabinet => { cabinet.key_hash = codec.hex(key.hash) })
      http.empty(200)
    })
    .with_token("key", key)
}

data Service is Json { in_service: Bool }

fn set_service(technician: Technician, request: Request, name: Str, service: Service) -> Response {
  database.write(request, technician.by, (state, _) => {
    state.edit_cabinet(name, cabinet => {
      if service.in_service { cabinet.return_to_service() } else { cabinet.withdraw() }
    })

    http.empty(204)
  })
}

fn remove(technician: Technician, request: Request, name: Str) -> Response {
  database.write(request, technician.by, (state, _) => {
    state.remove_cabinet(name)
    http.empty(204)
  })
}
