// Fills the built server, fails half of its cabinets, and asks for the list of moves.
// The program's path is in PROGRAM, a free port in PORT, and its address in URL.
import exec
import json { Json }
import settings
import tasks
import web

const places = 500
const callers = 25
const botanist_token: Literal = "botanist-token-for-tests"
const technician_token: Literal = "technician-token-for-tests"

data Range is Json { min: Int, max: Int }
data Ranges is Json { day_celsius: Range, night_celsius: Range }
data Stage is Json { name: Text, hours: Int, needs: Ranges }
data Added is Json { key: Text }
data Move is Json { tray: Text, to: Text? }
data Plan is Json { moves: List<Move>, stranded: List<Move> }
data Listed is Json { label: Text }
data TrayPage is Json { trays: List<Listed> }
data Shown is Json { stages: List<Stage> }
data Spell is Json { cabinet: Text? }
data Record is Json { spells: List<Spell> }

fn start() -> exec.Child {
  program = settings.program("PROGRAM") else panic("PROGRAM isn't set")
  options = exec.Start {
    output: :pipe,
    overrides: exec.any_environment(),
    settings: [
      exec.EnvVar { name: "BOTANIST_TOKENS", value: "bea:{botanist_token}" },
      exec.EnvVar { name: "TECHNICIAN_TOKENS", value: "tom:{technician_token}" },
    ],
  }

  :started(server) = exec.start(program, options) else panic("the server didn't start")
  if Exec.stream(server, :output)?.next() is none { panic("the server didn't start") }
  server
}

fn client(token: Str) -> web.Client {
  url = settings.url("URL") else panic("URL isn't set")
  web.Client { site: web.site(url), auth: web.bearer_from_secret(copy token, url) }
}

fn send(api: web.Client, method: Literal, path: Url, body: Str) {
  _ = api.request(path, web.Request { method, body: :bytes("application/json", body) })
}

fn between(low: Int, high: Int) -> Ranges {
  Ranges {
    day_celsius: Range { min: low, max: high },
    night_celsius: Range { min: low, max: high },
  }
}

fn stages(count: Size, name: Str) -> List<Stage> {
  List.filled(count, Stage { name, hours: 1000, needs: between(3, 7) })
}

fn add_tray(botanist: web.Client, label: Str, recipe: List<Stage>) {
  send(botanist, "POST", "/trays", json.object().put("label", label).put("stages", recipe).finish())
}

// Returns an object with these members, and enough others to be about as large as a body can be.
fn padded(members: Str) -> Text { "\{{members}{`,"":0`.repeat(13_090)}\}" }

fn report(name: Str, key: Str) {
  reading = padded(`"celsius":5,"humidity_percent":50,"light_percent":0`)
  send(client(key), "POST", "/cabinets/{name}/reports", reading)
}

// Even cabinets are full, and odd ones have one tray. The first has the longest stages there can
// be.
fn fill_cabinet(number: Int) {
  (botanist, technician, name) = (client(botanist_token), client(technician_token), "c{number}")
  cabinet = json.object().put("name", name).put("places", places).put("limits", between(0, 40))
  key = technician.post_json<Added>("/cabinets", cabinet.finish()).key
  report(name, key)

  recipe = if number == 0 { stages(50, "🌱".repeat(200)) } else { stages(3, "chilling") }
  for i in 0..if number % 2 == 0 { places } else { 1 } {
    label = "{name}-{i}"
    add_tray(botanist, label, recipe)
    send(technician, "PUT", "/trays/{label}/cabinet", json.object().put("cabinet", name).finish())
  }

  report(name, key)
  if number % 2 == 0 {
    send(client(key), "POST", "/cabinets/{name}/faults", padded(`"description":"power"`))
  }
}

fn replan() -> Plan {
  began = Clock.monotonic()
  plan = client(technician_token).post_json<Plan>("/plan", "\{}")
  Console.print("a plan of {plan.moves.size} moves took {Clock.monotonic() - began}")
  plan
}

// Gives the most hours to the last stage of one of the largest trays.
fn set_hours() {
  began = Clock.monotonic()
  send(client(botanist_token), "PUT", "/trays/c0-0/stages/49/hours", `{"hours":100000}`)
  Console.print("setting a stage's hours took {Clock.monotonic() - began}")
}

// Cabinet c1 has only ever held one tray, so finding all that it held reads every record.
fn search_records() {
  technician = client(technician_token)
  began = Clock.monotonic()
  found = technician.get_json<TrayPage>("/trays?was_in=c1&interrupted=false").trays
  Console.print("a search of every record took {Clock.monotonic() - began}")
  if found != [Listed { label: "c1-0" }] { panic("the search found the wrong trays") }
  if technician.get_json<Record>("/trays/c0-0/record").spells != [Spell { cabinet: "c0" }] {
    panic("a record was lost")
  }
}

pub fn run(cabinet_count: Size, waiting_count: Size) {
  var server = start()
  _ = tasks.map_index(callers, caller => {
    for number in caller..cabinet_count by callers { fill_cabinet(number) }
  })

  recipe = stages(3, "chilling")
  _ = tasks.map_index(callers, caller => {
    for i in caller..waiting_count by callers { add_tray(client(botanist_token), "w{i}", recipe) }
  })

  plan = replan()
  free_places = cabinet_count / 2 * (places - 1)
  if plan.moves.size != free_places { panic("the free places weren't filled exactly") }
  if plan.moves.size + plan.stranded.size != cabinet_count / 2 * places + waiting_count {
    panic("a tray is missing from the list")
  }

  // The reservations and the new hours are really on the disk.
  set_hours()
  _ = exec.stop(server, :kill, 0s)
  server = start()
  if replan().moves != plan.moves { panic("the list changed") }

  technician = client(technician_token)
  if technician.get_json<Shown>("/trays/c0-0").stages[49].hours != 100_000 {
    panic("the new hours were lost")
  }

  _ = technician.get("/cabinets")
  _ = technician.get("/trays?limit=200")
  search_records()
  if exec.stop(server, :term, 10s) is not :exited(0) { panic("the server didn't stop cleanly") }
}
