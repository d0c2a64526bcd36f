// The people and steps that the scenario tests share.
import json
import server/scenarios { Reply, TestClient, as_user, wait }
import ../climate { Level }
import ../main
import ../samples { between, no_lamps, stage }
import ../tray { Hours, Stage }

const staff_settings: List<Text> = [
  "BOTANIST_TOKENS=bea:botanist-token-for-tests",
  "TECHNICIAN_TOKENS=tom:technician-token-for-tests",
]

pub fn with_server(scene: fn()) { scenarios.run(main.main, settings: staff_settings, scene) }

pub fn bearer(name: Str, token: Str) -> TestClient {
  as_user(name).with_header("authorization", "Bearer {token}")
}

pub fn botanist() -> TestClient { bearer("bea", "botanist-token-for-tests") }
pub fn technician() -> TestClient { bearer("tom", "technician-token-for-tests") }

// ## Cabinets

pub fn cabinet_body(name: Str, places: Int) -> Text {
  json.object().put("name", name).put("places", places).put("limits", no_lamps).finish()
}

// Returns the cabinet as a client, which has yet to report.
pub fn add_cabinet(name: Str, places: Int) -> TestClient {
  bearer(name, technician().post("/cabinets", cabinet_body(name, places)).text_at("key"))
}

// Adds a cabinet that has reported once.
pub fn start_cabinet(name: Str, places: Int) -> TestClient {
  cabinet = add_cabinet(name, places)
  expect report(cabinet, 20).status() == 200
  cabinet
}

pub fn status_of(name: Str) -> Text { botanist().get("/cabinets/{name}").text_at("status") }

pub fn set_service(name: Str, in_service: Bool) {
  body = json.object().put("in_service", in_service).finish()
  expect technician().put("/cabinets/{name}/service", body).status() == 204
}

// ## What cabinets send

// Reports this temperature, with the lamps off.
pub fn report(cabinet: TestClient, celsius: Level) -> Reply {
  cabinet.post("/cabinets/{cabinet.name}/reports", json.encode(samples.reading(celsius)))
}

// Reports these values, which are JSON, just as they're written.
pub fn report_raw(
  cabinet: TestClient,
  celsius: Str,
  humidity: Str = "50",
  light: Str = "0",
) -> Reply {
  body = "\{\"celsius\":{celsius},\"humidity_percent\":{humidity},\"light_percent\":{light}\}"
  cabinet.post("/cabinets/{cabinet.name}/reports", body)
}

// Has each cabinet report its temperature now, and then every ten minutes for this long.
pub fn run_for(time: Duration, cabinets: [(TestClient, Level)]) {
  for step in 0..=time / 10m {
    if step > 0 { wait(10m) }
    for (cabinet, celsius) in cabinets { expect report(cabinet, celsius).status() == 200 }
  }
}

// Has a cabinet make this many more reports, each ten minutes after the one before.
pub fn go_on(cabinet: TestClient, celsius: Level, count: Int) {
  wait(10m)
  run_for((count - 1) * 10m, [(cabinet, celsius)])
}

pub fn send_fault(cabinet: TestClient, body: Str) -> Reply {
  cabinet.post("/cabinets/{cabinet.name}/faults", body)
}

// Has any caller send any bytes as cabinet A's fault, and returns the status.
pub fn send_raw_fault(caller: TestClient, body: [u8]) -> Int {
  caller.call_with_bytes("POST", "/cabinets/A/faults", body).status()
}

// ## Trays

pub fn tray_body(label: Str, stages: List<Stage>) -> Text {
  json.object().put("label", label).put("stages", stages).finish()
}

pub fn add_tray(label: Str, stages: List<Stage>) {
  expect botanist().post("/trays", tray_body(label, stages)).status() == 201
}

pub fn put_in(label: Str, name: Str) -> Reply {
  technician().put("/trays/{label}/cabinet", json.object().put("cabinet", name).finish())
}

pub fn take_out(label: Str) -> Reply { technician().delete("/trays/{label}/cabinet") }

pub fn add_tray_in(name: Str, label: Str, stages: List<Stage>) {
  add_tray(label, stages)
  expect put_in(label, name).status() == 204
}

pub fn set_hours(label: Str, number: Int, hours: Int) -> Reply {
  botanist().put("/trays/{label}/stages/{number}/hours", json.object().put("hours", hours).finish())
}

pub fn record_of(label: Str) -> Reply { botanist().get("/trays/{label}/record") }

// Cabinet A is given the tray c, which needs 4 to 6 °C, and makes two good reports.
pub fn start_chilling(hours: Hours = 1000) -> TestClient {
  a = start_cabinet("A", 10)
  wait(5m)
  add_tray_in("A", "c", [stage(hours, between(4, 6))])
  wait(5m)
  run_for(10m, [(a, 5)])
  a
}

// ## The list of moves

pub const nothing_to_do = `{"moves":[],"stranded":[],"take_out":[],"delayed":[]}`

pub fn replan() -> Reply { technician().post("/plan", "") }

// Asks for a plan, and returns the name and the JSON of each list that isn't empty.
pub fn listed() -> Text {
  var lists = List<Text>()
  for list in json.parse(replan().body).root().entries() {
    if list.value.json() != "[]" { lists.push("{list.name} {list.value.json()}") }
  }

  lists.join(" ")
}

pub fn expected_in(name: Str) -> Text {
  botanist().get("/cabinets/{name}").json_at("expected_trays")
}
