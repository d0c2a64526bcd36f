// Moves that wait for a refuge that has been away from its program for an hour.
import tasks
import server/scenarios { kill, start, wait }
import ../climate { Level, Range, Ranges }
import ../samples { between, cold, stage }
import ./bank {
  add_tray, add_tray_in, botanist, expected_in, listed, nothing_to_do, put_in, replan, report,
  run_for, send_fault, set_hours, set_service, start_cabinet, status_of, take_out, with_server,
}
import ./rounds { Rounds }

with scenarios

const c_to_b = `[{"tray":"c","from":"A","to":"B","reason":"cabinet_not_working"}]`

// At 08:55, the cold tray c is put in A, which fails and then stays at 5 °C.
fn start_rescue(names: [Str] = ["A", "B", "C"]) -> Rounds {
  var cabinets = Rounds(names)
  add_tray_in("A", "c", [stage(1000, between(4, 6))])
  expect send_fault(cabinets.client("A"), "").status() == 204
  cabinets.stick("A", 5)
  cabinets
}

// B never cools, so c is delayed at 10:15.
fn start_delay() -> Rounds {
  var cabinets = start_rescue()
  cabinets.stick("B", 20)
  expect listed() == "moves {c_to_b}"
  expect cabinets.plans_until(10h + 5m) == ["moves {c_to_b}"]
  expect cabinets.plans_until(10h + 15m) == ["delayed {c_to_b}"]
  cabinets
}

// The same, but A is withdrawn and says no more, and B is the only refuge.
fn start_delay_from_withdrawn() -> Rounds {
  var cabinets = Rounds(["A", "B"])
  add_tray_in("A", "c", [stage(1000, between(4, 6))])
  set_service("A", false)
  cabinets.silence("A")
  cabinets.stick("B", 20)
  expect listed() == "moves {c_to_b}"
  cabinets.run_until(10h + 15m)
  expect listed() == "delayed {c_to_b}"
  cabinets
}

test "a refuge that takes over an hour to cool keeps its tray, which then moves in" {
  with_server(() => {
    var cabinets = start_rescue()
    expect listed() == "moves {c_to_b}"
    expect cabinets.plans_until(10h + 5m) == ["moves {c_to_b}"]
    expect cabinets.plans_until(10h + 25m) == ["delayed {c_to_b}"]

    refusal = put_in("c", "B")
    expect refusal.status() == 409 and refusal.text_at("error") == "cabinet_off_program"
    expect expected_in("B") == `["c"]` and expected_in("C") == "[]"
    expect botanist().get("/cabinets/B").json_at("program.day_celsius") == "5.0"
    expect botanist().get("/cabinets/C").json_at("program.day_celsius") == "20.0"

    expect cabinets.plans_until(10h + 35m) == ["moves {c_to_b}"] and cabinets.celsius("B") == 6.5
    expect put_in("c", "B").status() == 204
  })
}

test "asking for the list all day spoils no refuge, even across a crash" {
  with_server(() => {
    var cabinets = start_rescue()
    expect listed() == "moves {c_to_b}"
    expect cabinets.plans_until(10h + 15m) == ["moves {c_to_b}", "delayed {c_to_b}"]
    wait(2m)
    kill()
    start([])
    expect listed() == "delayed {c_to_b}"
    expect cabinets.plans_until(10h + 25m) == ["delayed {c_to_b}"]
    expect cabinets.plans_until(24h + 9h + 5m) == ["moves {c_to_b}"]
    expect status_of("B") == "working" and status_of("C") == "working"
  })
}

test "a delayed tray is planned afresh once its refuge has drifted" {
  with_server(() => {
    var cabinets = start_delay()
    expect cabinets.plans_until(11h + 5m) == ["delayed {c_to_b}"]
    expect cabinets.plans_until(11h + 15m) == ["moves {c_to_b.replace("B", "C")}"]
    expect status_of("B") == "drifted" and expected_in("B") == "[]"
  })
}

test "a delayed tray loses its place once its refuge has fallen silent" {
  with_server(() => {
    var cabinets = start_delay_from_withdrawn()
    cabinets.silence("B")
    expect cabinets.plans_until(10h + 35m) == ["delayed {c_to_b}"]
    expect cabinets.plans_until(10h + 45m)
      == [`stranded [{"tray":"c","from":"A","to":null,"reason":"cabinet_not_working"}]`]
    expect status_of("B") == "silent" and expected_in("B") == "[]"
  })
}

test "a delayed tray keeps its place when it's taken out to the bench, and its hours are set" {
  with_server(() => {
    _ = start_delay_from_withdrawn()
    expect take_out("c").status() == 204
    expect set_hours("c", 0, 500).status() == 200
    expect listed() == `delayed [{"tray":"c","from":null,"to":"B","reason":"on_bench"}]`
    expect expected_in("B") == `["c"]`
  })
}

test "a new tray isn't delayed, and a technician can move a delayed one elsewhere" {
  with_server(() => {
    _ = start_delay()
    add_tray("e", [stage(1000, between(4, 6))])
    e_to_c = `[{"tray":"e","from":null,"to":"C","reason":"on_bench"}]`
    expect listed() == "moves {e_to_c} delayed {c_to_b}"
    expect put_in("c", "C").status() == 204 and expected_in("B") == "[]"
    expect listed() == "moves {e_to_c}"
  })
}

test "a delayed move is dropped once its tray's cabinet is back in service" {
  with_server(() => {
    _ = start_delay()
    set_service("A", true)
    expect replan().body.trim() == nothing_to_do and expected_in("B") == "[]"
  })
}

test "no place is reserved in a cabinet that's already an hour away" {
  with_server(() => {
    var cabinets = start_rescue(["A", "B"])
    cabinets.stick("B", 60)
    cabinets.run_until(10h + 5m)
    expect listed() == `stranded [{"tray":"c","from":"A","to":null,"reason":"cabinet_not_working"}]`
    expect expected_in("B") == "[]"
  })
}

test "a delayed tray's place isn't taken by a move, a plan and a good report that come at once" {
  with_server(() => {
    b = start_cabinet("B", 1)
    add_tray("c", [stage(1000, cold)])
    first = replan().json_at("moves")
    run_for(70m, [(b, 20)])
    add_tray("another", [stage(1000, cold)])
    expect replan().json_at("delayed") == first

    replies = simulate(only: [], () => tasks.map_index(3, i => match i {
      0 => put_in("another", "B")
      1 => replan()
      else => report(b, 5)
    }))

    expect replies[0].text_at("error") is "cabinet_off_program" | "cabinet_full"
    expect [replies[1].json_at("moves"), replies[1].json_at("delayed")].sorted() == ["[]", first]
    expect expected_in("B") == `["c"]` and put_in("c", "B").status() == 204
  })
}

test "a cabinet that's changing from day to night keeps the tray that it expects" {
  with_server(() => {
    var cabinets = Rounds(["B", "C"])
    needs = Ranges {
      day_celsius: Range { min: 23, max: 27 },
      night_celsius: Range { min: 8, max: 12 },
      day_hours: Range { min: 8, max: 12 },
    }

    add_tray_in("B", "w", [stage(1000, needs)])
    cabinets.run_until(15h + 5m)
    add_tray("x", [stage(1000, needs)])
    x_to_b = `[{"tray":"x","from":null,"to":"B","reason":"on_bench"}]`
    for (until, list, celsius) in [
      (16h + 5m, "moves", Level.units(235)),
      (16h + 55m, "moves", Level.units(160)),
      (17h + 5m, "delayed", Level.units(145)),
      (17h + 15m, "delayed", Level.units(130)),
      (17h + 25m, "moves", Level.units(115)),
    ] {
      expect cabinets.plans_until(until) == ["{list} {x_to_b}"]
      expect cabinets.celsius("B") == celsius and expected_in("C") == "[]"
    }
  })
}
