// Adding cabinets, their keys, and how they go out of service.
import json
import server/scenarios { anonymous, kill, start, wait }
import server/two_worlds
import ../samples { cold, stage, warm }
import ./bank {
  add_cabinet, add_tray, add_tray_in, bearer, botanist, cabinet_body, go_on, nothing_to_do, put_in,
  replan, report, run_for, send_fault, set_service, start_cabinet, start_chilling, status_of,
  technician, with_server,
}

with scenarios

// ## Adding a cabinet

test "a technician adds a cabinet, and its name stays taken after a crash" {
  with_server(() => {
    body = cabinet_body("A", 4)
    expect anonymous().post("/cabinets", body).status() == 401
    expect botanist().post("/cabinets", body).status() == 403
    expect technician().post("/cabinets", body).status() == 201
    kill()
    start([])
    expect technician().post("/cabinets", body).text_at("error") == "name_taken"
  })
}

test "a cabinet needs a place, and a name that can go in a path" {
  with_server(() => {
    for body in [cabinet_body("A", 0), cabinet_body("", 1), cabinet_body("a/b", 1)] {
      expect technician().post("/cabinets", body).status() == 400
    }
  })
}

test "a range can't be upside down, or have more hours than a day" {
  with_server(() => {
    for mistake in [`"max":-1.0`, `"max":24.1`] {
      body = cabinet_body("A", 4).replace(`"max":24.0`, mistake)
      expect technician().post("/cabinets", body).status() == 400
    }
  })
}

// ## Reports and keys

test "a cabinet reports its conditions and collects a program" {
  with_server(() => {
    a = add_cabinet("A", 4)
    expect botanist().get("/cabinets/A").json_at("program") == "null"
    expect report(a, 21.5).json_at("program.day_celsius") == "20.0"

    shown = botanist().get("/cabinets")
    expect shown.json_at("cabinets.0.last_report.reading.celsius") == "21.5"
    expect shown.json_at("cabinets.0.program.night_celsius") == "20.0"
  })
}

test "only a cabinet reports its own conditions, and that's all it may do" {
  with_server(() => {
    (a, b) = (add_cabinet("A", 4), add_cabinet("B", 4))
    body = json.encode(samples.reading(5))
    for other in [b, botanist(), technician()] {
      expect other.post("/cabinets/A/reports", body).status() == 403
    }

    expect a.get("/cabinets").status() == 403
    expect a.post("/cabinets/A/key", "").status() == 403
  })
}

test "a new key ends the old one" {
  with_server(() => {
    a = add_cabinet("A", 4)
    key = technician().post("/cabinets/A/key", "").text_at("key")
    expect report(a, 20).status() == 401
    expect report(bearer("A", key), 20).status() == 200
  })
}

test "a key is shown once, even if its request is repeated" {
  with_server(() => {
    _ = start_cabinet("A", 4)
    repeater = technician().with_header("idempotency-key", "same")
    key = repeater.post("/cabinets/A/key", "").text_at("key")
    again = repeater.post("/cabinets/A/key", "")
    expect again.status() == 409 and not again.contains(key)
    expect report(bearer("A", key), 20).status() == 200
  })
}

test "nothing that others are sent depends on a cabinet's key" {
  two_worlds.run(with_server, worlds => {
    (a, b) = (start_cabinet("A", 2), start_cabinet("B", 2))
    add_tray_in("A", "t1", [stage(9, cold)])
    _ = worlds.secretly(
      owner: a,
      outsiders: [technician(), botanist(), b, anonymous()],
      () => technician().post("/cabinets/A/key", ""),
    )
  })
}

// ## Drift and failure

test "a cabinet that drifts takes no trays until a technician returns it to service" {
  with_server(() => {
    a = start_cabinet("A", 2)
    add_tray("t1", [stage(1, warm)])
    run_for(2h, [(a, 30)])
    expect status_of("A") == "drifted"
    expect put_in("t1", "A").text_at("error") == "cabinet_not_working"

    set_service("A", true)
    expect put_in("t1", "A").status() == 204
  })
}

test "a cabinet can fall silent, report a fault, or be withdrawn" {
  with_server(() => {
    a = start_cabinet("A", 2)
    wait(31m)
    expect status_of("A") == "silent"
    _ = report(a, 20)
    expect status_of("A") == "working"

    set_service("A", false)
    expect status_of("A") == "withdrawn"

    expect send_fault(a, `{"description":"compressor"}`).status() == 204
    _ = report(a, 20)
    expect status_of("A") == "failed"
    expect botanist().get("/cabinets/A").text_at("fault") == "compressor"
  })
}

test "a cabinet that recovers now and then still drifts, even across a crash" {
  with_server(() => {
    a = start_chilling()
    for round in 0..3 {
      go_on(a, 40, 6)
      if round == 1 {
        kill()
        start([])
      }

      go_on(a, 40, 3)
      go_on(a, 5, 2)
    }

    go_on(a, 40, 2)
    expect status_of("A") == "working" and replan().body.trim() == nothing_to_do
    go_on(a, 40, 1)
    expect status_of("A") == "drifted"
    expect replan().json_at("stranded")
      == `[{"tray":"c","from":"A","to":null,"reason":"cabinet_not_working"}]`

    set_service("A", true)
    go_on(a, 40, 5)
    expect status_of("A") == "working"
  })
}
