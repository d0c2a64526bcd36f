// Adding trays, and putting them in cabinets.
import json
import tasks
import server/scenarios
import ../samples { between, cold, stage, warm }
import ./bank {
  add_tray, add_tray_in, botanist, cabinet_body, put_in, report, start_cabinet, take_out,
  technician, tray_body, with_server,
}
import ./rounds { Rounds }

with scenarios

// ## Adding a tray

test "a botanist gives a tray its stages, and can remove it" {
  with_server(() => {
    body = tray_body("t1", [stage(1344, cold), stage(672, warm)])
    expect technician().post("/trays", body).status() == 403
    expect botanist().post("/trays", body).status() == 201
    expect botanist().post("/trays", body).text_at("error") == "label_taken"

    shown = technician().get("/trays/t1")
    expect shown.int_at("stage") == 0 and shown.int_at("earned_seconds") == 0
    expect shown.int_at("stages.1.hours") == 672

    expect botanist().delete("/trays/t1").status() == 204
    expect botanist().get("/trays/t1").text_at("error") == "no_such_tray"
  })
}

test "a tray needs a stage, and a stage needs some time" {
  with_server(() => {
    expect botanist().post("/trays", tray_body("t1", [])).status() == 400
    no_time = tray_body("t1", [stage(1, cold)]).replace(`"hours":1`, `"hours":0`)
    expect botanist().post("/trays", no_time).status() == 400
  })
}

test "trays are listed a page at a time" {
  with_server(() => {
    for label in ["t3", "t1", "t2"] { add_tray(label, [stage(1, cold)]) }
    first = botanist().get("/trays?limit=2")
    expect first.int_at("trays.size") == 2 and first.text_at("trays.0.label") == "t1"
    second = botanist().get("/trays?limit=2&from={first.text_at("next")}")
    expect second.text_at("trays.0.label") == "t3" and second.json_at("next") == "null"
  })
}

test "needs, limits and a botanist's descriptions are never rounded or shortened" {
  with_server(() => {
    for mistake in [`"max":40.25`, `"max":120`] {
      cabinet = cabinet_body("A", 1).replace(`"max":40.0`, mistake)
      expect technician().post("/cabinets", cabinet).status() == 400
      tray = tray_body("t", [stage(1, cold)]).replace(`"max":7.0`, mistake)
      expect botanist().post("/trays", tray).status() == 400
    }

    wordy = tray_body("t", [stage(1, cold)]).replace(`"stage"`, json.quote("x".repeat(201)))
    expect botanist().post("/trays", wordy).status() == 400
  })
}

// ## Placing trays

test "a cabinet's program suits the trays that are in it now" {
  with_server(() => {
    a = start_cabinet("A", 4)
    add_tray_in("A", "t1", [stage(1, between(15, 25))])
    add_tray_in("A", "t2", [stage(1, between(20, 30))])
    expect report(a, 20).json_at("program.day_celsius") == "22.5"

    expect take_out("t1").status() == 204
    expect report(a, 20).json_at("program.day_celsius") == "25.0"
    expect botanist().get("/cabinets/A").json_at("trays") == `["t2"]`
  })
}

test "a repeated idempotency key doesn't bring back an old program" {
  with_server(() => {
    a = start_cabinet("A", 4).with_header("idempotency-key", "same")
    _ = report(a, 20)
    add_tray_in("A", "t1", [stage(1, cold)])
    expect report(a, 20).json_at("program.day_celsius") == "5.0"
  })
}

test "a tray can't go where there's no place or no program for it" {
  with_server(() => {
    _ = start_cabinet("A", 2)
    add_tray_in("A", "t1", [stage(1, cold)])
    add_tray("warm", [stage(1, warm)])
    expect put_in("warm", "A").text_at("error") == "no_shared_program"
    expect put_in("warm", "B").text_at("error") == "no_such_cabinet"

    add_tray_in("A", "t2", [stage(1, cold)])
    add_tray("t3", [stage(1, cold)])
    expect put_in("t3", "A").text_at("error") == "cabinet_full"
    expect put_in("t2", "A").status() == 204  // It's already there.
  })
}

test "a move is refused for its cabinet's worst trouble, unless the tray is already there" {
  with_server(() => {
    var cabinets = Rounds(["A"], places: 1)
    cabinets.stick("A", 20)
    add_tray_in("A", "c", [stage(1000, between(4, 6))])
    add_tray("w", [stage(1000, between(18, 22))])
    for (time, code) in [
      (10h + 5m, "cabinet_full"),
      (10h + 15m, "cabinet_off_program"),
      (11h + 15m, "cabinet_not_working"),
    ] {
      cabinets.run_until(time)
      refusal = put_in("w", "A")
      expect refusal.status() == 409 and refusal.text_at("error") == code
      expect put_in("c", "A").status() == 204
    }
  })
}

test "when two technicians want the last place, only one gets it" {
  with_server(() => {
    _ = start_cabinet("A", 1)
    for i in 0..2 { add_tray("t{i}", [stage(1, cold)]) }
    statuses = simulate(only: [], () => tasks.map_index(2, i => put_in("t{i}", "A").status()))
    expect statuses.sorted() == [204, 409]
  })
}

test "neither a tray nor its cabinet can be removed until the tray is taken out" {
  with_server(() => {
    a = start_cabinet("A", 1)
    add_tray_in("A", "t1", [stage(1, cold)])
    expect botanist().delete("/trays/t1").text_at("error") == "tray_in_cabinet"
    expect technician().delete("/cabinets/A").text_at("error") == "cabinet_not_empty"

    expect take_out("t1").status() == 204
    expect technician().delete("/cabinets/A").status() == 204
    expect report(a, 20).status() == 401
  })
}
