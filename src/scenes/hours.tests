// Setting a stage's hours. src/record.tests has the cases that need exact times.
import server/scenarios { anonymous, kill, power_loss, start, wait }
import ../samples { between, cold, stage, warm }
import ./bank {
  add_tray, add_tray_in, botanist, expected_in, go_on, nothing_to_do, put_in, record_of, replan,
  run_for, send_fault, set_hours, set_service, start_cabinet, start_chilling, take_out, technician,
  with_server,
}

with scenarios

test "a botanist sets a stage's hours, and is shown the tray" {
  with_server(() => {
    a = start_cabinet("A", 2)
    for label in ["t", "other"] { add_tray_in("A", label, [stage(1, cold), stage(1, warm)]) }
    run_for(30m, [(a, 5)])
    (before, other) = (botanist().get("/trays/t").body, botanist().get("/trays/other").body)
    reply = set_hours("t", 0, 2)
    expect reply.status() == 200 and reply.body == botanist().get("/trays/t").body
    expect reply.text_at("cabinet") == "A" and reply.int_at("earned_seconds") == 1800
    expect (reply.int_at("stages.0.hours"), reply.int_at("stages.1.hours")) == (2, 1)
    expect reply.body.replace(`"hours":2`, `"hours":1`) == before
    expect botanist().get("/trays/other").body == other
  })
}

test "new hours survive a crash, and a listed move keeps its place" {
  with_server(() => {
    _ = start_cabinet("A", 1)
    add_tray("c", [stage(1000, cold)])
    expect replan().text_at("moves.0.to") == "A"
    expect set_hours("c", 0, 500).status() == 200
    power_loss()
    start([])
    expect botanist().get("/trays/c").int_at("stages.0.hours") == 500
    expect record_of("c").body.trim() == `{"is_partial":false,"spells":[],"interruptions":[]}`
    expect expected_in("A") == `["c"]`
    expect put_in("c", "A").status() == 204
  })
}

test "a tray that has stalled stays so when its hours are set, even in a failed cabinet" {
  with_server(() => {
    a = start_cabinet("A", 1)
    add_tray_in("A", "c", [stage(1000, between(4, 6))])
    run_for(10m, [(a, 5)])
    wait(10m)
    run_for(2h, [(a, 6.5)])
    stranded = `[{"tray":"c","from":"A","to":null,"reason":"needs_not_met"}]`
    expect replan().json_at("stranded") == stranded

    wait(5m)
    reply = set_hours("c", 0, 2000)
    expect reply.int_at("earned_seconds") == 600 and reply.int_at("interruptions") == 1
    expect replan().json_at("stranded") == stranded

    expect send_fault(a, `{"description":"fan"}`).status() == 204
    expect set_hours("c", 0, 3000).int_at("stages.0.hours") == 3000
    set_service("A", true)
    expect replan().json_at("stranded") == stranded
  })
}

test "only a botanist sets hours, from 1 to 100,000, and only of a stage that exists" {
  with_server(() => {
    a = start_cabinet("A", 1)
    add_tray("c", [stage(1000, cold)])
    before = botanist().get("/trays/c").body
    for (caller, status) in [(anonymous(), 401), (technician(), 403), (a, 403)] {
      expect caller.put("/trays/c/stages/0/hours", `{"hours":5}`).status() == status
    }

    for hours in ["0", "-1", "1.5", "100001", "1e99", "null", `"5"`, `5,"name":"other"`] {
      expect botanist().put("/trays/c/stages/0/hours", "\{\"hours\":{hours}\}").status() == 400
    }

    expect botanist().put("/trays/c/stages/0/hours", `{}`).status() == 400
    for number in ["1", "-1", "0.5", "first", "99999999999999999999"] {
      for (label, code) in [("c", "no_such_stage"), ("z", "no_such_tray")] {
        refusal = botanist().put("/trays/{label}/stages/{number}/hours", `{"hours":5}`)
        expect refusal.status() == 404 and refusal.text_at("error") == code
      }
    }

    expect set_hours("z", 0, 5).text_at("error") == "no_such_tray"
    expect botanist().get("/trays/c").body == before
    expect set_hours("c", 0, 1000).body == before
    for hours in [100_000, 1] {
      expect set_hours("c", 0, hours).int_at("stages.0.hours") == hours
    }
  })
}

test "hours that have been earned can't be changed, but can be sent again" {
  with_server(() => {
    a = start_cabinet("A", 1)
    add_tray_in("A", "t", [stage(2, cold), stage(9, cold)])
    run_for(190m, [(a, 5)])
    before = botanist().get("/trays/t").body
    for (number, hours, code) in [
      (0, 1, "stage_ended"),
      (0, 3, "stage_ended"),
      (1, 1, "hours_already_earned"),
    ] {
      refusal = set_hours("t", number, hours)
      expect refusal.status() == 409 and refusal.text_at("error") == code
    }

    expect set_hours("t", 0, 2).body == before
    expect set_hours("t", 1, 2).status() == 200
  })
}

test "a finished tray can be given more hours until it's taken out" {
  with_server(() => {
    a = start_cabinet("A", 2)
    for label in ["kept", "out"] { add_tray_in("A", label, [stage(1, cold)]) }
    run_for(1h, [(a, 5)])
    expect take_out("out").status() == 204
    before = botanist().get("/trays/out").body
    refusal = set_hours("out", 0, 2)
    expect refusal.status() == 409 and refusal.text_at("error") == "tray_finished"
    expect set_hours("out", 0, 1).body == before

    expect set_hours("kept", 0, 1).json_at("is_finished") == "true"
    expect set_hours("kept", 0, 2).json_at("is_finished") == "false"
    expect replan().body.trim() == nothing_to_do
    run_for(1h, [(a, 5)])
    expect replan().text_at("take_out.0.tray") == "kept"
  })
}

test "the reports that a finished tray heard reach its record when it goes on, even after a crash" {
  with_server(() => {
    a = start_chilling(hours: 1)
    go_on(a, 5, 23)
    finished = botanist().get("/trays/c")
    expect finished.json_at("is_finished") == "true" and finished.int_at("interruptions") == 0
    kill()
    start([])
    expect set_hours("c", 0, 2).status() == 200
    go_on(a, 5, 6)

    // Each request takes a moment, so the lost time is slightly over three hours.
    record = record_of("c")
    expect record.int_at("spells.1.earned_seconds") == 3600
    expect record.int_at("spells.1.lost_seconds") / 60 == 180
    expect record.int_at("spells.1.unknown_seconds") == 0
    expect record.json_at("spells.1.until") != "null" and record.int_at("interruptions.size") == 1
    expect record.json_at("interruptions.0.readings.celsius") == `{"min":5.0,"max":5.0}`
  })
}
