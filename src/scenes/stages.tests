// How trays get through their stages. A scene starts at 09:00 UTC, and src/earning.tests has the
// cases that take days.
import server/scenarios { kill, start, wait }
import ../climate { Range, Ranges }
import ../samples { alternating, between, cold, stage, warm }
import ./bank {
  add_tray, add_tray_in, botanist, put_in, report, run_for, start_cabinet, take_out, tray_body,
  with_server,
}
import ./rounds { Rounds }

with scenarios

// ## Earning time

test "a tray is chilled, and then warmed, and then it's finished" {
  with_server(() => {
    a = start_cabinet("A", 1)
    add_tray_in("A", "t1", [stage(2, cold), stage(1, warm)])
    run_for(30m, [(a, 12)])
    expect botanist().get("/trays/t1").int_at("earned_seconds") == 0

    run_for(110m, [(a, 5)])
    expect botanist().get("/trays/t1").int_at("earned_seconds") / 60 == 110

    // The report that ends a stage is answered with the next stage's program.
    wait(10m)
    expect report(a, 5).json_at("program.day_celsius") == "22.0"
    run_for(1h, [(a, 22)])
    expect botanist().get("/trays/t1").json_at("is_finished") == "true"

    expect take_out("t1").status() == 204
    expect put_in("t1", "A").text_at("error") == "tray_finished"
  })
}

test "a tray earns nothing on the bench or on its way, however good the reports on either side" {
  with_server(() => {
    (a, b) = (start_cabinet("A", 1), start_cabinet("B", 1))
    add_tray_in("A", "t1", [stage(9, cold)])
    run_for(10m, [(a, 5), (b, 5)])

    expect take_out("t1").status() == 204
    wait(5m)
    expect put_in("t1", "A").status() == 204
    run_for(10m, [(a, 5), (b, 5)])
    expect botanist().get("/trays/t1").int_at("earned_seconds") / 60 == 20

    expect put_in("t1", "B").status() == 204
    wait(5m)
    run_for(10m, [(a, 5), (b, 5)])
    expect botanist().get("/trays/t1").int_at("earned_seconds") / 60 == 30
  })
}

test "when stages diverge, the cabinet is sent no program and keeps its old one" {
  with_server(() => {
    a = start_cabinet("A", 2)
    add_tray_in("A", "quick", [stage(1, cold), stage(1, warm)])
    add_tray_in("A", "slow", [stage(9, cold)])
    run_for(90m, [(a, 5)])
    expect report(a, 5).json_at("program") == "null"
    expect botanist().get("/cabinets/A").json_at("program.day_celsius") == "5.0"

    quick = botanist().get("/trays/quick")
    expect quick.int_at("stage") == 1 and quick.int_at("earned_seconds") == 0
    expect botanist().get("/trays/slow").int_at("earned_seconds") / 60 == 90
  })
}

// ## Days and nights

test "a tray whose day was missed doesn't earn its night, even after a crash" {
  with_server(() => {
    a = start_cabinet("A", 1)
    add_tray_in("A", "t", [stage(1000, alternating)])
    run_for(130m, [(a, 5)])
    kill()
    start([])
    wait(3h)
    run_for(10m, [(a, 5)])
    expect botanist().get("/trays/t").int_at("earned_seconds") == 0
  })
}

test "putting a tray where it already is doesn't restart the two hours toward a hold" {
  (last_miss, night_seconds) = each((11h, 600), (11h + 10m, 0))
  with_server(() => {
    var cabinets = Rounds(["A"])
    cabinets.stick("A", 5)
    add_tray_in("A", "t", [stage(1000, alternating)])
    cabinets.run_until(10h + 5m)
    expect put_in("t", "A").status() == 204
    cabinets.run_until(last_miss + 5m)

    wait(18h - (last_miss + 5m))
    run_for(10m, [(cabinets.client("A"), 5)])
    expect botanist().get("/trays/t").int_at("earned_seconds") == night_seconds
  })
}

test "a stage whose days differ from its nights has to say how long a day is" {
  with_server(() => {
    left_out = tray_body("t", [stage(1, cold), stage(1, alternating)])
      .replace(`,"day_hours":{"min":8.0,"max":12.0}`, "")
    lit = Ranges { ..between(18, 22), light_percent: Range { min: 40, max: 100 } }
    for body in [left_out, tray_body("t", [stage(1, cold), stage(1, lit)])] {
      refusal = botanist().post("/trays", body)
      expect refusal.status() == 400 and refusal.text_at("field") == "stages[1].needs.day_hours"
      expect refusal.text_at("message").contains("day_hours")
      expect botanist().get("/trays/t").status() == 404
    }

    add_tray("t1", [stage(1, cold), stage(1, alternating)])
    add_tray("t2", [stage(1, Ranges { ..lit, day_hours: alternating.day_hours })])
    only_cold = tray_body("t3", [stage(1, cold)]).replace(`,"day_hours":{"min":0.0,"max":24.0}`, "")
    expect not only_cold.contains("day_hours")
    expect botanist().post("/trays", only_cold).status() == 201
  })
}
