// The list of moves, and the places that it reserves.
import tasks
import server/scenarios { kill, start, wait }
import ../samples { between, cold, stage, warm }
import ./bank {
  add_tray, add_tray_in, botanist, expected_in, go_on, listed, nothing_to_do, put_in, replan,
  report, run_for, send_fault, set_service, start_cabinet, start_chilling, status_of, take_out,
  technician, with_server,
}
import ./rounds { Rounds }

with scenarios

// ## Finding a refuge

test "a failed cabinet's tray is sent to a refuge, which gets ready for it" {
  with_server(() => {
    (a, b) = (start_cabinet("A", 2), start_cabinet("B", 1))
    for label in ["t1", "t2"] { add_tray_in("A", label, [stage(9, cold)]) }
    run_for(30m, [(a, 5), (b, 20)])
    expect replan().body.trim() == nothing_to_do

    _ = send_fault(a, `{"description":"compressor"}`)
    plan = replan()
    expect plan.json_at("moves")
      == `[{"tray":"t1","from":"A","to":"B","reason":"cabinet_not_working"}]`
    expect plan.json_at("stranded")
      == `[{"tray":"t2","from":"A","to":null,"reason":"cabinet_not_working"}]`
    expect report(b, 20).json_at("program.day_celsius") == "5.0"

    expect put_in("t1", "B").status() == 204
    expect replan().json_at("moves") == "[]"
    run_for(20m, [(b, 5)])
    expect botanist().get("/trays/t1").int_at("earned_seconds") / 60 == 50
  })
}

test "a cabinet that has been away from its program for an hour takes no tray, until it's back" {
  with_server(() => {
    (a, b) = (start_chilling(), start_cabinet("B", 10))
    add_tray_in("B", "d", [stage(1000, between(4, 6))])
    wait(10m)
    run_for(50m, [(a, 60), (b, 5)])
    set_service("B", false)
    d_to_a = `[{"tray":"d","from":"B","to":"A","reason":"cabinet_not_working"}]`
    expect replan().json_at("moves") == d_to_a

    go_on(a, 60, 1)
    refusal = put_in("d", "A")
    expect refusal.status() == 409 and refusal.text_at("error") == "cabinet_off_program"
    plan = replan()
    expect plan.json_at("moves") == "[]" and plan.json_at("stranded") == "[]"
    expect plan.json_at("delayed") == d_to_a
    expect status_of("A") == "working"
    expect expected_in("A") == `["d"]`

    go_on(a, 5, 1)
    expect replan().json_at("moves") == d_to_a
    expect put_in("d", "A").status() == 204
  })
}

// ## Reserved places

test "a reserved place can't be taken or spoiled by another tray, even after a crash" {
  with_server(() => {
    _ = start_cabinet("A", 2)
    add_tray("t1", [stage(1, cold)])
    expect replan().text_at("moves.0.to") == "A"
    kill()
    start([])

    add_tray("warm", [stage(1, warm)])
    expect put_in("warm", "A").text_at("error") == "no_shared_program"
    add_tray_in("A", "t2", [stage(1, cold)])
    add_tray("t3", [stage(1, cold)])
    expect put_in("t3", "A").text_at("error") == "cabinet_full"
    expect put_in("t1", "A").status() == 204
  })
}

test "a reservation ends with its tray, its cabinet, or the need for it" {
  with_server(() => {
    _ = start_cabinet("A", 2)
    for label in ["t1", "t2"] { add_tray(label, [stage(1, cold)]) }
    _ = replan()
    expect botanist().delete("/trays/t1").status() == 204
    expect expected_in("A") == `["t2"]`
    expect technician().delete("/cabinets/A").status() == 204

    _ = start_cabinet("A", 2)
    expect expected_in("A") == "[]"
    _ = start_cabinet("B", 2)
    expect put_in("t2", "B").status() == 204
    set_service("B", false)
    expect replan().text_at("moves.0.to") == "A"
    set_service("B", true)
    expect replan().body.trim() == nothing_to_do
    expect expected_in("A") == "[]"
  })
}

test "a repeated idempotency key doesn't bring back an old list" {
  with_server(() => {
    _ = start_cabinet("A", 10)
    repeater = technician().with_header("idempotency-key", "1")
    expect repeater.post("/plan", "").body.trim() == nothing_to_do
    add_tray("c", [stage(1000, between(4, 6))])
    expect repeater.post("/plan", "").json_at("moves")
      == `[{"tray":"c","from":null,"to":"A","reason":"on_bench"}]`
  })
}

test "a plan and a technician can't both have the last place" {
  with_server(() => {
    _ = start_cabinet("A", 1)
    for label in ["t1", "t2"] { add_tray(label, [stage(1, cold)]) }
    replies = simulate(only: [], () => tasks.map_index(2, i => if i == 0 {
      replan()
    } else {
      put_in("t2", "A")
    }))

    expect (replies[0].int_at("moves.size"), replies[1].status()) is (1, 409) | (0, 204)
  })
}

// ## Stages that diverge

test "two cabinets whose stages have diverged trade trays, and each gets a program again" {
  with_server(() => {
    (a, b) = (start_cabinet("A", 3), start_cabinet("B", 3))
    for name in ["A", "B"] {
      add_tray_in(name, "quick-{name}", [stage(1, cold), stage(9, warm)])
      add_tray_in(name, "slow-{name}", [stage(9, cold)])
    }

    run_for(1h, [(a, 5), (b, 5)])
    for (label, name) in [("slow-A", "B"), ("quick-B", "A")] {
      plan = replan()
      expect plan.int_at("moves.size") == 1
        and plan.text_at("moves.0.reason") == "no_shared_program"
      expect plan.text_at("moves.0.tray") == label and plan.text_at("moves.0.to") == name
      expect put_in(label, name).status() == 204
    }

    expect replan().body.trim() == nothing_to_do
    expect report(a, 5).json_at("program.day_celsius") == "22.0"
    expect report(b, 5).json_at("program.day_celsius") == "5.0"
  })
}

test "a tray isn't sent to a cabinet that an earlier list is changing over" {
  with_server(() => {
    (a, c) = (start_cabinet("A", 3), start_cabinet("C", 2))
    add_tray_in("A", "quick", [stage(1, cold), stage(100, between(18, 22))])
    for (name, label) in [("A", "slow"), ("C", "c1")] {
      add_tray_in(name, label, [stage(100, cold)])
    }

    run_for(1h, [(a, 5), (c, 5)])
    slow_to_c = `[{"tray":"slow","from":"A","to":"C","reason":"no_shared_program"}]`
    expect replan().json_at("moves") == slow_to_c

    add_tray("new", [stage(100, cold)])
    plan = replan()
    expect plan.json_at("moves") == slow_to_c
    expect plan.json_at("stranded") == `[{"tray":"new","from":null,"to":null,"reason":"on_bench"}]`
    expect put_in("slow", "C").status() == 204
    expect report(a, 5).json_at("program.day_celsius") == "20.0"
  })
}

test "a listed move gives way to a failed cabinet's tray" {
  with_server(() => {
    (a, b, d) = (start_cabinet("A", 2), start_cabinet("B", 1), start_cabinet("D", 1))
    add_tray_in("A", "slow", [stage(1000, cold)])
    add_tray_in("A", "quick", [stage(1, cold), stage(1000, between(18, 22))])
    add_tray_in("D", "d", [stage(1000, cold)])
    run_for(1h, [(a, 5), (b, 20), (d, 5)])
    expect replan().json_at("moves")
      == `[{"tray":"quick","from":"A","to":"B","reason":"no_shared_program"}]`

    expect send_fault(d, `{"description":"compressor"}`).status() == 204
    plan = replan()
    expect plan.json_at("moves")
      == `[{"tray":"d","from":"D","to":"B","reason":"cabinet_not_working"}]`
    expect plan.json_at("stranded")
      == `[{"tray":"quick","from":"A","to":null,"reason":"no_shared_program"}]`
    refusal = put_in("quick", "B")
    expect refusal.status() == 409 and refusal.text_at("error") == "cabinet_full"
    expect put_in("d", "B").status() == 204
  })
}

test "a cabinet that's heard from again isn't emptied because its stages have diverged" {
  with_server(() => {
    (a, b, c) = (start_cabinet("A", 3), start_cabinet("B", 3), start_cabinet("C", 3))
    for label in ["slow1", "slow2"] { add_tray_in("A", label, [stage(99, cold)]) }
    add_tray_in("A", "quick", [stage(1, cold), stage(99, warm)])
    run_for(1h, [(a, 5), (b, 20), (c, 20)])
    quick_to_b = `[{"tray":"quick","from":"A","to":"B","reason":"no_shared_program"}]`
    expect replan().json_at("moves") == quick_to_b

    run_for(40m, [(b, 20), (c, 20)])
    expect replan().int_at("moves.size") == 3
    _ = report(a, 5)
    expect replan().json_at("moves") == quick_to_b
    expect expected_in("C") == "[]"
  })
}

test "a move is dropped when the tray that was in the way has finished" {
  with_server(() => {
    (a, b) = (start_cabinet("A", 2), start_cabinet("B", 2))
    add_tray_in("A", "slow", [stage(2, cold)])
    add_tray_in("A", "quick", [stage(1, cold), stage(99, warm)])
    run_for(1h, [(a, 5), (b, 20)])
    expect replan().text_at("moves.0.tray") == "quick"

    run_for(1h, [(a, 5), (b, 20)])
    plan = replan()
    expect plan.json_at("moves") == "[]" and plan.text_at("take_out.0.tray") == "slow"
  })
}

test "a tray isn't moved for the sake of one that has to leave anyway" {
  with_server(() => {
    (a, b) = (start_cabinet("A", 2), start_cabinet("B", 2))
    add_tray_in("A", "narrow", [stage(99, between(4, 6))])
    add_tray_in("A", "quick", [stage(1, cold), stage(99, warm)])
    run_for(130m, [(a, 6.5), (b, 20)])
    plan = replan()
    expect plan.int_at("moves.size") == 1 and plan.text_at("moves.0.tray") == "narrow"
    expect plan.json_at("stranded") == "[]"
  })
}

// ## Trays that have stalled

test "a tray whose narrow range is missed for two hours moves, and the others stay" {
  with_server(() => {
    (a, b) = (start_cabinet("A", 2), start_cabinet("B", 2))
    add_tray_in("A", "narrow", [stage(9, between(4, 6))])
    add_tray_in("A", "wide", [stage(9, cold)])
    run_for(110m, [(a, 6.5), (b, 20)])
    expect replan().body.trim() == nothing_to_do

    run_for(20m, [(a, 6.5), (b, 20)])
    expect status_of("A") == "working"
    expect replan().json_at("moves")
      == `[{"tray":"narrow","from":"A","to":"B","reason":"needs_not_met"}]`
    expect put_in("narrow", "B").status() == 204
    expect replan().body.trim() == nothing_to_do
  })
}

test "putting a tray where it already is doesn't restart the two hours toward a stall" {
  with_server(() => {
    var cabinets = Rounds(["A"])
    cabinets.stick("A", 6.5)
    add_tray_in("A", "c", [stage(1000, between(4, 6))])
    cabinets.run_until(10h + 5m)
    expect put_in("c", "A").status() == 204
    cabinets.run_until(11h + 5m)
    expect replan().body.trim() == nothing_to_do
    cabinets.run_until(11h + 15m)
    expect listed() == `stranded [{"tray":"c","from":"A","to":null,"reason":"needs_not_met"}]`
  })
}

test "a tray is listed if its cabinet reports every 20 minutes" {
  with_server(() => {
    a = start_cabinet("A", 1)
    add_tray_in("A", "c", [stage(9, cold)])
    for _ in 0..8 {
      wait(20m)
      _ = report(a, 5)
    }

    expect replan().json_at("stranded")
      == `[{"tray":"c","from":"A","to":null,"reason":"needs_not_met"}]`
  })
}

test "a tray isn't sent back to a cabinet that missed its needs, while another is free" {
  with_server(() => {
    (a, b, c) = (start_cabinet("A", 2), start_cabinet("B", 2), start_cabinet("C", 2))
    for name in ["A", "B"] { add_tray_in(name, "wide-{name}", [stage(99, cold)]) }
    add_tray_in("A", "narrow", [stage(9, between(4, 6))])
    for refuge in ["B", "C"] {
      run_for(130m, [(a, 6.5), (b, 6.5), (c, 20)])
      expect replan().text_at("moves.0.to") == refuge
      expect put_in("narrow", refuge).status() == 204
      kill()
      start([])
    }
  })
}

test "a tray that has waited for its program isn't moved while the cabinet gets there" {
  with_server(() => {
    a = start_cabinet("A", 2)
    add_tray_in("A", "quick", [stage(1, cold), stage(1, warm)])
    add_tray_in("A", "slow", [stage(9, cold)])
    run_for(4h, [(a, 5)])
    expect take_out("slow").status() == 204
    expect botanist().delete("/trays/slow").status() == 204
    run_for(1h, [(a, 10)])
    expect replan().body.trim() == nothing_to_do
  })
}
