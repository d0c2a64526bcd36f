// Each of these runs many times, with a different fault: a crash, a power loss, a full disk or a
// failed sync, at each write and sync in turn.
import tasks
import time
import server/scenarios { wait }
import ../samples { cold, stage, warm }
import ./bank {
  add_tray_in, botanist, put_in, record_of, replan, report, run_for, send_fault, set_hours,
  set_service, start_cabinet, status_of, take_out, technician, with_server,
}

with scenarios

fn last_report_time() -> Moment {
  time.parse(botanist().get("/cabinets/A").text_at("last_report.at")) else panic("that's a time")
}

// The date may jump too, so the time that's due is worked out from when the server says that each
// report arrived.
test "whatever fails, a report that's sent again earns its time once" {
  with_server(() => {
    a = start_cabinet("A", 2)
    for label in ["t1", "t2"] { add_tray_in("A", label, [stage(9, cold)]) }
    _ = report(a, 5)
    first = last_report_time()
    wait(10m)

    reply = simulate(() => report(a, 5))
    second = last_report_time()
    if reply.end is :status(200) { expect second != first }
    expect report(a, 5).status() == 200
    third = last_report_time()

    var due = 0s
    for gap in [second - first, third - second] {
      if 0s < gap <= 15m { due += gap }
    }

    for label in ["t1", "t2"] {
      expect botanist().get("/trays/{label}").int_at("earned_seconds") == due.seconds()
    }
  })
}

test "whatever fails, a tray that's being moved is in one cabinet, and a retry finishes the move" {
  with_server(() => {
    (_, b) = (start_cabinet("A", 1), start_cabinet("B", 1))
    add_tray_in("A", "t1", [stage(9, cold)])
    set_service("A", false)
    expect replan().text_at("moves.0.to") == "B"

    reply = simulate(() => put_in("t1", "B"))
    shown = botanist().get("/cabinets")
    counts = (
      shown.int_at("cabinets.0.trays.size"),
      shown.int_at("cabinets.1.trays.size"),
      shown.int_at("cabinets.1.expected_trays.size"),
    )

    expect counts == (0, 1, 0) or (counts == (1, 0, 1) and reply.end is not :status(204))
    _ = report(b, 20)
    expect put_in("t1", "B").status() == 204
  })
}

test "whatever fails, a report and two moves at once leave a record that agrees with its tray" {
  set_time_limit(120s)
  with_server(() => {
    (a, _) = (start_cabinet("A", 1), start_cabinet("B", 1))
    add_tray_in("A", "t", [stage(9, cold)])
    run_for(10m, [(a, 5)])
    wait(10m)
    _ = simulate(() => tasks.map_index(3, i => match i {
      0 => report(a, 5)
      1 => put_in("t", "B")
      else => take_out("t")
    }))

    (tray, record) = (botanist().get("/trays/t"), record_of("t"))
    last = record.int_at("spells.size") - 1
    for i in 0..last {
      expect record.json_at("spells.{i}.until") == record.json_at("spells.{i + 1}.from")
    }

    expect record.json_at("spells.{last}.until") == "null"
    expect record.json_at("spells.{last}.cabinet") == tray.json_at("cabinet")
    expect record.int_at("spells.0.earned_seconds") == tray.int_at("earned_seconds")
    expect record.json_at("is_partial") == "false"
  })
}

test "whatever fails, a stage that's made longer as a report ends it does one or the other" {
  set_time_limit(120s)
  with_server(() => {
    a = start_cabinet("A", 1)
    add_tray_in("A", "t", [stage(1, cold), stage(1, warm)])
    run_for(50m, [(a, 5)])
    wait(10m)
    replies = simulate(() => tasks.map_index(2, i => if i == 0 {
      set_hours("t", 0, 2)
    } else {
      report(a, 5)
    }))

    (tray, record) = (botanist().get("/trays/t"), record_of("t"))
    (number, hours) = (tray.int_at("stage"), tray.int_at("stages.0.hours"))
    expect (number, hours) is (0, 1) | (0, 2) | (1, 1)
    if replies[0].end is :status(200) { expect hours == 2 }
    if replies[0].end is :status(409) { expect number == 1 }
    expect record.int_at("spells.size") == number + 1 and record.json_at("is_partial") == "false"
    expect record.int_at("spells.0.earned_seconds") == number * 3600 + tray.int_at("earned_seconds")
  })
}

test "whatever fails, a fault that's answered isn't undone by a report or a withdrawal beside it" {
  set_time_limit(120s)
  with_server(() => {
    a = start_cabinet("A", 1)
    replies = simulate(() => tasks.map_index(3, i => match i {
      0 => send_fault(a, "")
      1 => report(a, 20)
      else => technician().put("/cabinets/A/service", `{"in_service":false}`)
    }))

    if replies[0].end is :status(204) { expect status_of("A") == "failed" }
  })
}
