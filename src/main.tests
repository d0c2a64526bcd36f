// These tests run the real server on a simulated network, disk and clock.
import json
import random
import tasks
import time
import server/access_test { Customer }
import server/request_search
import server/scenarios { TestClient, anonymous, kill, power_loss, start, wait }
import server/two_worlds
import ./bank {
  add_cabinet, add_tray, add_tray_in, put_in, run_for, replan, set_hours, set_service, status_of,
  start_cabinet, bearer, botanist, cabinet_body, report, report_raw, technician, tray_body,
  expected_in, go_on, nothing_to_do, record_of, send_fault, send_raw_fault, start_chilling,
  take_out, with_server, listed,
}
import ./climate { Level, Range, Ranges }
import ./model
import ./rounds { Rounds }
import ./samples { alternating, between, cold, stage, warm }

with scenarios

// ## Cabinets

test "a technician adds a cabinet, and its name stays taken after a crash" {
  with_server(() => {
    body = cabinet_body("A", 4)
    expect anonymous().post("/cabinets", body).status() == 401
    expect botanist().post("/cabinets", body).status() == 403
    expect technician().post("/cabinets", body).status() == 201
    kill()
    start([])
    expect technician().post("/cabinets", body).text_at("error") == "name_taken"
  })
}

test "a cabinet needs a place, and a name that can go in a path" {
  with_server(() => {
    for body in [cabinet_body("A", 0), cabinet_body("", 1), cabinet_body("a/b", 1)] {
      expect technician().post("/cabinets", body).status() == 400
    }
  })
}

test "a range can't be upside down, or have more hours than a day" {
  with_server(() => {
    for mistake in [`"max":-1.0`, `"max":24.1`] {
      body = cabinet_body("A", 4).replace(`"max":24.0`, mistake)
      expect technician().post("/cabinets", body).status() == 400
    }
  })
}

// ## Trays

test "a botanist gives a tray its stages, and can remove it" {
  with_server(() => {
    body = tray_body("t1", [stage(1344, cold), stage(672, warm)])
    expect technician().post("/trays", body).status() == 403
    expect botanist().post("/trays", body).status() == 201
    expect botanist().post("/trays", body).text_at("error") == "label_taken"

    shown = technician().get("/trays/t1")
    expect shown.int_at("stage") == 0 and shown.int_at("earned_seconds") == 0
    expect shown.int_at("stages.1.hours") == 672

    expect botanist().delete("/trays/t1").status() == 204
    expect botanist().get("/trays/t1").text_at("error") == "no_such_tray"
  })
}

test "a tray needs a stage, and a stage needs some time" {
  with_server(() => {
    expect botanist().post("/trays", tray_body("t1", [])).status() == 400
    no_time = tray_body("t1", [stage(1, cold)]).replace(`"hours":1`, `"hours":0`)
    expect botanist().post("/trays", no_time).status() == 400
  })
}

test "trays are listed a page at a time" {
  with_server(() => {
    for label in ["t3", "t1", "t2"] { add_tray(label, [stage(1, cold)]) }
    first = botanist().get("/trays?limit=2")
    expect first.int_at("trays.size") == 2 and first.text_at("trays.0.label") == "t1"
    second = botanist().get("/trays?limit=2&from={first.text_at("next")}")
    expect second.text_at("trays.0.label") == "t3" and second.json_at("next") == "null"
  })
}

// ## Reports

test "a cabinet reports its conditions and collects a program" {
  with_server(() => {
    a = add_cabinet("A", 4)
    expect botanist().get("/cabinets/A").json_at("program") == "null"
    expect report(a, 21.5).json_at("program.day_celsius") == "20.0"

    shown = botanist().get("/cabinets")
    expect shown.json_at("cabinets.0.last_report.reading.celsius") == "21.5"
    expect shown.json_at("cabinets.0.program.night_celsius") == "20.0"
  })
}

test "only a cabinet reports its own conditions, and that's all it may do" {
  with_server(() => {
    (a, b) = (add_cabinet("A", 4), add_cabinet("B", 4))
    body = json.encode(samples.reading(5))
    for other in [b, botanist(), technician()] {
      expect other.post("/cabinets/A/reports", body).status() == 403
    }

    expect a.get("/cabinets").status() == 403
    expect a.post("/cabinets/A/key", "").status() == 403
  })
}

test "a new key ends the old one" {
  with_server(() => {
    a = add_cabinet("A", 4)
    key = technician().post("/cabinets/A/key", "").text_at("key")
    expect report(a, 20).status() == 401
    expect report(bearer("A", key), 20).status() == 200
  })
}

test "a key is shown once, even if its request is repeated" {
  with_server(() => {
    _ = start_cabinet("A", 4)
    repeater = technician().with_header("idempotency-key", "same")
    key = repeater.post("/cabinets/A/key", "").text_at("key")
    again = repeater.post("/cabinets/A/key", "")
    expect again.status() == 409 and not again.contains(key)
    expect report(bearer("A", key), 20).status() == 200
  })
}

test "nothing that others are sent depends on a cabinet's key" {
  two_worlds.run(with_server, worlds => {
    (a, b) = (start_cabinet("A", 2), start_cabinet("B", 2))
    add_tray_in("A", "t1", [stage(9, cold)])
    _ = worlds.secretly(
      owner: a,
      outsiders: [technician(), botanist(), b, anonymous()],
      () => technician().post("/cabinets/A/key", ""),
    )
  })
}

// ## Placing trays

test "a cabinet's program suits the trays that are in it now" {
  with_server(() => {
    a = start_cabinet("A", 4)
    add_tray_in("A", "t1", [stage(1, between(15, 25))])
    add_tray_in("A", "t2", [stage(1, between(20, 30))])
    expect report(a, 20).json_at("program.day_celsius") == "22.5"

    expect take_out("t1").status() == 204
    expect report(a, 20).json_at("program.day_celsius") == "25.0"
    expect botanist().get("/cabinets/A").json_at("trays") == `["t2"]`
  })
}

test "a repeated idempotency key doesn't bring back an old program" {
  with_server(() => {
    a = start_cabinet("A", 4).with_header("idempotency-key", "same")
    _ = report(a, 20)
    add_tray_in("A", "t1", [stage(1, cold)])
    expect report(a, 20).json_at("program.day_celsius") == "5.0"
  })
}

test "a tray can't go where there's no place or no program for it" {
  with_server(() => {
    _ = start_cabinet("A", 2)
    add_tray_in("A", "t1", [stage(1, cold)])
    add_tray("warm", [stage(1, warm)])
    expect put_in("warm", "A").text_at("error") == "no_shared_program"
    expect put_in("warm", "B").text_at("error") == "no_such_cabinet"

    add_tray_in("A", "t2", [stage(1, cold)])
    add_tray("t3", [stage(1, cold)])
    expect put_in("t3", "A").text_at("error") == "cabinet_full"
    expect put_in("t2", "A").status() == 204  // It's already there.
  })
}

test "a move is refused for its cabinet's worst trouble, unless the tray is already there" {
  with_server(() => {
    var cabinets = Rounds(["A"], places: 1)
    cabinets.stick("A", 20)
    add_tray_in("A", "c", [stage(1000, between(4, 6))])
    add_tray("w", [stage(1000, between(18, 22))])
    for (time, code) in [
      (10h + 5m, "cabinet_full"),
      (10h + 15m, "cabinet_off_program"),
      (11h + 15m, "cabinet_not_working"),
    ] {
      cabinets.run_until(time)
      refusal = put_in("w", "A")
      expect refusal.status() == 409 and refusal.text_at("error") == code
      expect put_in("c", "A").status() == 204
    }
  })
}

test "when two technicians want the last place, only one gets it" {
  with_server(() => {
    _ = start_cabinet("A", 1)
    for i in 0..2 { add_tray("t{i}", [stage(1, cold)]) }
    statuses = simulate(only: [], () => tasks.map_index(2, i => put_in("t{i}", "A").status()))
    expect statuses.sorted() == [204, 409]
  })
}

test "neither a tray nor its cabinet can be removed until the tray is taken out" {
  with_server(() => {
    a = start_cabinet("A", 1)
    add_tray_in("A", "t1", [stage(1, cold)])
    expect botanist().delete("/trays/t1").text_at("error") == "tray_in_cabinet"
    expect technician().delete("/cabinets/A").text_at("error") == "cabinet_not_empty"

    expect take_out("t1").status() == 204
    expect technician().delete("/cabinets/A").status() == 204
    expect report(a, 20).status() == 401
  })
}

// ## Earning time

test "a tray is chilled, and then warmed, and then it's finished" {
  with_server(() => {
    a = start_cabinet("A", 1)
    add_tray_in("A", "t1", [stage(2, cold), stage(1, warm)])
    run_for(30m, [(a, 12)])
    expect botanist().get("/trays/t1").int_at("earned_seconds") == 0

    run_for(110m, [(a, 5)])
    expect botanist().get("/trays/t1").int_at("earned_seconds") / 60 == 110

    // The report that ends a stage is answered with the next stage's program.
    wait(10m)
    expect report(a, 5).json_at("program.day_celsius") == "22.0"
    run_for(1h, [(a, 22)])
    expect botanist().get("/trays/t1").json_at("is_finished") == "true"

    expect take_out("t1").status() == 204
    expect put_in("t1", "A").text_at("error") == "tray_finished"
  })
}

test "a tray earns nothing on the bench or on its way, however good the reports on either side" {
  with_server(() => {
    (a, b) = (start_cabinet("A", 1), start_cabinet("B", 1))
    add_tray_in("A", "t1", [stage(9, cold)])
    run_for(10m, [(a, 5), (b, 5)])

    expect take_out("t1").status() == 204
    wait(5m)
    expect put_in("t1", "A").status() == 204
    run_for(10m, [(a, 5), (b, 5)])
    expect botanist().get("/trays/t1").int_at("earned_seconds") / 60 == 20

    expect put_in("t1", "B").status() == 204
    wait(5m)
    run_for(10m, [(a, 5), (b, 5)])
    expect botanist().get("/trays/t1").int_at("earned_seconds") / 60 == 30
  })
}

test "when stages diverge, the cabinet is sent no program and keeps its old one" {
  with_server(() => {
    a = start_cabinet("A", 2)
    add_tray_in("A", "quick", [stage(1, cold), stage(1, warm)])
    add_tray_in("A", "slow", [stage(9, cold)])
    run_for(90m, [(a, 5)])
    expect report(a, 5).json_at("program") == "null"
    expect botanist().get("/cabinets/A").json_at("program.day_celsius") == "5.0"

    quick = botanist().get("/trays/quick")
    expect quick.int_at("stage") == 1 and quick.int_at("earned_seconds") == 0
    expect botanist().get("/trays/slow").int_at("earned_seconds") / 60 == 90
  })
}

// ## Days and nights

// A scene starts at 09:00 UTC. earning.tests has the cases that take days.
test "a tray whose day was missed doesn't earn its night, even after a crash" {
  with_server(() => {
    a = start_cabinet("A", 1)
    add_tray_in("A", "t", [stage(1000, alternating)])
    run_for(130m, [(a, 5)])
    kill()
    start([])
    wait(3h)
    run_for(10m, [(a, 5)])
    expect botanist().get("/trays/t").int_at("earned_seconds") == 0
  })
}

test "putting a tray where it already is doesn't restart the two hours toward a hold" {
  (last_miss, night_seconds) = each((11h, 600), (11h + 10m, 0))
  with_server(() => {
    var cabinets = Rounds(["A"])
    cabinets.stick("A", 5)
    add_tray_in("A", "t", [stage(1000, alternating)])
    cabinets.run_until(10h + 5m)
    expect put_in("t", "A").status() == 204
    cabinets.run_until(last_miss + 5m)

    wait(18h - (last_miss + 5m))
    run_for(10m, [(cabinets.client("A"), 5)])
    expect botanist().get("/trays/t").int_at("earned_seconds") == night_seconds
  })
}

test "a stage whose days differ from its nights has to say how long a day is" {
  with_server(() => {
    left_out = tray_body("t", [stage(1, cold), stage(1, alternating)])
      .replace(`,"day_hours":{"min":8.0,"max":12.0}`, "")
    lit = Ranges { ..between(18, 22), light_percent: Range { min: 40, max: 100 } }
    for body in [left_out, tray_body("t", [stage(1, cold), stage(1, lit)])] {
      refusal = botanist().post("/trays", body)
      expect refusal.status() == 400 and refusal.text_at("field") == "stages[1].needs.day_hours"
      expect refusal.text_at("message").contains("day_hours")
      expect botanist().get("/trays/t").status() == 404
    }

    add_tray("t1", [stage(1, cold), stage(1, alternating)])
    add_tray("t2", [stage(1, Ranges { ..lit, day_hours: alternating.day_hours })])
    only_cold = tray_body("t3", [stage(1, cold)]).replace(`,"day_hours":{"min":0.0,"max":24.0}`, "")
    expect not only_cold.contains("day_hours")
    expect botanist().post("/trays", only_cold).status() == 201
  })
}

// ## Drift and failure

test "a cabinet that drifts takes no trays until a technician returns it to service" {
  with_server(() => {
    a = start_cabinet("A", 2)
    add_tray("t1", [stage(1, warm)])
    run_for(2h, [(a, 30)])
    expect status_of("A") == "drifted"
    expect put_in("t1", "A").text_at("error") == "cabinet_not_working"

    set_service("A", true)
    expect put_in("t1", "A").status() == 204
  })
}

test "a cabinet can fall silent, report a fault, or be withdrawn" {
  with_server(() => {
    a = start_cabinet("A", 2)
    wait(31m)
    expect status_of("A") == "silent"
    _ = report(a, 20)
    expect status_of("A") == "working"

    set_service("A", false)
    expect status_of("A") == "withdrawn"

    expect send_fault(a, `{"description":"compressor"}`).status() == 204
    _ = report(a, 20)
    expect status_of("A") == "failed"
    expect botanist().get("/cabinets/A").text_at("fault") == "compressor"
  })
}

test "a cabinet that recovers now and then still drifts, even across a crash" {
  with_server(() => {
    a = start_chilling()
    for round in 0..3 {
      go_on(a, 40, 6)
      if round == 1 {
        kill()
        start([])
      }

      go_on(a, 40, 3)
      go_on(a, 5, 2)
    }

    go_on(a, 40, 2)
    expect status_of("A") == "working" and replan().body.trim() == nothing_to_do
    go_on(a, 40, 1)
    expect status_of("A") == "drifted"
    expect replan().json_at("stranded")
      == `[{"tray":"c","from":"A","to":null,"reason":"cabinet_not_working"}]`

    set_service("A", true)
    go_on(a, 40, 5)
    expect status_of("A") == "working"
  })
}

// ## Bad news

fn shown_reading() -> Text { botanist().get("/cabinets/A").json_at("last_report.reading") }

test "a reading that's too exact or off the scale is rounded, and counts like any other" {
  with_server(() => {
    a = start_cabinet("A", 1)
    add_tray_in("A", "c", [stage(1000, cold)])
    for (sent, shown) in [
      ("5", "5.0"),
      ("35.25", "35.3"),
      ("5", "5.0"),
      ("120", "100.0"),
      ("5", "5.0"),
    ] {
      expect report_raw(a, sent).status() == 200
      expect botanist().get("/cabinets/A").json_at("last_report.reading.celsius") == shown
      wait(5m)
    }

    expect botanist().get("/trays/c").int_at("earned_seconds") == 0
    expect report_raw(a, "4.800000190734863", "100.3", "-0.2").status() == 200
    expect shown_reading() == `{"celsius":4.8,"humidity_percent":100.0,"light_percent":0.0}`
    expect botanist().get("/trays/c").int_at("earned_seconds") == 300
  })
}

// Writes a number of millionths with its point in a drawn place, and an exponent to make up for
// that.
fn any_spelling(millionths: Int, edit rng: random.Rng) -> Text {
  sign = if millionths < 0 { "-" } else { "" }
  places = if rng.chance(0.5) { 6 } else { rng.between(1, 12) }
  (size, unit) = (millionths.abs(), 10.pow(places))
  exponent = if places == 6 { "" } else { "{["e", "E"][rng.below(2)]}{places - 6}" }
  "{sign}{size / unit}.{(size % unit).zero_pad(places)}{exponent}"
}

test "any three numbers are a reading, and each is shown as the nearest on its scale" (seed: u64) {
  var rng = random.new(seed)
  with_server(() => {
    a = start_cabinet("A", 1)
    for _ in 0..10 {
      // Most are on a tenth or halfway between two, or just beside one of those.
      values = List.filled_by(3, _ => {
        rng.between(-2400, 2400) * 50_000 + [-1, 0, 0, 1, rng.below(50_000)][rng.below(5)]
      })

      sent = values.map(value => any_spelling(value, edit rng))
      expect report_raw(a, sent[0], sent[1], sent[2]).status() == 200
      shown = json.parse(shown_reading())
      for at, (name, lowest) in [
        ("celsius", -1000),
        ("humidity_percent", 0),
        ("light_percent", 0),
      ] {
        nearest = List
          .filled_by(1001 - lowest, i => lowest + i)
          .min_by(tenths => ((tenths * 100_000 - values[at]).abs(), -tenths.abs()))
        expect shown.at(name).decode<Level>().units == nearest
      }
    }
  })
}

test "a number is rounded as it's written, however large, small or long it is" {
  with_server(() => {
    a = start_cabinet("A", 1)
    extremes: List<(Text, Text)> = [
      ("-0", "0.0"),
      ("-0.05", "-0.1"),
      ("0.14999999999999999", "0.1"),
      ("99.95", "100.0"),
      ("1e+1", "10.0"),
      ("1e999", "100.0"),
      ("-1e99999999999999999999", "-100.0"),
      ("1e9223372036854775807", "100.0"),
      ("0e99999999999999999999", "0.0"),
      ("9e-99999999999999999999", "0.0"),
      ("5e-00000000000000000000001", "0.5"),
      ("9".repeat(65_000), "100.0"),
      ("35.24{"9".repeat(65_000)}", "35.2"),
      ("0.{"0".repeat(65_000)}3525e65002", "35.3"),
    ]

    for (sent, shown) in extremes {
      expect report_raw(a, sent).status() == 200
      expect botanist().get("/cabinets/A").json_at("last_report.reading.celsius") == shown
    }
  })
}

test "a report that isn't three numbers is refused, and counts as no report" {
  with_server(() => {
    a = start_cabinet("A", 1)
    before = botanist().get("/cabinets/A").body
    for bad in ["null", `"5"`, `"NaN"`, "NaN", "true", "[5]", "05", ""] {
      for reply in [report_raw(a, bad), report_raw(a, "5", bad), report_raw(a, "5", "50", bad)] {
        expect reply.status() == 400
      }
    }

    expect a.post("/cabinets/A/reports", `{"celsius":5,"humidity_percent":50}`).status() == 400
    expect report_raw(a, "null").text_at("field") == "celsius"
    expect botanist().get("/cabinets/A").body == before
  })
}

test "a report with one more field counts like any other" {
  with_server(() => {
    a = start_chilling()
    wait(5m)
    body = `{"celsius": 40, "humidity_percent": 50, "light_percent": 0, "door": "open"}`
    reply = a.post("/cabinets/A/reports", body)
    expect reply.status() == 200 and reply.json_at("program.day_celsius") == "5.0"
    wait(5m)
    expect report(a, 5).status() == 200
    expect botanist().get("/trays/c").int_at("earned_seconds") == 600
    expect record_of("c").json_at("spells.0.readings.celsius") == `{"min":5.0,"max":40.0}`
    expect report_raw(a, "5", "null").status() == 400
  })
}

test "a report may have a comment and a trailing comma" {
  with_server(() => {
    a = start_cabinet("A", 10)
    body = `{"celsius": 5, /* probe 2 */ "humidity_percent": 50, "light_percent": 0,}`
    expect a.post("/cabinets/A/reports", body).status() == 200
    expect shown_reading() == `{"celsius":5.0,"humidity_percent":50.0,"light_percent":0.0}`
  })
}

test "a fault with a long description fails the cabinet" {
  with_server(() => {
    a = start_cabinet("A", 1)
    body = json.object().put("description", "x".repeat(200) + "y").finish()
    expect send_fault(a, body).status() == 204
    expect status_of("A") == "failed"
    expect botanist().get("/cabinets/A").text_at("fault") == "x".repeat(200)
  })
}

test "a fault of any length keeps its first 200 characters" {
  with_server(() => {
    a = start_cabinet("A", 1)
    for letter in ["x", "é", "🌱"] {
      for count in [0, 199, 200, 201, 65_500 / letter.size] {
        set_service("A", true)
        body = json.object().put("description", letter.repeat(count)).finish()
        expect send_fault(a, body).status() == 204 and status_of("A") == "failed"
        expect botanist().get("/cabinets/A").text_at("fault") == letter.repeat(min(count, 200))
      }
    }
  })
}

fn shown_fault() -> Text { botanist().get("/cabinets/A").text_at("fault") }

test "a cabinet's own fault fails it, whatever the body is" {
  with_server(() => {
    a = start_chilling()
    faults: List<(List<u8>, Text)> = [
      ([], ""),
      (concat([`{}`]), ""),
      (concat([`{"description": null}`]), ""),
      (concat(["compressor"]), ""),
      (concat([`{"description": "40 `, [0xB0], `C"}`]), "40 \u{FFFD}C"),
      (concat([`{"description": "compressor", "code": 17}`]), "compressor"),
    ]

    for (body, shown) in faults {
      expect send_raw_fault(anonymous(), body) == 401 and send_raw_fault(technician(), body) == 403
      expect status_of("A") == "working"
      expect send_raw_fault(a, body) == 204
      expect status_of("A") == "failed" and shown_fault() == shown
      set_service("A", true)
    }
  })
}

test "a fault ignores an idempotency key that was used before a repair, or by an old cabinet" {
  with_server(() => {
    a = start_chilling().with_header("idempotency-key", "1")
    for _ in 0..2 {
      set_service("A", true)
      expect send_raw_fault(a, `{"description":"compressor"}`) == 204 and status_of("A") == "failed"
    }

    expect take_out("c").status() == 204
    expect technician().delete("/cabinets/A").status() == 204
    new_a = start_cabinet("A", 10).with_header("idempotency-key", "1")
    expect send_raw_fault(new_a, `{"description":"door"}`) == 204 and status_of("A") == "failed"
    expect replan().json_at("stranded")
      == `[{"tray":"c","from":null,"to":null,"reason":"on_bench"}]`
  })
}

// Returns members to add to a JSON object, each with a comma before it. Their names may repeat.
fn any_other_fields(edit rng: random.Rng) -> List<u8> {
  values = [
    concat([`"open"`]),
    concat(["null"]),
    concat(["-1e999"]),
    concat(["NaN"]),
    concat([`"40 `, [0xB0], `C"`]),
    concat([`"\u0000\ud800"`]),
    concat([`{"celsius":5,"celsius":null,"description":"other"}`]),
    concat(["[".repeat(200), "]".repeat(200)]),
  ]

  var fields = List<u8>()
  for _ in 0..rng.below(4) {
    fields.extend([`,"door":`, `,"Celsius":`, `,"":`][rng.below(3)])
    fields.extend(values[rng.below(values.size)])
  }

  fields
}

test "a report is accepted just if its three values are numbers, whatever else it has" (seed: u64) {
  var rng = random.new(seed)
  with_server(() => {
    a = start_cabinet("A", 1)
    for count in 1..=8 {
      before = shown_reading()
      sound = `"celsius":` + "{count}.0" + `,"humidity_percent":50.0,"light_percent":0.0`
      values = match rng.below(8) {
        0 => sound.replace("50.0", ["null", "NaN", `"50"`][rng.below(3)])
        1 => sound.replace("light_percent", "light")
        2 => sound + `,"celsius":40`
        else => sound
      }

      (first, last) = (any_other_fields(edit rng), any_other_fields(edit rng))
      body = concat([`{"id":1`, first, ",", values, last, "\}"])
      status = a.call_with_bytes("POST", "/cabinets/A/reports", body).status()
      expect (status, shown_reading())
        == if values == sound { (200, "\{{sound}\}") } else { (400, before) }
    }
  })
}

test "any fault that a cabinet sends fails it, and keeps a description that can be read" (
  seed: u64,
) {
  var rng = random.new(seed)
  with_server(() => {
    a = start_cabinet("A", 1)
    for _ in 0..8 {
      var body = concat([`{"description":"fan"`, any_other_fields(edit rng), "\}"])
      is_damaged = rng.chance(0.5)
      if is_damaged {
        body[rng.below(body.size)] = u8(rng.below(256))
        if rng.chance(0.5) { body.truncate(rng.below(body.size)) }
      }

      sender = a.with_header("idempotency-key", ["1", "1", "2", "", "°"][rng.below(5)])
      expect send_raw_fault(sender, body) == 204 and status_of("A") == "failed"
      expect is_damaged or shown_fault() == "fan"
      set_service("A", true)
    }
  })
}

test "needs, limits and a botanist's descriptions are never rounded or shortened" {
  with_server(() => {
    for mistake in [`"max":40.25`, `"max":120`] {
      cabinet = cabinet_body("A", 1).replace(`"max":40.0`, mistake)
      expect technician().post("/cabinets", cabinet).status() == 400
      tray = tray_body("t", [stage(1, cold)]).replace(`"max":7.0`, mistake)
      expect botanist().post("/trays", tray).status() == 400
    }

    wordy = tray_body("t", [stage(1, cold)]).replace(`"stage"`, json.quote("x".repeat(201)))
    expect botanist().post("/trays", wordy).status() == 400
  })
}

// ## The list of moves

test "a failed cabinet's tray is sent to a refuge, which gets ready for it" {
  with_server(() => {
    (a, b) = (start_cabinet("A", 2), start_cabinet("B", 1))
    for label in ["t1", "t2"] { add_tray_in("A", label, [stage(9, cold)]) }
    run_for(30m, [(a, 5), (b, 20)])
    expect replan().body.trim() == nothing_to_do

    _ = send_fault(a, `{"description":"compressor"}`)
    plan = replan()
    expect plan.json_at("moves")
      == `[{"tray":"t1","from":"A","to":"B","reason":"cabinet_not_working"}]`
    expect plan.json_at("stranded")
      == `[{"tray":"t2","from":"A","to":null,"reason":"cabinet_not_working"}]`
    expect report(b, 20).json_at("program.day_celsius") == "5.0"

    expect put_in("t1", "B").status() == 204
    expect replan().json_at("moves") == "[]"
    run_for(20m, [(b, 5)])
    expect botanist().get("/trays/t1").int_at("earned_seconds") / 60 == 50
  })
}

test "a cabinet that has been away from its program for an hour takes no tray, until it's back" {
  with_server(() => {
    (a, b) = (start_chilling(), start_cabinet("B", 10))
    add_tray_in("B", "d", [stage(1000, between(4, 6))])
    wait(10m)
    run_for(50m, [(a, 60), (b, 5)])
    set_service("B", false)
    d_to_a = `[{"tray":"d","from":"B","to":"A","reason":"cabinet_not_working"}]`
    expect replan().json_at("moves") == d_to_a

    go_on(a, 60, 1)
    refusal = put_in("d", "A")
    expect refusal.status() == 409 and refusal.text_at("error") == "cabinet_off_program"
    plan = replan()
    expect plan.json_at("moves") == "[]" and plan.json_at("stranded") == "[]"
    expect plan.json_at("delayed") == d_to_a
    expect status_of("A") == "working"
    expect expected_in("A") == `["d"]`

    go_on(a, 5, 1)
    expect replan().json_at("moves") == d_to_a
    expect put_in("d", "A").status() == 204
  })
}

test "a reserved place can't be taken or spoiled by another tray, even after a crash" {
  with_server(() => {
    _ = start_cabinet("A", 2)
    add_tray("t1", [stage(1, cold)])
    expect replan().text_at("moves.0.to") == "A"
    kill()
    start([])

    add_tray("warm", [stage(1, warm)])
    expect put_in("warm", "A").text_at("error") == "no_shared_program"
    add_tray_in("A", "t2", [stage(1, cold)])
    add_tray("t3", [stage(1, cold)])
    expect put_in("t3", "A").text_at("error") == "cabinet_full"
    expect put_in("t1", "A").status() == 204
  })
}

test "a reservation ends with its tray, its cabinet, or the need for it" {
  with_server(() => {
    _ = start_cabinet("A", 2)
    for label in ["t1", "t2"] { add_tray(label, [stage(1, cold)]) }
    _ = replan()
    expect botanist().delete("/trays/t1").status() == 204
    expect expected_in("A") == `["t2"]`
    expect technician().delete("/cabinets/A").status() == 204

    _ = start_cabinet("A", 2)
    expect expected_in("A") == "[]"
    _ = start_cabinet("B", 2)
    expect put_in("t2", "B").status() == 204
    set_service("B", false)
    expect replan().text_at("moves.0.to") == "A"
    set_service("B", true)
    expect replan().body.trim() == nothing_to_do
    expect expected_in("A") == "[]"
  })
}

test "a repeated idempotency key doesn't bring back an old list" {
  with_server(() => {
    _ = start_cabinet("A", 10)
    repeater = technician().with_header("idempotency-key", "1")
    expect repeater.post("/plan", "").body.trim() == nothing_to_do
    add_tray("c", [stage(1000, between(4, 6))])
    expect repeater.post("/plan", "").json_at("moves")
      == `[{"tray":"c","from":null,"to":"A","reason":"on_bench"}]`
  })
}

test "a plan and a technician can't both have the last place" {
  with_server(() => {
    _ = start_cabinet("A", 1)
    for label in ["t1", "t2"] { add_tray(label, [stage(1, cold)]) }
    replies = simulate(only: [], () => tasks.map_index(2, i => if i == 0 {
      replan()
    } else {
      put_in("t2", "A")
    }))

    expect (replies[0].int_at("moves.size"), replies[1].status()) is (1, 409) | (0, 204)
  })
}

test "two cabinets whose stages have diverged trade trays, and each gets a program again" {
  with_server(() => {
    (a, b) = (start_cabinet("A", 3), start_cabinet("B", 3))
    for name in ["A", "B"] {
      add_tray_in(name, "quick-{name}", [stage(1, cold), stage(9, warm)])
      add_tray_in(name, "slow-{name}", [stage(9, cold)])
    }

    run_for(1h, [(a, 5), (b, 5)])
    for (label, name) in [("slow-A", "B"), ("quick-B", "A")] {
      plan = replan()
      expect plan.int_at("moves.size") == 1
        and plan.text_at("moves.0.reason") == "no_shared_program"
      expect plan.text_at("moves.0.tray") == label and plan.text_at("moves.0.to") == name
      expect put_in(label, name).status() == 204
    }

    expect replan().body.trim() == nothing_to_do
    expect report(a, 5).json_at("program.day_celsius") == "22.0"
    expect report(b, 5).json_at("program.day_celsius") == "5.0"
  })
}

test "a tray isn't sent to a cabinet that an earlier list is changing over" {
  with_server(() => {
    (a, c) = (start_cabinet("A", 3), start_cabinet("C", 2))
    add_tray_in("A", "quick", [stage(1, cold), stage(100, between(18, 22))])
    for (name, label) in [("A", "slow"), ("C", "c1")] {
      add_tray_in(name, label, [stage(100, cold)])
    }

    run_for(1h, [(a, 5), (c, 5)])
    slow_to_c = `[{"tray":"slow","from":"A","to":"C","reason":"no_shared_program"}]`
    expect replan().json_at("moves") == slow_to_c

    add_tray("new", [stage(100, cold)])
    plan = replan()
    expect plan.json_at("moves") == slow_to_c
    expect plan.json_at("stranded") == `[{"tray":"new","from":null,"to":null,"reason":"on_bench"}]`
    expect put_in("slow", "C").status() == 204
    expect report(a, 5).json_at("program.day_celsius") == "20.0"
  })
}

test "a listed move gives way to a failed cabinet's tray" {
  with_server(() => {
    (a, b, d) = (start_cabinet("A", 2), start_cabinet("B", 1), start_cabinet("D", 1))
    add_tray_in("A", "slow", [stage(1000, cold)])
    add_tray_in("A", "quick", [stage(1, cold), stage(1000, between(18, 22))])
    add_tray_in("D", "d", [stage(1000, cold)])
    run_for(1h, [(a, 5), (b, 20), (d, 5)])
    expect replan().json_at("moves")
      == `[{"tray":"quick","from":"A","to":"B","reason":"no_shared_program"}]`

    expect send_fault(d, `{"description":"compressor"}`).status() == 204
    plan = replan()
    expect plan.json_at("moves")
      == `[{"tray":"d","from":"D","to":"B","reason":"cabinet_not_working"}]`
    expect plan.json_at("stranded")
      == `[{"tray":"quick","from":"A","to":null,"reason":"no_shared_program"}]`
    refusal = put_in("quick", "B")
    expect refusal.status() == 409 and refusal.text_at("error") == "cabinet_full"
    expect put_in("d", "B").status() == 204
  })
}

test "a cabinet that's heard from again isn't emptied because its stages have diverged" {
  with_server(() => {
    (a, b, c) = (start_cabinet("A", 3), start_cabinet("B", 3), start_cabinet("C", 3))
    for label in ["slow1", "slow2"] { add_tray_in("A", label, [stage(99, cold)]) }
    add_tray_in("A", "quick", [stage(1, cold), stage(99, warm)])
    run_for(1h, [(a, 5), (b, 20), (c, 20)])
    quick_to_b = `[{"tray":"quick","from":"A","to":"B","reason":"no_shared_program"}]`
    expect replan().json_at("moves") == quick_to_b

    run_for(40m, [(b, 20), (c, 20)])
    expect replan().int_at("moves.size") == 3
    _ = report(a, 5)
    expect replan().json_at("moves") == quick_to_b
    expect expected_in("C") == "[]"
  })
}

test "a move is dropped when the tray that was in the way has finished" {
  with_server(() => {
    (a, b) = (start_cabinet("A", 2), start_cabinet("B", 2))
    add_tray_in("A", "slow", [stage(2, cold)])
    add_tray_in("A", "quick", [stage(1, cold), stage(99, warm)])
    run_for(1h, [(a, 5), (b, 20)])
    expect replan().text_at("moves.0.tray") == "quick"

    run_for(1h, [(a, 5), (b, 20)])
    plan = replan()
    expect plan.json_at("moves") == "[]" and plan.text_at("take_out.0.tray") == "slow"
  })
}

test "a tray isn't moved for the sake of one that has to leave anyway" {
  with_server(() => {
    (a, b) = (start_cabinet("A", 2), start_cabinet("B", 2))
    add_tray_in("A", "narrow", [stage(99, between(4, 6))])
    add_tray_in("A", "quick", [stage(1, cold), stage(99, warm)])
    run_for(130m, [(a, 6.5), (b, 20)])
    plan = replan()
    expect plan.int_at("moves.size") == 1 and plan.text_at("moves.0.tray") == "narrow"
    expect plan.json_at("stranded") == "[]"
  })
}

test "a tray whose narrow range is missed for two hours moves, and the others stay" {
  with_server(() => {
    (a, b) = (start_cabinet("A", 2), start_cabinet("B", 2))
    add_tray_in("A", "narrow", [stage(9, between(4, 6))])
    add_tray_in("A", "wide", [stage(9, cold)])
    run_for(110m, [(a, 6.5), (b, 20)])
    expect replan().body.trim() == nothing_to_do

    run_for(20m, [(a, 6.5), (b, 20)])
    expect status_of("A") == "working"
    expect replan().json_at("moves")
      == `[{"tray":"narrow","from":"A","to":"B","reason":"needs_not_met"}]`
    expect put_in("narrow", "B").status() == 204
    expect replan().body.trim() == nothing_to_do
  })
}

test "putting a tray where it already is doesn't restart the two hours toward a stall" {
  with_server(() => {
    var cabinets = Rounds(["A"])
    cabinets.stick("A", 6.5)
    add_tray_in("A", "c", [stage(1000, between(4, 6))])
    cabinets.run_until(10h + 5m)
    expect put_in("c", "A").status() == 204
    cabinets.run_until(11h + 5m)
    expect replan().body.trim() == nothing_to_do
    cabinets.run_until(11h + 15m)
    expect listed() == `stranded [{"tray":"c","from":"A","to":null,"reason":"needs_not_met"}]`
  })
}

test "a tray is listed if its cabinet reports every 20 minutes" {
  with_server(() => {
    a = start_cabinet("A", 1)
    add_tray_in("A", "c", [stage(9, cold)])
    for _ in 0..8 {
      wait(20m)
      _ = report(a, 5)
    }

    expect replan().json_at("stranded")
      == `[{"tray":"c","from":"A","to":null,"reason":"needs_not_met"}]`
  })
}

test "a tray isn't sent back to a cabinet that missed its needs, while another is free" {
  with_server(() => {
    (a, b, c) = (start_cabinet("A", 2), start_cabinet("B", 2), start_cabinet("C", 2))
    for name in ["A", "B"] { add_tray_in(name, "wide-{name}", [stage(99, cold)]) }
    add_tray_in("A", "narrow", [stage(9, between(4, 6))])
    for refuge in ["B", "C"] {
      run_for(130m, [(a, 6.5), (b, 6.5), (c, 20)])
      expect replan().text_at("moves.0.to") == refuge
      expect put_in("narrow", refuge).status() == 204
      kill()
      start([])
    }
  })
}

test "a tray that has waited for its program isn't moved while the cabinet gets there" {
  with_server(() => {
    a = start_cabinet("A", 2)
    add_tray_in("A", "quick", [stage(1, cold), stage(1, warm)])
    add_tray_in("A", "slow", [stage(9, cold)])
    run_for(4h, [(a, 5)])
    expect take_out("slow").status() == 204
    expect botanist().delete("/trays/slow").status() == 204
    run_for(1h, [(a, 10)])
    expect replan().body.trim() == nothing_to_do
  })
}

// ## Delayed moves

const c_to_b = `[{"tray":"c","from":"A","to":"B","reason":"cabinet_not_working"}]`

// At 08:55, the cold tray c is put in A, which fails and then stays at 5 °C.
fn start_rescue(names: [Str] = ["A", "B", "C"]) -> Rounds {
  var cabinets = Rounds(names)
  add_tray_in("A", "c", [stage(1000, between(4, 6))])
  expect send_fault(cabinets.client("A"), "").status() == 204
  cabinets.stick("A", 5)
  cabinets
}

test "a refuge that takes over an hour to cool keeps its tray, which then moves in" {
  with_server(() => {
    var cabinets = start_rescue()
    expect listed() == "moves {c_to_b}"
    expect cabinets.plans_until(10h + 5m) == ["moves {c_to_b}"]
    expect cabinets.plans_until(10h + 25m) == ["delayed {c_to_b}"]

    refusal = put_in("c", "B")
    expect refusal.status() == 409 and refusal.text_at("error") == "cabinet_off_program"
    expect expected_in("B") == `["c"]` and expected_in("C") == "[]"
    expect botanist().get("/cabinets/B").json_at("program.day_celsius") == "5.0"
    expect botanist().get("/cabinets/C").json_at("program.day_celsius") == "20.0"

    expect cabinets.plans_until(10h + 35m) == ["moves {c_to_b}"] and cabinets.celsius("B") == 6.5
    expect put_in("c", "B").status() == 204
  })
}

test "asking for the list all day spoils no refuge, even across a crash" {
  with_server(() => {
    var cabinets = start_rescue()
    expect listed() == "moves {c_to_b}"
    expect cabinets.plans_until(10h + 15m) == ["moves {c_to_b}", "delayed {c_to_b}"]
    wait(2m)
    kill()
    start([])
    expect listed() == "delayed {c_to_b}"
    expect cabinets.plans_until(10h + 25m) == ["delayed {c_to_b}"]
    expect cabinets.plans_until(24h + 9h + 5m) == ["moves {c_to_b}"]
    expect status_of("B") == "working" and status_of("C") == "working"
  })
}

// B never cools, so c is delayed at 10:15.
fn start_delay() -> Rounds {
  var cabinets = start_rescue()
  cabinets.stick("B", 20)
  expect listed() == "moves {c_to_b}"
  expect cabinets.plans_until(10h + 5m) == ["moves {c_to_b}"]
  expect cabinets.plans_until(10h + 15m) == ["delayed {c_to_b}"]
  cabinets
}

// The same, but A is withdrawn and says no more, and B is the only refuge.
fn start_delay_from_withdrawn() -> Rounds {
  var cabinets = Rounds(["A", "B"])
  add_tray_in("A", "c", [stage(1000, between(4, 6))])
  set_service("A", false)
  cabinets.silence("A")
  cabinets.stick("B", 20)
  expect listed() == "moves {c_to_b}"
  cabinets.run_until(10h + 15m)
  expect listed() == "delayed {c_to_b}"
  cabinets
}

test "a delayed tray is planned afresh once its refuge has drifted" {
  with_server(() => {
    var cabinets = start_delay()
    expect cabinets.plans_until(11h + 5m) == ["delayed {c_to_b}"]
    expect cabinets.plans_until(11h + 15m) == ["moves {c_to_b.replace("B", "C")}"]
    expect status_of("B") == "drifted" and expected_in("B") == "[]"
  })
}

test "a delayed tray loses its place once its refuge has fallen silent" {
  with_server(() => {
    var cabinets = start_delay_from_withdrawn()
    cabinets.silence("B")
    expect cabinets.plans_until(10h + 35m) == ["delayed {c_to_b}"]
    expect cabinets.plans_until(10h + 45m)
      == [`stranded [{"tray":"c","from":"A","to":null,"reason":"cabinet_not_working"}]`]
    expect status_of("B") == "silent" and expected_in("B") == "[]"
  })
}

test "a delayed tray keeps its place when it's taken out to the bench, and its hours are set" {
  with_server(() => {
    _ = start_delay_from_withdrawn()
    expect take_out("c").status() == 204
    expect set_hours("c", 0, 500).status() == 200
    expect listed() == `delayed [{"tray":"c","from":null,"to":"B","reason":"on_bench"}]`
    expect expected_in("B") == `["c"]`
  })
}

test "a new tray isn't delayed, and a technician can move a delayed one elsewhere" {
  with_server(() => {
    _ = start_delay()
    add_tray("e", [stage(1000, between(4, 6))])
    e_to_c = `[{"tray":"e","from":null,"to":"C","reason":"on_bench"}]`
    expect listed() == "moves {e_to_c} delayed {c_to_b}"
    expect put_in("c", "C").status() == 204 and expected_in("B") == "[]"
    expect listed() == "moves {e_to_c}"
  })
}

test "a delayed move is dropped once its tray's cabinet is back in service" {
  with_server(() => {
    _ = start_delay()
    set_service("A", true)
    expect replan().body.trim() == nothing_to_do and expected_in("B") == "[]"
  })
}

test "no place is reserved in a cabinet that's already an hour away" {
  with_server(() => {
    var cabinets = start_rescue(["A", "B"])
    cabinets.stick("B", 60)
    cabinets.run_until(10h + 5m)
    expect listed() == `stranded [{"tray":"c","from":"A","to":null,"reason":"cabinet_not_working"}]`
    expect expected_in("B") == "[]"
  })
}

test "a delayed tray's place isn't taken by a move, a plan and a good report that come at once" {
  with_server(() => {
    b = start_cabinet("B", 1)
    add_tray("c", [stage(1000, cold)])
    first = replan().json_at("moves")
    run_for(70m, [(b, 20)])
    add_tray("another", [stage(1000, cold)])
    expect replan().json_at("delayed") == first

    replies = simulate(only: [], () => tasks.map_index(3, i => match i {
      0 => put_in("another", "B")
      1 => replan()
      else => report(b, 5)
    }))

    expect replies[0].text_at("error") is "cabinet_off_program" | "cabinet_full"
    expect [replies[1].json_at("moves"), replies[1].json_at("delayed")].sorted() == ["[]", first]
    expect expected_in("B") == `["c"]` and put_in("c", "B").status() == 204
  })
}

test "a cabinet that's changing from day to night keeps the tray that it expects" {
  with_server(() => {
    var cabinets = Rounds(["B", "C"])
    needs = Ranges {
      day_celsius: Range { min: 23, max: 27 },
      night_celsius: Range { min: 8, max: 12 },
      day_hours: Range { min: 8, max: 12 },
    }

    add_tray_in("B", "w", [stage(1000, needs)])
    cabinets.run_until(15h + 5m)
    add_tray("x", [stage(1000, needs)])
    x_to_b = `[{"tray":"x","from":null,"to":"B","reason":"on_bench"}]`
    for (until, list, celsius) in [
      (16h + 5m, "moves", Level.units(235)),
      (16h + 55m, "moves", Level.units(160)),
      (17h + 5m, "delayed", Level.units(145)),
      (17h + 15m, "delayed", Level.units(130)),
      (17h + 25m, "moves", Level.units(115)),
    ] {
      expect cabinets.plans_until(until) == ["{list} {x_to_b}"]
      expect cabinets.celsius("B") == celsius and expected_in("C") == "[]"
    }
  })
}

// ## Records

// record.tests has the cases that need exact times.
test "staff read a tray's record, which survives a crash and goes with its tray" {
  with_server(() => {
    a = start_cabinet("A", 2)
    add_tray_in("A", "c2", [stage(1, cold)])
    add_tray("c", [stage(1, cold)])
    empty = record_of("c").body
    expect empty.trim() == `{"is_partial":false,"spells":[],"interruptions":[]}`
    expect technician().get("/trays/c/record").body == empty
    expect a.get("/trays/c/record").status() == 403

    expect put_in("c", "A").status() == 204
    run_for(30m, [(a, 5)])
    expect take_out("c").status() == 204
    expect record_of("c").json_at("spells.1.cabinet") == "null"
    expect record_of("c").json_at("spells.1.until") == "null"
    wait(2h)
    _ = report(a, 5)
    expect put_in("c", "A").status() == 204
    run_for(30m, [(a, 5)])
    (record, other) = (record_of("c"), record_of("c2"))
    expect record.int_at("spells.size") == 3 and record.int_at("spells.0.earned_seconds") == 1800
    expect record.int_at("interruptions.size") == 1
    expect record.json_at("spells.2.until")
      == botanist().get("/cabinets/A").json_at("last_report.at")

    power_loss()
    start([])
    for label in ["c", "c2"] { expect take_out(label).status() == 204 }

    expect technician().delete("/cabinets/A").status() == 204
    expect record_of("c").body == record.body

    expect botanist().delete("/trays/c").status() == 204
    expect record_of("c").status() == 404 and record_of("c2").body == other.body
    add_tray("c", [stage(1, cold)])
    expect record_of("c").body == empty
  })
}

test "a spell has the lowest and the highest of each reading" {
  with_server(() => {
    a = start_cabinet("A", 1)
    add_tray_in("A", "c", [stage(1000, cold)])
    expect record_of("c").json_at("spells.0.readings") == "null"
    for reply in [report_raw(a, "-2.04", "80", "3"), report_raw(a, "6", "40", "9")] {
      expect reply.status() == 200
    }

    expect report_raw(a, "5", "50", "1").status() == 200
    expect record_of("c").json_at("spells.0.readings")
      == `{"celsius":{"min":-2.0,"max":6.0},"humidity_percent":{"min":40.0,"max":80.0},`
        + `"light_percent":{"min":1.0,"max":9.0}}`
  })
}

test "a tray is shown with its count of interruptions" {
  with_server(() => {
    a = start_cabinet("A", 1)
    expect botanist().post("/trays", tray_body("c", [stage(9, cold)])).int_at("interruptions") == 0
    expect put_in("c", "A").status() == 204
    for count in 1..=2 {
      run_for(10m, [(a, 5)])
      wait(119m)
      expect botanist().get("/trays/c").int_at("interruptions") == count - 1
      wait(1m)
      expect botanist().get("/trays/c").int_at("interruptions") == count
      expect botanist().get("/trays").int_at("trays.0.interruptions") == count
    }

    from = botanist().get("/cabinets/A").json_at("last_report.at")
    expect record_of("c").json_at("interruptions.1")
      == "\{\"stage\":0,\"from\":{from},\"until\":null,\"readings\":null\}"
  })
}

// Returns the labels of the trays that these filters keep, from all of their pages.
fn found(filters: Str) -> List<Text> {
  var labels = List<Text>(), from = ""
  loop {
    page = technician().get("/trays?limit=1&from={from}&{filters}")
    if page.int_at("trays.size") > 0 { labels.push(page.text_at("trays.0.label")) }
    if page.json_at("next") == "null" { return labels }
    expect page.int_at("trays.size") == 1
    from = page.text_at("next")
  }
}

test "trays are found by their interruptions, and by where they've been" {
  with_server(() => {
    a = start_cabinet("A", 2)
    add_tray_in("A", "c", [stage(1000, cold)])
    add_tray("d", [stage(1000, cold)])
    add_tray_in("A", "e", [stage(1000, between(3, 4))])
    run_for(10m, [(a, 5)])
    expect found("interrupted=true").is_empty()
    wait(2h)
    expect found("interrupted=true") == ["c"] and found("interrupted=false") == ["d", "e"]

    b = start_cabinet("B", 2)
    for label in ["e", "c"] { expect put_in(label, "B").status() == 204 }
    expect technician().delete("/cabinets/A").status() == 204
    expect found("was_in=A") == ["c", "e"] and found("was_in=Z").is_empty()
    expect found("was_in=A&interrupted=false") == ["e"]

    // A moment can be sent back just as it's shown.
    shown = record_of("c").text_at("spells.0.until")
    moved = time.parse(shown) else panic("that's a time")
    expect found("was_in=A&since={shown}").has("c") and found("was_in=B&until={shown}").has("c")
    expect found("was_in=A&since={shown}&until={shown}").has("c")
    expect found("was_in=A&since={time.format(moved + 1us)}").is_empty()
    expect not found("was_in=B&until={time.format(moved - 1us)}").has("c")
    for (stranger, status) in [(b, 403), (anonymous(), 401)] {
      expect stranger.get("/trays?was_in=A&since={shown}&until={shown}").status() == status
    }

    expect take_out("c").status() == 204
    expect botanist().delete("/trays/c").status() == 204
    add_tray("c", [stage(1000, cold)])
    expect found("was_in=A") == ["e"] and found("interrupted=true").is_empty()
  })
}

test "a malformed filter, a time without a cabinet, or a backward period is refused" {
  with_server(() => {
    (early, late) = ("2027-03-01T09:00:00Z", "2027-03-01T09:00:01Z")
    for filters in [
      "interrupted=",
      "interrupted=maybe",
      "interrupted=1",
      "interrupted=on",
      "interrupted=TRUE",
      "was_in=",
      "was_in=a%2Fb",
      "was_in=A&since=",
      "was_in=A&since=2027-03-01",
      "was_in=A&until=noon",
      "since={early}",
      "until={early}&interrupted=true",
      "was_in=A&since={late}&until={early}",
    ] {
      expect botanist().get("/trays?{filters}").status() == 400
    }
  })
}

// ## Setting a stage's hours

// record.tests has the cases that need exact times.
test "a botanist sets a stage's hours, and is shown the tray" {
  with_server(() => {
    a = start_cabinet("A", 2)
    for label in ["t", "other"] { add_tray_in("A", label, [stage(1, cold), stage(1, warm)]) }
    run_for(30m, [(a, 5)])
    (before, other) = (botanist().get("/trays/t").body, botanist().get("/trays/other").body)
    reply = set_hours("t", 0, 2)
    expect reply.status() == 200 and reply.body == botanist().get("/trays/t").body
    expect reply.text_at("cabinet") == "A" and reply.int_at("earned_seconds") == 1800
    expect (reply.int_at("stages.0.hours"), reply.int_at("stages.1.hours")) == (2, 1)
    expect reply.body.replace(`"hours":2`, `"hours":1`) == before
    expect botanist().get("/trays/other").body == other
  })
}

test "new hours survive a crash, and a listed move keeps its place" {
  with_server(() => {
    _ = start_cabinet("A", 1)
    add_tray("c", [stage(1000, cold)])
    expect replan().text_at("moves.0.to") == "A"
    expect set_hours("c", 0, 500).status() == 200
    power_loss()
    start([])
    expect botanist().get("/trays/c").int_at("stages.0.hours") == 500
    expect record_of("c").body.trim() == `{"is_partial":false,"spells":[],"interruptions":[]}`
    expect expected_in("A") == `["c"]`
    expect put_in("c", "A").status() == 204
  })
}

test "a tray that has stalled stays so when its hours are set, even in a failed cabinet" {
  with_server(() => {
    a = start_cabinet("A", 1)
    add_tray_in("A", "c", [stage(1000, between(4, 6))])
    run_for(10m, [(a, 5)])
    wait(10m)
    run_for(2h, [(a, 6.5)])
    stranded = `[{"tray":"c","from":"A","to":null,"reason":"needs_not_met"}]`
    expect replan().json_at("stranded") == stranded

    wait(5m)
    reply = set_hours("c", 0, 2000)
    expect reply.int_at("earned_seconds") == 600 and reply.int_at("interruptions") == 1
    expect replan().json_at("stranded") == stranded

    expect send_fault(a, `{"description":"fan"}`).status() == 204
    expect set_hours("c", 0, 3000).int_at("stages.0.hours") == 3000
    set_service("A", true)
    expect replan().json_at("stranded") == stranded
  })
}

test "only a botanist sets hours, from 1 to 100,000, and only of a stage that exists" {
  with_server(() => {
    a = start_cabinet("A", 1)
    add_tray("c", [stage(1000, cold)])
    before = botanist().get("/trays/c").body
    for (caller, status) in [(anonymous(), 401), (technician(), 403), (a, 403)] {
      expect caller.put("/trays/c/stages/0/hours", `{"hours":5}`).status() == status
    }

    for hours in ["0", "-1", "1.5", "100001", "1e99", "null", `"5"`, `5,"name":"other"`] {
      expect botanist().put("/trays/c/stages/0/hours", "\{\"hours\":{hours}\}").status() == 400
    }

    expect botanist().put("/trays/c/stages/0/hours", `{}`).status() == 400
    for number in ["1", "-1", "0.5", "first", "99999999999999999999"] {
      for (label, code) in [("c", "no_such_stage"), ("z", "no_such_tray")] {
        refusal = botanist().put("/trays/{label}/stages/{number}/hours", `{"hours":5}`)
        expect refusal.status() == 404 and refusal.text_at("error") == code
      }
    }

    expect set_hours("z", 0, 5).text_at("error") == "no_such_tray"
    expect botanist().get("/trays/c").body == before
    expect set_hours("c", 0, 1000).body == before
    for hours in [100_000, 1] {
      expect set_hours("c", 0, hours).int_at("stages.0.hours") == hours
    }
  })
}

test "hours that have been earned can't be changed, but can be sent again" {
  with_server(() => {
    a = start_cabinet("A", 1)
    add_tray_in("A", "t", [stage(2, cold), stage(9, cold)])
    run_for(190m, [(a, 5)])
    before = botanist().get("/trays/t").body
    for (number, hours, code) in [
      (0, 1, "stage_ended"),
      (0, 3, "stage_ended"),
      (1, 1, "hours_already_earned"),
    ] {
      refusal = set_hours("t", number, hours)
      expect refusal.status() == 409 and refusal.text_at("error") == code
    }

    expect set_hours("t", 0, 2).body == before
    expect set_hours("t", 1, 2).status() == 200
  })
}

test "a finished tray can be given more hours until it's taken out" {
  with_server(() => {
    a = start_cabinet("A", 2)
    for label in ["kept", "out"] { add_tray_in("A", label, [stage(1, cold)]) }
    run_for(1h, [(a, 5)])
    expect take_out("out").status() == 204
    before = botanist().get("/trays/out").body
    refusal = set_hours("out", 0, 2)
    expect refusal.status() == 409 and refusal.text_at("error") == "tray_finished"
    expect set_hours("out", 0, 1).body == before

    expect set_hours("kept", 0, 1).json_at("is_finished") == "true"
    expect set_hours("kept", 0, 2).json_at("is_finished") == "false"
    expect replan().body.trim() == nothing_to_do
    run_for(1h, [(a, 5)])
    expect replan().text_at("take_out.0.tray") == "kept"
  })
}

test "the reports that a finished tray heard reach its record when it goes on, even after a crash" {
  with_server(() => {
    a = start_chilling(hours: 1)
    go_on(a, 5, 23)
    finished = botanist().get("/trays/c")
    expect finished.json_at("is_finished") == "true" and finished.int_at("interruptions") == 0
    kill()
    start([])
    expect set_hours("c", 0, 2).status() == 200
    go_on(a, 5, 6)

    // Each request takes a moment, so the lost time is slightly over three hours.
    record = record_of("c")
    expect record.int_at("spells.1.earned_seconds") == 3600
    expect record.int_at("spells.1.lost_seconds") / 60 == 180
    expect record.int_at("spells.1.unknown_seconds") == 0
    expect record.json_at("spells.1.until") != "null" and record.int_at("interruptions.size") == 1
    expect record.json_at("interruptions.0.readings.celsius") == `{"min":5.0,"max":5.0}`
  })
}

// ## Failures and hostile requests

fn last_report_time() -> Moment {
  time.parse(botanist().get("/cabinets/A").text_at("last_report.at")) else panic("that's a time")
}

// This runs many times, each with a different fault: a crash, a power loss, a full disk or a failed
// sync, at each write and sync in turn. The date may jump too, so the time that's due is worked out
// from when the server says that each report arrived.
test "whatever fails, a report that's sent again earns its time once" {
  with_server(() => {
    a = start_cabinet("A", 2)
    for label in ["t1", "t2"] { add_tray_in("A", label, [stage(9, cold)]) }
    _ = report(a, 5)
    first = last_report_time()
    wait(10m)

    reply = simulate(() => report(a, 5))
    second = last_report_time()
    if reply.end is :status(200) { expect second != first }
    expect report(a, 5).status() == 200
    third = last_report_time()

    var due = 0s
    for gap in [second - first, third - second] {
      if 0s < gap <= 15m { due += gap }
    }

    for label in ["t1", "t2"] {
      expect botanist().get("/trays/{label}").int_at("earned_seconds") == due.seconds()
    }
  })
}

test "whatever fails, a tray that's being moved is in one cabinet, and a retry finishes the move" {
  with_server(() => {
    (_, b) = (start_cabinet("A", 1), start_cabinet("B", 1))
    add_tray_in("A", "t1", [stage(9, cold)])
    set_service("A", false)
    expect replan().text_at("moves.0.to") == "B"

    reply = simulate(() => put_in("t1", "B"))
    shown = botanist().get("/cabinets")
    counts = (
      shown.int_at("cabinets.0.trays.size"),
      shown.int_at("cabinets.1.trays.size"),
      shown.int_at("cabinets.1.expected_trays.size"),
    )

    expect counts == (0, 1, 0) or (counts == (1, 0, 1) and reply.end is not :status(204))
    _ = report(b, 20)
    expect put_in("t1", "B").status() == 204
  })
}

test "whatever fails, a report and two moves at once leave a record that agrees with its tray" {
  set_time_limit(120s)
  with_server(() => {
    (a, _) = (start_cabinet("A", 1), start_cabinet("B", 1))
    add_tray_in("A", "t", [stage(9, cold)])
    run_for(10m, [(a, 5)])
    wait(10m)
    _ = simulate(() => tasks.map_index(3, i => match i {
      0 => report(a, 5)
      1 => put_in("t", "B")
      else => take_out("t")
    }))

    (tray, record) = (botanist().get("/trays/t"), record_of("t"))
    last = record.int_at("spells.size") - 1
    for i in 0..last {
      expect record.json_at("spells.{i}.until") == record.json_at("spells.{i + 1}.from")
    }

    expect record.json_at("spells.{last}.until") == "null"
    expect record.json_at("spells.{last}.cabinet") == tray.json_at("cabinet")
    expect record.int_at("spells.0.earned_seconds") == tray.int_at("earned_seconds")
    expect record.json_at("is_partial") == "false"
  })
}

test "whatever fails, a stage that's made longer as a report ends it does one or the other" {
  set_time_limit(120s)
  with_server(() => {
    a = start_cabinet("A", 1)
    add_tray_in("A", "t", [stage(1, cold), stage(1, warm)])
    run_for(50m, [(a, 5)])
    wait(10m)
    replies = simulate(() => tasks.map_index(2, i => if i == 0 {
      set_hours("t", 0, 2)
    } else {
      report(a, 5)
    }))

    (tray, record) = (botanist().get("/trays/t"), record_of("t"))
    (number, hours) = (tray.int_at("stage"), tray.int_at("stages.0.hours"))
    expect (number, hours) is (0, 1) | (0, 2) | (1, 1)
    if replies[0].end is :status(200) { expect hours == 2 }
    if replies[0].end is :status(409) { expect number == 1 }
    expect record.int_at("spells.size") == number + 1 and record.json_at("is_partial") == "false"
    expect record.int_at("spells.0.earned_seconds") == number * 3600 + tray.int_at("earned_seconds")
  })
}

test "whatever fails, a fault that's answered isn't undone by a report or a withdrawal beside it" {
  set_time_limit(120s)
  with_server(() => {
    a = start_cabinet("A", 1)
    replies = simulate(() => tasks.map_index(3, i => match i {
      0 => send_fault(a, "")
      1 => report(a, 20)
      else => technician().put("/cabinets/A/service", `{"in_service":false}`)
    }))

    if replies[0].end is :status(204) { expect status_of("A") == "failed" }
  })
}

// Everyone works for one bank and shares its data, so a "customer" here is just some of it.
fn set_up(name: Str) -> Customer {
  (main_cabinet, spare) = (start_cabinet("{name}-1", 2), start_cabinet("{name}-2", 1))
  add_tray_in(main_cabinet.name, "{name}-a", [stage(1, cold), stage(1, warm)])
  add_tray_in(main_cabinet.name, "{name}-b", [stage(2, cold)])
  add_tray("{name}-c", [stage(1, warm)])
  _ = set_hours("{name}-b", 0, 3)
  _ = report(main_cabinet, 5)
  _ = send_fault(spare, `{"description":"fan"}`)
  set_service(spare.name, true)
  _ = replan()

  Customer {
    people: [technician(), botanist(), main_cabinet, spare],
    refused: [
      (botanist(), "POST PUT DELETE /cabinets/* /plan /trays/:label/cabinet"),
      (technician(), "POST /trays /cabinets/:name/reports /cabinets/:name/faults"),
      (technician(), "DELETE /trays/:label"),
      (technician(), "PUT /trays/:label/stages/:number/hours"),
      (main_cabinet, "/* except /cabinets/:name/reports /cabinets/:name/faults"),
    ],
  }
}

test "each route is kept to its role" {
  set_time_limit(5m)
  access_test.run(with_server, set_up, [:shared("/*")])
}

test "no sequence of requests breaks a rule" (seed: request_search.Seed) {
  set_time_limit(5m)
  request_search.run(with_server, seed, set_up, requests: 300)
}

test "the server agrees with a plain model, and takes each list's moves in any order" (seed: u64) {
  set_time_limit(5m)
  with_server(() => model.work_a_day(seed))
}
