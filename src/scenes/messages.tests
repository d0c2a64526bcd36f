// How a cabinet's reports and faults are read, however they're written.
import json
import random
import server/scenarios { anonymous, wait }
import ../climate { Level }
import ../samples { cold, stage }
import ./bank {
  add_tray_in, botanist, record_of, replan, report, report_raw, send_fault, send_raw_fault,
  set_service, start_cabinet, start_chilling, status_of, take_out, technician, with_server,
}

with scenarios

fn shown_reading() -> Text { botanist().get("/cabinets/A").json_at("last_report.reading") }

fn shown_fault() -> Text { botanist().get("/cabinets/A").text_at("fault") }

// Writes a number of millionths with its point in a drawn place, and an exponent to make up for
// that.
fn any_spelling(millionths: Int, edit rng: random.Rng) -> Text {
  sign = if millionths < 0 { "-" } else { "" }
  places = if rng.chance(0.5) { 6 } else { rng.between(1, 12) }
  (size, unit) = (millionths.abs(), 10.pow(places))
  exponent = if places == 6 { "" } else { "{["e", "E"][rng.below(2)]}{places - 6}" }
  "{sign}{size / unit}.{(size % unit).zero_pad(places)}{exponent}"
}

// Returns members to add to a JSON object, each with a comma before it. Their names may repeat.
fn any_other_fields(edit rng: random.Rng) -> List<u8> {
  values = [
    concat([`"open"`]),
    concat(["null"]),
    concat(["-1e999"]),
    concat(["NaN"]),
    concat([`"40 `, [0xB0], `C"`]),
    concat([`"\u0000\ud800"`]),
    concat([`{"celsius":5,"celsius":null,"description":"other"}`]),
    concat(["[".repeat(200), "]".repeat(200)]),
  ]

  var fields = List<u8>()
  for _ in 0..rng.below(4) {
    fields.extend([`,"door":`, `,"Celsius":`, `,"":`][rng.below(3)])
    fields.extend(values[rng.below(values.size)])
  }

  fields
}

// ## Rounding a reading

test "a reading that's too exact or off the scale is rounded, and counts like any other" {
  with_server(() => {
    a = start_cabinet("A", 1)
    add_tray_in("A", "c", [stage(1000, cold)])
    for (sent, shown) in [
      ("5", "5.0"),
      ("35.25", "35.3"),
      ("5", "5.0"),
      ("120", "100.0"),
      ("5", "5.0"),
    ] {
      expect report_raw(a, sent).status() == 200
      expect botanist().get("/cabinets/A").json_at("last_report.reading.celsius") == shown
      wait(5m)
    }

    expect botanist().get("/trays/c").int_at("earned_seconds") == 0
    expect report_raw(a, "4.800000190734863", "100.3", "-0.2").status() == 200
    expect shown_reading() == `{"celsius":4.8,"humidity_percent":100.0,"light_percent":0.0}`
    expect botanist().get("/trays/c").int_at("earned_seconds") == 300
  })
}

test "any three numbers are a reading, and each is shown as the nearest on its scale" (seed: u64) {
  var rng = random.new(seed)
  with_server(() => {
    a = start_cabinet("A", 1)
    for _ in 0..10 {
      // Most are on a tenth or halfway between two, or just beside one of those.
      values = List.filled_by(3, _ => {
        rng.between(-2400, 2400) * 50_000 + [-1, 0, 0, 1, rng.below(50_000)][rng.below(5)]
      })

      sent = values.map(value => any_spelling(value, edit rng))
      expect report_raw(a, sent[0], sent[1], sent[2]).status() == 200
      shown = json.parse(shown_reading())
      for at, (name, lowest) in [
        ("celsius", -1000),
        ("humidity_percent", 0),
        ("light_percent", 0),
      ] {
        nearest = List
          .filled_by(1001 - lowest, i => lowest + i)
          .min_by(tenths => ((tenths * 100_000 - values[at]).abs(), -tenths.abs()))
        expect shown.at(name).decode<Level>().units == nearest
      }
    }
  })
}

test "a number is rounded as it's written, however large, small or long it is" {
  with_server(() => {
    a = start_cabinet("A", 1)
    extremes: List<(Text, Text)> = [
      ("-0", "0.0"),
      ("-0.05", "-0.1"),
      ("0.14999999999999999", "0.1"),
      ("99.95", "100.0"),
      ("1e+1", "10.0"),
      ("1e999", "100.0"),
      ("-1e99999999999999999999", "-100.0"),
      ("1e9223372036854775807", "100.0"),
      ("0e99999999999999999999", "0.0"),
      ("9e-99999999999999999999", "0.0"),
      ("5e-00000000000000000000001", "0.5"),
      ("9".repeat(65_000), "100.0"),
      ("35.24{"9".repeat(65_000)}", "35.2"),
      ("0.{"0".repeat(65_000)}3525e65002", "35.3"),
    ]

    for (sent, shown) in extremes {
      expect report_raw(a, sent).status() == 200
      expect botanist().get("/cabinets/A").json_at("last_report.reading.celsius") == shown
    }
  })
}

// ## Reports in the wrong shape

test "a report that isn't three numbers is refused, and counts as no report" {
  with_server(() => {
    a = start_cabinet("A", 1)
    before = botanist().get("/cabinets/A").body
    for bad in ["null", `"5"`, `"NaN"`, "NaN", "true", "[5]", "05", ""] {
      for reply in [report_raw(a, bad), report_raw(a, "5", bad), report_raw(a, "5", "50", bad)] {
        expect reply.status() == 400
      }
    }

    expect a.post("/cabinets/A/reports", `{"celsius":5,"humidity_percent":50}`).status() == 400
    expect report_raw(a, "null").text_at("field") == "celsius"
    expect botanist().get("/cabinets/A").body == before
  })
}

test "a report with one more field counts like any other" {
  with_server(() => {
    a = start_chilling()
    wait(5m)
    body = `{"celsius": 40, "humidity_percent": 50, "light_percent": 0, "door": "open"}`
    reply = a.post("/cabinets/A/reports", body)
    expect reply.status() == 200 and reply.json_at("program.day_celsius") == "5.0"
    wait(5m)
    expect report(a, 5).status() == 200
    expect botanist().get("/trays/c").int_at("earned_seconds") == 600
    expect record_of("c").json_at("spells.0.readings.celsius") == `{"min":5.0,"max":40.0}`
    expect report_raw(a, "5", "null").status() == 400
  })
}

test "a report may have a comment and a trailing comma" {
  with_server(() => {
    a = start_cabinet("A", 10)
    body = `{"celsius": 5, /* probe 2 */ "humidity_percent": 50, "light_percent": 0,}`
    expect a.post("/cabinets/A/reports", body).status() == 200
    expect shown_reading() == `{"celsius":5.0,"humidity_percent":50.0,"light_percent":0.0}`
  })
}

test "a report is accepted just if its three values are numbers, whatever else it has" (seed: u64) {
  var rng = random.new(seed)
  with_server(() => {
    a = start_cabinet("A", 1)
    for count in 1..=8 {
      before = shown_reading()
      sound = `"celsius":` + "{count}.0" + `,"humidity_percent":50.0,"light_percent":0.0`
      values = match rng.below(8) {
        0 => sound.replace("50.0", ["null", "NaN", `"50"`][rng.below(3)])
        1 => sound.replace("light_percent", "light")
        2 => sound + `,"celsius":40`
        else => sound
      }

      (first, last) = (any_other_fields(edit rng), any_other_fields(edit rng))
      body = concat([`{"id":1`, first, ",", values, last, "\}"])
      status = a.call_with_bytes("POST", "/cabinets/A/reports", body).status()
      expect (status, shown_reading())
        == if values == sound { (200, "\{{sound}\}") } else { (400, before) }
    }
  })
}

// ## Faults

test "a fault with a long description fails the cabinet" {
  with_server(() => {
    a = start_cabinet("A", 1)
    body = json.object().put("description", "x".repeat(200) + "y").finish()
    expect send_fault(a, body).status() == 204
    expect status_of("A") == "failed"
    expect botanist().get("/cabinets/A").text_at("fault") == "x".repeat(200)
  })
}

test "a fault of any length keeps its first 200 characters" {
  with_server(() => {
    a = start_cabinet("A", 1)
    for letter in ["x", "é", "🌱"] {
      for count in [0, 199, 200, 201, 65_500 / letter.size] {
        set_service("A", true)
        body = json.object().put("description", letter.repeat(count)).finish()
        expect send_fault(a, body).status() == 204 and status_of("A") == "failed"
        expect botanist().get("/cabinets/A").text_at("fault") == letter.repeat(min(count, 200))
      }
    }
  })
}

test "a cabinet's own fault fails it, whatever the body is" {
  with_server(() => {
    a = start_chilling()
    faults: List<(List<u8>, Text)> = [
      ([], ""),
      (concat([`{}`]), ""),
      (concat([`{"description": null}`]), ""),
      (concat(["compressor"]), ""),
      (concat([`{"description": "40 `, [0xB0], `C"}`]), "40 \u{FFFD}C"),
      (concat([`{"description": "compressor", "code": 17}`]), "compressor"),
    ]

    for (body, shown) in faults {
      expect send_raw_fault(anonymous(), body) == 401 and send_raw_fault(technician(), body) == 403
      expect status_of("A") == "working"
      expect send_raw_fault(a, body) == 204
      expect status_of("A") == "failed" and shown_fault() == shown
      set_service("A", true)
    }
  })
}

test "a fault ignores an idempotency key that was used before a repair, or by an old cabinet" {
  with_server(() => {
    a = start_chilling().with_header("idempotency-key", "1")
    for _ in 0..2 {
      set_service("A", true)
      expect send_raw_fault(a, `{"description":"compressor"}`) == 204 and status_of("A") == "failed"
    }

    expect take_out("c").status() == 204
    expect technician().delete("/cabinets/A").status() == 204
    new_a = start_cabinet("A", 10).with_header("idempotency-key", "1")
    expect send_raw_fault(new_a, `{"description":"door"}`) == 204 and status_of("A") == "failed"
    expect replan().json_at("stranded")
      == `[{"tray":"c","from":null,"to":null,"reason":"on_bench"}]`
  })
}

test "any fault that a cabinet sends fails it, and keeps a description that can be read" (
  seed: u64,
) {
  var rng = random.new(seed)
  with_server(() => {
    a = start_cabinet("A", 1)
    for _ in 0..8 {
      var body = concat([`{"description":"fan"`, any_other_fields(edit rng), "\}"])
      is_damaged = rng.chance(0.5)
      if is_damaged {
        body[rng.below(body.size)] = u8(rng.below(256))
        if rng.chance(0.5) { body.truncate(rng.below(body.size)) }
      }

      sender = a.with_header("idempotency-key", ["1", "1", "2", "", "°"][rng.below(5)])
      expect send_raw_fault(sender, body) == 204 and status_of("A") == "failed"
      expect is_damaged or shown_fault() == "fan"
      set_service("A", true)
    }
  })
}
