// Reading and searching trays' records. src/record.tests has the cases that need exact times.
import time
import server/scenarios { anonymous, power_loss, start, wait }
import ../samples { between, cold, stage }
import ./bank {
  add_tray, add_tray_in, botanist, put_in, record_of, report, report_raw, run_for, start_cabinet,
  take_out, technician, tray_body, with_server,
}

with scenarios

// ## Reading a record

test "staff read a tray's record, which survives a crash and goes with its tray" {
  with_server(() => {
    a = start_cabinet("A", 2)
    add_tray_in("A", "c2", [stage(1, cold)])
    add_tray("c", [stage(1, cold)])
    empty = record_of("c").body
    expect empty.trim() == `{"is_partial":false,"spells":[],"interruptions":[]}`
    expect technician().get("/trays/c/record").body == empty
    expect a.get("/trays/c/record").status() == 403

    expect put_in("c", "A").status() == 204
    run_for(30m, [(a, 5)])
    expect take_out("c").status() == 204
    expect record_of("c").json_at("spells.1.cabinet") == "null"
    expect record_of("c").json_at("spells.1.until") == "null"
    wait(2h)
    _ = report(a, 5)
    expect put_in("c", "A").status() == 204
    run_for(30m, [(a, 5)])
    (record, other) = (record_of("c"), record_of("c2"))
    expect record.int_at("spells.size") == 3 and record.int_at("spells.0.earned_seconds") == 1800
    expect record.int_at("interruptions.size") == 1
    expect record.json_at("spells.2.until")
      == botanist().get("/cabinets/A").json_at("last_report.at")

    power_loss()
    start([])
    for label in ["c", "c2"] { expect take_out(label).status() == 204 }

    expect technician().delete("/cabinets/A").status() == 204
    expect record_of("c").body == record.body

    expect botanist().delete("/trays/c").status() == 204
    expect record_of("c").status() == 404 and record_of("c2").body == other.body
    add_tray("c", [stage(1, cold)])
    expect record_of("c").body == empty
  })
}

test "a spell has the lowest and the highest of each reading" {
  with_server(() => {
    a = start_cabinet("A", 1)
    add_tray_in("A", "c", [stage(1000, cold)])
    expect record_of("c").json_at("spells.0.readings") == "null"
    for reply in [report_raw(a, "-2.04", "80", "3"), report_raw(a, "6", "40", "9")] {
      expect reply.status() == 200
    }

    expect report_raw(a, "5", "50", "1").status() == 200
    expect record_of("c").json_at("spells.0.readings")
      == `{"celsius":{"min":-2.0,"max":6.0},"humidity_percent":{"min":40.0,"max":80.0},`
        + `"light_percent":{"min":1.0,"max":9.0}}`
  })
}

test "a tray is shown with its count of interruptions" {
  with_server(() => {
    a = start_cabinet("A", 1)
    expect botanist().post("/trays", tray_body("c", [stage(9, cold)])).int_at("interruptions") == 0
    expect put_in("c", "A").status() == 204
    for count in 1..=2 {
      run_for(10m, [(a, 5)])
      wait(119m)
      expect botanist().get("/trays/c").int_at("interruptions") == count - 1
      wait(1m)
      expect botanist().get("/trays/c").int_at("interruptions") == count
      expect botanist().get("/trays").int_at("trays.0.interruptions") == count
    }

    from = botanist().get("/cabinets/A").json_at("last_report.at")
    expect record_of("c").json_at("interruptions.1")
      == "\{\"stage\":0,\"from\":{from},\"until\":null,\"readings\":null\}"
  })
}

// ## Finding trays

// Returns the labels of the trays that these filters keep, from all of their pages.
fn found(filters: Str) -> List<Text> {
  var labels = List<Text>(), from = ""
  loop {
    page = technician().get("/trays?limit=1&from={from}&{filters}")
    if page.int_at("trays.size") > 0 { labels.push(page.text_at("trays.0.label")) }
    if page.json_at("next") == "null" { return labels }
    expect page.int_at("trays.size") == 1
    from = page.text_at("next")
  }
}

test "trays are found by their interruptions, and by where they've been" {
  with_server(() => {
    a = start_cabinet("A", 2)
    add_tray_in("A", "c", [stage(1000, cold)])
    add_tray("d", [stage(1000, cold)])
    add_tray_in("A", "e", [stage(1000, between(3, 4))])
    run_for(10m, [(a, 5)])
    expect found("interrupted=true").is_empty()
    wait(2h)
    expect found("interrupted=true") == ["c"] and found("interrupted=false") == ["d", "e"]

    b = start_cabinet("B", 2)
    for label in ["e", "c"] { expect put_in(label, "B").status() == 204 }
    expect technician().delete("/cabinets/A").status() == 204
    expect found("was_in=A") == ["c", "e"] and found("was_in=Z").is_empty()
    expect found("was_in=A&interrupted=false") == ["e"]

    // A moment can be sent back just as it's shown.
    shown = record_of("c").text_at("spells.0.until")
    moved = time.parse(shown) else panic("that's a time")
    expect found("was_in=A&since={shown}").has("c") and found("was_in=B&until={shown}").has("c")
    expect found("was_in=A&since={shown}&until={shown}").has("c")
    expect found("was_in=A&since={time.format(moved + 1us)}").is_empty()
    expect not found("was_in=B&until={time.format(moved - 1us)}").has("c")
    for (stranger, status) in [(b, 403), (anonymous(), 401)] {
      expect stranger.get("/trays?was_in=A&since={shown}&until={shown}").status() == status
    }

    expect take_out("c").status() == 204
    expect botanist().delete("/trays/c").status() == 204
    add_tray("c", [stage(1000, cold)])
    expect found("was_in=A") == ["e"] and found("interrupted=true").is_empty()
  })
}

test "a malformed filter, a time without a cabinet, or a backward period is refused" {
  with_server(() => {
    (early, late) = ("2027-03-01T09:00:00Z", "2027-03-01T09:00:01Z")
    for filters in [
      "interrupted=",
      "interrupted=maybe",
      "interrupted=1",
      "interrupted=on",
      "interrupted=TRUE",
      "was_in=",
      "was_in=a%2Fb",
      "was_in=A&since=",
      "was_in=A&since=2027-03-01",
      "was_in=A&until=noon",
      "since={early}",
      "until={early}&interrupted=true",
      "was_in=A&since={late}&until={early}",
    ] {
      expect botanist().get("/trays?{filters}").status() == 400
    }
  })
}
