// The routes that cabinets call.
import json { Json }
import server/http { Request, Response }
import server/rules
import server/verbs { Verbs }
import ./access { OwnCabinet }
import ./climate { Program }
import ./description { Description, longest_description }
import ./reading { Reading, Report }
import ./rounding { nearest_level }
import ./state { database }

pub fn add_routes(edit router: http.Router<Text>) {
  router.write("POST /cabinets/:name/reports", report)

  // A failing cabinet may hang up and never retry, so even a busy server mustn't skip its fault.
  router.with(http.Options { slow: :finish }, group => {
    group.write("POST /cabinets/:name/faults", report_fault)
  })
}

// A cabinet can't mend what it sends, so a flaw in one field mustn't hide the others.
fn parse_leniently(body: http.Body) -> json.Doc {
  options = json.Options { allow_duplicates: true, keep_deeper_raw: true, from_request: true }
  json.parse_with(json.make_strict(body.bytes.utf8_lossy(), :null), options)
}

// A null tells the cabinet to keep running what it has.
data NextProgram { program: Program? }
NextProgram is Json { writes_null = true }

// A report that's refused is ignored, and the worst ones matter most. So any number will do.
data Measured is Json {
  celsius: json.Number,
  humidity_percent: json.Number,
  light_percent: json.Number,
}

fn Measured.rounded(self) -> Reading {
  Reading {
    celsius: nearest_level(@celsius),
    humidity_percent: max(nearest_level(@humidity_percent), 0),
    light_percent: max(nearest_level(@light_percent), 0),
  }
}

fn report(own: OwnCabinet, request: Request, body: http.Body) -> Response {
  reading = parse_leniently(body).root().decode<Measured>().rounded()

  // A stored reply could have a program that no longer suits the trays, and a repeat is harmless.
  by = rules.caller(own.by).ignore_idempotency_key()
  database.write(request, by, (state, tx) => {
    program = state.take_report(own.name, Report { at: tx.now, reading })
    http.json_of(200, NextProgram { program })
  })
}

fn description_in(body: http.Body) -> Description {
  fault = parse_leniently(body) catch _ { return "" }
  (fault.at("description").as_text() else "").first_chars(longest_description)
}

fn report_fault(own: OwnCabinet, request: Request, body: http.Body) -> Response {
  description = description_in(body)

  // The key may have been used before a repair, or by an earlier cabinet of this name.
  by = rules.caller(own.by).ignore_idempotency_key()
  database.write(request, by, (state, _) => {
    state.edit_cabinet(own.name, cabinet => cabinet.report_fault(description))
    http.empty(204)
  })
}
