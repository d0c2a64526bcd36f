// The routes that cabinets call.
import json { Json }
import server/http { Request, Response }
import server/rules
import server/verbs { Verbs }
import ./access { OwnCabinet }
import ./climate { Program }
import ./reading { Reading, Report }
import ./rounding { nearest_level }
import ./state { database }
import ./tray { longest_description }

pub fn add_routes(edit router: http.Router<Text>) {
  router.write("POST /cabinets/:name/reports", report)
  router.write("POST /cabinets/:name/faults", report_fault)
}

// A null tells the cabinet to keep running what it has.
data NextProgram { program: Program? }
NextProgram is Json { writes_null = true }

// A report that's refused is ignored, and the worst ones matter most. So any number will do.
data Measured is Json {
  celsius: json.Number,
  humidity_percent: json.Number,
  light_percent: json.Number,
}

fn Measured.rounded(self) -> Reading {
  Reading {
    celsius: nearest_level(@celsius),
    humidity_percent: max(nearest_level(@humidity_percent), 0),
    light_percent: max(nearest_level(@light_percent), 0),
  }
}

fn report(own: OwnCabinet, request: Request, measured: Measured) -> Response {
  reading = measured.rounded()

  // A stored reply could have a program that no longer suits the trays, and a repeat is harmless.
  by = rules.caller(own.by).ignore_idempotency_key()
  database.write(request, by, (state, tx) => {
    program = state.take_report(own.name, Report { at: tx.now, reading })
    http.json_of(200, NextProgram { program })
  })
}

data Fault is Json { description: Text }

fn report_fault(own: OwnCabinet, request: Request, fault: Fault) -> Response {
  description = fault.description.first_chars(longest_description)
  database.write(request, own.by, (state, _) => {
    state.edit_cabinet(own.name, cabinet => cabinet.report_fault(description))
    http.empty(204)
  })
}
