// The routes that cabinets call.
import json { Json }
import server/http { Request, Response }
import server/rules
import server/verbs { Verbs }
import ./access { OwnCabinet }
import ./climate { Program }
import ./reading { Reading, Report }
import ./state { database }
import ./tray { Description }

pub fn add_routes(edit router: http.Router<Text>) {
  router.write("POST /cabinets/:name/reports", report)
  router.write("POST /cabinets/:name/faults", report_fault)
}

// A null tells the cabinet to keep running what it has.
data NextProgram { program: Program? }
NextProgram is Json { writes_null = true }

fn report(own: OwnCabinet, request: Request, reading: Reading) -> Response {
  // A stored reply could have a program that no longer suits the trays, and a repeat is harmless.
  by = rules.caller(own.by).ignore_idempotency_key()
  database.write(request, by, (state, tx) => {
    program = state.take_report(own.name, Report { at: tx.now, reading })
    http.json_of(200, NextProgram { program })
  })
}

data Fault is Json { description: Description }

fn report_fault(own: OwnCabinet, request: Request, fault: Fault) -> Response {
  database.write(request, own.by, (state, _) => {
    state.edit_cabinet(own.name, cabinet => cabinet.report_fault(fault.description))
    http.empty(204)
  })
}
