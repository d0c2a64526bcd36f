// The route by which technicians get their list of moves.
import server/http { Request, Response }
import server/rules
import server/verbs { Verbs }
import ./access { Technician }
import ./state { database }

pub fn add_routes(edit router: http.Router<Text>) {
  // A plan reads every tray that's under way, and mustn't be cut off when the bank is at its
  // fullest.
  router.with(http.Options { cpu: 20s }, group => group.write("POST /plan", replan))
}

fn replan(technician: Technician, request: Request) -> Response {
  // A stored reply could list places that are no longer reserved, and a repeat is harmless.
  by = rules.caller(technician.by).ignore_idempotency_key()
  database.write(request, by, (state, tx) => http.json_of(200, state.replan(tx.now)))
}
