// These tests try the whole server, on a simulated network, disk and clock. The scenes for each
// feature are in scenes/.
import server/access_test { Customer }
import server/request_search
import server/scenarios
import ./samples { cold, stage, warm }
import ./scenes/bank {
  add_tray, add_tray_in, botanist, replan, report, send_fault, set_hours, set_service,
  start_cabinet, technician, with_server,
}
import ./scenes/model

with scenarios

// Everyone works for one bank and shares its data, so a "customer" here is just some of it.
fn set_up(name: Str) -> Customer {
  (main_cabinet, spare) = (start_cabinet("{name}-1", 2), start_cabinet("{name}-2", 1))
  add_tray_in(main_cabinet.name, "{name}-a", [stage(1, cold), stage(1, warm)])
  add_tray_in(main_cabinet.name, "{name}-b", [stage(2, cold)])
  add_tray("{name}-c", [stage(1, warm)])
  _ = set_hours("{name}-b", 0, 3)
  _ = report(main_cabinet, 5)
  _ = send_fault(spare, `{"description":"fan"}`)
  set_service(spare.name, true)
  _ = replan()

  Customer {
    people: [technician(), botanist(), main_cabinet, spare],
    refused: [
      (botanist(), "POST PUT DELETE /cabinets/* /plan /trays/:label/cabinet"),
      (technician(), "POST /trays /cabinets/:name/reports /cabinets/:name/faults"),
      (technician(), "DELETE /trays/:label"),
      (technician(), "PUT /trays/:label/stages/:number/hours"),
      (main_cabinet, "/* except /cabinets/:name/reports /cabinets/:name/faults"),
    ],
  }
}

test "each route is kept to its role" {
  set_time_limit(5m)
  access_test.run(with_server, set_up, [:shared("/*")])
}

test "no sequence of requests breaks a rule" (seed: request_search.Seed) {
  set_time_limit(5m)
  request_search.run(with_server, seed, set_up, requests: 300)
}

test "the server agrees with a plain model, and takes each list's moves in any order" (seed: u64) {
  set_time_limit(5m)
  with_server(() => model.work_a_day(seed))
}
