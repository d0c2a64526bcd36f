// These tests run the real server on a simulated network, disk and clock.
import server/scenarios { anonymous, kill, start }
import ./bank { botanist, cabinet_body, technician }

with scenarios

fn with_server(scene: fn()) { scenarios.run(main, settings: bank.staff_settings, scene) }

// ## Cabinets

test "a technician adds a cabinet, and its name stays taken after a crash" {
  with_server(() => {
    body = cabinet_body("A", 4)
    expect anonymous().post("/cabinets", body).status() == 401
    expect botanist().post("/cabinets", body).status() == 403
    expect technician().post("/cabinets", body).status() == 201
    kill()
    start([])
    expect technician().post("/cabinets", body).text_at("error") == "name_taken"
  })
}

test "a cabinet needs a place, and a name that can go in a path" {
  with_server(() => {
    for body in [cabinet_body("A", 0), cabinet_body("", 1), cabinet_body("a/b", 1)] {
      expect technician().post("/cabinets", body).status() == 400
    }
  })
}

test "a range can't be upside down, or have more hours than a day" {
  with_server(() => {
    for mistake in [`"max":-1.0`, `"max":24.1`] {
      body = cabinet_body("A", 4).replace(`"max":24.0`, mistake)
      expect technician().post("/cabinets", body).status() == 400
    }
  })
}
