// These tests run the real server on a simulated network, disk and clock.
import server/scenarios { anonymous, kill, start }
import ./bank { botanist, technician }

with scenarios

fn with_server(scene: fn()) { scenarios.run(main, settings: bank.staff_settings, scene) }

// ## Cabinets

test "a technician adds a cabinet, and its name stays taken after a crash" {
  with_server(() => {
    body = `{"name":"A","places":4}`
    expect anonymous().post("/cabinets", body).status() == 401
    expect botanist().post("/cabinets", body).status() == 403
    expect technician().post("/cabinets", body).status() == 201
    kill()
    start([])
    expect technician().post("/cabinets", body).text_at("error") == "name_taken"
  })
}

test "a cabinet needs a place, and a name that can go in a path" {
  with_server(() => {
    for body in [`{"name":"A","places":0}`, `{"name":"","places":1}`, `{"name":"a/b","places":1}`] {
      expect technician().post("/cabinets", body).status() == 400
    }
  })
}
