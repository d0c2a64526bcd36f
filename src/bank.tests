// The people and steps that the scenario tests share.
import json
import server/scenarios { TestClient, as_user }
import ./samples { any_climate }
import ./tray { Stage }

pub const staff_settings: List<Text> = [
  "BOTANIST_TOKENS=bea:botanist-token-for-tests",
  "TECHNICIAN_TOKENS=tom:technician-token-for-tests",
]

pub fn bearer(name: Str, token: Str) -> TestClient {
  as_user(name).with_header("authorization", "Bearer {token}")
}

pub fn botanist() -> TestClient { bearer("bea", "botanist-token-for-tests") }
pub fn technician() -> TestClient { bearer("tom", "technician-token-for-tests") }

pub fn cabinet_body(name: Str, places: Int) -> Text {
  json.object().put("name", name).put("places", places).put("limits", any_climate).finish()
}

pub fn tray_body(label: Str, stages: List<Stage>) -> Text {
  json.object().put("label", label).put("stages", stages).finish()
}

pub fn add_tray(label: Str, stages: List<Stage>) {
  expect botanist().post("/trays", tray_body(label, stages)).status() == 201
}
