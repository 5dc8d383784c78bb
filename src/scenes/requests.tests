// The callers, and a helper for each request that changes something.
import json
import time
import server/scenarios { Reply, TestClient, as_user }

pub const lead_token = "the-lead's-test-token"

pub fn with_token(name: Str, token: Str) -> TestClient {
  as_user(name).with_header("authorization", "Bearer {token}")
}

pub fn lead() -> TestClient { with_token("lead", lead_token) }

pub fn holder(name: Str, role: Str) -> Text {
  json.object().put("name", name).put("role", role).finish()
}

pub fn enroll(name: Str, role: Str) -> TestClient {
  with_token(name, lead().post("/keys", holder(name, role)).text_at("token"))
}

// The time that's this many hours into 2026.
pub fn hour(n: Int) -> Text { time.format(Moment.from_seconds(1_767_225_600 + n * 3600)) }

pub type AnyLevel = Decimal(6)  // Unlike an Amplitude, it may be one that the server refuses.

pub const small = `{"name":"small","min_strength":2}`
pub const large = `{"name":"large","min_strength":20}`

pub fn with_ratio(band: Str, ratio: Str) -> Text {
  band.replace("}", ",\"signal_to_noise\":{ratio}}")
}

pub fn set_bands(bands: [Text], ratio: Str = "2") -> Reply {
  lead().put("/bands", "\{\"signal_to_noise\":{ratio},\"bands\":[{bands.join(",")}]}")
}

// Each year is a dry day and then a dusty one.
pub fn set_calendar(
  day_seconds: Int,
  seasons: Str = `[{"name":"dry","days":1},{"name":"dusty","days":1}]`,
) -> Reply {
  starts = "\"midnight\":\"{hour(0)}\",\"year_start\":\"{hour(0)}\""
  lead().put("/calendar", "\{\"day_seconds\":{day_seconds},{starts},\"seasons\":{seasons}}")
}

pub fn set_counting(searched_only: Bool) -> Reply {
  lead().put("/counting", json.object().put("searched_only", searched_only).finish())
}

// The level is sent just as it's written here.
pub fn reading_body(start: Str, end: Str, level: Str) -> Text {
  "\{\"start\":\"{start}\",\"end\":\"{end}\",\"level\":{level}}"
}

pub fn noise(start: Int, end: Int, level: AnyLevel) -> Text {
  reading_body(hour(start), hour(end), level.text())
}

pub fn post_noise(client: TestClient, readings: [Text]) -> Reply {
  client.post("/noise", "\{\"readings\":[{readings.join(",")}]}")
}

pub fn remove_noise(client: TestClient, from: Str, to: Str) -> Reply {
  client.delete("/noise?from={from}&to={to}")
}

pub fn period(start: Int, end: Int) -> Text {
  json.object().put("start", hour(start)).put("end", hour(end)).finish()
}

pub fn post_outages(client: TestClient, outages: [Text]) -> Reply {
  client.post("/outages", "\{\"outages\":[{outages.join(",")}]}")
}

pub fn detection_body(name: Str, when: Str, strength: AnyLevel) -> Text {
  json.object().put("name", name).put("time", when).put("strength", strength).finish()
}

pub fn detect(client: TestClient, name: Str, at_hour: Int, strength: AnyLevel) -> Reply {
  client.post("/detections", detection_body(name, hour(at_hour), strength))
}

pub fn search_body(name: Str, start: Str, end: Str, min_strength: AnyLevel) -> Text {
  span = json.object().put("name", name).put("start", start).put("end", end)
  span.put("min_strength", min_strength).finish()
}

pub fn post_search(
  client: TestClient,
  name: Str,
  start: Int,
  end: Int,
  strength: AnyLevel,
) -> Reply {
  client.post("/searches", search_body(name, hour(start), hour(end), strength))
}

pub type EntryList = detections | searches

pub fn retract(client: TestClient, list: EntryList, name: Str, reason: Str = "mistyped") -> Reply {
  client.post("/{list.name}/{name}/retraction", json.object().put("reason", reason).finish())
}
