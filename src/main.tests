// These tests run the real server on a simulated network, disk and clock.
import json
import server/scenarios { Reply, TestClient, anonymous, as_user, kill, start }

with scenarios

const lead_token = "the-lead's-test-token"

fn with_server(scene: fn()) {
  scenarios.run(main, settings: ["LEAD_TOKEN={lead_token}"], scene)
}

fn with_token(name: Str, token: Str) -> TestClient {
  as_user(name).with_header("authorization", "Bearer {token}")
}

fn lead() -> TestClient { with_token("lead", lead_token) }

fn holder(name: Str, role: Str) -> Text {
  json.object().put("name", name).put("role", role).finish()
}

fn enroll(name: Str, role: Str) -> TestClient {
  with_token(name, lead().post("/keys", holder(name, role)).text_at("token"))
}

test "only the lead issues keys, and they outlast a crash" {
  with_server(() => {
    ann = enroll("ann", "researcher")
    kill()
    start([])
    expect ann.post("/keys", holder("bo", "guest")).status() == 403
    expect anonymous().post("/keys", holder("bo", "guest")).status() == 401
    expect with_token("eve", "a-token-nobody-issued").post("/keys", holder("bo", "guest")).status()
      == 401
  })
}

test "a key can't take a name that's in use, or the lead's role" {
  with_server(() => {
    _ = enroll("ann", "researcher")
    expect lead().post("/keys", holder("ann", "guest")).status() == 409
    expect lead().post("/keys", holder("lead", "guest")).status() == 409
    expect lead().post("/keys", holder("bo", "lead")).status() == 400
    expect lead().post("/keys", holder("b/o", "guest")).status() == 400
  })
}

test "the lead lists keys in pages, and a revoked key stops working" {
  with_server(() => {
    (ann, _) = (enroll("ann", "researcher"), enroll("bo", "guest"))
    first = lead().get("/keys?limit=1")
    expect first.json_at("items") == `[{"name":"ann","role":"researcher"}]`
    second = lead().get("/keys?cursor={first.text_at("next")}")
    expect second.body == `{"items":[{"name":"bo","role":"guest"}],"next":null}`

    expect ann.get("/keys").status() == 403
    expect lead().delete("/keys/ann").status() == 204
    expect lead().delete("/keys/ann").status() == 404
    _ = enroll("ann", "researcher")
    expect ann.get("/keys").status() == 401
  })
}

const small = `{"name":"small","min_strength":2}`
const large = `{"name":"large","min_strength":20}`

fn set_bands(bands: [Str], ratio: Str = "2") -> Reply {
  lead().put("/bands", "\{\"signal_to_noise\":{ratio},\"bands\":[{bands.join(",")}]}")
}

test "the lead sets the bands, which have to be distinct and in order" {
  with_server(() => {
    guest = enroll("gil", "guest")
    expect guest.get("/bands").status() == 404
    expect set_bands([small, large]).status() == 200

    expect set_bands([]).status() == 400
    expect set_bands([large, small]).contains("from weakest to strongest")
    expect set_bands([small, `{"name":"twin","min_strength":2}`]).status() == 400
    expect set_bands([small, `{"name":"small","min_strength":3}`]).contains("different names")
    expect set_bands([small], ratio: "0").status() == 400
    expect guest.get("/bands").text_at("bands.1.name") == "large"
  })
}
