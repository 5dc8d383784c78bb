// Retracting detections and searches.
import tasks
import server/scenarios
import ../main { with_server }
import ./replies { figures, pages_of, refusal }
import ./requests {
  EntryList, detect, enroll, hour, large, lead, noise, post_noise, post_search, retract, set_bands,
  small,
}
import ./samples { Team, partly_searched, set_up, ten_calm_hours }

with scenarios

test "a retracted detection leaves the rates, stays in the catalog and can be replaced" {
  with_server(() => {
    (ann, bo) = (enroll("ann", "researcher"), enroll("bo", "researcher"))
    _ = (set_bands([small, large]), post_noise(enroll("pipeline", "pipeline"), [noise(0, 2, 1)]))
    _ = detect(ann, "a", 1, 50)
    expect retract(bo, :detections, "a").status() == 403
    expect retract(ann, :detections, "b").status() == 404
    expect retract(ann, :detections, "a").status() == 200
    expect retract(lead(), :detections, "a").text_at("retraction.by") == "ann"

    expect detect(ann, "a", 1, 50).text_at("error") == "name_taken"
    expect detect(ann, "a2", 1, 5).status() == 201
    expect figures() == [(7200, 7200, 1, 0, 0.5), (7200, 7200, 0, 0, 0)]
    expect bo.get("/detections").text_at("items.0.retraction.reason") == "mistyped"
  })
}

test "a new key under an author's name may retract their detections only as a researcher" {
  with_server(() => {
    _ = (detect(enroll("ann", "researcher"), "a", 1, 5), lead().delete("/keys/ann"))
    (role, status) = each(("researcher", 200), ("guest", 403), ("pipeline", 403))
    expect retract(enroll("ann", role), :detections, "a").status() == status
    expect lead().get("/detections").contains("mistyped") == (status == 200)
  })
}

test "a search is retracted once, by its author or the lead, and stays in the list" {
  with_server(() => {
    Team { pipeline, ann, bo, guest } = set_up(ten_calm_hours)
    _ = (post_search(ann, "a", 0, 4, 2), post_search(bo, "b", 3, 9, 20))
    for other in [bo, guest, pipeline] { expect retract(other, :searches, "a").status() == 403 }
    expect ann.post("/searches/a/retraction", "\{}").status() == 400
    retracted = retract(ann, :searches, "a")
    expect retracted.status() == 200 and retracted.text_at("retraction.reason") == "mistyped"
    expect retracted.text_at("retraction.by") == "ann"
    expect retract(lead(), :searches, "a").body == retracted.body

    expect pages_of(guest, "/searches?", "name") == ["a b"]
    expect guest.get("/searches").json_at("items.0") == retracted.body
    expect pages_of(guest, "/searches?from={hour(4)}", "name") == ["b"]
    again = post_search(ann, "a", 0, 4, 2)
    expect again.status() == 409 and again.text_at("error") == "name_taken"

    by_lead = retract(lead(), :searches, "b")
    expect by_lead.status() == 200 and by_lead.text_at("retraction.by") == "lead"
    expect retract(ann, :searches, "c").status() == 404
    expect not guest.get("/detections").contains("retraction")  // They have the same names.
  })
}

test "a new key under an author's name may retract their searches only as a researcher" {
  with_server(() => {
    _ = (post_search(enroll("ann", "researcher"), "a", 0, 4, 2), lead().delete("/keys/ann"))
    (role, status) = each(("researcher", 200), ("guest", 403), ("pipeline", 403))
    expect retract(enroll("ann", role), :searches, "a").status() == status
    expect lead().get("/searches").contains("mistyped") == (status == 200)
  })
}

test "a retraction is judged by its reason, its name and then its caller, and the first one stands" {
  with_server(() => {
    Team { ann, bo, .. } = set_up(partly_searched)
    (list, noun) = each((EntryList.detections, "detection"), (EntryList.searches, "search"))
    for name in ["a", "z"] {
      expect refusal(bo.post("/{list.name}/{name}/retraction", "\{}")) == "400 bad_request reason"
    }

    expect retract(bo, list, "z").status() == 404
    refused = retract(bo, list, "a")
    expect refused.status() == 403
    expect refused.text_at("message") == "only its author or the lead may retract a {noun}"

    expect retract(lead(), list, "a", "first").status() == 200
    again = retract(ann, list, "a", "second")
    expect again.status() == 200 and again.text_at("retraction.reason") == "first"
    expect again.text_at("retraction.by") == "lead"
    expect retract(bo, list, "a").status() == 403
  })
}

test "if its author and the lead retract a search at once, both are shown the one that's kept" {
  with_server(() => {
    callers = [enroll("ann", "researcher"), lead()]
    _ = post_search(callers[0], "a", 0, 4, 2)
    replies = simulate(only: [], () => tasks.map_index(2, i => retract(callers[i], :searches, "a")))
    expect replies.all(reply => lead().get("/searches").json_at("items") == "[{reply.body}]")
  })
}
