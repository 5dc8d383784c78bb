// Helpers that read what the server sends.
import json { Json }
import server/scenarios { Reply, TestClient }
import ./requests { lead, period }

// An error's status, code and field.
pub fn refusal(reply: Reply) -> Text {
  "{reply.status()} {reply.text_at("error")} {reply.text_at("field")}"
}

// These are written out from README.md, so that a change to what's sent is noticed.
pub data SentRate is Json {
  band: Text,
  min_strength: F64,
  listening_seconds: F64,
  unsearched_seconds: F64,
  quakes: Int,
  left_out: Int,
  quakes_per_hour: F64?,
}

pub data SentGroup is Json { season: Text?, hour: Int?, bands: List<SentRate> }

pub data SentReport is Json {
  searched_only: Bool,
  total: List<SentRate>,
  below_bands: Int,
  groups: List<SentGroup>,
}

pub fn sent_report(query: Str = "") -> SentReport {
  json.decode_strict<SentReport>(lead().get("/rates?{query}").body)
}

// A band's `listening_seconds`, `unsearched_seconds`, `quakes`, `left_out` and `quakes_per_hour`.
pub type Figures = (F64, F64, Int, Int, F64?)

// Each band's figures, in the total of the report for this query or in one of its groups.
pub fn figures(query: Str = "", group: Int? = none) -> List<Figures> {
  sent = sent_report(query)
  rates = if group is some(index) { sent.groups[index].bands } else { sent.total }
  rates.map(rate => {
    (
      rate.listening_seconds,
      rate.unsearched_seconds,
      rate.quakes,
      rate.left_out,
      rate.quakes_per_hour,
    )
  })
}

pub fn has_noise(readings: [Text]) -> Bool {
  lead().get("/noise").json_at("items") == "[{readings.join(",")}]"
}

// The whole of a list of intervals, as pairs of hours.
pub fn has_hours(path: Str, hours: [(Int, Int)]) -> Bool {
  items = hours.map(((start, end)) => period(start, end)).join(",")
  lead().get(path).body == "\{\"items\":[{items}],\"next_from\":null}"
}

// Follows `next` to the end of a list, and returns one field of each item, a page at a time.
pub fn pages_of(client: TestClient, query: Str, field: Str, after: Str = "") -> List<Text> {
  var pages = List<Text>(), cursor = Text(after)
  loop {
    page = client.get("{query}&cursor={cursor}")
    fields = List.filled_by(page.int_at("items.size"), i => page.text_at("items.{i}.{field}"))
    pages.push(fields.join(" "))
    if page.json_at("next") == "null" { return pages }
    expect pages.size < 10  // A list that ignored its cursor would never end.
    cursor = page.text_at("next")
  }
}
