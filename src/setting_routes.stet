// What the lead sets. Rates are worked out when they're asked for, so a change applies to all data.
import error
import json { Json }
import server/http { Request, Response, SignedIn, Staff }
import server/verbs { Verbs }
import ./bands { BandSetting, Scale }
import ./calendar { Calendar }
import ./queries { NoQuery }
import ./state { database }

pub fn add_routes(edit router: http.Router<Text>) {
  // allow(mass-assignment): the lead is meant to set every field.
  router.write("PUT /bands", set_bands)
  router.read("GET /bands", show_bands)

  // allow(mass-assignment): the lead is meant to set every field.
  router.write("PUT /calendar", set_calendar)
  router.read("GET /calendar", show_calendar)

  router.write("PUT /counting", set_counting)
  router.read("GET /counting", show_counting)
}

fn set_bands(lead: Staff<Text>, _query: NoQuery, request: Request, new: BandSetting) -> Response {
  scale = new.scale() catch clash {
    (weaker, stronger) = (new.bands[clash.band - 1].name, new.bands[clash.band].name)

    // A Name is short and plain, so it's safe in a reply or a log.
    reason =
      error.any_text("band {stronger} must not need quieter noise than a weaker band, {weaker}")
    fail error.with_field(error.bad_request(reason), "bands[{clash.band}]")
  }

  database.write(request, lead, (state, _) => {
    state.scale = scale
    http.json_of(200, scale)
  })
}

fn show_bands(_: SignedIn<Text>, _query: NoQuery) -> Scale { error.found(database.state().scale) }

fn set_calendar(
  lead: Staff<Text>,
  _query: NoQuery,
  request: Request,
  calendar: Calendar,
) -> Response {
  database.write(request, lead, (state, _) => {
    state.calendar = calendar
    http.json_of(200, calendar)
  })
}

fn show_calendar(_: SignedIn<Text>, _query: NoQuery) -> Calendar {
  error.found(database.state().calendar)
}

data Counting is Json { searched_only: Bool }

fn set_counting(
  lead: Staff<Text>,
  _query: NoQuery,
  request: Request,
  counting: Counting,
) -> Response {
  database.write(request, lead, (state, _) => {
    state.searched_only = counting.searched_only
    http.json_of(200, counting)
  })
}

fn show_counting(_: SignedIn<Text>, _query: NoQuery) -> Counting {
  Counting { searched_only: database.state().searched_only }
}
