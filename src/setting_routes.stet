// What the lead sets. Rates are worked out when they're asked for, so a change applies to all data.
import error
import server/http { Request, Response, SignedIn, Staff }
import server/verbs { Verbs }
import ./bands { Scale }
import ./calendar { Calendar }
import ./queries { NoQuery }
import ./state { database }

pub fn add_routes(edit router: http.Router<Text>) {
  // allow(mass-assignment): the lead is meant to set every field.
  router.write("PUT /bands", set_bands)
  router.read("GET /bands", show_bands)

  // allow(mass-assignment): the lead is meant to set every field.
  router.write("PUT /calendar", set_calendar)
  router.read("GET /calendar", show_calendar)
}

fn set_bands(lead: Staff<Text>, _query: NoQuery, request: Request, scale: Scale) -> Response {
  database.write(request, lead, (state, _) => {
    state.scale = scale
    http.json_of(200, scale)
  })
}

fn show_bands(_: SignedIn<Text>, _query: NoQuery) -> Scale { error.found(database.state().scale) }

fn set_calendar(
  lead: Staff<Text>,
  _query: NoQuery,
  request: Request,
  calendar: Calendar,
) -> Response {
  database.write(request, lead, (state, _) => {
    state.calendar = calendar
    http.json_of(200, calendar)
  })
}

fn show_calendar(_: SignedIn<Text>, _query: NoQuery) -> Calendar {
  error.found(database.state().calendar)
}
