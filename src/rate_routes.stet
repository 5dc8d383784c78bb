// The quake rates.
import error
import json { Json }
import server/http { Request, SignedIn }
import server/verbs { Verbs }
import ./bands { Amplitude, Scale }
import ./calendar { Calendar }
import ./groups { Grouping, Split }
import ./inputs { Window }
import ./listening { Logbook }
import ./names { Name }
import ./rates
import ./state { database }
import ./tallies { Tallies }

pub fn add_routes(edit router: http.Router<Text>) {
  router.with(inputs.report_options, group => group.read("GET /rates", report))
}

type Seconds = Decimal(6)

data BandRate {
  band: Text,
  min_strength: Amplitude,
  listening_seconds: Seconds,
  quakes: Int,
  left_out: Int,
  quakes_per_hour: F64?,
}

BandRate is Json { writes_null = true }

data Group is Json { season: Name?, hour: Int?, bands: List<BandRate> }
data Report is Json { total: List<BandRate>, groups: List<Group> }

data Wanted is http.Query { by: Split? }

fn report(_: SignedIn<Text>, request: Request, window: Window, wanted: Wanted) -> Report {
  span = window.span()
  database.read(request, state => {
    scale = state.scale else fail error.conflict("the lead hasn't set the bands", code: "no_bands")
    (logbook, detections) = (state.logbook(span), state.quakes_in(span))
    total = band_rates(scale, rates.tally(logbook, detections, scale))
    split = wanted.by else return Report { total, groups: [] }

    calendar = state.calendar
      else fail error.conflict("the lead hasn't set the day length", code: "no_calendar")
    refuse_too_many_days(logbook, calendar)
    grouping = Grouping { calendar, split }
    tallies = rates.tally_groups(logbook, detections, scale, grouping)
    groups = List.filled_by(tallies.size, group => {
      (season, hour) = grouping.label(group)
      Group { season, hour, bands: band_rates(scale, tallies[group]) }
    })

    Report { total, groups }
  })
}

const max_local_days = 200_000

// Splitting takes a step for each local hour, so a day length in the wrong unit could keep it busy
// for hours.
fn refuse_too_many_days(logbook: Logbook, calendar: Calendar) {
  micros = logbook.recorded().sum(piece => piece.micros())
  if micros / calendar.day_seconds.units >= max_local_days {
    fail error.new(
      422,
      "that's 200,000 local days or more, so ask for a shorter window",
      code: "too_many_days",
    )
  }
}

fn band_rates(scale: Scale, tallies: Tallies) -> List<BandRate> {
  List.filled_by(scale.bands.size, band => {
    tally = tallies.bands[band]
    BandRate {
      band: scale.bands[band].name,
      min_strength: scale.bands[band].min_strength,
      listening_seconds: Seconds.units(tally.listening_micros),
      quakes: tally.quakes,
      left_out: tally.left_out,
      quakes_per_hour: tally.quakes_per_hour(),
    }
  })
}
