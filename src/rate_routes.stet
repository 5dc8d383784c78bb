// The quake rates.
import error
import json { Json }
import server/http { Request, SignedIn }
import server/verbs { Verbs }
import ./bands { Amplitude, Scale }
import ./inputs { Window }
import ./rates
import ./state { database }
import ./tallies { Tallies }

pub fn add_routes(edit router: http.Router<Text>) { router.read("GET /rates", report) }

type Seconds = Decimal(6)

data BandRate {
  band: Text,
  min_strength: Amplitude,
  listening_seconds: Seconds,
  quakes: Int,
  left_out: Int,
  quakes_per_hour: F64?,
}

BandRate is Json { writes_null = true }

data Report is Json { total: List<BandRate> }

fn report(_: SignedIn<Text>, request: Request, window: Window) -> Report {
  span = window.span()
  database.read(request, state => {
    scale = state.scale else fail error.conflict("the lead hasn't set the bands", code: "no_bands")
    total = rates.tally(state.logbook(span), state.detections_during(span).values(), scale)
    Report { total: band_rates(scale, total) }
  })
}

fn band_rates(scale: Scale, tallies: Tallies) -> List<BandRate> {
  List.filled_by(scale.bands.size, band => {
    tally = tallies.bands[band]
    BandRate {
      band: scale.bands[band].name,
      min_strength: scale.bands[band].min_strength,
      listening_seconds: Seconds.units(tally.listening_micros),
      quakes: tally.quakes,
      left_out: tally.left_out,
      quakes_per_hour: tally.quakes_per_hour(),
    }
  })
}
