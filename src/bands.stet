// Strength bands, and how quiet it has to be to hear each of them.
import json { Json }
import ./names { Name }

// A quake's strength or a noise level, in whichever unit the team uses for both. It's a decimal so
// that a level that's right on a band's limit isn't left to rounding.
pub type Amplitude = Decimal(6) where 0 <= it <= 1_000_000_000

const max_amplitude: Amplitude = 1_000_000_000

pub type Ratio = Decimal(3) where 0 < it <= 1_000_000

// A band with no `signal_to_noise` of its own follows the scale's.
pub data Band is Json { name: Name, min_strength: Amplitude, signal_to_noise: Ratio? = none }

fn Band.ratio(self, shared_ratio: Ratio) -> Ratio { @signal_to_noise else shared_ratio }

fn Band.is_heard(self, shared_ratio: Ratio, noise: Amplitude) -> Bool {
  i128(noise.units) * @ratio(shared_ratio).units <= i128(@min_strength.units) * 1000
}

// The highest level that a reading can have and still be quiet enough for this band.
fn Band.noise_limit(self, shared_ratio: Ratio) -> Amplitude {
  claim every noise: Amplitude { (noise <= result) == @is_heard(shared_ratio, noise) }

  limit = @min_strength.units * 1000 / @ratio(shared_ratio).units
  Amplitude.units(min(limit, max_amplitude.units))
}

const max_bands = 32

// The bands as the lead sends them. Each runs from its `min_strength` up to, but not including, the
// next one's. Their ratios may still clash, since a `where` couldn't say which do.
pub data BandSetting { signal_to_noise: Ratio, bands: List<Band> }
  where 1 <= bands.size <= max_bands, "must have 1 to 32 bands",
    every j in 0..bands.size {
      every i in 0..j { bands[i].min_strength < bands[j].min_strength }
    }, "bands must go from weakest to strongest",
    every j in 0..bands.size {
      every i in 0..j { bands[i].name != bands[j].name }
    }, "bands must have different names"

pub BandSetting is Json

// A setting whose ratios don't clash, so that no band has less listening time than a weaker one.
pub type Scale = BandSetting
  where every j in 0..it.bands.size {
    every i in 0..j {
      it.bands[i].noise_limit(it.signal_to_noise) <= it.bands[j].noise_limit(it.signal_to_noise)
    }
  }

// `band` needs quieter noise than the band just below it.
pub data Clash { band: Size }

pub fn BandSetting.scale(self) -> Scale {
  claim succeeds == every band in 1..@bands.size { not @clashes_at(band) }
  claim if succeeds { result == self }
  claim if fails Clash { band } {
    1 <= band < @bands.size
      and @clashes_at(band)
      and every weaker in 1..band { not @clashes_at(weaker) }
  }

  limits = @bands.map(band => band.noise_limit(@signal_to_noise))
  for band in 1..limits.size {
    // Comparing neighbors is enough to put every pair in order.
    invariant every j in 0..band {
      every i in 0..j { limits[i] <= limits[j] }
    }

    if limits[band] < limits[band - 1] { fail Clash { band } }
  }

  self
}

// Whether some level would be quiet enough for the band just below this one, and not for this one.
spec fn BandSetting.clashes_at(self, band: Int) -> Bool {
  1 <= band < @bands.size and any noise: Amplitude {
    @bands[band - 1].is_heard(@signal_to_noise, noise)
      and not @bands[band].is_heard(@signal_to_noise, noise)
  }
}

// A band is heard only when its weakest quake would be. Otherwise some of its quakes would be
// missed during its listening time, and its rate would be too low.
pub fn Scale.hears(self, band: Size, noise: Amplitude) -> Bool {
  require band < @bands.size
  claim result == @is_quiet_for(band, noise)

  @bands[band].is_heard(@signal_to_noise, noise)
}

// The ratio's units are thousandths.
pub spec fn Scale.is_quiet_for(self, band: Int, noise: Amplitude) -> Bool {
  0 <= band < @bands.size
    and noise.units * (@bands[band].signal_to_noise else @signal_to_noise).units
      <= @bands[band].min_strength.units * 1000
}

// How many bands this noise drowns out. They're always the weakest ones.
pub fn Scale.count_drowned(self, noise: Amplitude) -> Size {
  claim result <= @bands.size
  claim every band in 0..@bands.size { (band >= result) == @is_quiet_for(band, noise) }

  @bands.find_where(band => band.is_heard(@signal_to_noise, noise)) else @bands.size
}

// Returns none for a quake that's weaker than every band.
pub fn Scale.band_of(self, strength: Amplitude) -> Size? {
  claim every band in 0..@bands.size { (result == some(band)) == @is_in_band(band, strength) }
  claim if result is some(band) { band < @bands.size }

  @bands.find_last_where(band => band.min_strength <= strength)
}

pub spec fn Scale.is_in_band(self, band: Int, strength: Amplitude) -> Bool {
  0 <= band < @bands.size
    and @bands[band].min_strength <= strength
    and (band + 1 == @bands.size or strength < @bands[band + 1].min_strength)
}

pub proof fn stronger_bands_are_heard_too(
  scale: Scale,
  weak: Size,
  strong: Size,
  noise: Amplitude,
) {
  require weak <= strong < scale.bands.size
  claim if scale.hears(weak, noise) { scale.hears(strong, noise) }
}

// Two bands that have the same ratio, or both follow the shared one, are always in order.
pub proof fn one_ratio_never_clashes(weak: Band, strong: Band, shared_ratio: Ratio) {
  require weak.signal_to_noise == strong.signal_to_noise, weak.min_strength < strong.min_strength
  claim weak.noise_limit(shared_ratio) <= strong.noise_limit(shared_ratio)
}
