// The time that researchers have been through for quakes.
import json { Json }
import ./bands { Amplitude, Scale }
import ./retractions { Retraction }
import ./spans { max_length }

// A researcher's word that every quake of at least `min_strength` that could be heard in this time
// has been appended. Finding a window's searches relies on the limit to their length.
pub data Search {
  start: Moment,
  end: Moment,
  min_strength: Amplitude,
  added_by: Text,
  added_at: Moment,
  retraction: Retraction? = none,
} where start < end, end - start <= max_length

pub Search is Json

// A search that would have missed a band's weakest quakes does nothing for that band.
pub spec fn Search.vouches_for(self, scale: Scale, band: Int, moment: Moment) -> Bool {
  @retraction is none
    and @start <= moment < @end
    and 0 <= band < scale.bands.size
    and @min_strength <= scale.bands[band].min_strength
}
