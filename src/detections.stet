// The quakes that researchers have found.
import json { Json }
import ./bands { Amplitude }
import ./retractions { Retraction }

// A mistaken detection stays in the catalog, but once it's retracted it's in no rate.
pub data Detection is Json {
  time: Moment,
  strength: Amplitude,
  added_by: Text,
  added_at: Moment,
  retraction: Retraction? = none,
}
