// The quakes that researchers have found.
import json { Json }
import ./bands { Amplitude }

pub type Reason = Text where 1 <= it.size <= 1000

pub data Retraction is Json { reason: Reason, by: Text, at: Moment }

// A mistaken detection stays in the catalog, but once it's retracted it's in no rate.
pub data Detection is Json {
  time: Moment,
  strength: Amplitude,
  added_by: Text,
  added_at: Moment,
  retraction: Retraction? = none,
}
