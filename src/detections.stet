// The quakes that researchers have found.
import json { Json }
import ./bands { Amplitude }

pub data Detection is Json { time: Moment, strength: Amplitude, added_by: Text, added_at: Moment }
