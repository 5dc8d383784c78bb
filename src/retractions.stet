// The record that a detection or a search has been taken back.
import json { Json }

pub type Reason = Text where 1 <= it.size <= 1000

pub data Retraction is Json { reason: Reason, by: Text, at: Moment }
