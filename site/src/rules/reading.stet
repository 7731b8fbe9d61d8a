// Reads the text that a logbook was saved as.
import json
import ./logbook { Logbook }

pub fn read(text: Str) -> Logbook? { json.try_decode<Logbook>(text) }
