// Reads a survey from a file, which may have come from anywhere.
import json
import ./survey { Survey }

pub fn read(text: Str) -> Survey? { json.try_decode<Survey>(text) }
