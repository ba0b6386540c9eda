// Builds the text of a survey's files, for tests.
import time { Date }

pub fn date(text: Str) -> Date { Date.parse(text) else panic("that's a date") }

pub fn box(west: Int, south: Int, east: Int, north: Int) -> Text {
  "[[{west}, {south}], [{east}, {south}], [{east}, {north}], [{west}, {north}], [{west}, {south}]]"
}

pub fn feature(name: Str, kind: Str, coordinates: Str) -> Text {
  geometry = "\{\"type\": \"{kind}\", \"coordinates\": {coordinates}}"
  "\{\"type\": \"Feature\", \"properties\": \{\"name\": \"{name}\"}, \"geometry\": {geometry}}"
}

pub fn polygon(name: Str, ring: Str) -> Text { feature(name, "Polygon", "[{ring}]") }

pub fn collection(features: [Text]) -> Text {
  "\{\"type\": \"FeatureCollection\", \"features\": [{features.join(", ")}]}"
}
