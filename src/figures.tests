// Writes a series or an index in short, as in "100 110e 104.5". An "e" marks an estimate.
import json

// `digits` is an index as it's published, with four places.
pub fn figure(digits: Str, is_estimate: Bool) -> Text {
  expect digits.cut('.').1?.size == 4
  digits.without_trailing_zeros() + if is_estimate { "e" } else { "" }
}

// `body` is a series or an index, as JSON.
pub fn figures(body: Str) -> Text {
  reply = json.parse(body)
  var written = List<Text>()
  for point in reply.at("points").items() {
    written.push(figure("{point.at("index").json()}", point.at("estimated").bool()))
  }

  written.join(" ")
}
