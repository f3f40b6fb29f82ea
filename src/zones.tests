import ./helpers { ratio, span }

fn described(zones: [Zone]) -> Text {
  zones
    .map(zone => {
      Stretch { low, high } = zone.stretch
      opening = if low.is_included { "[" } else { "(" }
      closing = if high.is_included { "]" } else { ")" }
      "{opening}{low.point}, {high.point}{closing} {zone.levels.map(level => Int(level))}"
    })
    .join("; ")
}

expect described(zones_of(span(0, 9), [])) == "[0, 9] []"
expect Stretch.whole(span(0, 9)).sample() == ratio(9, 2)

test "words that overlap share a zone" {
  expect described(zones_of(span(0, 9), [Shape { fall: span(2, 5) }, Shape { rise: span(2, 5) }]))
    == "[0, 2] [2, 0]; (2, 5) [1, 1]; [5, 9] [0, 2]"
}

test "words that only touch leave a zone of one point" {
  expect described(zones_of(span(0, 9), [Shape { fall: span(0, 5) }, Shape { rise: span(5, 9) }]))
    == "[0, 0] [2, 0]; (0, 5) [1, 0]; [5, 5] [0, 0]; (5, 9) [0, 1]; [9, 9] [0, 2]"
}
