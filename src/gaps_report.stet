// Lays out an output's gaps for a person to read.
import ./decimals
import ./gaps { Gap, sample_of }
import ./layout { section }
import ./vocabulary { Variable }
import ./zones { End, Stretch }

pub fn text(inputs: [Variable], output: Variable, gaps: [Gap]) -> Text {
  if gaps.is_empty() {
    return "Some rule applies to {output.name} in every condition.\n"
  }

  header: List<Text> = ["sample", "stands for"]
  section(
    "No rule applies to {output.name} in these conditions:",
    [header] + gaps.map(gap => gap_row(inputs, gap)),
  )
}

// The sample is written as the arguments that `advise` takes.
fn gap_row(inputs: [Variable], gap: Gap) -> List<Text> {
  readings = sample_of(gap)
  var sample = List<Text>(), limits = List<Text>()
  for at, input in inputs {
    sample.push("{input.name}={decimals.exact(readings[at])}")
    if limit_text(input, gap[at]) is some(limit) { limits.push(limit) }
  }

  [sample.join(" "), if limits.is_empty() { "all readings" } else { limits.join(", ") }]
}

// Leaves out a limit that's just an end of the input's range. Returns none if both are.
fn limit_text(input: Variable, stretch: Stretch) -> Text? {
  whole = Stretch.whole(input.range)
  low = decimals.exact(stretch.low.point)
  high = decimals.exact(stretch.high.point)
  if stretch == whole { return none }
  if low == high { return "{input.name} = {low}" }
  if stretch.high == whole.high { return "{input.name} >{or_equal(stretch.low)} {low}" }

  below = "{input.name} <{or_equal(stretch.high)} {high}"
  if stretch.low == whole.low { below } else { "{low} <{or_equal(stretch.low)} {below}" }
}

fn or_equal(end: End) -> Str {
  if end.is_included { "=" } else { "" }
}
