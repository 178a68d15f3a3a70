// The text that the command prints.
import ./imaging { Image, half_width }
import ./observation { Plan }
import ./peaks { Peak }
import ./sky { Source }

// A character is about twice as tall as it's wide, so this keeps the map square.
const arcminutes_per_line = 2
const shades = " .:-=+*#%@"

pub fn summary(plan: Plan) -> Text {
  array = plan.telescope
  longest = array.baseline_meters(array.longest_pair())
  """
    {array.size()} antennas up to {longest.to_fixed(0)} m apart listen at 21 cm, with a resolution of {array.resolution().to_fixed(1)}' (arcminutes).
    Each keeps {plan.samples.with_commas()} signs, in {plan.snapshots.with_noun("snapshot", "snapshots")} as the Earth turns.
    In each snapshot, each pair is compared at {plan.lags} lags.

    """
}

pub fn map(image: Image) -> Text {
  border = "      +{"-".repeat(2 * half_width + 1)}+\n"
  var text =
    "The map, with north up and east to the left. \"{shades}\" runs from 0 to 1.\n\n{border}"
  for down in 0..=2 * half_width by arcminutes_per_line {
    text.add("{tick(half_width - down).pad_start(5)} |")
    for across in 0..=2 * half_width { text.push(shade(brightest_in_cell(image, down, across))) }
    text.add("|\n")
  }

  text.add("{border}      ")
  for east in [30, 20, 10, 0, -10, -20, -30] {
    text.add(tick(east).pad_start(if east == 30 { 5 } else { 10 }))
  }

  text + "\n"
}

fn tick(arcminutes: Int) -> Text {
  if arcminutes % 10 == 0 { "{arcminutes}'" } else { "" }
}

fn shade(brightness: F64) -> u8 {
  shades[(brightness * F64(shades.size - 1)).round().to_int_clamped(0, shades.size - 1)]
}

// The cell's middle is this many arcminutes from the top left corner.
fn brightest_in_cell(image: Image, down: Int, across: Int) -> F64 {
  (height, width) = (arcminutes_per_line * image.scale, image.scale)
  (top, left) = (down * image.scale - height / 2, across * image.scale - width / 2)
  var brightest = -F64.infinity()
  for row in max(top, 0)..min(top + height, image.side()) {
    for column in max(left, 0)..min(left + width, image.side()) {
      brightest = max(brightest, image.at(row, column))
    }
  }

  brightest
}

// Lists one more peak than there are sources, to show how high the noise and sidelobes reach.
pub fn findings(image: Image, sources: [Source], resolution: F64) -> Text {
  found = peaks.find(image, sources.size + 1)
  matches = peaks.identify(found, sources, resolution)
  strongest = sources.map(source => source.brightness).max() else 1.0
  var text = """
    The brightest peaks        What was planted
       east   north  bright       east   north  bright   off by

    """
  for i, peak in found {
    text.add("{columns(peak)}    ")
    if matches[i] is some(index) {
      off_by = peak.position.distance_to(sources[index].position)
      text.add("{columns(as_peak(sources[index], strongest))}{number(off_by)}'\n")
    } else {
      text.add("  (noise or a sidelobe)\n")
    }
  }

  for index, source in sources {
    if not matches.has(index) {
      text.add("{"  (not found)".pad_end(27)}{columns(as_peak(source, strongest))}\n")
    }
  }

  count = matches.count(each => each is not none)
  text
    + "\nFound {count} of {sources.size.with_noun("source", "sources")} to within the resolution.\n"
}

// The peak that a perfect map would have.
fn as_peak(source: Source, strongest: F64) -> Peak {
  Peak { position: source.position, brightness: source.brightness / strongest }
}

fn columns(peak: Peak) -> Text {
  "{peak.position.east.to_fixed(2).pad_start(7)}{number(peak.position.north)}{number(peak.brightness)}"
}

fn number(value: F64) -> Text { value.to_fixed(2).pad_start(8) }
