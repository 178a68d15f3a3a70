// The text that the command prints.
import ./cleaning { CleanedMap }
import ./imaging { Image, half_width }
import ./observation { Observation, ProgressRow }
import ./peaks { Findings, Peak }
import ./plan { Plan }
import ./sky { Source }
import ./snapshot { Snapshot }
import ./spectrum

// A character is about twice as tall as it's wide, so this keeps the map square.
const arcminutes_per_line = 2
const shades = " .:-=+*#%@"

const antennas_shown = 3
const signs_shown = 64
const lags_shown = 15
const longest_bar = 16

// Returns the report, whose sections have a blank line between them.
pub fn whole(plan: Plan, sources: [Source], observed: Observation, cleaned: CleanedMap?) -> Text {
  resolution = plan.telescope.resolution()
  var sections: List<Text> = [
    summary(plan),
    first_signs(observed.glimpse),
    first_counts(observed.glimpse),
  ]
  if observed.progress is some(rows) { sections.push(progress(rows)) }
  sections.push(map(observed.image))
  sections.push(findings(observed.image, sources, resolution))
  if cleaned is some(cleaned_map) {
    sections.push(after_cleaning(cleaned_map, sources, resolution))
  }

  sections.join("\n")
}

fn summary(plan: Plan) -> Text {
  array = plan.telescope
  longest = array.baseline_meters(array.longest_pair())
  """
    {array.size()} antennas up to {longest.to_fixed(0)} m apart listen at 21 cm, and resolve {array.resolution().to_fixed(1)} arcminutes (').
    Each keeps {plan.samples.with_commas()} signs, in {plan.snapshots.with_noun("snapshot", "snapshots")} as the Earth turns.
    In each snapshot, each pair is compared at {plan.lags} lags.

    """
}

fn first_signs(snapshot: Snapshot) -> Text {
  var text = "Alone, each antenna's signs look like coin tosses.\n\n"
  for antenna, stream in snapshot.streams.first_items(antennas_shown) {
    text.add("  antenna {antenna}  {stream.spell(signs_shown)}\n")
  }

  text
}

// Plots the first pair's middle lags, which is where the sky shows.
fn first_counts(snapshot: Snapshot) -> Text {
  counted = snapshot.pairs[0]
  shown = counted.counts[counted.counts.size / 2 - lags_shown / 2..][..lags_shown]
  var strongest = F64.smallest_normal()
  for count in shown {
    strongest = max(strongest, spectrum.correlation(count).abs())
  }

  lags = aligned("lag", shown.map(count => "{count.lag}"), 7)
  compared = aligned("compared", shown.map(count => count.compared.with_commas()), 11)
  disagreed = aligned("disagreed", shown.map(count => count.disagreed.with_commas()), 11)
  var text = """
    Two antennas disagree half of the time, except at lags near a source's delay.
    Here are antennas {counted.pair.first} and {counted.pair.second}, in the first snapshot.

    {lags.heading}{compared.heading}{disagreed.heading}  correlation

    """
  for i, count in shown {
    correlation = spectrum.correlation(count)
    text.add("{lags.cells[i]}{compared.cells[i]}{disagreed.cells[i]}")
    text.add("{decimal(correlation, 4).pad_start(13)}  {bar(correlation / strongest)}\n")
  }

  text
}

data Column { heading: Text, cells: List<Text> }

// Pads a column on the left. It's widened if a cell would have no space before it.
fn aligned(heading: Str, cells: [Text], usual_width: Size) -> Column {
  var width: Int = usual_width
  for cell in cells { width = max(width, cell.size + 1) }
  Column { heading: heading.pad_start(width), cells: cells.map(cell => cell.pad_start(width)) }
}

// Draws a value from -1 to 1, to the left or the right of an axis.
fn bar(value: F64) -> Text {
  marks = "#".repeat((value.abs() * F64(longest_bar)).round().to_int_clamped(0, longest_bar))
  if value < 0.0 { "{marks.pad_start(longest_bar)}|" } else { "{" ".repeat(longest_bar)}|{marks}" }
}

fn progress(rows: [ProgressRow]) -> Text {
  snapshots = aligned("snapshots", rows.map(row => "{row.snapshots}"), 11)
  noise = aligned("noise level", rows.map(row => decimal(row.noise_level, 4)), 13)
  found = aligned("found", rows.map(row => "{row.found}"), 7)
  var text = "The map emerges as the snapshots add up.\n\n"
  text.add("{snapshots.heading}{noise.heading}{found.heading}\n")
  for i in 0..rows.size {
    text.add("{snapshots.cells[i]}{noise.cells[i]}{found.cells[i]}\n")
  }

  text
}

fn map(image: Image) -> Text {
  "All of the pairs together make a map, with north up and east to the left.\n"
    + "Its shades \"{shades}\" run from 0 to 1.\n\n{framed(image)}"
}

fn framed(image: Image) -> Text {
  border = "      +{"-".repeat(2 * half_width + 1)}+\n"
  var text = copy border
  for down in 0..=2 * half_width by arcminutes_per_line {
    text.add("{tick(half_width - down).pad_start(5)} |")
    for across in 0..=2 * half_width { text.push(shade(brightest_in_cell(image, down, across))) }
    text.add("|\n")
  }

  text.add("{border}      ")
  for east in [30, 20, 10, 0, -10, -20, -30] {
    text.add(tick(east).pad_start(if east == 30 { 5 } else { 10 }))
  }

  text + "\n"
}

fn tick(arcminutes: Int) -> Text {
  if arcminutes % 10 == 0 { "{arcminutes}'" } else { "" }
}

fn shade(brightness: F64) -> u8 {
  shades[(brightness * F64(shades.size - 1)).round().to_int_clamped(0, shades.size - 1)]
}

// The cell's middle is this many arcminutes from the top left corner.
fn brightest_in_cell(image: Image, down: Int, across: Int) -> F64 {
  (height, width) = (arcminutes_per_line * image.scale, image.scale)
  (top, left) = (down * image.scale - height / 2, across * image.scale - width / 2)
  var brightest = -F64.infinity()
  for row in max(top, 0)..min(top + height, image.side()) {
    for column in max(left, 0)..min(left + width, image.side()) {
      brightest = max(brightest, image.at(row, column))
    }
  }

  brightest
}

fn findings(image: Image, sources: [Source], resolution: F64) -> Text {
  comparison(:peaks, peaks.findings_in(image, sources, resolution))
}

fn after_cleaning(cleaned: CleanedMap, sources: [Source], resolution: F64) -> Text {
  made = cleaned.detections.size.with_noun("detection", "detections")
  outcome = "Cleaning made {made}, and stopped at the {cleaned.stop.name}.\n"
  if cleaned.detections.is_empty() { return outcome }
  noise_level = cleaned.image.noise_level
  "{outcome}The noise level is {decimal(noise_level, 4)}.\n\n{framed(cleaned.image)}\n"
    + comparison(:detections, peaks.identify(cleaned.detections, sources, resolution, noise_level))
}

// `places` is how many decimals a brightness has.
table Listing | heading: Str          | places: Size | ending: Str {
  peaks       | "The brightest peaks" | 2            | "to within the resolution"
  detections  | "The detections"      | 3            | "after cleaning"
}

// Lists what was found beside what was planted.
fn comparison(listing: Listing, found: Findings) -> Text {
  var text = """
    {listing.heading.pad_end(27)}What was planted
       east   north  bright       east   north  bright   off by

    """
  for i, peak in found.peaks {
    beside = match found.verdicts[i] {
      :source(index) => {
        source = found.planted[index]
        "{columns(source, listing)}{number(peak.position.distance_to(source.position))}'"
      }
      :too_faint => "  (too faint to tell from noise)"
      :noise_or_sidelobe => "  (noise or a sidelobe)"
    }

    text.add("{columns(peak, listing)}    {beside}\n")
  }

  for source in found.not_found() {
    text.add("{"  (not found)".pad_end(27)}{columns(source, listing)}\n")
  }

  sources = found.planted.size.with_noun("source", "sources")
  text + "\nFound {found.count_found()} of {sources} {listing.ending}.\n"
}

fn columns(peak: Peak, listing: Listing) -> Text {
  brightness = decimal(peak.brightness, listing.places).pad_start(8)
  "{decimal(peak.position.east, 2).pad_start(7)}{number(peak.position.north)}{brightness}"
}

fn number(value: F64) -> Text { decimal(value, 2).pad_start(8) }

// A number that prints as zero has no minus sign. Rounding it first would move some ties.
fn decimal(value: F64, places: Size) -> Text {
  zero = 0.0.to_fixed(places)
  if value.abs().to_fixed(places) == zero { zero } else { value.to_fixed(places) }
}
