import random
import vectors { Vec3 }
import ./correlator { Count }
import ./imaging { image_drawn_by }
import ./signs { Signs }
import ./sky { source_at }
import ./snapshot { PairCounts }
import ./telescope { Pair, Position }

fn spot_at(east: F64, north: F64) -> Image {
  image_drawn_by(4, position => if position == (Position { east, north }) { 1.0 } else { -0.1 })
}

fn snapshot_of(disagreed: fn(Int) -> Size) -> Snapshot {
  snapshot_with(List.filled_by(20, k => Count {
    lag: 90 + k,
    compared: 6000,
    disagreed: disagreed(90 + k),
  }))
}

fn snapshot_with(counts: [Count]) -> Snapshot {
  Snapshot {
    index: 0,
    hours: 0.0,
    streams: [Signs.new([0b110], 64), Signs.new([u64.max_value()], 64)],
    pairs: [PairCounts { pair: Pair { first: 0, second: 1 }, baseline: Vec3.zero(), counts }],
  }
}

test "signs are shown in the order that they were heard" {
  expect first_signs(snapshot_of(_ => 0))
    .ends_with("  antenna 0  +--{"+".repeat(61)}\n  antenna 1  {"-".repeat(64)}\n")
}

test "the middle lags are plotted against the strongest" {
  plot =
    first_counts(snapshot_of(lag => if lag == 100 { 0 } else if lag == 101 { 4000 } else { 3000 }))
  lines = plot.lines()[4..]
  expect lines.size == 15
  expect lines[0] == "     93      6,000      3,000       0.0000                  |"
  expect lines[7] == "    100      6,000          0       1.0000                  |################"
  expect lines[8] == "    101      6,000      4,000      -0.5000          ########|"
}

test "counts with no correlation at all have no bars" {
  expect not first_counts(snapshot_of(_ => 3000)).contains("#")
}

test "the counts of a snapshot of 250 million samples don't run together" {
  counts = List.filled(16, Count { lag: -51, compared: 249_999_949, disagreed: 124_796_735 })
  plot = first_counts(snapshot_with(counts))
  expect plot.lines()[4].words().list().first_items(4)
    == ["-51", "249,999,949", "124,796,735", "0.0026"]
}

// Returns the word that ends where a heading does.
fn under(heading: Str, headings: Str, line: Str) -> Text? {
  end = (try headings.find_bytes(heading)) + heading.size
  if line.get(end) != ' ' { return none }
  "{try line[..end].split(' ').last()}"
}

type Bits = Int where 0 <= it <= 55

test "lags and counts of any size can be read under their headings" (
  lag_bits: Bits,
  count_bits: Bits,
  seed: u64,
) {
  var rng = random.new(seed), counts = List<Count>()
  for k in 0..lags_shown {
    compared = 1 + rng.below(1 << count_bits)
    counts.push(Count { lag: k - (1 << lag_bits), compared, disagreed: rng.below(compared + 1) })
  }

  plot = first_counts(snapshot_with(counts))
  headings = plot.lines()[3]
  for k, count in counts {
    line = plot.lines()[4 + k]
    expect under("lag", headings, line) == "{count.lag}"
    expect under("compared", headings, line) == count.compared.with_commas()
    expect under("disagreed", headings, line) == count.disagreed.with_commas()
    expect under("correlation", headings, line)
      == spectrum.correlation(count).to_fixed(4).replace("-0.0000", "0.0000")
  }
}

test "progress is right-aligned under its headings, without commas" {
  rows = [
    ProgressRow { snapshots: 4, noise_level: 0.12014, found: 1 },
    ProgressRow { snapshots: 1200, noise_level: 0.00996, found: 1000 },
  ]
  expect progress(rows) == """
    The map emerges as the snapshots add up.

      snapshots  noise level  found
              4       0.1201      1
           1200       0.0100   1000

    """
}

test "a column of progress widens for a number that needs the room" {
  row = ProgressRow { snapshots: 100_000_000_000, noise_level: 12345678.9, found: 1_000_000 }
  expect progress([row]).lines()[2..]
    == ["    snapshots   noise level   found", " 100000000000 12345678.9000 1000000"]
}

test "a spot is drawn beside its own ticks" {
  lines = map(spot_at(20.0, -10.0)).lines().map(line => "{line}")
  drawn = lines[3..].filter(line => line.contains("@"))
  expect drawn == [" -10' |{" ".repeat(12)}@{" ".repeat(52)}|"]
  expect lines[lines.size - 1].find_bytes(" 20'") == 17  // The 0 is under the spot.
}

test "a spot on any pixel is drawn in exactly one character" {
  spot = spot_at(F64(each(-128, -2, 1, 2, 128)) / 4.0, F64(each(-128, -4, 3, 4, 128)) / 4.0)
  expect map(spot).count("@") == 2  // The other is in the legend.
}

test "the findings own up to a source that wasn't found" {
  sources = [source_at(9.0, 9.0, 1.0), source_at(-3.0, 4.5, 4.0)]
  expect findings(spot_at(-3.0, 4.0), sources, 2.0) == """
    The brightest peaks        What was planted
       east   north  bright       east   north  bright   off by
      -3.00    4.00    1.00      -3.00    4.50    1.00    0.50'
      (not found)                 9.00    9.00    0.25

    Found 1 of 2 sources to within the resolution.

    """
}

test "a faint peak is listed as such, even where a source was planted" {
  image = image_drawn_by(1, noise_level: 0.125, position => {
    if position.north == 0.0 and [4.0, 6.0, 8.0].has(position.east) {
      position.east / 8.0
    } else {
      0.0
    }
  })

  sources = [source_at(8.0, 0.0, 8.0), source_at(4.0, 0.0, 4.0)]
  expect findings(image, sources, 1.0) == """
    The brightest peaks        What was planted
       east   north  bright       east   north  bright   off by
       8.00    0.00    1.00       8.00    0.00    1.00    0.00'
       6.00    0.00    0.75      (noise or a sidelobe)
       4.00    0.00    0.50      (too faint to tell from noise)
      (not found)                 4.00    0.00    0.50

    Found 1 of 2 sources to within the resolution.

    """
}

test "every detection is listed and labeled as a peak is, with three decimals" {
  cleaned = CleanedMap {
    image: image_drawn_by(1, noise_level: 0.002, _ => 0.0),
    detections: [(8.0, 1.0), (8.5, 0.0126), (-4.0, 0.0099), (-0.001, 0.0)].map(
      ((east, brightness)) => Peak { position: Position { east, north: 0.0 }, brightness }
    ),
    stop: :floor,
  }

  sources = [source_at(8.0, 0.0, 4.0), source_at(-4.0, 0.0, 0.05)]
  text = after_cleaning(cleaned, sources, 1.0)
  expect text.starts_with(
    "Cleaning made 4 detections, and stopped at the floor.\nThe noise level is 0.0020.\n\n      +-"
  )
  expect text.ends_with("""
    -30'

    The detections             What was planted
       east   north  bright       east   north  bright   off by
       8.00    0.00   1.000       8.00    0.00   1.000    0.00'
       8.50    0.00   0.013      (noise or a sidelobe)
      -4.00    0.00   0.010      (too faint to tell from noise)
       0.00    0.00   0.000      (too faint to tell from noise)
      (not found)                -4.00    0.00   0.013

    Found 1 of 2 sources after cleaning.

    """)
}

test "a position has a minus sign only if it doesn't print as zero" {
  (offset, expected) = each(
    (-0.0, "0.00"),
    (-1e-300, "0.00"),
    (-0.0049, "0.00"),
    (-0.0051, "-0.01"),
    (-2.675, "-2.67"),
    (-10.0, "-10.00"),
  )
  place = Position { east: offset, north: offset }
  image = image_drawn_by(1, position => 1.0 - position.distance_to(place).powi(2) / 1e4)
  text = findings(image, [source_at(offset, offset); 2], 2.0)
  expect not text.contains("-0.00")
  expect text.lines()[2].words().list()[3..5] == [expected; 2]
  expect text.lines()[3].words().list()[2..4] == [expected; 2]
}

test "a correlation has a minus sign only if it doesn't print as zero" (excess: i8) {
  count = Count { lag: 0, compared: 2_000_000, disagreed: 1_000_000 + Int(excess) }
  plot = first_counts(snapshot_with(List.filled(16, count)))
  shown = under("correlation", plot.lines()[3], plot.lines()[4]) else panic("there's a column")
  value = shown.to_float() else panic("it's a number")
  expect shown.starts_with("-") == (value < 0.0)
  expect value.is_near(spectrum.correlation(count), 0.00005)
}
