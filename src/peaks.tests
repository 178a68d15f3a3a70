import ./imaging { dark_image, image_drawn_by }
import ./sky { source_at }

fn peak_at(east: F64, brightness: F64 = 1.0) -> Peak {
  Peak { position: Position { east, north: 0.0 }, brightness }
}

fn blurred(sources: [Source]) -> Image {
  image_drawn_by(1, position => {
    var sum = 0.0
    for source in sources {
      sum += source.brightness * max(0.0, 1.0 - position.distance_to(source.position).powi(2) / 9.0)
    }

    sum
  })
}

test "peaks are placed between pixels, brightest first" {
  sources = [source_at(-29.8, 30.0, 0.5), source_at(10.3, -4.25), source_at(0.0, 12.0, 0.2)]
  found = find(blurred(sources), 2)
  expect found.size == 2
  expect found[0].position.distance_to(sources[1].position) < 1e-9
  expect found[1].position.distance_to(sources[0].position) < 1e-9
}

test "a source midway between four pixels makes one peak" {
  expect find(blurred([source_at(0.5, 0.5)]), 9).map(peak => peak.position)
    == [Position { east: 0.5, north: 0.5 }]
}

test "a dark map has no peaks" { expect find(dark_image(1), 9).is_empty() }

test "a peak is matched with the nearest source within the resolution" {
  sources = [source_at(0.0, 0.0), source_at(1.0, 0.0), source_at(20.0, 0.0)]
  expect identify([peak_at(0.8), peak_at(22.1), peak_at(18.0)], sources, 2.0, 0.1).verdicts
    == [:source(1), :noise_or_sidelobe, :source(2)]
}

test "a source is matched only once" {
  expect identify([peak_at(1.0), peak_at(0.0)], [source_at(0.0, 0.0)], 2.0, 0.1).verdicts
    == [:source(0), :noise_or_sidelobe]
}

test "a peak stands for a source from exactly five times the noise level" {
  sources = [source_at(0.0, 0.0), source_at(20.0, 0.0)]
  expect identify([peak_at(0.0, 0.625), peak_at(20.0, 0.624999)], sources, 2.0, 0.125).verdicts
    == [:source(0), :too_faint]
}

test "a source is found only by a listed peak that stands above the noise" {
  spots = [0.0, 10.0, 20.0, 30.0].map(east => source_at(east, 0.0, 1.0 - east / 40.0))
  (noise_level, planted, found) = each(
    (0.0, "0 30", 1),
    (0.0, "0 10 30", 3),
    (0.1, "0 10 30", 2),
    (0.3, "0 10 30", 0),
    (0.0, "", 0),
  )
  sky = blurred(spots)
  image = Image.filled_by(1, noise_level, (row, column) => sky.at(row, column))
  sources = spots.filter(spot => planted.words().has("{spot.position.east}"))
  expect findings_in(image, sources, 2.0).count_found() == found
}

test "of the brightest pixels, the first in reading order is taken, even on the edge" {
  tied = [(-32.0, 5.0), (9.0, 4.0), (32.0, -32.0)]
  image = image_drawn_by(2, at => if tied.has((at.east, at.north)) { -1.0 } else { -2.0 })
  expect brightest_pixel(image)
    == Peak { position: Position { east: -32.0, north: 5.0 }, brightness: -1.0 }
}

// Whole numbers, and few of them, so that ties and exact quarters are common.
data Spot { east: Int where 0 <= it <= 4, brightness: Int where 1 <= it <= 8 }

test "a peak stands for the nearest, brightest and first free source of a quarter its brightness" (
  seen: List<Spot>,
  planted: List<Spot>,
) {
  found = seen.map(spot => peak_at(F64(spot.east), F64(spot.brightness) / 8.0))
  sources = planted.map(spot => source_at(F64(spot.east), 0.0, F64(spot.brightness)))
  strongest = planted.map(spot => spot.brightness).max() else 1
  verdicts = identify(found, sources, 2.0, 0.05).verdicts
  for i, peak in seen {
    var ranked = List<(Int, Int, Int)>()
    for index, source in planted {
      distance = (source.east - peak.east).abs()
      is_bright_enough = 4 * 8 * source.brightness >= peak.brightness * strongest
      if distance <= 2 and is_bright_enough and not verdicts[..i].has(:source(index)) {
        ranked.push((distance, -source.brightness, index))
      }
    }

    expect verdicts[i] == match ranked.min() {
      _ if peak.brightness < 2 => Verdict.too_faint
      some(best) => Verdict.source(best.2)
      none => Verdict.noise_or_sidelobe
    }
  }
}
