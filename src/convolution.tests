import random { Rng }

fn any_kernel(edit rng: Rng) -> Kernel {
  var kernel = [F32(0); kernel_size]
  for edit weight in kernel { weight = F32(rng.normal() / 7.0) }
  kernel
}

// The plain version, in F64s.
fn plain_sample(waves: [List<F32>], kernels: [Kernel], at: Size) -> F64 {
  var sum = 0.0
  for i, wave in waves {
    for j, weight in kernels[i] { sum += F64(weight) * F64(wave[at + j]) }
  }

  sum
}

// Seventeen waves need more responses than there are lanes.
test "every sample of a mix is the sum of its filtered waves" {
  count = each(0, 1, 9, 17)
  var rng = random.new(count), waves = List<List<F32>>(), kernels = List<Kernel>()
  var blocks = List.filled(count, Block.new()), mixes = [Block.new(); 2]
  for edit block in blocks {
    var wave = List<F32>()
    for _ in 0..block_samples + kernel_size { wave.push(F32(rng.normal())) }
    block.analyze(wave)
    waves.push(wave)
    kernels.extend([any_kernel(edit rng), any_kernel(edit rng)])
  }

  first = Responses.new(kernels[..count], edit mixes[0])
  second = Responses.new(kernels[count..], edit mixes[0])
  mix(blocks, first, second, edit mixes)
  for m in 0..2 {
    mixes[m].synthesize()
    var positions = List<Int>()
    mixes[m].each_row((at, row) => {
      positions.push(at)
      for k, sample in row {
        expected = plain_sample(waves, kernels[m * count..][..count], at + k)
        expect F64(sample).is_near(expected, 1.5e-6 * F64(count).sqrt())
      }
    })

    expect positions.sorted() == List.filled_by(block_samples / 16, i => 16 * i)
  }
}

// An antenna's partner, its place in the pair and its working memory depend on the number of
// threads.
test "a mix is the same beside any other, whatever its block held before" {
  var rng = random.new(1), blocks = List.filled(3, Block.new()), mixes = [Block.new(); 2]
  for edit block in blocks {
    var wave = List<F32>()
    for _ in 0..block_samples + kernel_size { wave.push(F32(rng.normal())) }
    block.analyze(wave)
  }

  var kernels = List<Kernel>()
  for _ in 0..6 { kernels.push(any_kernel(edit rng)) }
  own = Responses.new(kernels[..3], edit mixes[0])
  other = Responses.new(kernels[3..], edit mixes[0])
  mix(blocks, own, own, edit mixes)
  alone = copy mixes[0]

  for edit block in mixes {
    block.points.fill(Point { re: [F32.nan(); 16], im: [F32.nan(); 16] })
  }

  place = each(0, 1)
  if place == 0 { mix(blocks, own, other, edit mixes) } else { mix(blocks, other, own, edit mixes) }
  expect mixes[place] == alone
}
