import ./ziggurat { point_error }

type ReadSize = Int where 0 <= it <= longest_read

fn plain_normals(seed: u64, silence: Size, count: Size) -> List<F32> {
  var rng = random.new(seed), numbers = List.filled(silence, F32(0))
  while numbers.size < count { numbers.push(F32(rng.normal())) }
  numbers
}

// Each read is a count and a step.
fn check_reads(seed: u64, silence: Size, reads: [(Size, Size)]) {
  expected = plain_normals(seed, silence, reads.sum(read => read.0))
  var stream = Normals.new(random.new(seed), silence), scratch = Scratch.new(), at = 0
  for (count, step) in reads {
    stream.read(count, step, edit scratch.value)
    for i in 0..count {
      expect scratch.numbers[i].is_near(expected[at + i], point_error)
    }

    for i in [at, at + count / 2, at + count - 1] {
      if max(at, silence) <= i < at + count {
        var replayed = stream.replay(i - silence)
        expect F32(replayed.normal()) == expected[i]
      }
    }

    at += step
  }
}

test "reads of any sizes give the generator's numbers" (
  seed: u64,
  silence: u8,
  sizes: [(ReadSize, ReadSize); 3],
) {
  check_reads(seed, silence, sizes.map(((a, b)) => (max(a, b), min(a, b))))
}

// About one batch in 70 ends on a draw that needs the next batch's first.
test "a long stream of short batches stays in step with the generator" {
  check_reads(each(1, 2), 0, List.filled(300, (400, 400)))
}

test "a long stream of full batches stays in step with the generator" {
  check_reads(3, 500, List.filled(40, (longest_read, longest_read - 64)))
}

test "a number that begins with a batch's last draw takes the rest from the next batch" {
  var spills = 0
  for seed in 0..120 {
    var stream = Normals.new(random.new(seed)), scratch = Scratch.new()
    stream.read(longest_read, longest_read, edit scratch.value)
    if stream.spent > 0 {
      spills += 1
      check_reads(u64(seed), 0, [(longest_read, longest_read), (500, 500)])
    }
  }

  expect spills > 0
}

// Which streams share a scratch depends on the number of threads.
test "what a scratch held before makes no difference" (seed: u64, sizes: [ReadSize; 2]) {
  var stream = Normals.new(random.new(seed)), rng = random.stream(seed, 1)
  var twin = copy stream
  for count in sizes {
    var clean = Scratch.new(), dirty = Scratch.new()
    dirty.value.scribble(edit rng)
    stream.read(count, count, edit clean.value)
    twin.read(count, count, edit dirty.value)
    expect dirty.numbers[..count] == clean.numbers[..count]
    expect twin.held == stream.held and twin.spent == stream.spent
    expect twin.marks.map(mark => (mark.position, mark.rng.stand_in()))
      == stream.marks.map(mark => (mark.position, mark.rng.stand_in()))
  }
}

fn Scratch.scribble(edit self, edit rng: Rng) {
  var other = Draws.new(random.new(rng.next()))
  @draw(edit other, runs, 0)
  @numbers.fill(F32.nan())
  for edit byte in @doubt_bits { byte = u8.wrap(rng.next()) }
  for edit doubt in @doubts { doubt = u16.wrap(rng.next()) }
  for edit verdict in @verdicts { verdict = u16.wrap(rng.next()) }
  for edit flag in @is_dropped { flag = u8.wrap(rng.next()) }
}
