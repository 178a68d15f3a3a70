test "batches have the generator's own draws, however many runs of each are used" (
  seed: u64,
  first_used: RunCount,
) {
  var rng = random.new(seed), batch = Batch.new(), draws = Draws.new(random.new(seed))
  for used in [first_used, 2] {
    draws.fill(used, edit batch.value, (_, _) => {})
    for at in 0..used * run_draws {
      if at % 101 == 0 { expect batch.rng_before(at).stand_in() == rng.stand_in() }
      draw = rng.next()
      expect u64(batch.digest(u32(at))) == ((draw & 0xff) << 24) | (draw >> 40)
    }
  }
}
