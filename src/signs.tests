test "each negative voltage sets its own bit" {
  at = each(0..16)
  var voltages = [F32(0.5); 16]
  voltages[at] = -0.001
  expect pack(voltages) == u16(1) << at
}

test "zero volts counts as positive" {
  expect pack([F32(0.0); 16]) == 0
  expect pack([-F32(0.0); 16]) == 0
}

test "samples run from the low bit of the first word" {
  stream = Signs.new([0b10, 0b01], 66)
  expect List.filled_by(66, i => i).filter(i => stream.is_negative(i)) == [1, 64]
}
