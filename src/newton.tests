// Its bottom is at (1, -2, 3), which is 11.5 lower.
const bowl = Misfit {
  value: 20.0,
  downhill: [3.0, -1.0, 6.0],
  curvature: [[4.0], [2.0, 3.0], [1.0, 1.0, 7.0 / 3.0]],
}

const loose = Leeway { least: -9.0, most: 9.0, stiffness: 0.0 }

fn expect_step(here: Misfit, leeways: [Leeway], expected: [F64]) {
  changes = step(here, leeways) else panic("it's a bowl")
  expect changes.size == expected.size
  for i, change in changes { expect change.is_near(expected[i], 1e-12) }
}

test "a step goes to the bottom of the bowl" {
  expect_step(bowl, [loose; 3], [1.0, -2.0, 3.0])
  expect expected_fall(bowl, [1.0, -2.0, 3.0]).is_near(11.5, 1e-12)
}

test "the others make up for an unknown that can't go far enough" {
  expect_step(bowl, [loose, loose, Leeway { ..loose, most: 1.0 }], [1.25, -1.5, 1.0])
  expect_step(bowl, [loose, loose, Leeway { ..loose, most: 0.0 }], [1.375, -1.25, 0.0])
}

test "an unknown may leave the end of its leeway" {
  expect_step(bowl, [loose, loose, Leeway { ..loose, least: 0.0 }], [1.0, -2.0, 3.0])
}

test "a saddle has no bottom, until stiffness makes it a bowl" {
  saddle = Misfit { value: 1.0, downhill: [3.0, 1.0], curvature: [[1.0], [0.0, -1.0]] }
  expect step(saddle, [loose; 2]) is none
  expect_step(saddle, [Leeway { ..loose, stiffness: 2.0 }; 2], [1.0, 1.0])
}
