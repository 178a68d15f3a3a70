test "a transposed square has each row as a column" {
  var square = [[(0, 0); 16]; 16]
  for i in 0..16 {
    for k in 0..16 { square[i][k] = (i, k) }
  }

  for i, row in transposed(square) {
    for k, item in row { expect item == (k, i) }
  }
}
