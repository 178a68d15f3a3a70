// Helpers for vector code.

// Swaps the rows and columns of a square. Each pass interleaves the top half's rows with the bottom
// half's, and four passes make a transposition.
pub inline fn transposed<T: Plain>(square: [[T; 16]; 16]) -> [[T; 16]; 16] {
  claim every i in 0..16 {
    every k in 0..16 { identical(result[i][k], square[k][i]) }
  }

  interleaved(interleaved(interleaved(interleaved(square))))
}

inline fn interleaved<T: Plain>(square: [[T; 16]; 16]) -> [[T; 16]; 16] {
  var mixed = square
  for i in 0..16 {
    for k in 0..16 {
      column = 8 * (i % 2) + k / 2
      mixed[i][k] = if k % 2 == 0 { square[i / 2][column] } else { square[8 + i / 2][column] }
    }
  }

  mixed
}
