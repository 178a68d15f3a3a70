// Helpers for vector code.
import math { tau }

pub const lane_count = 8

// Numbers that are worked on side by side.
pub data Lanes { items: [F64; lane_count] = [0.0; lane_count] }
pub data ComplexLanes { re: Lanes = Lanes {}, im: Lanes = Lanes {} }

pub Lanes is vector
pub ComplexLanes is vector

pub inline fn Lanes.filled_by(item: fn(Size) -> F64) -> Lanes {
  var items = [0.0; lane_count]
  for k in 0..lane_count { items[k] = item(k) }
  Lanes { items }
}

pub inline fn Lanes.times(self, other: Lanes) -> Lanes {
  Lanes.filled_by(k => @items[k] * other.items[k])
}

pub inline fn Lanes.sum(self) -> F64 {
  var sum = 0.0
  for item in @items { sum += item }
  sum
}

// Returns the points on the unit circle after these many turns.
pub inline fn ComplexLanes.turned(cycles: Lanes) -> ComplexLanes {
  angles = Lanes.filled_by(k => tau * (cycles.items[k] - cycles.items[k].round()))
  ComplexLanes {
    re: Lanes.filled_by(k => angles.items[k].cos()),
    im: Lanes.filled_by(k => angles.items[k].sin()),
  }
}

pub inline fn ComplexLanes.times(self, other: ComplexLanes) -> ComplexLanes {
  ComplexLanes { re: @re * other.re - @im * other.im, im: @re * other.im + @im * other.re }
}

pub inline fn ComplexLanes.conjugate(self) -> ComplexLanes { ComplexLanes { re: @re, im: -@im } }

// Swaps the rows and columns of a square. Each pass interleaves the top half's rows with the bottom
// half's, and four passes make a transposition.
pub inline fn transposed<T: Plain>(square: [[T; 16]; 16]) -> [[T; 16]; 16] {
  claim every i in 0..16 {
    every k in 0..16 { identical(result[i][k], square[k][i]) }
  }

  interleaved(interleaved(interleaved(interleaved(square))))
}

inline fn interleaved<T: Plain>(square: [[T; 16]; 16]) -> [[T; 16]; 16] {
  var mixed = square
  for i in 0..16 {
    for k in 0..16 {
      column = 8 * (i % 2) + k / 2
      mixed[i][k] = if k % 2 == 0 { square[i / 2][column] } else { square[8 + i / 2][column] }
    }
  }

  mixed
}
