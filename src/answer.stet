// What's known about a matrix because of how it was built.
import ./matrix { Vector }

pub data Answer {
  rank: Int,
  // A basis of the vectors that the matrix sends to zero.
  null_space: List<Vector>,
}
