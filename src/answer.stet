// What's known about a matrix because of how it was built.
import big { Integer }
import ./matrix { Vector }

pub data Answer {
  rank: Int,
  // This is none unless the matrix is square.
  determinant: Integer?,
  // A basis of the vectors that the matrix sends to zero.
  null_space: List<Vector>,
  // These go from the least eigenvalue up. There are none unless eigenvalues were asked for.
  eigenspaces: List<Eigenspace> = [],
}

pub data Eigenspace {
  value: Int,
  // How many times the value is a root of the characteristic polynomial.
  multiplicity: Int,
  // A basis of the vectors that the matrix stretches by the value.
  vectors: List<Vector>,
}
