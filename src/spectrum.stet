// The different eigenvalues of a matrix, and how many eigenvectors each has.
import big { Integer }
import ./algebra/product { product }

pub data Eigenvalue { value: Int, multiplicity: Int, vector_count: Int }
  where 1 <= vector_count <= multiplicity

// Groups equal values, from the least up. Each has as many eigenvectors as it can, except that the
// rank decides for 0, and that a value which is the only one has a single eigenvector. A full set
// would make that matrix a multiple of the identity, which no step can hide.
pub fn spectrum_of(values: [Int], rank: Int) -> List<Eigenvalue> {
  var different = values.sorted()
  different.dedup()
  different.map(value => {
    multiplicity = values.count(other => other == value)
    vector_count = if value == 0 {
      values.size - rank
    } else if different.size == 1 {
      1
    } else {
      multiplicity
    }

    Eigenvalue { value, multiplicity, vector_count }
  })
}

// This is the determinant, which outgrows an Int as early as the eigenvalues 1 to 21.
pub fn product_of(values: [Int]) -> Integer {
  claim result.value() == product(values)

  var total = Integer.from_int(1)
  for value in values { total = total.mul_int(value) }

  total
}
