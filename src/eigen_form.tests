import big { Integer }
import random
import ./oracle
import ./spectrum { spectrum_of }

fn check_form(values: [Int], rank: Int, vector_counts: [Int]) {
  for seed in 0..30 {
    var dice = Dice.new(random.new(seed), max_entry: 9, attempt: seed)
    form = EigenForm.draw(spectrum_of(values, rank), edit dice) else panic("the values are small")
    expect oracle.rank_of(form.matrix.rows) == rank
    expect form.eigenspaces.map(space => Int(space.vectors.size)) == vector_counts
    for space in form.eigenspaces {
      expect oracle.rank_of(space.vectors) == space.vectors.size
      for vector in space.vectors {
        stretched = vector.map(entry => Integer.from_int(entry * space.value))
        expect oracle.product(form.matrix.rows, vector) == stretched
      }
    }
  }
}

test "a form has a full set of eigenvectors where it can" {
  check_form([5, -5, 2, 9], rank: 4, vector_counts: [1, 1, 1, 1])
  check_form([7, 2, 7, 0], rank: 3, vector_counts: [1, 1, 2])
}

test "an eigenvalue that's the only one has a single eigenvector" {
  check_form([3, 3, 3], rank: 3, vector_counts: [1])
}

test "the rank decides how many eigenvectors 0 has" {
  rank = each(1..=3)
  check_form([0, 4, 0, 0], rank, vector_counts: [4 - rank, 1])
}
