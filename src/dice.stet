// The small random numbers that a simple form is filled with.
import random { Rng }

// Numbers up to this are easy to work with by hand, so a generous limit doesn't bring larger ones.
const largest_tidy = 5

// A determinant that wasn't asked for is a tidy number, times no more than this.
const largest_scale = 2
pub const largest_determinant = largest_tidy * largest_scale

// By this many attempts, the usual kind of form has probably met an obstacle and not just bad luck.
const late_attempt = 50

pub type Dice {
  rng: Rng,
  largest: Int,
  zero_chance: F64,
  coupling_chance: F64,
  // Whether to try a less usual kind of form, as every other late attempt does.
  pub readonly is_unusual: Bool,
}

// Dense forms make the best problems, but only sparse ones fit a tight limit. So each attempt gets
// dice of its own, and those of a later one may roll more zeros.
pub fn Dice.new(take rng: Rng, max_entry: Int, attempt: Int) -> Dice {
  largest = min(rng.between(if attempt == 0 { 3 } else { 1 }, largest_tidy), max_entry)
  zero_chance = rng.float() * min(0.2 + F64(attempt) / 20.0, 1.0)

  // Likewise, a diagonal form has the simplest eigenvectors, so it's tried first.
  coupling_chance = rng.float().powi(2) * min(F64(attempt) / 20.0, 1.0)
  is_unusual = attempt >= late_attempt and attempt % 2 == 1
  Dice { rng, largest, zero_chance, coupling_chance, is_unusual }
}

pub fn Dice.below(edit self, count: Int) -> Int { @rng.below(count) }

pub fn Dice.sign(edit self) -> Int {
  if @rng.below(2) == 0 { 1 } else { -1 }
}

pub fn Dice.nonzero(edit self) -> Int { @sign() * @rng.between(1, @largest) }

pub fn Dice.determinant(edit self) -> Int { @nonzero() * (1 + @below(largest_scale)) }

pub fn Dice.entry(edit self) -> Int {
  if @rng.chance(@zero_chance) { 0 } else { @nonzero() }
}

// Returns entries that aren't all zero, unless there are none.
pub fn Dice.vector(edit self, size: Size) -> List<Int> {
  var entries = List.filled_by(size, _ => @entry())
  if size > 0 { entries[@rng.below(size)] = @nonzero() }
  entries
}

// Returns a number that's at most half as large as the modulus, with either sign.
pub fn Dice.remainder_of(edit self, modulus: i128) -> Int {
  half = Int(modulus.abs() / 2)
  if half == 0 { 0 } else { @sign() * (@rng.below(half) + @rng.below(2)) }
}

// Returns an entry to join two eigenvalues that are `gap` apart. Whatever the matrix's size, a row
// gets about one at most, since each multiplies the size of some eigenvectors.
pub fn Dice.coupling(edit self, gap: i128, size: Int) -> Int {
  if not @rng.chance(@coupling_chance * min(2.0 / F64(size - 1), 1.0)) { return 0 }

  // A simple fraction of the gap keeps the eigenvectors small.
  parts = @rng.between(2, largest_tidy)
  if gap % parts == 0 and @rng.below(2) == 0 {
    @sign() * Int(gap / parts)
  } else {
    @remainder_of(gap)
  }
}

pub fn Dice.shuffled<T: Copy>(edit self, items: [T]) -> List<T> { @rng.sample(items, items.size) }
