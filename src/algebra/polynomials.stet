// Multiplying a polynomial by t - root.
import ../working/truth { is_expansion, value_at }
import ./product { product }
import ./vectors { item }

pub spec fn is_times_factor(before: [Int], root: Int, after: [Int]) -> Bool {
  after.size == before.size + 1
    and every at in 0..after.size { after[at] == item(before, at) - root * item(before, at - 1) }
}

pub proof fn expansion_grows(before: [Int], roots: [Int], root: Int, after: [Int]) {
  require is_expansion(before, roots), is_times_factor(before, root, after)
  claim is_expansion(after, roots + [root])

  prove every t: Int {
    value_at(after, t) == product((roots + [root]).map(each => t - each))
  } by {
    leading_terms_multiply(before, root, after, t, before.size)

    // So both sides have gained a factor of t - root.
    prove value_at(after, t) == value_at(before, t) * (t - root)
    prove (roots + [root]).map(each => t - each)[..roots.size] == roots.map(each => t - each)
  }
}

proof fn leading_terms_multiply(before: [Int], root: Int, after: [Int], t: Int, count: Int) {
  require is_times_factor(before, root, after), 1 <= count <= before.size
  decreases count
  claim value_at(after[..count], t)
    == value_at(before[..count], t) - root * value_at(before[..count - 1], t)

  if count > 1 { leading_terms_multiply(before, root, after, t, count - 1) }
}
