// The product of a list of numbers, which doesn't depend on their order.

pub spec fn product(values: [Int]) -> Int {
  claim (result == 0) == values.has(0)

  last = values.last() else return 1
  product(values[..values.size - 1]) * last
}

pub proof fn order_keeps_product(first: [Int], second: [Int]) {
  require is_permutation(first, second)
  decreases first.size
  claim product(first) == product(second)

  if first.last() is some(last) and second.find_where(value => value == last) is some(at) {
    order_keeps_product(first[..first.size - 1], second.without(at))
    product_without(second, at)
  }
}

proof fn product_without(values: [Int], at: Int) {
  require 0 <= at < values.size
  decreases values.size
  claim product(values) == product(values.without(at)) * values[at]

  last = values.size - 1
  if at < last { product_without(values[..last], at) }
}
