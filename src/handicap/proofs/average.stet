// Why sorting the results and adding up the first few gives `rules.best_total`.
part of average

proof fn best_are_lowest(recent: [Result], counted: [Result], others: [Result]) {
  require counted.size > 0, is_permutation(counted + others, recent)
  require every entry in counted { exact_value(entry) <= exact_value(counted[counted.size - 1]) }
  require every entry in others { exact_value(entry) >= exact_value(counted[counted.size - 1]) }

  claim rules.best_total(recent.map(exact_value), counted.size) == counted.sum(exact_value)

  bar = exact_value(counted[counted.size - 1])
  values = recent.map(exact_value)
  permutation_sum(counted + others, recent, entry => max(bar - exact_value(entry), 0))
  prove (counted + others).count(entry => exact_value(entry) < bar) <= counted.size
  prove counted.count(entry => exact_value(entry) <= bar) == counted.size
  prove values.count(value => value < bar) <= counted.size <= values.count(value => value <= bar)
  total_at_bar(values, counted.size, bar)
  shortfall_of_all(counted, bar)
  prove others.sum(entry => max(bar - exact_value(entry), 0)) == 0
  prove shortfall(values, bar) == recent.sum(entry => max(bar - exact_value(entry), 0))
}

// How far the values fall below `bar`, in all. Unlike `best_total`, this plainly ignores order.
spec fn shortfall(values: [Int], bar: Int) -> Int { values.sum(value => max(bar - value, 0)) }

proof fn shortfall_of_all(counted: [Result], bar: Int) {
  require every entry in counted { exact_value(entry) <= bar }

  claim counted.sum(entry => max(bar - exact_value(entry), 0))
    == counted.size * bar - counted.sum(exact_value)
}

proof fn total_at_bar(values: [Int], count: Int, bar: Int) {
  require 0 <= count <= values.size

  claim rules.best_total(values, count) >= count * bar - shortfall(values, bar)
  claim if values.count(value => value < bar) <= count <= values.count(value => value <= bar) {
    rules.best_total(values, count) == count * bar - shortfall(values, bar)
  }

  if values.size > 0 {
    if count < values.size { total_at_bar(values[..values.size - 1], count, bar) }
    if count > 0 { total_at_bar(values[..values.size - 1], count - 1, bar) }
  }
}
