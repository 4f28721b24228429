// Lemmas that a sum over a report's classes is the same as one over all of the set's.
part of figures

spec fn sum_over(
  done: [Text],
  lines: [Payroll],
  set: ValueSet,
  cents: fn(Int, ClassRate) -> Int,
) -> Int {
  set.classes.entry_list().sum(each => if done.has(each.key) {
    cents(class_payroll(lines, each.key), each.value)
  } else {
    0
  })
}

proof fn one_more_class(
  class: Text,
  done: [Text],
  lines: [Payroll],
  set: ValueSet,
  cents: fn(Int, ClassRate) -> Int,
) {
  require not done.has(class)
  claim if set.classes.get(class) is some(rate) {
    sum_over(done + [class], lines, set, cents)
      == sum_over(done, lines, set, cents) + cents(class_payroll(lines, class), rate)
  }

  if set.classes.position(class) is some(at) {
    sum_differs_at(
      set.classes.entry_list(),
      at,
      each => if (done + [class]).has(each.key) {
        cents(class_payroll(lines, each.key), each.value)
      } else {
        0
      },
      each => if done.has(each.key) {
        cents(class_payroll(lines, each.key), each.value)
      } else {
        0
      },
    )
  }
}

proof fn no_more_classes(done: [Text], lines: [Payroll], set: ValueSet) {
  require every class: Text { done.has(class) or class_payroll(lines, class) == 0 }
  claim sum_over(done, lines, set, expected_cents) == total_expected(lines, set)
  claim sum_over(done, lines, set, expected_primary_cents) == total_expected_primary(lines, set)
}
