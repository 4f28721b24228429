// A year's expected and actual losses, and the primary part of each.
part proofs/figures

import ./coded { CodedReport, CodedLoss, Payroll }
import ./reports { Amount, Usd }
import ./values { ClassRate, ValueSet }

pub data Figures { expected: Amount, expected_primary: Amount, primary: Amount, excess: Amount }
  where expected_primary <= expected

// ## The rules, in cents

// A quotient to the nearest whole number, with halves rounded up.
pub spec fn rounded(numerator: Int, denominator: Int) -> Int {
  if denominator <= 0 { 0 } else { (2 * numerator + denominator).floor_div(2 * denominator) }
}

pub spec fn class_payroll(lines: [Payroll], class: Text) -> Int {
  lines.sum(line => if line.class == class { line.amount.units } else { 0 })
}

spec fn expected_cents(payroll: Int, class: ClassRate) -> Int {
  rounded(payroll * class.rate.units, 1_000_000)
}

spec fn expected_primary_cents(payroll: Int, class: ClassRate) -> Int {
  rounded(expected_cents(payroll, class) * class.primary_share.units, 10_000)
}

spec fn total_expected(lines: [Payroll], set: ValueSet) -> Int {
  set.classes.entry_list().sum(each => expected_cents(class_payroll(lines, each.key), each.value))
}

spec fn total_expected_primary(lines: [Payroll], set: ValueSet) -> Int {
  set.classes.entry_list()
    .sum(each => expected_primary_cents(class_payroll(lines, each.key), each.value))
}

spec fn counted_cents(part: Int, loss: CodedLoss) -> Int {
  if loss.is_medical_only { rounded(part * 30, 100) } else { part }
}

spec fn primary_cents(loss: CodedLoss, set: ValueSet) -> Int {
  counted_cents(min(min(loss.incurred.units, set.loss_limit.units), set.split.units), loss)
}

spec fn excess_cents(loss: CodedLoss, set: ValueSet) -> Int {
  counted_cents(max(min(loss.incurred.units, set.loss_limit.units) - set.split.units, 0), loss)
}

pub spec fn Figures.are_of(self, report: CodedReport, set: ValueSet) -> Bool {
  @expected.units == total_expected(report.payrolls, set)
    and @expected_primary.units == total_expected_primary(report.payrolls, set)
    and @primary.units == report.losses.sum(loss => primary_cents(loss, set))
    and @excess.units == report.losses.sum(loss => excess_cents(loss, set))
}

// ## Working them out

fn payroll_by_class(lines: [Payroll]) -> Map<Text, Usd> {
  claim every class: Text {
    (result.get(class) else 0).units == class_payroll(lines, class)
  }

  var payrolls = Map<Text, Usd>()
  for line in lines { payrolls.get_or_insert(line.class, 0) += line.amount }
  payrolls
}

fn expected_losses(payroll: Usd, class: ClassRate) -> (Usd, Usd) {
  require payroll >= 0
  claim result.0.units == expected_cents(payroll.units, class)
  claim result.1.units == expected_primary_cents(payroll.units, class)

  expected = payroll.mul_div(class.rate.units, 100 * 10_000, :half_up) else never
  (expected, expected.mul_div(class.primary_share.units, 10_000, :half_up) else never)
}

const medical_only_percent = 30

// Returns the loss's primary and excess parts, as they count.
fn split_loss(loss: CodedLoss, set: ValueSet) -> (Usd, Usd) {
  claim result.0.units == primary_cents(loss, set) and result.1.units == excess_cents(loss, set)

  limited = min(loss.incurred, set.loss_limit)
  primary = min(limited, set.split)
  percent = if loss.is_medical_only { medical_only_percent } else { 100 }
  (
    primary.mul_div(percent, 100, :half_up) else never,
    (limited - primary).mul_div(percent, 100, :half_up) else never,
  )
}

// No figure is more than the report's total payroll or losses, so each fits if those do.
pub fn Figures.new(report: CodedReport, set: ValueSet) -> Figures {
  claim result.are_of(report, set)

  var figures = Figures { expected: 0, expected_primary: 0, primary: 0, excess: 0 }
  payrolls = payroll_by_class(report.payrolls)
  spec var done: [Text] = []
  for class, payroll in payrolls {
    invariant every name: Text {
      done.has(name) == (payrolls.has(name) and not _rest.has(name))
    }

    invariant figures.expected.units == sum_over(done, report.payrolls, set, expected_cents)
    invariant figures.expected_primary.units
      == sum_over(done, report.payrolls, set, expected_primary_cents)
    invariant figures.primary == 0 and figures.excess == 0

    proof one_more_class(class, done, report.payrolls, set, expected_cents)
    proof one_more_class(class, done, report.payrolls, set, expected_primary_cents)
    spec done = done + [class]
    (expected, expected_primary) = expected_losses(payroll, set.classes[class])
    figures.expected += expected
    figures.expected_primary += expected_primary
  }

  proof no_more_classes(done, report.payrolls, set)
  for loss in report.losses {
    (primary, excess) = split_loss(loss, set)
    figures.primary += primary
    figures.excess += excess
  }

  figures
}

// ## What must hold

// It makes no difference how a class's payroll is split into lines, or what order lines are in.
pub proof fn layout_is_ignored(one: CodedReport, other: CodedReport, set: ValueSet) {
  require every class: Text {
    class_payroll(one.payrolls, class) == class_payroll(other.payrolls, class)
  }

  require is_permutation(one.losses, other.losses)

  claim every figures: Figures { figures.are_of(one, set) == figures.are_of(other, set) }
}

// Whether the expected losses are the same, and neither part of the actual ones is lower.
pub spec fn Figures.are_no_better(self, than: Figures) -> Bool {
  @expected == than.expected
    and @expected_primary == than.expected_primary
    and @primary >= than.primary
    and @excess >= than.excess
}

spec fn is_no_better(after: CodedReport, before: CodedReport, set: ValueSet) -> Bool {
  every earlier: Figures {
    every later: Figures {
      if earlier.are_of(before, set) and later.are_of(after, set) { later.are_no_better(earlier) }
    }
  }
}

pub proof fn adding_a_loss_never_helps(
  before: CodedReport,
  after: CodedReport,
  at: Int,
  set: ValueSet,
) {
  require after.payrolls == before.payrolls
  require 0 <= at < after.losses.size and after.losses.without(at) == before.losses

  claim is_no_better(after, before, set)
}

pub proof fn raising_losses_never_helps(before: CodedReport, after: CodedReport, set: ValueSet) {
  require after.payrolls == before.payrolls and after.losses.size == before.losses.size
  require every i, loss in after.losses {
    loss.incurred >= before.losses[i].incurred
      and loss.is_medical_only == before.losses[i].is_medical_only
  }

  claim is_no_better(after, before, set)
}
