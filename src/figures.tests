import ./samples { set_of_2027 }

fn expected_for(lines: [(Str, Amount)], set: ValueSet = set_of_2027()) -> (Usd, Usd) {
  payrolls = lines.map(((class, amount)) => Payroll { class, amount })
  figures = Figures(CodedReport { payrolls, losses: [] }, set)
  (figures.expected, figures.expected_primary)
}

fn actual_for(amounts: [Amount], is_medical_only: Bool = false) -> (Usd, Usd) {
  losses = amounts.map(incurred => CodedLoss { incurred, is_medical_only })
  figures = Figures(CodedReport { payrolls: [], losses }, set_of_2027())
  (figures.primary, figures.excess)
}

test "each class's payroll is added up before it's rounded" {
  expect expected_for([]) == (0, 0)
  expect expected_for([("8810", 4.99)]) == (0, 0)
  expect expected_for([("8810", 2.50), ("5403", 1000000), ("8810", 2.50)]) == (25000.01, 10000.01)
  expect expected_for([("8810", 5), ("8810", 5)]) == (0.01, 0.01)
}

test "each class is rounded by itself" {
  expect expected_for([("8810", 5), ("5403", 0.20)]) == (0.02, 0.01)
}

test "each loss is cut to the limit and split by itself" {
  expect actual_for([20000]) == (20000, 0)
  expect actual_for([20000.01]) == (20000, 0.01)
  expect actual_for([each(250000, 250000.01)]) == (20000, 230000)
  expect actual_for([300000, 300000, 5000]) == (45000, 460000)
}

test "each part of a medical-only loss counts at 30%, after the limit and the split" {
  expect actual_for([20000.05], is_medical_only: true) == (6000, 0.02)
  expect actual_for([300000], is_medical_only: true) == (6000, 69000)
  expect actual_for([0.05, 0.05, 0.01], is_medical_only: true) == (0.04, 0)
}

test "the largest payroll and loss fit" {
  most = Amount(Usd.units(Int.max_value()))
  var set = ValueSet { ..set_of_2027(), split: each(0, most), loss_limit: most }
  set.classes["5403"] = ClassRate { class: "5403", rate: 100, primary_share: 1 }
  report = CodedReport {
    payrolls: [Payroll { class: "5403", amount: most }],
    losses: [CodedLoss { incurred: most, is_medical_only: false }],
  }

  expect Figures(report, set) == Figures {
    expected: most,
    expected_primary: most,
    primary: set.split,
    excess: most - set.split,
  }
}
