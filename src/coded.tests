import ./answers
import ./samples { set_of_2027 }
import ./wire

// Filing 3, whose first exposure and loss are sound, and whose second have these other fields.
fn coded_with(exposure: Str, loss: Str) -> CodedReport {
  exposures = [wire.exposure("9", `"8810"`), wire.object("\"payroll\": 0, {exposure}")]
  losses = [wire.loss("2"), wire.object("\"incurred\": 0, {loss}")]
  body = wire.answer([wire.filed(3, 2024, losses, exposures)])
  CodedReport(answers.read(body, :codes).reports[0], set_of_2027())
}

test "each amount is joined to its own code" {
  expect coded_with(`"class": "5403"`, `"medical_only": true`) == CodedReport {
    payrolls: [Payroll { class: "8810", amount: 9 }, Payroll { class: "5403", amount: 0 }],
    losses: [
      CodedLoss { incurred: 2, is_medical_only: false },
      CodedLoss { incurred: 0, is_medical_only: true },
    ],
  }
}

test "a bad class is named, even on a payroll of zero" {
  unknown = "which isn't in the values effective 2027-01-01"
  (field, problem) = each(
    (`"other": 1`, "exposures[1].class is needed"),
    (`"class": null`, "exposures[1].class is needed"),
    (`"class": 5403`, "exposures[1].class must be text"),
    (`"class": "5403", "class": "5403"`, "exposures[1].class appears twice"),
    (`"class": "05403"`, "exposures[1].class is \"05403\", {unknown}"),
    (`"class": "5403\n"`, "exposures[1].class is \"5403\\n\", {unknown}"),
    (`"class": ""`, "exposures[1].class is \"\", {unknown}"),
  )
  expect coded_with(field, `"other": 1`) fails BadCode { filing: 3, problem }
}

test "a bad medical_only is named, even on a loss of zero" {
  (field, problem) = each(
    (`"medical_only": "yes"`, "losses[1].medical_only must be true or false"),
    (`"medical_only": 1`, "losses[1].medical_only must be true or false"),
    (`"medical_only": true, "medical_only": true`, "losses[1].medical_only appears twice"),
  )
  expect coded_with(`"class": "5403"`, field) fails BadCode { filing: 3, problem }
}
