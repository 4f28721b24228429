import random
import ./model
import ./shapes { decimal_fields, field_names }
import ./wire

// The one report of an answer, whose exposure and loss have these members.
fn report_with(exposure: Str, loss: Str, detail: Detail) -> Report {
  report = wire.filed(1, 2024, losses: [wire.object(loss)], exposures: [wire.object(exposure)])
  read(wire.answer([report]), detail).reports[0]
}

test "a class is text, and anything else leaves the payroll sound" {
  (field, class) = each(
    (`"class": "5403"`, Class.named("5403")),
    (`"class": "\u0035403"`, Class.named("5403")),
    (`"class": " 5403"`, Class.named(" 5403")),
    (`"class": 5403`, Class.not_text("5403")),
    (`"class": 5.4030e3`, Class.not_text("5403")),
    (`"class": [ "5403" ]`, Class.not_text(`["5403"]`)),
    (`"class": "\ud800"`, Class.not_text(`"\ud800"`)),
    (`"class": null`, Class.absent),
    (`"medical_only": 7`, Class.absent),
  )
  report = report_with(`"payroll": 9, ` + field, `"incurred": 2`, :codes)
  expect report.exposures == :sound([Exposure { payroll: 9 }])
  expect report.codes?.classes == some(:sound([class]))
}

test "medical_only is true, false, null or absent, and anything else leaves the loss sound" {
  (field, kind) = each(
    (`"medical_only": true `, LossKind.medical_only),
    (`"medical_only": false`, LossKind.ordinary),
    (`"medical_only": null`, LossKind.ordinary),
    (`"class": 7`, LossKind.ordinary),
    (`"medical_only": "true"`, LossKind.unreadable),
    (`"medical_only": 0`, LossKind.unreadable),
  )
  report = report_with(`"payroll": 9`, `"incurred": 2, ` + field, :codes)
  expect report.losses == :sound([Loss { incurred: 2 }])
  expect report.codes?.kinds == some(:sound([kind]))
}

test "codes are ignored unless they're asked for, even beside bad amounts" {
  (payroll, incurred) = (`"payroll": ` + each("9", "-9"), `"incurred": ` + each("2", "-2"))
  code = each(`"5403"`, "true", "7", `true, "class": 1, "medical_only": 1`)
  expect report_with(
    "{payroll}, \"class\": {code}",
    "{incurred}, \"medical_only\": {code}",
    :amounts,
  ) == report_with(payroll, incurred, :amounts)
}

test "reports differ if their codes do, however they're spelled, even beside bad amounts" {
  (payroll, incurred) = (`"payroll": ` + each("9", "-9"), `"incurred": ` + each("2", "-2"))
  (class, medical_only, is_same) = each(
    (`"\u0035403", "medical_only": true`, `false, "class": 7`, true),
    (`"5403"`, "null", true),
    (`"8810"`, "false", false),
    ("5403", "false", false),
    (`"5403"`, "true", false),
    (`"5403"`, `"no"`, false),
  )
  original = report_with(payroll + `, "class": "5403"`, incurred, :codes)
  twin = report_with(
    "{payroll}, \"class\": {class}",
    "{incurred}, \"medical_only\": {medical_only}",
    :codes,
  )
  expect (twin == original) == is_same
}

test "a code that's given twice is bad, and leaves the amounts sound" {
  report = report_with(
    `"payroll": 9, "class": "5403", "class": "8810"`,
    `"incurred": 2, "medical_only": true, "medical_only": false`,
    :codes,
  )
  expect report.totals() == reports.Totals { filing: 1, payroll: 9, losses: 2 }
  expect report.codes?.classes is some(:bad(bad))
    and bad.problem == "exposures[0].class appears twice"
  expect report.codes?.kinds is some(:bad(bad))
    and bad.problem == "losses[0].medical_only appears twice"
}

test "the amounts that are respelled and fingerprinted are just those of an exposure and a loss" {
  listed = amount_fields.map(name => "{name}")
  expect decimal_fields<Exposure>() + decimal_fields<Loss>() == listed
  expect field_names<RawAmounts>() == listed
}

// Each of these is put in a list of exposures, and of losses.
table Sample      | fields: Str {
  sound           | `"NAME": <1250.50>`
  negative        | `"NAME": <-5>`
  too_fine        | `"NAME": <0.0000001>`
  too_large       | `"NAME": <92233720368547758.08>`
  twice           | `"NAME": <7>, "NAME": <7>`
  escaped         | `"note": "\"NAME\": \\", "p\u0061yroll": <7>, "incurr\u0065d": <7>`
  codes_twice     | `"NAME": <7>, "class": "1", "class": "1", "medical_only": true, "medical_only": true`
  before_a_number | `"NAME": <7>}, 7, {"NAME": <7>`
}

test "however its amounts are spelled, a report is the same one, even if it's bad" (
  samples: List<Sample>,
  detail: Detail,
  seed: u64,
) {
  var rng = random.new(seed)
  lines = samples.map(sample => sample.fields).join("}, \{")
  (exposures, losses) = (lines.replace("NAME", "payroll"), lines.replace("NAME", "incurred"))
  plain = [exposures, losses].map(list => list.replace("<", "").replace(">", ""))
  expect report_with(model.spelled(exposures, edit rng), model.spelled(losses, edit rng), detail)
    == report_with(plain[0], plain[1], detail)
}

// NOTES.md's form of a number, for texts whose only digit is 0.
fn is_number(text: Str) -> Bool {
  (digits, exponent) = text.replace("E", "e").replace("-", "+").cut('e')
  unsigned = digits.trim_prefix("+")
  unsigned.count(".") <= 1
    and are_zeros(unsigned.replace(".", ""))
    and are_zeros((exponent else "0").trim_prefix("+"))
}

fn are_zeros(text: Str) -> Bool { not text.is_empty() and text.bytes.all(byte => byte == '0') }

test "a text in quotes is an amount exactly if it has a number's form" {
  var texts: List<Text> = [""]
  for _ in 0..=5 {
    for text in texts {
      report = report_with("\"payroll\": \"{text}\"", `"incurred": 2`, :amounts)
      expect (text, report.exposures == :sound([Exposure { payroll: 0 }]))
        == (text, is_number(text))
    }

    texts = texts.flat_map(text => "0.eE+- ,".char_list().map(next => "{text}{next}"))
  }
}
