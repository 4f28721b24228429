// Checks a report's classes and medical_only marks, and joins them to its amounts.
import json
import ./reports { Amount, Filing, Report }
import ./values { ValueSet }

pub data Payroll { class: Text, amount: Amount }
pub data CodedLoss { incurred: Amount, is_medical_only: Bool }
pub data CodedReport { payrolls: List<Payroll>, losses: List<CodedLoss> }

// Why no mod can be worked out from a report whose amounts are sound.
pub data BadCode { filing: Filing, problem: Text }

BadCode is Shown {
  fn text(self) -> Text { "filing {@filing} can't be used for a mod: {@problem}" }
}

// Whether every class is in the set, and every loss is known to be medical-only or not.
pub spec fn has_good_codes(report: Report, set: ValueSet) -> Bool {
  report.codes is some(codes)
    and codes.classes is :sound(classes)
    and codes.kinds is :sound(kinds)
    and (every class in classes { class is :named(name) and set.classes.has(name) })
    and every kind in kinds { kind is not :unreadable }
}

// Whether these are all of the report's lines, each with its own code.
pub spec fn CodedReport.is_from(self, report: Report) -> Bool {
  report.exposures is :sound(exposures)
    and report.losses is :sound(losses)
    and report.codes is some(codes)
    and codes.classes is :sound(classes)
    and codes.kinds is :sound(kinds)
    and @payrolls.size == exposures.size == classes.size
    and @losses.size == losses.size == kinds.size
    and (every i, line in @payrolls {
      line.amount == exposures[i].payroll and classes[i] == :named(line.class)
    })
    and every i, loss in @losses {
      loss.incurred == losses[i].incurred and loss.is_medical_only == (kinds[i] is :medical_only)
    }
}

fn class_problem(class: reports.Class, set: ValueSet) -> Text {
  match class {
    :named(name) => "is {json.quote(name)}, which isn't in the values effective {set.effective}"
    :not_text(_) => "must be text"
    :absent => "is needed"
  }
}

// The report has to have sound amounts, and to have been read with its codes.
pub fn CodedReport.new(report: Report, set: ValueSet) -> CodedReport {
  claim succeeds == has_good_codes(report, set)
  claim if succeeds { result.is_from(report) }
  claim if succeeds {
    every line in result.payrolls { set.classes.has(line.class) }
  }

  (:sound(exposures), :sound(losses), some(codes)) = (report.exposures, report.losses, report.codes)
    else panic("a mod needs a sound report and its codes")
  filing = report.filing
  classes = codes.classes.items(problem => BadCode { filing, problem })
  kinds = codes.kinds.items(problem => BadCode { filing, problem })
  if classes.size != exposures.size or kinds.size != losses.size { panic("each line has one code") }

  var coded = CodedReport { payrolls: [], losses: [] }
  for i, class in classes {
    if class is :named(name) and set.classes.has(name) {
      coded.payrolls.push(Payroll { class: name, amount: exposures[i].payroll })
    } else {
      fail BadCode { filing, problem: "exposures[{i}].class {class_problem(class, set)}" }
    }
  }

  for i, kind in kinds {
    if kind is :unreadable {
      fail BadCode { filing, problem: "losses[{i}].medical_only must be true or false" }
    }

    coded.losses.push(CodedLoss {
      incurred: losses[i].incurred,
      is_medical_only: kind is :medical_only,
    })
  }

  coded
}
