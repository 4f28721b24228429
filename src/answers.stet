// Reads the JSON of the bureau's answer, which README.md describes.
import json { Json, RawJson }
import time { Date }
import ./numbers
import ./reports { BadLines, Class, Codes, Exposure, Filing, Lines, Loss, LossKind, Report }

// How much of each line is read: just its amount, or its class or medical_only too.
pub type Detail = amounts | codes

pub data Answer<R> { policy: Text, inception: Date, reports: List<R> }
pub Answer<R: Json> is Json

// A report as it's sent. A raw one has its lists still as JSON, so that one may be bad.
pub data Entry<E, L> {
  filing: Filing,
  policy_year: time.Year,
  corrects: Filing? = none,
  exposures: E,
  losses: L,
}

pub type SoundEntry = Entry<List<Exposure>, List<Loss>>
type RawEntry = Entry<RawJson?, RawJson?>

// Each of these two has to name every amount in an Exposure or a Loss, as a test checks.
const amount_fields: [Str] = ["payroll", "incurred"]
data RawAmounts is Json { payroll: RawJson?, incurred: RawJson? }

fn respelled(list: RawJson) -> Text { numbers.respell(list, amount_fields) }

// Returns a bad list's amounts without its other fields, or all of it if they can't be picked out.
fn amounts_fingerprint(list: Str) -> Text {
  json.encode(json.decode<List<RawAmounts>>(list)) catch _ { list }
}

fn bad_lines<T: Owned>(take problem: Text, take fingerprint: Text) -> Lines<T> {
  :bad(Box.of(BadLines { problem, fingerprint }))
}

// Whether a raw list means these items, as it was sent or once its numbers are respelled.
spec fn means<T: Json>(list: RawJson, items: List<T>) -> Bool {
  json.means(json.unmarked(list.text()), items) or json.means(json.unmarked(respelled(list)), items)
}

// Whether these are the lines that a raw list means, or are bad and it means none.
spec fn is_read_as<T: Json>(raw: RawJson?, lines: Lines<T>) -> Bool {
  match lines {
    :sound(items) => raw is some(list) and means(list, items)
    :bad(_) => if raw is some(list) {
      every items: List<T> { not means(list, items) }
    }
  }
}

fn read_lines<T: Json + Owned>(raw: RawJson?, name: Str) -> Lines<T> {
  claim is_read_as(raw, result)

  list = raw else return bad_lines("{name} is needed", fingerprint: "")

  // Most lists can be read as they're sent, which is quicker.
  { return :sound(json.decode<List<T>>(list.text())) } catch _ {}

  plain = respelled(list)
  :sound(json.decode<List<T>>(plain) catch e {
    reason = if e.path.is_empty() { "must be a list" } else { "{e.reason}" }
    return bad_lines("{name}{e.path} {reason}", amounts_fingerprint(plain))
  })
}

data RawClass is Json { class: RawJson? }
data RawKind is Json { medical_only: RawJson? }

fn class_of(line: RawClass) -> Class {
  class = line.class else return :absent
  if class.text() == "null" { return :absent }

  // A lenient reader would take half a surrogate pair for another character.
  :named(json.decode_strict<Text>(class.text()) catch _ {
    return :not_text(numbers.fingerprint(class))
  })
}

fn kind_of(line: RawKind) -> LossKind {
  match line.medical_only?.text() else "null" {
    "true" => :medical_only
    "false" | "null" => :ordinary
    else => :unreadable
  }
}

// These are only bad if the list has bad amounts too, or a line gives its code twice. The codes
// can't be picked out then, so the whole list is the fingerprint.
fn read_codes<S: Json + Owned, T: Owned>(
  raw: RawJson?,
  name: Str,
  code_of: fn(S) -> T,
) -> Lines<T> {
  list = raw else return :sound([])
  lines = list.decode<List<S>>() catch e {
    return bad_lines("{name}{e.path} {e.reason}", fingerprint: respelled(list))
  }

  :sound(lines.map(code_of))
}

fn codes_of(entry: RawEntry, detail: Detail) -> Box<Codes>? {
  if detail is :amounts { return none }
  Box.of(Codes {
    classes: read_codes(entry.exposures, "exposures", class_of),
    kinds: read_codes(entry.losses, "losses", kind_of),
  })
}

// Whether an answer is just what these sound entries say.
pub spec fn matches_sound(answer: Answer<Report>, sent: Answer<SoundEntry>) -> Bool {
  answer.policy == sent.policy
    and answer.inception == sent.inception
    and answer.reports.size == sent.reports.size
    and every i, entry in sent.reports {
      report = answer.reports[i]
      report.filing == entry.filing
        and report.policy_year == entry.policy_year
        and report.corrects == entry.corrects
        and report.exposures == :sound(entry.exposures)
        and report.losses == :sound(entry.losses)
        and report.codes is none
    }
}

spec fn matches_raw(answer: Answer<Report>, sent: Answer<RawEntry>, detail: Detail) -> Bool {
  answer.policy == sent.policy
    and answer.inception == sent.inception
    and answer.reports.size == sent.reports.size
    and every i, entry in sent.reports {
      report = answer.reports[i]
      report.filing == entry.filing
        and report.policy_year == entry.policy_year
        and report.corrects == entry.corrects
        and is_read_as(entry.exposures, report.exposures)
        and is_read_as(entry.losses, report.losses)
        and (report.codes is none) == (detail is :amounts)
    }
}

// Whether the body has just this policy, inception and reports.
pub spec fn says(body: [u8], answer: Answer<Report>, detail: Detail) -> Bool {
  (detail is :amounts and any sent: Answer<SoundEntry> {
    json.means(json.unmarked(body), sent) and matches_sound(answer, sent)
  }) or (json.decode<Answer<RawEntry>>(body) returns sent and matches_raw(answer, sent, detail))
}

fn read_raw(body: [u8], detail: Detail) -> Answer<Report> {
  claim if succeeds {
    json.decode<Answer<RawEntry>>(body) returns sent and matches_raw(result, sent, detail)
  }

  claim if json.decode<Answer<RawEntry>>(body) returns _ { succeeds }

  sent = json.decode<Answer<RawEntry>>(body)
  Answer {
    policy: sent.policy,
    inception: sent.inception,
    reports: sent.reports.map(entry => Report {
      filing: entry.filing,
      policy_year: entry.policy_year,
      corrects: entry.corrects,
      exposures: read_lines<Exposure>(entry.exposures, "exposures"),
      losses: read_lines<Loss>(entry.losses, "losses"),
      codes: codes_of(entry, detail),
    }),
  }
}

// The amounts of a sound answer are read in one pass. Otherwise each list is read by itself.
pub fn read(body: [u8], detail: Detail) -> Answer<Report> {
  claim if succeeds { says(body, result, detail) }

  // Without codes, a sound answer is never refused, and none of its figures are called bad.
  claim every sent: Answer<SoundEntry> {
    if detail is :amounts
        and is_utf8(json.unmarked(body))
        and json.means(json.unmarked(body), sent) {
      succeeds and matches_sound(result, sent)
    }
  }

  // No answer is refused for its bad figures or its codes.
  claim if json.decode<Answer<RawEntry>>(body) returns _ { succeeds }

  if detail is :codes { return read_raw(body, detail) }
  sent = json.decode<Answer<SoundEntry>>(body) catch _ { return read_raw(body, detail) }
  var filed = List<Report>()
  filed.reserve(sent.reports.size)
  for entry in take sent.reports {
    filed.push(Report {
      filing: entry.filing,
      policy_year: entry.policy_year,
      corrects: entry.corrects,
      exposures: :sound(take entry.exposures),
      losses: :sound(take entry.losses),
    })
  }

  Answer { policy: sent.policy, inception: sent.inception, reports: filed }
}
