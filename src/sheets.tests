import ./samples { date, report }

fn listed(text: Str) -> List<Text> {
  parse_worklist(text).map((policy, dates) => "{policy} {dates.keys()}")
}

test "a policy's dates are gathered, and repeats are dropped" {
  text = "policy,rating_date\nB,2027-07-01\nA,2027-01-01\nB,2026-07-01\nB,2027-07-01\n"
  expect listed(text) == ["B [2027-07-01, 2026-07-01]", "A [2027-01-01]"]
}

test "policy numbers that are nearly the same are kept apart" {
  numbers: [Text] = ["WC-1", "wc-1", "WC-01", "WC 1", "WC-10"]
  text = "policy,rating_date\n" + numbers.map(number => "{number},2027-07-01\n").join("")
  expect parse_worklist(text).keys() == numbers
}

test "a spreadsheet's export is read" {
  text = "\u{feff}insured,rating_date,policy\r\n\"Acme, Inc.\", 2027-07-01, 007 \r\n\r\n"
  expect listed(text) == ["007 [2027-07-01]"]
}

test "other columns may share a name, and a quoted cell may have spaces around it" {
  expect listed(
    each(
      "policy,rating_date,note,note\nA,2027-07-01,x,y\n",
      "policy, rating_date, insured\nA, 2027-07-01, \"Acme, Inc.\"\n",
    )
  ) == ["A [2027-07-01]"]
}

table Padding | text: Str {
  bare        | ""
  space       | " "
  tab         | "\t"
}

table Heading | text: Str {
  blank       | ""
  note        | "note"
  insured     | "insured"
}

data Layout { before: Padding, after: Padding, is_quoted: Bool }
data Column { heading: Heading, cell: Text, layout: Layout }

fn Layout.write(self, cell: Str) -> Text {
  needs_quotes = @is_quoted or cell.bytes.any(byte => byte is ',' | '"' | '\r' | '\n')
  written = if needs_quotes { "\"{cell.replace("\"", "\"\"")}\"" } else { cell }
  "{@before.text}{written}{@after.text}"
}

test "other columns, quotes and spaces never change what a list says" (
  leading: List<Column>,
  layout: Layout,
  trailing: List<Column>,
) {
  names = leading.map(column => column.layout.write(column.heading.text))
    + [layout.write("policy"), layout.write("rating_date")]
    + trailing.map(column => column.layout.write(column.heading.text))
  cells = leading.map(column => column.layout.write(column.cell))
    + [layout.write("A"), layout.write("2027-07-01")]
    + trailing.map(column => column.layout.write(column.cell))
  expect listed("{names.join(",")}\n{cells.join(",")}\n") == ["A [2027-07-01]"]
}

test "a list with two columns for the policy, or for the date, is refused" {
  (name, cell) = each(("policy", "B"), ("rating_date", "2026-07-01"))
  expect listed("policy,rating_date,{each("", " ")}{name}\nA,2027-07-01,{cell}\n") fails _
}

test "a bad row is refused with its line" {
  row = each(" ,2027-07-01", "A,2027-02-29", "A,7/1/2027", "A,")
  expect listed("policy,rating_date\nA,2027-07-01\n{row}\n") fails csv.RecordError { line: 3, .. }
}

test "a list without its header isn't taken for an empty one" {
  expect listed(each("A,2027-07-01\n", "")) fails _
  expect listed("policy,rating_date\n") == []
}

fn rows_for(inception: Str, filed: [reports.Report]) -> Text {
  history = rating.History(date(inception), filed)
  format_rating("A,1", date("2027-07-01"), rating.rate(history, date("2027-07-01")))
}

test "a contingent rating names its missing years on every row" {
  expect header(has_mods: false) + rows_for("2015-07-01", [report(5, 2024)]) == """
    policy,rating_date,status,missing_years,year_start,year_end,filing,payroll,losses
    "A,1",2027-07-01,contingent,2023 2025,2023-07-01,2024-07-01,,,
    "A,1",2027-07-01,contingent,2023 2025,2024-07-01,2025-07-01,5,1000.00,10.00
    "A,1",2027-07-01,contingent,2023 2025,2025-07-01,2026-07-01,,,

    """
}

test "a figure of zero is written, and doesn't blank the other" {
  filed = [
    reports.Report { ..report(0, 2023), exposures: :sound([reports.Exposure { payroll: 0 }]) },
    reports.Report { ..report(1, 2024), losses: :sound([]) },
    reports.Report { ..report(2, 2025), exposures: :sound([]), losses: :sound([]) },
  ]
  expect rows_for("2015-07-01", filed) == """
    "A,1",2027-07-01,final,,2023-07-01,2024-07-01,0,0.00,10.00
    "A,1",2027-07-01,final,,2024-07-01,2025-07-01,1,1000.00,0.00
    "A,1",2027-07-01,final,,2025-07-01,2026-07-01,2,0.00,0.00

    """
}

test "any row reads back as it was written" (rows: List<Row>) {
  expect csv.decode<Row>(header(has_mods: false) + format_rows(rows), ',') == rows
}

test "a policy with no years still gets a row" {
  expect rows_for("2026-07-01", []) == "\"A,1\",2027-07-01,no_experience,,,,,,\n"
  expect format_unrated("A", date("2027-07-01"), has_mods: false) == "A,2027-07-01,unrated,,,,,,\n"
}

test "ratings can be read back as a list" {
  expect listed(header(has_mods: false) + rows_for("2015-07-01", [])) == ["A,1 [2027-07-01]"]
}

table Piece       | text: Str {
  letter          | "A"
  blank           | " "
  comma           | ","
  quote           | "\""
  line_feed       | "\n"
  carriage_return | "\r"
}

// README.md's commands pick rows by their lines.
test "a list is taken only if each of its rows of output is one line that can be given back" (
  pieces: List<Piece>,
  other_text: Text,
) {
  cell = pieces.map(piece => piece.text).join("") + each("", other_text)
  row = Layout { before: :bare, after: :bare, is_quoted: true }.write(cell) + ",2027-07-01\n"
  worklist = parse_worklist("policy,rating_date\n{row}") catch e {
    expect e is csv.RecordError { column: "policy", line: 2, .. }
    expect cell.trim_chars(padding).is_empty() or cell.has('\n') or cell.has('\r')
    return
  }

  (policy, rating_date) = (worklist.keys()[0], date("2027-07-01"))
  written = each(
    format_unrated(policy, rating_date, has_mods: false),
    format_not_tried(policy, rating_date, has_mods: false),
  )
  expect written.count("\n") == 1 and not written.has('\r')
  expect parse_worklist(header(has_mods: false) + written) == worklist
}

const padding = ascii_set(" \t")
