import ./samples { date, values_file }
import ./shapes { decimal_fields }

fn mistake_in(file: Str) -> Text {
  _ = parse(file) catch mistake { return "{mistake}" }
  ""
}

test "a rating uses the latest set that's effective by its date" {
  (rating_date, effective) = each(
    ("2026-12-31", none),
    ("2027-01-01", some("2027-01-01")),
    ("2027-12-31", some("2027-01-01")),
    ("2028-01-01", some("2028-01-01")),
    ("9999-12-31", some("2028-01-01")),
  )
  expect parse(values_file).in_force(date(rating_date))?.effective == effective.map(date)
}

test "a band starts at its `from`, to the cent" {
  all = parse(values_file)
  set = all.in_force(date("2027-07-01")) else panic("there's a set for 2027")
  expect set.band_for(4999_99) is none
  expect set.band_for(each(5000_00, 74999_99))?.weight == 0.1
  expect set.band_for(each(75000_00, i128.max_value()))?.weight == 0.2
}

test "values at the ends of their ranges are taken, and so are quotes and other fields" {
  (from, to) = each(
    (`"split": 20000`, `"split": 0`),
    (`"split": 20000`, `"split": 250000`),
    (`"split": 20000`, `"split": "20000.01", "note": "revised"`),
    (`"loss_limit": 250000`, `"loss_limit": 92233720368547758.07`),
    (`"rate": 2.5`, `"rate": 0`),
    (`"rate": 2.5`, `"rate": 100`),
    (`"rate": 2.5`, `"rate": 0.0001`),
    (`"primary_share": 0.4`, `"primary_share": 0`),
    (`"primary_share": 0.4`, `"primary_share": 1`),
    (`"weight": 0.2`, `"weight": 0`),
    (`"weight": 0.2`, `"weight": 1`),
    (`"ballast": 40000`, `"ballast": 0.01`),
    (`"max_mod": 3`, `"max_mod": 1`),
    (`"max_mod": 3`, `"max_mod": 100`),
    (`"8810"`, `"5403 "`),
  )
  expect values_file.contains(from) and mistake_in(values_file.replace(from, to)) == ""
}

test "a mistake is named, with its place in the file" {
  (from, to, mistake) = each(
    ("2027-01-01", "2028-01-01", "[1].effective repeats 2028-01-01"),
    ("2027-01-01", "2027-02-30", "[1].effective must be a date, such as 2026-01-02"),
    ("20000", "250000.01", "[1].split must be at most loss_limit"),
    ("20000", "-1", "[1].split must be at least 0"),
    ("20000", "0.001", "[1].split must have at most 2 digits after the point"),
    ("20000", "null", "[1].split is null"),
    ("20000", `20000, "split": 20000`, "[1].split appears twice"),
    ("250000", "92233720368547758.08", "[0].loss_limit is out of range"),
    (`"8810"`, `"5403"`, "[1].classes[1].class repeats 5403"),
    (`"8810"`, "8810", "[1].classes[0].class must be a string"),
    ("2.5", "100.0001", "[1].classes[1].rate must be 0 to 100"),
    ("2.5", "-0.0001", "[1].classes[1].rate must be 0 to 100"),
    ("2.5", "2.50001", "[1].classes[1].rate must have at most 4 digits after the point"),
    ("0.4", "1.0001", "[1].classes[1].primary_share must be 0 to 1"),
    ("0.4", "-0.0001", "[1].classes[1].primary_share must be 0 to 1"),
    ("75000", "5000.00", "[1].bands[1].from repeats 5000.00"),
    ("75000", "-1", "[1].bands[0].from must be at least 0"),
    ("0.2", "1.0001", "[1].bands[0].weight must be 0 to 1"),
    ("0.2", "0.20001", "[1].bands[0].weight must have at most 4 digits after the point"),
    ("40000", "0", "[1].bands[0].ballast must be more than 0"),
    ("1.6", "0.99", "[1].bands[1].max_mod must be 1 to 100"),
    ("1.6", "100.01", "[1].bands[1].max_mod must be 1 to 100"),
    ("1.6", "1.601", "[1].bands[1].max_mod must have at most 2 digits after the point"),
    (`[{"class": "5403", "rate": 2, "primary_share": 0.5}]`, "[]", "[0].classes can't be empty"),
    (
      `[{"from": 0, "weight": 0.1, "ballast": 30000, "max_mod": 2}]`,
      "[]",
      "[0].bands can't be empty",
    ),
  )
  expect mistake_in(values_file.replace(from, to)) == mistake
}

test "every field of the values file is needed" {
  field = each(
    "effective split loss_limit classes class rate primary_share bands from weight ballast max_mod".words()
      .list()
  )
  expect mistake_in(values_file.replace("\"{field}\"", `"other"`)).ends_with(".{field} is needed")
}

test "a file that isn't a list of sets is refused" {
  expect mistake_in("[]") == "it can't be empty"
  expect mistake_in(each("", "\{}", "null", "[7]", values_file[1..], values_file + "]")) != ""
}

test "the fields that are respelled are just the numbers of a set" {
  expect decimal_fields<ListedSet>() == number_fields.map(name => "{name}")
}
