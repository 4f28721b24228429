// Compares whole runs with the model in model.tests, on made-up policies.
import random
import server/scenarios { Peers, run_command, write_file }
import ../main { fake_bureau, list_of, with_bureau }
import ../model
import ../output { header, mod_header }

with scenarios
with Peers = fake_bureau()

fn expect_model_rows(seed: u64, sets: [model.RatingSet]) {
  with_bureau(() => {
    var list = list_of([]), expected = if sets.is_empty() { "{header}" } else { "{mod_header}" }
    var rng = random.new(seed)
    for policy in model.any_policies(seed) {
      Peers.answers[policy.number] = policy.answer(edit rng)
      for rating_date in policy.rating_dates {
        list.add("{policy.number},{rating_date}\n")
        expected.add(policy.rows(rating_date, sets))
      }
    }

    write_file("values.json", model.values_json(sets, edit rng))
    options = if sets.is_empty() { "" } else { "--values values.json" }
    run = run_command("--limit 60 {options}", input: list)
    expect run.stdout.lines() == expected.lines()
    expect run.exit_code == if expected.contains(",unrated,") { 1 } else { 0 }
  })
}

test "varied policies get the model's rows, from the bureau's answer to the output" (seed: u64) {
  expect_model_rows(seed, [])
}

test "varied policies get the model's rows and mods, with varied rating values" (
  seed: u64,
  values_seed: u64,
) {
  expect_model_rows(seed, model.any_sets(values_seed))
}

test "the model's policies get every kind of rating" {
  ratings =
    model.any_policies(1).flat_map(policy => policy.rating_dates.map(day => policy.rows(day)))
  for status in ["final", "contingent", "no_experience", "unrated"] {
    expect ratings.count(rating => rating.contains(",{status},")) >= 3
  }
}

test "the model's policies get every kind of mod" {
  (policies, sets) = (model.any_policies(1) + model.any_policies(2), model.any_sets(1))
  plain = policies.flat_map(policy => policy.rating_dates.map(day => policy.rows(day)))
  ratings = policies.flat_map(policy => policy.rating_dates.map(day => policy.rows(day, sets)))
  expect ratings.count(rating => rating.contains(",unrated,"))
    >= plain.count(rating => rating.contains(",unrated,")) + 3
  expect ratings.count(rating => rating.ends_with(",,,1.00\n")) >= 3
  expect Set.of(ratings.map(rating => "{rating.cut_last(',').1 else ""}")).size >= 10
}
