// The rating values that a mod is worked out from, and the JSON file that gives them.
import json { Json }
import time { Date }
import ./numbers
import ./reports { Amount, Usd }

// Expected losses for each $100 of payroll.
pub type Rate = Decimal(4) where 0 <= it <= 100
pub type Share = Decimal(4) where 0 <= it <= 1
pub type Mod = Decimal(2)
pub type MaxMod = Mod where 1 <= it <= 100
pub type Ballast = Usd where it > 0

pub data ClassRate is Json { class: Text, rate: Rate, primary_share: Share }

// A band is for insureds whose expected losses are `from` or more, up to the next band.
pub data Band is Json { from: Amount, weight: Share, ballast: Ballast, max_mod: MaxMod }

pub data ValueSet {
  effective: Date,
  split: Amount,
  loss_limit: Amount,
  classes: Map<Text, ClassRate>,
  bands: Map<Amount, Band>,
}

// Whether this is the band with the highest `from` at or below the expected losses, or is none and
// they're below every band.
pub spec fn ValueSet.is_band_for(self, expected_cents: Int, chosen: Band?) -> Bool {
  if chosen is some(band) {
    any highest, held in @bands {
      held == band
        and highest.units <= expected_cents
        and every from, _ in @bands { from <= highest or from.units > expected_cents }
    }
  } else {
    every from, _ in @bands { from.units > expected_cents }
  }
}

// Returns none if the insured is too small to modify. Three years' cents may not fit in an Int.
pub fn ValueSet.band_for(self, expected_cents: i128) -> Band? {
  claim @is_band_for(expected_cents, result)

  @bands[try @bands.keys().filter(from => from.units <= expected_cents).max()]
}

pub type Values { sets: Map<Date, ValueSet> }

// Returns the set with the latest effective date on or before the rating date.
pub fn Values.in_force(self, rating_date: Date) -> read ValueSet? {
  claim (result is none) == every effective, _ in @sets { effective > rating_date }
  claim if result is some(set) {
    any latest, held in @sets {
      held == set
        and latest <= rating_date
        and every effective, _ in @sets { effective <= latest or effective > rating_date }
    }
  }

  @sets.get(try @sets.keys().filter(effective => effective <= rating_date).max())
}

// ## The file

// `path` says where in the file it is, as in [0].bands[1].
pub data Mistake { path: Text, problem: Text }

Mistake is Shown {
  fn text(self) -> Text {
    if @path.is_empty() { "it {@problem}" } else { "{@path} {@problem}" }
  }
}

data ListedSet is Json {
  effective: Date,
  split: Amount,
  loss_limit: Amount,
  classes: List<ClassRate>,
  bands: List<Band>,
}

// Indexes the list at `path` by the field `name`, which mustn't repeat.
fn index_by<T: Copy + Owned, K: Key + Copy + Owned + Shown>(
  items: [T],
  path: Str,
  name: Str,
  key_of: fn(T) -> K,
) -> Map<K, T> {
  if items.is_empty() { fail Mistake { path, problem: "can't be empty" } }

  var by_key = Map<K, T>()
  for i, item in items {
    key = key_of(item)
    if by_key.has(key) {
      fail Mistake { path: "{path}[{i}].{name}", problem: "repeats {key}" }
    }

    by_key[key] = item
  }

  by_key
}

fn ListedSet.checked(self, path: Str) -> ValueSet {
  if @split > @loss_limit {
    fail Mistake { path: "{path}.split", problem: "must be at most loss_limit" }
  }

  ValueSet {
    effective: @effective,
    split: @split,
    loss_limit: @loss_limit,
    classes: index_by(@classes, "{path}.classes", "class", listed => listed.class),
    bands: index_by(@bands, "{path}.bands", "from", band => band.from),
  }
}

// This has to name every number in a ListedSet, at any depth, as a test checks.
const number_fields: [Str] = [
  "split", "loss_limit", "rate", "primary_share", "from", "weight", "ballast", "max_mod",
]

fn read_sets(source: [u8]) -> List<ListedSet> {
  plain = numbers.respell(json.decode<json.RawJson>(source), number_fields)
  json.decode_strict<List<ListedSet>>(plain, ignores_unknown_names: true)
}

pub fn parse(source: [u8]) -> Values {
  listed = read_sets(source) catch e { fail Mistake { path: e.path, problem: "{e.reason}" } }

  var sets = List<ValueSet>()
  for i, set in listed { sets.push(set.checked("[{i}]")) }
  Values { sets: index_by(sets, "", "effective", set => set.effective) }
}
