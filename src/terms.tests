import ./helpers { one_year, period }
import ./money { Money }

fn all_charges(terms: Terms) -> List<Money> {
  var charges = List<Money>(), book_value = terms.cost
  for each_period in period_of(terms.start)..terms.end() {
    charge = terms.charge(each_period, book_value)
    charges.push(charge)
    book_value -= charge
  }

  charges
}

test "straight line spreads the odd cents" {
  expect all_charges(Terms { ..one_year(), cost: 100, life_months: 3 }) == [33.33, 33.34, 33.33]
}

test "sum of the years' digits gives the textbook's years" {
  terms = Terms {
    ..one_year(),
    cost: 20_000,
    salvage: 2000,
    life_months: 60,
    method: :sum_of_years_digits,
  }

  expect all_charges(terms).chunks(12).map(year => year.sum(charge => charge))
    == [6000, 4800, 3600, 2400, 1200]
}

test "under sum of the years' digits, a part year comes first" {
  terms = Terms { ..one_year(), cost: 1600, life_months: 14, method: :sum_of_years_digits }
  expect all_charges(terms)[..4] == [200, 200, 100, 100]
}

test "declining balance switches to straight line once that's more" {
  terms = Terms { ..one_year(), cost: 10_000, life_months: 5 }
  expect all_charges(Terms { ..terms, method: :double_declining }) == [4000, 2400, 1440, 1080, 1080]
  expect all_charges(Terms { ..terms, method: :declining_150 })
    == [3000, 2100, 1633.33, 1633.34, 1633.33]
}

test "declining balance stops at the salvage value" {
  terms = Terms {
    ..one_year(),
    cost: 1000,
    salvage: 500,
    life_months: 5,
    method: :double_declining,
  }

  expect all_charges(terms) == [400, 100, 0, 0, 0]
}

test "nothing is charged before the start, and all that's left is charged after the end" {
  expect one_year().charge(period("2025-12"), 1200) == 0
  expect one_year().charge(period("2027-06"), 250) == 250
}

type ShortLife = Int where 1 <= it <= 100

test "every method uses up the depreciable cost" (
  a: Amount,
  b: Amount,
  life_months: ShortLife,
  method: Method,
) {
  terms = Terms { ..one_year(), cost: max(a, b), salvage: min(a, b), life_months, method }
  expect all_charges(terms).sum(charge => charge) == terms.cost - terms.salvage
}
