// A slow model of the rules, which shares no code with the library. It works everything out afresh
// from the list of what has happened.
import ./depreciation
import ./refusal { Refusal }
import ./stories { Dated, Story, calendar_month }
import ./terms { Method }

data State { cost: Int, salvage: Int, start: Int, life: Int, method: Method, charged: Int = 0 }

// Amounts by month.
data Entries {
  charges: List<(Int, Int)> = [],
  catch_ups: List<(Int, Int)> = [],
  gains: List<(Int, Int)> = [],
}

fn rounded(top: Int, bottom: Int) -> Int { (2 * top + bottom) / (2 * bottom) }

fn State.charge(self, month: Int) -> Int {
  left = @cost - @charged - @salvage
  months = @start + @life - month
  if month < @start or left <= 0 { return 0 }
  if months < 1 { return left }

  weights = List.filled_by(months, index => index / 12 + 1)
  even = rounded(left, months)
  min(left, match @method {
    :straight_line => even
    :sum_of_years_digits => rounded(left * weights[months - 1], weights.sum())
    :declining_150 => max(even, rounded((@cost - @charged) * 3, @life * 2))
    :double_declining => max(even, rounded((@cost - @charged) * 2, @life))
  })
}

fn first_recorded(story: Story, known: [Dated]) -> State {
  var figures = story.figures
  for dated in known {
    if dated.happening is :true_cost(cost) { figures.cost = cost }
    if dated.happening is :true_figures(corrected) { figures = corrected }
  }

  State {
    cost: figures.cost,
    salvage: figures.salvage,
    start: figures.start,
    life: figures.life,
    method: figures.method,
  }
}

fn is_error(story: Story, known: [Dated], at: Int) -> Bool {
  match known[at].happening {
    :true_cost(_) | :true_figures(_) => true
    :credit(_) => match story.window {
      :always => true
      :not_at_all => false
      :months(months) => known[at].month < first_recorded(story, known).start + months
    }
    else => false
  }
}

fn sold_in(known: [Dated]) -> Int? {
  known.first_where(dated => dated.happening is :sale(_))?.month
}

fn booked_in(story: Story, dated: Dated) -> Int { max(dated.month, story.closed + 1) }

// Where the component should stand in the month `now`, before its charge. No month from `stop` on
// is charged, even if the sale isn't among the known events yet.
fn ideal(story: Story, known: [Dated], now: Int, stop: Int?) -> State {
  var state = first_recorded(story, known)
  for at, dated in known {
    if dated.happening is :credit(cents) and is_error(story, known, at) { state.cost -= cents }
  }

  for month in 0..=now {
    for at, dated in known {
      if booked_in(story, dated) != month or is_error(story, known, at) { continue }
      match dated.happening {
        :new_life(life) => state.life = life
        :new_salvage(salvage) => state.salvage = salvage
        :new_method(method) => state.method = method
        :credit(cents) => {
          lowest_value = min(state.salvage, state.cost - state.charged)
          state.cost -= cents
          state.charged = max(0, min(state.charged, state.cost - lowest_value))
        }
        else => {}
      }
    }

    if month < min(now, stop else now) { state.charged += state.charge(month) }
  }

  state
}

// Whether the last of the events can follow the others.
fn makes_sense(story: Story, known: [Dated]) -> Bool {
  last = known.last() else return story.figures.salvage <= story.figures.cost
  state = ideal(story, known, booked_in(story, last), sold_in(known))
  is_sold = sold_in(known[..known.size - 1]) is not none
  if sold_in(known) is some(month) and month < state.start { return false }
  corrected = first_recorded(story, known)
  if corrected.salvage > corrected.cost { return false }
  state.salvage <= state.cost and match last.happening {
    :sale(_) | :new_life(_) | :new_salvage(_) | :new_method(_) => not is_sold
    else => true
  }
}

// Brings in the latest figures, and returns the catch-up.
fn State.revise(edit self, story: Story, known: [Dated], now: Int, stop: Int?) -> Int {
  due = ideal(story, known, now, stop)
  is_an_error = known.is_empty() or is_error(story, known, known.size - 1)
  self = State { ..due, charged: @charged }
  if known.last()?.happening is some(:new_life(_) | :new_salvage(_) | :new_method(_)) { return 0 }

  before = @charged
  is_material = (due.charged - before).abs() >= story.materiality
  is_gone = sold_in(known) is not none or (stop is some(month) and month <= story.closed)
  has_future = not is_gone and now < @start + @life and @cost - before >= @salvage
  if has_future and not (is_an_error and is_material) { return 0 }

  most = if is_gone or is_material { due.charged } else { max(before, @cost - @salvage) }
  @charged = min(due.charged, most)
  @charged - before
}

fn expected_entries(story: Story, timeline: [Dated]) -> Entries {
  open = story.closed + 1
  var entries = Entries {}, state = State { ..first_recorded(story, []), charged: story.posted }
  stop = sold_in(timeline)
  entries.catch_ups.push((open, state.revise(story, [], open, stop)))

  var is_sold = false
  for month in open..60 {
    for at, dated in timeline {
      if booked_in(story, dated) != month { continue }
      if dated.happening is :new_salvage(salvage) {
        due = ideal(story, timeline[..at], month, stop).charged
        if state.charged > due and state.cost - state.charged < salvage {
          entries.catch_ups.push((month, due - state.charged))
          state.charged = due
        }
      }

      before = state
      catch_up = state.revise(story, timeline[..at + 1], month, stop)
      entries.catch_ups.push((month, catch_up))
      if dated.happening is :sale(proceeds) {
        entries.gains.push((month, proceeds - state.cost + state.charged))
        is_sold = true
      } else if is_sold and (state.cost != before.cost or catch_up != 0) {
        entries.gains.push((month, before.cost - state.cost + catch_up))
      }
    }

    charge = if is_sold { 0 } else { state.charge(month) }
    state.charged += charge
    if charge != 0 { entries.charges.push((month, charge)) }
  }

  entries.catch_ups.retain(((_, cents)) => cents != 0)
  entries
}

test "the library agrees with the model" (story: Story) {
  if not makes_sense(story, []) {
    expect depreciation.revise(story.book([])) fails Refusal { .. }
    return
  }

  var timeline = List<Dated>()
  for dated in story.timeline() {
    if makes_sense(story, timeline + [dated]) {
      timeline.push(dated)
    } else {
      expect depreciation.revise(story.book(timeline + [dated])) fails Refusal { .. }
    }
  }

  roof = depreciation.revise(story.book(timeline)).components[0]
  first = calendar_month(0)
  expect expected_entries(story, timeline) == Entries {
    charges: roof.schedule.map(row => (first.months_until(row.month), row.charge.units)),
    catch_ups: roof.catch_ups.map(entry => (first.months_until(entry.month), entry.amount.units)),
    gains: roof.disposals.map(entry => (first.months_until(entry.month), entry.gain.units)),
  }
}
