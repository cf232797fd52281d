// What a bookkeeper supplies.
import json { Json }
import time { YearMonth }
import ./calendar { Period, period_of }
import ./money { Amount, SignedAmount }
import ./policy { Policy }
import ./refusal { Problem, Refusal }
import ./terms { Life, Method, Terms }

pub data Book {
  closed_through: YearMonth,  // The last month whose charges are posted.
  policy: Policy,
  assets: List<Asset>,
  events: List<Event> = [],
}

pub Book is Json

pub spec fn Book.open_period(self) -> Int { period_of(@closed_through) + 1 }

// Events go by the month that they're booked in, then by their own, then by their place in the
// list.
pub spec fn Book.events_in_order(self) -> [Event] {
  @events.sorted_by(event => (event.entered_in(@open_period()), period_of(event.month)))
}

// The events that name one component, beginning with those that an earlier run booked.
pub spec fn Book.events_of(self, asset: Str, component: Str) -> [Event] {
  @events_in_order().filter(event => event.is_about(asset, component) and not event.is_new())
    + @events_in_order().filter(event => event.is_about(asset, component) and event.is_new())
}

// Whether an asset lists the component, or gets it as a replacement.
pub spec fn Book.has(self, asset: Str, component: Component) -> Bool {
  @assets.any(listed => listed.id == asset and listed.components.has(component))
    or @events.any(event => event.brings_in(asset, component))
}

pub data Asset { id: Text, components: List<Component> }

pub data Component {
  id: Text,
  terms: Terms,  // As they were first recorded.
  posted: List<Posting> = [],
}

// Depreciation that's in the ledger. A month may have several postings, and one posting may bring
// forward the total of many months.
pub data Posting {
  month: YearMonth,
  amount: SignedAmount,
  earlier_years: Bool = false,  // It counts for the years before its month's.
}

// Whether it's for the years before the one that begins at `year_start`. Its month is never in a
// later year than that.
pub fn Posting.counts_before(self, year_start: Period) -> Bool {
  @earlier_years or period_of(@month) < year_start
}

pub data Event {
  id: Text,
  asset: Text,
  component: Text,
  month: YearMonth,  // When it happened, or will happen.
  change: Change,
  booked_in: YearMonth? = none,  // The closed month that has its entries, if it's been dealt with.
}

pub type Change =
  | estimate(Estimate)
  | correction(Correction)
  | supplier_credit(Credit)
  | removal(Removal)

pub Change is Json { tag = :member("type") }

// A changed expectation. A figure that's left out stays as it is.
pub data Estimate { life_months: Life? = none, salvage: Amount? = none, method: Method? = none }
  where life_months is not none or salvage is not none or method is not none,
    "must change something"

// The figures that an estimate can give. Only claims use these.
pub type Estimable = life_months | salvage | method

pub fn Estimate.applied_to(self, terms: Terms) -> Terms {
  Terms {
    ..terms,
    life_months: @life_months else terms.life_months,
    salvage: @salvage else terms.salvage,
    method: @method else terms.method,
  }
}

// What the component's terms should have said from the first. Later estimates and credits still
// stand.
pub data Correction {
  cost: Amount? = none,
  salvage: Amount? = none,
  start: YearMonth? = none,
  life_months: Life? = none,
  method: Method? = none,
}
  where cost is not none
      or salvage is not none
      or start is not none
      or life_months is not none
      or method is not none, "must change something"

pub fn Correction.applied_to(self, terms: Terms) -> Terms {
  Terms {
    cost: @cost else terms.cost,
    salvage: @salvage else terms.salvage,
    start: @start else terms.start,
    life_months: @life_months else terms.life_months,
    method: @method else terms.method,
  }
}

// A refund or a discount, which lowers the cost.
pub data Credit { amount: Amount }

// A sale or a scrapping. The month of the removal isn't charged. A replacement joins the same
// asset, as a component with an id of its own.
pub data Removal { proceeds: Amount = 0, replacement: Component? = none }

// Closed months stay closed, so an event that's reported late is booked in the open month. It's
// booked at the start of its period, before that period's charge.
pub fn Event.booking_period(self, open: Period) -> Period {
  if @booked_in is some(month) { period_of(month) } else { max(period_of(@month), open) }
}

// A removal that happened in a closed month, and hasn't been booked yet.
pub fn Event.is_late_removal(self, open: Period) -> Bool {
  @change is :removal(_) and @booked_in is none and period_of(@month) < open
}

pub spec fn Event.is_new(self) -> Bool { @booked_in is none }

pub spec fn Event.is_known_in(self, period: Int) -> Bool {
  not @is_new() or period_of(@month) <= period
}

// The claims' own version of `booking_period`.
pub spec fn Event.entered_in(self, open: Int) -> Int {
  if @booked_in is some(month) { return period_of(month) }
  if period_of(@month) < open { open } else { period_of(@month) }
}

pub spec fn Event.is_about(self, asset: Str, component: Str) -> Bool {
  @asset == asset and @component == component
}

pub spec fn Event.brings_in(self, asset: Str, component: Component) -> Bool {
  @asset == asset and @change is :removal(removal) and removal.replacement == component
}

pub spec fn Event.estimates(self, figure: Estimable) -> Bool {
  :estimate(estimate) = @change else return false
  match figure {
    :life_months => estimate.life_months is not none
    :salvage => estimate.salvage is not none
    :method => estimate.method is not none
  }
}

pub fn Event.refusal(self, problem: Problem) -> Refusal {
  Refusal { subject: :event(@id), problem }
}
