// What `revise` promises of each component, in terms of the book that it was given. Only claims use
// these. In each, `events` are the component's own, in the order that they're booked.
import ./book { Component, Estimable, Estimate, Event }
import ./calendar { Period, period_count, period_of }
import ./money { Amount, Money }
import ./movement { Movement, moved }
import ./revision { CatchUp, Cause, Decision, Disposal, Reworked, Row }
import ./terms { Life, Method, Terms }

pub spec fn are_kept(reworked: Reworked, component: Component, events: [Event], open: Int) -> Bool {
  reworked.component == component.id
    and reworked.posted == component.posted.sum(posting => posting.amount)
    and follows_events(reworked, component.terms, events, open)
    and (events.any(event => event.estimates(:salvage))
      or (reworked.ends_on_salvage() and reworked.final_book_value >= reworked.terms.salvage))
}

pub spec fn follows_events(reworked: Reworked, first: Terms, events: [Event], open: Int) -> Bool {
  ledger = ledger_of(reworked, first, events)
  reworked.terms == terms_after(first, events)
    and corrected(first, events).make_sense()
    and ledger.rows_are_right()
    and ledger.charges_are_right(open, period_count)
    and ledger.decides_every_event(open)
    and ledger.entries_have_causes(open)
    and ledger.catch_ups_add_up()
    and catch_ups_are_decided(reworked.catch_ups, reworked.decisions)
    and ledger.is_removed_in(reworked.removed.map(month => period_of(month)))
    and ledger.disposals_are_right(reworked.terms.cost, reworked.final_book_value, open)
}

pub spec fn ledger_of(reworked: Reworked, first: Terms, events: [Event]) -> Ledger {
  Reworked { posted, decisions, catch_ups, disposals, schedule, .. } = reworked
  Ledger { first, events, posted, decisions, catch_ups, disposals, schedule }
}

// What was given for a component, beside the depreciation that's worked out for it.
pub spec data Ledger {
  first: Terms,
  events: List<Event>,
  posted: Money,
  decisions: List<Decision>,
  catch_ups: List<CatchUp>,
  disposals: List<Disposal>,
  schedule: List<Row>,
}

// Rows are in order, one to a month. Each shows the cost that holds in its month, less all
// depreciation so far, and that's never under the salvage value that holds then.
pub spec fn Ledger.rows_are_right(self) -> Bool {
  every at, row in @schedule {
    period = period_of(row.month)
    terms = @terms_in(period)
    charged = @schedule[..at + 1].sum(each => each.charge)
    row.book_value == terms.cost - @posted - @caught_up_by(period) - charged
      and row.book_value >= terms.salvage
      and (at == 0 or period_of(@schedule[at - 1].month) < period)
  }
}

// No month from `open` to `until` is skipped, or charged any more or less than it should be.
pub spec fn Ledger.charges_are_right(self, open: Int, until: Int) -> Bool {
  every period in open..until { @is_charged_rightly(period) }
}

// A month's charge follows from the events up to that month, and from the book value by then.
pub spec fn Ledger.is_charged_rightly(self, period: Int) -> Bool {
  opaque
  terms = @terms_in(period)
  book_value = terms.cost - @posted - @caught_up_by(period) - @charged_before(period)
  is_removed = @events.any(event => event.change is :removal(_) and event.is_known_in(period))
  @charged_before(period + 1) - @charged_before(period)
    == if is_removed { Money(0) } else { terms.charge_due(period, book_value) }
}

// Each new event is decided in its month, and an estimate never corrects history.
pub spec fn Ledger.decides_every_event(self, open: Int) -> Bool {
  every event in @events {
    if event.is_new() {
      any decision in @decisions {
        decision.cause == :event(event.id)
          and period_of(decision.month) == event.entered_in(open)
          and (event.change is not :estimate(_) or decision.treatment is :future_only)
      }
    }
  }
}

// No entry is for an estimate, or for an event that an earlier run booked. An error in the posted
// charges is caught up in the open month, or when a new salvage value would strand it.
pub spec fn Ledger.entries_have_causes(self, open: Int) -> Bool {
  @disposals.all(entry => @is_for_an_event(entry.cause, period_of(entry.month), open))
    and every entry in @catch_ups {
      period = period_of(entry.month)
      if entry.cause is :posted_charges {
        period == open
          or @events.any(event => event.estimates(:salvage) and event.entered_in(open) == period)
      } else {
        @is_for_an_event(entry.cause, period, open)
      }
    }
}

spec fn Ledger.is_for_an_event(self, cause: Cause, period: Int, open: Int) -> Bool {
  any event in @events {
    cause == :event(event.id)
      and event.entered_in(open) == period
      and event.is_new()
      and event.change is not :estimate(_)
  }
}

// A catch-up starts from all that's been charged before it. What's due isn't judged here.
pub spec fn Ledger.catch_ups_add_up(self) -> Bool {
  every at, entry in @catch_ups {
    caught_up = @catch_ups[..at].sum(each => each.amount)
    entry.charged == @posted + caught_up + @charged_before(period_of(entry.month))
      and entry.amount == entry.due - entry.charged
  }
}

// Each catch-up comes with a decision that its cause corrects history.
pub spec fn catch_ups_are_decided(catch_ups: [CatchUp], decisions: [Decision]) -> Bool {
  every entry in catch_ups {
    any decision in decisions {
      decision.cause == entry.cause
        and decision.month == entry.month
        and decision.treatment is :corrects_history
    }
  }
}

pub spec fn Ledger.is_removed_in(self, removed: Period?) -> Bool {
  (removed is not none) == @events.any(event => event.change is :removal(_))
    and every event in @events {
      if event.change is :removal(_) { removed == period_of(event.month) }
    }
}

// A new removal is written off in its month. Together with any later adjustments, that takes all of
// the cost and the depreciation off the books, and the gain is the proceeds less the book value.
pub spec fn Ledger.disposals_are_right(self, cost: Money, book_value: Money, open: Int) -> Bool {
  if not @events.any(event => event.change is :removal(_)) { return @disposals.is_empty() }

  @disposals.all(entry => entry.gain == entry.proceeds - entry.cost + entry.depreciation)
    and every event in @events {
      if event.is_new() and event.change is :removal(removal) {
        @disposals.size >= 1
          and @disposals[0].cause == :event(event.id)
          and period_of(@disposals[0].month) == event.entered_in(open)
          and @disposals.sum(entry => entry.cost) == cost
          and @disposals.sum(entry => entry.depreciation) == cost - book_value
          and @disposals.sum(entry => entry.gain) == removal.proceeds - book_value
      }
    }
}

pub spec fn Ledger.charged_before(self, period: Int) -> Money {
  @schedule.sum(row => if period_of(row.month) < period { Money(row.charge) } else { Money(0) })
}

pub spec fn Ledger.caught_up_by(self, period: Int) -> Money {
  @catch_ups.sum(entry => if period_of(entry.month) <= period { entry.amount } else { Money(0) })
}

pub spec fn Ledger.cost_removed_by(self, period: Int) -> Money {
  @disposals.sum(entry => if period_of(entry.month) <= period { entry.cost } else { Money(0) })
}

pub spec fn Ledger.depreciation_removed_by(self, period: Int) -> Money {
  @disposals.sum(entry => if period_of(entry.month) <= period {
    entry.depreciation
  } else {
    Money(0)
  })
}

// The cost after the events that earlier runs booked.
pub spec fn Ledger.opening_cost(self) -> Money {
  terms_after(@first, @events.filter(event => not event.is_new())).cost
}

// By the end of `period`, the movements hold the catch-ups and disposals, and have led to `cost`.
pub spec fn Ledger.is_told_by(self, movements: [Movement], period: Int, cost: Money) -> Bool {
  moved(movements, :posted, period) == @caught_up_by(period)
    and moved(movements, :depreciation, period)
      == @caught_up_by(period) - @depreciation_removed_by(period)
    and moved(movements, :cost, period) == cost - @opening_cost() - @cost_removed_by(period)
}

pub spec fn Ledger.is_always_told_by(self, movements: [Movement], open: Int) -> Bool {
  every period in open..period_count { @is_told_by(movements, period, @terms_in(period).cost) }
}

// The terms that hold in an open month. No new event with a later date has any say in them.
pub spec fn Ledger.terms_in(self, period: Int) -> Terms {
  terms_after(@first, @events.filter(event => event.is_known_in(period)))
}

// The terms after some events. An estimate stands over any correction, and credits come off the
// corrected cost.
pub spec fn terms_after(first: Terms, events: [Event]) -> Terms {
  terms = corrected(first, events)
  Terms { ..outlook(events).over(terms), cost: max(terms.cost - credits(events), 0) }
}

pub spec fn corrected(first: Terms, events: [Event]) -> Terms {
  last = events.last() else return first
  before = corrected(first, events[..events.size - 1])
  :correction(correction) = last.change else return before
  Terms {
    cost: correction.cost else before.cost,
    salvage: correction.salvage else before.salvage,
    start: correction.start else before.start,
    life_months: correction.life_months else before.life_months,
    method: correction.method else before.method,
  }
}

pub spec fn credits(events: [Event]) -> Money {
  claim result >= 0

  events.sum(event => if event.change is :supplier_credit(credit) {
    Money(credit.amount)
  } else {
    Money(0)
  })
}

// The estimate that stands for each figure that has one. That's the latest-dated one that gives it,
// or of several with that date, the one that's booked last.
pub spec data Outlook { life_months: Life? = none, salvage: Amount? = none, method: Method? = none }

pub spec fn outlook(events: [Event]) -> Outlook {
  last = events.last() else return Outlook {}
  others = events[..events.size - 1]
  before = outlook(others)
  :estimate(estimate) = last.change else return before

  after = before.updated(estimate)
  dated = period_of(last.month)
  Outlook {
    life_months: if is_outdated(others, :life_months, dated) {
      before.life_months
    } else {
      after.life_months
    },
    salvage: if is_outdated(others, :salvage, dated) { before.salvage } else { after.salvage },
    method: if is_outdated(others, :method, dated) { before.method } else { after.method },
  }
}

// Whether one of the events estimates the figure, and is later than `dated`.
pub spec fn is_outdated(events: [Event], figure: Estimable, dated: Int) -> Bool {
  events.any(event => event.estimates(figure) and period_of(event.month) > dated)
}

// In whatever order they're booked, no estimate overrides a figure from a later-dated one.
pub proof fn latest_estimate_stands(events: [Event], figure: Estimable) {
  require events.any(event => event.estimates(figure))
  claim any event in events {
    outlook(events).takes(figure, event) and not is_outdated(events, figure, period_of(event.month))
  }

  others = events[..events.size - 1]
  if others.any(event => event.estimates(figure)) { latest_estimate_stands(others, figure) }
}

spec fn Outlook.takes(self, figure: Estimable, event: Event) -> Bool {
  :estimate(estimate) = event.change else return false
  event.estimates(figure) and match figure {
    :life_months => @life_months == estimate.life_months
    :salvage => @salvage == estimate.salvage
    :method => @method == estimate.method
  }
}

pub spec fn Outlook.updated(self, estimate: Estimate) -> Outlook {
  Outlook {
    life_months: estimate.life_months else @life_months,
    salvage: estimate.salvage else @salvage,
    method: estimate.method else @method,
  }
}

pub spec fn Outlook.over(self, terms: Terms) -> Terms {
  Terms {
    ..terms,
    life_months: @life_months else terms.life_months,
    salvage: @salvage else terms.salvage,
    method: @method else terms.method,
  }
}
