// What `revise` promises of each component, in terms of the book that it was given. Only claims use
// these. In each, `events` are the component's own, in the order that they're booked.
import ./book { Component, Estimate, Event }
import ./money { Amount, Money }
import ./revision { Reworked }
import ./terms { Life, Method, Terms }

pub spec fn are_kept(reworked: Reworked, component: Component, events: [Event]) -> Bool {
  reworked.component == component.id
    and reworked.posted == component.posted.sum(posting => posting.amount)
    and reworked.terms == terms_after(component.terms, events)
    and (reworked.ends_on_salvage() or events.any(event => event.estimates_salvage()))
}

// The terms after some events. An estimate stands over any correction, and credits come off the
// corrected cost.
pub spec fn terms_after(first: Terms, events: [Event]) -> Terms {
  terms = corrected(first, events)
  Terms { ..outlook(events).over(terms), cost: max(terms.cost - credits(events), 0) }
}

pub spec fn corrected(first: Terms, events: [Event]) -> Terms {
  last = events.last() else return first
  before = corrected(first, events[..events.size - 1])
  :correction(correction) = last.change else return before
  Terms {
    cost: correction.cost else before.cost,
    salvage: correction.salvage else before.salvage,
    start: correction.start else before.start,
    life_months: correction.life_months else before.life_months,
    method: correction.method else before.method,
  }
}

pub spec fn credits(events: [Event]) -> Money {
  claim result >= 0

  events.sum(event => if event.change is :supplier_credit(credit) {
    Money(credit.amount)
  } else {
    Money(0)
  })
}

// The latest estimate of each figure that has one.
pub spec data Outlook { life_months: Life? = none, salvage: Amount? = none, method: Method? = none }

pub spec fn outlook(events: [Event]) -> Outlook {
  last = events.last() else return Outlook {}
  before = outlook(events[..events.size - 1])
  if last.change is :estimate(estimate) { before.updated(estimate) } else { before }
}

pub spec fn Outlook.updated(self, estimate: Estimate) -> Outlook {
  Outlook {
    life_months: estimate.life_months else @life_months,
    salvage: estimate.salvage else @salvage,
    method: estimate.method else @method,
  }
}

pub spec fn Outlook.over(self, terms: Terms) -> Terms {
  Terms {
    ..terms,
    life_months: @life_months else terms.life_months,
    salvage: @salvage else terms.salvage,
    method: @method else terms.method,
  }
}
