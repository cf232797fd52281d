// What `revise` promises of each component, in terms of the book that it was given. Only claims use
// these. In each, `events` are the component's own, in the order that they're booked.
import ./book { Component, Event }
import ./revision { Reworked }

pub spec fn are_kept(reworked: Reworked, component: Component, events: [Event]) -> Bool {
  reworked.component == component.id
    and reworked.posted == component.posted.sum(posting => posting.amount)
    and (reworked.ends_on_salvage() or events.any(event => event.estimates_salvage()))
}
