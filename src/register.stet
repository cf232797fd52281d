// Sorts a book's events out to the components that they're about.
import ./book { Book, Component, Event }
import ./calendar { Period, period_of }
import ./refusal { Refusal }

// A component, with its events in the order that they're booked.
pub data Record {
  asset: Text,
  component: Component,
  booked_events: List<Event> = [],
  new_events: List<Event> = [],
}

pub spec fn Record.estimates_salvage(self) -> Bool {
  @booked_events.any(event => event.estimates_salvage())
    or @new_events.any(event => event.estimates_salvage())
}

// Records by asset, and then by component.
type Register { assets: Map<Text, Map<Text, Record>> = Map() }

pub fn records(book: Book, open: Period) -> List<Record> {
  var register = Register {}
  for asset in book.assets {
    if register.assets.has(asset.id) {
      fail Refusal { subject: :asset(asset.id), problem: :duplicate_id }
    }

    register.assets[asset.id] = Map()
    for component in asset.components { register.add_component(asset.id, component) }
  }

  var event_ids = Set<Text>()
  for event in book.events.sorted_by(each => (each.booking_period(open), period_of(each.month))) {
    if not event_ids.add(event.id) { fail event.refusal(:duplicate_id) }
    if event.booked_in is some(month) {
      if period_of(month) >= open { fail event.refusal(:booked_in_open_month) }
      if month < event.month { fail event.refusal(:booked_too_early) }
    }

    register.add_event(event)
    if event.change is :removal(removal) and removal.replacement is some(replacement) {
      register.add_component(event.asset, replacement)
    }
  }

  var all = List<Record>()
  for _, components in register.assets { all.append(components.values()) }
  all
}

fn Register.add_component(edit self, asset: Str, component: Component) {
  edit components = @assets.get(asset) else panic("an asset is added before its components")
  if components.has(component.id) {
    fail Refusal { subject: :component(asset, component.id), problem: :duplicate_id }
  }

  components[component.id] = Record { asset, component }
}

fn Register.add_event(edit self, event: Event) {
  edit components = @assets.get(event.asset) else fail event.refusal(:unknown_asset)
  edit record = components.get(event.component) else fail event.refusal(:unknown_component)
  edit events = if event.booked_in is none { record.new_events } else { record.booked_events }
  events.push(event)
}
