// Generated books of several assets, components and replacements. Each component has a story of its
// own, and has to come out just as it does in a book by itself, which is what the model checks.
import ./book { Asset, Book, Change, Component, Event }
import ./calendar { period_of }
import ./depreciation
import ./helpers { is_accepted, roof }
import ./revision { Reworked }
import ./stories { Cents, Dated, Figures, Story }

type Site = depot | shop | yard

// A component is either listed in an asset, or replaces the one before it.
type Origin = listed(Site) | replacement

// A component's book, as it would be if there were no others.
data Part { alone: Book, is_replacement: Bool }

fn Part.asset(self) -> Str { @alone.assets[0].id }

fn Part.component(self) -> read Component { @alone.assets[0].components[0] }

// Gives a story's book the ids that it has in the estate.
fn named(take book: Book, asset: Str, component: Str) -> Book {
  book.assets[0].id = asset
  book.assets[0].components[0].id = component
  for edit event in book.events {
    event = Event { ..event, id: "{asset}/{component}/{event.id}", asset, component }
  }

  book
}

// All the parts have the first story's policy and closed month. Every asset numbers its components
// from 0, so that their ids collide with those of the other assets.
fn parts_of(tales: [(Origin, Story)]) -> List<Part> {
  var parts = List<Part>(), site = Site.depot, sold_in: Int? = none
  for at, (origin, own) in tales {
    figures = Figures { ..own.figures, salvage: min(own.figures.salvage, own.figures.cost) }
    story = Story { ..tales[0].1, figures, posted: own.posted, happenings: own.happenings }
    if origin is :listed(listed) { site = listed }
    arrival = if origin is :replacement { sold_in } else { none }

    var timeline =
      story.timeline().map(dated => Dated { ..dated, month: dated.month + (arrival else 0) })
    if tales.get(at + 1) is some((:replacement, _)) {
      month = max(timeline.last()?.month else arrival else 0, 8)  // No start is later than 8.
      timeline.push(Dated { month, happening: :sale(0) })
    }

    timeline = story.accepted(timeline)
    sold_in = timeline.first_where(dated => dated.happening is :sale(_))?.month
    number = parts.count(part => part.asset() == site.name)
    alone = named(story.book(timeline), site.name, "{number}")
    parts.push(Part { alone, is_replacement: arrival is not none })
  }

  parts
}

fn joined(parts: [Part]) -> Book {
  assets = Site.all.map(site => Asset {
    id: site.name,
    components: parts
      .filter(part => part.asset() == site.name and not part.is_replacement)
      .map(part => part.component()),
  })

  var events = List<Event>()
  for part in parts {
    if part.is_replacement {
      edit event = events.last_where(each => each.change is :removal(_))
        else panic("the part before a replacement is removed")
      if edit event.change is :removal(removal) { removal.replacement = part.component() }
    }

    events.extend(part.alone.events)
  }

  // The components' events are mixed together, with the latest first.
  Book { ..parts[0].alone, assets, events: events.sorted_by(event => -period_of(event.month)) }
}

fn by_name(components: [Reworked]) -> List<Reworked> {
  components.sorted_by(reworked => (reworked.asset[..], reworked.component[..]))
}

test "every component and replacement comes out as it would in a book by itself" (
  first: Story,
  second: (Origin, Story),
  third: (Origin, Story),
  others: List<(Origin, Story)>,
) {
  parts = parts_of([(Origin.listed(:shop), first), second, third] + others.first_items(4))
  expect by_name(depreciation.revise(joined(parts)).components)
    == by_name(parts.map(part => roof(part.alone)))
}
