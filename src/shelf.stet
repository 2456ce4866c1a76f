// The stock items that each of a layout's parts could be.
import ./component { Kind }
import ./design { Choice }
import ./layout { Layout }
import ./shopping { speakers }
import ./stock { Item }

// `needed` and `available` count the parts of one speaker. With a `pinned_id`, they're about just
// that item, and not its whole kind.
pub data Shortage { kind: Kind, needed: Int, available: Int, pinned_id: Text? = none }

// A pinned part's position in the layout, and its item's position in the stock list.
data Reservation { part: Size, item: Size }

// `options` has each part's possible positions in the stock list, in order of value.
pub type Shelf {
  stock: [Item],
  reservations: List<Reservation>,
  pub readonly options: List<List<Size>>,
  pub readonly drivers: Size,
}

// Fails if no choice at all could be built twice.
pub fn Shelf.new(stock: [Item], layout: Layout) -> Shelf {
  reservations = reserve(stock, layout)
  for kind in Kind.all {
    needed = layout.parts.count(part => part.kind == kind)
    available = pairs_of(stock, kind).sum(item => min(stock[item].count / speakers, needed))
    if available < needed { fail Shortage { kind, needed, available } }
  }

  var options = layout.parts.map(part => pairs_of(stock, part.kind))
  for held in reservations { options[held.part] = [held.item] }
  Shelf { stock, reservations, options, drivers: layout.drivers.size }
}

// Fails if the pins alone need more of an item than there is.
fn reserve(stock: [Item], layout: Layout) -> List<Reservation> {
  var reservations = List<Reservation>()
  for index, part in layout.parts {
    pin = part.pin else continue
    item = stock.find_where(listed => listed.id == pin.id)
      else panic("a pin that isn't in the stock list is refused")
    reservations.push(Reservation { part: index, item })
  }

  for held in reservations {
    item = stock[held.item]
    needed = reservations.count(other => other.item == held.item)
    available = item.count / speakers
    if available < needed {
      fail Shortage { kind: item.component.kind, needed, available, pinned_id: item.id }
    }
  }

  reservations
}

fn pairs_of(stock: [Item], kind: Kind) -> List<Size> {
  // No item that could be used is left out of the search.
  claim every index, item in stock {
    result.has(index) == (item.component.kind == kind and item.count >= 2)
  }

  var items = List<Size>()
  for index, item in stock {
    if item.component.kind == kind and item.count >= speakers { items.push(index) }
  }

  items.sorted_by(item => stock[item].component.value)
}

// A choice is set by a row of dials: one for each part, and then one for the polarity of each
// driver after the first. Reversing all of the drivers would make no difference to the sum. This
// returns how many positions each dial has.
pub fn Shelf.dial_sizes(self) -> List<Size> {
  @options.map(items => items.size) + List.filled(@drivers - 1, 2)
}

// How many ways the dials can be set, or none if that's more than an Int can count.
pub fn Shelf.choice_count(self) -> Int? {
  var count = 1
  for size in @dial_sizes() { count = try count.checked_mul(size) }
  count
}

// Returns none if these positions use more of an item than there is.
pub fn Shelf.choice_at(self, dials: [Size]) -> Choice? {
  // The first driver keeps its normal polarity.
  claim if result is some(choice) { choice.reversed.first() != some(true) }

  var picks = List<Size>()
  for part, items in @options {
    if not @has_spare(picks, items[dials[part]]) { return none }
    picks.push(items[dials[part]])
  }

  reversed =
    List.filled_by(@drivers, driver => driver > 0 and dials[@options.size + driver - 1] == 1)
  Choice { picks, reversed }
}

// The positions at which `choice_at` gives this choice.
pub fn Shelf.dials_for(self, choice: Choice) -> List<Size> {
  var dials = List<Size>()
  for part, items in @options {
    dials.push(items.find(choice.picks[part]) else panic("the choice is from this shelf"))
  }

  for is_reversed in choice.reversed[1..] {
    dials.push(if is_reversed { 1 } else { 0 })
  }

  dials
}

// Wherever earlier or pinned parts have used up an item, turns the dial to the nearest one that's
// left.
pub fn Shelf.nearest_in_stock(self, take dials: List<Size>) -> List<Size> {
  var turned = dials, picks = List<Size>()
  for part, items in @options {
    if not @has_spare(picks, items[turned[part]]) {
      spare = List
        .filled_by(items.size, position => position)
        .filter(position => @has_spare(picks, items[position]))
      turned[part] = spare.min_by(position => (position - turned[part]).abs())
        else panic("a Shelf has enough of each kind")
    }

    picks.push(items[turned[part]])
  }

  turned
}

// Whether the next part can have this item, and still leave enough for the pinned parts after it.
fn Shelf.has_spare(self, picks: [Size], item: Size) -> Bool {
  reserved = @reservations.count(held => held.part > picks.size and held.item == item)
  picks.count(pick => pick == item) + reserved < @stock[item].count / speakers
}
