// The shopping list for a pair of speakers.
import ./stock { Item }

pub const speakers = 2

// `item` is a position in the stock list.
pub data Purchase { item: Size, quantity: Size }

// Lists what to buy, given the stock item that's picked for each part of one crossover. Returns
// none if the stock can't supply both speakers.
pub fn purchases(stock: [Item], picks: [Size]) -> List<Purchase>? {
  // It's refused only if something is missing, or there's too little of it.
  claim (result is not none) == every pick in picks {
    pick < stock.size and 2 * picks.count(other => other == pick) <= stock[pick].count
  }

  claim if result is some(list) { is_list_for(list, stock, picks) }

  if picks.any(pick => pick >= stock.size) { return none }

  var list = List<Purchase>()
  for item in 0..stock.size {
    invariant every line in list { line.item < item }

    invariant every pick in picks {
      if pick < item {
        any line in list { line.item == pick }
      }
    }

    quantity = speakers * picks.count(pick => pick == item)
    if quantity > stock[item].count { return none }
    if quantity > 0 { list.push(Purchase { item, quantity }) }
  }

  list
}

// The list has a line for every part, and no item twice. Each line buys just what two speakers
// need, which is no more than is in stock.
pub spec fn is_list_for(list: [Purchase], stock: [Item], picks: [Size]) -> Bool {
  (every pick in picks {
    any line in list { line.item == pick }
  })
    and (every i in 0..list.size {
      every j in 0..i { list[j].item != list[i].item }
    })
    and every line in list {
      line.item < stock.size
        and 0 < line.quantity <= stock[line.item].count
        and line.quantity == 2 * picks.count(pick => pick == line.item)
    }
}
