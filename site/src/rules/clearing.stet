// Puts the last few tons of a bay back on a pile, once the week is over.
import ./bays
import ./ledger { Ledger, concrete_in, rubble_in }
import ./stone { Weight }
import ./yard { Pile, Stock }

// A pile is named by its position in the week that's ending. The other cases say why stone stays.
pub type Fate = onto(Size) | for_order | no_pile | no_brick_pile | no_room

// A bay that ends the week with some stone, but less than the figure that was typed.
pub data Leftover { key bay: Size, stock: Stock, fate: Fate }

// `piles` and `stocks` are the ledger's, once the leftovers have been moved.
pub data Clearing { leftovers: List<Leftover>, piles: List<Pile>, stocks: List<Stock> }

pub fn clear_bays(end: Ledger, under: Weight) -> Clearing {
  // The list has just the bays with some stone but less than the figure, in order.
  claim result.leftovers.map(it => Int(it.bay))
    == range_list(0, end.stocks.size).filter(at => 0 < end.stocks[at].tons < under)
  claim every leftover in result.leftovers {
    end.stocks.get(leftover.bay) == leftover.stock
      and is_due(leftover.fate, leftover.stock, end, result.piles)
  }

  // The bays and the piles change just as the list says.
  claim result.stocks.size == end.stocks.size and result.piles.size == end.piles.size
  claim every at, stock in result.stocks {
    stock
      == if is_cleared(at, result.leftovers) {
        Stock { ..end.stocks[at], tons: 0 }
      } else {
        end.stocks[at]
      }
  }

  claim every at, pile in result.piles {
    pile == Pile { ..end.piles[at], tons: pile.tons }
      and pile.tons.units == end.piles[at].tons.units + put_on(at, result.leftovers)
  }

  // No stone is lost or made, and none that's mixed comes to count as clean.
  claim rubble_in(result.piles) + bays.total_in(result.stocks)
    == rubble_in(end.piles) + bays.total_in(end.stocks)
  claim concrete_in(result.piles) + bays.clean_in(result.stocks)
    <= concrete_in(end.piles) + bays.clean_in(end.stocks)

  // A figure of 0 changes nothing.
  claim if under == 0 { result.piles == end.piles and result.stocks == end.stocks }

  var leftovers = List<Leftover>(), piles = copy end.piles, stocks = copy end.stocks
  for bay, stock in end.stocks {
    if stock.tons == 0 or stock.tons >= under { continue }
    fate = fate_of(stock, end, piles)
    leftovers.push(Leftover { bay, stock, fate })
    :onto(pile) = fate else continue
    piles[pile].tons += stock.tons
    stocks[bay].tons = 0
  }

  Clearing { leftovers, piles, stocks }
}

// `heaped` is the piles with the earlier bays' stone on them. That takes up room, but the piles are
// still ranked as they ended the week.
fn fate_of(stock: Stock, end: Ledger, heaped: [Pile]) -> Fate {
  proved require stock.tons > 0 and heaped.size == end.piles.size
  claim is_due(result, stock, end, heaped)
  claim if result is :onto(at) { has_room(heaped[at], stock) }

  for at, order in end.yard.orders {
    if end.owed(at) > 0 and order.accepts(stock.product) { return :for_order }
  }

  left = List.filled_by(end.piles.size, at => Size(at)).filter(at => end.piles[at].tons > 0)
  if left.is_empty() { return :no_pile }

  // Whatever is on a concrete pile is crushed into clean stone, so brick has to stay off it.
  suited = left.filter(at => stock.is_clean() or end.piles[at].rubble == :brick)
  if suited.is_empty() { return :no_brick_pile }

  roomy = suited.filter(at => Weight.of(heaped[at].tons + stock.tons) is not none)
  :onto(roomy.max_by(at => end.piles[at].tons) else return :no_room)
}

spec fn is_cleared(bay: Int, leftovers: [Leftover]) -> Bool {
  any leftover in leftovers { leftover.bay == bay and leftover.fate is :onto(_) }
}

// The claims count in tenths of a ton.
spec fn put_on(pile: Int, leftovers: [Leftover]) -> Int {
  leftovers.sum(it => if it.fate is :onto(at) and at == pile { it.stock.tons.units } else { 0 })
}

// Whether this is what should become of the stone. A pile that suits it is only passed over for one
// that's preferred, or if it has no room once it's `heaped`.
spec fn is_due(fate: Fate, stock: Stock, end: Ledger, heaped: [Pile]) -> Bool {
  if heaped.size != end.piles.size { return false }
  if is_wanted(stock, end) { return fate == :for_order }
  match fate {
    :onto(chosen) => chosen < end.piles.size
      and suits(end.piles[chosen], stock)
      and every at, pile in end.piles {
        is_preferred = pile.tons > end.piles[chosen].tons
          or (pile.tons == end.piles[chosen].tons and at < chosen)
        not (is_preferred and suits(pile, stock) and has_room(heaped[at], stock))
      }
    :for_order => false
    :no_pile => every pile in end.piles { pile.tons == 0 }
    :no_brick_pile => (any pile in end.piles { pile.tons > 0 })
      and every pile in end.piles { not suits(pile, stock) }
    :no_room => (any pile in end.piles { suits(pile, stock) })
      and every at, pile in end.piles { not (suits(pile, stock) and has_room(heaped[at], stock)) }
  }
}

spec fn is_wanted(stock: Stock, end: Ledger) -> Bool {
  any at in 0..end.yard.orders.size {
    (order, had) = (end.yard.orders[at], end.deliveries[at])
    had.clean.units + had.mixed.units < order.tons.units
      and order.grade == stock.product.grade
      and not (order.needs_clean and stock.product.quality == :mixed)
  }
}

spec fn suits(pile: Pile, stock: Stock) -> Bool {
  pile.tons > 0 and not (pile.rubble == :concrete and stock.product.quality == :mixed)
}

spec fn has_room(pile: Pile, stock: Stock) -> Bool {
  pile.tons.units + stock.tons.units <= 10_000_000
}
