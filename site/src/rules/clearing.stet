// Puts the last few tons of a bay back on a pile, once the week is over.
import ./ledger { Ledger }
import ./stone { Weight }
import ./yard { Pile, Stock }

// A pile is named by its position in the week that's ending. The other cases say why stone stays.
pub type Fate = onto(Size) | for_order | no_pile | no_brick_pile | no_room

// A bay that ends the week with some stone, but less than the figure that was typed.
pub data Leftover { key bay: Size, stock: Stock, fate: Fate }

// `piles` and `stocks` are the ledger's, once the leftovers have been moved.
pub data Clearing { leftovers: List<Leftover>, piles: List<Pile>, stocks: List<Stock> }

pub fn clear_bays(end: Ledger, under: Weight) -> Clearing {
  var leftovers = List<Leftover>(), piles = copy end.piles, stocks = copy end.stocks
  for bay, stock in end.stocks {
    if stock.tons == 0 or stock.tons >= under { continue }
    fate = fate_of(stock, end, piles)
    leftovers.push(Leftover { bay, stock, fate })
    :onto(pile) = fate else continue
    piles[pile].tons += stock.tons
    stocks[bay].tons = 0
  }

  Clearing { leftovers, piles, stocks }
}

// `heaped` is the piles with the earlier bays' stone on them. That takes up room, but the piles are
// still ranked as they ended the week.
fn fate_of(stock: Stock, end: Ledger, heaped: [Pile]) -> Fate {
  for at, order in end.yard.orders {
    if end.owed(at) > 0 and order.accepts(stock.product) { return :for_order }
  }

  left = List.filled_by(end.piles.size, at => Size(at)).filter(at => end.piles[at].tons > 0)
  if left.is_empty() { return :no_pile }

  // Whatever is on a concrete pile is crushed into clean stone, so brick has to stay off it.
  suited = left.filter(at => stock.is_clean() or end.piles[at].rubble == :brick)
  if suited.is_empty() { return :no_brick_pile }

  roomy = suited.filter(at => Weight.of(heaped[at].tons + stock.tons) is not none)
  :onto(roomy.max_by(at => end.piles[at].tons) else return :no_room)
}
