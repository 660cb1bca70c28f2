// Chooses the bay that one size of a run's stone is tipped into.
import ../rules/ledger { Ledger }
import ../rules/steps { Source }
import ../rules/stone { Product, Tons }
import ./recipe { Emptying }

// A run of `lots` from `source` makes `percent` of a product. Its other sizes have `taken` bays.
pub data Tip {
  product: Product,
  percent: Int,
  lots: Int,
  source: Source,
  taken: [Size?; 4],
  emptyings: [Emptying],
}

// The four choices are in order of preference. Returns none if no bay can take even one lot.
pub fn Tip.find_bay(self, ledger: Ledger, favorite: Size?) -> Size? {
  if @bay_to_top_up(ledger) is some(bay) { return bay }
  if favorite is some(bay) and @is_free(ledger, bay) { return bay }
  if @best_empty_bay(ledger) is some(bay) { return bay }
  @bay_being_emptied(ledger)
}

// Returns the first bay that already has some of the product.
fn Tip.bay_to_top_up(self, ledger: Ledger) -> Size? {
  for bay, stock in ledger.stocks {
    if stock.tons > 0 and @is_free(ledger, bay) { return bay }
  }

  none
}

// Returns the smallest empty bay that holds all the lots, or else the largest.
fn Tip.best_empty_bay(self, ledger: Ledger) -> Size? {
  needed = Tons.units(@percent * @lots)
  var best: Size? = none
  for bay, stock in ledger.stocks {
    if stock.tons > 0 or not @is_free(ledger, bay) { continue }
    if best is some(other)
        and not is_better_fit(room_in(ledger, bay), room_in(ledger, other), needed) {
      continue
    }

    best = bay
  }

  best
}

fn is_better_fit(room: Tons, other: Tons, needed: Tons) -> Bool {
  if other < needed { room > other } else { needed <= room < other }
}

// Returns the last of the bays that are being emptied of the product.
fn Tip.bay_being_emptied(self, ledger: Ledger) -> Size? {
  @emptyings.filter(it => it.product == @product and @fits(ledger, it.bay)).map(it => it.bay).max()
}

// Whether the stone fits in the bay, and the recipe doesn't want it kept out.
fn Tip.is_free(self, ledger: Ledger, bay: Size) -> Bool {
  @fits(ledger, bay) and not @emptyings.any(it => it.bay == bay and it.product == @product)
}

// Whether the bay can take what one lot makes. The bay that feeds the run makes its own room.
fn Tip.fits(self, ledger: Ledger, bay: Size) -> Bool {
  ledger.stocks[bay].can_take(@product)
    and not @taken.has(some(bay))
    and (room_in(ledger, bay).units >= @percent or @source == :bay(bay))
}

pub fn room_in(ledger: Ledger, bay: Size) -> Tons {
  ledger.yard.bays[bay].capacity - ledger.stocks[bay].tons
}
