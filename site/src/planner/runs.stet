// Turns a batch into a run that fits the yard as it stands.
import ../rules/ledger { Ledger }
import ../rules/steps { Conveyors, Run, Source }
import ../rules/stone { Grade, Product, Tons }
import ../rules/yields { Lots, Yield, lots_in }
import ./recipe { Batch, Emptying, Material }
import ./tipping { Tip, room_in }

// Returns the longest run of up to `wanted` lots that can start now, if there's one.
pub fn longest_run(ledger: Ledger, batch: Batch, wanted: Int, emptyings: [Emptying]) -> Run? {
  material = batch.material
  setup = ledger.yard.setups[try ledger.setup]
  if not ledger.yard.allows(ledger.day, setup) { return none }
  measured = try setup.yield_of(material.feed)
  source = try find_source(ledger, material, emptyings)
  supply = try ledger.supply(source)
  quality = ledger.quality_made_from(supply)
  lots_in_time = ledger.minutes_left() * setup.tons_an_hour / 600
  var lots = min(wanted, min(lots_in(supply.tons), lots_in_time))
  var chosen: [Size?; 4] = [none; 4]
  for grade in largest_first(measured) {
    percent = measured.percent(grade)
    if percent == 0 or lots <= 0 { break }
    tip = Tip {
      product: Product { grade, quality },
      percent,
      lots,
      source,
      taken: chosen,
      emptyings,
    }

    bay = try tip.find_bay(ledger, batch.favorites[Int(grade)])
    chosen[Int(grade)] = bay

    // Coarse stone that goes back to its own bay is never more than was taken out.
    if source != :bay(bay) { lots = min(lots, room_in(ledger, bay).units / percent) }
  }

  conveyors = Conveyors { fines: chosen[0], small: chosen[1], medium: chosen[2], coarse: chosen[3] }
  Run { source, lots: try Lots.of(lots), conveyors }
}

// The size that there's most of gets the first pick of the empty bays.
fn largest_first(measured: Yield) -> [Grade; 4] {
  var grades = [Grade.fines, :small, :medium, :coarse]
  grades.sort_by(grade => -measured.percent(grade))
  grades
}

// Piles are used in the order they're listed. Of two bays, one that's being emptied is used, or
// else the one that's nearer empty.
fn find_source(ledger: Ledger, material: Material, emptyings: [Emptying]) -> Source? {
  if material.feed == :coarse {
    product = Product { grade: :coarse, quality: material.quality }
    first = emptyings.first_where(
      it => it.product == product and ledger.stocks[it.bay].tons_of(product) >= 10
    )
    return :bay(first?.bay else try emptiest_bay(ledger, product, 10))
  }

  for at, pile in ledger.piles {
    is_here = not ledger.day.is_before(pile.arrives)
    if is_here and pile.rubble.feed == material.feed and pile.tons >= 10 { return :pile(at) }
  }

  none
}

// Returns the bay with the least of a product, out of those that have at least `least`.
pub fn emptiest_bay(ledger: Ledger, product: Product, least: Tons) -> Size? {
  var best: Size? = none
  for at, stock in ledger.stocks {
    if stock.tons < least or stock.product != product { continue }
    if best is some(other) and ledger.stocks[other].tons <= stock.tons { continue }
    best = at
  }

  best
}
