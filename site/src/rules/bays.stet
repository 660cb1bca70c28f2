// Putting a run's stone into the bays.
import ./steps { Refusal, Run }
import ./stone { Grade, Product, Quality }
import ./yard { Bay, Stock }
import ./yields { Yield, tons_in }

pub spec fn all_fit(stocks: [Stock], bays: [Bay]) -> Bool {
  stocks.size == bays.size and every i in 0..bays.size { 0 <= stocks[i].tons <= bays[i].capacity }
}

// The claims count in tenths of a ton.
pub spec fn total_in(stocks: [Stock]) -> Int { stocks.sum(stock => stock.tons.units) }

pub spec fn clean_in(stocks: [Stock]) -> Int {
  stocks.sum(stock => if stock.product.quality == :clean { stock.tons.units } else { 0 })
}

// What a run takes out of one bay to crush again.
pub spec fn taken_from(bay: Int, run: Run) -> Int {
  if run.source is :bay(at) and at == bay { run.lots * 100 } else { 0 }
}

// What a run's conveyors drop into one bay.
pub spec fn tipped_into(bay: Int, run: Run, measured: Yield) -> Int {
  share_into(bay, :fines, run, measured)
    + share_into(bay, :small, run, measured)
    + share_into(bay, :medium, run, measured)
    + share_into(bay, :coarse, run, measured)
}

// How much of that is of one size. A percent of a lot is a tenth of a ton.
pub spec fn share_into(bay: Int, grade: Grade, run: Run, measured: Yield) -> Int {
  (conveyor, percent) = stream(grade, run, measured)
  if conveyor is some(at) and at == bay { run.lots * percent } else { 0 }
}

// One size's conveyor and its share of the feed. This reads the fields, and doesn't call the code's
// own lookups, so that it would show a slip in those.
spec fn stream(grade: Grade, run: Run, measured: Yield) -> (Size?, Int) {
  match grade {
    :fines => (run.conveyors.fines, measured.fines)
    :small => (run.conveyors.small, measured.small)
    :medium => (run.conveyors.medium, measured.medium)
    :coarse => (run.conveyors.coarse, measured.coarse)
  }
}

// Whether each size that a run makes has a bay to itself, with room, that's empty or already holds
// that product.
pub spec fn can_hold(
  stocks: [Stock],
  bays: [Bay],
  run: Run,
  measured: Yield,
  quality: Quality,
) -> Bool {
  has_bay(:fines, stocks, bays, run, measured, quality)
    and has_bay(:small, stocks, bays, run, measured, quality)
    and has_bay(:medium, stocks, bays, run, measured, quality)
    and has_bay(:coarse, stocks, bays, run, measured, quality)
}

spec fn has_bay(
  grade: Grade,
  stocks: [Stock],
  bays: [Bay],
  run: Run,
  measured: Yield,
  quality: Quality,
) -> Bool {
  (conveyor, percent) = stream(grade, run, measured)
  if percent == 0 { return true }
  at = conveyor else return false
  stock = stocks.get(at) else return false
  bay = bays.get(at) else return false
  made = run.lots * percent
  tipped_into(at, run, measured) == made
    and stock.tons.units - taken_from(at, run) + made <= bay.capacity.units
    and (stock.tons == 0 or stock.product == Product { grade, quality })
}

// Returns what the bays hold once the run is over.
pub fn after_run(
  before: [Stock],
  bays: [Bay],
  run: Run,
  measured: Yield,
  quality: Quality,
) -> List<Stock> {
  proved require all_fit(before, bays)
  proved require if run.source is :bay(at) {
    at < bays.size and tons_in(run.lots) <= before[at].tons
  }

  claim succeeds == can_hold(before, bays, run, measured, quality)
  claim if succeeds { all_fit(result, bays) }

  // Each bay gains exactly what's tipped into it, and loses exactly what's taken out.
  claim if succeeds {
    every i in 0..bays.size {
      result[i].tons.units
        == before[i].tons.units - taken_from(i, run) + tipped_into(i, run, measured)
    }
  }

  // A bay that had stone in it keeps its product, and whatever is tipped into a bay is that bay's
  // product. So no bay holds two products at once.
  claim if succeeds {
    every i in 0..bays.size {
      before[i].tons == 0 or result[i].product == before[i].product
    }
  }

  claim if succeeds {
    every grade: Grade {
      measured.percent(grade) == 0
        or (run.conveyors.bay_for(grade) is some(at)
          and at < bays.size
          and result[at].product == Product { grade, quality })
    }
  }

  // The bays as a whole gain all that the run makes, and it's clean only if `quality` says so.
  spec made = tons_in(run.lots).units - measured.rejected(run.lots).units
  spec taken = if run.source is :bay(_) { run.lots * 100 } else { 0 }
  spec is_clean_taken = run.source is :bay(at) and before[at].product.quality == :clean
  claim if succeeds { total_in(result) == total_in(before) - taken + made }
  claim if succeeds {
    clean_in(result)
      == clean_in(before)
        - (if is_clean_taken { taken } else { 0 })
        + (if quality == :clean { made } else { 0 })
  }

  var stocks: List<Stock> = copy before
  if run.source is :bay(at) { stocks[at].tons -= tons_in(run.lots) }
  tip(edit stocks, before, bays, run.conveyors.fines, output(:fines, quality, run, measured))
  tip(edit stocks, before, bays, run.conveyors.small, output(:small, quality, run, measured))
  tip(edit stocks, before, bays, run.conveyors.medium, output(:medium, quality, run, measured))
  tip(edit stocks, before, bays, run.conveyors.coarse, output(:coarse, quality, run, measured))
  stocks
}

fn output(grade: Grade, quality: Quality, run: Run, measured: Yield) -> Stock {
  Stock { product: Product { grade, quality }, tons: measured.made(grade, run.lots) }
}

// Adds one size of stone to the bay that its conveyor points at. `before` is the bays as the run
// began, since one that the run is emptying still has its old product in it meanwhile.
fn tip(edit stocks: List<Stock>, before: [Stock], bays: [Bay], conveyor: Size?, made: Stock) {
  proved require all_fit(stocks, bays) and before.size == bays.size and made.tons >= 0
  claim all_fit(stocks, bays)
  claim if succeeds { total_in(stocks) == total_in(old stocks) + made.tons.units }
  claim if succeeds {
    clean_in(stocks)
      == clean_in(old stocks) + (if made.product.quality == :clean { made.tons.units } else { 0 })
  }

  if made.tons == 0 { return }
  at = conveyor else fail Refusal.no_such_thing
  if at >= bays.size { fail Refusal.no_such_thing }
  if not before[at].can_take(made.product) or not stocks[at].can_take(made.product) {
    fail Refusal.other_product
  }

  if made.tons > bays[at].capacity - stocks[at].tons { fail Refusal.overflow }
  stocks[at] = Stock { product: made.product, tons: stocks[at].tons + made.tons }
}
