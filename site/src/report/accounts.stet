// Where the week's tons come from, and where they go.
import fields { Fields }
import ../rules/bays
import ../rules/stone { Grade, Product, Quality, Tons }
import ../rules/yard { Feed, Stock }
import ./events { Crushing }
import ./timeline { Timeline }

pub fn tons_fed(runs: [Crushing], feed: Feed) -> Tons {
  runs.filter(run => run.feed == feed).sum(run => run.tons)
}

// One product's week. What it opens with, what's made and what the counts gained equal the other
// three together.
pub data Account {
  product: Product,
  opening: Tons,
  made: Tons,
  crushed_again: Tons,
  collected: Tons,
  counted: Tons,
  left: Tons,
}

pub Account is Fields

const products = Quality.all.flat_map(quality => Grade.all.map(grade => Product { grade, quality }))

// Leaves out the products that the yard never has.
pub fn of_products(timeline: Timeline) -> List<Account> {
  // "Counted" has each product's gain or loss as the ledger booked it, and adds up to all the stone
  // that the week has gained or lost.
  spec counted = timeline.plan.ledger.counted
  claim every it in result {
    it.counted.units == counted.sum(stock => stock.tons_of(it.product).units)
  }

  claim result.sum(it => it.counted.units) == bays.total_in(counted)

  proof products_add_up(counted)
  all = products.map(product => account(timeline, product))
  prove every at in 0..products.size {
    all[at].counted.units == counted.sum(stock => stock.tons_of(products[at]).units)
  }

  prove all.sum(it => it.counted.units) == bays.total_in(counted)
  all.filter(it => it.opening > 0 or it.made > 0 or it.counted != 0)
}

fn account(timeline: Timeline, product: Product) -> Account {
  claim result.product == product
  claim result.counted.units
    == timeline.plan.ledger.counted.sum(stock => stock.tons_of(product).units)

  var made: Tons = 0, crushed_again: Tons = 0, collected: Tons = 0
  for event in timeline.events {
    match event.work {
      :crushing(run) => {
        made += run.outputs.sum(output => output.stock.tons_of(product))
        if run.source is :bay(at) and event.before.stocks[at].product == product {
          crushed_again += run.tons
        }
      }
      :loading(load) => collected += load.stock.tons_of(product)
      :change(_) | :counting(_) => {}
    }
  }

  Account {
    product,
    opening: timeline.plan.yard().bays.sum(bay => bay.opening.tons_of(product)),
    made,
    crushed_again,
    collected,
    counted: timeline.plan.ledger.counted.sum(stock => stock.tons_of(product)),
    left: timeline.plan.ledger.stocks.sum(stock => stock.tons_of(product)),
  }
}

proof fn products_add_up(stocks: [Stock]) {
  claim products.sum(product => stocks.sum(stock => stock.tons_of(product).units))
    == bays.total_in(stocks)

  if not stocks.is_empty() { products_add_up(stocks[..stocks.size - 1]) }
}
