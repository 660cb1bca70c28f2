// Where the week's tons come from, and where they go.
import fields { Fields }
import ../rules/stone { Grade, Product, Quality, Tons }
import ../rules/yard { Feed }
import ./events { Crushing }
import ./timeline { Timeline }

pub fn tons_fed(runs: [Crushing], feed: Feed) -> Tons {
  runs.filter(run => run.feed == feed).sum(run => run.tons)
}

// One product's week. What it opens with, what's made and what the counts gained equal the other
// three together.
pub data Account {
  product: Product,
  opening: Tons,
  made: Tons,
  crushed_again: Tons,
  collected: Tons,
  counted: Tons,
  left: Tons,
}

pub Account is Fields

// Leaves out the products that the yard never has.
pub fn of_products(timeline: Timeline) -> List<Account> {
  all = Quality.all.flat_map(quality => Grade.all.map(grade => account(timeline, Product {
    grade,
    quality,
  })))

  all.filter(it => it.opening > 0 or it.made > 0 or it.counted != 0)
}

fn account(timeline: Timeline, product: Product) -> Account {
  var made: Tons = 0, crushed_again: Tons = 0, collected: Tons = 0
  for event in timeline.events {
    match event.work {
      :crushing(run) => {
        made += run.outputs.sum(output => output.stock.tons_of(product))
        if run.source is :bay(at) and event.before.stocks[at].product == product {
          crushed_again += run.tons
        }
      }
      :loading(load) => collected += load.stock.tons_of(product)
      :change(_) | :counting(_) => {}
    }
  }

  Account {
    product,
    opening: timeline.plan.yard().bays.sum(bay => bay.opening.tons_of(product)),
    made,
    crushed_again,
    collected,
    counted: timeline.plan.ledger.counted.sum(stock => stock.tons_of(product)),
    left: timeline.plan.ledger.stocks.sum(stock => stock.tons_of(product)),
  }
}
