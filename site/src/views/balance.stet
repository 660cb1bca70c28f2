// Shows that every ton is accounted for.
import extra/data_table
import ../report/accounts
import ../report/events
import ../rules/stone { Tons, figure, signed, weight }
import ../rules/yard { Feed }
import ../state
import ./parts { FeedTag, ProductTag }

const columns = [
  data_table.column("product.grade", "Product"),
  data_table.column("opening", "At start"),
  data_table.column("made", "Made"),
  data_table.column("crushed_again", "Crushed again"),
  data_table.column("collected", "Collected"),
  data_table.column("counted", "Counted"),
  data_table.column("left", "Left"),
]

live products = accounts.of_products(state.timeline)

pub view CrusherBalance() {
  live runs = events.crushings(state.timeline.events)
  live made = @products.filter(account => account.made > 0)
  live rejects = state.plan.ledger.rejects

  <section class="panel">
    <hgroup>
      <h2>"Through the crusher"</h2>
      <p>"The tons fed in equal the products plus the rejects."</p>
    </hgroup>
    <div id="fed" class="side">
      <h3>"Fed in" <span>{weight(@runs.sum(run => run.tons))}</span></h3>
      <div class="stacked" aria-hidden="true">
        for feed in Feed.all {
          <span data-feed={feed} style.flex-grow={accounts.tons_fed(@runs, feed).units}></span>
        }
      </div>
      <ul>
        for feed in Feed.all {
          <li><FeedTag feed={feed}/>" " <b>{weight(accounts.tons_fed(@runs, feed))}</b></li>
        }
      </ul>
    </div>
    <div id="made" class="side">
      <h3>"Came out" <span>{weight(@made.sum(account => account.made) + @rejects)}</span></h3>
      <div class="stacked" aria-hidden="true">
        for account in @made key account.product {
          <span
            data-quality={account.product.quality}
            data-grade={account.product.grade}
            style.flex-grow={account.made.units}
          ></span>
        }
        <span class="rejects" style.flex-grow={@rejects.units}></span>
      </div>
      <ul>
        for account in @made key account.product {
          <li><ProductTag product={account.product}/>" " <b>{weight(account.made)}</b></li>
        }
        <li>
          <span class="product"><span class="swatch rejects"></span>"Rejects"</span>" "
          <b>{weight(@rejects)}</b>
        </li>
      </ul>
    </div>
  </section>
}

pub view ProductAccounts() {
  live table = data_table.table(@products, account => account.product.label(), columns)

  <section class="panel">
    <hgroup>
      <h2>"What piles up"</h2>
      <p>"Each product's week, in tons."</p>
    </hgroup>
    <data_table.Table
      table={@table}
      label="Products"
      cards={false}
      empty="There's no stone in the bays this week."
    >
      view cell(account, field) {
        match field {
          "product.grade" => <ProductTag product={account.product}/>
          "opening" => <Figure tons={account.opening}/>
          "made" => <Figure tons={account.made}/>
          "crushed_again" => <Figure tons={account.crushed_again}/>
          "collected" => <Figure tons={account.collected}/>
          "counted" => <span class.muted={account.counted == 0}>{signed(account.counted)}</span>
          else => <strong><Figure tons={account.left}/></strong>
        }
      }
    </data_table.Table>
  </section>
}

view Figure(tons: Tons) {
  <span class.muted={tons == 0}>{figure(tons)}</span>
}
