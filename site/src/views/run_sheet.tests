import json
import test_tabs { BrowserTab, css }
import ../document { Document, Week }
import ../pages { go, open_sample_week, open_with, wait_for_plan }
import ../planner/random_yards { random_plan, random_yard }
import ../planner/search { Effort }
import ../report/sample_week { sample_plan }
import ../rules/plan { Plan }
import ../rules/samples { load, order, small_yard, stock }
import ../rules/yard { Order }
import ./crew { Crew, with_plain_names }

with test_tabs

test "the sheet lists each day's work in order, with where the stone goes" {
  tab = open_sample_week()
  go(tab, "Run sheet")
  expect tab.texts(css("[aria-label=Tuesday] :is(time, p, .outputs > span)")) == [
    "A Tight, 40 mm",
    "07:00–07:20",
    "Set the gap to 40 mm, for Tight",
    "07:20–08:10",
    "Crush 50 t of coarse again, from Bay 2",
    "Clean medium 40 t to Bay 1",
    "Clean coarse 10 t to Bay 2",
    "Rejects 0 t",
    "08:10",
    "Load 50 t of clean medium from Bay 1 for Customer 31",
  ]
  expect tab.texts(css("[aria-label=Thursday] li")) == ["Nothing to do"]
}

test "the machine is swept after a day with brick, and only then" {
  tab = open_sample_week()
  go(tab, "Run sheet")
  expect tab.count(css("p", text: "Sweep the brick out of the machine")) == 1
  expect tab.has_text(css("[aria-label=Wednesday]"), "Sweep the brick")
}

test "bays or piles that share a name are told apart, so that brick isn't tipped on clean stone" {
  plan = sample_plan()
  var yard = copy plan.yard()
  (yard.bays[1].name, yard.bays[2].name, yard.piles[2].name) = ("North", "north", "Walls")
  tab = open_with(Document { yard, planned: Week { yard, steps: plan.steps } })
  go(tab, "Run sheet")
  expect jobs_on(tab, :tuesday)[1][1]
    == "Crush 50 t of coarse again, from North (no. 2 in the list)"
  expect jobs_on(tab, :wednesday)[1][1..4] == [
    "Crush 60 t of brick from Walls (no. 2 in the list)",
    "Mixed medium 30 t to Bay 1",
    "Mixed coarse 18 t to north (no. 3 in the list)",
  ]
  expect jobs_on(tab, :friday)[1][1]
    == "Load 10 t of mixed coarse from north (no. 3 in the list) for Customer 32"
}

test "a customer's two orders are told apart, and so are bays whose names only print alike" {
  var yard = small_yard()
  (yard.bays[0].opening, yard.bays[1].opening) =
    (stock(50, :clean, :medium), stock(50, :mixed, :medium))
  yard.bays[1].name = "Bay  1"
  yard.orders = [
    Order { ..order(31, 60, :clean, :medium), customer: "Ash" },
    Order { ..order(32, 70, :mixed, :medium), customer: "Ash" },
  ]
  tab = open_with(Document {
    yard,
    planned: Week { yard, steps: [load(0, 0, 50), load(1, 1, 50)] },
  })

  go(tab, "Run sheet")
  expect jobs_on(tab, :monday).map(job => job[1]) == [
    "Load 50 t of clean medium from Bay 1 (no. 1 in the list) for Ash (order 1, for 60 t of clean medium)",
    "Load 50 t of mixed medium from Bay 1 (no. 2 in the list) for Ash (order 2, for 70 t of any medium)",
  ]
}

test "a sheet for a yard that has since changed is neither shown nor printed" {
  tab = open_sample_week()
  go(tab, "Run sheet")
  expect tab.count(css(".sheet")) == 6 and not tab.is_disabled("Print")
  had = sample_plan()
  var yard = copy had.yard()
  yard.piles[0].rubble = :brick
  changed = Document { yard, planned: Week { yard: had.yard(), steps: had.steps } }
  tab.store(:local, "crusher", json.encode(changed))
  expect tab.is_visible("Planning the week…")
  expect tab.count(css(".sheet")) == 0 and tab.is_disabled("Print")
  wait_for_plan(tab)
  expect tab.count(css(".sheet")) == 6 and not tab.is_disabled("Print")
}

type Origin = by_hand | planned | crushed_again

// Few random weeks crush mixed stone again and also load a truck, so this looks for one that does.
fn busy_plan(seed: Int) -> Plan {
  for other in 1000 * seed..1000 * (seed + 1) {
    plan = random_plan(other)
    runs = events.crushings(events.events_of(plan))
    if runs.any(run => run.feed == :coarse and run.quality == :mixed)
        and plan.steps.any(step => step is :load(_)) {
      return plan
    }
  }

  panic("no week crushes mixed stone again")
}

fn jobs_on(tab: BrowserTab, day: Day) -> List<List<Text>> {
  within = "[aria-label={day.label}]"
  List.filled_by(
    tab.count(css("{within} li:not(.muted)")),
    at => tab.texts(css("{within} li:nth-child({at + 1}) :is(time, p, .outputs > span)")),
  )
}

// Each week opens a page, so there are few of them. The proofs cover the jobs of every plan.
test "a crew with only the sheet keeps the rules, and ends where the plan does" {
  seed = each(0..12)
  plan = match each(Origin.by_hand, :planned, :crushed_again) {
    :by_hand => random_plan(seed)
    :planned => search.find_plan(random_yard(seed), Effort { rounds: 1, tries: 150 })
    :crushed_again => busy_plan(seed)
  }

  yard = with_plain_names(plan.yard())
  tab = open_with(Document { yard, planned: Week { yard, steps: plan.steps } })
  go(tab, "Run sheet")
  var crew = Crew(yard)
  for day in Day.all {
    crew.work(day, tab.texts(css("[aria-label={day.label}] > header p")), jobs_on(tab, day))
  }

  end = plan.ledger
  expect crew.piles == end.piles.map(pile => pile.tons)
  expect crew.bays.map(heap => heap.tons) == end.stocks.map(stock => stock.tons)
  expect crew.loaded == end.deliveries.map(delivery => delivery.tons())
  expect crew.rejects == end.rejects and crew.screen_changes == end.screen_changes
}
