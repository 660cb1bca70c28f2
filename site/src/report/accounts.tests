import ../planner/random_yards { random_yard }
import ../planner/search { Effort }
import ./sample_week { counted_plan }

test "what's shown adds up, for the crusher and for each product" (seed: u32) {
  timeline = Timeline.of(search.find_plan(random_yard(seed), Effort { rounds: 1, tries: 100 }))
  runs = events.crushings(timeline.events)
  all = of_products(timeline)
  expect Feed.all.sum(feed => tons_fed(runs, feed))
    == all.sum(it => it.made) + runs.sum(run => run.rejects)
  for it in all {
    expect it.opening + it.made == it.crushed_again + it.collected + it.left
  }
}

test "a count's gain or loss goes to its product, even one that the yard never made" {
  lines = of_products(Timeline.of(counted_plan()))
    .map(it => "{it.product.label()} {it.made} {it.counted} {it.left}")
  expect lines == [
    "Clean medium 40.0 -3.0 7.0",
    "Clean coarse 50.0 -50.0 0.0",
    "Mixed small 0.0 12.0 12.0",
    "Mixed coarse 0.0 50.0 50.0",
  ]
}
