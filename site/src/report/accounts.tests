import ../planner/random_yards { random_yard }
import ../planner/search { Effort }

test "what's shown adds up, for the crusher and for each product" (seed: u32) {
  timeline = Timeline.of(search.find_plan(random_yard(seed), Effort { rounds: 1, tries: 100 }))
  runs = events.crushings(timeline.events)
  all = of_products(timeline)
  expect Feed.all.sum(feed => tons_fed(runs, feed))
    == all.sum(it => it.made) + runs.sum(run => run.rejects)
  for it in all {
    expect it.opening + it.made == it.crushed_again + it.collected + it.left
  }
}
