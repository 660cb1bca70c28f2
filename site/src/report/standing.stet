// The figures by which a person compares two plans.
import ../rules/plan { Plan }
import ../rules/stone { Tons, weight }
import ../rules/tally

pub data Standing { rush_short: Tons, short: Tons, screen_changes: Int }

pub fn Standing.of(plan: Plan) -> Standing {
  claim result.rush_short.units == tally.rush_short(plan.yard(), plan.steps)
  claim result.short.units == tally.short(plan.yard(), plan.steps)
  claim result.screen_changes == tally.screen_changes(plan.yard(), plan.steps)

  rush = plan.short_orders().filter(at => plan.yard().orders[at].is_rush)
  Standing {
    rush_short: rush.sum(at => plan.ledger.owed(at)),
    short: plan.tons_short(),
    screen_changes: plan.ledger.screen_changes,
  }
}

// Says how a longer search has improved on the plan that it started from.
pub fn Standing.news_since(self, was: Standing) -> Text {
  if @rush_short < was.rush_short {
    "Found a plan that fills {weight(was.rush_short - @rush_short)} more of the rush orders."
  } else if @short < was.short {
    "Found a plan that fills {weight(was.short - @short)} more."
  } else if @screen_changes < was.screen_changes {
    "Found a plan that saves {(was.screen_changes - @screen_changes).with_noun("screen change", "screen changes")}."
  } else {
    "Found a plan that does as well with less work."
  }
}

test "the news is of the most important gain" {
  was = Standing { rush_short: 10, short: 50, screen_changes: 3 }
  expect Standing { ..was, rush_short: 4, short: 60 }.news_since(was)
    == "Found a plan that fills 6 t more of the rush orders."
  expect Standing { ..was, short: 20, screen_changes: 1 }.news_since(was)
    == "Found a plan that fills 30 t more."
  expect Standing { ..was, screen_changes: 2 }.news_since(was)
    == "Found a plan that saves 1 screen change."
}
