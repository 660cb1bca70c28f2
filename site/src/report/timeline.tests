import ../rules/samples { stock }
import ./sample_week { counted_plan, sample_plan }

test "halfway through a run, half of it has been crushed" {
  timeline = Timeline.of(sample_plan())
  snapshot = timeline.snapshot(timeline.tick(:monday, 50))
  expect snapshot.piles == [950, 500, 200] and snapshot.rejects == 5
  expect snapshot.stocks[..2] == [stock(20, :clean, :medium), stock(25, :clean, :coarse)]
  expect snapshot.work is some(:crushing(_)) and clock(snapshot.minute) == "07:50"
}

test "the week starts with the opening stock, and ends with the closing stock" {
  timeline = Timeline.of(sample_plan())
  expect timeline.snapshot(0).stocks.all(it => it.tons == 0)
  last = timeline.snapshot(timeline.last_tick())
  expect last.stocks.map(it => it.tons) == [30, 10, 8, 0]
  expect last.day == :saturday and last.work is none
}

test "a bay's chart has a spell for each product that it holds" {
  spells = Timeline.of(sample_plan()).spells(0)
  expect spells.map(spell => spell.product.label()) == ["Clean medium", "Mixed medium"]

  // A day is 540 ticks, and its shift begins 30 ticks in.
  points = spells.map(spell => spell.levels.map(it => "{it.tick}:{it.tons.units / 10}").join(" "))
  expect points
    == ["30:0 130:40 130:40 130:10 590:10 640:50 640:50 640:0", "1130:0 1190:30 3240:30"]
}

test "a count shows from the end of the shift, and brick in a bay begins another spell" {
  timeline = Timeline.of(counted_plan())
  expect timeline.snapshot(509).stocks.map(it => it.tons) == [10, 50, 0, 0]
  expect timeline.snapshot(510).stocks.map(it => it.tons) == [7, 50, 0, 12]
  spells = timeline.spells(1)
  expect spells.map(spell => spell.product.label()) == ["Clean coarse", "Mixed coarse"]
  points = spells.map(spell => spell.levels.map(it => "{it.tick}:{it.tons.units / 10}").join(" "))
  expect points == ["30:0 130:50 510:50", "510:0 510:50 3240:50"]
}
