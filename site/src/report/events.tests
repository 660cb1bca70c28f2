import ../rules/samples { stock }
import ./sample_week { sample_plan }

test "each event has its day and its minutes" {
  times = events_of(sample_plan()).map(event => "{event.day.short} {event.start}-{event.end}")
  expect times.join(", ")
    == "Mon 0-100, Mon 100-100, Tue 0-20, Tue 20-70, Tue 70-70, Wed 0-20, Wed 20-80, Fri 0-120, Fri 120-120"
}

test "a run that tips back into the bay that it's fed from reports what it made" {
  again = crushings(events_of(sample_plan()))[1]
  expect again.feed == :coarse and again.tons == 50 and again.rejects == 0
  expect again.outputs == [
    Output { bay: 0, stock: stock(40, :clean, :medium) },
    Output { bay: 1, stock: stock(10, :clean, :coarse) },
  ]
}

test "loads and setups are found by day" {
  plan = sample_plan()
  events = events_of(plan)
  expect Day.all.map(day => loaded_on(events, day, 0)) == [30, 50, 0, 0, 0, 0]
  expect Day.all.map(day => setup_on(plan, events, day) else 9) == [0, 1, 0, 0, 2, 2]
}
