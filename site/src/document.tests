import json
import ./entries { ash_worked, with_entries, with_tons }
import ./marking { mark }
import ./report/sample_week { sample_plan }
import ./rules/samples { counted, crush, load }
import ./rules/stone { Day }
import ./rules/yard { Worked }

fn saved(through: Day?) -> Text {
  week = mark(sample_plan(), through)
  json.encode(Document { yard: week.yard, planned: week })
}

fn is_refused(text: Str) -> Bool { json.try_decode<Document>(text) is none }

// The text has Monday's steps three times: in the yard, in the plan's yard, and in the plan.
fn with_one_replaced(text: Str, from: Str, to: Str, which: Int) -> Text {
  parts = text.split_text(from).list()
  parts[..which + 1].join(from) + to + parts[which + 1..].join(from)
}

test "a mark is saved with its plan" (through: Day?) {
  document = json.try_decode<Document>(saved(through)) else panic("what was saved can be read")
  expect document.yard.worked?.through == through
  expect document.planned?.replay()?.steps == sample_plan().steps
}

test "a file whose worked days break a rule is refused" {
  text = saved(:wednesday)
  expect is_refused(text.replace(`"lots":10`, `"lots":40`))
  expect is_refused(with_one_replaced(text, `"lots":10`, `"lots":40`, each(0..3)))
  expect is_refused(text.replace(`"rubble":"concrete"`, `"rubble":"brick"`))
  expect is_refused(text.replace(`"through":"wednesday"`, `"through":"tuesday"`))
  expect is_refused(text.replace(`"through":"wednesday"`, `"through":"thursday"`))
}

test "a file whose last worked day skips its pin is refused" {
  text = json.encode(Document { yard: mark(sample_plan(), :thursday).yard })
  free = `{"hours":8,"pin":"free"}`
  expect not is_refused(with_one_replaced(text, free, `{"hours":8,"pin":{"setup":21}}`, 3))
  expect is_refused(with_one_replaced(text, free, `{"hours":8,"pin":{"setup":23}}`, 3))
}

test "a file that breaks a rule only on a later day opens, without its plan" {
  text = saved(:tuesday).replace(`"lots":6`, `"lots":60`)
  expect json.try_decode<Document>(text) is some(document) and document.planned?.replay() is none
}

test "a marked week that was saved before anything could be entered opens with its plan and mark" {
  empty = `"capacity":200.0,"opening":{"product":{"grade":"medium","quality":"mixed"},"tons":0.0}}`
  steps = `{"crush":{"source":{"pile":0},"lots":12,"conveyors":{"medium":1,"coarse":0}}},`
    + `{"load":{"order":0,"bay":1,"tons":60.0}},"next_day"`
  yard = `{"piles":[{"id":2,"name":"Wall","rubble":"brick","tons":120.0,"arrives":"monday"}],`
    + `"bays":[{"id":11,"name":"Bay 1",`
    + empty
    + `,{"id":12,"name":"Bay 2",`
    + empty
    + `],`
    + `"setups":[{"id":21,"name":"Jaw","screens":"a","gap":50,"tons_an_hour":100,`
    + `"brick":{"fines":0,"small":0,"medium":50,"coarse":40}}],`
    + `"orders":[{"id":31,"customer":"Ash","grade":"medium","needs_clean":false,"tons":60.0,`
    + `"first_day":"monday","last_day":"monday","is_rush":false}],`
    + `"shifts":[`
    + List.filled(6, `{"hours":8,"pin":"free"}`).join(",")
    + `],`
    + `"fitted":21,"screen_change_minutes":120,"gap_change_minutes":20,`
    + `"worked":{"through":"tuesday","steps":[`
    + steps
    + `]}}`
  text = "\{\"yard\":{yard},\"planned\":\{\"yard\":{yard},\"steps\":[{steps},\"next_day\"]}}"
  document = json.try_decode<Document>(text) else panic("an older save can be read")
  expect document.yard.worked?.through == :tuesday
  expect document.planned?.replay()?.steps
    == [crush(:pile(0), 12, 1, 0), load(0, 1, 60), :next_day, :next_day]
}

// Monday's run was 100 t and its load wasn't done, and the coarse was counted on Wednesday.
fn entered_yard() -> Yard {
  with_entries(with_tons(ash_worked(), :monday, [100, 0]), :wednesday, told => told.counts = [
    counted(3, 45, :mixed, :coarse),
  ])
}

fn is_refused_with(damage: fn(edit Worked)) -> Bool {
  var yard = entered_yard()
  if edit yard.worked is some(worked) { damage(edit worked) }
  is_refused("\{\"yard\":{json.encode(yard)}}")
}

test "entries are saved, and a file whose entries break a rule is refused" {
  text = json.encode(Document { yard: entered_yard() })
  expect json.try_decode<Document>(text)?.yard == entered_yard()
  (from, to) = each(
    (`"tons":45.0`, `"tons":201.0`),
    (`"tons":45.0`, `"tons":-1.0`),
    (`"grade":"coarse","quality":"mixed"`, `"grade":"coarse","quality":"clean"`),
    (`"grade":"coarse","quality":"mixed"`, `"grade":"small","quality":"mixed"`),
    (`"lots":10`, `"lots":13`),
    (`"setup":0`, `"setup":1`),
    (`"order":0`, `"order":1`),
    (`"planned":60.0`, `"planned":0.0`),
    (`"day":"wednesday"`, `"day":"thursday"`),
  )
  expect text.contains(from) and is_refused(text.replace(from, to))
}

test "a file is refused if its entries and its worked steps disagree, or are out of order" {
  again = counted(3, 40, :mixed, :coarse)
  expect not is_refused_with(_ => {})
  expect is_refused_with(worked => worked.entered.truncate(1))
  expect is_refused_with(worked => worked.entered.reverse())
  expect is_refused_with(worked => worked.entered.push(copy worked.entered[1]))
  expect is_refused_with(worked => worked.steps[0] = crush(:pile(1), 9, 1, 3))
  expect is_refused_with(worked => {
    worked.steps.push(:count(again))
    worked.entered[1].counts.push(again)
  })
}

test "a file opens though a run that wasn't done would have filled a bay that isn't there" {
  text = json.encode(Document { yard: with_tons(ash_worked(), :monday, [0, 0]) })
  expect text.contains(`"coarse":3}`) and not is_refused(text.replace(`"coarse":3}`, `"coarse":9}`))
  expect text.contains(`"pile":1}`) and is_refused(text.replace(`"pile":1}`, `"pile":9}`))
}
