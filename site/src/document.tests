import json
import ./marking { mark }
import ./report/worked_week { worked_plan }
import ./rules/stone { Day }

fn saved(through: Day?) -> Text {
  week = mark(worked_plan(), through)
  json.encode(Document { yard: week.yard, planned: week })
}

fn is_refused(text: Str) -> Bool { json.try_decode<Document>(text) is none }

// The text has Monday's steps three times: in the yard, in the plan's yard, and in the plan.
fn with_one_replaced(text: Str, from: Str, to: Str, which: Int) -> Text {
  parts = text.split_text(from).list()
  parts[..which + 1].join(from) + to + parts[which + 1..].join(from)
}

test "a mark is saved with its plan" (through: Day?) {
  document = json.try_decode<Document>(saved(through)) else panic("what was saved can be read")
  expect document.yard.worked?.through == through
  expect document.planned?.replay()?.steps == worked_plan().steps
}

test "a file whose worked days break a rule is refused" {
  text = saved(:wednesday)
  expect is_refused(text.replace(`"lots":10`, `"lots":40`))
  expect is_refused(with_one_replaced(text, `"lots":10`, `"lots":40`, each(0..3)))
  expect is_refused(text.replace(`"rubble":"concrete"`, `"rubble":"brick"`))
  expect is_refused(text.replace(`"through":"wednesday"`, `"through":"tuesday"`))
  expect is_refused(text.replace(`"through":"wednesday"`, `"through":"thursday"`))
}

test "a file whose last worked day skips its pin is refused" {
  text = json.encode(Document { yard: mark(worked_plan(), :thursday).yard })
  free = `{"hours":8,"pin":"free"}`
  expect not is_refused(with_one_replaced(text, free, `{"hours":8,"pin":{"setup":21}}`, 3))
  expect is_refused(with_one_replaced(text, free, `{"hours":8,"pin":{"setup":23}}`, 3))
}

test "a file that breaks a rule only on a later day opens, without its plan" {
  text = saved(:tuesday).replace(`"lots":6`, `"lots":60`)
  expect json.try_decode<Document>(text) is some(document) and document.planned?.replay() is none
}
