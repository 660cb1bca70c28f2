// Returns a field as someone has filled it in, with a point for any decimals.
pub fn typed(text: Str) -> Draft<Weight> {
  var field = blank()
  editing.enter(edit field, text)
  field
}

test "a field shows a weight as it would be typed, and gives it back" {
  (tons, text) = each((Weight(0), "0"), (Weight(120), "120"), (Weight(1200.5), "1200.5"))
  expect showing(tons) == typed(text) and showing(tons).value() == tons
}
