// Fills in the field for a weight, before anything has been typed there.
import editing { Draft }
import ./rules/stone { Tons, Weight, figure }

pub fn blank() -> Draft<Weight> {
  var field = Draft<Weight>.blank()
  editing.enter(edit field, "")
  field
}

pub fn showing(tons: Tons) -> Draft<Weight> {
  var field = blank()
  show(edit field, tons)
  field
}

// Left to itself, a draft would show 120 t as "120.0".
pub fn show(edit field: Draft<Weight>, tons: Tons) {
  editing.enter(edit field, figure(tons).replace(",", ""))
}
