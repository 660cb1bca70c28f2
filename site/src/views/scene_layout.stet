// Where things stand in the picture of the yard: piles, then the crusher, and then the bays.
import ../rules/steps { Source }
import ../rules/stone { Tons }
import ../rules/yard { Yard }

pub const ground = 172
pub const wall_height = 88
pub const gantry = 50

const margin = 16
const crusher_width = 270

pub data Layout { pile_width: Int, bay_width: Int, crusher: Int, first_bay: Int, width: Int }

// A yard with many piles or bays gets a wider picture.
pub fn Layout.of(yard: Yard) -> Layout {
  (piles, bays) = (max(yard.piles.size, 1), max(yard.bays.size, 1))
  (pile_width, bay_width) = (max(300 / piles, 92), max(728 / bays, 92))
  crusher = margin + piles * pile_width
  first_bay = crusher + crusher_width
  Layout { pile_width, bay_width, crusher, first_bay, width: first_bay + bays * bay_width + margin }
}

pub fn Layout.pile_center(self, pile: Int) -> Int { margin + pile * @pile_width + @pile_width / 2 }

pub fn Layout.bay_center(self, bay: Int) -> Int { @first_bay + bay * @bay_width + @bay_width / 2 }

pub fn Layout.source_center(self, source: Source) -> Int {
  match source {
    :pile(at) => @pile_center(at)
    :bay(at) => @bay_center(at)
  }
}

pub fn share(part: Tons, whole: Tons) -> F64 {
  if whole == 0 { 0.0 } else { F64(part.units) / F64(whole.units) }
}

// A heap in a bay is a block with a mound on top. Together they cover as much of the bay's back
// wall as the bay is full.
pub data Heap { side: F64, mound: F64 }

pub fn Heap.of(fullness: F64) -> Heap {
  average = fullness * F64(wall_height)
  mound = min(18.0, 1.5 * average)
  Heap { side: max(0.0, average - mound * 2.0 / 3.0), mound }
}

pub fn Heap.height(self) -> F64 { @side + @mound }

// The outline of a heap whose foot is centered on the origin.
pub fn Heap.path(self, width: Int) -> Text {
  (half, side, control) = (width / 2, @side.to_fixed(1), (@side + 2.0 * @mound).to_fixed(1))
  "M-{half},0 V-{side} Q0,-{control} {half},-{side} V0 Z"
}

// Shortens a name to about the width that it's given.
pub fn fit_name(name: Str, width: Int) -> Text {
  room = width / 7
  if name.char_count() <= room { return name }
  var short = ""
  for letter in name.chars {
    if short.char_count() < room - 1 { short.push_char(letter) }
  }

  "{short.trim()}…"
}

expect Heap.of(0.5).path(80) == "M-40,0 V-32.0 Q0,-68.0 40,-32.0 V0 Z"
expect Heap.of(0.0).height() == 0.0
expect fit_name("Old brewery cellar", 70) == "Old brewe…"
