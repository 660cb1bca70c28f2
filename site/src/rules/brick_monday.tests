// A yard whose plan crushes brick on Monday, though concrete would do as well.
import ./samples { cone, empty_bays, makes, order_on, slab_and_jaw }
import ./yard { Order, Pile, Yard }

// The plan crushes all of Wall on Monday, loads 60 t for Ash and leaves 48 t of mixed coarse.
pub fn ash_yard() -> Yard {
  rubble = makes(medium: 50, coarse: 40)
  var yard = slab_and_jaw(200, rubble)
  yard.piles.push(Pile { id: 2, name: "Wall", rubble: :brick, tons: 120 })
  yard.bays = empty_bays(4, 200)
  yard.setups[0].brick = rubble
  yard.setups.push(cone())
  yard.orders = [order_on(:monday, 31, "Ash", 60, :mixed, :medium)]
  yard
}

pub fn birch() -> Order { order_on(:thursday, 32, "Birch", 40, :clean, :coarse) }

pub fn cedar() -> Order { order_on(:tuesday, 33, "Cedar", 90, :clean, :small) }
