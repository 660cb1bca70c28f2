import ../rules/samples { order, small_yard, stock }
import ../rules/yard { Order }
import ./events { Crushing, Loading }

// Names as they might be typed or pasted, and as someone would take them on paper.
table Spelling   | typed: Str     | taken_for: Str {
  plain          | "Süd 1"        | "Süd 1"
  capitals       | "SÜD 1"        | "Süd 1"
  two_spaces     | "Süd  1"       | "Süd 1"
  no_break_space | "Süd\u{a0}1"   | "Süd 1"
  loose_accent   | "Su\u{308}d 1" | "Süd 1"
  other          | "Nord"         | "Nord"
}

fn as_read(work: Work, yard: Yard) -> Text {
  var line = describe(work, yard)
  for spelling in Spelling.all { line = line.replace(spelling.typed, spelling.taken_for) }
  line
}

fn crushing_from(source: Source) -> Work {
  :crushing(Crushing {
    source,
    feed: if source is :bay(_) { :coarse } else { :brick },
    tons: 10,
    quality: :mixed,
    outputs: [],
    rejects: 10,
  })
}

test "jobs for different piles, bays or orders never read alike" (names: [Spelling; 3]) {
  var yard = small_yard(), jobs = List<Work>()
  for at, name in names {
    (yard.piles[at].name, yard.bays[at].name) = (name.typed, name.typed)
    yard.orders.push(Order { ..order(31 + at, 10, :mixed, :medium), customer: name.typed })
    jobs.extend([crushing_from(:pile(at)), crushing_from(:bay(at))])
    for bay in 0..names.size {
      jobs.push(:loading(Loading { order: at, bay, stock: stock(10, :mixed, :medium) }))
    }
  }

  expect Set.of(jobs.map(job => as_read(job, yard))).size == jobs.size
}

test "a count is told with its gain or loss" {
  held = stock(40, :clean, :medium)
  (found, sentence, difference) = each(
    (held, "Counted 40 t of clean medium in Bay 1", "No gain or loss"),
    (
      stock(40.5, :clean, :medium),
      "Counted 40.5 t of clean medium in Bay 1",
      "A gain of 0.5 t of clean medium",
    ),
    (stock(0, :clean, :medium), "Counted Bay 1 as empty", "A loss of 40 t of clean medium"),
    (
      stock(35, :mixed, :medium),
      "Counted 35 t of mixed medium in Bay 1",
      "Brick got in: a loss of 40 t of clean medium, and a gain of 35 t of mixed medium",
    ),
  )
  count = Counting { bay: 0, expected: held, found }
  expect describe(:counting(count), small_yard()) == sentence and gain_or_loss(count) == difference
}
