fn cow(name: Str, weight: Str) -> Fields {
  Map.of_pairs([("name", copy name), ("weight", copy weight)])
}

fn weight(kilos: Str) -> Fields { Map.of_pairs([("weight", copy kilos)]) }

test "removals come first, then edits and then additions, each by tag" {
  before: Herd = Map.of_pairs([
    ("9", cow("Nell", "590")),
    ("5", cow("Daisy", "612")),
    ("4", cow("Fern", "480")),
    ("8", cow("Maud", "655")),
  ])
  after: Herd =
    Map.of_pairs([("1", cow("Ivy", "41")), ("4", cow("Fern", "480")), ("5", cow("Daisy", "615"))])

  expect changes_between(before, after) == [
    Change { kind: :removed, tag: "8", from: cow("Maud", "655"), to: Map() },
    Change { kind: :removed, tag: "9", from: cow("Nell", "590"), to: Map() },
    Change { kind: :edited, tag: "5", from: weight("612"), to: weight("615") },
    Change { kind: :added, tag: "1", from: Map(), to: cow("Ivy", "41") },
  ]
}

test "a change that was made from another table is refused" {
  var herd: Herd = Map.of_pairs([("5", cow("Daisy", "612"))])
  misfit = each(
    Change { kind: :added, tag: "5", from: Map(), to: cow("Ivy", "41") },
    Change { kind: :removed, tag: "5", from: cow("Daisy", "600"), to: Map() },
    Change { kind: :removed, tag: "6", from: cow("Daisy", "612"), to: Map() },
    Change { kind: :edited, tag: "5", from: weight("600"), to: weight("615") },
    Change { kind: :edited, tag: "6", from: weight("612"), to: weight("615") },
  )

  expect apply(edit herd, misfit) fails DoesNotFit { .. }
  expect herd == Map.of_pairs([("5", cow("Daisy", "612"))])
}

// There are few tags, names and values, so that two tables often overlap.
type Few = Int where 0 <= it <= 2

fn herd_with(cells: [(Few, Few, Few)]) -> Herd {
  var herd = Herd()
  for (tag, name, value) in cells { herd.get_or_insert("{tag}", Map()).set("{name}", "{value}") }
  herd
}

test "replay follows any series of tables, even if their fields differ" (
  tables: List<List<(Few, Few, Few)>>,
) {
  var replayed = Herd()
  for cells in tables {
    changes = changes_between(replayed, herd_with(cells))
    replay(edit replayed, changes)
    expect replayed == herd_with(cells)
  }
}
