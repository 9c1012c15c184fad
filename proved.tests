// The round trip would be proved just as well if `holds` accepted anything.
test "holds tells every two of these trees apart" {
  trees: List<List<Node>> = [
    [],
    [:leaf(1, [])],
    [:leaf(2, [])],
    [:leaf(1, [7])],
    [:in_pieces(1, [[7], [], [8, 9]])],
    [:in_pieces(1, [[8, 9], [7]])],
    [:in_pieces(2, [[7], [], [8, 9]])],
    [:group(1, [])],
    [:group(2, [])],
    [:group(1, [:leaf(1, [])])],
    [:group(1, []), :leaf(1, [])],
  ]

  for tree in trees {
    var writer = Writer()
    write_all(edit writer, tree)
    bytes = writer.finish()
    for other in trees { expect holds(Cursor(bytes), other) == (other == tree) }
  }
}

// The claims take their limit from the code, so this ties it to the format.
expect max_length == 2.pow(32) - 1

fn panel_with(name: Str, row: u16, count: Size) -> Panel {
  change = garment.YarnChange { row, carrier: 0, yarn: "red" }
  Panel { name, instructions: List.filled(count, Instruction.yarn_change(change)) }
}

test "holds_garments tells every two of these wardrobes apart" {
  hat = Garment { name: "hat", panels: [] }
  var wardrobes: List<List<Garment>> = [[], [hat], [hat, hat], [Garment { ..hat, name: "cap" }]]
  for (name, row, count) in [("a", 0, 0), ("b", 0, 0), ("a", 0, 1), ("a", 1, 1), ("a", 0, 2)] {
    panel = panel_with(name, u16(row), count)
    wardrobes.push([Garment { ..hat, panels: [panel] }])
    wardrobes.push([Garment { ..hat, panels: [panel, panel] }])
  }

  for wardrobe in wardrobes {
    var writer = Writer()
    for each_garment in wardrobe {
      garment.write(edit writer, each_garment.name, each_garment.panels)
    }

    bytes = writer.finish()
    for other in wardrobes {
      expect holds_garments(garment.read(bytes), other) == (other == wardrobe)
    }
  }
}

test "give_the_same tells these buffers apart, and overlooks only unfamiliar items" {
  name: Node = :leaf(3, ['a'])
  unfamiliar: Node = :group(7, [:leaf(3, ['z'])])
  contents: List<List<Node>> = [
    [],  // This is unnamed.
    [name],
    [:leaf(3, ['b'])],
    [name, name],          // This is misplaced.
    [name, :leaf(5, [])],  // This is malformed.
    [name, :leaf(5, [0, 0, 0])],
    [name, :leaf(5, [1, 0, 0])],
  ]

  for at, items in contents {
    plain = write_trees([:group(1, [name, :group(2, items)])])
    for other, other_items in contents {
      panel: Node = :group(2, other_items.flat_map(item => [unfamiliar, item]))
      padded = write_trees([unfamiliar, :group(1, [unfamiliar, name, panel, unfamiliar])])
      expect unfamiliar_items_change_nothing(plain, padded, 6) == (other == at)
    }
  }

  expect not unfamiliar_items_change_nothing([1], [1, 0x80, 1, 0, 0, 0], 1)
  expect not unfamiliar_items_change_nothing(
    write_trees([:group(1, [name])]),
    write_trees([:group(1, [:leaf(3, [])])]),
    1,
  )
}
