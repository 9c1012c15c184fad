// The round trip would be proved just as well if `holds` accepted anything.
test "holds tells every two of these trees apart" {
  trees: List<List<Node>> = [
    [],
    [:leaf(1, [])],
    [:leaf(2, [])],
    [:leaf(1, [7])],
    [:in_pieces(1, [[7], [], [8, 9]])],
    [:in_pieces(1, [[8, 9], [7]])],
    [:in_pieces(2, [[7], [], [8, 9]])],
    [:group(1, [])],
    [:group(2, [])],
    [:group(1, [:leaf(1, [])])],
    [:group(1, []), :leaf(1, [])],
  ]

  for tree in trees {
    var writer = Writer()
    write_all(edit writer, tree)
    bytes = writer.finish()
    for other in trees { expect holds(Cursor(bytes), other) == (other == tree) }
  }
}

// The claims take their limit from the code, so this ties it to the format.
expect max_length == 2.pow(32) - 1
