import ./invented { add_source, merge, tree_of }

test "a relative who was merged is shown once, by their current id and with both sources" {
  var tree = tree_of("ada | Ada | | | | | dad\ndad | Charles")
  add_source(edit tree, "ada | Ada | | | | | dad\ndad | Chas | Keld", [(0, 1)])
  merge(edit tree, [(3, 2)])
  charles = Card { id: 2, name: "Charles Keld", born: none, died: none }
  expect describe(tree, 1).parents == [Relative { person: charles, sources: [1, 2] }]
  expect describe(tree, 1).former_ids == [] and describe(tree, 2).former_ids == [3]
}
