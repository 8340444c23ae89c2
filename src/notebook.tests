import ./geometry { Spot }

// In the bare valley, A is at (4, 4), B at (12, 2), D at (24, 9), F at (10, 15) and G at (3, 11).
fn evidence_at(x: Int, y: Int, sign: Sign, id: Int = 0) -> Evidence {
  Evidence { id, spot: Spot { x, y }, sign }
}

fn reading(x: Int, y: Int, sign: Sign) -> (Cave?, Int) {
  clue = Notebook.new().interpret(evidence_at(x, y, sign), Valley.bare())
  (clue.cave, clue.weight)
}

test reading {
  13, 9, :print(:west)  => (:g, 2)
  13, 9, :print(:north) => (:b, 2)
  8, 11, :print(:west)  => (:g, 2)
  7, 11, :print(:west)  => (:g, 4)
  4, 11, :print(:east)  => (:f, 2)
  2, 11, :print(:west)  => (none, 0)
  13, 9, :brush_mark    => (:b, 1)
  4, 11, :brush_mark    => (:g, 2)
  13, 9, :photo(:east)  => (:d, 8)
  13, 9, :photo(:south) => (:f, 8)
  8, 11, :photo(:west)  => (:g, 8)
  7, 11, :photo(:west)  => (:g, 16)
  2, 11, :photo(:west)  => (none, 0)
}

test "evidence that's as near to one cave as another points to the earlier letter" {
  // This is 5 steps from both A and B.
  expect reading(8, 3, :brush_mark) == (:a, 1)
}

test "once every cave has been searched, evidence points nowhere" {
  var notebook = Notebook.new()
  for cave in Cave.all { notebook.rule_out(cave) }
  clue = notebook.interpret(evidence_at(13, 9, each(Sign.brush_mark, :print(:west))), Valley.bare())
  expect clue.cave is none and clue.weight == 0
}

test "a print is written down once, even if it's found twice in a morning" {
  print = evidence_at(13, 9, :print(:west))
  var notebook = Notebook.new()
  expect notebook.examine([print, print], Valley.bare()).size == 1
  expect notebook.examine([print], Valley.bare()).is_empty()
  expect notebook.suspicion(:g) == 2
}

test "the suspects are the caves that clues point to, likeliest first" {
  var notebook = Notebook.new()
  expect notebook.suspects().is_empty()
  found = [
    evidence_at(13, 9, :print(:south), id: 0),
    evidence_at(13, 8, :print(:north), id: 1),
    evidence_at(4, 11, :print(:west), id: 2),
  ]
  _ = notebook.examine(found, Valley.bare())
  expect notebook.suspects() == [:g, :b, :f]
}

test "prints point past a cave that has been ruled out" {
  var notebook = Notebook.new()
  _ = notebook.examine([evidence_at(13, 9, :print(:west), id: 0)], Valley.bare())
  notebook.rule_out(:g)
  _ = notebook.examine([evidence_at(13, 9, :print(:west), id: 1)], Valley.bare())
  expect notebook.suspects() == [:a] and notebook.suspicion(:a) == 2
}
