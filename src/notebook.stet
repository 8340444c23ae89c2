// What the scientists have examined, and the map of likely dens that they draw from it. The map is
// worked out from the clues whenever it's read, so nothing else can get onto it.
import ./traces { Evidence, Sign }
import ./valley { Cave, Valley }

// Evidence this near the cave that it points to counts double.
pub const doorstep = 4

pub table interest_in(sign: Sign) -> Size {
  :print(_)   => 2
  :brush_mark => 0
  :photo(_)   => 12
}

pub table weight_of(sign: Sign) -> Size {
  :print(_)   => 2
  :brush_mark => 1
  :photo(_)   => 8
}

// `weight` is the suspicion that the evidence casts on `cave`, if it points to one.
pub data Clue { evidence: Evidence, cave: Cave?, weight: Size }

pub type Notebook { pub readonly clues: List<Clue>, pub readonly ruled_out: List<Cave> }
  // Nothing is written down twice.
  claim every i in 0..@clues.size {
    every j in 0..i { @clues[i].evidence.id != @clues[j].evidence.id }
  }

pub fn Notebook.new() -> Notebook { Notebook { clues: [], ruled_out: [] } }

pub fn Notebook.has(self, evidence: Evidence) -> Bool {
  @clues.any(clue => clue.evidence.id == evidence.id)
}

pub fn Notebook.open_caves(self) -> List<Cave> { Cave.all.filter(cave => not @ruled_out.has(cave)) }

pub fn Notebook.suspicion(self, cave: Cave) -> Int { weight_on(cave, @clues) }

pub fn weight_on(cave: Cave, clues: [Clue]) -> Int {
  clues.sum(clue => if clue.cave == cave { clue.weight } else { 0 })
}

// The open caves that any clue points to, likeliest first. Ties are in the order of their letters.
pub fn Notebook.suspects(self) -> List<Cave> {
  @open_caves().filter(cave => @suspicion(cave) > 0).sorted_by(cave => -@suspicion(cave))
}

// What they would make of this evidence. A print or a photo points to the nearest open cave that it
// faces. A brush mark has no direction, so it points to the nearest open cave of all.
pub fn Notebook.interpret(self, evidence: Evidence, land: Valley) -> Clue {
  claim result.evidence == evidence

  candidates = match evidence.sign {
    :print(heading) | :photo(heading) =>
      @open_caves().filter(cave => evidence.spot.faces(heading, land.mouth(cave)))
    :brush_mark => @open_caves()
  }

  cave = candidates.min_by(each => evidence.spot.distance(land.mouth(each)))
    else return Clue { evidence, cave: none, weight: 0 }

  is_near = evidence.spot.distance(land.mouth(cave)) <= doorstep
  Clue { evidence, cave, weight: weight_of(evidence.sign) * if is_near { 2 } else { 1 } }
}

// Writes down whatever is new in `found`, and returns just those clues.
pub fn Notebook.examine(edit self, found: [Evidence], land: Valley) -> List<Clue> {
  claim @clues == old @clues + result and @ruled_out == old @ruled_out
  claim every clue in result {
    found.has(clue.evidence) and not (old self).has(clue.evidence)
  }

  claim every evidence in found { @has(evidence) }

  var fresh = List<Clue>()
  for evidence in found {
    if @has(evidence) { continue }
    clue = @interpret(evidence, land)
    @clues.push(clue)
    fresh.push(clue)
  }

  fresh
}

// Its clues stay where they were filed, but new ones point past it.
pub fn Notebook.rule_out(edit self, cave: Cave) { @ruled_out.push(cave) }
