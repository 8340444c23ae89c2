// What the scientists have examined, and the map of likely dens that they draw from it. The map is
// worked out from the clues whenever it's read, so nothing else can get onto it.
import ./geometry { is_within_45_degrees, steps_apart }
import ./traces { Evidence, Sign }
import ./valley { Cave, Valley }

// Evidence this near the cave that it points to counts double.
pub const doorstep = 4

pub table interest_in(sign: Sign) -> Size {
  :print(_)   => 2
  :brush_mark => 0
  :photo(_)   => 12
}

pub table weight_of(sign: Sign) -> Size {
  :print(_)   => 2
  :brush_mark => 1
  :photo(_)   => 8
}

// `weight` is the suspicion that the evidence casts on `cave`, if it points to one.
pub data Clue { evidence: Evidence, cave: Cave?, weight: Size }

spec fn Notebook.could_point_to(self, cave: Cave, evidence: Evidence, land: Valley) -> Bool {
  not @ruled_out.has(cave) and match evidence.sign {
    :print(heading) | :photo(heading) =>
      is_within_45_degrees(evidence.spot, heading, land.mouth(cave))
    :brush_mark => true
  }
}

// Whether `clue` has the cave and the weight that NOTES.md gives its evidence.
pub spec fn Notebook.is_right_reading(self, clue: Clue, land: Valley) -> Bool {
  evidence = clue.evidence
  cave = clue.cave
    else return clue.weight == 0
      and every other: Cave { not @could_point_to(other, evidence, land) }

  steps = steps_apart(evidence.spot, land.mouth(cave))
  is_nearest = every other: Cave {
    if @could_point_to(other, evidence, land) {
      other_steps = steps_apart(evidence.spot, land.mouth(other))
      steps < other_steps or (steps == other_steps and Int(cave) <= Int(other))
    }
  }

  weight = match evidence.sign {
    :print(_) => if steps <= 4 { 4 } else { 2 }
    :brush_mark => if steps <= 4 { 2 } else { 1 }
    :photo(_) => if steps <= 4 { 16 } else { 8 }
  }

  @could_point_to(cave, evidence, land) and is_nearest and clue.weight == weight
}

// A cave's suspicion is the weight of all the clues that point to it, and nothing else.
pub spec fn cast_on(cave: Cave, clues: [Clue]) -> Int {
  clues.filter(clue => clue.cave == cave).sum(clue => clue.weight)
}

// Whether `cave` has more suspicion than `other`, or as much and no later a letter.
pub spec fn leads(cave: Cave, other: Cave, clues: [Clue]) -> Bool {
  cast_on(cave, clues) > cast_on(other, clues)
    or (cast_on(cave, clues) == cast_on(other, clues) and Int(cave) <= Int(other))
}

pub type Notebook { pub readonly clues: List<Clue>, pub readonly ruled_out: List<Cave> }
  // Nothing is written down twice.
  claim every i in 0..@clues.size {
    every j in 0..i { @clues[i].evidence.id != @clues[j].evidence.id }
  }

pub fn Notebook.new() -> Notebook { Notebook { clues: [], ruled_out: [] } }

pub fn Notebook.has(self, evidence: Evidence) -> Bool {
  @clues.any(clue => clue.evidence.id == evidence.id)
}

pub fn Notebook.open_caves(self) -> List<Cave> {
  claim every cave: Cave { result.has(cave) == not @ruled_out.has(cave) }
  claim is_in_letter_order(result)

  Cave.all.filter(cave => not @ruled_out.has(cave))
}

spec fn is_in_letter_order(caves: [Cave]) -> Bool {
  every j in 0..caves.size {
    every i in 0..j { Int(caves[i]) < Int(caves[j]) }
  }
}

pub fn Notebook.suspicion(self, cave: Cave) -> Int {
  claim result == cast_on(cave, @clues)

  weight_on(cave, @clues)
}

pub fn weight_on(cave: Cave, clues: [Clue]) -> Int {
  claim result == cast_on(cave, clues)

  clues.sum(clue => if clue.cave == cave { clue.weight } else { 0 })
}

// The open caves that any clue points to, likeliest first. Ties are in the order of their letters.
pub fn Notebook.suspects(self) -> List<Cave> {
  claim every cave: Cave {
    result.has(cave) == (not @ruled_out.has(cave) and cast_on(cave, @clues) > 0)
  }

  claim every j in 0..result.size {
    every i in 0..j { leads(result[i], result[j], @clues) }
  }

  @open_caves().filter(cave => @suspicion(cave) > 0).sorted_by(cave => -@suspicion(cave))
}

fn Notebook.candidates(self, evidence: Evidence, land: Valley) -> List<Cave> {
  claim every cave: Cave { result.has(cave) == @could_point_to(cave, evidence, land) }
  claim is_in_letter_order(result)

  match evidence.sign {
    :print(heading) | :photo(heading) =>
      @open_caves().filter(cave => evidence.spot.faces(heading, land.mouth(cave)))
    :brush_mark => @open_caves()
  }
}

// What they would make of this evidence. A print or a photo points to the nearest open cave that it
// faces. A brush mark has no direction, so it points to the nearest open cave of all.
pub fn Notebook.interpret(self, evidence: Evidence, land: Valley) -> Clue {
  claim result.evidence == evidence and @is_right_reading(result, land)

  cave = @candidates(evidence, land).min_by(each => evidence.spot.distance(land.mouth(each)))
    else return Clue { evidence, cave: none, weight: 0 }

  is_near = evidence.spot.distance(land.mouth(cave)) <= doorstep
  Clue { evidence, cave, weight: weight_of(evidence.sign) * if is_near { 2 } else { 1 } }
}

// Writes down whatever is new in `found`, and returns just those clues.
pub fn Notebook.examine(edit self, found: [Evidence], land: Valley) -> List<Clue> {
  claim @clues == old @clues + result and @ruled_out == old @ruled_out
  claim every clue in result {
    found.has(clue.evidence) and not (old self).has(clue.evidence)
  }

  claim every clue in result { (old self).is_right_reading(clue, land) }
  claim every evidence in found { @has(evidence) }

  var fresh = List<Clue>()
  for evidence in found {
    if @has(evidence) { continue }
    clue = @interpret(evidence, land)
    @clues.push(clue)
    fresh.push(clue)
  }

  fresh
}

// Its clues stay where they were filed, but new ones point past it.
pub fn Notebook.rule_out(edit self, cave: Cave) { @ruled_out.push(cave) }
