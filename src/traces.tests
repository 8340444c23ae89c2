const here = Spot { x: 4, y: 4 }

fn Traces.sign_at(self, spot: Spot) -> Sign? { @marks.get(spot)?.evidence.sign }

test "sweeping replaces a print with a brush mark" {
  var traces = Traces.new()
  traces.tread(here, :east)
  expect traces.sign_at(here) == :print(:east)
  traces.sweep(here)
  expect traces.sign_at(here) == :brush_mark
}

test "light snowfalls add up, to 3 cm for a brush mark and 6 cm for a print" {
  beside = here.step(:east)
  var traces = Traces.new()
  traces.sweep(here)
  traces.tread(beside, :north)
  for fallen in 1..=7 {
    traces.snow(1)
    traces.snow(0)
    expect traces.marks.has(here) == (fallen < 3)
    expect traces.marks.has(beside) == (fallen < 6)
  }
}

test "only snow that falls after the last sweep counts" {
  var traces = Traces.new()
  traces.snow(9)
  traces.sweep(here)
  traces.snow(2)
  traces.sweep(here)
  traces.snow(2)
  expect traces.marks.has(here)
}

test "a print on top of an old one is new evidence" {
  var traces = Traces.new()
  traces.tread(here, :east)
  first = traces.marks[here].evidence
  traces.tread(here, :east)
  expect traces.marks[here].evidence.id != first.id
}

test "a camera keeps its first picture" {
  var traces = Traces.new()
  traces.photograph(here, :east)
  traces.photograph(here, :west)
  expect traces.lying_in([here]).map(evidence => evidence.sign) == [:photo(:east)]
  expect traces.lying_in([here.step(:east)]).is_empty()
}
