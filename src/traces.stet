// What the yeti leaves behind her, and how the snow covers it. Only she and the weather change
// this.
import ./geometry { Heading, Spot }

// How many centimeters of new snow it takes to hide each kind of mark.
pub const brush_mark_depth = 3
pub const print_depth = 6

pub type Sign = print(Heading) | brush_mark | photo(Heading)

// Each piece has its own `id`, so a new print is new even where an old one was.
pub data Evidence { id: Int, spot: Spot, sign: Sign }

// `cover` is the snow that has fallen since the mark was made, in centimeters.
pub data Mark { evidence: Evidence, cover: Int }

// The snow that it would still take to hide this mark.
pub fn Mark.depth_left(self) -> Int {
  (if @evidence.sign is :brush_mark { brush_mark_depth } else { print_depth }) - @cover
}

// A spot holds one mark at most, and a new one replaces what was there. `photos` are kept by
// their camera's spot, where neither a broom nor the snow affects them.
pub type Traces {
  pub readonly marks: Map<Spot, Mark>,
  pub readonly photos: Map<Spot, Evidence>,
  next_id: Int,
}
  claim every spot, photo in @photos { photo.spot == spot and photo.id < @next_id }
  claim every spot, mark in @marks { mark.evidence.spot == spot and mark.evidence.id < @next_id }
  // No two pieces share an id, even after one of them has gone.
  claim every _, photo in @photos { @has_issued(photo) }
  claim every _, mark in @marks { @has_issued(mark.evidence) }
  claim every method {
    every evidence: Evidence {
      if (old self).has_issued(evidence) { @has_issued(evidence) }
    }
  }

// Whether this piece's id has been given out, and nothing else that lies here has it.
pub spec fn Traces.has_issued(self, evidence: Evidence) -> Bool {
  evidence.id < @next_id
    and (every _, photo in @photos { photo.id != evidence.id or photo == evidence })
    and (every _, mark in @marks { mark.evidence.id != evidence.id or mark.evidence == evidence })
}

pub fn Traces.new() -> Traces { Traces { marks: Map(), photos: Map(), next_id: 0 } }

pub spec fn Traces.has(self, evidence: Evidence) -> Bool {
  (@marks.get(evidence.spot) is some(mark) and mark.evidence == evidence)
    or @photos.get(evidence.spot) == evidence
}

pub fn Traces.lying_in(self, spots: [Spot]) -> List<Evidence> {
  claim every evidence in result { spots.has(evidence.spot) and @has(evidence) }
  claim every evidence: Evidence {
    if spots.has(evidence.spot) and @has(evidence) { result.has(evidence) }
  }

  marks = spots.filter_map(spot => @marks.get(spot)?.evidence)
  marks + spots.filter_map(spot => copy @photos.get(spot))
}

pub fn Traces.tread(edit self, spot: Spot, heading: Heading) {
  claim @marks.get(spot) is some(mark) and mark.evidence.sign == :print(heading) and mark.cover == 0
  claim every other: Spot {
    if other != spot { @marks.get(other) == (old @marks).get(other) }
  }

  @mark(spot, :print(heading))
}

pub fn Traces.sweep(edit self, spot: Spot) {
  claim @marks.get(spot) is some(mark) and mark.evidence.sign is :brush_mark and mark.cover == 0
  claim every other: Spot {
    if other != spot { @marks.get(other) == (old @marks).get(other) }
  }

  @mark(spot, :brush_mark)
}

fn Traces.mark(edit self, spot: Spot, sign: Sign) {
  @marks[spot] = Mark { evidence: Evidence { id: @next_id, spot, sign }, cover: 0 }
  @next_id += 1
}

// Whether the photo at `spot` is the one that was there `before`, or else shows a step that the
// camera had in shot.
pub spec fn Traces.photo_follows(
  self,
  before: Traces,
  spot: Spot,
  heading: Heading,
  is_in_shot: Bool,
) -> Bool {
  if is_in_shot and not before.photos.has(spot) {
    @photos.get(spot) is some(photo) and photo.sign == :photo(heading)
  } else {
    @photos.get(spot) == before.photos.get(spot)
  }
}

// A camera takes one picture, and then has to be reloaded.
pub fn Traces.photograph(edit self, camera: Spot, heading: Heading) {
  claim identical(@marks, old @marks)
  claim every spot: Spot {
    @photo_follows(old self, spot, heading, is_in_shot: spot == camera)
  }

  if @photos.has(camera) { return }
  @photos[camera] = Evidence { id: @next_id, spot: camera, sign: :photo(heading) }
  @next_id += 1
}

pub fn Traces.reload_cameras(edit self) {
  claim @photos.is_empty() and identical(@marks, old @marks)

  @photos.clear()
}

// A brush mark lasts until 3 cm have fallen on it, and a print until 6 cm have. It's the same
// evidence until then.
pub spec fn is_after_snow(
  now: Map<Spot, Mark>,
  earlier: Map<Spot, Mark>,
  centimeters: Int,
) -> Bool {
  is_weathered = every spot, before in earlier {
    if before.cover + centimeters < (if before.evidence.sign is :brush_mark { 3 } else { 6 }) {
      now.get(spot) is some(after)
        and after.evidence == before.evidence
        and after.cover == before.cover + centimeters
    } else {
      not now.has(spot)
    }
  }

  is_weathered and every spot, _ in now { earlier.has(spot) }
}

pub fn Traces.snow(edit self, centimeters: Size) {
  claim is_after_snow(@marks, old @marks, centimeters) and identical(@photos, old @photos)

  @marks.retain((_, mark) => centimeters < mark.depth_left())
  for _, edit mark in @marks { mark.cover += centimeters }
}
