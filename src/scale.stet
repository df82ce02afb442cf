// Sorts the qualities that a computation reports into a few levels.

// A level's number, from 0.
pub type Level = Size

// Level 0 is everything below the first boundary, and each boundary is the lowest quality of the
// next level. A higher level needn't be a better one, since the stakes say what each is worth.
pub type Scale { pub readonly boundaries: List<F64> }
  claim are_rising(@boundaries)

pub type QualityError = not_a_number | boundary_out_of_order(Int)

QualityError is Shown {
  fn text(self) -> Text {
    match self {
      :not_a_number => "a quality or a boundary is NaN"
      :boundary_out_of_order(at) => "boundary {at} isn't above the one before it"
    }
  }
}

pub fn Scale.new(boundaries: [F64]) -> Scale fails QualityError {
  claim succeeds == are_rising(boundaries)
  claim if succeeds { identical(result.boundaries, boundaries) }

  for at, boundary in boundaries {
    if boundary.is_nan() { fail :not_a_number }
    if at > 0 and boundary <= boundaries[at - 1] { fail :boundary_out_of_order(at) }
  }

  Scale { boundaries }
}

pub fn Scale.level_count(self) -> Int { @boundaries.size + 1 }

// Whether any quality has this level. None is below a boundary of minus infinity.
internal fn Scale.can_reach(self, level: Level) -> Bool {
  level < @level_count() and (level > 0 or @boundaries.first() != -F64.infinity())
}

// An infinite quality is accepted, as the length of a route that hasn't been found yet would be.
pub fn Scale.level_of(self, quality: F64) -> Level fails QualityError {
  claim fails == quality.is_nan()
  claim if succeeds { result == @level(quality) and result < @level_count() }

  // The quality reaches each boundary below its level, and none above it.
  claim if succeeds {
    every at, boundary in @boundaries { (at < result) == (boundary <= quality) }
  }

  if quality.is_nan() { fail :not_a_number }
  @boundaries.count(boundary => boundary <= quality)
}

pub spec fn Scale.level(self, quality: F64) -> Int {
  @boundaries.count(boundary => boundary <= quality)
}

pub spec fn are_rising(boundaries: [F64]) -> Bool {
  every at, boundary in boundaries {
    not boundary.is_nan() and (at == 0 or boundaries[at - 1] < boundary)
  }
}
