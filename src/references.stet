// Decides which of a part's references are unusable, and gives the others' directions and frames.
import ./drawing { Drawing, Feature, Position }
import ./fitting { Attempt, Fit, Fits, Refusal, blames }
import ./frame { DatumFace, Frame, Skew }
import ./geometry { Vector }
import ./problem { Problem }

// Whether a check is blocked depends on `unusable` alone, whatever made a reference so.
pub type References { pub readonly fits: Fits, pub readonly unusable: Map<Text, Problem> }

pub spec fn is_square_to(feature: Feature, name: Str) -> Bool {
  feature is :circle(circle) and circle.square_to == name
}

pub spec fn has_datum(feature: Feature, name: Str) -> Bool {
  feature.position() is some(wanted) and any datum in wanted.datums { datum == name }
}

// Whether it can't be fitted, or is a cylinder with a second axis or too little depth.
spec fn gives_no_direction(fit: Attempt<Fit>) -> Bool {
  fit is :refused(_) or (fit is :done(:round(bore)) and bore.has_doubtful_axis())
}

// Whether this feature's position finds the face this far off, as its second or third datum.
spec fn finds_skewed(feature: Feature, name: Str, degrees: Int, part: Drawing, fits: Fits) -> Bool {
  feature.position() is some(wanted)
    and (name == wanted.datums[1] or name == wanted.datums[2])
    and skew_of(wanted, part, fits) is some(skew)
    and skew.name == name
    and skew.degrees == degrees
}

pub fn survey(part: Drawing, take fits: Fits) -> References {
  claim identical(result.fits, old fits)

  // A reference is unusable if it gives no direction, or if any position finds it out of square.
  claim every _, feature in part.features {
    every name, fit in result.fits {
      if (is_square_to(feature, name) or has_datum(feature, name)) and gives_no_direction(fit) {
        result.unusable.has(name)
      }
    }
  }

  claim every _, feature in part.features {
    if feature.position() is some(wanted) and skew_of(wanted, part, result.fits) is some(skew) {
      result.unusable.has(skew.name)
    }
  }

  // Nothing else is, and a face's angle is over 5° and is one that a position found.
  claim every name, problem in result.unusable {
    (result.fits.get(name) is some(fit) and gives_no_direction(fit))
      or (problem is :out_of_square(degrees) and degrees > 5 and any _, feature in part.features {
        finds_skewed(feature, name, degrees, part, result.fits)
      })
  }

  var unusable = Map<Text, Problem>()

  // The search for a second axis is slow, so it's only made for a cylinder that's a reference.
  names = reference_names(part)
  for name, fit in fits {
    if names.has(name) and direction_problem(fit) is some(problem) { unusable[name] = problem }
  }

  // A face keeps the angle of the first position that finds it out of square.
  for _, feature in part.features {
    invariant every other, each in part.features {
      if not _rest.has(other) and each.position() is some(earlier) {
        if skew_of(earlier, part, fits) is some(found) { unusable.has(found.name) }
      }
    }

    wanted = feature.position() else continue
    skew = skew_of(wanted, part, fits) else continue
    if not unusable.has(skew.name) { unusable[skew.name] = :out_of_square(skew.degrees) }
  }

  References { fits, unusable }
}

fn reference_names(part: Drawing) -> Set<Text> {
  claim every _, feature in part.features {
    every name: Text {
      if is_square_to(feature, name) or has_datum(feature, name) { result.has(name) }
    }
  }

  var names = Set<Text>()
  for _, feature in part.features {
    if feature is :circle(circle) { _ = names.add(circle.square_to) }
    if feature.position() is some(wanted) { names.extend(wanted.datums) }
  }

  names
}

// Seen along an axis that leans the wrong way, a true circle could fail.
fn direction_problem(attempt: Attempt<Fit>) -> Problem? {
  claim (result is not none) == gives_no_direction(attempt)

  match attempt {
    :done(:flat(_)) => none
    :done(:round(bore)) => bore.axis_problem()
    :refused(:no_verdict(problem) | :blocked(_, problem)) => problem
  }
}

// A position finds no face out of square unless all three of its datums were fitted.
fn skew_of(wanted: Position, part: Drawing, fits: Fits) -> Skew? {
  frame.find_skew(try datum_faces(wanted, part, fits))
}

fn datum_faces(wanted: Position, part: Drawing, fits: Fits) -> [DatumFace; 3]? {
  [
    try datum_face(wanted.datums[0], part, fits),
    try datum_face(wanted.datums[1], part, fits),
    try datum_face(wanted.datums[2], part, fits),
  ]
}

fn datum_face(name: Str, part: Drawing, fits: Fits) -> DatumFace? {
  datum = part.datum(name) else panic("the drawing's datums were checked")
  match fits.get(name) {
    some(:done(:flat(face))) => DatumFace { name, datum, face }
    some(:refused(_)) => none
    else => panic("every plane has been tried")
  }
}

// The direction that a circle takes from its `square_to`. Other shapes find their own.
pub fn References.axis_for(self, feature: Feature) -> Attempt<Vector>? {
  claim if feature is :circle(circle) {
    result is some(axis)
      and if @unusable.has(circle.square_to) {
        blames(axis, circle.square_to)
      } else {
        axis is :done(direction) and match @fits.get(circle.square_to) {
          some(:done(:flat(face))) => identical(direction, face.plane.basis.w)
          some(:done(:round(bore))) => identical(direction, bore.axis.basis.w)
          else => false
        }
      }
  } else {
    result is none
  }

  :circle(circle) = feature else return none
  if @unusable.get(circle.square_to) is some(problem) {
    return Attempt.refused(:blocked(circle.square_to, problem))
  }

  some(:done(fit)) = @fits.get(circle.square_to) else panic("a usable reference was fitted")
  Attempt.done(fit.direction())
}

// A position that has several unusable references names the one that comes first here. Datums that
// tie keep their own order.
type Reason =
  | unfitted_datum
  | datum_it_finds_skewed
  | square_to
  | datum_another_finds_skewed
  | too_shallow_square_to

// The frame for this feature's position, unless a datum or its `square_to` is unusable.
pub fn References.frame_for(
  self,
  wanted: Position,
  feature: Feature,
  part: Drawing,
  probe_radius: F64,
) -> Attempt<Frame> {
  claim if result is :refused(refusal) {
    refusal is :blocked(name, _)
      and @unusable.has(name)
      and (is_square_to(feature, name) or wanted.datums.has(name))
  } else {
    every name, _ in @unusable {
      not is_square_to(feature, name) and not wanted.datums.has(name)
    }
  }

  if @blocks(wanted, feature, part).min_by(((reason, _)) => Int(reason)) is some((_, refusal)) {
    return :refused(refusal)
  }

  faces = datum_faces(wanted, part, @fits) else panic("a usable reference was fitted")
  :done(frame.build(faces, probe_radius))
}

// One refusal for each of a position's references that's unusable.
fn References.blocks(
  self,
  wanted: Position,
  feature: Feature,
  part: Drawing,
) -> List<(Reason, Refusal)> {
  var blocks = List<(Reason, Refusal)>()
  for name in wanted.datums {
    problem = @unusable.get(name) else continue
    if problem is not :out_of_square(_) {
      blocks.push((:unfitted_datum, :blocked(name, problem)))
    } else if skew_of(wanted, part, @fits) is some(own) and own.name == name {
      blocks.push((:datum_it_finds_skewed, :blocked(name, :out_of_square(own.degrees))))
    } else {
      blocks.push((:datum_another_finds_skewed, :blocked(name, problem)))
    }
  }

  if feature is :circle(circle) and @unusable.get(circle.square_to) is some(problem) {
    reason: Reason = if problem == :too_shallow { :too_shallow_square_to } else { :square_to }
    blocks.push((reason, :blocked(circle.square_to, problem)))
  }

  blocks
}
