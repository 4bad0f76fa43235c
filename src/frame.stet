// Builds the drawing's coordinates from three reference faces. Least squares gives each datum's
// plane its direction, and the face's highest point gives its place.
import ./band
import ./drawing { Datum, Drawing }
import ./fitting { Fits, Refusal }
import ./geometry { Basis, Vector }
import ./plane { Flat, Plane }
import ./sampling

pub data Reference { name: Text, datum: Datum, face: read Flat }

// A plane that touches a reference face from outside.
pub data Stop {
  name: Text,
  datum: Datum,
  normal: Vector,
  height: F64,       // along the normal, from the machine's origin
  lines: List<Int>,  // the points that it touches
}

pub data Frame { stops: [Stop; 3] }

// The faces that some position finds out of square, and by how many degrees the first one does.
pub type Askew = Map<Text, Int>

// If these datums give no frame, one of them can't be fitted or is known to be out of square.
pub spec fn is_explained(names: [Text; 3], part: Drawing, fits: Fits, askew: Askew) -> Bool {
  if refusal_of(names, part, fits) is some(:blocked(name, :out_of_square(_))) {
    fitting.is_unusable(fits, name) or askew.has(name)
  }
}

pub fn find_askew(part: Drawing, fits: Fits) -> Askew {
  claim every _, feature in part.features {
    if feature.position() is some(wanted) { is_explained(wanted.datums, part, fits, result) }
  }

  // A fitted face is only listed if it's over 5° off as some position's second or third datum.
  claim every name, degrees in result {
    fitting.is_unusable(fits, name) or any _, feature in part.features {
      feature.position() is some(wanted)
        and (name == wanted.datums[1] or name == wanted.datums[2])
        and refusal_of(wanted.datums, part, fits) is some(:blocked(culprit, :out_of_square(found)))
        and culprit == name
        and found == degrees
        and degrees > 5
    }
  }

  var askew = Map<Text, Int>()
  for _, feature in part.features {
    wanted = feature.position() else continue
    if refusal_of(wanted.datums, part, fits) is some(:blocked(name, :out_of_square(degrees))) {
      if not askew.has(name) { askew[name] = degrees }
    }
  }

  askew
}

// Why these datums give no frame. This doesn't go through their points, as building it does.
fn refusal_of(names: [Text; 3], part: Drawing, fits: Fits) -> Refusal? {
  _ = normals(references_to(names, part, fits)) catch refusal { return refusal }
  none
}

// Fails with a `Refusal`.
pub fn of(names: [Text; 3], part: Drawing, fits: Fits, probe_radius: F64) -> Frame {
  build(references_to(names, part, fits), probe_radius)
}

fn references_to(names: [Text; 3], part: Drawing, fits: Fits) -> [Reference; 3] {
  [
    reference_to(names[0], part, fits),
    reference_to(names[1], part, fits),
    reference_to(names[2], part, fits),
  ]
}

fn reference_to(name: Str, part: Drawing, fits: Fits) -> Reference {
  (some(datum), :flat(face)) = (part.datum(name), fitting.reference(fits, name))
    else panic("the drawing's datums were checked")
  Reference { name, datum, face }
}

fn build(references: [Reference; 3], probe_radius: F64) -> Frame {
  [primary, secondary, tertiary] = references
  [first, second, third] = normals(references)
  Frame {
    stops: [
      primary.stop(first, probe_radius),
      secondary.stop(second, probe_radius),
      tertiary.stop(third, probe_radius),
    ],
  }
}

// The three datums have to face along different axes. Fails with a `Refusal`.
fn normals(references: [Reference; 3]) -> [Vector; 3] {
  [primary, secondary, tertiary] = references
  first = primary.face.normal()

  // The second plane is square to the first, along the line where its face's own plane meets that.
  measured = secondary.face.normal()
  check_square(secondary, (geometry.degrees_between(first, measured) - 90.0).abs())
  second = Basis.of(first, measured).w

  // The third is square to both. If its face points the other way, the part mirrors the drawing.
  handedness = primary.datum.normal().cross(secondary.datum.normal()).dot(tertiary.datum.normal())
  third = first.cross(second) * handedness
  check_square(tertiary, geometry.degrees_between(third, tertiary.face.normal()))

  [first, second, third]
}

fn check_square(reference: Reference, degrees_off: F64) {
  degrees = geometry.whole_degrees(degrees_off)
  if degrees > sampling.max_out_of_square_degrees {
    fail Refusal.blocked(reference.name, :out_of_square(degrees))
  }
}

// The band's outer limit runs through the ball's center. The surface is one radius from there along
// the face's own normal, which isn't the stop's if the face leans.
fn Reference.stop(self, normal: Vector, probe_radius: F64) -> Stop {
  touched = band.around(Plane { ..@face.plane, basis: Basis.around(normal) }, @face.band.points)
  height = (@face.plane.origin - @face.normal() * probe_radius).dot(normal) + touched.high
  Stop { name: @name, datum: @datum, normal, height, lines: touched.contacts().high }
}

// Converts a position from the machine's coordinates to the drawing's.
pub fn Frame.locate(self, position: Vector) -> Vector {
  var located = @turn(position)
  for stop in @stops {
    located += stop.datum.origin() - stop.datum.normal() * stop.height
  }

  located
}

// Converts a direction in the same way.
pub fn Frame.turn(self, direction: Vector) -> Vector {
  var turned = Vector.zero()
  for stop in @stops { turned += stop.datum.normal() * direction.dot(stop.normal) }
  turned
}
