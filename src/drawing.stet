// Reads a drawing: the part's features, and the tolerances on them.
import json { Json }
import vectors { vec3 }
import ./geometry { Vector }
import ./length { Coordinate, Millimeters, Tolerance }

pub data Drawing { part: Text, features: Map<Text, Feature> }

pub type Feature = plane(Face) | circle(Circle) | cylinder(Cylinder)

pub data Face { flatness: Tolerance?, datum: Datum? }

// Where a reference face is in the drawing's coordinates. The one that faces -z at 5 is the plane
// z = 5, with the material above it.
pub data Datum { facing: Facing, at: Coordinate = 0.0 }

pub table Facing | axis: Size | sign: F64 {
  plus_x         | 0          | 1.0
  minus_x        | 0          | -1.0
  plus_y         | 1          | 1.0
  minus_y        | 1          | -1.0
  plus_z         | 2          | 1.0
  minus_z        | 2          | -1.0
}

pub data Circle {
  // The plane or the cylinder that gives the direction of its axis. The circle's own points can't,
  // since a slanted section of a true bore is an oval.
  square_to: Text,

  side: Side = :hole,
  diameter: Limits?,
  roundness: Tolerance?,
  position: Position?,
}

pub data Cylinder {
  side: Side = :hole,
  diameter: Limits?,
  cylindricity: Tolerance?,
  position: Position?,
}

pub data Limits { min: Tolerance, max: Tolerance } where min < max, "min must be below max"

// The axis should run between these two points, in the coordinates that the datums set up.
pub data Position {
  tolerance: Millimeters,
  material: Material?,
  datums: [Text; 3],
  from: [Coordinate; 3],
  to: [Coordinate; 3],
}

// The size at which a position's tolerance applies as it's stated. Away from it, there's a bonus.
pub type Material = maximum | least

// `outward` is the way from the surface to the ball, where 1 is away from the axis.
pub table Side | outward: F64 {
  hole         | -1.0
  boss         | 1.0
}

pub type Characteristic = flatness | roundness | cylindricity | position

// A null or a misspelled name is refused, since ignoring it would leave a tolerance unchecked.
Drawing is Json
Feature is Json { tag = :member("shape") }
Face is Json { null_is_none = false }
Circle is Json { null_is_none = false }
Cylinder is Json { null_is_none = false }
Position is Json { null_is_none = false }

Facing is Json {
  plus_x as "+x"
  minus_x as "-x"
  plus_y as "+y"
  minus_y as "-y"
  plus_z as "+z"
  minus_z as "-z"
}

pub data BadDrawing { message: Text }

pub fn read(source: [u8]) -> Drawing {
  drawing = json.decode_strict<Drawing>(source) catch e {
    // The error's own text hides the names of features.
    place = if e.path.is_empty() { "" } else { "{e.path}: " }
    fail BadDrawing { message: "{place}{e.reason}" }
  }

  if not drawing.features.any((_, feature) => feature.has_tolerance()) {
    fail BadDrawing { message: "no feature has a tolerance" }
  }

  for name, feature in drawing.features {
    if drawing.mistake_in(feature) is some(mistake) {
      fail BadDrawing { message: "features.{name}.{mistake}" }
    }
  }

  drawing
}

fn Drawing.mistake_in(self, feature: Feature) -> Text? {
  if feature is :circle(circle) and @features.get(circle.square_to) is none | some(:circle(_)) {
    return "square_to: must name a plane or a cylinder"
  }

  position = try feature.position()
  if position.material is none {
    if position.tolerance <= 0 { return "position.tolerance: must be above 0" }
  } else {
    if position.tolerance < 0 { return "position.tolerance: can't be negative" }
    if feature.diameter() is none { return "position.material: needs a diameter on the feature" }
  }

  var used_axes = Set<Int>()
  for name in position.datums {
    datum = @datum(name) else return "position.datums: {name} isn't a plane with a datum"
    used_axes.add(datum.facing.axis)
  }

  if used_axes.size < 3 {
    return "position.datums: must face along three different axes"
  }

  (from, to) = position.ends()
  if (to - from).normalize() is none { return "position: from and to must differ" }
  none
}

pub fn Drawing.datum(self, name: Str) -> Datum? {
  if @features.get(name) is some(:plane(face)) { face.datum } else { none }
}

const axes = [vec3(1.0, 0.0, 0.0), vec3(0.0, 1.0, 0.0), vec3(0.0, 0.0, 1.0)]

pub fn Datum.normal(self) -> Vector { axes[@facing.axis] * @facing.sign }

pub fn Datum.origin(self) -> Vector { axes[@facing.axis] * @at }

pub fn Position.ends(self) -> (Vector, Vector) {
  (vec3<F64>(@from[0], @from[1], @from[2]), vec3<F64>(@to[0], @to[1], @to[2]))
}

pub fn Feature.side(self) -> Side {
  match self {
    :plane(_) => panic("a plane is neither a hole nor a boss")
    :circle(circle) => circle.side
    :cylinder(cylinder) => cylinder.side
  }
}

pub fn Feature.diameter(self) -> Limits? {
  match self {
    :plane(_) => none
    :circle(circle) => circle.diameter
    :cylinder(cylinder) => cylinder.diameter
  }
}

pub fn Feature.form_tolerance(self) -> Tolerance? {
  match self {
    :plane(face) => face.flatness
    :circle(circle) => circle.roundness
    :cylinder(cylinder) => cylinder.cylindricity
  }
}

pub fn Feature.position(self) -> Position? {
  match self {
    :plane(_) => none
    :circle(circle) => circle.position
    :cylinder(cylinder) => cylinder.position
  }
}

pub fn Feature.has_tolerance(self) -> Bool {
  @diameter() is not none or @form_tolerance() is not none or @position() is not none
}

pub table form_of(feature: Feature) -> Characteristic {
  :plane(_)    => :flatness
  :circle(_)   => :roundness
  :cylinder(_) => :cylindricity
}
