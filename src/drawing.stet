// Reads a drawing: the part's features, and the tolerances on them.
import json { Json }
import ./length { Tolerance }

pub data Drawing { part: Text, features: Map<Text, Feature> }

pub type Feature = plane(Face)

pub data Face { flatness: Tolerance? }

// A null or a misspelled name is refused, since ignoring it would leave a tolerance unchecked.
Drawing is Json
Feature is Json { tag = :member("shape") }
Face is Json { null_is_none = false }

pub data BadDrawing { message: Text }

pub fn read(source: [u8]) -> Drawing {
  drawing = json.decode_strict<Drawing>(source) catch e {
    // The error's own text hides the names of features.
    place = if e.path.is_empty() { "" } else { "{e.path}: " }
    fail BadDrawing { message: "{place}{e.reason}" }
  }

  if not drawing.features.any((_, feature) => feature.form_tolerance() is not none) {
    fail BadDrawing { message: "no feature has a tolerance" }
  }

  drawing
}

pub fn Feature.form_tolerance(self) -> Tolerance? {
  match self {
    :plane(face) => face.flatness
  }
}
