// Reads the points that were probed.
import csv
import vectors { vec3 }
import ./geometry { Vector }
import ./length { Coordinate }

pub data Point {
  line: Int,        // A report names a point by its line in the file.
  center: Vector,   // The center of the ball, in the machine's coordinates.
  outward: Vector,  // Roughly from the surface to the ball, with a length of 1.
}

pub data Reading { feature: Text, point: Point }

pub data BadPoints { message: Text }

data Row {
  feature: Text,
  x: Coordinate,
  y: Coordinate,
  z: Coordinate,
  i: Coordinate,
  j: Coordinate,
  k: Coordinate,
}

Row is csv.Csv

// A row that can't be used fails the whole file, since skipping it would drop a point.
pub fn read(text: Str, features: Set<Text>) -> List<Reading> {
  claim if succeeds {
    every reading in result { features.has(reading.feature) }
  }

  read_rows(text, features) catch e {
    fail match e {
      BadPoints(bad) => bad
      csv.ParseError(error) => BadPoints { message: "{error}" }
      csv.RecordError(error) => BadPoints { message: "{error}" }
    }
  }
}

fn read_rows(text: Str, features: Set<Text>) -> List<Reading> {
  var reader = csv.named_reader(text, ','), readings = List<Reading>()
  reader.rename_columns(name => name.trim().lower_ascii())
  while reader.next() {
    line = reader.line
    row = reader.decode<Row>(csv.RecordOptions { trim_cells: true })
    if not features.has(row.feature) {
      fail BadPoints { message: "line {line}: the drawing has no feature \"{row.feature}\"" }
    }

    outward = vec3<F64>(row.i, row.j, row.k).normalize()
      else fail BadPoints { message: "line {line}: i, j and k give no direction" }
    point = Point { line, center: vec3<F64>(row.x, row.y, row.z), outward }
    readings.push(Reading { feature: row.feature, point })
  }

  readings
}

pub fn points_of(feature: Str, readings: [Reading]) -> List<Point> {
  claim result.size == readings.count(reading => reading.feature == feature)
  claim every reading in readings {
    if reading.feature == feature {
      any point in result { identical(point, reading.point) }
    }
  }

  readings.filter(reading => reading.feature == feature).map(reading => reading.point)
}

pub fn centers(points: [Point]) -> List<Vector> { points.map(point => point.center) }
