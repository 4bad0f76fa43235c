// Reads the points that were probed.
import csv
import vectors { vec3 }
import ./geometry { Vector }
import ./length { Coordinate }

pub data Point {
  line: Int,        // A report names a point by its line in the file.
  center: Vector,   // The center of the ball, in the machine's coordinates.
  outward: Vector,  // Roughly from the surface to the ball, with a length of 1.
}

pub data Reading { feature: Text, point: Point }

pub data BadPoints { message: Text }

data Row {
  feature: Text,
  x: Coordinate,
  y: Coordinate,
  z: Coordinate,
  i: Coordinate,
  j: Coordinate,
  k: Coordinate,
}

Row is csv.Csv

const cell_options = csv.RecordOptions { trim_cells: true }

// A row that can't be used fails the whole file, since skipping it would drop a point.
pub fn read(text: Str, features: Set<Text>) -> List<Reading> {
  claim if succeeds {
    every reading in result { features.has(reading.feature) }
  }

  // No row is dropped. The reader is given the whole text, only `next_reading` asks it for a row,
  // and the result is all that it gave, up to the end of the text.
  claim before csv.named_reader(source, _, _) { source == text }
  claim csv.named_reader.calls.size <= 1
  claim never uses csv.Reader.next except [csv.named_reader, next_reading]
  claim never uses csv.Reader.read_all
  claim never uses csv.Reader.next_with_nulls
  claim if succeeds {
    next_reading never failed and last next_reading returned none
  }

  claim if succeeds { result.size == next_reading.calls.size - 1 }
  claim if succeeds {
    every next_reading returned next {
      if next is some(given) {
        any reading in result { identical(reading, given) }
      }
    }
  }

  read_rows(text, features) catch e {
    fail match e {
      BadPoints(bad) => bad
      csv.ParseError(error) => BadPoints { message: "{error}" }
      csv.RecordError(error) => BadPoints { message: "{error}" }
    }
  }
}

fn read_rows(text: Str, features: Set<Text>) -> List<Reading> {
  var reader = csv.named_reader(text, ','), readings = List<Reading>()
  check_quotes(reader.names, reader.line)
  reader.rename_columns(name => name.trim().lower_ascii())
  check_columns(reader.names)
  while next_reading(edit reader, features) is some(reading) { readings.push(reading) }
  readings
}

fn next_reading(edit reader: csv.Reader, features: Set<Text>) -> Reading? {
  // It takes one row, and gives none only at the end of the text.
  claim csv.Reader.next.calls.size == 1
  claim if succeeds { (result is none) == (csv.Reader.next returned false) }

  // The reading has that row's feature, line and coordinates.
  claim if succeeds and result is some(reading) {
    reader.decode<Row>(cell_options) returns row
      and reading.feature == row.feature
      and reading.point.line == reader.line
      and identical(reading.point.center, vec3<F64>(row.x, row.y, row.z))
  }

  if not reader.next() { return none }
  line = reader.line
  check_quotes(reader.row, line)
  row = reader.decode<Row>(cell_options)
  if not features.has(row.feature) {
    fail BadPoints { message: "line {line}: the drawing has no feature \"{row.feature}\"" }
  }

  outward = vec3<F64>(row.i, row.j, row.k).normalize()
    else fail BadPoints { message: "line {line}: i, j and k give no direction" }
  point = Point { line, center: vec3<F64>(row.x, row.y, row.z), outward }
  Reading { feature: row.feature, point }
}

fn check_columns(names: [Text]) {
  for needed in csv.column_names<Row>() {
    if not names.has(needed) {
      fail BadPoints { message: "the header has no column \"{needed}\"" }
    }
  }
}

// Two stray quotes on different lines, such as ditto marks in a column of notes, make one cell of
// the rows between them. Such a cell has a line break, and all the commas of at least one row.
fn check_quotes(cells: [Text], line: Int) {
  if cells.any(cell => cell.has('\n') and cell.count(",") >= cells.size - 1) {
    fail BadPoints { message: "line {line}: a quote runs on to a later line, and may hide a row" }
  }
}

pub fn points_of(feature: Str, readings: [Reading]) -> List<Point> {
  claim result.size == readings.count(reading => reading.feature == feature)
  claim every reading in readings {
    if reading.feature == feature {
      any point in result { identical(point, reading.point) }
    }
  }

  readings.filter(reading => reading.feature == feature).map(reading => reading.point)
}
