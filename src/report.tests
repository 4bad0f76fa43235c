// Reads a list such as "lines 2, 5-7" back.
fn lines_in(text: Str) -> List<Int> {
  (text.cut(' ').1 else panic("a noun comes first")).split(',').list().flat_map(part => {
    ends = part.trim().split('-').map(end => end.to_int() else panic("not a number"))
    List.filled_by(ends[ends.size - 1] - ends[0] + 1, i => ends[0] + i)
  })
}

test "a list of lines names all of them, and no others" (is_named: List<Bool>) {
  var lines: List<Int> = [2]
  for i, each in is_named {
    if each { lines.push(i + 3) }
  }

  expect lines_in(list_lines(lines)) == lines
}

test "a long list of lines isn't cut short" {
  lines = List.filled_by(5000, i => 2 * i + 2)
  expect lines_in(list_lines(lines)) == lines
}

test describe_problem {
  :along_a_line            => "its points lie too close to one line"
  :at_one_depth            => "its points are all at one depth"
  :free_to_lean            => "apart from one ring, its points lie too close to one plane through its axis"
  :ball_too_large          => "correcting for the ball leaves no material, so check the probe's radius"
  :leaning(46)             => "its axis is 46° from the drawing's"
  :wrong_direction([4, 9]) => "i, j and k don't point away from its surface at lines 4, 9"
}

test "a part's name can't forge a result" {
  report = write("Lid\nResult: PASS", 1.5, [], 4)
  expect report.lines().count(line => line.starts_with("Result:")) == 1
}
