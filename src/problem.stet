// Why a feature gets no verdict, or a reference is unusable. thresholds.stet has the limits.
pub type Problem =
  // A feature isn't fitted for these.
  | too_few_points(found: Int, needed: Int)
  | along_a_line
  | gap(degrees: Int)
  | at_one_depth
  | gap_in_one_half(degrees: Int)
  | free_to_lean
  | bunched
  | bunched_in_one_half
  | wrong_direction(lines: List<Int>)
  | ball_too_large

  // A cylinder is fitted, but its axis is in doubt.
  | two_axes
  | too_shallow

  // A datum or a hole isn't where the drawing has it.
  | out_of_square(degrees: Int)
  | leaning(degrees: Int)
  | beyond_ends
