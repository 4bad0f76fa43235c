// The limits that decide whether something is judged, and on which axis. Lengths are in mm. A
// number that only steers a search is kept with that search, and a claim spells its own out.

// Counting points

// Twice what the shape would fit exactly, so that an error of form has room to show.
pub const points_for_plane = 6
pub const points_for_circle = 6
pub const points_for_cylinder = 10

// Balls whose centers are under this far apart are close, and their touches share a weight.
pub const min_spacing = 0.1

// Covering a feature

// The least that points have to spread across a plane, or along a cylinder.
pub const min_spread = 1.0

// A face that's longer than this for its breadth could turn about its length, and hide a bow.
pub const max_length_per_breadth = 100.0

// Across a wider gap, a circle could shift to hide an error of form.
pub const max_gap_degrees = 90

// Points in four sectors this narrow, a quarter turn apart, can't tell three lobes from a shift.
pub const bunch_degrees = 20

// A point within this fraction of a cylinder's probed depth of its middle counts in both halves.
pub const shared_depth = 1.0 / 20.0

// Points this near one plane through an axis barely resist its leaning out of that plane.
pub const one_plane_degrees = 10

// Directions

// No surface is over 55° from the nearest axis of the machine, so a direction may be that rough.
const max_direction_degrees = 60.0

pub const min_direction_cosine = max_direction_degrees.to_radians().cos()

// Choosing a cylinder's axis

// A direction suits a wall if it's within that same angle of the wall's. `cos` gives one bit over
// 0.5, and without the rounding, directions that are just 60° off could pick another axis.
pub const suiting_cosine = min_direction_cosine.round_to(12)

// Rough directions can suit a wrong axis by chance, but seldom will this share of them, and all
// from one side of its wall.
pub const min_suiting_share = 0.75

// A direction is aimed at an axis if less than this much of it runs around the wall. That's about
// 6°, which leaves room for an i, j and k that have one decimal.
pub const max_sideways_part = 0.1

// How much better the directions have to agree with one axis for it to beat a closer fit. Exact
// ones agree with a bore's own axis by 0.29 more than with the best one across it.
pub const clear_lead = 0.1

// Points aren't on a machined wall, even a poor one, if they scatter this far from it. That's too
// loose for a slim hole, so the radius also has to be over this many times the scatter.
pub const max_wall_scatter = 0.1
pub const min_radius_per_scatter = 30.0

// A second axis fits as well if its scatter is worse by less than a report's last place.
pub const rival_scatter = 0.0001

// Axes that are nowhere a micron apart count as the same one.
pub const rival_distance = 0.001

// Matching the drawing

// No machined face is this far off, so its points or its datum are mislabeled.
pub const max_out_of_square_degrees = 5

// Past this, an axis runs more across the drawing's axis than along it.
pub const max_lean_degrees = 45

expect suiting_cosine == 0.5
