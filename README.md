# formcheck

Fits planes, circles and cylinders to probed points, and judges diameter, flatness, roundness,
cylindricity and hole position against a drawing's tolerances. All lengths are in millimeters.

Build it with `stet build`, and try it on the example:

    tmp/main example/drawing.json example/points.csv --probe-radius 1.5

The report gives each deviation, its verdict, and the points responsible, by their lines in the
points file. A feature's own line gives its least-squares diameter, which isn't judged. The report
ends like this:

    seal: 6 points
      NO VERDICT  roundness, tolerance 0.0100
                  its points leave a gap of 210°, and 90° is the most allowed

    dowel: 6 points, diameter 8.0069
      PASS        diameter 8.0040 to 8.0102, limits 8.0000 to 8.0150
                  smallest: line 48
                  largest: line 49
      FAIL        position 0.1377, tolerance 0.1000 at maximum material, 0.1040 with bonus
                  the center is off by x +0.0630, y -0.0277, z 0.0000
                  fitted to: lines 44-49
                  datum A set by: line 4
                  datum B set by: line 10
                  datum C set by: line 17

    Result: FAIL (5 passed, 1 failed, 1 without a verdict, 0 blocked)

It exits with 0 if every check passes, 1 if any fails, 3 if none fails but some couldn't be judged,
and 2 if the input can't be used or the report can't be written.

## Three decimals
For a form that takes lengths to 0.001 mm, add `--decimals 3`. The only other value is 4, the default.
The option changes no verdict, no exit code, and none of the points that are named.

- Each length is the four-decimal figure rounded to the nearest 0.001, with halves going away from
  zero. So 0.0165 reads 0.017, -0.0005 reads -0.001, and an offset of -0.0004 reads 0.000.
- The probe's radius keeps its four decimals.
- So does a failed check's first line, if three would make a figure that's beyond its limit read as
  if it were on it:

      FAIL        flatness 0.0504, tolerance 0.0500

## The points
A CSV file with the columns `feature,x,y,z,i,j,k`. `x,y,z` is the center of the ball, in the
machine's coordinates. `i,j,k` is the direction from the surface to the ball. It only shows which
side the material is on, so it may be up to 60° off.

## The drawing
A JSON file like [example/drawing.json](example/drawing.json), which names each feature.

| `shape` | Tolerances | Other fields |
|-|-|-|
| `plane` | `flatness` | `datum`, if it's a reference face |
| `circle` | `diameter`, `roundness`, `position` | `square_to` (required), `side` |
| `cylinder` | `diameter`, `cylindricity`, `position` | `side` |

- `datum` says where the face is on the drawing. `{"facing": "-z", "at": 5}` is the plane z = 5,
  with the material above it. `at` is 0 if it's left out.
- `square_to` names the plane or the cylinder that gives the direction of a circle's axis. The
  circle is blocked if that can't be fitted, is a face that a position finds out of square, or is a
  cylinder that fits two axes equally well or is too far out of round for its depth.
- `side` is `hole`, the default, or `boss`.
- `diameter` has both limits, as in `{"min": 20, "max": 20.021}`.
- `position` has the `tolerance`, which is a diameter, three `datums` in order of precedence, and
  the ends of the intended axis, `from` and `to`.
- If its feature has a `diameter`, a position may also have `"material": "maximum"` or `"least"`.
  Its tolerance then grows by a bonus, and may be 0.

## How it measures
- **Close touches share a weight** in every least-squares fit, datums included. Touches are close if
  the ball's centers are under 0.1 mm apart, and in a circle, depth doesn't separate them.
  - A touch weighs 1/n if n touches are close to it, including itself. A repeated row is the same
    touch, and isn't counted again.
  - So a group that are all close to each other, and to no others, shares one point's weight equally.
    In a chain of three that are 0.06 mm apart, the ends weigh 1/2 and the middle 1/3.
  - The number of separate points is the total weight, rounded down. A dense scan along a line has
    about one for each 0.2 mm.
  - Every row is still listed, and counts for bands, diameters and a datum's highest point.
- **Diameter** is taken at each point, as twice its distance from the least-squares axis, corrected
  for the ball. It passes if all are within the limits, or on them. The smallest is rounded
  down to 0.0001, and the largest up.
- **Form** is the width of the narrowest band that holds all of the points (the minimum zone).
- **The frame** is three planes that are square to each other.
  - The first has the direction of its face's least-squares plane, with distances taken square to
    the plane. The second is square to the first, and runs along the line where its face's own
    least-squares plane meets the first. The third is square to both.
  - Each is moved out of the material until it touches its face's highest point. The ball is
    corrected for along the face's own least-squares normal. `datum A set by:` lists the points that
    the plane touches, to a nanometer.
  - A face's own least-squares direction also serves for `square_to`, and to tell whether it's over
    5° out of square. Once any position finds that it is, every position that lists the face is
    blocked, and so is every circle that's square to it.
- **Position** is twice the distance from the intended axis to the least-squares one. A circle is
  judged at its center. A cylinder's axis is extended to `from` and `to`, and the worse end counts.
- **The bonus** comes from the smallest and largest diameters to four decimals, even if the diameter
  fails. It's never below 0 or above max − min.

  | `material` | Hole | Boss |
  |-|-|-|
  | `maximum` | smallest − min | max − largest |
  | `least` | max − largest | smallest − min |
- **There's no verdict** without 6 separate points, or 10 for a cylinder, or with a gap of over 90°
  around a circle, or around either half of a cylinder's depth. A point within a twentieth of the
  probed depth of its middle counts in both halves.
- **Nor is there one if the points are bunched** at four places, around a circle or in either half of
  a cylinder, since three lobes would look like a shift. They're bunched if four equal sectors around
  the least-squares axis, a quarter turn apart, hold them all. Each sector may be up to 20° wide, to
  the nearest degree. NOTES.md has the other reasons.

## Limits to know when you probe
- Only the probed places are judged. Six evenly spaced places can miss three lobes altogether, so
  seven or more are better.
- Every point counts toward a diameter, so a lobed or dented hole can fail where a two-point gauge
  would pass it.
- A circle's position says nothing of how the hole leans. If a pin has to pass all the way, list the
  hole as a cylinder.
- **Probe a cylinder deep enough for its form.** Its diameter and position get no verdict, and a
  circle that's square to it is blocked, if the variance of its points' depths is under its
  least-squares diameter times its cylindricity, toleranced or not. The reason is `it's too far out
  of round for the depth that was probed`, and any other reason comes first.
  - The variance is the mean squared distance from the mean depth, along the least-squares axis and
    weighted as in the fit. For two equal rings, that's the square of half the distance between them.
  - So a 40 mm bore with a cylindricity of 0.03 needs 40 × 0.03 = 1.2. Two rings 2.2 mm apart give
    1.21 and are judged, but 2.18 mm gives 1.19. More points in the middle lower the variance.
  - Its cylindricity is still judged. That band may lean, and so be narrower than the oval, and may
    rest on a ring that's bunched. So give each ring seven places or more.
- Directions that are about 40° off can cost a slim hole with two rings its verdict. A third ring
  settles it.
- Don't scan at a spacing of just 0.1 mm. The slightest change then decides which touches share a
  weight, and can move a figure.
- Where bands tie, the lines named are those of the band that was found.
- A note in the points file that has several lines and as many commas as a row is refused.

## What's proved, and what's only tested
The proofs cover how measurements are judged, in runs that give a report. All of them leave these
jobs to tests:
- **Measuring.** That's weighing the touches, fitting each plane and axis, finding a second axis, finding
  a cylinder too far out of round for its depth, building the frame, correcting for the ball, and
  taking each distance and angle. So it isn't proved that a good part
  passes, or even gets a verdict, or that a bad one fails.
- **Writing each line of the report,** including its PASS or FAIL, its figures and its line numbers.
- **Reading the drawing.**

| Proved | Also left to tests |
|-|-|
| Every row of the points file becomes one point, with that row's feature, line and coordinates, or else there's no report. | Splitting the file into rows and numbers without missing any, and refusing quotes that would hide a row. |
| Each feature's band is made from all of its own points. Its fit depends on no other feature, except that a circle is given the direction of its `square_to`, or is blocked for it. | That every touch has its weight in the least-squares fit. |
| Each band encloses all of its feature's points, and has one on each limit. A form deviation is its width, in whole nanometers. | That the band is the narrowest. |
| The points responsible for a form deviation are just those within a nanometer of the band's limits. A position lists all of its feature's points, and is twice its offset. | Which points set a datum, and which end of a cylinder is worse. |
| Nothing is passed or failed on fewer than 6 points, or 10 for a cylinder. | That close touches count as one, as a circle's do at any depth. |
| No circle or cylinder is passed or failed with a gap of over 90°, to the nearest degree, around its fitted axis. | The gaps in each half of a cylinder. |
| No circle is passed or failed on points that are bunched around its fitted axis, and no cylinder with a bunched half. | Which points are in each half, and that other reasons come first. |
| A check is blocked exactly when its `square_to` or one of its own datums can't be fitted or was found out of square by any position, or its `square_to` was found to have a second axis or too little depth. A fitted face is only found out of square if it's over 5° off as a second or third datum. | That a datum that's over 5° off is found, and which reference and reason are named. |
| If any check calls a reference unusable, every circle that's square to it and every position that lists it is blocked. | |
| Each tolerance gets exactly one check, and so does each diameter. A form or a position passes exactly when it has a deviation that, in whole nanometers, is within the tolerance and any bonus. Rounding up to 0.0001 mm never lowers a deviation. | |
| A position isn't judged if its cylinder was found to have a second axis or too little depth. | That other reasons come first. |
| A diameter is judged unless its feature can't be fitted, or was found to have a second axis or too little depth. It passes exactly when the diameter at every point, in whole nanometers, is within the limits. The smallest is rounded down and the largest up, by less than 0.0001 mm. | |
| Only a position with `material` gets a bonus. It's the one in the table above, from its own feature's rounded diameters, and is from 0 to max − min. | Telling a hole from a boss. |
| If a hole passes its diameter and its position at maximum material, its smallest diameter less its position's deviation is at least the size of its gauge pin. That size is `min` less the stated tolerance. | That a cylinder's points then clear that pin between `from` and `to`. It's tested with shifted, leaning, tapered, lobed and dented bores. |
| For `--decimals 3`, a four-decimal figure is rounded to the nearest 0.001, with halves away from zero. A check keeps four decimals just when three would make a figure that's beyond its limit look within it. | That each figure is printed with the decimals that were chosen for it. |
| After a report, the exit code is 0 exactly when there are checks and all of them passed, and 1 exactly when one failed, whatever the decimals. | The exit codes for a wrong command line. |
| The report has each feature on the drawing once, and each check once, under its own feature. | Joining the lines into one text. |

The tests also try these:
- Shapeless clouds of points and damaged files, since it isn't proved that a run never crashes.
- Each limit for no verdict, just inside it and just outside.
- A dense scan of a simulated housing whose errors are known, and a face with a million points,
  both far apart and close together.
- That flat faces that lean give the drawing's frame, with any pattern and any ball.
- That a dented, oval bore that's in position passes or gets no verdict, and so does a true circle
  that's square to it, with any depth, ball and setup.
- That repeating rows or shuffling them changes no result, and that touching a spot again gives it
  no more say.
- That the rows' order and the part's setup don't change whether points are bunched.
- That bands are the narrowest. Planes and circles are compared with an exhaustive search, and
  cylinders with shapes whose answer is known and with bands about leaning axes. The search stays
  near the least-squares fit, so a badly misshapen feature may get a wider band than it needs.
- That results don't depend on the ball's size, on how the part sits, or on a touch landing a few
  microns to one side. The simulated housings have rough, gridded faces and evenly spaced rings.
  A bore that has one full ring and only a few other points may still get slightly different figures.

Checked at run time: coordinates, tolerances and the probe's radius are in range as they're read,
and a distance or an angle that isn't finite stops the program before it can be judged.
