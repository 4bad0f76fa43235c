# formcheck

formcheck tells an inspector whether a machined part is within its drawing's tolerances. You give it
the drawing and the points that you touched with a probe. It fits planes, circles and cylinders to
them, and judges diameter, flatness, roundness, cylindricity and hole position. All lengths are in
millimeters.

## Try it
Build the program, and run it on the example, which is a pump housing that was probed with a ball of
radius 1.5 mm:

    stet build
    tmp/main example/drawing.json example/points.csv --probe-radius 1.5

It prints this report, and exits with 1 because the dowel hole is out of position:

    Part: Pump housing
    Probe radius: 1.5000
    Lengths are in mm. Lines are those of the points file.

    A: 8 points
      PASS        flatness 0.0061, tolerance 0.0200
                  highest: lines 4, 8
                  lowest: lines 2, 6

    B: 6 points

    C: 6 points

    bore: 16 points, diameter 40.0093
      PASS        diameter 40.0044 to 40.0167, limits 40.0000 to 40.0250
                  smallest: line 29
                  largest: line 33
      PASS        cylindricity 0.0052, tolerance 0.0150
                  farthest from the axis: lines 27, 33, 37
                  nearest to the axis: lines 26, 29, 34
      PASS        position 0.0331, tolerance 0.0500
                  the "to" end is off by x +0.0165, y -0.0005, z 0.0000
                  fitted to: lines 22-37
                  datum A set by: line 4
                  datum B set by: line 10
                  datum C set by: line 17

    seal: 6 points
      NO VERDICT  roundness, tolerance 0.0100
                  its points leave a gap of 210°, and 90° is the most allowed

    dowel: 6 points, diameter 8.0069
      PASS        diameter 8.0040 to 8.0102, limits 8.0000 to 8.0150
                  smallest: line 48
                  largest: line 49
      FAIL        position 0.1377, tolerance 0.1000 at maximum material, 0.1040 with bonus
                  the center is off by x +0.0630, y -0.0277, z 0.0000
                  fitted to: lines 44-49
                  datum A set by: line 4
                  datum B set by: line 10
                  datum C set by: line 17

    Result: FAIL (5 passed, 1 failed, 1 without a verdict, 0 blocked)

## The drawing
The drawing is a JSON file like [example/drawing.json](example/drawing.json). It names the part and
each of its features, and gives each feature a shape and its tolerances.

| `shape` | Tolerances | Other fields |
|-|-|-|
| `plane` | `flatness` | `datum`, if it's a reference face |
| `circle` | `diameter`, `roundness`, `position` | `square_to` (required), `side` |
| `cylinder` | `diameter`, `cylindricity`, `position` | `side` |

- `datum` says where the face is on the drawing. `{"facing": "-z", "at": 5}` is the plane z = 5,
  with the material above it. `at` is 0 if it's left out.
- `square_to` names the plane or the cylinder that gives the direction of a circle's axis.
- `side` is `hole`, the default, or `boss`.
- `diameter` has both limits, as in `{"min": 20, "max": 20.021}`.
- `position` has the `tolerance`, which is a diameter, three `datums` in order of precedence, and
  the ends of the intended axis, `from` and `to`.
- If its feature has a `diameter`, a position may also have `"material": "maximum"` or `"least"`.
  Its tolerance then grows by a bonus, and may be 0.

## The points
The points are a CSV file like [example/points.csv](example/points.csv), with one row for each time
that the probe touched the part:

    feature,x,y,z,i,j,k
    A,205.0990,295.1010,81.4968,0,0,1

`feature` is a name from the drawing. `x,y,z` is the center of the ball, in the machine's
coordinates. `i,j,k` is the direction from the surface to the ball. It only shows which side the
material is on, so it may be up to 60° off.

A plane or a circle needs at least 6 points, and a cylinder 10. Spread them all around a hole, and
toward both ends of a cylinder.

## The report
Each feature's first line gives its number of points. For a hole or a boss, it also gives the
least-squares diameter, which isn't judged. Under that, each tolerance has one check, with its
deviation, its verdict and the points responsible. Points are named by their lines in the points
file.

| Verdict | Meaning |
|-|-|
| `PASS` | The feature is within the tolerance. |
| `FAIL` | It isn't. |
| `NO VERDICT` | Its points aren't good enough to judge it by, and the report says why. |
| `BLOCKED` | The check depends on a reference that's unusable, and the report says which and why. |

A check's references are its circle's `square_to` and, for a position, its three datums. A reference
is unusable if it can't be fitted, or is a face that any position finds out of square. So is a
cylinder that fits two axes equally well, or is too far out of round for its depth.

The program exits with 0 if every check passes, and with 1 if any fails. It exits with 3 if none
fails but some couldn't be judged, and with 2 if the input can't be used or the report can't be
written.

## Options
`--probe-radius MM` gives the radius of the probe's ball, and is required. Use 0 for points that are
already corrected for the ball.

`--decimals 3` suits a form that takes lengths to 0.001 mm. The only other value is 4, the default.
It changes no verdict, no exit code, and none of the points that are named.

- Each length is the four-decimal figure rounded to the nearest 0.001, with halves going away from
  zero. So 0.0165 reads 0.017, -0.0005 reads -0.001, and an offset of -0.0004 reads 0.000.
- The probe's radius keeps its four decimals.
- So does a failed check's first line, if three would make a figure that's beyond its limit read as
  if it were on it:

      FAIL        flatness 0.0504, tolerance 0.0500

## What's proved, and what's only tested
The proofs are about how measurements are judged, in runs that give a report. **Measuring is only
tested.** That covers weighing the touches, fitting each plane and axis, finding a second axis or too
little depth, building the frame, correcting for the ball, and taking each distance and angle. So it
isn't proved that a good part passes, or even gets a verdict, or that a bad one fails. Reading the
drawing is only tested too, and so is writing each line of the report, including its PASS or FAIL,
its figures and its line numbers.

Given that, the following is proved.

**No point is dropped.**
- Every row of the points file becomes one point, with that row's feature, line and coordinates, or
  else there's no report. Splitting the file into rows and numbers is only tested, and so is refusing
  quotes that would hide a row.
- A feature's band encloses all of its points, and has one on each limit. That it's the narrowest
  band, and that each touch has its weight in the fit, are only tested.
- A feature's fit depends on no other feature, except that a circle takes its direction from its
  `square_to`, or is blocked by it.

**Too few points, wide gaps and bunches get no verdict.**
- Nothing is passed or failed on fewer than 6 points, or 10 for a cylinder. That close touches count
  as one is only tested.
- No circle or cylinder is passed or failed with a gap of over 90° around its fitted axis, to the
  nearest degree. The gaps in each half of a cylinder are only tested.
- No bunched circle is passed or failed, and no cylinder with a bunched half. Which points are in
  each half is only tested.
- A cylinder's diameter and position aren't judged if it was found to have a second axis or too
  little depth. Otherwise, a feature that can be fitted has its diameter judged.

**An unusable reference blocks every check that depends on it, and no other.**
- A check is blocked exactly when one of its references can't be fitted, was found out of square by
  any position, or was found to have a second axis or too little depth.
- If any check calls a reference unusable, every circle that's square to it and every position that
  lists it is blocked.
- A face is only found out of square if it's over 5° off as a second or third datum. That such a
  face is always found is only tested, and so are which reference and which reason a check gives.

**Each verdict follows from its measurement.**
- A form deviation is its band's width. The points responsible are just those within a nanometer of
  the band's limits.
- A position's deviation is twice its offset, and it lists all of its feature's points. Which points
  set a datum, and which end of a cylinder is worse, are only tested.
- A form or a position passes exactly when its deviation, in whole nanometers, is within the
  tolerance and any bonus.
- A diameter passes exactly when it's within the limits at every point, in whole nanometers.
- Only a position with `material` gets a bonus. It comes from its own feature's rounded diameters, by
  the table under "How it measures", and is from 0 to max − min. Telling a hole from a boss is only
  tested.
- If a hole passes its diameter and its position at maximum material, its smallest diameter less its
  position's deviation is at least the size of its gauge pin. That size is `min` less the stated
  tolerance. That a cylinder's points then clear the pin is only tested.

**Rounding hides no excess.**
- Rounding to four decimals never lowers a deviation. The smallest diameter is rounded down and the
  largest up, by less than 0.0001 mm.
- With `--decimals 3`, a figure is rounded to the nearest 0.001, with halves away from zero. A check
  keeps four decimals just when three would make a figure that's beyond its limit look within it.
  That each figure is printed with the decimals that were chosen for it is only tested.

**No tolerance is left out.**
- Each tolerance and each diameter gets exactly one check. The report has each feature once, and each
  check once, under its own feature. Joining its lines into one text is only tested.
- After a report, the exit code is 0 exactly when there are checks and all of them passed, and 1
  exactly when one failed. The exit codes for a wrong command line are only tested.

The tests also try these:
- They run shapeless clouds of points and damaged files, since it isn't proved that a run never
  crashes.
- They try each limit for no verdict just inside it and just outside, and which reason comes first.
- They scan a simulated housing whose errors are known, and a face with a million points.
- They compare the bands of planes and circles with an exhaustive search, and those of cylinders with
  known answers and with bands about leaning axes.
- They check that a dented, oval bore that's in position passes or gets no verdict, and that a true
  circle that's square to it isn't failed.
- They check that results don't depend on the ball's size, on how the part sits, on repeating or
  shuffling rows, or on a touch landing a few microns to one side. Their housings have rough, gridded
  faces and evenly spaced rings. NOTES.md gives the exception for close touches.

Two things are checked as the program runs. Coordinates, tolerances and the probe's radius have to be
in range, and a distance or an angle that isn't finite stops the program before it can be judged.

## Limits to know when you probe
Only the places that you probe are judged, so some errors can hide:
- Six evenly spaced places can miss three lobes altogether, and five can hide four lobes. Seven or
  more are better.
- One ring with two more points can hide a taper.
- A face that's touched near only three places, or along one curve, can hide its error.
- A circle's position says nothing of how the hole leans. If a pin has to pass all the way, list the
  hole as a cylinder.
- A chip on a datum face moves the frame, and goes unremarked unless that face has a flatness
  tolerance.

Some good parts can fail:
- Every point counts toward a diameter, so a lobed or dented hole can fail where a two-point gauge
  would pass it.
- Probe noise widens a diameter's range, and more so with more points. With a standard deviation of
  0.002, a true 20 H7 hole with 1,000 points failed 30 times of 30.
- A long bore that's probed only at its mouth can fail its position, and a bent one its diameter.
- The search for a band stays near the least-squares fit, so a badly misshapen feature may get a
  wider band than it needs.

Some features get no verdict:
- A cylinder has to be probed deep enough for its form. A 40 mm bore that's 0.03 oval needs two
  rings about 2.2 mm apart, and "How it measures" has the rule.
- Directions that are about 40° off can cost a slim hole with two rings its verdict. A third ring
  settles it.
- Closeness is taken between the ball's centers. So the ball's size can decide whether a tight hole,
  or a bore with one densely scanned ring, gets a verdict.

There are a few smaller points too:
- Don't scan at a spacing of just 0.1 mm. The slightest change then decides which touches share a
  weight, and can move a figure.
- A bore that has one full ring and only a few other points may get slightly different figures with
  another ball or setup.
- Where bands tie, the lines named are those of the band that was found, so they may differ between
  setups.
- A note in the points file that has several lines and as many commas as a row is refused. It can't
  be told from two stray quotes, which would hide the rows between them.

## How it measures
- **Close touches share a weight** in every least-squares fit, datums included. Touches are close if
  the ball's centers are under 0.1 mm apart, and in a circle, depth doesn't separate them.
  - A touch weighs 1/n if n touches are close to it, including itself. A repeated row is the same
    touch, and isn't counted again.
  - So a group that are all close to each other, and to no others, shares one point's weight equally.
    In a chain of three that are 0.06 mm apart, the ends weigh 1/2 and the middle 1/3.
  - The number of separate points is the total weight, rounded down. A dense scan along a line has
    about one for each 0.2 mm.
  - Every row is still listed, and counts for bands, diameters and a datum's highest point.
- **Diameter** is taken at each point, as twice its distance from the least-squares axis, corrected
  for the ball. It passes if all are within the limits, or on them. The smallest is rounded
  down to 0.0001, and the largest up.
- **Form** is the width of the narrowest band that holds all of the points (the minimum zone).
- **The frame** is three planes that are square to each other.
  - The first has the direction of its face's least-squares plane, with distances taken square to
    the plane. The second is square to the first, and runs along the line where its face's own
    least-squares plane meets the first. The third is square to both.
  - Each is moved out of the material until it touches its face's highest point. The ball is
    corrected for along the face's own least-squares normal. `datum A set by:` lists the points that
    the plane touches, to a nanometer.
  - A face's own least-squares direction also serves for `square_to`, and to tell whether it's over
    5° out of square. Once any position finds that it is, every position that lists the face is
    blocked, and so is every circle that's square to it.
- **Position** is twice the distance from the intended axis to the least-squares one. A circle is
  judged at its center. A cylinder's axis is extended to `from` and `to`, and the worse end counts.
  The feature's size and its `material` don't change where it's taken to be.
- **The bonus** comes from the smallest and largest diameters to four decimals, even if the diameter
  fails. It's never below 0 or above max − min.

  | `material` | Hole | Boss |
  |-|-|-|
  | `maximum` | smallest − min | max − largest |
  | `least` | max − largest | smallest − min |
- **There's no verdict** without 6 separate points, or 10 for a cylinder, or with a gap of over 90°
  around a circle, or around either half of a cylinder's depth. A point within a twentieth of the
  probed depth of its middle counts in both halves. So half of a bore never gets a verdict.
- **Nor is there one if the points are bunched** at four places, around a circle or in either half of
  a cylinder, since three lobes would look like a shift. They're bunched if four equal sectors around
  the least-squares axis, a quarter turn apart, hold them all. Each sector may be up to 20° wide, to
  the nearest degree.
- **A cylinder is too far out of round for its depth** if the variance of its points' depths is under
  its least-squares diameter times its cylindricity, toleranced or not. Its diameter and position
  then get no verdict, and a circle that's square to it is blocked. Any other reason comes first.
  - The variance is the mean squared distance from the mean depth, along the least-squares axis and
    weighted as in the fit. For two equal rings, that's the square of half the distance between them.
  - So a 40 mm bore with a cylindricity of 0.03 needs 40 × 0.03 = 1.2. Two rings 2.2 mm apart give
    1.21 and are judged, but 2.18 mm gives 1.19. More points in the middle lower the variance.
  - Its cylindricity is still judged. That band may lean, and so be narrower than the oval, and may
    rest on a ring that's bunched. So give each ring seven places or more.

[NOTES.md](NOTES.md) has the other reasons for no verdict, and the finer rules.

## Working on it
`stet test --scripts` runs the tests, and `stet prove` the proofs. [src/main.stet](src/main.stet)
reads the two files, and [src/inspection.stet](src/inspection.stet) turns them into checks.
[src/thresholds.stet](src/thresholds.stet) has the limits on what's judged, and
[src/end_to_end](src/end_to_end) has the tests that run the whole command, by subject.
