# formcheck

Fits planes, circles and cylinders to probed points, and judges flatness, roundness, cylindricity
and hole position against a drawing's tolerances. All lengths are in millimeters.

Build it with `stet build`, and try it on the example:

    tmp/main example/drawing.json example/points.csv --probe-radius 1.5

The report gives each deviation, its verdict, and the points responsible, by their lines in the
points file. It ends like this:

    seal: 6 points
      NO VERDICT  roundness, tolerance 0.0100
                  its points leave a gap of 210°, and 90° is the most allowed

    dowel: 6 points, diameter 8.0069
      FAIL        position 0.1377, tolerance 0.1000
                  the center is off by x +0.0630, y -0.0277, z 0.0000
                  fitted to: lines 44-49
                  datum A set by: line 4
                  datum B set by: line 10
                  datum C set by: line 17

    Result: FAIL (3 passed, 1 failed, 1 without a verdict, 0 blocked)

It exits with 0 if every check passes, 1 if any fails, 3 if none fails but some couldn't be judged,
and 2 if the input can't be used or the report can't be written.

## The points
A CSV file with the columns `feature,x,y,z,i,j,k`. `x,y,z` is the center of the ball, in the
machine's coordinates. `i,j,k` is the direction from the surface to the ball. It only shows which
side the material is on, so it may be up to 60° off.

## The drawing
A JSON file like [example/drawing.json](example/drawing.json), which names each feature.

| `shape` | Tolerances | Other fields |
|-|-|-|
| `plane` | `flatness` | `datum`, if it's a reference face |
| `circle` | `roundness`, `position` | `square_to` (required), `side` |
| `cylinder` | `cylindricity`, `position` | `side` |

- `datum` says where the face is on the drawing. `{"facing": "-z", "at": 5}` is the plane z = 5,
  with the material above it. `at` is 0 if it's left out.
- `square_to` names the plane or the cylinder that gives the direction of a circle's axis.
- `side` is `hole`, the default, or `boss`.
- `position` has the `tolerance`, which is a diameter, three `datums` in order of precedence, and
  the ends of the intended axis, `from` and `to`.

## How it measures
- **Form** is the width of the narrowest band that holds all of the points (the minimum zone).
- **The frame** is three planes that are square to each other.
  - The first has the direction of its face's least-squares plane, with distances taken square to
    the plane. The second has that of the least-squares plane among those that are square to the
    first. The third is square to both.
  - Each is moved out of the material until it touches its face's highest point, and is corrected
    for the ball. `datum A set by:` lists the points that it touches, to a nanometer.
  - A face's own least-squares direction also serves for `square_to`, and to tell whether it's over
    5° out of square.
- **Position** is twice the distance from the intended axis to the least-squares one. A circle is
  judged at its center. A cylinder's axis is extended to `from` and `to`, and the worse end counts.
- **There's no verdict** without 6 separate points, or 10 for a cylinder, or with a gap of over 90°
  around a circle, or around either half of a cylinder's depth. A point within a twentieth of the
  probed depth of its middle counts in both halves. NOTES.md has the other reasons.

## What's proved, and what's only tested
Proved, for every run that gives a report:
- Each band encloses every point that was read for its feature, and a form deviation is its width.
- Every tolerance on the drawing gets a check. A check passes exactly when it has a deviation that,
  in whole nanometers, is within the tolerance. Rounding for the report never lowers a deviation.
- A feature with fewer than 6 points, a cylinder with fewer than 10, or a circle or a cylinder whose
  widest gap is found to be over 90°, is neither passed nor failed.
- If a datum or a `square_to` feature can't be fitted, the checks that rely on it are blocked.
- A part passes only if every check does, and fails if any does.

Only tested:
- The geometry: distances, gaps, the ball's correction, the frame and positions. That includes a
  dense scan of a simulated housing whose errors are known.
- That bands are the narrowest. Planes and circles are compared with an exhaustive search, and
  cylinders with shapes whose answer is known. The search is local, so a badly misshapen feature may
  get a wider band than it needs.
- That results don't depend on how the part sits, or on a touch landing a few microns to one side.
  Simulated housings with rough, gridded faces and evenly spaced rings are compared between setups.
  A bore that has one full ring and only a few other points may still get slightly different
  figures, since its fit is local too.
- The other reasons for no verdict, the squareness of datums, and that no other check is blocked.
- Reading the two files, choosing the points responsible, and the report's text.
