# Notes

## Rules that must always hold
A diameter's limits count as a tolerance throughout. README.md says which touches are close.

1. Every band that's judged encloses all of its feature's points. No point is ever dropped.
2. A check passes only if its deviation is within the tolerance and any bonus, and a diameter only if
   every point is within its limits. Rounding never hides an excess, or enlarges the bonus that's
   judged.
3. Too few points, or points that cover too little of a circle, give no verdict. So do a bunched
   circle and a cylinder with a bunched half, however the part sits and in whatever order the rows
   come.
4. A reference that the report calls unusable blocks every check that depends on it, and no other.
5. Every tolerance on the drawing is printed exactly once, under its own feature, even when two
   checks read the same. A part passes only if every one of them was judged and passed.
6. A good part isn't rejected for how it was measured: bands are as narrow as the points allow, and
   the ball's size changes no result. The one exception is that the ball's size can decide which
   touches are close. That changes their weights and the number of separate points, and so can move
   a figure, or decide a verdict or whether there is one.
7. Turning or shifting a part on the machine changes no figure beyond rounding, and no verdict that
   isn't within rounding of its limit. That includes rough faces probed on a regular grid, and
   evenly spaced rings. The one exception is that a setup's rounding can decide whether touches that
   are just 0.1 mm apart are close, with the same effects as in rule 6.
8. Touching a reference face a few microns to one side, at the same height, doesn't make a position
   jump. The one exception is a move that makes two touches close, or parts them. Their weights and
   the number of separate points then change in one step, with the same effects as in rule 6.
9. A bonus never passes a hole that would jam its gauge pin. The pin lies on the drawing's axis,
   and its diameter is `min` less the stated tolerance. If a cylindrical hole passes its diameter
   and its position at maximum material, no point probed between `from` and `to` is over a
   nanometer inside that pin.
10. Repeating a row changes no length and no verdict.
11. Perfectly flat reference faces that are probed to their highest points give the same frame, with
    any pattern and any ball.

## Other rules

### Input
- Tolerances and the probe's radius have at most four decimals. Coordinates are within 100 m of 0.
- A tolerance is above 0, unless it's a position's with `material`. A diameter's `min` is below its
  `max`. A diameter on a plane is an error, and so is `material` on a feature without a diameter, or
  a null for either. Each of these errors names the feature.
- A row that can't be read, or that names a feature that isn't on the drawing, is an error. So is an
  unknown name in the drawing, a drawing with no tolerance, and a header that lacks a column or has
  any name twice.
- Extra columns are ignored, and so is the case of the header. A feature with no rows has too few
  points.
- A row repeats another of its feature if `x,y,z` and the direction are the same.

### Fitting
- A feature isn't fitted if its points are too few, leave too wide a gap or are bunched, or for any of
  the reasons below. It then shows no diameter, and its checks get no verdict, for that reason.
  - A plane's points are under 1 mm broad at their narrowest, or under 1% of their length.
  - A cylinder's points span less than 1 mm of depth.
  - One ring in the middle of a cylinder fills both halves, and the other points all lie within 10°
    of one plane through the axis, as a line down the wall does. The shared points are one ring if
    they span under 1 mm, or under a twentieth of the depth. Otherwise a full ring in the middle is
    enough, even if both ends are barely probed.
  - A point's direction is over 60° from the least-squares surface's.
  - Correcting a boss for the ball leaves no diameter.
- Any other reason for not fitting a feature comes before its being bunched. A bunched cylinder's
  reason speaks of one half of the depth, even if both are bunched.
- A cylinder's halves are taken along its least-squares axis, for bunching as for gaps. In a wide,
  shallow bore that's out of round, that axis can lean until a half takes in points of the other
  ring, or shows a gap that it wouldn't otherwise have. Short of that, 1 mm of depth is enough for
  its cylindricity, however wide it is.
- Points can lie on two cylinders, as two rings in a slim hole also lie on one that runs across it.
  If the directions clearly suit one of the two better, that one is taken, and not the closer fit.
- A cylinder fits two axes equally well if a second one, 0.001 mm or more away, fits its points as
  well, to 0.0001 mm. That has the same effects as being too far out of round for its depth. In
  either case, a circle that's square to it is blocked whatever tolerances the cylinder has.
- To tell whether a cylinder is too far out of round for its depth, its cylindricity is taken to the
  nanometer, before it's rounded up.
- A circle's points are seen along its axis, whatever their depths, so a taper adds to its roundness
  unless they're probed at one depth. A cylinder has no roundness, so to judge one section of a bore,
  list that section as a circle.

### References and positions
- A reference face needs the same points as any plane, even as the second or third datum. One that
  fails its own flatness still locates the part, and one that's out of square still has its flatness
  judged.
- A second or third datum is out of square if it's over 5° from where the earlier ones put it, as it
  is in a part that mirrors the drawing. A position finds one such face at most, and none if one of
  its datums can't be fitted.
- A circle that's blocked by its `square_to` shows no diameter. A position's datums play no part in
  its feature's other checks.
- A check is reported as blocked even if its own feature can't be fitted either. A blocked position
  gives the first of these reasons:
  1. Its first datum that can't be fitted.
  2. The datum that it finds out of square itself, with the angle that it finds.
  3. Its `square_to`, unless that's only too far out of round for its depth.
  4. Its first datum that another position found out of square.
  5. A `square_to` that's too far out of round for its depth.
- Apart from that second reason, a face's angle is the one from the first position on the drawing
  that finds it out of square.
- A position gets no verdict if its axis is over 45° from the drawing's, or if the middle of its
  points isn't between `from` and `to`.

### The report
- Distances are taken to the nearest nanometer, and a deviation is rounded up to 0.0001 mm. A
  deviation that equals its tolerance passes, and a length that equals its limit is enough. Angles
  are taken to the nearest degree, except for a point's direction, which isn't rounded.
- A diameter's check comes first under its feature. It names the points within a nanometer of the
  least distance from the least-squares axis, and of the greatest.
- If a cylinder's ends are equally far off, to the nanometer, the report names the `from` end.
- With `--decimals 3`, a tolerance and its bonus are added before they're rounded. Where a check's
  first line keeps four decimals, its offsets and its feature's own line still have three.
