# Notes

## Open questions
- **May a weight change in one step at 0.1 mm, despite rules 6 to 8?** Two touches that are 0.098
  apart share a weight, and at 0.102 each has its own. On a reference face with a bump of 0.012, that
  moved a position by 0.0004. Another ball, or the rounding of another setup, can also take touches
  across the step: a 0.03 oval that's scanned at just 0.1 mm read positions from 0.0198 to 0.0210.
  The owner gave the weights on both sides, so treating only the touches at the step differently
  would just move it. It stands for now. Removing it takes weights that fade over a wider distance.

## Rules that must always hold
1. Every band that's judged encloses all of its feature's points. No point is ever dropped.
2. A check passes only if its deviation is within the tolerance and any bonus, and rounding never
   hides an excess.
3. Too few points, or points that cover too little of a circle, give no verdict.
4. A reference that the report calls unusable blocks every check that depends on it, and no other.
5. A part passes only if every tolerance on its drawing was judged and passed.
6. A good part isn't rejected for how it was measured: bands are as narrow as the points allow, and
   the ball's size changes no result.
7. Turning or shifting a part on the machine changes no figure beyond rounding, and no verdict that
   isn't within rounding of its limit. That includes rough faces probed on a regular grid, and
   evenly spaced rings.
8. Touching a reference face a few microns to one side, at the same height, doesn't make a position
   jump.
9. No circle is passed or failed on bunched points, and no cylinder with a bunched half, however the
   part sits and in whatever order the rows come.
10. Every tolerance on the drawing is printed exactly once, under its own feature, even when two
    checks read the same.
11. No diameter passes with any point outside its limits, and rounding never hides one or enlarges the
    bonus that's judged.
12. A bonus never passes a hole that would jam its gauge pin. The pin lies on the drawing's axis,
    and its diameter is `min` less the stated tolerance. If a cylindrical hole passes its diameter
    and its position at maximum material, no point probed between `from` and `to` is over a
    nanometer inside that pin.
13. Repeating a row changes no length and no verdict.
14. Perfectly flat reference faces that are probed to their highest points give the same frame, with
    any pattern and any ball.

A diameter's limits count as a tolerance, here and below.

## Other rules
- A plane or a circle needs 6 points and a cylinder 10, and no gap around a circle may be over 90°.
  So a half bore never gets a verdict.
- A hole or a boss that's bunched, as README.md defines it, counts as not fitted. It shows no
  diameter, its position gets no verdict, and a circle that's square to it is blocked. Any other
  reason for not fitting it is given first. A cylinder's reason always speaks of one half of the
  depth, even if both are bunched.
- A cylinder's halves are taken along its least-squares axis, for bunching as for gaps. In a wide,
  shallow bore that's out of round, that axis can lean until a half takes in points of the other
  ring. So a 114 mm bore with three lobes, and rings of eight and four points 2 mm apart, can be
  judged though one ring is bunched. That's only its cylindricity, since it's too far out of round
  for its depth.
- One full ring in the middle of a bore is enough, since it counts in both halves, even if both ends
  are barely probed. But there's no verdict if the other points all lie within 10° of one plane
  through the axis, such as a line down the wall, since that axis could lean to either side. The
  shared points are one ring if they span under 1 mm, or under a twentieth of the depth.
- Points can lie on two cylinders, as two rings in a slim hole also lie on one that runs across it.
  If the directions clearly suit one of the two better, that one is taken, and not the closer fit.
  So directions that are about 40° off can cost such a hole its verdict.
- A reference face that fails its own flatness still locates the part. It's only unusable if its
  points can't be fitted, or it isn't square to the other faces.
- A cylinder's band is its cylindricity. To judge the roundness of one section of a bore, list that
  section as a circle.
- A hole is at its least-squares axis, whatever its size or its `material`.
- A diameter's check comes first under its feature. It names the points within a nanometer of the
  least distance from the least-squares axis, and of the greatest. The feature's own line gives the
  least-squares diameter, which isn't judged.
- A diameter has no verdict, or is blocked, whenever its feature's form would be, with the same
  reason. A position's datums play no part.
- A bonus comes from the smallest and largest diameters to four decimals, even if the diameter
  fails. It's never below 0 or above `max` − `min`. Only a position with `material` gets one.
- Distances are taken to the nearest nanometer, and a deviation is rounded up to 0.0001 mm. A
  deviation that equals its tolerance passes, and a length that equals its limit is enough. Angles
  are taken to the nearest degree, except for a point's direction, which isn't rounded.
- `--decimals` changes no verdict, exit code or named point. With 3, each figure is rounded from its
  four decimals, so a deviation of 0.01641 is 0.0165, and reads 0.017. A tolerance and its bonus are
  added before they're rounded. So a band of 0.0061 reads 0.006, and a tolerance of 0.0599 with its
  bonus reads 0.060 if that hides no excess.
- With `--decimals 3`, a check's first line keeps four decimals if its deviation is over the
  tolerance and any bonus, its smallest diameter under `min` or its largest over `max`, and the two
  would read the same. Its offsets and its feature's own line still have three.
- Tolerances and the probe's radius have at most four decimals. Coordinates are within 100 m of 0.
- A tolerance is above 0, but a position's may be 0 if it has `material`. A diameter needs both
  limits, with `min` below `max`. It's an error on a plane, and so is `material` on a feature without
  a diameter, or a null for either. Each of these errors names the feature.
- A row repeats another of its feature if `x,y,z` and the direction are the same. The two are one
  touch before a weight is shared, even among other close touches, since rule 13 needs that.
- A plane gets no verdict if its points' least breadth is under 1 mm, or under 1% of their length.
- A cylinder gets no verdict if its points span less than 1 mm of depth. That's enough for its
  cylindricity, however wide it is. Its band may lean, so a 100 mm bore that's 0.05 oval, probed over
  1.5 mm, can have a cylindricity of 0.036, or get no verdict for a gap in one half that only shows
  from a leaning axis.
- A feature gets no verdict if any point's direction is over 60° from the least-squares surface's,
  or if correcting a boss for the ball leaves no diameter.
- A reference face needs the same points as any plane, even as the second or third datum.
- A second or third datum that's over 5° from where the earlier ones put it blocks that position.
  So does a part that mirrors the drawing. That face then also blocks every circle that's square to
  it, and every position that lists it. Its own flatness is still judged.
- A position looks no further than its first bad datum, and a datum that can't be fitted comes
  first. So it finds one face out of square at most, and none if one of its datums can't be fitted.
- A position gives its own datums' reason first, then its `square_to`'s, and then that of its first
  datum that another position found out of square. A `square_to` that's only too far out of round
  comes last. A face's angle is the one from the first position on the drawing that finds it.
- A position gets no verdict if its axis is over 45° from the drawing's, or if the middle of its
  points isn't between `from` and `to`.
- A cylinder's diameter and position get no verdict if a second axis, 0.001 mm or more away, fits
  its points as well, to 0.0001 mm. That happens in a shallow, oval bore. Its cylindricity is still
  judged. A circle that's square to it is blocked and shows no diameter, whatever tolerances the
  cylinder has.
- The same goes for a cylinder that's too far out of round for its depth, as README.md defines it.
  Its cylindricity is compared to the nanometer, before it's rounded up, and one that's on the limit
  is judged.
- If a cylinder's ends are equally far off, to the nanometer, the report names the `from` end.
- If a check's reference and its own feature are both unusable, it's reported as blocked.
- A circle's points are seen along its axis, whatever their depths, so a taper adds to its roundness
  unless they're probed at one depth.
- The points responsible for a band are those within a nanometer of its limits. If several bands are
  equally narrow, it's the one that was found, so the lines may differ between setups.
- A row that can't be read, or that names a feature that isn't on the drawing, is an error, and
  there's no report. So is an unknown name in the drawing, or a drawing with no tolerance.
- A quoted cell that has a line break and as many commas as a row is an error too. Two stray quotes,
  such as ditto marks in a column of notes, would otherwise hide the rows between them. A real note
  like that can't be told from them, so it's refused as well.
- A feature with no rows has too few points. Extra columns are ignored, and so is the case of the
  header. A header that lacks a column, or has any name twice, is an error.
