# Notes

## Open questions
- **How few points are too few, and how little of a circle is too little?** SPEC.md gives no
  numbers. A plane or a circle needs 6 points and a cylinder 10, which is twice what the shape would
  fit exactly, and no gap around a circle may be over 90°. So a half bore never gets a verdict.
- **Is a reference face that fails its own flatness unusable?** Here it isn't. It still locates the
  part, as it would on a surface plate, and the part fails anyway. Unusable means that its points
  can't be fitted, or that it isn't square to the other faces.
- **What is the roundness of a cylinder?** A band has to enclose all of a feature's points, and for
  a cylinder that band is its cylindricity, so the drawing calls it that. To judge the roundness of
  one section of a bore, list that section as a circle.
- **Where is a hole?** At its least-squares axis, whatever its size. There's no bonus tolerance for
  material condition, and diameters are reported but not judged.

## Rules that must always hold
1. Every band that's reported encloses all of its feature's points. No point is ever dropped.
2. A check passes only if its deviation is within the tolerance, and rounding never hides an excess.
3. Too few points, or points that cover too little of a circle, give no verdict.
4. An unusable reference face blocks every check that depends on it, and no other.
5. A part passes only if every tolerance on its drawing was judged and passed.
6. A good part isn't rejected for how it was measured: bands are as narrow as the points allow, and
   neither the ball's size nor where the part sits on the machine changes a result.
