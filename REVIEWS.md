# Reviews

## 2027-01-08, at b41b43a
Three bugs, all in oval bores that were probed as README.md advises: over a fortieth of the diameter
or more, with at least seven places in each ring. I saw no crash and no lost point.

### Bugs, worst first
Each input is a call of `bore`, in the script at the end. The bore is upright and exactly in
position. It's oval, and one point is dented. The datums are perfect, and `seal` is a true circle on
the same axis, listed as square to the bore. The tolerances are 0.05 for the bore's position and
0.005 for the seal's roundness.

**1. Scanning one ring densely makes a good bore fail.** The bore is 90 mm wide and 0.03 oval, with a
dent of 0.01. It's probed over 10 mm, with eight touches at each end and a ring in the middle.

    bore(90, 0.03, [(0.5, 8), (5.5, 3600), (10.5, 8)], 0.01)

| Points in the middle ring | Position | The seal's roundness | Exit code |
|-|-|-|-|
| 36 | PASS 0.0037 | PASS 0.0001 | 0 |
| 3,600 | FAIL 0.3331 | FAIL 0.0223 | 1 |

Both should pass, or at worst get no verdict, since a good part isn't rejected for how it was
measured (NOTES.md, rule 6). The seal has no error at all, and the report gives no warning. NOTES.md
also puts a hole at its least-squares axis, so the two rules may conflict here.

A shallow bore does it with only 36 points. This one fails with 0.0785 and 0.0146, and passes with
0.0030 and 0.0000 if its rings are 5 mm apart:

    bore(40, 0.06, [(0.5, 12), (1.1, 12), (1.7, 12)], 0.01)

**2. The ball's size turns a failure into a pass.**

    bore(20, 0.1, [(0.5, 8), (1.05, 8), (1.6, 8)], 0.005, ball=0.5)

| `ball`, the radius | Position | The seal's roundness | Exit code |
|-|-|-|-|
| 0.5 | FAIL 0.1314 | FAIL 0.0280 | 1 |
| 1.5 | FAIL 0.0985 | FAIL 0.0146 | 1 |
| 3 | PASS 0.0211 | PASS 0.0006 | 0 |

All three should pass with the same figures. They touch the same places, and the ball's size changes
no result (rule 6).

**3. Turning the part on the table changes its verdict.**

    bore(40, 0.08, [(0.5, 12), (1.7, 12)], 0.005, turn=10)

| `turn`, in degrees | Position | The seal's roundness | Exit code |
|-|-|-|-|
| 0 or 45 | FAIL 0.0545 | FAIL 0.0070 | 1 |
| 10 or 20 | NO VERDICT, for two axes | BLOCKED | 3 |

Every setup should get the same verdicts (rule 7), and none should fail this good part.

### For the owner to decide
These follow from rules or limits that README.md or NOTES.md gives, but each could hurt a user.
- **Five places hide four lobes,** as four hid three. A 40 mm bore in position, 0.06 out of round
  and probed in two rings of five, passes cylindricity with 0.0001 and fails position with 0.0600.
  Two rings of six can pass three such lobes with 0.0000. Should seven places be required?
- **One ring and two more points hide a taper.** A 40 mm bore in position has a radius that grows by
  0.06 over 20 mm. With eight points around its middle and one at each end, 90° apart, it passes
  cylindricity with 0.0002 and fails position with 0.0849.
- **A face can pass on three places.** Two touches 0.2 mm apart at each count as six points, and a
  face that's dished by 0.1 passes flatness with 0.0004. Only holes and bosses have a rule on bunching.
- **The 114 mm bore in NOTES.md is rejected,** and not just judged. With three lobes of 0.1 and its
  bunched ring, it fails position with 0.1076, though it's in position.
- **A tight ball costs a verdict.** A true 3.2 mm circle of eight points passes with a 1 mm ball. With
  a 3 mm ball it "needs 6 separate points, and has 4".
- **A tolerance under 0.0005 reads as nothing** with `--decimals 3`: `PASS flatness 0.000, tolerance
  0.000`. The two open questions on rounding in NOTES.md also still need an answer.

### What else I tried
- Odd files: line endings, byte order marks, ditto marks, ragged rows, odd numbers, repeated rows and
  names, nulls, huge tolerances, a link, a full disk, and the example's points cut at every byte. Each
  was read as written, or refused with exit code 2.
- 8,000 planes and 8,000 circles against an exhaustive search. Every circle agreed. Nine small or
  narrow faces, 0.14 or more out of flat, got a band up to 0.0005 too wide, as README.md allows.
- 8,000 good cylinders in awkward patterns, some with rough directions. All passed.
- 12,000 cylinders with errors of form, each turned and shuffled, with no change beyond rounding.
  Another ball moved a figure by over 0.002 in 579, and gave or took away a verdict in 22.
- 100,000 points in each of 14 shapes, and 10,000 holes. None took over 7 seconds.
- 1,500 slim holes with two rings, and directions 35° to 45° off. None lost its verdict.

### The script
After `stet build`, call `bore` from the project's top. It returns the exit code and the report.

```python
import json, subprocess
from math import cos, sin, radians

def bore(dia, oval, rings, dent, ball=1.5, turn=0, x=60):
    rows = ["feature,x,y,z,i,j,k"]
    c, s = cos(radians(turn)), sin(radians(turn))
    def touch(name, place, out):
        pair = [p + ball * o for p, o in zip(place, out)], out
        cells = [n for a, b, z in pair for n in (a * c - b * s, a * s + b * c, z)]
        rows.append(",".join([name] + [f"{n:.6f}" for n in cells]))
    def wall(name, r, a, z):
        touch(name, (x + r * cos(a), 60 + r * sin(a), z), (-cos(a), -sin(a), 0))
    for a in 0, 50, 100:
        for b in 0, 100:
            touch("A", (a, b, 0), (0, 0, -1))
            touch("B", (a, 0, b), (0, -1, 0))
            touch("C", (0, a, b), (-1, 0, 0))
    for z, count in rings:
        for i in range(count):
            a = radians(360 * i / count)
            wall("bore", dia / 2 + oval / 2 * cos(2 * a) + dent, a, z)
            dent = 0  # Only the first point has it.
    for i in range(12):
        wall("seal", dia / 2 + 5, radians(30 * i), z + 2)
    features = {n: {"shape": "plane", "datum": {"facing": "-" + f}} for n, f in zip("ABC", "zyx")}
    features["bore"] = {"shape": "cylinder", "cylindricity": 0.11, "position": {
        "tolerance": 0.05, "datums": list("ABC"), "from": [60, 60, 0], "to": [60, 60, z + 0.5]}}
    features["seal"] = {"shape": "circle", "square_to": "bore", "roundness": 0.005}
    with open("tmp/d.json", "w") as f: json.dump({"part": "p", "features": features}, f)
    with open("tmp/p.csv", "w") as f: f.write("\n".join(rows))
    return subprocess.getstatusoutput(f"tmp/main tmp/d.json tmp/p.csv --probe-radius {ball}")
```
