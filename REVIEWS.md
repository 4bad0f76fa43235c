# Reviews
Bugs 1 to 6 have been fixed, and the owner has left the other questions as they were. Each review
describes the program at its own commit.

## 2027-01-08, at b41b43a
Three bugs, all in oval bores that were probed as README.md advises: over a fortieth of the diameter
or more, with at least seven places in each ring. I saw no crash and no lost point.

### Bugs, worst first
Each input is a call of `bore`, in the script at the end. The bore is upright and exactly in
position. It's oval, and one point is dented. The datums are perfect, and `seal` is a true circle on
the same axis, listed as square to the bore. The tolerances are 0.05 for the bore's position and
0.005 for the seal's roundness.

**1. Scanning one ring densely makes a good bore fail.** The bore is 90 mm wide and 0.03 oval, with a
dent of 0.01. It's probed over 10 mm, with eight touches at each end and a ring in the middle.

    bore(90, 0.03, [(0.5, 8), (5.5, 3600), (10.5, 8)], 0.01)

| Points in the middle ring | Position | The seal's roundness | Exit code |
|-|-|-|-|
| 36 | PASS 0.0037 | PASS 0.0001 | 0 |
| 3,600 | FAIL 0.3331 | FAIL 0.0223 | 1 |

Both should pass, or at worst get no verdict, since a good part isn't rejected for how it was
measured (NOTES.md, rule 6). The seal has no error at all, and the report gives no warning. NOTES.md
also puts a hole at its least-squares axis, so the two rules may conflict here.

A shallow bore does it with only 36 points. This one fails with 0.0785 and 0.0146, and passes with
0.0030 and 0.0000 if its rings are 5 mm apart:

    bore(40, 0.06, [(0.5, 12), (1.1, 12), (1.7, 12)], 0.01)

**2. The ball's size turns a failure into a pass.**

    bore(20, 0.1, [(0.5, 8), (1.05, 8), (1.6, 8)], 0.005, ball=0.5)

| `ball`, the radius | Position | The seal's roundness | Exit code |
|-|-|-|-|
| 0.5 | FAIL 0.1314 | FAIL 0.0280 | 1 |
| 1.5 | FAIL 0.0985 | FAIL 0.0146 | 1 |
| 3 | PASS 0.0211 | PASS 0.0006 | 0 |

All three should pass with the same figures. They touch the same places, and the ball's size changes
no result (rule 6).

**3. Turning the part on the table changes its verdict.**

    bore(40, 0.08, [(0.5, 12), (1.7, 12)], 0.005, turn=10)

| `turn`, in degrees | Position | The seal's roundness | Exit code |
|-|-|-|-|
| 0 or 45 | FAIL 0.0545 | FAIL 0.0070 | 1 |
| 10 or 20 | NO VERDICT, for two axes | BLOCKED | 3 |

Every setup should get the same verdicts (rule 7), and none should fail this good part.

### For the owner to decide
These follow from rules or limits that README.md or NOTES.md gives, but each could hurt a user.
- **Five places hide four lobes,** as four hid three. A 40 mm bore in position, 0.06 out of round
  and probed in two rings of five, passes cylindricity with 0.0001 and fails position with 0.0600.
  Two rings of six can pass three such lobes with 0.0000. Should seven places be required?
- **One ring and two more points hide a taper.** A 40 mm bore in position has a radius that grows by
  0.06 over 20 mm. With eight points around its middle and one at each end, 90° apart, it passes
  cylindricity with 0.0002 and fails position with 0.0849.
- **A face can pass on three places.** Two touches 0.2 mm apart at each count as six points, and a
  face that's dished by 0.1 passes flatness with 0.0004. Only holes and bosses have a rule on bunching.
- **The 114 mm bore in NOTES.md is rejected,** and not just judged. With three lobes of 0.1 and its
  bunched ring, it fails position with 0.1076, though it's in position.
- **A tight ball costs a verdict.** A true 3.2 mm circle of eight points passes with a 1 mm ball. With
  a 3 mm ball it "needs 6 separate points, and has 4".
- **A tolerance under 0.0005 reads as nothing** with `--decimals 3`: `PASS flatness 0.000, tolerance
  0.000`. The two open questions on rounding in NOTES.md also still need an answer.

### What else I tried
- Odd files: line endings, byte order marks, ditto marks, ragged rows, odd numbers, repeated rows and
  names, nulls, huge tolerances, a link, a full disk, and the example's points cut at every byte. Each
  was read as written, or refused with exit code 2.
- 8,000 planes and 8,000 circles against an exhaustive search. Every circle agreed. Nine small or
  narrow faces, 0.14 or more out of flat, got a band up to 0.0005 too wide, as README.md allows.
- 8,000 good cylinders in awkward patterns, some with rough directions. All passed.
- 12,000 cylinders with errors of form, each turned and shuffled, with no change beyond rounding.
  Another ball moved a figure by over 0.002 in 579, and gave or took away a verdict in 22.
- 100,000 points in each of 14 shapes, and 10,000 holes. None took over 7 seconds.
- 1,500 slim holes with two rings, and directions 35° to 45° off. None lost its verdict.

### The script
After `stet build`, call `bore` from the project's top. It returns the exit code and the report.

```python
import json, subprocess
from math import cos, sin, radians

def bore(dia, oval, rings, dent, ball=1.5, turn=0, x=60):
    rows = ["feature,x,y,z,i,j,k"]
    c, s = cos(radians(turn)), sin(radians(turn))
    def touch(name, place, out):
        pair = [p + ball * o for p, o in zip(place, out)], out
        cells = [n for a, b, z in pair for n in (a * c - b * s, a * s + b * c, z)]
        rows.append(",".join([name] + [f"{n:.6f}" for n in cells]))
    def wall(name, r, a, z):
        touch(name, (x + r * cos(a), 60 + r * sin(a), z), (-cos(a), -sin(a), 0))
    for a in 0, 50, 100:
        for b in 0, 100:
            touch("A", (a, b, 0), (0, 0, -1))
            touch("B", (a, 0, b), (0, -1, 0))
            touch("C", (0, a, b), (-1, 0, 0))
    for z, count in rings:
        for i in range(count):
            a = radians(360 * i / count)
            wall("bore", dia / 2 + oval / 2 * cos(2 * a) + dent, a, z)
            dent = 0  # Only the first point has it.
    for i in range(12):
        wall("seal", dia / 2 + 5, radians(30 * i), z + 2)
    features = {n: {"shape": "plane", "datum": {"facing": "-" + f}} for n, f in zip("ABC", "zyx")}
    features["bore"] = {"shape": "cylinder", "cylindricity": 0.11, "position": {
        "tolerance": 0.05, "datums": list("ABC"), "from": [60, 60, 0], "to": [60, 60, z + 0.5]}}
    features["seal"] = {"shape": "circle", "square_to": "bore", "roundness": 0.005}
    with open("tmp/d.json", "w") as f: json.dump({"part": "p", "features": features}, f)
    with open("tmp/p.csv", "w") as f: f.write("\n".join(rows))
    return subprocess.getstatusoutput(f"tmp/main tmp/d.json tmp/p.csv --probe-radius {ball}")
```

## 2027-01-08, a second review, at 2aac48b
This one looked where the first didn't: at repeated touches, faces that lean, the frame, and parts
that must not pass. It found three more bugs. The code hasn't changed, so bugs 1 to 3 still stand.

### Bugs, worst first
Each input is a call of `check`, in the script at the end.

**4. Touching an oversize spot again makes it pass.** A 20.010 mm hole has limits of 20.000 to 20.021.
It's probed at eight places, and one of them is 0.009 deeper. The inspector touches that one again to
confirm the failure, and gets the very same row each time.

    check(ring(20.01, [*range(0, 360, 45)] + [0] * again, lambda a: 0.009 * (a == 0)),
          diameter={"min": 20, "max": 20.021})

| `again` | Diameter | Exit code |
|-|-|-|
| 0 | FAIL 20.0068 to 20.0235 | 1 |
| 1 | FAIL 20.0053 to 20.0215 | 1 |
| 2 | PASS 20.0045 to 20.0203 | 0 |

All three should fail with the same figures. NOTES.md says that ball centers less than 0.1 mm apart
count as one point, and the added rows say nothing new about the part. The report gives no warning.

A scan that runs past its start does it too. This hole is 0.03 oval, and 0.024 out of position
against a tolerance of 0.02:

    check(ring(40, range(-20, end), lambda a: 0.015 * cos(2 * a), x=59.988),
          diameter={"min": 39.968, "max": 40.032}, position=position(0.02))

| `end` | Diameter | Position |
|-|-|-|
| 340, one turn | PASS 39.9700 to 40.0300 | FAIL 0.0240 |
| 380, with 40° repeated | FAIL 39.9698 to 40.0346 | PASS 0.0195 |

Both verdicts flip, and the first row is the right one.

**5. A face that the report calls unusable still fails a circle.** Face B is 8° out of square, as when
a neighboring face is probed by mistake. The hole is a true circle, exactly where the drawing puts
it, and is listed as square to B.

    check([("hole", (60 + 10 * cos(a), 15, 60 + 10 * sin(a)), (-cos(a), 0, -sin(a)))
           for a in map(radians, range(0, 360, 45))],
          lean_b=8, square_to="B", diameter={"min": 19.99, "max": 20.01}, roundness=0.01,
          position=position(0.1, [60, 0, 60], [60, 30, 60]))

The report has these three checks under the hole, and the exit code is 1:

    FAIL        diameter 19.8345 to 20.0000, limits 19.9900 to 20.0100
    FAIL        roundness 0.0828, tolerance 0.0100
    BLOCKED     position, tolerance 0.1000
                reference B is unusable: it's turned 8° from the drawing, given the datums before it

All three should be blocked, with exit code 3. SPEC.md and rule 4 say that an unusable reference face
blocks every check that depends on it, and NOTES.md counts a face that isn't square as unusable. Both
failures come from B alone. README.md, a claim and a test's name have such a face block only
positions, so this may be deliberate, but it isn't what SPEC.md says.

**6. The ball's size moves a position if a second or third datum leans.** Faces B and C are flat, with
3° of draft, as on a casting. That's within the 5° that's allowed. The hole is true, and in position.

    check(ring(20, range(0, 360, 45)), lean_b=3, lean_c=3, ball=ball, position=position(0.01))

| `ball`, the radius | Position | Exit code |
|-|-|-|
| 0.5 | PASS 0.0020 | 0 |
| 1.5 | PASS 0.0059 | 0 |
| 3 | FAIL 0.0117 | 1 |

All three should pass with 0.0000, as the corrected points do with a radius of 0. They touch the same
places, and the ball's size changes no result (rule 6). With the largest of these balls the error is
0.0323 at 5°, but only 0.0004 at 0.5°, so it hardly matters for machined faces.

### For the owner to decide
These follow from rules that README.md or NOTES.md gives, but each could hurt a user.
- **Where a leaning second datum is probed turns the frame.** With B flat and 1° out of square, a hole
  in position passes with 0.0005 if B is probed on a grid. It fails with 0.4544 if B is probed in an
  L, with `on_b=[(10, 0), (50, 0), (90, 0), (10, 15), (10, 30), (30, 30)]`. Even at 0.1°, the L gives
  0.0456. That's the least-squares plane that was asked for, but it goes against rule 6.
- **A curved rail hides its bow.** Nine points along a 200 mm rail that curves 3 mm sideways, and is
  bowed by 0.1, pass flatness with 0.0000. One more point on the chord fails it with 0.1000.
- **A long bore that's probed only at its mouth is rejected.** A true bore, 20 mm wide and 100 mm long,
  has two rings of eight with up to 0.001 of noise. It failed a position of 0.05 in 81 of 100 runs with
  the rings 1 mm apart, in 37 with 2 mm, and in none with 5 mm. README.md only asks for a fortieth of
  the diameter. Should a position need some share of the length from `from` to `to`?
- **A bent bore fails its diameter.** One that's 20.010 in every section, and bowed by 0.02, reads
  19.9833 to 20.0367. README.md warns only of lobes and dents.

### What else I tried
- 1,000 frames, with every facing and order of datums, offsets in `at`, shuffled rows, and slanted
  holes and bosses up to 90 m from 0. All 6,000 positions were right to the last place.
- 12,000 partial arcs and 5,900 features probed at four places, some with rough directions or a tight
  ball. None got a verdict. Of 6,000 with one gross dent, none passed, and 75 got no verdict.
- 30,000 good cylinders, from squat to slim, probed in rings, helices, lines and at random. None failed.
- About 60 odd drawings, files and command lines, with repeated and escaped names, other encodings,
  blank lines, joined files and pipes. Each was read as written, or refused with exit code 2. If an
  option is given twice, the last one counts.
- Scans far beyond the spec's dozens of points. 200 holes on datums with 1.5 million points took 24
  seconds. A bore with 500,000 took 43, or 112 if it was shallow and oval.

### The script
After `stet build`, call `check` from the project's top. It returns the exit code and the report.

```python
import json, subprocess
from math import cos, sin, tan, radians

def ring(dia, degrees, error=lambda a: 0, x=60):
    walls = [(dia / 2 + error(a), cos(a), sin(a)) for a in map(radians, degrees)]
    return [("hole", (x + r * c, 60 + r * s, 5), (-c, -s, 0)) for r, c, s in walls]

def position(tolerance, start=[60, 60, 0], end=[60, 60, 20]):
    return {"tolerance": tolerance, "datums": list("ABC"), "from": start, "to": end}

grid = [(u, v) for u in (10, 50, 90) for v in (0, 30)]

def check(hole, lean_b=0, lean_c=0, on_b=grid, ball=1.5, **fields):
    b, c = radians(lean_b), radians(lean_c)
    touches = [("A", (u, 3 * v, 0), (0, 0, -1)) for u, v in grid]
    touches += [("B", (u, v * tan(b), v), (0, -cos(b), sin(b))) for u, v in on_b]
    touches += [("C", (v * tan(c), u, v), (-cos(c), 0, sin(c))) for u, v in grid]
    rows = ["feature,x,y,z,i,j,k"]
    for name, place, out in touches + hole:
        cells = [p + ball * o for p, o in zip(place, out)] + list(out)
        rows.append(",".join([name] + [f"{n:.6f}" for n in cells]))
    features = {n: {"shape": "plane", "datum": {"facing": "-" + f}} for n, f in zip("ABC", "zyx")}
    features["hole"] = {"shape": "circle", "square_to": "A", **fields}
    with open("tmp/d.json", "w") as f: json.dump({"part": "p", "features": features}, f)
    with open("tmp/p.csv", "w") as f: f.write("\n".join(rows))
    return subprocess.getstatusoutput(f"tmp/main tmp/d.json tmp/p.csv --probe-radius {ball}")
```
