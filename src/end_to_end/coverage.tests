// Points that are too few, or cover too little of a feature, give no verdict.
import vectors { vec3 }
import server/scenarios
import ../sample_drawings {
  boss, circle, cylinder, cylindricity, flatness, plane, position, roundness, upright,
}
import ./rows { FaceSpot, Offset, at_quarters, bumped, eight, face, grid, housing, ring, row }
import ./tool { check, check_with_datums, with_tool }

with scenarios

const lone_bore: List<Text> = [cylinder("bore", [cylindricity(0.01)])]

fn bore_at(heights: [F64], offsets: [Offset] = eight(10.0)) -> Text {
  ring("bore", (100.0, 60.0), heights, offsets)
}

// A port in the wall takes the last two of eight places.
const beside_port: List<Offset> = copy eight(10.0)[..6]

test "a port in the last of three rings leaves a verdict, at any height" {
  with_tool(() => {
    z = each(4.0, 4.1)
    outcome = check(lone_bore, bore_at([z, z + 11.0]) + bore_at([z + 22.0], beside_port))
    expect outcome.exit_code == 0
    expect outcome.stdout.contains("""
      bore: 22 points, diameter 23.0000
        PASS        cylindricity 0.0000, tolerance 0.0100
                    farthest from the axis: lines 2-23
                    nearest to the axis: lines 2-23

      """)
  })
}

test "a port in one of only two rings leaves no verdict" {
  with_tool(() => {
    outcome = check(lone_bore, bore_at([4.0]) + bore_at([26.0], beside_port))
    expect outcome.exit_code == 3
    expect outcome.stdout.contains("its points in one half of the depth leave a gap of 127°")
  })
}

test "rings that are 1 mm apart get a verdict, at any height" {
  with_tool(() => {
    expect check(lone_bore, bore_at(each([0.3, 1.3], [0.4, 1.4], [7.2, 8.2]))).exit_code == 0
  })
}

test "four places on a circle are too few, even if each is touched at two depths" {
  with_tool(() => {
    features = [plane("top"), circle("mouth", "top", [roundness(0.01)])]

    // Three lobes make this hole 0.06 out of round, but at these places they look like a shift.
    lobed = [(10.03, 0.0), (0.0, 10.0), (-9.97, 0.0), (0.0, -10.0)]
    outcome = check(features, bumped("top") + ring("mouth", (0.0, 0.0), [-1.0, -2.0], lobed))
    expect outcome.stdout.contains("it needs 6 separate points, and has 4")
    expect outcome.exit_code == 3
  })
}

test "two rings of four points are too few, and a third that's turned is enough" {
  with_tool(() => {
    bottom = bore_at([4.0], at_quarters([(10.0, 0.0)]))
    top = bore_at([26.0], at_quarters([(10.0, 0.0)]))
    too_few = check(lone_bore, bottom + top)
    expect too_few.stdout.contains("it needs 10 separate points, and has 8")
    expect too_few.exit_code == 3

    turned = bore_at([15.0], at_quarters([(8.0, 6.0)]))
    outcome = check(lone_bore, bottom + turned + top)
    expect outcome.stdout.contains("""
      bore: 12 points, diameter 23.0000
        PASS        cylindricity 0.0000, tolerance 0.0100
                    farthest from the axis: lines 2-13
                    nearest to the axis: lines 2-13

      """)
    expect outcome.exit_code == 0
  })
}

test "three rings of four points get no verdict, and block a circle" {
  with_tool(() => {
    features = [
      cylinder("bore", [cylindricity(0.01), position(upright(60, 40))]),
      circle("seal", "bore", [roundness(0.01)]),
    ]

    // The bore is in position, and three lobes make it 0.06 out of round.
    lobed = [(18.53, 0.0), (0.0, 18.5), (-18.47, 0.0), (0.0, -18.5)]
    rows = ring("bore", (60.0, 40.0), [4.0, 15.0, 26.0], lobed)
      + ring("seal", (60.0, 40.0), [2.0], at_quarters([(20.0, 0.0), (16.0, 12.0)]))
    outcome = check_with_datums(features, rows)
    expect outcome.stdout.ends_with("""
      bore: 12 points
        NO VERDICT  cylindricity, tolerance 0.0100
                    its points in one half of the depth are bunched at four places around it
        NO VERDICT  position, tolerance 0.0500
                    its points in one half of the depth are bunched at four places around it

      seal: 8 points
        BLOCKED     roundness, tolerance 0.0100
                    reference bore is unusable: its points in one half of the depth are bunched at four places around it

      Result: INCOMPLETE (0 passed, 0 failed, 2 without a verdict, 1 blocked)

      """)
    expect outcome.exit_code == 3
  })
}

test "a circle that's touched twice near each of four places gets no verdict" {
  with_tool(() => {
    features = [
      plane("A"),
      circle("narrow", "A", [roundness(0.01)]),
      circle("wider", "A", [roundness(0.01)]),
    ]

    // The pairs are 20.4° apart in one hole, and 20.6° in the other.
    rows = face("A", :minus_z, housing.a)
      + ring("narrow", (30.0, 40.0), [8.0], at_quarters([(1.7365, 9.8481), (-1.8052, 9.8357)]))
      + ring("wider", (90.0, 40.0), [8.0], at_quarters([(10.0, 0.0), (9.36, 3.52)]))
    outcome = check(features, rows)
    expect outcome.stdout.ends_with("""
      narrow: 8 points
        NO VERDICT  roundness, tolerance 0.0100
                    its points are bunched at four places around it

      wider: 8 points, diameter 23.0000
        PASS        roundness 0.0000, tolerance 0.0100
                    farthest from the axis: lines 18-25
                    nearest to the axis: lines 18-25

      Result: INCOMPLETE (1 passed, 0 failed, 1 without a verdict, 0 blocked)

      """)
    expect outcome.exit_code == 3
  })
}

test "a boss with four points at one end gets no verdict" {
  with_tool(() => {
    rows = ring("spigot", (60.0, 40.0), [4.0], at_quarters([(10.0, 0.0), (8.0, 6.0)]), :boss)
      + ring("spigot", (60.0, 40.0), [26.0], at_quarters([(10.0, 0.0)]), :boss)
    outcome = check([cylinder("spigot", [boss, cylindricity(0.01)])], rows)
    expect outcome.stdout.ends_with("""
      spigot: 12 points
        NO VERDICT  cylindricity, tolerance 0.0100
                    its points in one half of the depth are bunched at four places around it

      Result: INCOMPLETE (0 passed, 0 failed, 1 without a verdict, 0 blocked)

      """)
    expect outcome.exit_code == 3
  })
}

test "each face that can't be fitted says why" {
  with_tool(() => {
    features = ["rail", "pad", "seat"].map(name => plane(name, [flatness(0.02)]))
    zigzag = List.filled_by(6, i => FaceSpot { u: F64(i * 20), v: F64(i % 2) * 0.9 })
    chain = [20.0, 20.06, 20.12, 20.12].map(u => FaceSpot { u, v: 20.0 })

    // The pad's fifth point is touched from the side.
    rows = face("rail", :plus_z, zigzag, ball: 0.0)
      + face("pad", :plus_z, grid([0, 20, 40], [0]) + grid([0], [20]), ball: 0.0)
      + row("pad", vec3(20.0, 20.0, 0.0), vec3(1.0, 0.0, 0.0))
      + face("pad", :plus_z, grid([40], [20]), ball: 0.0)
      + face("seat", :plus_z, grid([0, 40], [0, 40]) + chain, ball: 0.0)
    outcome = check(features, rows)
    expect outcome.stdout.ends_with("""
      rail: 6 points
        NO VERDICT  flatness, tolerance 0.0200
                    its points lie too close to one line

      pad: 6 points
        NO VERDICT  flatness, tolerance 0.0200
                    i, j and k don't point away from its surface at line 12

      seat: 8 points
        NO VERDICT  flatness, tolerance 0.0200
                    it needs 6 separate points, and has 5

      Result: INCOMPLETE (0 passed, 0 failed, 3 without a verdict, 0 blocked)

      """)
    expect outcome.exit_code == 3
  })
}

test "each cylinder that can't be fitted says why" {
  with_tool(() => {
    features = [
      cylinder("groove", [cylindricity(0.01)]),
      cylinder("line", [cylindricity(0.01)]),
      cylinder("pin", [boss, cylindricity(0.01)]),
    ]

    rows = ring("groove", (0.0, 0.0), [4.0, 4.9], eight(5.0))
      + ring("line", (0.0, 0.0), [20.0], eight(5.0))
      + ring("line", (0.0, 0.0), [0.0, 40.0], [(5.0, 0.0)])
      + ring("pin", (0.0, 0.0), [2.0, 9.0], eight(1.4), :boss)
    outcome = check(features, rows)
    expect outcome.stdout.ends_with("""
      groove: 16 points
        NO VERDICT  cylindricity, tolerance 0.0100
                    its points are all at one depth

      line: 10 points
        NO VERDICT  cylindricity, tolerance 0.0100
                    apart from one ring, its points lie too close to one plane through its axis

      pin: 16 points
        NO VERDICT  cylindricity, tolerance 0.0100
                    correcting for the ball leaves no material, so check the probe's radius

      Result: INCOMPLETE (0 passed, 0 failed, 3 without a verdict, 0 blocked)

      """)
    expect outcome.exit_code == 3
  })
}
