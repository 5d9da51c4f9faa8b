import ./fixtures { at, NearPoint }

fn joining(from: Point, to: Point) -> Segment {
  Segment { from: Vertex.at(from), to: Vertex.at(to) }
}

// Walks the line from `a` to `b`, and looks for a place within half a step of the region. With this
// many stops, there's one wherever the line crosses a half step.
fn comes_near(a: Point, b: Point, region: Region) -> Bool {
  stops = 2 * max((b.x - a.x).abs(), 1) * max((b.y - a.y).abs(), 1) * max((b.z - a.z).abs(), 1)
  axes = [
    (a.x, b.x, region.low.x, region.high.x),
    (a.y, b.y, region.low.y, region.high.y),
    (a.z, b.z, region.low.z, region.high.z),
  ]
  for stop in 0..=stops {
    is_near = axes.all(((from, to, low, high)) => {
      (2 * low - 1) * stops <= 2 * (from * stops + (to - from) * stop) <= (2 * high + 1) * stops
    })

    if is_near { return true }
  }

  false
}

test "a segment touches just the regions that it comes near" (
  a: NearPoint,
  b: NearPoint,
  c: NearPoint,
  d: NearPoint,
) {
  region = Region.spanning(c.point(), d.point())
  expect joining(a.point(), b.point()).touches(region) == comes_near(a.point(), b.point(), region)
}

test "the longest diagonal finds a region of one step, and misses its neighbor" {
  far = max_coordinate
  diagonal = joining(at(-far, -far, far), at(far, far, -far))
  expect diagonal.touches(Region.spanning(at(77, 77, -77), at(77, 77, -77)))
  expect not diagonal.touches(Region.spanning(at(77, 79, -77), at(77, 79, -77)))
}

test "the stage is on the nearest step" {
  segment = joining(at(0, 0, 0), at(10, -10, 1))
  expect segment.step_at(Fraction { part: 26, whole: 100 }) == at(3, -3, 0)
  expect segment.step_at(Fraction { part: 54, whole: 100 }) == at(5, -5, 1)
}
