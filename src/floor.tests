import ./score

fn leg(x0: Int, y0: Int, x1: Int, y1: Int) -> Leg {
  Leg { from: Point { x: x0, y: y0 }, to: Point { x: x1, y: y1 } }
}

expect leg(0, 0, 30, 40).length() == 50
expect leg(0, 0, 2, 2).length() == 3
expect leg(0, 0, 99, 0).crossings() == 0
expect leg(99, 0, 100, 0).crossings() == 1
expect leg(-1, 0, 200, 0).crossings() == 3

test "a strand that doubles back crosses the same crack twice" {
  strand = Strand.bent(Point { x: 50, y: 0 }, Point { x: 130, y: 60 }, Point { x: 50, y: 120 })
  expect strand.crossings() == 2
  expect strand.length() == 200
}

test "the count matches a walk along the leg, a millimeter at a time" (walked: Leg) {
  var cracks = 0
  for x in min(walked.from.x, walked.to.x)..max(walked.from.x, walked.to.x) {
    if (x + 1) % 100 == 0 { cracks += 1 }
  }

  expect walked.crossings() == cracks
}

test "enough spaghetti finds pi" {
  var rng = random.new(each(1, 2, 3))
  estimate = score.count(drop_handful(edit rng, 100_000)).estimate() else panic("no crossings")
  expect (estimate - 31_416).abs() < 200
}

test "a near miss stops within 5 mm of a crack that it hasn't crossed" {
  expect Strand.straight(each(leg(50, 0, 95, 0), leg(104, 0, 150, 0))).nearly_crosses()
  expect not Strand.straight(each(leg(50, 0, 94, 0), leg(50, 0, 101, 0), leg(105, 0, 150, 0)))
    .nearly_crosses()
}

test "either tip of a bent strand can be a near miss, but its elbow can't" {
  near = Point { x: 97, y: 0 }
  clear = Point { x: 50, y: 50 }
  also_clear = Point { x: 60, y: 100 }
  expect Strand.bent(near, clear, also_clear).nearly_crosses()
  expect Strand.bent(also_clear, clear, near).nearly_crosses()
  expect not Strand.bent(clear, near, also_clear).nearly_crosses()
}
