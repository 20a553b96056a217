fn straight(x0: Int, y0: Int, x1: Int, y1: Int) -> Strand {
  :straight(Leg { from: Point { x: x0, y: y0 }, to: Point { x: x1, y: y1 } })
}

fn subjects_of(handful: [Strand]) -> List<List<Subject>> {
  cat = Patch { subject: :cat, center: Point { x: 500, y: 200 }, radius: 50 }
  survey(handful, [cat]).map(noodle => noodle.subjects)
}

test "a strand touches the cat with its tip or its middle, but not with the line beyond its tip" {
  expect subjects_of([straight(200, 200, 450, 200)]) == [[:lonely, :cat]]
  expect subjects_of([straight(400, 250, 650, 250)]) == [[:lonely, :cat]]
  expect subjects_of([straight(400, 251, 650, 251)]) == [[:lonely]]
  expect subjects_of([straight(199, 200, 449, 200)]) == [[:lonely, :greedy]]
}

test "a loner touches no other strand of its handful" {
  expect subjects_of([straight(0, 0, 250, 0), straight(50, -99, 50, 150)]) == [[], [:idle]]
  expect subjects_of([straight(0, 0, 250, 0), straight(50, 0, 50, 250)]) == [[], [:idle]]
  expect subjects_of([straight(0, 0, 250, 0), straight(300, 0, 550, 0)]) == [[:lonely], [:lonely]]
}

test "bent and broken strands are told by their shape" {
  hook = Strand.bent(Point { x: 10, y: 0 }, Point { x: 60, y: 0 }, Point { x: 60, y: 50 })
  expect subjects_of([hook]) == [[:bent, :broken, :lonely, :idle]]
}

test "touching a patch matches a walk along the strand" (seed: u32) {
  var rng = random.new(seed)
  spill = tip_out(edit rng, 3)
  for noodle in spill.player {
    for patch in spill.patches {
      var nearest = F64.infinity()
      for leg in noodle.strand.legs() {
        for step in 0..=250 {
          x = F64(leg.from.x - patch.center.x) + F64((leg.to.x - leg.from.x) * step) / 250.0
          y = F64(leg.from.y - patch.center.y) + F64((leg.to.y - leg.from.y) * step) / 250.0
          nearest = min(nearest, (x * x + y * y).sqrt())
        }
      }

      // The walk's steps are too coarse to judge a graze.
      if (nearest - F64(patch.radius)).abs() > 0.01 {
        expect noodle.subjects.has(patch.subject) == (nearest < F64(patch.radius))
      }
    }
  }
}

test "every subject turns up, and none covers most strands" {
  var rng = random.new(1), noodles = List<Noodle>()
  for _ in 0..50 { noodles.append(tip_out(edit rng, 20).player) }
  for subject in Subject.all {
    expect 50 < noodles.count(noodle => noodle.subjects.has(subject)) < 500
  }
}
