import random

test "a strand is drawn across the cracks that it crosses, and over the cat" {
  strand = floor.Strand.straight(Leg { from: Point { x: -30, y: 0 }, to: Point { x: 220, y: 0 } })
  cat = Patch { subject: :cat, center: Point { x: 240, y: 0 }, radius: 45 }
  drawn = draw([Noodle { strand, subjects: [] }], [cat])
  expect drawn[3].starts_with("   :    :    :    :CCC :")
  expect drawn[4].starts_with("   :   -------------CCC:")
}

test "every strand fits in the picture" (seed: u32) {
  var rng = random.new(seed)
  expect draw(spill.survey(floor.drop_handful(edit rng, 10), []), []).size == rows
}
