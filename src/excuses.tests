import random
import ./floor { Leg, Point }
import ./staged

// It's 250 mm long, and crosses two cracks.
fn noodle(subjects: [Subject]) -> Noodle {
  strand = floor.Strand.straight(Leg { from: Point { x: 0, y: 0 }, to: Point { x: 250, y: 0 } })
  Noodle { strand, subjects }
}

fn counted(rulings: [(Subject, Effect)]) -> (Int, Int) {
  handful = [noodle([]), noodle([:cat]), noodle([:cat, :bent])]
  excuses = rulings.map(((subject, effect)) => staged.excuse(subject, effect))
  total = count_under(handful, excuses)
  (total.length, total.crossings)
}

expect counted([]) == (750, 6)
expect counted([(:drain, :void)]) == (750, 6)
expect counted([(:bent, :void)]) == (500, 4)
expect counted([(:cat, :double)]) == (750, 10)
expect counted([(:cat, :no_cracks)]) == (750, 2)
expect counted([(:cat, :double), (:bent, :double)]) == (750, 14)
expect counted([(:cat, :double), (:bent, :void)]) == (500, 6)
expect counted([(:cat, :double), (:bent, :no_cracks)]) == (750, 6)

test "the order of rulings doesn't matter" (seed: u32) {
  var rng = random.new(seed)
  handful = spill.tip_out(edit rng, 8).player
  rulings = rng.sample(repertoire, 4)
  expect count_under(handful, rulings) == count_under(handful, rulings.reversed())
}

test "each excuse says what it does, and has a catchword of its own" {
  for excuse in repertoire {
    decree = excuse.decree.lower_ascii()
    expect decree.contains("n't count") == (excuse.effect == :void)
    expect decree.contains("double") == (excuse.effect == :double)
    expect decree.contains("no cracks") == (excuse.effect == :no_cracks)
    expect decree.contains(excuse.subject.title)
    expect repertoire.filter(other => other.words().lower_ascii().contains(excuse.catchword))
      == [excuse]
  }
}

test "each of the player's thirty rulings says what it does, in one sentence" {
  excuse = by_player(each(Subject.all), each(Effect.all))
  words = excuse.words().lower_ascii()
  expect words.contains("n't count") == (excuse.effect == :void)
  expect words.contains("double") == (excuse.effect == :double)
  expect words.contains("no cracks") == (excuse.effect == :no_cracks)
  expect words.contains(excuse.subject.title) and words.find('.') == words.size - 1
}

expect by_player(:bent, :void).words() == "Bent ones don't count."
expect by_player(:cat, :double).words() == "Anything touching the cat counts double."
