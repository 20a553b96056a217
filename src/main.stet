import random
import ./floor
import ./score

fn main() {
  var rng = random.new(Random.below(1_000_000))
  Console.print(score.count(floor.drop_handful(edit rng, 20)).verdict())
}
