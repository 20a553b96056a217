// Every ruling that the cook or the player is capable of, and what each does to a count.
import ./score { Count, Side }
import ./spill { Noodle, Subject }

pub table Effect | meaning: Str {
  void           | "those strands are left out"
  double         | "their cracks count twice"
  no_cracks      | "their length counts, but not their cracks"
}

// `catchword` is a word from the reason that's enough to name the ruling in a demand. It's empty in
// the player's rulings, and so is `reason` if none was given.
pub data Excuse {
  author: Side,
  subject: Subject,
  effect: Effect,
  decree: Text,
  reason: Text,
  catchword: Text,
}

// This is said when the ruling is made, and it's all that anyone ever quotes.
pub fn Excuse.words(self) -> Text {
  if @reason.is_empty() { @decree } else { "{@decree} {@reason}" }
}

table strands_named(subject: Subject) -> Str {
  :bent   => "Bent ones"
  :broken => "Broken ones"
  :lonely => "Loners"
  :idle   => "Idlers"
  :greedy => "Show-offs"
  :cat    => "Anything touching the cat"
  :puddle => "Anything in the puddle"
  :flour  => "Anything in the flour"
  :drain  => "Anything over the drain"
  :clogs  => "Anything touching the clogs"
}

table predicate(effect: Effect, is_singular: Bool) -> Str {
  :void      | false => "don't count"
  :void      | true  => "doesn't count"
  :double    | false => "count double"
  :double    | true  => "counts double"
  :no_cracks | false => "get no cracks"
  :no_cracks | true  => "gets no cracks"
}

// The player's decree goes on record in set words, however it was typed.
pub fn by_player(subject: Subject, effect: Effect, reason: Str = "") -> Excuse {
  decree = "{strands_named(subject)} {predicate(effect, subject.is_a_place())}."
  Excuse { author: :player, subject, effect, decree, reason, catchword: "" }
}

fn entry(subject: Subject, effect: Effect, decree: Str, reason: Str, catchword: Str) -> Excuse {
  Excuse { author: :cook, subject, effect, decree, reason, catchword }
}

pub const repertoire: List<Excuse> = [
  entry(:bent, :void, "Bent ones don't count.", "That is macaroni with ambitions.", "macaroni"),
  entry(:bent, :double, "Bent ones count double.", "They have suffered.", "suffered"),
  entry(:bent, :no_cracks, "Bent ones get no cracks.", "They swerved on purpose.", "swerved"),
  entry(:broken, :void, "Broken ones don't count.", "That is practically orzo.", "orzo"),
  entry(:broken, :double, "Broken ones count double.", "They are orphans.", "orphans"),
  entry(:broken, :no_cracks, "Broken ones get no cracks.", "They've cracked already.", "cracked"),
  entry(:lonely, :void, "Loners don't count.", "Spaghetti is a plural.", "plural"),
  entry(:lonely, :double, "Loners count double.", "They did it with no sous-chef.", "sous"),
  entry(:lonely, :no_cracks, "Loners get no cracks.", "There were no witnesses.", "witnesses"),
  entry(:idle, :void, "Idlers that cross nothing don't count.", "I don't pay loafers.", "loafers"),
  entry(:greedy, :void, "Show-offs don't count.", "Three cracks is vulgar.", "vulgar"),
  entry(:greedy, :double, "Show-offs count double.", "Three cracks is virtuosity.", "virtuosity"),
  entry(:cat, :double, "Anything touching the cat counts double.", "He is staff.", "staff"),
  entry(:cat, :void, "Anything touching the cat doesn't count.", "Ask any inspector.", "inspector"),
  entry(:cat, :no_cracks, "No cracks for anything touching the cat.", "He is a liquid.", "liquid"),
  entry(:puddle, :void, "Anything in the puddle doesn't count.", "That is soup now.", "soup"),
  entry(:puddle, :double, "Anything in the puddle counts double.", "Pasta swells.", "swells"),
  entry(:puddle, :no_cracks, "No cracks in the puddle.", "Maritime law applies.", "maritime"),
  entry(:flour, :void, "Anything in the flour doesn't count.", "It went home to mother.", "mother"),
  entry(:flour, :double, "Anything in the flour counts double.", "It is double zero.", "zero"),
  entry(:flour, :no_cracks, "No cracks in the flour.", "The roads are snowed under.", "snowed"),
  entry(:drain, :void, "Anything over the drain doesn't count.", "It belongs to the city.", "city"),
  entry(:drain, :double, "Anything over the drain counts double.", "Hazard pay.", "hazard"),
  entry(:clogs, :void, "Anything touching my clogs doesn't count.", "That is a lace.", "lace"),
  entry(
    :clogs,
    :double,
    "Anything touching my clogs counts double.",
    "It came to worship.",
    "worship",
  ),
  entry(
    :clogs,
    :no_cracks,
    "No cracks at my clogs.",
    "Where I stand, the floor is flawless.",
    "flawless",
  ),
]

fn Excuse.does(self, effect: Effect, noodle: Noodle) -> Bool {
  @effect == effect and noodle.subjects.has(@subject)
}

// How many of the rulings name this strand, and have this effect.
spec fn times_ruled(noodle: Noodle, effect: Effect, rulings: [Excuse]) -> Int {
  rulings.count(ruling => ruling.effect == effect and noodle.subjects.has(ruling.subject))
}

// How many times the strand's length is to be counted.
spec fn length_weight(noodle: Noodle, rulings: [Excuse]) -> Int {
  if times_ruled(noodle, :void, rulings) > 0 { 0 } else { 1 }
}

// How many times each of its cracks is to be counted.
spec fn crack_weight(noodle: Noodle, rulings: [Excuse]) -> Int {
  if times_ruled(noodle, :void, rulings) + times_ruled(noodle, :no_cracks, rulings) > 0 { return 0 }
  1 << times_ruled(noodle, :double, rulings)
}

// What one strand is worth under these rulings. Their order doesn't matter.
pub fn worth(noodle: Noodle, as_it_lies: Count, rulings: [Excuse]) -> Count {
  // A strand that no ruling names is counted as it lies.
  claim if rulings.all(ruling => not noodle.subjects.has(ruling.subject)) { result == as_it_lies }

  // One that's ruled out is worth nothing, and no other ruling touches its length.
  spec is_void =
    rulings.any(ruling => ruling.effect == :void and noodle.subjects.has(ruling.subject))
  claim if is_void { result == Count {} } else { result.length == as_it_lies.length }

  // "No cracks" beats "double", and each doubling doubles the cracks again.
  claim result.crossings == as_it_lies.crossings * crack_weight(noodle, rulings)

  if rulings.any(ruling => ruling.does(:void, noodle)) { return Count {} }
  if rulings.any(ruling => ruling.does(:no_cracks, noodle)) {
    return Count { length: as_it_lies.length }
  }

  var crossings = as_it_lies.crossings
  for at, ruling in rulings {
    invariant crossings == as_it_lies.crossings * (1 << times_ruled(noodle, :double, rulings[..at]))

    if ruling.does(:double, noodle) { crossings *= 2 }
  }

  Count { length: as_it_lies.length, crossings }
}

pub spec fn length_due(handful: [Noodle], rulings: [Excuse]) -> Int {
  handful.sum(noodle => noodle.strand.length() * length_weight(noodle, rulings))
}

spec fn cracks_seen(noodle: Noodle, is_by_eye: Bool) -> Int {
  noodle.strand.crossings() + if is_by_eye and noodle.strand.nearly_crosses() { 1 } else { 0 }
}

pub spec fn cracks_due(handful: [Noodle], rulings: [Excuse], is_by_eye: Bool) -> Int {
  handful.sum(noodle => cracks_seen(noodle, is_by_eye) * crack_weight(noodle, rulings))
}

// This isn't told whose handful it is. By eye, a near miss passes for one more crack.
pub fn count_under(handful: [Noodle], rulings: [Excuse], is_by_eye: Bool = false) -> Count {
  // Every strand is counted once, for just what the rulings make it worth.
  claim result.length == length_due(handful, rulings)
  claim result.crossings == cracks_due(handful, rulings, is_by_eye)

  var total = Count {}
  for at, noodle in handful {
    invariant total.length == length_due(handful[..at], rulings)
    invariant total.crossings == cracks_due(handful[..at], rulings, is_by_eye)

    extra = if is_by_eye and noodle.strand.nearly_crosses() { 1 } else { 0 }
    seen = Count { length: noodle.strand.length(), crossings: noodle.strand.crossings() + extra }
    total = total.plus(worth(noodle, seen, rulings))
  }

  total
}

// Only its subject and its effect decide what a ruling does to a handful. Its words never do.
pub proof fn words_change_no_count(
  handful: [Noodle],
  others: [Excuse],
  a: Excuse,
  b: Excuse,
  is_by_eye: Bool,
) {
  require a.subject == b.subject and a.effect == b.effect
  claim length_due(handful, others + [a]) == length_due(handful, others + [b])
  claim cracks_due(handful, others + [a], is_by_eye) == cracks_due(handful, others + [b], is_by_eye)

  if handful.size > 0 {
    words_change_no_count(handful[..handful.size - 1], others, a, b, is_by_eye)
  }
}
