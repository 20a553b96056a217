// The record of the evening: what was spilled, and what was ruled. No score is stored. Each is
// worked out from the strands when it's wanted, so withdrawing a ruling rescores its rounds.
import ./excuses { Excuse }
import ./score { Count, Side }
import ./spill { Spill, Subject }

// Rounds are numbered from 1. Eaten words still stand where striking them would have helped their
// author.
pub type Standing = governs(rounds: List<Int>) | eaten(round: Int, stands_in: List<Int>)

pub data Ruling { excuse: Excuse, made_in: Int, standing: Standing }

pub fn Ruling.is_hers(self) -> Bool { @excuse.author == :cook }

pub spec fn Ruling.is_hers_from(self, round: Int) -> Bool {
  @excuse.author == :cook and @made_in == round
}

// The rounds in which it counts.
pub fn Ruling.rounds(self) -> [Int] {
  match @standing {
    :governs(rounds) | :eaten(_, rounds) => rounds
  }
}

pub fn Ruling.governs(self, round: Int) -> Bool { @rounds().has(round) }

pub fn Ruling.is_eaten(self) -> Bool { @standing is :eaten(_, _) }

pub spec fn Ruling.is_dormant_in(self, round: Int) -> Bool {
  @standing is :governs(rounds) and not rounds.has(round)
}

// They're in order, and none comes twice.
spec fn are_places_in(book: [Ruling], places: [Size]) -> Bool {
  places.all(at => at < book.size) and every i in 1..places.size { places[i - 1] < places[i] }
}

pub spec fn keeps_spills(was: [Spill], now: [Spill]) -> Bool {
  was.size <= now.size and every at in 0..was.size { now[at] == was[at] }
}

pub spec fn keeps_words(was: [Ruling], now: [Ruling]) -> Bool {
  was.size <= now.size and every at in 0..was.size {
    now[at].excuse == was[at].excuse
      and now[at].made_in == was[at].made_in
      and (now[at].standing == was[at].standing or not was[at].is_eaten())
  }
}

// The rounds before this one are governed as they were, but for words that have been eaten.
pub spec fn keeps_rounds_before(round: Int, was: [Ruling], now: [Ruling]) -> Bool {
  every at, ruling in now {
    ruling.is_eaten() or every earlier in 1..round {
      ruling.governs(earlier) == (at < was.size and was[at].governs(earlier))
    }
  }
}

pub spec fn keeps_squints_before(round: Int, was: [Int], now: [Int]) -> Bool {
  every earlier in 1..round { now.has(earlier) == was.has(earlier) }
}

pub spec fn keeps_others(was: [Ruling], now: [Ruling], at: Size) -> Bool {
  was.size == now.size and every other in 0..was.size { other == at or now[other] == was[other] }
}

fn value_to(side: Side, winner: Side?) -> Int {
  if winner is none { 0 } else if winner == side { 1 } else { -1 }
}

// Whether a round's result has got better for this side. A tie is between winning and losing.
pub fn improves_for(side: Side, was: Side?, now: Side?) -> Bool {
  claim result != is_no_better_for(side, was, now)

  value_to(side, now) > value_to(side, was)
}

// This side has eaten no words in between.
pub spec fn eats_nothing(side: Side, was: [Ruling], now: [Ruling]) -> Bool {
  was.size <= now.size and every at in 0..was.size {
    was[at].excuse.author != side or now[at].is_eaten() == was[at].is_eaten()
  }
}

// A result is better for a side if the other's round stops being so, or if a tie becomes its own.
pub spec fn is_no_better_for(side: Side, was: Side?, now: Side?) -> Bool {
  (was != side.other() or now == side.other()) and (now != side or was == side)
}

pub type Contest {
  pub readonly spills: List<Spill>,
  pub readonly book: List<Ruling>,
  pub readonly squinted: List<Int>,  // These are the rounds in which her handful is counted by eye.
}
  // No strand is ever moved or swept up.
  claim every method { keeps_spills(old @spills, @spills) }
  // No ruling is forgotten, reworded or redated, and one that's eaten never changes again.
  claim every method { keeps_words(old @book, @book) }
  // A finished round gains no ruling, and only loses one that's eaten.
  claim every method { keeps_rounds_before((old @spills).size, old @book, @book) }
  // A finished round's result only gets better for one side if the other eats its words.
  claim every method {
    if eats_nothing(:player, old @book, @book) {
      every round in 1..(old @spills).size {
        is_no_better_for(:cook, (old self).winner(round), @winner(round))
      }
    }
  }
  claim every method {
    if eats_nothing(:cook, old @book, @book) {
      every round in 1..(old @spills).size {
        is_no_better_for(:player, (old self).winner(round), @winner(round))
      }
    }
  }
  // A finished round's near misses stay as they were called.
  claim every method {
    keeps_squints_before((old @spills).size, old @squinted, @squinted)
  }
  // No ruling reaches back before it was made, or ahead to a spill that's yet to come.
  claim every ruling in @book {
    ruling.made_in <= @spills.size and every round: Int {
      if ruling.governs(round) { ruling.made_in <= round <= @spills.size }
    }
  }
  // Eaten words only stand in rounds that were finished when they were eaten.
  claim every ruling in @book {
    if ruling.standing is :eaten(eaten_in, stands_in) {
      eaten_in <= @spills.size and stands_in.all(round => round < eaten_in)
    }
  }
  // No subject is ruled on twice, so "the cat ruling" means one thing.
  claim every a in 0..@book.size {
    every b in 0..a { @book[a].excuse.subject != @book[b].excuse.subject }
  }

pub fn Contest.new() -> Contest { Contest { spills: [], book: [], squinted: [] } }

// The round that's on the floor, or 0 before the first.
pub fn Contest.round(self) -> Size { @spills.size }

pub fn Contest.on_floor(self) -> read Spill { @spills[@round() - 1] }

pub fn Contest.begin_round(edit self, take landed: Spill) {
  claim @spills == old @spills + [old landed]

  // No ruling applies to a new spill by itself.
  claim @book.all(ruling => not ruling.governs(@round()))

  @spills.push(landed)
}

// Returns the ruling's place in the book.
pub fn Contest.ruling_on(self, subject: Subject) -> Size? {
  @book.find_where(ruling => ruling.excuse.subject == subject)
}

// Eaten rulings count too.
pub fn Contest.rulings_by(self, author: Side) -> Size {
  @book.count(ruling => ruling.excuse.author == author)
}

pub fn Contest.invent(edit self, take excuse: Excuse) {
  proved require @book.all(ruling => ruling.excuse.subject != excuse.subject)
  claim @book
    == old @book
      + [Ruling { excuse: old excuse, made_in: @round(), standing: :governs([@round()]) }]

  @book.push(Ruling { excuse, made_in: @round(), standing: :governs([@round()]) })
}

// Applies a ruling to the round that's on the floor.
pub fn Contest.honor(edit self, at: Size) {
  require at < @book.size and not @book[at].is_eaten()
  claim @book[at].governs(@round())
  claim keeps_others(old @book, @book, at)

  round = @round()
  if edit @book[at].standing is :governs(rounds) { _ = rounds.push_unique(round) }
}

// The record as it would be if this ruling counted in no round.
fn Contest.without(self, at: Size) -> Contest {
  require at < @book.size
  claim result.spills == @spills and result.squinted == @squinted
  claim keeps_others(@book, result.book, at) and result.book[at].rounds().is_empty()

  var book = copy @book
  book[at].standing = :governs([])
  Contest { ..self, book }
}

// Withdraws a ruling for good. It's struck from every round, but for the finished ones whose result
// would then be better for its author.
pub fn Contest.eat(edit self, at: Size) {
  require at < @book.size and not @book[at].is_eaten()
  claim @book[at].is_eaten()
  claim keeps_others(old @book, @book, at)
  claim not @book[at].governs(@round())
  claim if @round() > 0 and not (old @book)[at].governs(@round()) {
    @leader() == (old self).leader()
  }

  spec author = (old @book)[at].excuse.author
  claim every round in 1..@round() {
    @book[at].governs(round)
      != is_no_better_for(author, (old self).winner(round), (old self).without(at).winner(round))
  }

  struck = @without(at)
  prove every round in 1..=@round() {
    @book[at].governs(round) or struck.winner(round) == @winner(round)
  } by {
    same_rulings_same_winner(self, struck, round)
  }

  eater = @book[at].excuse.author
  stands_in = @book[at].rounds().filter(round => {
    round < @round() and improves_for(eater, @winner(round), struck.winner(round))
  })

  @book[at].standing = :eaten(@round(), stands_in)
  prove every round in 1..=@round() {
    @winner(round)
      == if @book[at].governs(round) { (old self).winner(round) } else { struck.winner(round) }
  } by {
    same_rulings_same_winner(self, old self, round)
    same_rulings_same_winner(self, struck, round)
  }
}

// Lifts a ruling from the round that's on the floor. She still said it, so it can be brought up.
pub fn Contest.waive(edit self, at: Size) {
  require at < @book.size
  claim not @book[at].governs(@round())
  claim @book[at].is_eaten() == (old @book)[at].is_eaten()
  claim keeps_others(old @book, @book, at)

  round = @round()
  if edit @book[at].standing is :governs(rounds) { rounds.retain(other => other != round) }
}

pub fn Contest.squint(edit self) { _ = @squinted.push_unique(@round()) }

pub fn Contest.measure(edit self) {
  round = @round()
  @squinted.retain(other => other != round)
}

pub fn Contest.in_force(self, round: Int) -> List<Excuse> {
  // Eaten words, hers or the player's, only count where they still stand.
  claim every ruling in @book {
    if ruling.standing is :eaten(_, stands_in) and not stands_in.has(round) {
      not result.has(ruling.excuse)
    }
  }

  claim every ruling in @book {
    if ruling.governs(round) { result.has(ruling.excuse) }
  }

  // It has nothing else, and nothing twice, which would double a strand again.
  claim every excuse in result {
    any ruling in @book { ruling.excuse == excuse and ruling.governs(round) }
  }

  claim every a in 0..result.size {
    every b in 0..a { result[a].subject != result[b].subject }
  }

  @book.filter(ruling => ruling.governs(round)).map(ruling => ruling.excuse)
}

fn Contest.count_under(self, round: Int, side: Side, rulings: [Excuse]) -> Count {
  is_by_eye = side == :cook and @squinted.has(round)
  excuses.count_under(@spills[round - 1].handful(side), rulings, is_by_eye)
}

// The count on the chalkboard, with the round's rulings applied.
pub fn Contest.chalked(self, round: Int, side: Side) -> Count {
  // Each side's own strands are added up under the same rulings. Only hers are ever called by eye.
  spec landed = @spills[round - 1]
  spec handful = if side == :player { landed.player } else { landed.cook }
  spec is_by_eye = side == :cook and @squinted.has(round)
  claim result.length == excuses.length_due(handful, @in_force(round))
  claim result.crossings == excuses.cracks_due(handful, @in_force(round), is_by_eye)

  @count_under(round, side, @in_force(round))
}

pub fn Contest.winner(self, round: Int) -> Side? {
  spec yours = @chalked(round, :player).estimate()
  spec hers = @chalked(round, :cook).estimate()
  claim (result is some(:player)) == score.is_closer(yours, hers)
  claim (result is some(:cook)) == score.is_closer(hers, yours)

  score.closer(@chalked(round, :player), @chalked(round, :cook))
}

spec fn rule_alike(a: [Ruling], b: [Ruling], round: Int) -> Bool {
  a.size == b.size and every at, ruling in a {
    ruling.excuse == b[at].excuse and ruling.governs(round) == b[at].governs(round)
  }
}

proof fn same_rulings_in_force(a: [Ruling], b: [Ruling], round: Int) {
  require rule_alike(a, b, round)
  claim a.filter(ruling => ruling.governs(round)).map(ruling => ruling.excuse)
    == b.filter(ruling => ruling.governs(round)).map(ruling => ruling.excuse)

  if a.size > 0 {
    same_rulings_in_force(a[..a.size - 1], b[..b.size - 1], round)
  }
}

// A round's result doesn't depend on what the rulings do in other rounds.
proof fn same_rulings_same_winner(a: Contest, b: Contest, round: Int) {
  require 1 <= round <= a.round() and a.spills == b.spills and a.squinted == b.squinted
  claim if rule_alike(a.book, b.book, round) { a.winner(round) == b.winner(round) }

  if rule_alike(a.book, b.book, round) {
    same_rulings_in_force(a.book, b.book, round)
    prove a.in_force(round) == b.in_force(round)
  }
}

// Who is winning the round that's on the floor.
pub fn Contest.leader(self) -> Side? { @winner(@round()) }

// What this round's count would be with one more ruling.
pub fn Contest.count_with(self, excuse: Excuse, side: Side) -> Count {
  @count_under(@round(), side, @in_force(@round()) + [excuse])
}

pub fn Contest.leader_with(self, excuse: Excuse) -> Side? {
  score.closer(@count_with(excuse, :player), @count_with(excuse, :cook))
}

// A ruling gives the same result whatever its words, so a reason can't get it allowed or refused.
pub proof fn words_change_no_leader(record: Contest, a: Excuse, b: Excuse) {
  require a.subject == b.subject and a.effect == b.effect
  claim if record.leader_with(a) returns with_a {
    if record.leader_with(b) returns with_b { with_a == with_b }
  }

  if record.round() > 0 {
    others = record.in_force(record.round())
    is_by_eye = record.squinted.has(record.round())
    excuses.words_change_no_count(record.on_floor().player, others, a, b, false)
    excuses.words_change_no_count(record.on_floor().cook, others, a, b, is_by_eye)
  }
}

// Whether one more ruling would improve this round's result for this side.
pub fn Contest.would_improve(self, excuse: Excuse, side: Side) -> Bool {
  improves_for(side, @leader(), @leader_with(excuse))
}

// The places in the book of the rulings that could be brought up in this round.
pub fn Contest.dormant(self) -> List<Size> {
  claim are_places_in(@book, result)
  claim every at, ruling in @book { result.has(at) == ruling.is_dormant_in(@round()) }

  var places = List<Size>()
  for at, ruling in @book {
    if not ruling.is_eaten() and not ruling.governs(@round()) { places.push(at) }
  }

  places
}

// The places of the rulings that she made in this round.
pub fn Contest.made_in(self, round: Int) -> List<Size> {
  claim are_places_in(@book, result)
  claim every at, ruling in @book { result.has(at) == ruling.is_hers_from(round) }

  var places = List<Size>()
  for at, ruling in @book {
    if ruling.is_hers() and ruling.made_in == round { places.push(at) }
  }

  places
}

pub fn Contest.rounds_won(self, side: Side) -> Size {
  claim result == range_list(1, @round() + 1).count(round => @winner(round) == side)

  var won = 0
  for round in 1..=@round() {
    if @winner(round) == side { won += 1 }
  }

  won
}

// How many rounds she's ahead by, counting the one on the floor.
pub fn Contest.lead(self) -> Int { @rounds_won(:cook) - @rounds_won(:player) }
