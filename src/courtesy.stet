// Compliments, insults and other remarks that don't touch the floor.
part of game

const compliments_per_round = 2

// She keeps each compliment, to notice when its word of praise comes around again.
data Compliment { praise: Text, words: Text, round: Int }

fn Game.hear_compliment(edit self, praise: Str, typed: Str) {
  claim not @pending.is_empty()

  round = @record.round()
  if @compliments.first_where(earlier => earlier.praise == praise) is some(earlier) {
    when = if earlier.round == 0 { "Before we began" } else { "In round {earlier.round}" }
    reminder = "{when} you said \"{earlier.words}\"."
    @stir(:offended)
    return @say(:stale_flattery, reminder)
  }

  @compliments.push(Compliment { praise, words: transcript.printable(typed), round })
  if @compliments.count(compliment => compliment.round == round) > compliments_per_round {
    @stir(:offended)
    return @say(:too_much_flattery)
  }

  @charm += 1
  if @mood is :smug | :rattled and @charm >= @charm_needed {
    // She's harder to win over each time.
    @charm = 0
    @charm_needed += 1
    @stir(:charmed)
    return @say(:charmed)
  }

  @say(:flattered)
  @stir(:flattered)
}

fn Game.hear_insult(edit self) {
  @charm = 0
  @say(:insulted)
  @stir(:offended)
}

fn Game.hear_apology(edit self) {
  @say(:apology)
  @stir(:apologized_to)
}

fn Game.hear_boast(edit self) {
  if not @is_she_behind() { return @say(:idle_boast) }

  @say(:taunted)
  @stir(:caught_out)
}

fn Game.hear_nonsense(edit self, word: Text?) {
  if word is some(striking) { @say(:baffled_by, striking) } else { @say(:baffled) }
  @times_baffled += 1
  if @times_baffled % 3 == 0 { @narrate("(Type \"help\" for things that she understands.)") }
}
