// She holds the player to a ruling, and the evening waits until it's honored or eaten.
part of game

fn Game.hold_player_to(edit self, at: Size) {
  proved require at < @record.book.size and not @record.book[at].is_hers()
  proved require @argument.her_rulings.size < 2
  claim @argument.held_to == at and @argument.her_rulings == old @argument.her_rulings + [at]
  claim not @pending.is_empty()

  @argument.her_rulings.push(at)
  @argument.held_to = at
  @say(:holding, quotation(@record.book[at], "I"))
  @offer_choice(at)
}

fn Game.offer_choice(edit self, at: Size) {
  claim not @pending.is_empty()

  @narrate(@dilemma_text(at, scheming.weigh(@record, at)))
  @narrate("(Say \"I honor it\" or \"I eat my words\".)")
}

fn Game.held_ruling(self) -> Size { @argument.held_to else panic("she's waiting for an answer") }

fn Game.repeat_choice(edit self) {
  at = @held_ruling()
  @narrate("She's waiting. {quotation(@record.book[at], "she")}")
  @offer_choice(at)
}

// Ends her wait, and returns the place of the ruling that it was about.
fn Game.release(edit self) -> Size {
  at = @held_ruling()
  @argument.held_to = none
  @argument.last_subject = @record.book[at].excuse.subject
  at
}

// Whether this ends her wait. Leaving does, by honoring the ruling.
spec fn Game.is_answered_by(self, meant: Intent) -> Bool {
  @is_waiting() and meant is :honor_own | :eat_own | :leave
}

// The ruling that she was waiting on has been eaten or else honored, and no other has been touched.
spec fn Game.has_answered(self, is_eating: Bool, earlier: Game) -> Bool {
  earlier.argument.held_to is some(at)
    and @record.spills == earlier.record.spills
    and @record.squinted == earlier.record.squinted
    and contest.keeps_others(earlier.record.book, @record.book, at)
    and @record.book.get(at) is some(ruling)
    and ruling.is_eaten() == is_eating
    and ruling.governs(@record.round()) != is_eating
}

fn Game.honor_own(edit self) {
  claim @has_answered(false, old self) and not @is_waiting() and not @pending.is_empty()

  at = @release()
  @record.honor(at)
  @narrate("You honor your ruling.")
  @show_effect(at)
  @stir(:saw_honored)
  @say(:yours_honored)
}

fn Game.eat_own(edit self) {
  claim @has_answered(true, old self) and not @is_waiting() and not @pending.is_empty()

  at = @release()
  @record.eat(at)
  @narrate("You eat your words.")
  @announce_strike(at)
  @stir(:saw_eaten)
  @say(:yours_just_eaten)
}
