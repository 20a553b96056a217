// She holds the player to a ruling, and the evening waits until it's honored or eaten.
part of game

fn Game.hold_player_to(edit self, at: Size) {
  @argument.her_rulings.push(at)
  @argument.held_to = at
  @say(:holding, quotation(@record.book[at], "I"))
  @offer_choice(at)
}

fn Game.offer_choice(edit self, at: Size) {
  excuse = @record.book[at].excuse
  outcome = if @record.leader_with(excuse) is none { "a tie" } else { "hers" }
  price = price_text(scheming.weigh(@record, at), "you")
  @narrate("""
    If you honor the ruling, this round is {outcome}: {@estimates_with(excuse)}.
    If you eat your words, {price}.
    """)
  @narrate("(Say \"I honor it\" or \"I eat my words\".)")
}

fn Game.held_ruling(self) -> Size { @argument.held_to else panic("she's waiting for an answer") }

fn Game.repeat_choice(edit self) {
  at = @held_ruling()
  @narrate("She's waiting. {quotation(@record.book[at], "she")}")
  @offer_choice(at)
}

// Ends her wait, and returns the place of the ruling that it was about.
fn Game.release(edit self) -> Size {
  at = @held_ruling()
  @argument.held_to = none
  @argument.last_subject = @record.book[at].excuse.subject
  at
}

fn Game.honor_own(edit self) {
  at = @release()
  @record.honor(at)
  @narrate("You honor your ruling.")
  @show_effect(at)
  @stir(:saw_honored)
  @say(:yours_honored)
}

fn Game.eat_own(edit self) {
  at = @release()
  @record.eat(at)
  @narrate("You eat your words.")
  @announce_strike(at)
  @stir(:saw_eaten)
  @say(:yours_withdrawn)
}
