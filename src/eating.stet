// She is held to a ruling of hers, and honors it or eats her words. answering.stet has the same
// choice for the player.
part of game

fn Game.hold_her_to(edit self, at: Size) {
  require at < @record.book.size and not @record.book[at].is_eaten()
  proved require @record.book[at].is_hers() and not @record.book[at].governs(@record.round())

  // She honors it or eats her words. There's no third way out.
  claim @record.book[at].governs(@record.round()) or @record.book[at].is_eaten()
  claim contest.keeps_others(old @record.book, @record.book, at)
  claim not @pending.is_empty()

  // Eating them makes no round's result better for her, even the one on the floor.
  claim if @record.book[at].is_eaten() {
    every round in 1..=@record.round() {
      contest.is_no_better_for(:cook, (old @record).winner(round), @record.winner(round))
    }
  }

  if not scheming.would_wreck(@record, at) {
    lead_before = @record.lead()
    @record.honor(at)
    @say(if @record.lead() > lead_before { :backfired } else { :harmless })
    return @show_effect(at)
  }

  dilemma = scheming.weigh(@record, at)
  @narrate("She sees it. {@dilemma_text(at, dilemma)}")
  @pending.push(:gap)
  match scheming.choose(@mood, dilemma, edit @whims) {
    :honor => {
      @record.honor(at)
      @argument.has_yielded = true
      @say(:honoring)
      @show_effect(at)
      @stir(:cornered)
    }
    :eat => {
      @record.eat(at)
      @say(:eating)
      @announce_strike(at)
      @stir(:ate_words)
    }
  }
}
