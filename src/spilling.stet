// The course of a round: a spill settles the round on the floor, and starts the next.
part of game

const largest_handful = 60

// The handful that falls is the one that was asked for. It's only held up if it's too large or too
// small, if it's closing time, or if she gets one more ruling in first.
spec fn Game.has_spilled_as_asked(self, strands: Int, earlier: Game) -> Bool {
  round = earlier.record.round()
  if @record.round() != round {
    return @record.round() == round + 1
      and @record.spills[round].player.size == strands
      and 1 <= strands <= 60
  }

  not (1 <= strands <= 60)
    or (round == 9 and @is_over)
    or @argument.her_rulings.size > earlier.argument.her_rulings.size
}

fn Game.reach_for_box(edit self, strands: Int) {
  claim not @pending.is_empty()
  claim @has_spilled_as_asked(strands, old self)
  claim if @is_over and not old @is_over { includes(@pending, closing.reveal_tally(@record)) }
  claim if @is_over and not old @is_over { (old @record).round() == 9 }
  claim @remembers_her_moves(old self)
  claim every at in 0..(old @record.book).size { @is_unforced(at, old self) }

  if not (1 <= strands <= largest_handful) { return @say(:odd_handful, "{largest_handful}") }

  if @snap_back(is_last_chance: true) { return }
  if @record.round() == rounds_until_closing { return @close() }

  @settle_round()

  @record.begin_round(spill.for_round(@seed, @record.round() + 1, strands))
  proof spill.one_more_fell_by_seed(@seed, (old @record).spills, @record.spills)
  @argument = Argument { began_icy: @mood == :icy }
  @narrate("--- Round {@record.round()} of {rounds_until_closing} ---")
  if @record.round() == rounds_until_closing {
    @narrate("This is the last of the box. Say \"done\" when you've finished arguing.")
  }

  her_throw = @voice.pick(voice.throws).replace("%", "{spill.her_share(strands)}")
  @narrate("You tip out {strands.with_noun("strand", "strands")}. {her_throw}")
  @squint_if_it_helps()
  @show_counts()
  match @record.leader() {
    some(:cook) => @say(:ahead)
    some(:player) => if @mood.bides_her_time() {
      @narrate("She studies the floor, and says nothing.")
    }
    none => @say(:tied)
  }
}

fn Game.settle_round(edit self) {
  claim @record == old @record

  if @record.round() == 0 { return }

  outcome = match @record.leader() {
    some(:player) => "goes to you"
    some(:cook) => "goes to Ottavia"
    none => "is a tie"
  }

  @narrate("Round {@record.round()} {outcome}. {@chalkboard()}")
  if @record.leader() is some(side) {
    @say(if side == :cook { :won_round } else { :lost_round })
    @stir(match side {
      :cook if @mood == :icy and @argument.began_icy => :had_revenge
      :cook => :won_round
      :player => :lost_round
    })
  }

  @pending.push(:gap)
}
