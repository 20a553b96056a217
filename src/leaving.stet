// The end of the evening. closing.stet has what the dishwasher reads out.
part of game

// Ends the evening when there's no more input.
pub fn Game.walk_out(edit self) -> List<Line> {
  claim @is_over and includes(result, closing.reveal_tally(@record))
  claim if (old self).is_waiting() {
    @has_answered(false, old self)
  } else {
    @record == old @record
  }

  @leave()
  replace(edit @pending, [])
}

fn Game.leave(edit self) {
  claim @is_over and not @pending.is_empty() and includes(@pending, closing.reveal_tally(@record))
  claim if (old self).is_waiting() {
    @has_answered(false, old self)
  } else {
    @record == old @record
  }

  if @is_waiting() {
    @honor_own()
    @pending.push(:gap)
  }

  @close()
}

fn Game.close(edit self) {
  claim @is_over and not @pending.is_empty() and includes(@pending, closing.reveal_tally(@record))

  @settle_round()
  @narrate("--- Closing time ---")
  lead = @record.lead()
  @say(if lead > 0 { :won_night } else if lead < 0 { :lost_night } else { :drew_night })
  @pending.push(:gap)
  @pending.append(closing.reveal_tally(@record))
  @pending.push(:gap)
  @say(:after_tally)
  @is_over = true
}
