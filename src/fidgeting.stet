// How she gives away an old ruling that would hurt her.
part of game

// She knows which old ruling would hurt, and unless she's icy it may show.
fn Game.betray_weakness(edit self) {
  if @record.round() == 0 or @argument.has_fidgeted or @record.leader() != :cook { return }

  dangers = @record.dormant().filter(at => scheming.would_wreck(@record, at))
  at = @whims.choice(dangers) else return
  @argument.has_fidgeted = true
  if @has_had_hint and not @whims.chance(@mood.tells) { return }

  subject = @record.book[at].excuse.subject
  @narrate(voice.tell(subject))
  if not @has_had_hint {
    @narrate("(You could try: \"remember the {subject.title} ruling?\")")
  }

  @has_had_hint = true
}
