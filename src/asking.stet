// Questions about the strands. Asking never changes a score.
part of game

fn Game.tell_about(edit self, subject: Subject) {
  claim not @pending.is_empty()

  if @record.round() == 0 { return @speak(voice.opinion(subject)) }

  @argument.last_subject = subject
  for side in Side.all {
    found = spill.covered(@record.on_floor().handful(side), subject)
    @show("{side.title.pad_end(8)}{describe_strands(found, subject)}")
  }

  at = @record.ruling_on(subject) else return @speak(voice.opinion(subject))
  @recall(at)
  if not @record.dormant().has(at) { return }

  excuse = @record.book[at].excuse
  @narrate("If you held her to it now (\"remember the {subject.title} ruling\"), it would be:")
  for side in Side.all {
    @show(count_row(side, @record.count_with(excuse, side), @record.leader_with(excuse)))
  }
}

fn describe_strands(found: [spill.Noodle], subject: Subject) -> Text {
  if found.is_empty() { return "no strand {subject.one}" }

  total = spill.count(found)
  verb = if found.size == 1 { subject.one } else { subject.many }
  cracks = total.crossings.with_noun("crack", "cracks")
  "{found.size} {verb}: {score.centimeters(total.length)}, {cracks}"
}

fn Game.show_overview(edit self) {
  claim not @pending.is_empty()

  if @record.round() == 0 { return @say(:nothing_spilled) }

  @show("{"Strands that...".pad_end(24)}Yours   Hers")
  for subject in Subject.all {
    cells = Side.all.map(side => {
      "{spill.covered(@record.on_floor().handful(side), subject).size}".pad_start(5)
    })

    note = match @record.ruling_on(subject).map(at => @record.book[at]) {
      some(ruling) if ruling.is_eaten() => "   ruling eaten"
      some(ruling) if ruling.governs(@record.round()) => "   ruling applied"
      some(ruling) => "   ruled on in round {ruling.made_in}"
      none => ""
    }

    @show("{subject.many.pad_end(24)}{cells.join("  ")}{note}")
  }

  @say(:inspected)
}

// Lists a handful strand by strand, so that the chalkboard can be checked by hand.
fn Game.list_strands(edit self, side: Side) {
  claim not @pending.is_empty()

  if @record.round() == 0 { return @say(:nothing_spilled) }

  @narrate(if side == :cook { "Her strands (\"list mine\" for yours):" } else { "Your strands:" })
  for at, noodle in copy @record.on_floor().handful(side) {
    number = "{at + 1}".pad_start(2)
    length = score.centimeters(noodle.strand.length()).pad_start(8)
    cracks = noodle.strand.crossings().with_noun("crack ", "cracks")
    var notes = noodle.subjects.map(subject => copy subject.title)
    if noodle.strand.nearly_crosses() { notes.push("near miss") }
    @show("{number} {length}  {cracks}  {notes.join(", ")}".trim_end())
  }
}

fn Game.show_floor(edit self, side: Side) {
  claim not @pending.is_empty()

  if @record.round() == 0 { return @say(:nothing_spilled) }

  @narrate(
    if side == :cook { "Her handful (\"look at mine\" for yours):" } else { "Your handful:" }
  )
  drawing = picture.draw(@record.on_floor().handful(side), @record.on_floor().patches)
  for row in take drawing { @show(row) }
  @show(picture.legend)
}

fn Game.justify(edit self) {
  at = @her_own_moves().last_where(at => @record.book[at].governs(@record.round()))
    else return @say(:no_reason)
  @say(:justifying, @record.book[at].excuse.reason)
}
