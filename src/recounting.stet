// Recounts. She calls her own near misses by eye, and the ruler takes them back.
part of game

// She does this in the open, and only when it brings her closer to pi.
fn Game.squint_if_it_helps(edit self) {
  var squinted = copy @record
  squinted.squint()
  round = @record.round()
  if score.closer(@record.chalked(round, :cook), squinted.chalked(round, :cook)) != :cook { return }

  @record.squint()
  near_misses = @record.on_floor().cook.count(noodle => noodle.strand.nearly_crosses())
  @narrate("""
    She squints at {near_misses.with_noun("tip", "tips")} of hers lying a hair short of a crack, and
    counts {if near_misses == 1 { "it" } else { "them" }} as over.
    """)
}

fn Game.hear_recount(edit self) {
  claim not @pending.is_empty()

  // Unless she's icy, a round's first recount leaves no near miss counted.
  claim if @record.round() > 0 and old @mood != :icy and not old @argument.has_recounted {
    not @record.squinted.has(@record.round())
  }

  if @record.round() == 0 { return @say(:nothing_spilled) }
  if @mood == :icy { return @say(:recount_refused) }
  if @argument.has_recounted {
    @say(:recounted_already)
    return @stir(:nagged)
  }

  @argument.has_recounted = true
  @narrate("You both get down on the floor with a ruler. Before any rulings, the cracks are:")
  for side in Side.all {
    @show("{side.title.pad_end(8)}{crossings_sum(@record.on_floor().handful(side))}")
  }

  was_squinting = @record.squinted.has(@record.round())
  @record.measure()
  @narrate(
    if was_squinting { "Her near misses were misses. That makes it:" } else { "So it stays:" }
  )
  @show_counts()
  @say(if was_squinting { :caught_squinting } else { :count_confirmed })
  @stir(if was_squinting { :caught_out } else { :vindicated })
}

// As in "2 with 0, 5 with 1, 3 with 2: 11 in all".
fn crossings_sum(handful: [spill.Noodle]) -> Text {
  var groups = Map<Int, Int>()
  for crossings in handful.map(noodle => noodle.strand.crossings()).sorted() {
    groups.increment(crossings)
  }

  parts = groups.map((crossings, strands) => "{strands} with {crossings}")
  "{parts.join(", ")}: {spill.count(handful).crossings} in all"
}
