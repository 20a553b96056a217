// The argument over one round's floor, and the moves that she makes in it when she's behind.
part of game

// This starts afresh with each round.
data Argument {
  began_icy: Bool = false,
  // These are places in the book. One that she holds the player to counts as one of hers.
  her_rulings: List<Size> = [],
  held_to: Size? = none,  // The player has yet to honor or eat this one.
  has_overruled: Bool = false,
  has_given_way: Bool = false,
  has_yielded: Bool = false,  // She has given this round up, and will make no more rulings in it.
  has_admitted_defeat: Bool = false,
  has_recounted: Bool = false,
  last_subject: Subject? = none,  // "It" is the ruling on this, even if she has made none.
  has_fidgeted: Bool = false,
}

fn Game.is_she_behind(self) -> Bool { @record.round() > 0 and @record.leader() == :player }

fn Game.is_waiting(self) -> Bool { @argument.held_to is not none }

// The places of the rulings that she has made or revived in this round.
fn Game.her_own_moves(self) -> List<Size> {
  @argument.her_rulings.filter(at => @record.book[at].is_hers())
}

// Whether she has put this ruling of hers on the floor, since the game was as it was `earlier`.
spec fn Game.has_played(self, at: Int, earlier: Game) -> Bool {
  @record.book.get(at) is some(ruling)
    and ruling.is_hers()
    and ruling.governs(@record.round())
    and @argument.her_rulings.any(place => place == at)
    and (earlier.record.round() < @record.round()
      or earlier.argument.her_rulings.all(place => place != at))
}

// Since then this ruling hasn't been eaten, and nobody but her has put it on the floor.
spec fn Game.is_unforced(self, at: Int, earlier: Game) -> Bool {
  (some(was), some(now)) = (earlier.record.book.get(at), @record.book.get(at)) else return false
  is_newly_applied = now.governs(@record.round()) and not was.governs(@record.round())
  now.is_eaten() == was.is_eaten() and (not is_newly_applied or @has_played(at, earlier))
}

// Her moves are only forgotten when a new round begins.
spec fn Game.remembers_her_moves(self, earlier: Game) -> Bool {
  earlier.record.round() < @record.round()
    or earlier.argument.her_rulings.all(at => @argument.her_rulings.has(at))
}

// It's still the same round, and no ruling has changed but those that she has played.
spec fn Game.has_only_her_moves(self, earlier: Game) -> Bool {
  @record.spills == earlier.record.spills
    and @remembers_her_moves(earlier)
    and every at, was in earlier.record.book {
      @record.book.get(at) == was or @has_played(at, earlier)
    }
}

fn Game.take_her_turn(edit self) {
  claim @argument.her_rulings.size >= (old @argument.her_rulings).size
  claim @pending.size >= (old @pending).size
  claim @has_only_her_moves(old self)
  claim (old self).is_she_behind() or @record == old @record
  claim if (old self).is_waiting() or old @argument.has_yielded {
    @record == old @record and @argument.held_to == old @argument.held_to
  }

  while @snap_back(is_last_chance: false) {
    invariant @has_only_her_moves(old self)
    decreases 2 - @argument.her_rulings.size
  }

  @betray_weakness()
}

// If she's behind and her mood allows it, she makes a ruling or holds the player to one. Returns
// whether she did.
fn Game.snap_back(edit self, is_last_chance: Bool) -> Bool {
  claim @has_only_her_moves(old self)
  claim if result {
    (old self).is_she_behind() and not @pending.is_empty()
  } else {
    @record == old @record and @argument.held_to == old @argument.held_to
  }

  claim if (old self).is_waiting() or old @argument.has_yielded { not result }
  claim if result {
    @argument.her_rulings.size == (old @argument.her_rulings).size + 1
  }

  // She only makes or revives a ruling if there's none to hold the player to.
  claim if result { @argument.held_to == scheming.find_hold(old @record) }

  if @is_waiting() or not @is_she_behind() { return false }
  if @argument.has_yielded or @argument.her_rulings.size >= @mood.rulings_per_round { return false }
  if @mood.bides_her_time() and not is_last_chance { return false }

  if scheming.find_hold(@record) is some(at) {
    @interrupt(is_last_chance)
    @hold_player_to(at)
    return true
  }

  move = scheming.find_move(@record, @mood, @argument.her_rulings, edit @whims) else {
    if not @argument.has_admitted_defeat { @say(:stumped) }
    @argument.has_admitted_defeat = true
    return false
  }

  @interrupt(is_last_chance)
  at = match move {
    :invent(excuse) => {
      @record.invent(excuse)
      @say(:inventing, excuse.words())
      @record.book.size - 1
    }
    :revive(old_one) => {
      @record.honor(old_one)
      @say(:reviving, quotation(@record.book[old_one], "I"))
      old_one
    }
  }

  @argument.her_rulings.push(at)
  @argument.last_subject = @record.book[at].excuse.subject
  @show_effect(at)
  if @record.leader() != :cook { @say(:fell_short) }
  true
}

fn Game.interrupt(edit self, is_last_chance: Bool) {
  if not @pending.is_empty() { @pending.push(:gap) }
  if is_last_chance {
    @narrate("As you reach for the box, a ladle comes down across your wrist.")
  }
}
