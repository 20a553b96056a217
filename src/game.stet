// One evening in the kitchen. It takes typed lines and returns lines to print, and uses no ports.
part answering
part arguing
part asking
part chalking
part courtesy
part decreeing
part eating
part fidgeting
part leaving
part objecting
part quoting
part recounting
part spilling
part welcoming
part wording

import random
import ./answers
import ./chatter
import ./citation { Account, Reference }
import ./closing
import ./contest { Contest, Ruling }
import ./excuses { Effect, Excuse }
import ./intent { Intent }
import ./mood { Mood, Stir }
import ./objections
import ./picture
import ./reasons
import ./scheming
import ./score { Count, Side }
import ./spill { Subject }
import ./tally
import ./transcript { Line }
import ./voice { Cue, Voice }

pub const rounds_until_closing = 9

pub type Game {
  seed: Int,
  pub readonly record: Contest = Contest.new(),
  pub readonly is_over: Bool = false,
  mood: Mood = :smug,
  compliments: List<Compliment> = [],
  charm: Int = 0,  // This counts the compliments since she was last won over or insulted.
  charm_needed: Int = 2,
  argument: Argument = Argument {},
  times_baffled: Int = 0,
  has_had_hint: Bool = false,
  whims: random.Rng,
  voice: Voice,
  pending: List<Line> = [],
}
  // Nothing that's said changes how the strands fall.
  claim every method { @seed == old @seed }
  claim every method {
    if (old self).has_fallen_by_seed() { @has_fallen_by_seed() }
  }
  // There's no tenth round.
  claim @record.spills.size <= 9
  // She makes two rulings in a round at most, so she can't hold up the next spill for good.
  claim @argument.her_rulings.size <= 2
  // The rulings that the argument refers to are in the book.
  claim @argument.her_rulings.all(at => at < @record.book.size)
  // She only waits for an answer about a ruling of the player's.
  claim if @argument.held_to is some(at) {
    at < @record.book.size and not @record.book[at].is_hers()
  }
  // The player makes two rulings at most, eaten or not.
  claim @record.book.count(ruling => ruling.excuse.author == :player) <= 2
  // Nothing that's said moves a strand, or rewrites a ruling.
  claim every method { contest.keeps_spills(old @record.spills, @record.spills) }
  claim every method { contest.keeps_words(old @record.book, @record.book) }
  // Nothing that's said changes a finished round, unless it gets one of its rulings eaten.
  claim every method {
    contest.keeps_rounds_before((old @record.spills).size, old @record.book, @record.book)
      and contest.keeps_squints_before(
        (old @record.spills).size,
        old @record.squinted,
        @record.squinted,
      )
  }

// This is so of a new game, and every method keeps it so. Only a test lays out a floor by hand.
pub spec fn Game.has_fallen_by_seed(self) -> Bool { spill.fell_by_seed(@seed, @record.spills) }

// Two evenings with the same seed and the same sizes of handful have the same tally.
pub proof fn no_argument_changes_the_tally(argued: Game, silent: Game) {
  require argued.has_fallen_by_seed() and silent.has_fallen_by_seed()
  require argued.seed == silent.seed and argued.record.round() == silent.record.round()
  require every at, landed in argued.record.spills {
    landed.player.size == silent.record.spills[at].player.size
  }

  claim tally.by_round(argued.record.spills) == tally.by_round(silent.record.spills)
}

pub fn Game.new(seed: Int) -> Game {
  claim result.seed == seed and result.has_fallen_by_seed()

  Game { seed, whims: random.stream(seed, -1), voice: Voice(random.stream(seed, 0)) }
}

spec fn includes(lines: [Line], passage: [Line]) -> Bool { passage.all(line => lines.has(line)) }

fn Game.meaning_of(self, typed: Str) -> Intent {
  if @is_waiting() { return answers.understand(typed) }
  if @excused_by(typed) is some(own) {
    if typed.has('?') { return :ask_about(own.subject) }
    return :quote(:subject(own.subject), :does(own.effect))
  }

  said = @record.book.map(ruling => ruling.excuse)
  match objections.quote_after_opening(typed, said) {
    some((reference, account)) if @outranks_objection(reference) => :quote(reference, account)
    else => intent.understand(typed, said)
  }
}

// These claims start from how the line is read, which is only tested.
pub fn Game.respond(edit self, typed: Str) -> List<Line> {
  spec meant = (old self).meaning_of(typed)

  // A valid quote leaves its ruling honored, or eaten if it's hers. An answer does as it says to
  // the ruling that she's waiting on. Nothing else gets one eaten, or applies one but her own move.
  claim every at in 0..(old @record.book).size {
    if meant is :quote(reference, account) and (old self).is_held_by(reference, account, at) {
      @record.book[at].governs((old @record).round())
        or (@record.book[at].is_hers() and @record.book[at].is_eaten())
    } else if (old self).is_answered_by(meant) and old @argument.held_to == at {
      @record.book[at].is_eaten() == (meant is :eat_own)
        and @record.book[at].governs((old @record).round()) != (meant is :eat_own)
    } else {
      @is_unforced(at, old self)
    }
  }

  // Until the player answers, she goes on waiting, no strand falls and no score changes.
  claim if (old self).is_waiting() and not (old self).is_answered_by(meant) {
    @record == old @record and @argument.held_to == old @argument.held_to
  }

  // A ruling that she has no reason to refuse is made, and applied to this round.
  claim if meant is :rule(subject, effect, reason) and (old self).allows(subject, effect, reason) {
    @has_ruled((old @record.book).size, subject, effect, reason)
  }

  // A misquote does nothing to a ruling, though she may go on to revive it herself.
  claim every at, was in old @record.book {
    if meant is :quote(_, account) and misquotes(account, was) {
      @record.book[at] == was or @has_played(at, old self)
    }
  }

  // Nor does a question or a remark. Unless she's behind, it leaves every score as it was.
  spec is_talk = meant.is_only_talk() and not (old self).is_answered_by(meant)
  claim if is_talk {
    every at, was in old @record.book { @record.book[at] == was or @has_played(at, old self) }
  }

  spec round = (old @record).round()
  spec was_behind = round > 0 and (old @record).winner(round) == :player
  claim if is_talk and not was_behind { @record == old @record }

  // Strands fall when they're asked for, and only then.
  claim if meant is :spill(strands) {
    @has_spilled_as_asked(strands, old self)
  } else {
    @record.spills == old @record.spills
  }

  // Every line gets an answer, and the one that ends the evening gets the tally.
  claim terminates
  claim not result.is_empty()
  claim if meant is :leave { @is_over }
  claim if @is_over and not old @is_over { includes(result, closing.reveal_tally(@record)) }

  // It only ends for a player who leaves, or who is done with the last round.
  claim if @is_over and not old @is_over { meant is :leave or (meant is :spill(_) and round == 9) }

  @answer(@meaning_of(typed), typed)
  if not @is_over { @take_her_turn() }
  replace(edit @pending, [])
}

fn Game.answer(edit self, meant: Intent, typed: Str) {
  claim not @pending.is_empty()
  claim if meant is :leave { @is_over }
  claim if @is_over and not old @is_over { includes(@pending, closing.reveal_tally(@record)) }
  claim if @is_over and not old @is_over {
    meant is :leave or (meant is :spill(_) and (old @record).round() == 9)
  }

  claim @remembers_her_moves(old self)
  claim if meant.is_only_talk() and not (old self).is_answered_by(meant) {
    @record == old @record and @argument.held_to == old @argument.held_to
  }

  claim if meant is :rule(subject, effect, reason) and (old self).allows(subject, effect, reason) {
    @has_ruled((old @record.book).size, subject, effect, reason) and @argument.has_yielded
  }

  claim if meant is :spill(strands) {
    @has_spilled_as_asked(strands, old self)
  } else {
    @record.spills == old @record.spills and @argument.her_rulings == old @argument.her_rulings
  }

  claim if meant is :quote(reference, account) {
    @has_settled_quote(reference, account, old self)
  } else if (old self).is_answered_by(meant) {
    @has_answered(meant is :eat_own, old self)
  } else {
    every at in 0..(old @record.book).size { @is_unforced(at, old self) }
  }

  match meant {
    :help => @show_help()
    :leave => @leave()
    :spill(strands) => @reach_for_box(strands)
    :ask_score => @show_score()
    :ask_rulings => @show_book()
    :quote(reference, account) => @hear_quote(reference, account)
    :rule(subject, effect, reason) => @hear_ruling(subject, effect, reason)
    :malformed_ruling => @show_ruling_form()
    :honor_own => @honor_own()
    :eat_own => @eat_own()
    :stall => @repeat_choice()
    :object(subject) => @hear_objection(subject)
    :recount => @hear_recount()
    :decline_recount => @say(:recount_declined)
    :ask_about(subject) => @tell_about(subject)
    :ask_strands => @show_overview()
    :ask_list(side) => @list_strands(side)
    :look(side) => @show_floor(side)
    :ask_why => @justify()
    :ask_method => @say(:explaining)
    :flatter(praise) => @hear_compliment(praise, typed)
    :insult => @hear_insult()
    :apologize => @hear_apology()
    :silence => @say(:silence)
    :boast => @hear_boast()
    :ask_mood => @say(:asked_mood)
    :chat(topic) => @speak(@voice.pick(chatter.replies(topic)))
    :baffling(word) => @hear_nonsense(word)
  }
}

// The text's own line breaks don't matter.
fn Game.narrate(edit self, text: Str) { @pending.push(:narration(text.replace("\n", " "))) }

fn Game.show(edit self, take figures: Text) { @pending.push(:figures(figures)) }

fn Game.speak(edit self, take words: Text) { @pending.push(:cook(@mood, words)) }

fn Game.say(edit self, cue: Cue, detail: Str = "") { @speak(@voice.line(cue, @mood, detail)) }

fn Game.stir(edit self, stir: Stir) {
  next = mood.after(@mood, stir)
  if next != @mood { @narrate(mood.onset(next)) }
  @mood = next
}
