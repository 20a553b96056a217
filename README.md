# That Noodle Doesn't Count

This is a game for the terminal, in which you argue with a cook about spilled spaghetti. Spaghetti
that's dropped across floorboards gives an estimate of pi, from the length spilled and the number of
cracks crossed, and Ottavia believes that she's better at it than you. When she's behind, she invents
a ruling, such as that bent ones don't count. The fun is in remembering her rulings, and quoting one
back at her when it hurts.

## Building and running it
You need the Stet toolchain. Run `stet build` in this folder, and then `tmp/main` to start a new
evening. With `tmp/main --seed 12`, the same lines get the same evening every time.

This example builds the game, spills three handfuls and then reminds her of a ruling:

    stet build
    printf 'spill\nspill\nspill\nremember the cat?\n' | tmp/main --seed 12

She saves round 2 with a ruling about the cat, and is ahead in round 3 until the last line, which gets
this reply:

    You clear your throat. In round 2 she said: "Anything touching the cat counts
    double. He is staff."
    She sees it. If she honors the ruling, this round is yours: her 2.3173 to your
    3.0976. If she eats her words, round 2 must be rescored against her.

She honors it and loses the round. The input then ends, so the kitchen closes.

## How to play
Type `spill` to tip out a handful, and she tips out hers. Argue for as long as you like, and then
spill again to settle the round and start the next. There are nine rounds, and each goes to whoever
lands closer to pi. You can leave early by typing `good night`. At closing time, the dishwasher reads
out what really happened.

A ruling applies to both handfuls in the round where it's made, and in a later round only if somebody
brings it up. If you bring up one of hers when it would wreck her, she has to honor it there, or eat
her words and give back whatever they won her. She never gains by that, since eaten words still stand
in any round that would go better for her without them. You can make two rulings of your own, as in
`I rule that the cat doesn't count`, and she'll hold you to them in the same way.

Talk in short phrases, such as `how many are bent?`, `look`, `I object`, `recount`, `what a lovely
wrist` or `sorry`. Typing `help` lists more, and [the fine print](#the-fine-print) has every form and
limit. What you say changes her mood, and her mood decides what she'll concede:

| Mood | An objection | A ruling that hurts | When she's behind |
|-|-|-|-|
| smug | wins only if it costs her nothing | is honored, out of pride | one ruling, at her leisure |
| rattled | wins once | could go either way | up to two rulings, instantly |
| icy | never wins, and nor does a recount | is eaten, unless honoring is cheaper | one ruling, as you reach for the box |
| fond | wins once, and she lets the round go | is honored | one half-hearted ruling |

## What's proved
The compiler proves that each count adds up its handful under the round's rulings, that no ruling on
record is ever reworded, that eating your words never wins you a finished round, and that no argument
changes the tally. How she understands what you type is only tested. So is printing what the game
works out, and that it never crashes. `stet prove` checks the proofs, and `stet test --scripts` runs
the tests.

Each item below says where its proof stops.

**The scores**
- A straight stretch of spaghetti is measured to the nearest millimeter, and crosses just the cracks
  that lie between its ends. Adding the halves of a bent strand, spotting a near miss and telling
  which subjects cover a strand are only tested.
- Your count adds up your own strands, each once, and hers adds up hers, under the same rulings. Only
  her near misses can be counted as hits.
- A ruling leaves alone a strand that it doesn't name. "Don't count" takes away a strand's length and
  cracks, "no cracks" takes away just its cracks, and each "double" doubles just its cracks.
- A ruling's subject and effect alone decide what it does to a count, so your reason changes no score.
  That its words describe that subject and effect is only tested.
- A round is scored under just the rulings that are applied to it, each once. None applies to a new
  spill by itself.
- An estimate is Buffon's formula, correctly rounded to four places. A round's winner is the one
  whose chalked estimate is closer to 3.1416, and the rounds won are counted from that. Who wins the
  night is only tested.
- Unless she's icy, a round's first recount takes back her near misses. That demanding one gets it
  done, and knowing that it's the first, are only tested.

**The past**
- Nothing that's said moves a strand that has fallen.
- No ruling on record, reason included, is ever lost, reworded, redated or given another author. That
  the words on record are the ones spoken and quoted is only tested.
- No subject is ruled on twice.
- A finished round keeps its rulings and its near misses, unless one of those rulings is eaten. Its
  result only gets better for one of you when a ruling of the other's is eaten.
- An eaten ruling stands in just the finished rounds that would have gone better for its author
  without it, when it was eaten. It stays eaten, and never gains or loses a round after that.

**What a line does.** These hold for what she takes your line to mean. Understanding it is only
tested, and the fine print gives the lines that she's known to misread.
- A valid quote gets its ruling applied in this round, unless it's hers and she eats it. If she does,
  no round's result gets better for her. A quote is valid if it points to just one ruling and doesn't
  get its effect wrong, and that ruling covers a strand on the floor and isn't eaten or applied already.
- Your ruling is made just when none of her five reasons to refuse it fits, whatever reason you give.
  It then goes on record with that reason, applies to this round, and improves your result there. If
  she refuses, the record is unchanged. You never have more than two. That she's right when she
  refuses one as no help is only tested.
- Once she holds you to a ruling, no strand falls and no score changes until you answer or leave.
  Your answer honors or eats it, as you said. Leaving, or the end of input, honors it.
- No other line gets a ruling eaten, or an old one applied. After any line she may make a move of her
  own, such as reviving a ruling of hers, but that never applies one of yours.
- When she moves, she holds you to your oldest ruling that she reckons would improve her result, if
  there's one that's neither eaten nor applied. Her timing and her reckoning are only tested.
- Apart from her own move, a misquote leaves its ruling just as it was, and a question or a passing
  remark changes no ruling. If she isn't behind, a question or a remark changes no score at all.
- A quote only touches the ruling whose subject or round it names. If it names neither, it can only
  touch the one that came up last, and if she finds its round unclear, it touches none. Keeping track
  of which came up last, and noticing that a line speaks of a round, are only tested.
- Strands fall only when you ask, and you get as many as you asked for, from 1 to 60. Only closing
  time, one more move of hers or an answer that you owe holds up such a spill. There's no tenth round.
- No line hangs the game, and each gets at least one line in reply. Leaving or the end of input
  ends the evening, and the reply that ends it has the dishwasher's tally. Nothing else ends it but
  asking to spill after the ninth round.

**The dishwasher's tally**
- It counts every strand as it lies, by round and for the whole night.
- No argument changes it: two evenings with the same seed and sizes of handful have the same tally.
- He reads out a row for each round, and one for the night. That a row shows the right figures and
  winners is only tested, as are his remarks.

## What's only tested
Besides what's named above, the tests check these things, which aren't proved:
- Strands fall fairly.
- The counts, winners and previews on the screen match a plain recount, and every quotation was
  really said in the round that it names. These are tried on random evenings.
- The price of eating anyone's words names just the rounds that it would turn, and the rounds where
  they still stand are named.
- Only the listed forms spill or leave. Every form is tried, and so are thousands of lines that come
  near one.
- She tells which words name a subject, which lines decline a recount, and whom a word of praise is
  meant for.
- The right lines hold her to a ruling. Each of her 26 rulings is tried against lists of demands,
  questions, refusals and passing remarks, both alone and among nine others, and alone against
  misquotes and after `I object`.
- The right lines make, quote or answer for a ruling of yours. All 30 are tried in each wording of
  their subject and effect, and against lists of demands, questions, refusals and misquotes.
- Your reason is cut from its line, held to its limits and tidied, and she knows a line that repeats
  it. Random evenings are played with reasons and without, and differ only in the second sentences.
- She gives the first reason that fits for refusing your ruling, and makes no more moves in a round
  once she has allowed one. You can't object when she has held you to it.
- She understands other phrases, and her moods and choices, objections included, are as described.
- Replies are safe to print.

## What's checked at run time
Indexes and arithmetic, and that an eaten ruling is never honored or eaten again, are checked
wherever the compiler hasn't proved them safe. A failed check would end the program.

## The fine print
These are the forms of line that she understands, and the limits of her understanding. The rules in
NOTES.md rest on them.

### Spilling and leaving
Neither can be taken back, so the whole line has to be in one of these forms. An order in other words
is only talk. Capitals, punctuation and symbols don't matter, except as it says here.

**To spill,** which starts the next round, or ends the evening after the ninth:

| Form | Such as |
|-|-|
| `spill` or `tip out`, alone or followed by `again` or a size | `spill`, `spill 30`, `spill twelve` |
| the same after `I`, `I'll`, `let's`, `I want to` or `I'd like to` | `I'll spill a pinch` |
| the same after `can I`, `can we`, `shall I` or `shall we` | `shall we spill again?` |
| `a pinch`, `a handful`, `another handful` or `a fistful` | |
| `next`, `next round`, `my turn`, `it's my turn`, `done` or `I'm done` | |

- Any of them may open with `ok`, `okay` or `please`, and end with `please`, `chef` or `Ottavia`. Only
  the third may have a question mark.
- A size is one of the fourth row's, `a dozen`, or a whole number in digits or words, which may have
  `strand` or `strands` after it. A dash before the number is a minus, so `spill -5` is refused as
  `spill 0` is.

**To leave,** with no question mark:
- `good night`, `goodnight`, `goodbye` or `bye`.
- `I`, `I'll`, `let's` or `I want to`, and then `give up`, `stop`, `quit`, `leave` or `go home`. This
  form and the one above may open with `ok` or `okay`, and end with `chef` or `Ottavia`.
- `quit`, `q` or `exit` alone, since `quit, chef` and `please leave` may be aimed at her.

The end of input closes up too.

### Holding her to a ruling
You can't take it back, so you hold her to a ruling only by **demanding it** (`remember the cat?`,
`you said the cat counts double`, `apply the cat rule`, `honor it`, `what you said in round 2`), or
by **stating her decree or her reason** back to her (`the cat counts double`, `That is soup now`).
One word of her reason counts only within a demand (`remember the soup?`).

- **"It" is the ruling that came up last** in this round, whether you raised its subject or she made
  it. If none has, or she has since listed them all, a demand that names no subject, no round and
  none of her words (`honor it`, `remember me?`) applies nothing, even if just one ruling is left.
  She shows her rulings, and how to hold her to one.
- **A demand that speaks of an earlier round never means "it".** She follows `round 2`, `round two`,
  `round 2's`, `the first round`, `last round`, `a round ago` and `the round before`. If she can't make
  out the round (`the second round`, `four spills ago`, `the ruling before that`), or the line names
  two, she applies nothing and shows her rulings. `apply it in this round` still means "it".
- **A question only asks,** with or without its question mark, unless it has the word "remember".
  `what about the cat ruling` shows the ruling, and how to hold her to it. If the question names no
  subject, it shows her rulings.
- **A line that declines a ruling applies nothing:** `don't apply the cat ruling`, `forget the cat
  ruling`, `I don't remember the cat ruling`. The "don't" of `bent ones don't count` declines nothing.
- **You can open with `I object` or `Objection`.** If the rest by itself demands or states a ruling,
  it's answered just as that rest would be, misquotes included. It's still an objection if she has
  made or revived that ruling in this round, or if the quote is what you object *to*, as in
  `I object to applying the cat ruling`.
- **If you say what the ruling does, it has to be right.** Doubling, not counting and getting no
  cracks are three different things, and triple or half is none of them. Otherwise she corrects you
  with her true words.

Nobody can always tell what a phrase means. She goes by lists of English words, so there are limits:
- A demand in unusual words may only get you shown the ruling, corrected or steered back to pasta.
  `remember the cat ruling`, with the subject that you want, is always understood.
- A question mark or a word like "if" or "maybe" anywhere in the line stops it from holding her, as
  does a "not" once the ruling has come up, even if you meant it about something else. "Remember"
  only outweighs the question.
- She takes sarcasm at face value, and can miss a refusal or a wrong effect that's in unusual words.
- "Remember" outweighs even a question that's plainly about a ruling, so `do you remember what the
  cat ruling was?` applies it. So does `I have a cat, remember?`, and just `oh yes, I remember` once
  that ruling has come up.
- Once a ruling has come up, a remark in the words of a demand applies it, as `what an honor` and
  `you said that already` do.
- Her whole reason holds her even inside a remark about something else, so `my uncle thinks he is
  staff at the hospital` applies the cat ruling.
- A demand may hold her despite words that she doesn't know, so `you said strands away from the cat
  count double` and `remember the cat ruling? Actually, drop that` both apply it.
- She takes any "round" but `this round` for an earlier one, even in `honor it and I win the round`.
  She can miss a time that's given without that word, as in `that time you lost, remember what you said`.
- If a line names both a subject and a round, the subject wins, even from another clause.
- A round in a demand only says which ruling you mean, and it's always applied to the round on the
  floor. `apply the cat ruling to round 1` applies it now, `apply it in round 5` applies round 5's
  ruling, and `what you said before round 2` gets the one made in round 2.
- `remember what I said` means "it", even if that ruling is hers.
- The one word of her reason is its most striking one, such as "soup" or "staff".
- Her words with a protest after them (`bent ones don't count, that's nonsense`) are an objection.
- A line holds her to one ruling at most, the first that it demands. A line that holds her, or asks
  about a ruling, doesn't get a recount as well.
- She hears "double-check" even across punctuation, so `the cat counts double, check it` gets a
  recount, and not the ruling. Opening with `you said` gets the ruling.

### Declining a recount
A round has one recount. A line that declines it gets none, and leaves it to be had later. She looks
for a refusal, such as "no", "not", "don't", "never", "without", "forget", "skip" or "never mind":
- **Before a word for a recount, in the same clause:** `no need for a recount`, `skip the ruler`.
  Punctuation ends a clause, and so do "and", "but", "so" and "because".
- **Or at the end of that clause or a later one,** apart from a few words such as "thanks", "now" and
  "necessary": `recount? no thanks`, `a recount isn't necessary`.

The words for a recount are "recount", "ruler", "measure", "count again", "check again", "check the
count", "double-check" and "verify". That's all that she goes by, so there are limits:
- A refusal that's put some other way gets a recount: `a recount would be a waste of time`, `forget
  the near misses`. `no recount` is always understood.
- A refusal in one of those places counts even if it's about something else, so `I don't trust you I
  want a recount` needs a comma. Set phrases such as "no way", "not fair" and "shouldn't we" don't count.

### Compliments and objections
- **Praise of yourself is a boast,** and doesn't flatter her. She knows it by a word of praise just
  after `I am`, `mine is`, `my throw was` or the like, so `nobody is as good as me` still flatters her.
  Any more praise in the line is yours too, until a "you" or a "your".
- **Any word of abuse is meant for her,** so even `I'm terrible at this` turns her icy.
- **A "not" shortly before a word of praise makes it an insult,** even in `not only beautiful but
  brilliant`.
- **She knows praise by its first word,** so `well played` after `well done` is a reused compliment.
- **An objection goes to the last ruling that she put on this floor,** unless it names another's
  subject. `I object to the first ruling` and `I object to the soup ruling` name none, and even `I
  withdraw my objection` is an objection.

### Making your own rulings
With seed 12, type `spill`, `I rule that the cat doesn't count` and `spill`:

    Ottavia (rattled): Aha! In round 1 you said: "Anything touching the cat
        doesn't count." Emil heard. The cat heard!
    If you honor the ruling, this round is hers: her 3.3523 to your 2.8723. If you
    eat your words, round 1 must be rescored against you.

The whole line has to be `I rule` or `new rule`, with one subject and one effect in either order,
and then `because` and a reason if you like. Any other line that opens so, a question included, only
shows you the form. None of them holds her to a ruling, even in her own words.

| Subject | Also |
|-|-|
| bent | bendy, bending, bends, crooked, curved, curly, kinked, kinky, kinks |
| broken | broke, short, shorter, snapped, fragmented, fragments, stubby, stubs |
| loners | lone, lonely, alone, solitary, isolated, strays |
| idlers | idle, lazy, cross nothing |
| show-offs | greedy, triples, (cross) three cracks |
| cat | kitty, kitten, feline |
| puddle | wet, water |
| flour | floury, floured |
| drain | |
| (her, your, my) clogs | shoes, foot, feet |

Only a whole word names a subject, here or in any other line. A noun may be singular, plural or
possessive.

| Effect | Also |
|-|-|
| don't count | doesn't / do not / won't / never count, aren't counted, count for nothing, worth nothing, are left out / thrown out / ruled out / excluded / ignored |
| count double | doubled, twice, two times, times two, 2x, x2 |
| get no cracks | no / zero / without cracks, don't get (any) cracks, cracks don't count |

The only other words allowed before `because` are that, the, all, any, every, anything, everything,
ones, strands, noodles, spaghetti, is, are, count, worth, get, have and for, most of them in more
than one form. The last five subjects also take touching, lying, landing, in, on, at and over. The
opening has to come first: `ok, new rule: the cat counts double` is ordinary talk, and may be taken
for a quote.

- **She refuses** if nothing is spilled, you've had your two (eaten or not), either of you has ever
  ruled on that subject, she's icy, or it wouldn't improve your result in this round. She gives the
  first reason that fits, and it uses up nothing. A tie ranks between winning and losing.
- **Otherwise it applies to both handfuls in this round,** and she makes no more moves in it.
- **In a later round, quote it** by its subject or as "it", by the rules for hers. She can't eat it,
  but may answer with a move of her own. A round only picks out her rulings, so once you've made one,
  `remember what I said in round 1` just lists them all.
- **She holds you to it** in place of making or reviving a ruling, if it would improve her result.
  She takes your oldest that would. That's one of her rulings for the round, and you can't object.
- **`I honor it`, `honor it` or `it stands`** applies it, and she turns fond. "Honour" works too.
- **`I eat my words` or `I take it back`** withdraws it for good, and she turns smug. It still stands
  in any finished round that would go better for you without it. You can't eat at any other time.
  Unless she's waiting, `I take it back` is an objection.
- **An answer has to be the whole line,** with no question mark. Until you give one, `score`,
  `rulings`, `strands`, `list`, `look` and `help` work if you ask for them by those names. Leaving
  honors the ruling, and anything else repeats the choice.

### Giving a reason
`I rule that the cat doesn't count because he is asleep` goes on record, and comes back at you, as:

    "Anything touching the cat doesn't count. He is asleep."

Your reason gains a capital, and a full stop unless it ends in one or in `!`. Runs of spaces become
one. It has no say in whether she allows the ruling, or in what the ruling does.

You're shown the form, and use up nothing, unless the reason keeps to these limits:
- **It has at least two words, and at most 60 characters as typed.** Words have spaces between them,
  and each has a letter or a digit.
- **It has no question mark,** and no control character or mark that changes the direction of text.
- **It isn't a command by itself:** an order to leave or spill (`good night`, `it's my turn`), an
  answer (`it stands`), a valid ruling, a bare objection or recount (`I object`), or one of the
  reports that work while she waits (`look at mine`). `because he says good night` is fine.

**A line that's just your whole reason quotes the ruling,** and so does one that's just both of its
sentences. Capitals and punctuation don't matter, but with a question mark it only asks.
- Part of your reason isn't enough, and unlike hers it means nothing inside a longer line, even after
  `remember` or `I object`.
- The line does nothing else, even if its words would flatter her, insult her or get a recount.
- If you gave both rulings the same reason, it quotes the older one that's neither eaten nor applied.
- The line is read as if it weren't your reason if it quotes another ruling that's been made, by its
  subject or its words (`he is staff`, once she has said so). The same goes if it misquotes this one,
  or plainly asks about it or declines it (`forget the cat ruling`).
- Your reason outranks a quote of her ruling that goes by "it" or by round. If it's `you said so`,
  that line applies your ruling, even just after you've asked about one of hers.
- She accepts such a reason without warning, though typing it may never quote your ruling. After `I
  rule that the cat doesn't count because cats have no cracks`, that reason alone is a misquote.
