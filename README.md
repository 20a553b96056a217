# That Noodle Doesn't Count

Argue with a fiercely competitive cook over whose spilled spaghetti comes closer to pi, and quote
her old excuses back at her when they hurt.

    stet build
    tmp/main              # a new evening
    tmp/main --seed 12    # the same evening every time

There are nine rounds, and each goes to whoever lands closer to pi. When Ottavia is behind, she
invents a ruling. Bring it up in a later round, when it would wreck her, and she has to honor it
there or eat her words and give back whatever they won her. At closing time, the dishwasher reads
out what really happened.

With seed 12, type `spill` three times, and then `remember the cat?`:

    You clear your throat. In round 2 she said: "Anything touching the cat counts
    double. He is staff."
    She sees it. If she honors the ruling, this round is yours: her 2.3173 to your
    3.0976. If she eats her words, round 2 must be rescored against her.

Talk in short phrases, such as `how many are bent?`, `look`, `I object`, `recount`, `what a lovely
wrist`, `sorry` or `good night`. `help` lists more. Her mood matters:

| Mood | An objection | A ruling that hurts | When she's behind |
|-|-|-|-|
| smug | wins only if it costs her nothing | is honored, out of pride | one ruling, at her leisure |
| rattled | wins once | could go either way | up to two rulings, instantly |
| icy | never wins, and nor does a recount | is eaten, unless honoring is cheaper | one ruling, as you reach for the box |
| fond | wins once, and she lets the round go | is honored | one half-hearted ruling |

## Holding her to a ruling
You can't take it back, so you hold her to a ruling only by **demanding it** (`remember the cat?`,
`you said the cat counts double`, `apply the cat rule`, `honor it`, `what you said in round 2`), or
by **stating her decree or her reason** back to her (`the cat counts double`, `That is soup now`).
One word of her reason counts only within a demand (`remember the soup?`).

- **A question only asks,** with or without its question mark, unless it has the word "remember".
  `what about the cat ruling` shows the ruling, and how to hold her to it. If the question names no
  subject, it shows her rulings.
- **A line that declines a ruling applies nothing:** `don't apply the cat ruling`, `forget the cat
  ruling`, `I don't remember the cat ruling`. The "don't" of `bent ones don't count` declines nothing.
- **If you say what the ruling does, it has to be right.** Doubling, not counting and getting no
  cracks are three different things, and triple or half is none of them. Otherwise she corrects you
  with her true words.

Nobody can always tell what a phrase means. She goes by lists of English words, so there are limits:
- A demand in unusual words may only get you shown the ruling, corrected or steered back to pasta.
  `remember the cat ruling`, with the subject that you want, is always understood.
- A question mark or a word like "if" or "maybe" anywhere in the line stops it from holding her, as
  does a "not" once the ruling has come up, even if you meant it about something else. "Remember"
  only outweighs the question.
- She takes sarcasm at face value, and can miss a refusal or a wrong effect that's in unusual words.
  Her whole reason holds her even in the middle of a remark about something else.
- The one word of her reason is its most striking one, such as "soup" or "staff".
- Her words with a protest after them (`bent ones don't count, that's nonsense`) are an objection.
- A line holds her to one ruling at most, the first that it demands.

## What's proved
- An estimate is Buffon's formula, correctly rounded to four places, and of two counts the one whose
  estimate is closer to 3.1416 wins.
- Nothing that's said moves a strand that has fallen.
- No ruling on record is ever lost, reworded or redated, and she never rules on a subject twice.
- Once she's held to a ruling, it either governs this round or is eaten. An eaten ruling stays
  eaten, and is in force in no round.
- Once a quote has been read as giving the wrong effect, it gets that ruling neither honored nor
  eaten. Reading it is only tested.
- Rulings leave alone a strand that they don't name, and a strand that's ruled out is worth nothing.

## What's only tested
- That strands fall fairly, and that their lengths, their cracks and what they touch are measured
  rightly.
- That each chalked count adds those up under the round's rulings, for both cooks alike. Random
  evenings are compared with a plain recount.
- That every quotation on the screen was really said in the round that it names.
- That the dishwasher's tally is the same whatever was said.
- Which lines hold her to a ruling. Each of her 26 rulings is tried against lists of demands,
  questions, refusals, passing remarks and misquotes.
- How other phrases are understood, her moods and choices, and that any line gets an answer.
