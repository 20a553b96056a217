# That Noodle Doesn't Count

Argue with a fiercely competitive cook over whose spilled spaghetti comes closer to pi, and quote
her old excuses back at her when they hurt.

    stet build
    tmp/main              # a new evening
    tmp/main --seed 12    # the same evening every time

There are nine rounds, and each goes to whoever lands closer to pi. When Ottavia is behind, she
invents a ruling. Bring it up in a later round, when it would wreck her, and she has to honor it
there or eat her words and give back whatever they won her. At closing time, the dishwasher reads
out what really happened.

With seed 12, type `spill` three times, and then `remember the cat?`:

    You clear your throat. In round 2 she said: "Anything touching the cat counts
    double. He is staff."
    She sees it. If she honors the ruling, this round is yours: her 2.3173 to your
    3.0976. If she eats her words, round 2 must be rescored against her.

Talk in short phrases, such as `how many are bent?`, `look`, `I object`, `recount`, `what a lovely
wrist`, `sorry` or `good night`. `help` lists more. Her mood matters:

| Mood | An objection | A ruling that hurts | When she's behind |
|-|-|-|-|
| smug | wins only if it costs her nothing | is honored, out of pride | one ruling, at her leisure |
| rattled | wins once | could go either way | up to two rulings, instantly |
| icy | never wins, and nor does a recount | is eaten, unless honoring is cheaper | one ruling, as you reach for the box |
| fond | wins once, and she lets the round go | is honored | one half-hearted ruling |

## What's proved
- An estimate is Buffon's formula, correctly rounded to four places, and of two counts the one whose
  estimate is closer to 3.1416 wins.
- Nothing that's said moves a strand that has fallen.
- No ruling on record is ever lost, reworded or redated, and she never rules on a subject twice.
- Once she's held to a ruling, it either governs this round or is eaten. An eaten ruling stays
  eaten, and is in force in no round.
- Rulings leave alone a strand that they don't name, and a strand that's ruled out is worth nothing.

## What's only tested
- That strands fall fairly, and that their lengths, their cracks and what they touch are measured
  rightly.
- That each chalked count adds those up under the round's rulings, for both cooks alike. Random
  evenings are compared with a plain recount.
- That every quotation on the screen was really said in the round that it names.
- That the dishwasher's tally is the same whatever was said.
- How phrases are understood, her moods and choices, and that any line gets an answer.
