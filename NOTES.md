# Notes

## Open questions
None.

## Rules that must always hold
1. Every score comes from strands that were really dropped, counted where they lay.
2. A ruling, hers or mine, treats my strands and hers alike, and only touches the ones that it names.
3. She never misquotes the past, and never forgets a ruling, hers or mine.
4. If I hold her to a ruling of hers, she either honors it or eats her words, and eating them never
   makes any round's result better for her. Eaten words count only in the rounds where striking them
   would have helped whoever ate them, and are never applied again.
5. No argument changes the dishwasher's tally.
6. A round goes to whoever is closer to pi.
7. Whatever I type, I get an answer, and the evening ends with the tally.
8. Asking about a ruling, declining it or mentioning one of its words in passing never applies it,
   and never makes her eat it.
9. A misquoted ruling is never applied, and her own words stated back to her always bring that
   ruling up.
10. A demand never applies a ruling other than the one whose subject or round it names. If it names
    neither, it can only apply the one that came up last in this round.
11. Once she holds me to a ruling, no strand falls and no score changes until it's honored or eaten.
12. A finished round's result changes only when one of us eats their words, and never in the eater's
    favor.
13. I make two rulings an evening at most, and no subject is ever ruled on twice. Only I can eat my
    words, and only when she's holding me to them.
14. My reason always appears just as it was first read back.
15. My reason never changes which strands the ruling touches, or what it does to them.
16. Strands fall, or I leave, only on a line in one of README.md's forms for that. The end of input
    closes up too.
17. A line that declines a recount, within README.md's limit, leaves the round's recount unspent.

Rules 8 to 10 hold within the limits that README.md gives under "Holding her to a ruling". Rules 4, 8
and 9 outrank quoting a ruling by my reason, as it says under "Giving a reason".

## Other rules
- "Counts double" doubles the cracks that a strand crosses, and not its length.
- A loner is judged within its own handful. It touches none of those strands, though it may lie
  across one of the other's.
- A ruling governs the round that it was made in, and any later round in which somebody brings it
  up. It never applies to a later spill by itself.
- She openly counts her own near misses (tips within 5 mm of a crack) as hits when that helps her,
  and a recount takes them back. A strand gains one crack at most in this way.
- A line that mentions a recount, the ruler, squinting or a near miss gets a recount, even as a
  question, unless it declines one. She says that there's no recount if the line does nothing else.
- `no objection` isn't an objection.
- How fast she snaps back is both a delay and a counterattack. The delay, of up to two seconds, is
  only acted out at a terminal.
- A handful is 24 strands, a pinch 10 and a fistful 48, or any number from 1 to 60. She spills half
  as many, rounded up.
- A handful with no cracks has no estimate, and loses to any that has one. A tie goes to nobody.
- Spilling again ends a round's argument.
- She only makes a ruling that helps her, but it may not help enough. She revives her old ones too.
  That's her own move. It can follow any line that leaves her behind, even one about that ruling.
- Where rulings overlap on a strand, "doesn't count" beats "no cracks", which beats "double". Two
  doublings make four.
- A quote that helps her is applied just the same. One that's misquoted, or covers no strand on the
  floor, is corrected or mocked and isn't applied.
- If she can't make out what a demand says that a ruling does, she corrects it as a misquote.
- A ruling hasn't come up just because she gave it away, or a hint or a list named it.
- A line that declines a ruling is answered as a question about it is.
- A question about a ruling isn't taken for an objection, unless it says "object". Nor does its "are
  you sure" demand a recount. The same goes for a demand, and for a line that ends in her own words,
  but those can still hold her after an opening `I object` or `Objection`.
- After such an opening, a quote of a ruling that she never made is told so, and a demand that
  points to no ruling (`I object, you said it`) is just an objection.
- A result improves for either of us if a loss becomes a tie or a win, or a tie a win. When words are
  eaten, each finished round is judged once, as it's chalked then. Where the ruling stands, it stands
  for both handfuls, for the rest of the evening.
- The price that's announced for eating her words is the real one, and it's what she weighs when
  she's icy.
- `strands` is about the floor in this round, so it only says "ruling eaten". `rulings`, or asking
  about the subject, names the rounds where the words still stand.
- After honoring a ruling that hurts, she makes no more rulings in that round.
- Only a ruling that she made or revived in this round can be objected to. If she lifts it, it can
  still be quoted later. Objecting again after a refusal, or demanding a second recount, upsets her.
- Two compliments make her fond, and it takes one more each time. A reused word of praise, a third
  compliment in one round or an insult turns her icy. An apology or a fresh compliment thaws her.
  An insult also wipes out the compliments that were adding up.
- Unless she's icy, she usually gives away an old ruling that would hurt her, even one of mine. The
  first such chance of the evening shows even if she's icy, with a hint.
- A ruling that I make, or that she refuses, raises its subject, so "it" is then the ruling on that.
  So does one that she holds me to. A line that only shows me the form raises nothing.
- Quoting my own ruling applies it even if that hurts me, or if I say that she said it, and leaves
  her mood alone. Misquoting it restores her confidence, as misquoting hers does.
- She holds me to a ruling even if it only gets her a tie, or if she has no move of her own left.
- If she holds me to a ruling as I reach for the box, I have to spill again after I've answered.
- When she isn't holding me to anything, the answers are ordinary remarks: `honor it` is a demand,
  and `I take it back` is an objection.
- My reason is the second sentence of my ruling, wherever that's read back, quoted or listed. If the
  ruling isn't made, the reason is forgotten.
- If both of my rulings have the same reason, and each is eaten or applied, it quotes the older one.
- Punctuation that's stuck to `because`, as in `because, he is asleep`, isn't part of my reason, and
  nor are the spaces around the reason. A tab or any other blank is a space.
- The capital skips an opening quotation mark or the like, but not a number: `9 lives` stays so.
