# Notes

## Open questions
None.

## Rules that must always hold
1. Every score comes from strands that were really dropped, counted where they lay.
2. A round goes to whoever is closer to pi.
3. A ruling, hers or mine, treats my strands and hers alike, and only touches the ones that it names.
   My reason never changes which strands those are, or what it does to them.
4. She never misquotes the past, and never forgets a ruling, hers or mine. My reason always appears
   just as it was first read back.
5. Whoever is held to a ruling of their own either honors it or eats their words. Only I can eat mine,
   and only when she's holding me to them. Until I've done one or the other, no strand falls and no
   score changes.
6. A finished round's result changes only when one of us eats their words, and eating never makes any
   round's result better for the eater. Eaten words count only in the rounds where striking them would
   have helped the eater, and are never applied again.
7. A quote applies just the ruling that I mean, and her own words stated back to her always bring
   that ruling up. A demand can only apply the ruling whose subject or round it names, or if it names
   neither, the one that came up last in this round. Misquoting a ruling, asking about it, declining
   it or mentioning one of its words in passing never applies it, and never makes her eat it.
8. I make two rulings an evening at most, and no subject is ever ruled on twice.
9. Strands fall, or I leave, only on a line in one of README.md's forms for that. The end of input
   closes up too.
10. A line that declines a recount leaves the round's recount unspent.
11. No argument changes the dishwasher's tally.
12. Whatever I type, I get an answer, and the evening ends with the tally.

Rules 7 and 10 hold within the limits that README.md gives for holding her to a ruling, giving a reason
and declining a recount. Within those, rules 5 to 7 outrank quoting a ruling by my reason.

## Other rules
**The floor**
- A handful is 24 strands, a pinch 10 and a fistful 48. She spills half as many, rounded up.
- A handful with no cracks has no estimate, and loses to any that has one. A tie goes to nobody.
- A loner is judged within its own handful. It touches none of those strands, though it may lie
  across one of the other's.
- Where rulings overlap on a strand, "doesn't count" beats "no cracks", which beats "double". Two
  doublings make four.
- Before the first spill, the chalkboard is blank, and she answers `look`, `strands`, `list` and
  `recount` by telling me to spill.

**Her moves**
- She only makes a ruling that helps her, but it may not help enough. A move of hers can follow any
  line that leaves her behind, even one about the ruling that she then revives.
- She makes no move as I leave, not even one that she was saving until I reached for the box.
- She makes no more rulings in a round once she has honored one that hurts.
- She holds me to a ruling even if it only gets her a tie, or if she has no move of her own left. If
  she does so as I reach for the box, I have to spill again after I've answered.
- How fast she snaps back is both a delay and a counterattack. The delay, of up to two seconds, is
  only acted out at a terminal.
- Unless she's icy, she usually gives away an old ruling that would hurt her, even one of mine. The
  first such chance of the evening shows even if she's icy, with a hint.

**Quotes**
- "It" is also the ruling on a subject that I've just ruled on, that she has refused me a ruling on,
  or that she has held me to. A ruling hasn't come up just because she gave it away, or a hint or a
  list named it, and a line that only shows me the form raises nothing.
- A line that declines a ruling is answered as a question about it is.
- If she can't make out what a demand says that a ruling does, she corrects it as a misquote. Any
  misquote, of her ruling or of mine, restores her confidence.
- A quote is applied even if that hurts me. One of my own ruling leaves her mood alone, and works even
  if I say that she said it.

**Eaten words**
- When words are eaten, each finished round is judged once, as it's chalked then. Where the ruling
  stands, it stands for both handfuls, for the rest of the evening.
- The price that's announced for eating her words is what she weighs when she's icy.
- `rulings`, or asking about the subject, names the rounds where eaten words still stand.

**Objections and recounts**
- Only a ruling that she made or revived in this round can be objected to. If she lifts it, it can
  still be quoted later. Objecting again after a refusal, or demanding a second recount, upsets her.
- `no objection` isn't an objection.
- A question about a ruling isn't taken for an objection, unless it says "object". Nor does its "are
  you sure" demand a recount. The same goes for a demand, and for a line that ends in her own words.
- After an opening `I object` or `Objection`, a quote of a ruling that she never made is told so, and
  a demand that points to no ruling (`I object, you said it`) is just an objection.
- She openly counts her own near misses (tips within 5 mm of a crack) as hits when that helps her. A
  strand gains one crack at most in this way.
- A line that mentions a recount, the ruler, squinting or a near miss gets a recount, even as a
  question, unless it declines one. She says that there's no recount if the line does nothing else.
- A recount is always of the round on the floor, even if the line names another.

**Small talk**
- Two compliments make her fond, and it takes one more each time. A reused word of praise, a third
  compliment in one round or an insult turns her icy. An apology or a fresh compliment thaws her.
  An insult also wipes out the compliments that were adding up.
- Her reply to every third baffling remark ends by pointing to `help`.

**My reasons**
- My reason is the second sentence of my ruling, wherever that's read back, quoted or listed. If the
  ruling isn't made, the reason is forgotten.
- If both of my rulings have the same reason, and each is eaten or applied, it quotes the older one.
- Punctuation that's stuck to `because`, as in `because, he is asleep`, isn't part of my reason, and
  nor are the spaces around the reason. A tab or any other blank is a space.
- The capital skips an opening quotation mark or the like, but not a number: `9 lives` stays so.
