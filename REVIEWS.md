# Reviews
Still open are bug 4 of the first review, and bugs 3, 4 and 5 of the second. The other bugs are fixed.
The owner has settled every question: `go home, chef` and `spill -5` no longer leave or spill, and the
rest are limits in README.md.

## 2027-01-07, at 8aa810d
Tried on the built program: about 200 lines by hand (remarks that resemble commands, odd rulings, and
reasons in other scripts, at the length limit or sounding like quotes), lines of up to 5 MB, extreme
seeds, a terminal with Ctrl-D, and its own output as input. In 600 random evenings, every estimate
fitted its counts, every quotation had been said in its round, and the tally matched that of an
evening without arguments. A million strands gave 3.1421. There was no crash and no wrong sum. All
four bugs are lines that are misread, and that do something which can't be taken back.

### Bugs, worst first
1. **A compliment or a remark spills, and ends the round.** Seed 12: `spill` three times, then
   `well done this time`.
   - Right: she's flattered, as by `well done`, or at least nothing falls. SPEC.md invites flattery,
     and README.md says that "the whole line has to be the order" and a remark about spilling doesn't
     start a round.
   - Seen: "Round 3 goes to Ottavia", and round 4 is spilled. `remember the cat?` would have won round
     3, and now comes too late.
   - These spill too: `a fine throw, chef`, `a fine handful`, `I like my handful`, `it's a big handful`
     (48 strands), `I'd like a tip`, and `throw them out` after `how many are bent?`.
   - After nine spills, `a fine throw, chef` ends the evening.
2. **A line that isn't an order to leave ends the evening.** Seed 12: `spill`, `a close-up, please`.
   - Right: the picture, or a steer back to pasta. README.md says that the whole line has to be the
     order, and "if she isn't sure, nothing happens".
   - Seen: closing time, the tally and exit, with eight rounds unplayed. After three spills,
     `I want a close-up` does the same. So does `I want the chef to stop`, though README.md spares a
     bare `stop` because it "may be aimed at her".
3. **A word that only begins like a subject is taken for that subject.** Seed 3: `spill`,
   `I rule that stubborn ones don't count`.
   - Right: the form, with nothing used up. README.md lists the only words allowed, and says that any
     other line that opens so only shows the form.
   - Seen: `You rule: "Broken ones don't count." You have one ruling left.`
   - Seed 5: `spill`, `I rule that flourless ones don't count` goes on record as the opposite,
     "Anything in the flour doesn't count."
   - Quotes have it too, against rule 10 of NOTES.md. Seed 25: three spills, then `remember how
     stubborn you are` applies round 1's broken ruling. Seed 47: two spills, then `remember that
     flourish?` applies round 1's flour ruling. Neither line points to a ruling.
4. **A remark that demands nothing applies a ruling.** Seed 12: `spill` three times, `what about the
   cat ruling`, then `what an honor`.
   - Right: nothing is applied. README.md says that only a demand or her own words hold her, and none
     of the limits that it lists covers this.
   - Seen: "You clear your throat", she honors the cat ruling, and round 3 is rescored.
     `it is an honor` and `you said that already` do the same.

### For the owner to decide
These are within the limits that README.md or NOTES.md gives, or close to them, but can hurt a player.
- **Should "remember" always hold her?** With seed 12 and three spills, `do you remember what the cat
  ruling was?`, `I have a cat, remember?` and `remember the cat ruling? Actually, drop that` all apply
  it for good. So does just `oh yes, I remember` after `what about the cat ruling`.
- **Should a line that says something else hold her?** At the same point, so do `my uncle thinks he is
  staff at the hospital`, the misquote `you said strands away from the cat count double`, the attempt
  at a ruling `ok, new rule: the cat counts double`, and `remember what you said before round 2`,
  which gets the ruling made *in* round 2.
- **Should a reason be accepted if it can't quote its ruling?** The ticket says that a line that's just
  the reason quotes it. After `I rule that the cat doesn't count because the cat is twice the noodle
  you are`, typing that reason gets "You never said that", followed by those very words. `cats have no
  cracks` does too, and `I forgot about the cat` only shows the ruling. There's no warning when it's made.
- **Should `go home, chef` and `please leave` end the evening?** They do, and may be aimed at her.
- **Should `spill -5` spill?** It spills 5, while `spill 0` and `spill 61` are refused.
- **Should `I'm terrible at this` turn her icy?** It does, so she then refuses rulings and recounts.

## 2027-01-07, at 5613808
A second look, at what the review above left out. Its four bugs are still open, and aren't repeated.
Tried on the built program: pointing to a ruling by its round, each of her 26 rulings quoted back in
35 framings, objections when she has made two rulings in a round, declined recounts, reasons that are
also demands, CRLF input and bad options. In 1,000 random evenings with handfuls of 1 to 60 and 281
eaten rulings, about 50,000 chalked counts matched a separate recount from `list` and `rulings`. Those
evenings had no reasons, and printed just what 6bf4bfe prints, as the ticket requires. There was no
crash and no wrong sum. All six bugs are misread lines.

### Bugs, worst first
1. **A demand that names one round applies another round's ruling.** Seed 12: `spill` six times,
   `what about the broken ruling`, then `remember round 2's ruling`.
   - Right: round 2's cat ruling, which wins round 6 by 3.0376 to her 2.7657, as it does after
     `remember the round 2 ruling`. Failing that, nothing is applied. README.md has a demand by round,
     and keeps "it" for one that names no round.
   - Seen: round 4's broken ruling is applied for good, and the player goes from 3.4427 to 4.3033.
     `remember the cat?` then no longer wins the round.
   - `apply round 2's ruling`, `in the second round, remember what you said`, `remember what you said,
     four rounds ago` and `remember the ruling before that` apply the broken ruling too.
2. **A line that declines a recount gets one.** Seed 12: `spill` twice, then `no need for a recount`.
   - Right: no recount. NOTES.md says that a line that declines one doesn't get it.
   - Seen: the round's one recount is spent, and her miss shrinks from 0.1700 to 0.0049. A real
     `recount` after it is refused, and turns her icy.
   - These get one too: `I don't really want a recount`, `I'm not asking for a recount`, `forget the
     recount`, `never mind the recount`, `skip the recount` and `recount? no thanks`.
3. **Her exact decree gets a recount if the next sentence begins with "check".** Seed 12: `spill`
   three times, then `Anything touching the cat counts double. Check your notes.`
   - Right: she's held to the cat ruling, which wins the round, as she is with `Read your notes.`
     Rule 9 of NOTES.md says that her own words always bring the ruling up.
   - Seen: the round's recount is spent, and the ruling isn't mentioned. `the cat counts double, check
     it` does the same. All nine of her doubling decrees do, when followed by `Check the rulings.`
4. **A reason outranks a quote of another ruling, if that quote goes by round or by "it".** Seed 12:
   `spill`, `I rule that the cat doesn't count because you said so`, `spill`, `I honor it`, `spill`
   three times, `what about the flour ruling`, then `you said so`.
   - Right: she's held to the flour ruling, as she is when the reason was `he is asleep`. README.md
     says that a line is read as if it weren't the reason "if it quotes another ruling that's been made".
   - Seen: the player's cat ruling is applied for good. The same happens with `you said so in round 4`
     as both the reason and the last line.
5. **Strong praise is taken for an insult.** Seed 12: `spill`, then `you're not just beautiful, you're
   a genius` or `not only beautiful but brilliant`.
   - Right: she's flattered. SPEC.md invites flattery, and neither line has a word of abuse.
   - Seen: she answers as to an insult, and turns icy.
6. **A line with two sizes spills, if either is a word like "pinch".** Seed 12: `spill` three times,
   then `a fistful, a pinch` or `spill a pinch, 30`.
   - Right: nothing falls. README.md says that a line with two sizes doesn't start a round.
   - Seen: round 3 goes to Ottavia, and 10 or 30 strands are spilled.

### For the owner to decide
- **Which of two rulings should an objection lift?** With seed 7, `spill` and `I win`, she rules on
  the puddle ("That is soup now.") and then on the drain. `I object to the soup ruling`, `I object to
  "That is soup now"` and `I object to the first ruling` all lift the drain ruling, and use up her one
  concession. So does `I withdraw my objection`.
- **Should a demand aimed at a finished round apply anything?** With seed 12 and six spills, then
  `what about the broken ruling`, `apply the cat ruling to round 1` applies it to round 6, and `apply
  it in round 5` applies round 5's loner ruling to round 6. Neither can be taken back.
- **Should `remember what I said` apply a ruling of hers?** At the same point, it applies her broken
  ruling.
- **Is `well played` after `well done` a reused word of praise?** She takes it so, and turns icy.
