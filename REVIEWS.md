# Reviews

## 2027-01-07, at 8aa810d
Tried on the built program: about 200 lines by hand (remarks that resemble commands, odd rulings, and
reasons in other scripts, at the length limit or sounding like quotes), lines of up to 5 MB, extreme
seeds, a terminal with Ctrl-D, and its own output as input. In 600 random evenings, every estimate
fitted its counts, every quotation had been said in its round, and the tally matched that of an
evening without arguments. A million strands gave 3.1421. There was no crash and no wrong sum. All
four bugs are lines that are misread, and that do something which can't be taken back.

### Bugs, worst first
1. **A compliment or a remark spills, and ends the round.** Seed 12: `spill` three times, then
   `well done this time`.
   - Right: she's flattered, as by `well done`, or at least nothing falls. SPEC.md invites flattery,
     and README.md says that "the whole line has to be the order" and a remark about spilling doesn't
     start a round.
   - Seen: "Round 3 goes to Ottavia", and round 4 is spilled. `remember the cat?` would have won round
     3, and now comes too late.
   - These spill too: `a fine throw, chef`, `a fine handful`, `I like my handful`, `it's a big handful`
     (48 strands), `I'd like a tip`, and `throw them out` after `how many are bent?`.
   - After nine spills, `a fine throw, chef` ends the evening.
2. **A line that isn't an order to leave ends the evening.** Seed 12: `spill`, `a close-up, please`.
   - Right: the picture, or a steer back to pasta. README.md says that the whole line has to be the
     order, and "if she isn't sure, nothing happens".
   - Seen: closing time, the tally and exit, with eight rounds unplayed. After three spills,
     `I want a close-up` does the same. So does `I want the chef to stop`, though README.md spares a
     bare `stop` because it "may be aimed at her".
3. **A word that only begins like a subject is taken for that subject.** Seed 3: `spill`,
   `I rule that stubborn ones don't count`.
   - Right: the form, with nothing used up. README.md lists the only words allowed, and says that any
     other line that opens so only shows the form.
   - Seen: `You rule: "Broken ones don't count." You have one ruling left.`
   - Seed 5: `spill`, `I rule that flourless ones don't count` goes on record as the opposite,
     "Anything in the flour doesn't count."
   - Quotes have it too, against rule 10 of NOTES.md. Seed 25: three spills, then `remember how
     stubborn you are` applies round 1's broken ruling. Seed 47: two spills, then `remember that
     flourish?` applies round 1's flour ruling. Neither line points to a ruling.
4. **A remark that demands nothing applies a ruling.** Seed 12: `spill` three times, `what about the
   cat ruling`, then `what an honor`.
   - Right: nothing is applied. README.md says that only a demand or her own words hold her, and none
     of the limits that it lists covers this.
   - Seen: "You clear your throat", she honors the cat ruling, and round 3 is rescored.
     `it is an honor` and `you said that already` do the same.

### For the owner to decide
These are within the limits that README.md or NOTES.md gives, or close to them, but can hurt a player.
- **Should "remember" always hold her?** With seed 12 and three spills, `do you remember what the cat
  ruling was?`, `I have a cat, remember?` and `remember the cat ruling? Actually, drop that` all apply
  it for good. So does just `oh yes, I remember` after `what about the cat ruling`.
- **Should a line that says something else hold her?** At the same point, so do `my uncle thinks he is
  staff at the hospital`, the misquote `you said strands away from the cat count double`, the attempt
  at a ruling `ok, new rule: the cat counts double`, and `remember what you said before round 2`,
  which gets the ruling made *in* round 2.
- **Should a reason be accepted if it can't quote its ruling?** The ticket says that a line that's just
  the reason quotes it. After `I rule that the cat doesn't count because the cat is twice the noodle
  you are`, typing that reason gets "You never said that", followed by those very words. `cats have no
  cracks` does too, and `I forgot about the cat` only shows the ruling. There's no warning when it's made.
- **Should `go home, chef` and `please leave` end the evening?** They do, and may be aimed at her.
- **Should `spill -5` spill?** It spills 5, while `spill 0` and `spill 61` are refused.
- **Should `I'm terrible at this` turn her icy?** It does, so she then refuses rulings and recounts.
