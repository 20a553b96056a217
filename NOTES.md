# Notes

## Open questions about the spec
- What does "counts double" double? Here it's the cracks that a strand crosses. Doubling its length
  too would hardly move the estimate, and so could never wreck her score.
- Does an old ruling apply to later spills by itself? Here it doesn't. It governs the round that it
  was made in, and any later round in which somebody brings it up.

## Rules that must always hold
1. Every score comes from strands that were really dropped, counted where they lay.
2. A ruling treats my strands and hers alike, and only touches the ones that it names.
3. She never misquotes the past, and never forgets a ruling.
4. If I hold her to a ruling, she either honors it or eats her words, and words that she has eaten
   count in no round at all.
5. No argument changes the dishwasher's tally.
6. A round goes to whoever is closer to pi.
7. Whatever I type, I get an answer, and the evening ends with the tally.
