# Notes

## Open questions about the spec
- **May an easy or medium sheet give up later than it always has?** We take it that it may not, since every result is to stay the same. So once a deal misses, the sheet does and counts the work of whole hands. `worksheet 1-20 --hand 10 --limit 1000000 --grade easy --targets 300-1000000 --seed 1` takes 15 s, where `--keep-looking` prints the same sheet at once. Counting only the work that the grade needs would make such sheets quick, and some that now give up would be printed.

## Rules that must always hold
1. No answer uses a card twice, or a card that isn't in the hand.
2. Every step of an answer is right, uses an operation that I permitted, and never gives a fraction, a negative number or a value above my limit. The last step gives the target.
3. A puzzle that's labeled as needing an operation has no solution without it.
4. No child can find an answer with fewer cards than the printed one.
5. If I'm told that a target can't be made, it can't.
6. A hand's results are the same whichever hands were looked at before it.
7. If I'm told that my cards have no puzzles, or only so many, that's exactly true.
8. Any sheet that's printed is the one that the same options and seed printed before.
9. With `--tables`, no printed answer multiplies or divides outside my tables.
10. A puzzle that's labeled as needing a table has no solution without the steps that its label names.
11. A sentence comes to its target, with the same cards and operations as the steps that it replaces. Rules 1, 2 and 9 cover the steps that a child takes to work it out: brackets first, then × and ÷, then + and -, from left to right.
12. With the same seed and other options, a sheet has the same puzzles with or without `--sentences`.
13. The question page tells children every rule by which its labels and answers are judged.
14. A message that gives an option's range gives the true one.

## Other rules
- "Needs" is judged under the teacher's operations, limit and times tables. A puzzle needs multiplication if the other permitted operations can't make its target, with any of its cards, within the limit and the tables, and without fractions or negative numbers.
- The limit covers cards and targets too, so one that's above it is refused.
- A grade goes by the number of steps in the shortest answer: one is easy, two are medium, and more are hard.
- Of a repeated option, the last one counts, so `--ops add --ops subtract` permits only subtraction.
- `--` isn't an option, so it may come between two cards.
- A sheet may repeat a target with another hand.
- Numbers go from 0 to 4,294,967,295. Zero can be a card, a target or the outcome of a step, but nothing is divided by it.
- Of the answers with the fewest cards, the gentlest is printed. Each step counts 0 for +, 1 for -, 2 for × and 3 for ÷, and the lowest sum wins. Smaller numbers break a tie.
- A target that's one of the hand's cards is no puzzle. `solve` lists it without a grade, and worksheets and surveys leave it out.
- Hands with the same numbers are one hand, however many ways the deck can deal them.
- A survey only lists hands that have a puzzle, and lower cards win a tie.
- With `--teach`, every puzzle on the sheet needs that operation, which has to be a permitted one.
- A sheet never sets the same target for the same hand twice. Each hand that's dealt gives a puzzle of the grade that the sheet has least of so far, among those that it has left. Within that grade, it prefers a target that isn't on the sheet yet. The shortest answers come first.
- If the deck has fewer puzzles than were asked for, no sheet is printed, and the message says how many there are, unless it gives up first.
- A sheet that gives up counts the puzzles that it had chosen. It can give up even though a census has shown that there are enough, if they're too rare to deal.
- Too many cards are reported before a card or a target that's above the limit.
- A very long sheet may survey its deck for more than five seconds, once dealing has shown that the deck has a puzzle.
- The facts of a table are that number times 1 to 12, either way round, and the divisions that undo them. So with `--tables`, no step multiplies or divides with 0, and 7 × 1 takes the 7 or the 1 table.
- Spaces around the commas of `--tables` are ignored, as they are in `--ops`. A falling range, such as `5-2`, is malformed.
- With `--teach-table`, a step counts for that table even if it's a fact of another listed one too. With `--teach` as well, one and the same step has to be that operation and a fact of that table.
- A table that's taught but is above the limit is no error. It just has no puzzles.
- The question page only names the operation and the table being taught. The answer page, after a form feed, names every operation that a puzzle needs.
- With `--tables`, a sheet of 30 or a survey from `1-20` takes under a second. That only covers hands of up to four.
- A sentence has its numbers and signs in the order that comes of replacing each earlier outcome by its working, starting from the last step. If a step's number could be a card or an earlier outcome, it's the outcome, and the left number is matched first.
- A sentence keeps brackets that only keep it within the limit or the tables. It drops those that make no difference only by chance, so `28 - (4 + 2) ÷ 2 = 25` is printed as `28 - 4 + 2 ÷ 2 = 25`.
- A sentence keeps as few workings in brackets as it can. If that leaves a choice, the later steps keep theirs, so it's `22 + (9 - 5 + 4)` and not `22 + (9 - 5) + 4`.
