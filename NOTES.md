# Notes

## Rules that must always hold
1. No answer uses a card twice, or a card that isn't in the hand.
2. Every step of an answer is right, keeps to the teacher's operations and times tables, and gives a whole number from 0 to the limit. The last step gives the target.
3. A puzzle that's labeled as needing an operation or a table has no solution without the steps that its label names.
4. No child can find an answer with fewer cards than the printed one.
5. If the program says that a target can't be made, or that the cards have no puzzles or only so many, that's exactly true.
6. A hand's results are the same whichever hands were looked at before it.
7. The same options and seed always set the same puzzles, so that a teacher can print a sheet again.
8. A sentence comes to its target, with the same cards and operations as the steps that it replaces. Rules 1 and 2 cover the steps that a child takes to work it out.
9. The question page tells children every rule by which its labels and answers are judged.
10. A message that gives an option's range gives the true one.

## Other rules

### Numbers and answers
- Numbers go from 0 to 4,294,967,295. Zero can be a card, a target or the outcome of a step, but nothing is divided by it. It's in no times table, so with `--tables` no step multiplies or divides with it.
- Of the answers with the fewest cards, the gentlest is the one whose steps add up to least, counting 0 for +, 1 for -, 2 for × and 3 for ÷. Smaller numbers break a tie.
- A target that's one of the hand's cards is no puzzle. `solve` lists it without a grade, and worksheets and surveys leave it out.

### Sentences
- A sentence has its numbers and signs in the order that comes of replacing each earlier outcome by its working, starting from the last step. If a step's number could be a card or an earlier outcome, it's the outcome, and the left number is matched first.
- A sentence drops even brackets that make no difference only by chance, so `28 - (4 + 2) ÷ 2 = 25` is printed as `28 - 4 + 2 ÷ 2 = 25`.
- A sentence keeps as few workings in brackets as it can. If that leaves a choice, the later steps keep theirs, so it's `22 + (9 - 5 + 4)` and not `22 + (9 - 5) + 4`.

### Worksheets and surveys
- A sheet never sets the same target twice for hands with the same numbers, but it may repeat a target with another hand.
- Each hand that's dealt gives a puzzle of the grade that the sheet has least of so far, among those that it has left. Within that grade, it prefers a target that isn't on the sheet yet. The shortest answers come first.
- A sheet that gives up counts the puzzles that it had chosen. It can give up even though a survey has shown that there are enough, if they're too rare to deal.
- An easy or medium sheet gives up by the work of rating whole hands, though its answers take only a few of the cards.
- A very long sheet may survey its deck for more than five seconds, once dealing has shown that the deck has a puzzle.
- With `--tables`, a sheet of 30 or a survey from `1-20` takes under a second, in hands of up to four.

### The command line
- A card or a target that's above the limit is refused. Too many cards are reported before that.
- An operation that's taught has to be a permitted one. A table that's taught but is above the limit is no error, and just has no puzzles.
- `--` isn't an option, so it may come between two cards.
- Spaces around the commas of `--ops` and `--tables` are ignored. A falling range, such as `5-2`, is malformed.
