# Notes

## Open questions about the spec
- **Does "no solution without it" mean under the teacher's rules?** We take it that it does. A puzzle needs multiplication if the other permitted operations can't make its target, with any of its cards, within the limit and without fractions or negative numbers.
- **Does the limit cover cards and targets, or only the values between them?** We take it to cover them all, and refuse a card or a target that's above it.
- **What is a grade?** We count the steps of the shortest answer, as schools do for word problems: one step is easy, two are medium, and more are hard.
- **How many is "a few" cards?** We refuse no size. Each card can triple the work, so `solve 1-20 --ops add` takes minutes, and `survey 1-100 --hand 7` runs out of memory. The alternative is to refuse a hand or a deck above some size, with a message.
- **Should a repeated option add up?** The last one counts, so `--ops add --ops subtract` permits only subtraction. The alternative is to join them, or to refuse the command line.
- **How varied does a sheet have to be?** We choose each puzzle as its hand is dealt, so ten puzzles with `--targets 20-29` usually repeat a target or two. The alternative is to deal again, which would change the sheet that an earlier seed prints.

## Rules that must always hold
1. No answer uses a card twice, or a card that isn't in the hand.
2. Every step of an answer is right, uses an operation that I permitted, and never gives a fraction, a negative number or a value above my limit. The last step gives the target.
3. A puzzle that's labeled as needing an operation has no solution without it.
4. No child can find an answer with fewer cards than the printed one.
5. If I'm told that a target can't be made, it can't.
6. A hand's results are the same whichever hands were looked at before it.

## Other rules
- Numbers go from 0 to 4,294,967,295. Zero can be a card, a target or the outcome of a step, but nothing is divided by it.
- Of the answers with the fewest cards, the gentlest is printed. Each step counts 0 for +, 1 for -, 2 for × and 3 for ÷, and the lowest sum wins. Smaller numbers break a tie.
- A target that's one of the hand's cards is no puzzle. `solve` lists it without a grade, and worksheets and surveys leave it out.
- Hands with the same numbers are one hand, however many ways the deck can deal them.
- A survey only lists hands that have a puzzle, and lower cards win a tie.
- With `--teach`, every puzzle on the sheet needs that operation, which has to be a permitted one.
- A sheet never sets the same target for the same hand twice. Each hand that's dealt gives a puzzle of the grade that the sheet has least of so far, among those that it has left. Within that grade, it prefers a target that isn't on the sheet yet. The shortest answers come first.
- If the deck has fewer puzzles than were asked for, no sheet is printed, and the message says how many there are.
- The question page only names the operation being taught. The answer page, after a form feed, names every operation that a puzzle needs.
