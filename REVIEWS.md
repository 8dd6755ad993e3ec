# Reviews

## 2027-01-09, at fe40502

I found no wrong answer, label, grade or count, and no panic. I found one slow case and two small slips.

### What I tried
- About 35,000 random command lines against a separate brute-force model, in all three commands: hands of one to nine cards, zeros and repeats, limits from 1 to 65,536 and on both sides of 64, 128 and 1,024, times tables, teaching and sentences. It marked the printed steps, fewest cards, gentlest operations, labels, spare brackets, survey order, shortages and sheets that take every last puzzle. All agreed.
- 807 lessons on larger decks. Shortages matched the survey's counts, lower cards won ties, and a seed set the same puzzles on one core, with `--keep-looking` and with `--sentences`.
- About 1,400 timed lessons. With `--tables`, every sheet of 30 and survey from the cards up to 20, in hands of up to four, took 0.2 s or less.
- The largest hand, card, limit, `--count` and `--top`, malformed and repeated options, a full or closed output, and README.md's worksheet examples.

### Bugs, worst first
1. **`solve` takes minutes on small cards with a high limit.**
   - Input: `solve 1-10 --limit 100000`.
   - Right: the answers in seconds. A plain one-core C program that tries every pair of totals took 3 s, and got the same step count and gentleness for all 100,000 targets. `survey 1-10 --hand 10 --limit 100000` grades them all in 0.1 s.
   - Seen: the right answers, after 71 s and 102 s in two runs. README.md says that an extra card can triple the work, but at this limit `1-8` takes 1 s and `1-9` takes 18 to 26 s. `1-12` takes 139 s. Seven place-value cards, `solve 1 10 100 1000 10000 100000 1000000 --limit 10000000`, take 37 s, where their survey takes 1.4 s.
2. **A table above 255 is refused with the wrong range.**
   - Input: `worksheet 1-10 --tables 7 --teach-table 700`, or `--teach-table=-1`.
   - Right: "must be 1 to 100", as `--help` says, and as the message does for 0 and 101.
   - Seen: "--teach-table must be from 0 to 255". The exit code is right.
3. **Help that can't be written has the wrong exit code.**
   - Input: `--help > /dev/full`.
   - Right: 3, which README.md gives for output that couldn't be written, and which all three commands give.
   - Seen: 101.

### For the owner to decide
These look deliberate, or are named in README.md or NOTES.md, but could trip up a teacher.
- **A child who knows more tables can beat a label.** `worksheet 2 13 15 --hand 3 --tables 2,5,10 --teach subtract --targets 26 --count 1` says "medium, needs -", and answers with three cards, since 13 × 2 is outside the tables. Likewise `solve 5 12 13 --tables 2,5,10 --targets 65` says that 65 can't be made. The question page lists the tables, but doesn't tell children to keep to them.
- **A puzzle that "needs the 7 times table" may only need the 2s.** `worksheet 2 7 --hand 2 --tables 2,7 --teach-table 7 --count 1` sets 7 × 2.
- **The two open questions on brackets are as NOTES.md says.** `solve 2 2 4 28 --targets 25 --sentences` prints `28 - 4 + 2 ÷ 2 = 25`, which is true but isn't the working of its steps. `solve 2 3 7 --tables 2-12 --targets 42 --sentences` keeps the brackets in `7 × (3 × 2)`.
- **Giving up can take longer than "about five seconds" with tables and eight cards.** `worksheet 1-50 --hand 8 --tables 2-12 --teach-table 7 --teach divide --targets 97 --seed 1` took 6 to 11 s in four runs. This machine's times were unsteady, and the lessons in `slow/give_up_times.sh` took 3.5 to 8 s, so I don't count it as a bug.
- **A sheet of rare puzzles can be silent for a long time,** since each puzzle restarts the count. I stopped `worksheet 100-999 --ops add,multiply,divide --limit 1000 --teach divide --targets 950 --grade hard --count 100 --seed 1` after 30 s.
- **Huge cards are slow as well as large.** `solve 4294967295 1 2 --limit 4294967295` took 64 s and 7.5 GB to print under a kilobyte.
