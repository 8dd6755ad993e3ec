# Reviews

## 2027-01-09, at fe40502

I found no wrong answer, label, grade or count, and no panic. I found one slow case and two small slips.

### What I tried
- About 35,000 random command lines against a separate brute-force model, in all three commands: hands of one to nine cards, zeros and repeats, limits from 1 to 65,536 and on both sides of 64, 128 and 1,024, times tables, teaching and sentences. It marked the printed steps, fewest cards, gentlest operations, labels, spare brackets, survey order, shortages and sheets that take every last puzzle. All agreed.
- 807 lessons on larger decks. Shortages matched the survey's counts, lower cards won ties, and a seed set the same puzzles on one core, with `--keep-looking` and with `--sentences`.
- About 1,400 timed lessons. With `--tables`, every sheet of 30 and survey from the cards up to 20, in hands of up to four, took 0.2 s or less.
- The largest hand, card, limit, `--count` and `--top`, malformed and repeated options, a full or closed output, and README.md's worksheet examples.

### Bugs, worst first
1. **`solve` takes minutes on small cards with a high limit.**
   - Input: `solve 1-10 --limit 100000`.
   - Right: the answers in seconds. A plain one-core C program that tries every pair of totals took 3 s, and got the same step count and gentleness for all 100,000 targets. `survey 1-10 --hand 10 --limit 100000` grades them all in 0.1 s.
   - Seen: the right answers, after 71 s and 102 s in two runs. README.md says that an extra card can triple the work, but at this limit `1-8` takes 1 s and `1-9` takes 18 to 26 s. `1-12` takes 139 s. Seven place-value cards, `solve 1 10 100 1000 10000 100000 1000000 --limit 10000000`, take 37 s, where their survey takes 1.4 s.
2. **A table above 255 is refused with the wrong range.**
   - Input: `worksheet 1-10 --tables 7 --teach-table 700`, or `--teach-table=-1`.
   - Right: "must be 1 to 100", as `--help` says, and as the message does for 0 and 101.
   - Seen: "--teach-table must be from 0 to 255". The exit code is right.
3. **Help that can't be written has the wrong exit code.**
   - Input: `--help > /dev/full`.
   - Right: 3, which README.md gives for output that couldn't be written, and which all three commands give.
   - Seen: 101.

### For the owner to decide
These look deliberate, or are named in README.md or NOTES.md, but could trip up a teacher.
- **A child who knows more tables can beat a label.** `worksheet 2 13 15 --hand 3 --tables 2,5,10 --teach subtract --targets 26 --count 1` says "medium, needs -", and answers with three cards, since 13 × 2 is outside the tables. Likewise `solve 5 12 13 --tables 2,5,10 --targets 65` says that 65 can't be made. The question page lists the tables, but doesn't tell children to keep to them.
- **A puzzle that "needs the 7 times table" may only need the 2s.** `worksheet 2 7 --hand 2 --tables 2,7 --teach-table 7 --count 1` sets 7 × 2.
- **The two open questions on brackets are as NOTES.md says.** `solve 2 2 4 28 --targets 25 --sentences` prints `28 - 4 + 2 ÷ 2 = 25`, which is true but isn't the working of its steps. `solve 2 3 7 --tables 2-12 --targets 42 --sentences` keeps the brackets in `7 × (3 × 2)`.
- **Giving up can take longer than "about five seconds" with tables and eight cards.** `worksheet 1-50 --hand 8 --tables 2-12 --teach-table 7 --teach divide --targets 97 --seed 1` took 6 to 11 s in four runs. This machine's times were unsteady, and the lessons in `slow/give_up_times.sh` took 3.5 to 8 s, so I don't count it as a bug.
- **A sheet of rare puzzles can be silent for a long time,** since each puzzle restarts the count. I stopped `worksheet 100-999 --ops add,multiply,divide --limit 1000 --teach divide --targets 950 --grade hard --count 100 --seed 1` after 30 s.
- **Huge cards are slow as well as large.** `solve 4294967295 1 2 --limit 4294967295` took 64 s and 7.5 GB to print under a kilobyte.

## 2027-01-09, second review, at efac201

I looked where the review above didn't, and found no wrong answer, label, grade or count, and no panic. I found one more slow case. The code hasn't changed, so the three bugs above still stand.

### What I tried
- About 11,500 random command lines against older builds, for rule 8: the first finished version (077bb84), or with `--tables` the one before sentences (1bf0c38). I also ran each in a build without AVX-512. Every output, message and exit code was the same, byte for byte. Six timed runs were as fast as before sentences and tables, within this machine's noise.
- About 2,000 lessons, with 400,000 answers, against a separate model: hands of 10 to 12 cards, limits from 65,537 to 10,000,000, and long sheets in hands of four to eight. It marked the steps, fewest cards, labels, shortages, the tie that smaller numbers break, and each sentence's order and brackets. All agreed.
- 90 lessons with no puzzles, on decks with many repeats, zeros or gaps, and about 50 timed runs, most with large hands or high limits.
- A reader that waits 75 s, a non-blocking pipe, an output file that's cut short, a closed or full standard error, and signals during the work and the printing. A random seed printed its sheet again, with the cards in another order. I also tried options on both sides of the command, mistyped lists and numbers, and README.md's counts of 6 and 1,668.

### Bugs, worst first
1. **A sheet of easy puzzles takes minutes with large hands and a high limit.** Few teachers would ask for this.
   - Input: `worksheet 1-20 --hand 12 --limit 1000000 --grade easy --count 30 --seed 1`.
   - Right: the sheet in seconds. Every puzzle takes one step, so no target can be above 20 × 19. Adding `--targets 1-380` prints the same sheet, byte for byte, in 0.9 s.
   - Seen: the right sheet, after 269 s of silence on four cores. With the default of ten puzzles it took 78 and 82 s, against 0.1 s.

### For the owner to decide
- **Small cards take gigabytes if the limit is set as high as it goes,** which is the only way to ask for no limit. README.md says that memory grows with the totals, but its example is "cards in the billions".
  - `worksheet 1-100 --hand 7 --targets 100-999 --limit 4294967295 --seed 1` took 90 to 100 s and over 7 GB. With `--limit 100000`, it sets the same puzzles and answers in 0.1 s and 16 MB.
  - I stopped `solve 11 23 37 45 58 62 79 94 --targets 100-999 --limit 4294967295` at 12 GB, after 15 s. With `--limit 100000` it takes 0.1 s.
- **A list with spaces quietly adds cards.** `worksheet 1-10 --tables 2 5 10 --count 30 --seed 1` keeps to the 2 table alone, and adds a second 5 and 10 to the deck, so it sets `[2] [5] [5] [10]`. The question page does list only the 2 table. Likewise `solve 2 3 --targets 5 6` takes 6 as a card, and `solve` never shows the hand.
- **A sheet can give up on a deck that `survey` settles sooner.** `worksheet 1-100 --hand 5 --ops add --limit 1000 --targets 490 --count 1` gave up after 6 to 7 s with each of three seeds, saying "0 of the 1 puzzles". The same survey takes 3 s, and `--keep-looking` printed the sheet in 22 s. README.md allows this.
- **Giving up can take longer than "about five seconds" without tables too.** `worksheet 50-100 50-100 --hand 7 --teach multiply --grade easy --targets 97 --seed 1` took 9 s in each of three runs. The 54 lessons that gave up took 3.4 to 12 s. This machine took about 1.7 times README.md's time for `survey 1-222 --limit 1000`, so I don't count it as a bug either.
