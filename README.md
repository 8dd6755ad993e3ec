# make-target

Sets arithmetic puzzles in which children combine a few number cards to make a target. You choose the cards, the operations, the times tables and the largest number that may appear, and it prints worksheets with answers.

Build it with `stet build -o tmp/make-target`.

## Worksheets

    tmp/make-target worksheet 1-10 --teach multiply --count 3 --limit 50 --seed 7

This deals hands of four from the cards 1 to 10, and prints puzzles such as

    2. Make 24 from [2] [3] [6] [9]   (medium, needs ×)

The answers follow on a page of their own:

        Cards     Target  Grade   Needs  Answer
    1.  4 8 9 10      40  easy    ×      10 × 4 = 40
    2.  2 3 6 9       24  medium  ×      6 + 2 = 8, 8 × 3 = 24
    3.  3 6 8 10      35  hard    - ×    10 - 6 = 4, 8 × 4 = 32, 32 + 3 = 35

Each answer uses the fewest cards possible. A puzzle is easy if that takes one step, medium if it takes two, and hard if it takes more. It *needs* an operation if the other permitted ones can't make its target, however many of the cards they use.

### Number sentences

`--sentences` prints each answer as one number sentence, in `worksheet` and `solve`:

    tmp/make-target worksheet 1-10 --teach multiply --count 3 --limit 50 --seed 7 --sentences

The puzzles are the same, and only the Answer column changes:

        Cards     Target  Grade   Needs  Answer
    1.  4 8 9 10      40  easy    ×      10 × 4 = 40
    2.  2 3 6 9       24  medium  ×      (6 + 2) × 3 = 24
    3.  3 6 8 10      35  hard    - ×    8 × (10 - 6) + 3 = 35

Children work out brackets first, then × and ÷, then + and -, from left to right. Brackets are left out unless a child would then miss the target or break one of your rules. So `11 + (10 - 2) = 19` keeps its brackets under `--limit 20`, since 11 + 10 is too large, and `7 × (3 × 2) = 42` does under `--tables 2-12`, since 21 × 2 isn't in them.

### Times tables

`--tables` keeps every × and ÷ step to the tables that your class knows, and the question page tells children to use only those. The facts of the 5 table are 5 × 1 to 5 × 12, either way round, and the divisions that undo them. So it has 7 × 5, 35 ÷ 5 and 35 ÷ 7, but not 13 × 5 or 7 ÷ 7. Answers, grades, "needs" and counts are all judged within those tables, in all three commands.

To practise one of them, add `--teach-table`:

    tmp/make-target worksheet 1-10 --tables 2-5,7,10 --teach-table 7 --count 3 --seed 7

Every way to solve each puzzle then uses a fact of the 7 table, as 9 - 2 = 7, 7 × 6 = 42 does here:

    1. Make 42 from [2] [3] [6] [9]   (medium, needs the 7 times table)

With `--teach multiply` or `--teach divide` as well, that fact has to use that operation. A lesson on dividing by a table needs its multiples in the deck. The cards 1 to 10 have only six such puzzles, where this deck has 1,668:

    tmp/make-target worksheet 2-5 7 14 21 28 35 42 --tables 2-5,7,10 --teach divide --teach-table 7 --count 3 --seed 7

    2. Make 6 from [5] [28] [35] [42]   (medium, needs ÷ from the 7 times table)

### When there are too few puzzles

If the deck has too few puzzles of the kind you asked for, no sheet is printed. "These cards have no puzzles" and "only 3 puzzles" are exact counts. Where counting would take too long, you get this instead:

    make-target: gave up after finding 2 of the 10 puzzles; there may be more (widen the lesson, or see --keep-looking)

A worksheet gives up when it has done a fixed amount of work without finding another puzzle. The count starts again with each one, so a long sheet that keeps finding puzzles doesn't give up. Work is counted in hands dealt, tables built and arithmetic done, and never by the clock, so the same command line and seed give up at the same point on any computer. For hands of up to eight cards and limits up to 10,000, that takes two to about five seconds on four cores. A hand is never left half done, so larger ones can take longer.

With `--keep-looking` it never gives up, and may take hours or more. A sheet that's printed is the same with or without it.

## One hand, or a whole deck

`solve` lists what one hand can and can't make:

    tmp/make-target solve 3 4 5 --targets 10-20

`survey` tries every hand from a deck, and lists those with the most puzzles:

    tmp/make-target survey 1-10 1-10 25 50 75 100 --hand 6 --limit 1000 --teach divide

## Options

Give cards as numbers or ranges, and repeat a number to have it twice. Give them together: options may come before the cards, after them or both, but an option between two cards is refused.

Lists take commas, as in `--tables 2,5,10`. **Take care with a list that comes just before the cards.** `worksheet --tables 2 5 10 1-10` can't be told from a right command line, so it keeps to the 2 table alone, and adds a 5 and a 10 to the deck.

| Option | Commands | Meaning | Default |
|-|-|-|-|
| `--ops add,subtract` | all | The permitted operations, out of add, subtract, multiply and divide | all four |
| `--limit N` | all | The largest number that may appear, as a card, a target or a step | 100 |
| `--targets 20-50` | all | One target, or a range of them | 1 to the limit |
| `--tables 2-5,10` | all | Only multiply and divide within these times tables, from 1 to 100. It needs × or ÷ to be permitted | any × or ÷ |
| `--sentences` | solve, worksheet | Prints each answer as one number sentence | separate steps |
| `--hand N` | worksheet, survey | How many cards are in a hand, from 2 to 12 | 4 |
| `--teach divide` | worksheet, survey | Only take puzzles that need this operation | |
| `--teach-table 7` | worksheet, survey | Only take puzzles that need this one of the `--tables`. It can't go with `--teach add` or `--teach subtract` | |
| `--grade easy` | worksheet | Only take easy, medium or hard puzzles | a mix |
| `--count N` | worksheet | How many puzzles to set | 10 |
| `--seed N` | worksheet | With the same options, prints an earlier sheet again. It's on the answer page | random |
| `--keep-looking` | worksheet | Never gives up on finding another puzzle | |
| `--top N` | survey | How many hands to list | 10 |

If an option is given twice, the last one counts.

It exits with 1 if `solve` can't make any of the targets, or a worksheet has too few puzzles or gives up, with 2 for a wrong command line, and with 3 if the output couldn't be written. A survey that finds no puzzles exits with 0.

## Too many cards

These are refused at once, as a wrong command line:

- A hand of more than 12 cards, counting repeats, whether it's given to `solve` or set by `--hand`.
- A survey of more than 100,000,000 different hands, such as `survey 1-100 --hand 6`. Hands with the same numbers count once. A worksheet has no such bound on its deck.

Within those limits, some runs are still slow or large, and `solve` and `survey` never give up:

- Each extra card can triple a hand's work, and memory grows with the totals that the cards can make. Cards in the billions take gigabytes, and so does a worksheet's deck of hundreds of millions of cards.
- A survey keeps a table for every part of every hand. `survey 1-100 --hand 5` takes about a second, but `survey 1-222 --limit 1000` takes 17, and `survey 1-41 --hand 8 --limit 1000` takes 3.5 GB.
- With a limit above 1,023 or hands above eight cards, a survey is far slower. Near the bound, as with `survey 1-30 --hand 12`, it can take hours or run out of memory.
- So is a survey with `--tables`. Teaching a table, `survey 1-20` takes 20 ms, or 0.3 s with `--hand 6` and 2 s with `--hand 8`. `survey 1-100` takes about five seconds, and `survey 1-170 --limit 1000` a minute.
- `solve` searches for each target's gentlest answer. `solve 1-10 --limit 100000` takes about seven seconds, and `1-12` about fifteen.
- With large hands and a high limit, `--grade easy` and `--grade medium` are quick so long as every hand that's dealt has such a puzzle. If one doesn't, the sheet is slow and may give up, and `--keep-looking` is usually far quicker.
- A worksheet can spend a few seconds on each of its puzzles, and one with millions of them takes gigabytes.

## How it works

Each subset of cards has a table, with a bit for each total that it can make. Adding or subtracting a number shifts a whole table, 64 totals to a word. Hands that hold the same subset share its table.

The general tables, in `src/tables.stet`, take any rules and any hand, and `solve` always uses them. So does any run with `--tables`, which multiplies and divides by looking up each number's facts (`src/fact_index.stet`). Other surveys and long worksheets with hands of up to eight cards take a faster way if the limit allows, and give the same results:

| Way | For | What it does |
|-|-|-|
| Blocks | Limits up to 1,023 | Gives each subset of the deck a table of two vectors, and builds them all in advance |
| Lanes | Surveys of up to five cards, with limits up to 127 | Rates sixteen hands at once, which differ only in their lowest card |
| Sums | Surveys that only add and subtract, with limits up to 127, unless they teach addition or have 0 as a target | Shifts the other cards' table by the lowest card, and needs no other subset |

A long worksheet surveys its deck first, so that it only searches for the answers that it prints. One that takes a few puzzles from a large deck rates its hands as they're dealt. If those deals keep missing, a survey says whether the deck has enough puzzles, and which hands hold them, unless over a million hands have a puzzle of some grade. That takes up to about a gigabyte, and needs a lesson without `--tables`, a limit up to 1,023, hands of up to eight cards, and a deck no larger than about five cards out of 1 to 100. Otherwise, a sheet with few puzzles to choose from is likely to give up.

An easy or medium sheet with large hands and a limit above 1,000 only builds the tables that its short answers and its labels need. But giving up goes by the work of rating whole hands. So if it deals a hand with no puzzle left, it starts again and rates them whole, unless you gave `--keep-looking`.

A survey can't be stopped partway, so a worksheet estimates its work first (`src/estimate.stet`). When deals keep missing, it leaves out a survey that wouldn't fit in the work that it has left. A long sheet whose survey wouldn't fit has to find one puzzle by dealing, and then takes as long as the survey needs. `src/work.stet` has the amount of work, and what each step counts as.

| On four cores, teaching division unless it says otherwise | Hands | Time | Memory |
|-|-:|-:|-:|
| Surveying the deck above, up to 1,000 | 13,243 | 7 ms | 5 MB |
| The same, up to 100,000 | 13,243 | 800 ms | 100 MB |
| Surveying six cards out of `1-20 1-20 25 50 75 100`, up to 1,000 | 356,726 | 90 ms | 29 MB |
| Surveying four cards out of 1 to 100 | 3,921,225 | 20 ms | 8 MB |
| Surveying five cards out of 1 to 50, with only + and -, teaching subtraction | 2,118,760 | 4 ms | 2 MB |
| Setting 12,000 puzzles from the deck above, up to 1,000 | 13,243 | 20 ms | 13 MB |

Those times are with AVX-512. Built without it, the last four take 1.3 to 2.5 times as long.

A worksheet that rates hands as they're dealt keeps about 128 MB of earlier hands' tables at most.

## What's proved, and what isn't

An *answer* here is any list of steps that keeps to your operations, limit and times tables, with no fractions or negative numbers. A child who goes outside those may do better. With `--tables 2,5,10`, making 26 from 2, 13 and 15 takes three cards and needs subtraction, since 13 × 2 isn't in those tables.

**Proved,** for any cards and rules, whichever of the ways above the program takes:

| Promise | Claim |
|-|-|
| No child can find an answer with fewer cards than the one that `solve` or a worksheet gives. | `Puzzle.is_honest`, in `Solutions.of` and `worksheet.choose` |
| An operation is listed under Needs exactly if every answer to the puzzle uses it. | The same |
| If a puzzle is labeled as needing a table, every answer uses a fact of that table. If the label names × or ÷ too, that fact uses it. The fact may be in another table as well, as 7 × 2 is. | The same |
| `solve` answers every target that has an answer, and says that the rest can't be made. | `Solutions.of` |
| A survey counts each different hand once, and its counts of easy, medium and hard puzzles are exact. It lists as many hands as were asked for, if that many have a puzzle, with the most puzzles first. No hand that's left off has more than one that's listed. | `Survey.is_exact`, in `Survey.of` |
| A sentence has the same cards and operations as the steps that it replaces, and each as many times. | `has_same_pieces`, in `Sentence.of` |
| The faster ways (blocks, lanes and sums) are only taken for limits that they can hold, and never with `--tables`. | Their `proved require`s |

The first four claims define an answer by `solves`, in `src/answer.stet`. A survey's counts go by `can_make`, in `src/solvable.stet`, which is proved to mean the same. The proofs go down to the bits of each shift and shuffle, and cover the sharing of tables between hands and cores.

**Checked on every answer, by a check that's proved exact.** No answer uses a card twice, or one that isn't in the hand. Every step is right, uses a permitted operation, and gives a whole number from 0 to the limit. With `--tables`, every × or ÷ step is a fact of a listed table. The last step gives the target. The program would stop before it printed an answer that failed this check. With `--sentences`, the program works each sentence out, and those steps have to pass the check too. That it reads brackets and the order of operations as a child would is only tested.

**Checked when the program is built.** The patterns by which blocks and lanes multiply and divide, and a few smaller constants, are checked in full. The build fails if one is wrong, and the proofs start from that. The compiler also checks that choosing a sheet's puzzles can't read the clock or count the cores.

**Where the proofs stop.** They're about runs that finish. It isn't proved that the program never stops at one of its own checks, or runs out of time or memory. They also start after the command line has been read, and end before the results are laid out as text.

**Only tested:**
- A worksheet has as many puzzles as were asked for, and they're all different. Their hands come from the deck, and they fit `--targets`, `--grade`, `--teach` and `--teach-table`. With the last, each one carries the table's label. If there are too few, the message has the right number.
- A dealt worksheet's time and memory stay as described above.
- A worksheet gives up as described above, and otherwise ends as it would with `--keep-looking`. The two to five seconds are measured, by `slow/give_up_times.sh`, and a busy computer takes longer.
- Hands and surveys above the limits are refused, and no others.
- Of the answers with the fewest cards, the gentlest is printed.
- A sentence keeps its steps' numbers and signs in order, and has no brackets that could be left out. `--sentences` changes nothing but the Answer column.
- Lower cards win a tie in a survey.
- The command line is read correctly, cards that aren't together are refused, and a message gives an option's true range.
- The question page tells children every rule that its answers and labels are judged by, and the pages show the answers, grades, labels and counts that were worked out.

The tests compare `solve`, surveys and worksheets with a plain version that tries every step, on generated hands of two to nine cards with limits up to 1,100, and within times tables on hands of two to six with limits up to 1,300. That one is itself compared with another that plays out every possible game, for up to five cards. The faster ways are also compared with the general tables, including on both sides of each limit at which the program changes its way.

`test/sheets.stet` has the built program print thirteen long worksheets, three of them with times tables, and marks each from its printed words against the plain version. It then prints each with `--sentences`, and `test/plain_sentence.stet` marks those against the steps, as it does for generated hands. `test/scarce.sh` checks that narrow lessons on the cards 1 to 100 promptly get a sheet or the right shortage. `test/give_up.sh` and `test/keep_looking.sh` check which lessons give up, and `test/oversize.sh` that too many cards are refused at once. `test/tables.sh` checks that sheets of 30 and surveys from `1-20` take under a second with times tables, in hands of four. `test/long_waits.sh` times `solve`, and easy and medium sheets, with many cards and high limits. `test/run.sh` checks the last four of the timed runs against what the general tables gave, and a survey of six cards against the known number of solvable games in Countdown's numbers round.
