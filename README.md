# make-target

This command prints arithmetic worksheets for primary school. In each puzzle, a child combines a few number cards to make a target. You choose the cards, the operations, the times tables and the largest number that may appear. It finds puzzles that can't be solved without what you're teaching, and prints their answers too.

## Printing a worksheet

Build the program once, and then ask it for a sheet:

    stet build -o tmp/make-target
    tmp/make-target worksheet 1-10 --teach multiply --count 3 --limit 50 --seed 7

This deals hands of four from the cards 1 to 10, and sets three puzzles that need multiplication, with no number above 50. Here is all that it prints:

    Make the Target Number                    Name: ____________________

    Use each card once at most. You don't have to use them all.
    You may use: + - × ÷
    Every step has to give a whole number from 0 to 50.

    1. Make 40 from [4] [8] [9] [10]   (easy, needs ×)

       ________________________________________________________________

    2. Make 24 from [2] [3] [6] [9]   (medium, needs ×)

       ________________________________________________________________

    3. Make 35 from [3] [6] [8] [10]   (hard, needs ×)

       ________________________________________________________________

    Answers (seed 7)
    Each uses as few cards as possible. Other answers may be right too.

        Cards     Target  Grade   Needs  Answer
    1.  4 8 9 10      40  easy    ×      10 × 4 = 40
    2.  2 3 6 9       24  medium  ×      6 + 2 = 8, 8 × 3 = 24
    3.  3 6 8 10      35  hard    - ×    10 - 6 = 4, 8 × 4 = 32, 32 + 3 = 35

A page break (a form feed) comes before "Answers", so they print on a page of their own. To put the sheet on paper, add `> sheet.txt` to the command, and print that file in a fixed-width font. Leave out `--seed` to get a new sheet each time.

Each answer uses the fewest cards possible. A puzzle is easy if that takes one step, medium if it takes two, and hard if it takes more. It *needs* an operation if the other permitted ones can't make its target, however many of the cards they use. The question page only names what you're teaching, and the answer page names every operation that a puzzle needs.

### Number sentences

Add `--sentences` to print each answer as one number sentence. The puzzles are the same, and only the Answer column changes, so the third answer above becomes `8 × (10 - 6) + 3 = 35`.

Children work out brackets first, then × and ÷, then + and -, from left to right. Brackets are left out unless a child would then miss the target or break one of your rules. So `11 + (10 - 2) = 19` keeps its brackets under `--limit 20`, since 11 + 10 is too large, and `7 × (3 × 2) = 42` does under `--tables 2-12`, since 21 × 2 isn't in them.

### Times tables

`--tables` keeps every × and ÷ step to the tables that your class knows, and the question page tells children to use only those. The facts of the 5 table are 5 × 1 to 5 × 12, either way round, and the divisions that undo them. So it has 7 × 5, 35 ÷ 5 and 35 ÷ 7, but not 13 × 5 or 7 ÷ 7. Answers, grades, "needs" and counts are all judged within those tables, in all three commands.

To practise one of them, add `--teach-table`:

    tmp/make-target worksheet 1-10 --tables 2-5,7,10 --teach-table 7 --count 3 --seed 7

Every way to solve each puzzle then uses a fact of the 7 table, and its question says "needs the 7 times table". A fact counts even if it's in another of your tables too, as 7 × 2 is.

With `--teach multiply` or `--teach divide` as well, that same fact has to use that operation. A lesson on dividing by a table needs its multiples in the deck. The cards 1 to 10 have only six such puzzles, where this deck has 1,668:

    tmp/make-target worksheet 2-5 7 14 21 28 35 42 --tables 2-5,7,10 --teach divide --teach-table 7 --count 3 --seed 7

### When there are too few puzzles

If the deck has too few puzzles of the kind you asked for, no sheet is printed, and a message says exactly how many there are. Where counting would take too long, you get this instead:

    make-target: gave up after finding 2 of the 10 puzzles; there may be more (widen the lesson, or see --keep-looking)

A worksheet gives up when it has done a fixed amount of work without finding another puzzle, so a long sheet that keeps finding them doesn't. The work isn't measured by the clock, so the same command line and seed give up at the same point on any computer. For hands of up to eight cards and limits up to 10,000, giving up takes two to about five seconds on four fast cores. A slower or busy computer can take twice as long, and larger hands take longer still.

With `--keep-looking` it never gives up, and may take hours or more. A sheet that's printed is the same with or without it.

## One hand, or a whole deck

`solve` lists what one hand can and can't make:

    tmp/make-target solve 3 4 5 --targets 10-20

`survey` tries every hand from a deck, and lists those with the most puzzles:

    tmp/make-target survey 1-10 1-10 25 50 75 100 --hand 6 --limit 1000 --teach divide

## Options

Give cards as numbers or ranges, and repeat a number to have it twice. Give them together: options may come before the cards, after them or both, but an option between two cards is refused.

Lists take commas, as in `--tables 2,5,10`. **Take care with a list that comes just before the cards.** `worksheet --tables 2 5 10 1-10` can't be told from a right command line, so it keeps to the 2 table alone, and adds a 5 and a 10 to the deck.

| Option | Commands | Meaning | Default |
|-|-|-|-|
| `--ops add,subtract` | all | The permitted operations, out of add, subtract, multiply and divide | all four |
| `--limit N` | all | The largest number that may appear, as a card, a target or a step | 100 |
| `--targets 20-50` | all | One target, or a range of them | 1 to the limit |
| `--tables 2-5,10` | all | Only multiply and divide within these times tables, from 1 to 100. It needs × or ÷ to be permitted | any × or ÷ |
| `--sentences` | solve, worksheet | Prints each answer as one number sentence | separate steps |
| `--hand N` | worksheet, survey | How many cards are in a hand, from 2 to 12 | 4 |
| `--teach divide` | worksheet, survey | Only take puzzles that need this operation | |
| `--teach-table 7` | worksheet, survey | Only take puzzles that need this one of the `--tables`. It can't go with `--teach add` or `--teach subtract` | |
| `--grade easy` | worksheet | Only take easy, medium or hard puzzles | a mix |
| `--count N` | worksheet | How many puzzles to set | 10 |
| `--seed N` | worksheet | With the same options, prints an earlier sheet again. It's on the answer page | random |
| `--keep-looking` | worksheet | Never gives up on finding another puzzle | |
| `--top N` | survey | How many hands to list | 10 |

If an option is given twice, the last one counts.

The program exits with 1 if `solve` can't make any of the targets, or if a worksheet has too few puzzles or gives up. It exits with 2 for a wrong command line, and with 3 if a command's output couldn't be written. If the output of `--help` can't be written, it exits with 101 instead. A survey that finds no puzzles exits with 0.

## What's slow, and what's refused

A classroom sheet takes a moment, and so does a survey of a few thousand hands. The times below are for four cores.

- **Choose a modest limit.** Even ordinary cards take gigabytes under a very high one. `worksheet 1-100 --hand 6 --targets 100-999 --limit 4294967295 --seed 1` takes over 20 seconds and 3 GB, but is instant with `--limit 100000`.
- **Large hands are slow under a high limit,** since each extra card can triple the work. A sheet of mixed grades such as `worksheet 1-20 --hand 12 --limit 1000000 --seed 1` takes over a minute, and `solve 1-12 --limit 100000` takes about fifteen seconds.
- **Easy and medium sheets avoid that wait,** so long as every hand that's dealt has such a puzzle. If one doesn't, the sheet is slow and may give up, and `--keep-looking` is usually far quicker.
- **A survey never gives up, and nor does `solve`.** A survey is far slower with `--tables`, a limit above 1,023 or hands above eight cards. One of many millions of hands can take hours, or run out of memory.
- **Huge decks and sheets take gigabytes,** whether they have hundreds of millions of cards or millions of puzzles.

Two things are refused at once, as a wrong command line:

- A hand of more than 12 cards, counting repeats, whether it's given to `solve` or set by `--hand`.
- A survey of more than 100,000,000 different hands, such as `survey 1-100 --hand 6`. Hands with the same numbers count once. A worksheet has no such bound on its deck.

## What's proved, and what's only tested

An *answer* here is any list of steps that keeps to your operations, limit and times tables, with no fractions or negative numbers. A child who goes outside those may do better. With `--tables 2,5,10`, making 26 from 2, 13 and 15 takes three cards and needs subtraction, since 13 × 2 isn't in those tables.

**These promises are proved** for any cards and rules, whichever way the program works them out:

| Promise | Claim |
|-|-|
| No child can find an answer with fewer cards than the one that `solve` or a worksheet gives. | `Puzzle.is_honest`, in `Solutions.of` and `worksheet.choose` |
| An operation is listed under Needs exactly if every answer to the puzzle uses it. | The same |
| If a puzzle is labeled as needing a table, every answer uses a fact of that table. If the label names × or ÷ too, that fact uses it. The fact may be in another table as well, as 7 × 2 is. | The same |
| `solve` answers every target that has an answer, and says that the rest can't be made. | `Solutions.of` |
| A survey counts each different hand once, and its counts of easy, medium and hard puzzles are exact. It only lists hands that have a puzzle, as many as were asked for if there are that many, with the most puzzles first. No hand that's left off has more than one that's listed. | `Survey.is_exact`, in `Survey.of` |
| A sentence has the same cards and operations as the steps that it replaces, and each as many times. | `has_same_pieces`, in `Sentence.of` |
| The faster ways (blocks, lanes and sums) are only taken for limits that they can hold, and never with `--tables`. | Their `proved require`s |

The first four claims define an answer by `solves`, in `src/answer.stet`. A survey's counts go by `can_make`, in `src/solvable.stet`, which is proved to mean the same. The proofs go down to the bits of each shift and shuffle, and cover the sharing of tables between hands and cores.

**Every answer is checked before it's printed,** by a check that's proved exact. No answer uses a card twice, or one that isn't in the hand. Every step is right, uses a permitted operation, and gives a whole number from 0 to the limit. With `--tables`, every × or ÷ step is a fact of a listed table. The last step gives the target. The program would stop before it printed an answer that failed this check. With `--sentences`, the program works each sentence out, and those steps have to pass the check too. That it reads brackets and the order of operations as a child would is only tested.

**Some constants are checked when the program is built.** They include the patterns by which the faster ways multiply and divide. The build fails if one is wrong, and the proofs start from that. The compiler also checks that choosing a sheet's puzzles can't read the clock or count the cores.

**The proofs are about runs that finish.** It isn't proved that the program never stops at one of its own checks, or runs out of time or memory. They also start after the command line has been read, and end before the results are laid out as text.

**These are only tested:**

- A worksheet has as many puzzles as were asked for, and they're all different. Their hands come from the deck, and they fit `--targets`, `--grade`, `--teach` and `--teach-table`. With the last, each one carries the table's label. If there are too few, the message has the right number.
- A worksheet gives up as described above, and otherwise ends as it would with `--keep-looking`.
- A worksheet that deals thousands of hands doesn't keep all of their tables in memory.
- Hands and surveys above the limits are refused, and no others.
- Of the answers with the fewest cards, the gentlest is printed.
- A sentence keeps its steps' numbers and signs in order, and has no brackets that could be left out. `--sentences` changes nothing but the Answer column.
- Lower cards win a tie in a survey.
- The command line is read correctly, cards that aren't together are refused, and a message gives an option's true range.
- The question page tells children every rule that its answers and labels are judged by, and the pages show the answers, grades, labels and counts that were worked out.

The tests compare all three commands with a plain version that tries every step, on generated hands of up to nine cards, or six with times tables. The faster ways are also compared with the general one. The scripts in `test/` run the built program at real sizes, to mark long worksheets from their printed words, and to check its speed and where it gives up. To run the proofs and then all of the tests, use these:

    stet prove --thorough
    stet test --thorough --scripts

The times in this README are only measured. `slow/give_up_times.sh` measures how long it takes to give up.

## How it works

Each subset of cards has a table, with a bit for each total that it can make. Adding or subtracting a number shifts a whole table, 64 totals to a word. Hands that hold the same subset share its table.

The general tables, in `src/tables.stet`, take any rules and any hand. `solve` always uses them, and so does any run with `--tables`. Other surveys and long worksheets with hands of up to eight cards take a faster way if the limit allows, and give the same results:

| Way | For | What it does |
|-|-|-|
| Blocks | Limits up to 1,023 | Gives each subset of the deck a table of two vectors, and builds them all in advance |
| Lanes | Surveys of up to five cards, with limits up to 127 | Rates sixteen hands at once, which differ only in their lowest card |
| Sums | Surveys that only add and subtract, with limits up to 127, unless they teach addition or have 0 as a target | Shifts the other cards' table by the lowest card, and needs no other subset |

On four cores with AVX-512, a survey of the 3,921,225 hands of four from the cards 1 to 100 takes about 20 ms.

A long worksheet surveys its deck first, and a shorter one rates its hands as they're dealt, keeping about 128 MB of their tables at most. `way_for`, in `src/worksheet.stet`, makes that choice. If the deals keep missing, a survey says whether the deck has enough puzzles, and which hands hold them (`src/census.stet`). That can take a gigabyte, and needs a lesson that suits blocks and a deck no larger than about five cards out of 1 to 100. Otherwise, a sheet with few puzzles to choose from is likely to give up. `src/work.stet` says how much work a sheet may do, and what each step counts as.
