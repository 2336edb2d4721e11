# tradeoffs

`tradeoffs` helps a team choose among competing designs. You give it trial results that are scored
on two to four measures, such as delay, memory and cost, and it picks a short list of designs that
covers the best tradeoffs among them.

Each result defines a box, which reaches from its scores to the worst scores that you'd accept. The
more volume that some results' boxes cover together, the better the choice that they offer. Volumes
are exact, and overlap is counted once.

## From a CSV file to a shortlist
Build the program, and put it on your PATH.

    $ stet build -o tmp/tradeoffs
    $ export PATH="$PWD/tmp:$PATH"

A *batch* of results is a CSV file with a header. Its first column names the designs.

    $ cat examples/spring.csv
    design,delay,memory,cost
    cached,20,400,30
    balanced,40,200,20
    lean,70,100,10
    sharded,30,250,35
    naive,80,300,25
    batched,120,50,5

`--worst` chooses the columns to measure, and gives the worst acceptable score on each. Lower scores
are better. This command asks for two designs, and without `-n` it would pick up to five.

    $ tradeoffs shortlist examples/spring.csv --worst delay=100,memory=500,cost=40 -n 2
    shortlist: 2 of 6 results
    volume: 540,000 of 567,500
    unacceptable: 1

    pick      delay  memory  cost     adds  covered  share
    balanced     40     200    20  360,000  360,000  63.4%
    lean         70     100    10  180,000  540,000  95.2%

Each pick is the result that `adds` the most volume to those before it. Here `balanced` and `lean`
together cover 95.2% of what the whole batch does. One result, `batched`, is unacceptable because
its delay is over 100.

## Seeing what each design contributes
One result *beats* another if it's no worse on any measure, and better on at least one. `volume`
discards the beaten results and measures the rest. A result's `unique` volume is what no other kept
result covers, and `share` is that as a part of the total.

    $ tradeoffs volume examples/spring.csv --worst delay=100,memory=500,cost=40
    volume: 567,500
    results: 4 kept, 1 beaten, 1 unacceptable

    kept      delay  memory  cost   unique  share
    cached       20     400    30   15,000   2.6%
    balanced     40     200    20  127,500  22.5%
    lean         70     100    10  180,000  31.7%
    sharded      30     250    35    7,500   1.3%

    beaten  delay  memory  cost  by
    naive      80     300    25  balanced

    unacceptable  delay  memory  cost  on
    batched         120      50     5  delay

## Comparing batches
`compare` takes two or more batches. `alone` is the volume that no other batch covers. It then lists
each batch's kept results that no other batch matches or beats, with what each by itself `adds` to
the other batches. Those can overlap, so they needn't sum to `alone`.

    $ tradeoffs compare examples/spring.csv examples/autumn.csv --worst delay=100,memory=500,cost=40
    combined volume: 625,250
    unacceptable: 1

    batch                results   volume  share   alone
    examples/spring.csv        6  567,500  90.8%  16,250
    examples/autumn.csv        4  609,000  97.4%  57,750

    only in examples/spring.csv  delay  memory  cost    adds
    cached                          20     400    30  12,500
    sharded                         30     250    35   5,000

    only in examples/autumn.csv  delay  memory  cost    adds
    tuned                           35     180    20  35,250
    streamed                        85      40    15  22,500

## Shaping the shortlist
- Given several files, `shortlist` picks from all of their results, and shows each pick's `batch`.
- `--have FILE` gives the designs that are already in use. They're never picks, but what they cover
  is covered from the start. A `replaced` table lists those that a pick beats.
- `--until N` stops as soon as N% of the total is covered, where N is a whole number from 1 to 100.
  The limit of five then doesn't apply, but `-n` does, and may leave the target `not reached`.
- `--first NAME` makes that result the first pick, and the rest are chosen on top of it. Type the
  whole name as the tables show it, as in `--first 'fast (line 3)'`, or `--first=-O2` if it starts
  with a dash. There's no report if no batch has the name, if the result is unacceptable, is beaten
  or would add no volume, or if the designs in use already reach the target. A message says why.

This example picks from a later batch, on top of the designs in use.

    $ tradeoffs shortlist examples/autumn.csv --have examples/live.csv \
        --worst delay=100,memory=500,cost=40 -n 2
    shortlist: 2 of 4 results
    volume: 584,000 of 609,000
    in use: 1 acceptable, 1 unacceptable, covering 360,000

    pick   delay  memory  cost     adds  covered  share
    lean      70     100    10  180,000  540,000  88.7%
    tuned     35     180    20   44,000  584,000  95.9%

    replaced  delay  memory  cost  by
    balanced     40     200    20  tuned

## Input, exit codes and speed
Scores are signed 64-bit whole numbers. If higher is better on a measure, name it after
`--maximize`, as in `--worst rate=10,cost=40 --maximize rate`. The file `-` is standard input. A
file that's named twice is one batch, so `compare autumn.csv *.csv` sets autumn.csv against the
rest. [NOTES.md](NOTES.md) has the finer rules, such as those for ties and for repeated names.

| Exit code | Meaning |
|-|-|
| 0 | The report was printed, even if a target wasn't reached. |
| 1 | A batch can't be read, or the result that `--first` names can't be picked. |
| 2 | The command line is wrong. |
| 3 | The report can't be written. If it's the help that can't be, the code is 101. |
| 141 | The reader of a pipe went away, as `head` does. |

A thousand unbeaten results on four measures usually take under a second, however many files they
come in. The slowest batches of that size that we could devise took about ten seconds on four cores,
or twenty with as many designs in use. A log of 100,000 trials at ten different points takes well
under a second, and one at a thousand points takes a few seconds.

## Limits
- `--have` takes one file, so with `--have live*.csv` the wildcard's other files become batches.
- The choice is greedy, so another set of the same size may cover more, and `--until` may list more
  designs than the fewest possible.
- A quoted cell can span lines, so two ditto marks (`"`) in a column can hide rows.
- A file that's cut inside its last score is measured as it stands.

## What's proved
These rules about the calculations are proved for every batch. "Volume" means the number of unit
cells that lie in at least one box, as src/cells.stet defines it.

### Reading a batch
- A file's text is accepted exactly when it's well-formed CSV, no heading repeats unless it's blank,
  each measure has a column, and each row has the header's length and a 64-bit score for each
  measure.
- Each row is counted exactly once, as acceptable or not, with the scores that are in its columns.
- A result has a box exactly when all its scores are acceptable. Otherwise, the measures that it
  fails are found. Boxes reach to the worst point, and beat one another just as their scores do.

### Volumes
- A batch's volume is exact, and counts overlap once. So do the `unique`, `adds`, `covered`,
  `alone`, in-use and combined volumes.
- Adding a result never lowers the total, and adding a duplicate never changes it.
- An acceptable result is discarded exactly when another beats it, and discarding loses no volume.
  Kept and beaten results stay in order, and `by` is the first kept result that beats the row.
- A volume is written with all of its digits. A share is never over 100%. It's rounded to the
  nearest 0.1%, but never to nothing or everything.

### The shortlist
- No row of any batch, or of the designs in use, beats a pick.
- Each pick adds some volume to the designs in use and the earlier picks. Unless `--first` named it,
  no other result would add more, and a tie goes to the earliest unbeaten result, by file and then
  by row. A pick's `batch` is the first that holds that very result.
- The list is never longer than was asked. It's shorter only if it has reached its target or covers
  the whole volume, which may be 0.
- A target is called reached exactly when some volume is covered, and at least that share of the
  total. No pick is made after that. A target only cuts the list short, and leaves the total alone.
- With `--first`, the list starts with a result that's shown under that name in the earliest batch
  that has the name, or else there's no report. The total volume and the count of results don't
  change. If it's the very result that would be first anyway, no pick or figure changes.
- Splitting a batch into several files, in order, changes neither the picks' scores nor any volume,
  so long as any `--first` still finds the same row.
- The `replaced` designs are exactly the acceptable ones in use that a pick beats, in order, and
  `by` is the first such pick.

### Several batches
- `shortlist` and `compare` use each file name whole and just once, in the order in which the names
  were first given. `shortlist` leaves out that of `--have`, and `compare` has at least two.
- `compare` sets each batch against all of the others. The tradeoffs that a batch offers alone are
  exactly its kept results that no other batch matches or beats, once each and in order.
- The `unacceptable:` line adds up the batches' unacceptable results, and is empty if none are.

It's also proved that parsing a batch, choosing the picks and making a report always come to an end,
and that no index, lookup or requirement in this program's own code can fail. That doesn't rule out
a slow run, a panic in a library or running out of memory. The depth of the stack, and that the
count of rows fits 64 bits, are checked at run time. All of the proofs rely on the claims of the
libraries, such as what the rows and cells of a CSV file are.

## What's only tested
- The options are read as described, and the calculations get the right files, measures, count,
  target and name.
- Files are read as UTF-8, and a bad one gets the right message, with the right line number.
- Each row gets the right name, and no two in a batch look the same.
- `--first` matches just the names that look alike, whether they're shown or were given in the file.
  It's refused only for the stated reasons, with the right message.
- Naming a batch again leaves the whole report the same.
- Each name, figure and summary line goes whole in its place in the report, and each share is taken
  of the right total.
- The exit codes are as above, and the commands stay quick on large inputs.

The tests in src/scenes/ run all three commands on worked examples, and on small generated batches
whose reports are compared with a model that lists every cell (src/model.tests). test/large.py
checks batches of hundreds against a formula and a second algorithm, and times them. test/ties.py
times logs of 100,000 repeated trials. To check everything, run `stet prove --thorough` and then
`stet test --thorough --scripts`.
