# tradeoffs

Measures competing designs by the exact volume that they dominate. Each result is scored on two to
four measures, and defines a box that reaches to the worst acceptable point. The more that a batch's
boxes cover together, the better its tradeoffs.

Build it with `stet build -o tmp/tradeoffs`, and put that on your PATH.

## Input
A batch is a CSV file with a header, such as [examples/spring.csv](examples/spring.csv), or `-` for
standard input. The first column names the designs. `--worst` chooses the columns to measure, and
gives the worst acceptable score on each. Scores are signed 64-bit whole numbers. Lower is better,
except on the measures that `--maximize` names, as in `--worst rate=10,cost=40 --maximize rate`.

One result *beats* another if it's no worse on any measure, and better on at least one.

## Commands
`volume` discards the beaten results and measures the rest. A result's `unique` volume is what no
other kept result covers, and `share` is that as a part of the total.

    $ tradeoffs volume examples/spring.csv --worst delay=100,memory=500,cost=40
    volume: 567,500
    results: 4 kept, 1 beaten, 1 unacceptable

    kept      delay  memory  cost   unique  share
    cached       20     400    30   15,000   2.6%
    balanced     40     200    20  127,500  22.5%
    lean         70     100    10  180,000  31.7%
    sharded      30     250    35    7,500   1.3%

    beaten  delay  memory  cost  by
    naive      80     300    25  balanced

    unacceptable  delay  memory  cost  on
    batched         120      50     5  delay

`shortlist` picks up to `-n` results (five by default), each time the one that adds the most volume.
That's a greedy choice, so another set of the same size may cover more. If any of the batches'
results are unacceptable, a line says how many, here and in `compare`. It counts a repeated batch
once, and leaves out the designs in use.

    $ tradeoffs shortlist examples/spring.csv --worst delay=100,memory=500,cost=40 -n 2
    shortlist: 2 of 6 results
    volume: 540,000 of 567,500
    unacceptable: 1

    pick      delay  memory  cost     adds  covered  share
    balanced     40     200    20  360,000  360,000  63.4%
    lean         70     100    10  180,000  540,000  95.2%

Given several files, it picks from all of their results together, and shows each pick's `batch`. A
tie goes to the earlier file, and then the earlier row. A name that's given again is one batch, as
in `compare`.

    $ tradeoffs shortlist examples/spring.csv examples/autumn.csv \
        --worst delay=100,memory=500,cost=40 -n 3
    shortlist: 3 of 10 results
    volume: 606,500 of 625,250
    unacceptable: 1

    pick      batch                delay  memory  cost     adds  covered  share
    tuned     examples/autumn.csv     35     180    20  416,000  416,000  66.5%
    lean      examples/spring.csv     70     100    10  168,000  584,000  93.4%
    streamed  examples/autumn.csv     85      40    15   22,500  606,500  97.0%

`--have FILE` gives the designs that are already in use. They're never picks, but what they cover is
covered from the start, so it's left out of `adds` and included in the other volumes. The `replaced`
table lists those that a pick beats, with the first such pick. If the same name is among the files,
as in `shortlist *.csv --have live.csv`, it isn't a batch. At least one batch must remain, `--have`
can be given only once, and so can `-`.

    $ tradeoffs shortlist examples/autumn.csv --have examples/live.csv \
        --worst delay=100,memory=500,cost=40 -n 2
    shortlist: 2 of 4 results
    volume: 584,000 of 609,000
    in use: 1 acceptable, 1 unacceptable, covering 360,000

    pick   delay  memory  cost     adds  covered  share
    lean      70     100    10  180,000  540,000  88.7%
    tuned     35     180    20   44,000  584,000  95.9%

    replaced  delay  memory  cost  by
    balanced     40     200    20  tuned

`--until N` takes a whole percentage from 1 to 100, and stops as soon as at least that much of the
total is covered. It goes by the exact volumes, and not the rounded share. The limit of five doesn't
apply, but `-n` does if it's given, and may end the list with the target `not reached`. No target
is reached if the total volume is 0. The exit code is still 0.

    $ tradeoffs shortlist examples/spring.csv --worst delay=100,memory=500,cost=40 --until 98
    shortlist: 3 of 6 results
    volume: 560,000 of 567,500
    unacceptable: 1
    target: 98% reached

    pick      delay  memory  cost     adds  covered  share
    balanced     40     200    20  360,000  360,000  63.4%
    lean         70     100    10  180,000  540,000  95.2%
    cached       20     400    30   20,000  560,000  98.7%

`--first NAME` makes that result the first pick, even if another would add more, and the rest are
chosen on top of it. It counts toward `-n` and `--until` like any pick, and can be given only once.
NAME is a whole name as the tables show it, as in `--first 'fast (line 3)'`, or `--first=-O2` if it
starts with a dash. Names match if they look alike, whatever their spacing, their invisible
characters or how an accent was typed, but case counts. The designs in use aren't searched.

A file has a name if a row is shown under it, or was given it in the file. Only the earliest such
file counts, even if a later one's result is better. If a row there is shown under the name, that
row is meant. Otherwise the name is refused, and the message offers the shown names of the first two
rows that were given it, such as `fast (line 2)` and `fast (line 3)`.

    $ tradeoffs shortlist examples/spring.csv --worst delay=100,memory=500,cost=40 \
        --first cached -n 3
    shortlist: 3 of 6 results
    volume: 560,000 of 567,500
    unacceptable: 1

    pick      delay  memory  cost     adds  covered  share
    cached       20     400    30   80,000   80,000  14.1%
    lean         70     100    10  330,000  410,000  72.2%
    balanced     40     200    20  150,000  560,000  98.7%

There's also no report, and a message says why, if no batch has the name, if the result is
unacceptable, is beaten or would add no volume, or if the designs in use already reach the target of
`--until`.

    $ tradeoffs shortlist examples/spring.csv --worst delay=100,memory=500,cost=40 --first naive
    tradeoffs: can't put naive first: it's beaten by balanced in examples/spring.csv

`compare` takes two or more batches. `alone` is the volume that no other batch covers. It then lists
each batch's kept results that no other batch matches or beats, with what each by itself `adds` to
the other batches. Those can overlap, so they needn't sum to `alone`.

    $ tradeoffs compare examples/spring.csv examples/autumn.csv --worst delay=100,memory=500,cost=40
    combined volume: 625,250
    unacceptable: 1

    batch                results   volume  share   alone
    examples/spring.csv        6  567,500  90.8%  16,250
    examples/autumn.csv        4  609,000  97.4%  57,750

    only in examples/spring.csv  delay  memory  cost    adds
    cached                          20     400    30  12,500
    sharded                         30     250    35   5,000

    only in examples/autumn.csv  delay  memory  cost    adds
    tuned                           35     180    20  35,250
    streamed                        85      40    15  22,500

A file that's named more than once is one batch, in the place where it was first named, so
`compare autumn.csv *.csv` sets autumn.csv against the rest. At least two batches must remain, and
`-` can be named only once. Names are compared exactly as typed: a copy, a link or another spelling
such as `./autumn.csv` is another batch, and so a rival.

The exit code is 1 for a batch that can't be read or a `--first` that can't be picked, 2 for a bad
command line and 3 for a report that can't be written (101 if it's the help). It's 141 if the reader
of a pipe goes away, as with `| head`.

A thousand unbeaten results on four measures usually take under a second, however many files they
come in. The slowest batches of that size that we could devise took about ten seconds on four cores,
or twenty with as many designs in use. Repeats cost little: a log of 100,000 trials at ten different
points takes well under a second, and one at a thousand points takes a few seconds.

## Limits
- `--have` takes one file, so with `--have live*.csv` the wildcard's other files become batches.
- `--until` may list more designs than the fewest possible, since the choice is greedy.
- A quoted cell can span lines, so two ditto marks (`"`) in a column can hide rows.
- A file that's cut inside its last score is measured as it stands.

## What's proved, and what's tested
The rules below are proved for every batch. "Volume" means the number of unit cells that lie in at
least one box, as src/cells.stet defines it. The proofs cover the calculations. Handing them the
right files and options, and putting their answers in the right places in a report, is only tested.

Reading a batch:
- A file's text is accepted exactly when it's well-formed CSV, no heading repeats unless it's blank,
  each measure has a column, and each row has the header's length and a 64-bit score for each
  measure.
- Each row after the header is counted exactly once, as acceptable or not. Each of its scores is the
  number in that measure's column.
- A result has a box exactly when all its scores are acceptable. Otherwise, the measures that it
  fails are found. The box's sides are the distances to the worst point, and boxes beat one another
  just as their scores do.

Volumes:
- A batch's volume is exact, and counts overlap once. So do the `unique`, `adds`, `covered`,
  `alone`, in-use and combined volumes. `unique` is measured among the kept results only.
- Adding a result never lowers the total, and adding a duplicate never changes it.
- An acceptable result is discarded exactly when another beats it, and discarding loses no volume.
  Kept and beaten results stay in the order of the file, and `by` is the first kept result that
  beats the row.
- A volume is written with all of its digits. A share is never over 100%. It's rounded to the
  nearest 0.1%, but never to nothing or everything.

The shortlist:
- No row of any batch, or of the designs in use, beats a pick.
- Each pick adds some volume to the designs in use and the earlier picks. Unless `--first` named it,
  no other result would add more, and a tie goes to the earliest unbeaten result, by file and then
  by row.
- The list is never longer than was asked. It's shorter only if it has reached its target or
  covers the whole volume, which may be 0.
- A target is called reached exactly when some volume is covered, and at least that share of the
  total. No pick is made after that. A target only cuts the list short, and leaves the total as it
  is.
- With `--first`, the list starts with a result that's shown under that name in the earliest batch
  that has the name, or else there's no report. The total volume and the count of results don't
  change. Whether two names match is only tested, and so is recording the names that a file gave to
  rows that are shown under others.
- If `--first` finds the result that would be first anyway, no pick, volume or replaced design
  changes, nor whether the target is reached. But if an earlier batch has a result of the same name,
  `--first` finds that one instead, and the report can change.
- Splitting a batch into several files, in order, changes neither the picks' scores nor any volume.
  Splitting can change a name such as `line 4`, so any `--first` must still find the same row.
- The `replaced` designs are exactly the acceptable ones in use that a pick beats, in order, and
  `by` is the first such pick.
- A pick's `batch` is the first that has a result with its name and scores.

Several batches:
- `shortlist` and `compare` use each batch name whole and just once, in the order in which the names
  were first given. `shortlist` leaves out the name given to `--have`, and `compare` has at least
  two.
- `compare` sets each batch against all of the others. The tradeoffs that a batch offers alone are
  exactly its kept results that no other batch matches or beats, once each and in order.
- The `unacceptable:` line adds up the batches' unacceptable results, and is empty if there are
  none. That it's put in the reports is only tested.

It's also proved that parsing a batch and making a report always come to an end, and that no index,
lookup or requirement in this program's own code can fail. That doesn't say how long a run takes, or
rule out a panic in a library or running out of memory. Two things are checked at run time instead:
the depth of the stack, and that the count of rows fits 64 bits. All of the proofs rely on the
claims of the libraries, such as what the rows and cells of a CSV file are.

These are only tested:
- Reading the options, including the default of five picks and the refusals.
- That the calculations get the right files, designs in use, measures, count, target and name, and
  that each batch name goes with its own file's results.
- That `--first` matches just the names that look alike, that it's refused only for the reasons
  under Commands, which reason is given, and which names are offered.
- That naming a batch again leaves the whole report of `compare` or `shortlist` the same.
- Reading a file as UTF-8, which message an invalid file gets, and the line that it names.
- The names that results are given, and that no two in a batch look the same.
- The layout of the reports in src/report.stet: that each name and proved figure goes whole in its
  own row and column, that each share is taken of the right total, and the summary's lines.
- The exit codes.

The tests run all three commands on generated batches, and compare all that they print, apart from
padding, with a model that lists every cell (src/model.tests). Those have up to 12 rows and two to
four measures, any of which may be maximized. `compare` gets two to four of them and `shortlist` one
to four, with awkward file names that may repeat, and with or without designs in use and a target.
Each row of one or two batches is also tried as `--first`, and src/first_pick.tests tries it on generated
files whose names repeat or look alike.
Names and line numbers are checked on generated files with empty lines and cells that span lines.
Fixed examples check the padding, and test/large.py checks batches of hundreds against a formula and
a second algorithm. It also checks that `compare` and `shortlist` stay quick when the results come
in hundreds of files. test/ties.py checks that all three commands stay quick on drawn logs of
100,000 rows that repeat a few points.
