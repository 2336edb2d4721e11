# Reviews

## 2027-01-08, of ee1f85d
No bug found.

### What was tried
- 31,263 runs of the built program against a separate model that uses inclusion and exclusion. They
  had two to four measures, ties, the ends of 64 bits, `--maximize`, one to three files, repeated
  and blank names, `--have`, `--until`, `-n` and `--first`. Every report and exit code agreed.
- README.md's eight examples, and odd, repeated and misplaced options.
- Names that hold control characters, direction marks, accents, emoji or dashes, or that imitate
  `line 3` and `x (line 2)`, in the tables and as `--first`.
- Files with a BOM, CR LF, lone CRs, UTF-16, stray quotes or a second header, and files cut short.
  Links, pipes, names that aren't UTF-8, the program's own output as input, and a full disk.
- Speed. 1,000 unbeaten results in six shapes took at most 6 s, and 300,000 random rows under 1 s.

### For the owner to decide
None of these breaks a stated rule, but each could hurt a user. Unless it says otherwise, a file has
the header `name,a,b`, and the command has `-w a=10,b=10`.

1. **A name that two batches share can put the wrong design first, with no warning.** old.csv has
   `fast,1,8` and `small,8,1`, and new.csv has `fast,3,3`. `shortlist old.csv new.csv -n 1` picks
   new.csv's `fast`, which covers 49. Add `--first fast`, and it picks old.csv's, which covers 18.
   The ticket asks for the earliest file, but also says that naming the result that would be first
   anyway changes nothing (rule 16), and here the two conflict. If old.csv has just `fast,4,4`, the
   run is refused, since `fast` is "beaten by fast in new.csv". The later result can be named only
   by reordering the files, which also changes who wins ties. Should a shared name get a warning?
2. **`--first` tells apart names that a reader can't.** one.csv has `fast,1,8` with a no-break space
   after the name, and the table seems to show `fast`. `shortlist one.csv --first fast` says that no
   batch has that name. With new.csv after it, the same option silently picks new.csv's `fast`,
   though the report shows both under that name. The same happens for `café` with its accent typed
   in the other way. NOTES.md says that spacing and accents must be exact, but within a file such
   names count as alike. Should they here too?
3. **A target is called reached when nothing is acceptable.** `shortlist examples/spring.csv -w
   delay=10,memory=500,cost=40 --until 90`, with 10 mistyped for 100, prints `0 of 6 results`,
   `volume: 0 of 0` and `target: 90% reached`, and exits with 0. A shortlist never says how many of
   the batches' results were unacceptable. Should it?
4. **`--first` refuses some designs that may have been promised,** as NOTES.md already asks. With
   `shortlist examples/spring.csv examples/autumn.csv -w delay=100,memory=500,cost=40`, `--first
   balanced` gives no report, since `tuned` beats it. Nor does `--first tuned` with `--have
   examples/live.csv --until 10`, since the target is already reached. Both messages are clear.
5. **Tens of thousands of tied results take minutes.** Each row was `dI,K,9-K`, with K drawn from 0
   to 9, so there are only ten different points. `volume` took 0.03 s on 1,000 rows and 15 to 19 s
   on 20,000. On 100,000 it was stopped after 400 s, and `shortlist` after 100 s. SPEC.md speaks of
   hundreds of results, so this isn't counted as a bug, but a log of repeated trials could do it.
6. **A file that's cut inside its last score is measured as it stands.** Cut examples/spring.csv
   after `balanced,40,200,2`, and that design is credited with a cost of 2, not 20. CSV needs no
   final line end, so only a warning about its absence could show this.

Cosmetic: a long list is headed `shortlist: 1000 of 1,000 results`, with a comma in just one count.

## 2027-01-08, of e1da378
No bug found. This review looked where the one above didn't, and that one's six cases still stand.

### What was tried
- 450 runs on batches of 50 to 250 rows, against a separate model that keeps each cell as a bit.
  They had two to four measures, `--maximize`, three to five files, `--have`, `--until` and
  `--first`. Every volume, pick, offer and `by` that was compared agreed.
- Input from a terminal, a socket, a named pipe, a non-blocking pipe and a writer that pauses for
  70 s. Closed input and output, a slow reader, one core and a small stack.
- 5,000 files with only 64 open at once, and files named `help`, `~`, `@a`, `a=b.csv` or `-x.csv`.
- Limits split before and after the command, joined and empty values, and ways to slip in a second
  `--have`. Quotes that span rows, commented rows, signed or padded scores, and very long names.
- Speed. A search for the slowest 1,000 results found a `shortlist --until 100` of 13 s, near the
  ten that README.md gives. 5,000 nearly all unbeaten results, alone or against as many, took at
  most 7 s. On 365 files of 300 rows, `compare` took 25 s and `shortlist` 1 s.

### For the owner to decide
None of these breaks a stated rule, but each could mislead a user, and exits with 0. Unless it says
otherwise, a file has the header `name,a,b`, and the command has `-w a=10,b=10`.

1. **`--have live*.csv` takes only the first file as in use.** new.csv has `new,1,6`, live1.csv has
   `old,5,5` and live2.csv has `built,2,2`. In `shortlist new.csv --have live*.csv`, the shell leaves
   live2.csv as a batch, so the first pick is `built`, which is already built. Only the `batch`
   column and the counts show it, though a second `--have` is refused. Should several be allowed?
2. **Ditto marks can swallow a row.** With the header `name,a,b,notes`, take the rows `fast,1,8,ok`,
   `mid,4,4,"`, `best,3,3,"` and `small,8,1,ok`. The two marks make one quoted cell, so `shortlist`
   says `3 of 3 results`, never shows `best`, and picks `mid`, which `best` beats. It's valid CSV,
   and the column isn't printed. Should a cell that spans lines get a warning?
3. **`--until` can ask for more designs than are needed.** With `mid,3,3`, `fast,1,5` and
   `small,5,1`, `shortlist --until 90` picks all three, though `fast` and `small` alone cover 94.2%.
   README.md says that the choice is greedy, but the option was asked for to say "how many are
   enough". Should a pick that the target no longer needs be pointed out?
4. **A name that's repeated within a file is hidden from `--first`.** x.csv has `fast,1,8` and
   `fast,4,4`, which are shown as `fast (line 2)` and `fast (line 3)`. `shortlist x.csv --first
   fast` says that no batch has that name, and offers neither. With y.csv after it, which has
   `fast,8,1`, it silently picks y.csv's. So a second trial of a design changes which file is meant.
5. **A design in use that's past a limit is never listed as replaced.** live.csv has `old,11,5` and
   new.csv has `new,1,4`. `shortlist new.csv --have live.csv` counts `1 unacceptable`, but doesn't
   name `old`, though `new` beats it. The ticket asked for that, but it's the design that most needs
   replacing. `compare new.csv live.csv` shows a volume of 0 for live.csv, with no word of why.
