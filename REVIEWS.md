# Reviews

## 2027-01-08, of ee1f85d
No bug found.

### What was tried
- 31,263 runs of the built program against a separate model that uses inclusion and exclusion. They
  had two to four measures, ties, the ends of 64 bits, `--maximize`, one to three files, repeated
  and blank names, `--have`, `--until`, `-n` and `--first`. Every report and exit code agreed.
- README.md's eight examples, and odd, repeated and misplaced options.
- Names that hold control characters, direction marks, accents, emoji or dashes, or that imitate
  `line 3` and `x (line 2)`, in the tables and as `--first`.
- Files with a BOM, CR LF, lone CRs, UTF-16, stray quotes or a second header, and files cut short.
  Links, pipes, names that aren't UTF-8, the program's own output as input, and a full disk.
- Speed. 1,000 unbeaten results in six shapes took at most 6 s, and 300,000 random rows under 1 s.

### For the owner to decide
None of these breaks a stated rule, but each could hurt a user. Unless it says otherwise, a file has
the header `name,a,b`, and the command has `-w a=10,b=10`.

1. **A name that two batches share can put the wrong design first, with no warning.** old.csv has
   `fast,1,8` and `small,8,1`, and new.csv has `fast,3,3`. `shortlist old.csv new.csv -n 1` picks
   new.csv's `fast`, which covers 49. Add `--first fast`, and it picks old.csv's, which covers 18.
   The ticket asks for the earliest file, but also says that naming the result that would be first
   anyway changes nothing (rule 16), and here the two conflict. If old.csv has just `fast,4,4`, the
   run is refused, since `fast` is "beaten by fast in new.csv". The later result can be named only
   by reordering the files, which also changes who wins ties. Should a shared name get a warning?
2. **`--first` tells apart names that a reader can't.** one.csv has `fast,1,8` with a no-break space
   after the name, and the table seems to show `fast`. `shortlist one.csv --first fast` says that no
   batch has that name. With new.csv after it, the same option silently picks new.csv's `fast`,
   though the report shows both under that name. The same happens for `café` with its accent typed
   in the other way. NOTES.md says that spacing and accents must be exact, but within a file such
   names count as alike. Should they here too?
3. **A target is called reached when nothing is acceptable.** `shortlist examples/spring.csv -w
   delay=10,memory=500,cost=40 --until 90`, with 10 mistyped for 100, prints `0 of 6 results`,
   `volume: 0 of 0` and `target: 90% reached`, and exits with 0. A shortlist never says how many of
   the batches' results were unacceptable. Should it?
4. **`--first` refuses some designs that may have been promised,** as NOTES.md already asks. With
   `shortlist examples/spring.csv examples/autumn.csv -w delay=100,memory=500,cost=40`, `--first
   balanced` gives no report, since `tuned` beats it. Nor does `--first tuned` with `--have
   examples/live.csv --until 10`, since the target is already reached. Both messages are clear.
5. **Tens of thousands of tied results take minutes.** Each row was `dI,K,9-K`, with K drawn from 0
   to 9, so there are only ten different points. `volume` took 0.03 s on 1,000 rows and 15 to 19 s
   on 20,000. On 100,000 it was stopped after 400 s, and `shortlist` after 100 s. SPEC.md speaks of
   hundreds of results, so this isn't counted as a bug, but a log of repeated trials could do it.
6. **A file that's cut inside its last score is measured as it stands.** Cut examples/spring.csv
   after `balanced,40,200,2`, and that design is credited with a cost of 2, not 20. CSV needs no
   final line end, so only a warning about its absence could show this.

Cosmetic: a long list is headed `shortlist: 1000 of 1,000 results`, with a comma in just one count.
