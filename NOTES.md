# Notes

## Rules that must always hold
1. The volume is exact, however large, and space that several results cover is counted once.
2. Adding a result never lowers the total, and adding a duplicate never changes it.
3. An acceptable result is discarded only if another beats it, and discarding loses no volume.
4. No result of any file that's given, including the designs in use, beats a pick on the shortlist.
5. Each pick adds some volume to the designs in use and the earlier picks. Unless `--first` named
   it, it adds at least as much as any other result would have.
6. A batch is credited with a tradeoff of its own only if no other batch matches or beats it.
7. Each row of a batch is counted exactly once, as kept, beaten or unacceptable.
8. No two results of a batch are shown under the same name.
9. Each different name of a file is one batch. So naming a batch again never changes what `compare`
   or `shortlist` reports, and batches with different names are never merged.
10. Splitting a batch into several files, in order, never changes the picks' scores or any volume.
    Names go by the file, so any `--first` has to name the same row as before.
11. A target only decides where the shortlist ends. It's called reached exactly when it is, which is
    never while nothing is covered, and no pick is made after that.
12. `--first` only decides how the shortlist starts. The result that it names, in the earliest file
    that has the name, is the first pick, or else there's no report. The total volume and the count
    of results never change, and nothing does if that result would be first anyway.

## Other rules
### Files
- Column names are matched by case, in any order, and spaces around names and cells are ignored,
  except that none may stand outside a quoted cell. A measure's name can't contain a comma.
- One bad score, row of the wrong length or repeated column name refuses the whole run. Blank
  headings may repeat, and empty lines are skipped. A file with only a header is an empty batch.
- A message names the line of the file that's at fault, counting empty lines and those inside quoted
  cells. A row that spans lines goes by its first, in messages and in names, except that a misplaced
  quote or CR is reported on its own line.
- Only the first bad file is reported. `--have` is read after the batches, and `--first` is looked
  for after that.
- Files' names are compared exactly as typed, so a copy, a link or `./live.csv` is another batch
  than `live.csv`, even beside `--have live.csv`. `shortlist` needs one batch besides the file of
  `--have`, and `-` can be named only once.

### Results
- A result that's worse than the worst acceptable point on any measure is left out of every volume,
  and isn't an error.
- A score that equals the worst is acceptable, but its box has no volume, so it's never shortlisted.
  `compare` may still list such a result as its batch's own, adding 0.
- Results with the same scores are all kept, and each has a unique volume of 0. At most one of them
  is shortlisted, and `--first` may name any of them.
- Deleting a row can cost less than its `unique` volume, if a result that it had beaten takes its
  place.
- A result is called `line N` if its name is blank or invisible, or the first column is a measure.
  A name gets `(line N)` after it if it looks like another row's, with or without that row's line
  number. Names look alike if they differ only in spacing, invisible characters, which control
  character they hold or how an accent was typed. Case and alphabet count as differences.

### The shortlist's options
- A second `--have` or `--first` is refused even if it has the same value. If `-n` or `--until` is
  given again, the last one counts.
- The designs in use are left out of `adds`, and included in the other volumes. The `in use:` line
  counts every row of `--have`, beaten or not, and is there even if it has none. Any acceptable one
  can be `replaced`, even if it has no volume or another design in use beats it.
- `--until` goes by the exact volumes, and not the rounded share. The pick of `--first` counts
  toward it, and toward `-n`.
- `--first` matches any name that looks alike, and doesn't search the designs in use. A file has the
  name if a row is shown under it, or was given it there, unless it's blank. If the earliest such
  file shows no row under it, it's refused, and the message offers the shown names of the first two
  rows that were given it.
- A refusal of `--first` names the first result that beats the named one, or else the first design
  in use that matches or beats it.

### Reports
- Tables follow the order of the file, apart from the picks. A table with no rows is left out.
- A batch is shown under its whole name, as typed, except that a table shows a control character or
  a byte that isn't UTF-8 as a replacement mark.
- The shortlist has `batch` columns only if two or more batches remain, once repeats and the file of
  `--have` are left out. An empty batch counts, and a result keeps the name that it has in its file.
- The `unacceptable:` line counts a repeated batch once, and leaves out the designs in use.
- Volumes have commas between their thousands, and counts have none.
- A share that would round to nothing or everything shows as `<0.1%` or `>99.9%`. A share of no
  volume is `-`.
