// Worked examples of the shortlist command, with --have and --until.
import server/scenarios { run_command, write_file }
import /src/main { autumn, pilot, printed, refused, spring, with_tool }

test "shortlist shows what each pick adds" with scenarios {
  with_tool(() => {
    expect run_command("shortlist pilot.csv --worst delay=10,cost=10 -n 2") == printed("""
      shortlist: 2 of 5 results
      volume: 33 of 39
      unacceptable: 1

      pick   delay  cost  adds  covered  share
      even       5     5    25       25  64.1%
      cheap      8     1     8       33  84.6%
      """)
  })
}

test "the shortlist has five picks by default, and a tie goes to the earlier row" with scenarios {
  with_tool(() => {
    input = "name,x,y\na,6,1\nb,5,2\nc,4,3\nd,3,4\ne,2,5\nf,1,6\n"
    expect run_command("shortlist - -w x=0,y=0 --maximize x,y", input) == printed("""
      shortlist: 5 of 6 results
      volume: 20 of 21

      pick  x  y  adds  covered  share
      c     4  3    12       12  57.1%
      e     2  5     4       16  76.2%
      a     6  1     2       18  85.7%
      b     5  2     1       19  90.5%
      d     3  4     1       20  95.2%
      """)
  })
}

test "a long list's count has no comma" with scenarios {
  with_tool(() => {
    rows = List.filled_by(1000, at => "d{at},{at % 10},{9 - at % 10}\n")
    write_file("log.csv", "name,a,b\n{rows.join("")}")
    expect run_command("shortlist log.csv --worst a=10,b=10 -n 2") == printed("""
      shortlist: 2 of 1000 results
      volume: 39 of 55

      pick  a  b  adds  covered  share
      d4    4  5    30       30  54.5%
      d7    7  2     9       39  70.9%
      """)
  })
}

test "shortlist picks from several batches, and a tie goes to the earlier file" with scenarios {
  with_tool(() => {
    write_file("autumn.csv", autumn)
    write_file("spring.csv", spring)
    files = each("spring.csv autumn.csv", "spring.csv autumn.csv spring.csv")
    options = "--worst delay=100,memory=500,cost=40 -n 3"
    expect run_command("shortlist {files} {options}") == printed("""
      shortlist: 3 of 10 results
      volume: 606,500 of 625,250
      unacceptable: 1

      pick      batch       delay  memory  cost     adds  covered  share
      tuned     autumn.csv     35     180    20  416,000  416,000  66.5%
      lean      spring.csv     70     100    10  168,000  584,000  93.4%
      streamed  autumn.csv     85      40    15   22,500  606,500  97.0%
      """)
  })
}

test "a pick keeps the name that it has in its own file" with scenarios {
  with_tool(() => {
    write_file("other", "design,delay,cost\nx,8,1\n,2,8\n")
    input = "design,cost,delay\nx,5,5\nx,9,0\n"
    expect run_command("shortlist - other --worst delay=10,cost=10", input) == printed("""
      shortlist: 4 of 4 results
      volume: 41 of 41

      pick        batch  delay  cost  adds  covered   share
      x (line 2)  -          5     5    25       25   61.0%
      x           other      8     1     8       33   80.5%
      line 3      other      2     8     6       39   95.1%
      x (line 3)  -          0     9     2       41  100.0%
      """)
  })
}

test "shortlist needs a batch, and can't read standard input twice" with scenarios {
  with_tool(() => {
    expect run_command("shortlist -w delay=10,cost=10")
      == refused(2, "shortlist needs at least one batch to pick from (see --help)")
    expect run_command("shortlist {each("- -", "- pilot.csv -")} -w delay=10,cost=10", pilot)
      == refused(2, "standard input can be named only once (see --help)")
  })
}

test "the picks add to the designs in use, and may replace them" with scenarios {
  with_tool(() => {
    write_file("autumn.csv", autumn)
    write_file("live.csv", "design,delay,memory,cost\nbalanced,40,200,20\nbatched,120,50,5\n")
    files = each("autumn.csv", "live.csv autumn.csv")
    options = "--worst delay=100,memory=500,cost=40 --have live.csv -n 2"
    expect run_command("shortlist {files} {options}") == printed("""
      shortlist: 2 of 4 results
      volume: 584,000 of 609,000
      in use: 1 acceptable, 1 unacceptable, covering 360,000

      pick   delay  memory  cost     adds  covered  share
      lean      70     100    10  180,000  540,000  88.7%
      tuned     35     180    20   44,000  584,000  95.9%

      replaced  delay  memory  cost  by
      balanced     40     200    20  tuned
      """)
  })
}

test "a design in use is replaced by the first pick that beats it" with scenarios {
  with_tool(() => {
    write_file("a.csv", "design,delay,cost\nt1,2,6\nt2,8,1\nt3,5,5\n")
    write_file("b.csv", "design,delay,cost\nt1,6,3\nt2,11,0\n")
    write_file("live.csv", "design,delay,cost\nold,7,7\nsame,8,1\nolder,3,8\nhuge,1,12\n")
    files = "b.csv a.csv live.csv b.csv"
    expect run_command("shortlist {files} --worst delay=10,cost=10 --have live.csv") == printed("""
      shortlist: 3 of 5 results
      volume: 49 of 49
      unacceptable: 1
      in use: 3 acceptable, 1 unacceptable, covering 29

      pick  batch  delay  cost  adds  covered   share
      t1    a.csv      2     6    13       42   85.7%
      t1    b.csv      6     3     6       48   98.0%
      t3    a.csv      5     5     1       49  100.0%

      replaced  delay  cost  by  batch
      old           7     7  t1  a.csv
      older         3     8  t1  a.csv
      """)
  })
}

test "another spelling of the file in use is a batch, which adds nothing" with scenarios {
  with_tool(() => {
    expect run_command("shortlist ./pilot.csv --have pilot.csv -w delay=10,cost=10") == printed("""
      shortlist: 0 of 5 results
      volume: 39 of 39
      unacceptable: 1
      in use: 4 acceptable, 1 unacceptable, covering 39
      """)
  })
}

test "--have takes one file, which can't be the only batch" with scenarios {
  with_tool(() => {
    write_file("live.csv", "design,delay,cost\nold,5,0\n")
    worst = "--worst delay=10,cost=10"
    for files in ["", "live.csv", "live.csv live.csv"] {
      expect run_command("shortlist {files} {worst} --have live.csv")
        == refused(2, "shortlist needs at least one batch to pick from (see --help)")
    }

    for files in ["-", "pilot.csv -"] {
      expect run_command("shortlist {files} {worst} --have -", pilot)
        == refused(2, "standard input can be named only once (see --help)")
    }

    for earlier in ["--have live.csv", "--have=other", "--have -"] {
      expect run_command("shortlist {earlier} pilot.csv {worst} --have live.csv")
        == refused(2, "--have can be given only once (see --help)")
    }

    // After --, this is just a file's name.
    write_file("--have", pilot)
    expect run_command("shortlist {worst} --have live.csv -- --have").exit_code == 0
  })
}

test "a bad file of designs in use exits with 1, and is named" with scenarios {
  with_tool(() => {
    command = "shortlist pilot.csv --have live -w delay=10,cost=10"
    expect run_command(command) == refused(1, `"live": no such file or folder`)
    write_file("live", "delay\n")
    expect run_command(command) == refused(1, "live: the header has no column named cost")
  })
}

test "a target goes by the exact volumes, and not the rounded share" with scenarios {
  with_tool(() => {
    input = "design,delay,cost\nwide,5,5\nfast,0,20\ncheap,84,0\n"
    expect run_command("shortlist - --worst delay=100,cost=100 --until 95", input) == printed("""
      shortlist: 2 of 3 results
      volume: 9,425 of 9,505
      target: 95% reached

      pick  delay  cost   adds  covered  share
      wide      5     5  9,025    9,025  95.0%
      fast      0    20    400    9,425  99.2%
      """)
  })
}

test "a target lifts the limit of five, but not that of -n" with scenarios {
  with_tool(() => {
    input = "design,delay,cost\n" + List.filled_by(10, at => "s{at},{at},{9 - at}\n").join("")
    command = "shortlist - --worst delay=10,cost=10 --until 95"
    expect run_command(command, input) == printed("""
      shortlist: 8 of 10 results
      volume: 53 of 55
      target: 95% reached

      pick  delay  cost  adds  covered  share
      s4        4     5    30       30  54.5%
      s7        7     2     9       39  70.9%
      s1        1     8     6       45  81.8%
      s2        2     7     2       47  85.5%
      s5        5     4     2       49  89.1%
      s8        8     1     2       51  92.7%
      s0        0     9     1       52  94.5%
      s3        3     6     1       53  96.4%
      """)
    expect run_command("{command} -n 2", input) == printed("""
      shortlist: 2 of 10 results
      volume: 39 of 55
      target: 95% not reached

      pick  delay  cost  adds  covered  share
      s4        4     5    30       30  54.5%
      s7        7     2     9       39  70.9%
      """)

    // The last of each counts, and a target that the last pick meets is reached.
    expect run_command("shortlist - -n 2 --until 1 -w delay=10,cost=10 -n 8 --until 95", input)
      == run_command(command, input)
  })
}

test "a target can be reached with no picks" with scenarios {
  with_tool(() => {
    write_file("a.csv", "design,delay,cost\nnew,0,0\n")
    command = "shortlist a.csv --worst delay=10,cost=10 --have - --until 50"
    expect run_command(command, "design,delay,cost\nold,5,0\n") == printed("""
      shortlist: 0 of 1 result
      volume: 50 of 100
      in use: 1 acceptable, 0 unacceptable, covering 50
      target: 50% reached
      """)
  })
}

test "a target isn't reached if there's no volume" with scenarios {
  with_tool(() => {
    write_file("t.csv", "name,a,b\nslow,11,5\nbig,5,12\n")
    expect run_command("shortlist t.csv --worst a=10,b=10 --until 90") == printed("""
      shortlist: 0 of 2 results
      volume: 0 of 0
      unacceptable: 2
      target: 90% not reached
      """)

    write_file("t.csv", "name,a,b\nnew,0,0\n")
    expect run_command("shortlist t.csv --worst a=0,b=10 --until 100")
      == printed("shortlist: 0 of 1 result\nvolume: 0 of 0\ntarget: 100% not reached")

    // The count of unacceptable results leaves out the designs in use.
    write_file("t.csv", "name,a,b\nedge,10,5\n")
    write_file("live.csv", "name,a,b\nold,11,5\n")
    expect run_command("shortlist t.csv --worst a=10,b=10 --until 1 --have live.csv") == printed("""
      shortlist: 0 of 1 result
      volume: 0 of 0
      in use: 0 acceptable, 1 unacceptable, covering 0
      target: 1% not reached
      """)
  })
}

test "a target is a whole percentage from 1 to 100" with scenarios {
  with_tool(() => {
    command = "shortlist pilot.csv -w delay=10,cost=10 --until"
    for target in ["0", "101", "-5"] {
      expect run_command("{command} {target}")
        == refused(2, "--until must be 1 to 100 (see --help)")
    }

    for target in ["95.5", "95%", "all", "''"] {
      expect run_command("{command} {target}")
        == refused(2, "--until has to be an integer (see --help)")
    }
  })
}

test "tied, beaten and flat designs in use can all be replaced" with scenarios {
  with_tool(() => {
    write_file("new.csv", "name,a,b\nmid,4,4\ntwin,4,4\nquick,1,6\n")
    write_file("live.csv", "name,a,b\nold,5,7\nold,5,7\nworse,6,8\nflat,10,6\n")
    expect run_command("shortlist new.csv --worst a=10,b=10 --have live.csv") == printed("""
      shortlist: 2 of 3 results
      volume: 48 of 48
      in use: 4 acceptable, 0 unacceptable, covering 15

      pick   a  b  adds  covered   share
      mid    4  4    21       36   75.0%
      quick  1  6    12       48  100.0%

      replaced       a  b  by
      old (line 2)   5  7  mid
      old (line 3)   5  7  mid
      worse          6  8  mid
      flat          10  6  mid
      """)
  })
}
