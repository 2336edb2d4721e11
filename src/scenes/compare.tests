// Worked examples of the compare command.
import server/scenarios { run_command, write_file }
import /src/main { autumn, cheap_batch, printed, quick_batch, refused, spring, with_tool }
import /src/model

test "compare lists what each batch offers alone" with scenarios {
  with_tool(() => {
    second = "design,cost,delay\nsame,5,5\nfaster,7,1\n"
    expect run_command("compare pilot.csv - --worst delay=10,cost=10", second) == printed("""
      combined volume: 45
      unacceptable: 1

      batch      results  volume  share  alone
      pilot.csv        5      39  86.7%      8
      -                2      37  82.2%      6

      only in pilot.csv  delay  cost  adds
      cheap                  8     1     8

      only in -  delay  cost  adds
      faster         1     7     6
      """)
  })
}

test "a batch is compared with all of the others, and not just its neighbors" with scenarios {
  with_tool(() => {
    write_file("middle", "design,delay,cost\nquick,0,9\n")
    write_file("last", "design,delay,cost\nfaster,1,8\nsame,8,1\n")
    expect run_command("compare pilot.csv middle last --worst delay=10,cost=10") == printed("""
      combined volume: 42
      unacceptable: 1

      batch      results  volume  share  alone
      pilot.csv        5      39  92.9%      9
      middle           1      10  23.8%      1
      last             2      32  76.2%      1

      only in pilot.csv  delay  cost  adds
      even                   5     5     9

      only in middle  delay  cost  adds
      quick               0     9     1

      only in last  delay  cost  adds
      faster            1     8     1
      """)
  })
}

test "compare counts the unacceptable results, and a repeated batch's once" with scenarios {
  with_tool(() => {
    write_file("a.csv", "name,a,b\nfast,1,8\nslow,11,5\n")
    write_file("b.csv", "name,a,b\nbig,5,12\nmid,4,4\nhuge,0,20\n")
    expect run_command("compare a.csv b.csv a.csv --worst a=10,b=10") == printed("""
      combined volume: 42
      unacceptable: 3

      batch  results  volume  share  alone
      a.csv        2      18  42.9%      6
      b.csv        3      36  85.7%     24

      only in a.csv  a  b  adds
      fast           1  8     6

      only in b.csv  a  b  adds
      mid            4  4    24
      """)
  })
}

test "a file that's named twice is one batch, and isn't its own rival" with scenarios {
  with_tool(() => {
    write_file("autumn.csv", autumn)
    write_file("spring.csv", spring)
    files = "autumn.csv autumn.csv spring.csv"
    expect run_command("compare {files} --worst delay=100,memory=500,cost=40") == printed("""
      combined volume: 625,250
      unacceptable: 1

      batch       results   volume  share   alone
      autumn.csv        4  609,000  97.4%  57,750
      spring.csv        6  567,500  90.8%  16,250

      only in autumn.csv  delay  memory  cost    adds
      tuned                  35     180    20  35,250
      streamed               85      40    15  22,500

      only in spring.csv  delay  memory  cost    adds
      cached                 20     400    30  12,500
      sharded                30     250    35   5,000
      """)
  })
}

test "a batch keeps the place where it was first named" with scenarios {
  with_tool(() => {
    write_file("a.csv", quick_batch)
    write_file("b.csv", cheap_batch)
    files = "b.csv - a.csv a.csv b.csv b.csv"
    input = "design,delay,cost\nquick,0,9\n"
    expect run_command("compare {files} --worst delay=10,cost=10", input) == printed("""
      combined volume: 41

      batch  results  volume  share  alone
      b.csv        2      33  80.5%      8
      -            1      10  24.4%      2
      a.csv        2      31  75.6%      3

      only in b.csv  delay  cost  adds
      cheap              8     1     8

      only in -  delay  cost  adds
      quick          0     9     2

      only in a.csv  delay  cost  adds
      fast               2     8     3
      """)
  })
}

test "a copy of a file, or another spelling of its name, is a rival" with scenarios {
  with_tool(() => {
    write_file("a.csv", quick_batch)
    write_file("copy.csv", quick_batch)
    other = each("copy.csv", ".//a.csv")
    expect run_command("compare a.csv {other} a.csv --worst delay=10,cost=10") == printed("""
      combined volume: 31

      batch     results  volume   share  alone
      a.csv           2      31  100.0%      0
      {other}        2      31  100.0%      0
      """)
  })
}

test "compare needs two different batches, and can't read standard input twice" with scenarios {
  with_tool(() => {
    write_file("a.csv", quick_batch)
    for files in ["", "-", "a.csv", "a.csv a.csv", "a.csv a.csv a.csv"] {
      expect run_command("compare {files} --worst delay=10,cost=10")
        == refused(2, "FILES: must name at least two batches (see --help)")
    }

    for files in ["- -", "- - -", "- a.csv -", "a.csv - pilot.csv -"] {
      expect run_command("compare {files} --worst delay=10,cost=10", cheap_batch)
        == refused(2, "FILES: can name standard input only once (see --help)")
    }
  })
}

test "files in different folders can be told apart" with scenarios {
  with_tool(() => {
    write_file("mon/results.csv", quick_batch)
    write_file("tue/results.csv", cheap_batch)
    files = "mon/results.csv tue/results.csv"
    expect run_command("compare {files} --worst delay=10,cost=10") == printed("""
      combined volume: 39

      batch            results  volume  share  alone
      mon/results.csv        2      31  79.5%      6
      tue/results.csv        2      33  84.6%      8

      only in mon/results.csv  delay  cost  adds
      fast                         2     8     6

      only in tue/results.csv  delay  cost  adds
      cheap                        8     1     8
      """)
  })
}

test "a batch goes by its whole name, in the report and in messages" with scenarios {
  with_tool(() => {
    name = each(model.batch_names())
    command = "compare '{name}' - --worst delay=10,cost=10"
    write_file(name, quick_batch)
    lines = run_command(command, cheap_batch).stdout.lines().map(line => copy line)
    expect lines[3].starts_with("{name}  ")
    expect lines[6] == "only in {name}  delay  cost  adds"

    write_file(name, "delay\n")
    expect run_command(command) == refused(1, "{name}: the header has no column named cost")
    write_file(name, [0xff])
    expect run_command(command) == refused(1, "{name}: the text isn't UTF-8")
  })
}

test "ties and flat boxes are offered, and an empty batch is listed" with scenarios {
  with_tool(() => {
    write_file("x.csv", "name,a,b\nfast,1,7\ntwin,1,7\nflat,0,10\ndull,6,6\n")
    write_file("empty.csv", "name,a,b\n")
    write_file("y.csv", "name,a,b\nmid,4,4\nsame,4,4\n")
    expect run_command("compare x.csv empty.csv y.csv --worst a=10,b=10") == printed("""
      combined volume: 45

      batch      results  volume  share  alone
      x.csv            4      31  68.9%      9
      empty.csv        0       0   0.0%      0
      y.csv            2      36  80.0%     14

      only in x.csv  a   b  adds
      fast           1   7     9
      twin           1   7     9
      flat           0  10     0

      only in y.csv  a  b  adds
      mid            4  4    14
      same           4  4    14
      """)
  })
}
