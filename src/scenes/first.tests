// Worked examples of shortlist --first.
import server/scenarios { CommandResult, run_command, write_file }
import /src/main { printed, refused, spring, with_tool }
import /src/model

fn not_first(name: Str, reason: Str) -> CommandResult {
  refused(1, "can't put {name} first: {reason}")
}

test "the named result is picked first, and the rest are chosen around it" with scenarios {
  with_tool(() => {
    write_file("spring.csv", spring)
    command = "shortlist spring.csv --worst delay=100,memory=500,cost=40"
    expect run_command("{command} --first cached -n 3") == printed("""
      shortlist: 3 of 6 results
      volume: 560,000 of 567,500
      unacceptable: 1

      pick      delay  memory  cost     adds  covered  share
      cached       20     400    30   80,000   80,000  14.1%
      lean         70     100    10  330,000  410,000  72.2%
      balanced     40     200    20  150,000  560,000  98.7%
      """)
    expect run_command("{command} --first balanced -n 2") == printed("""
      shortlist: 2 of 6 results
      volume: 540,000 of 567,500
      unacceptable: 1

      pick      delay  memory  cost     adds  covered  share
      balanced     40     200    20  360,000  360,000  63.4%
      lean         70     100    10  180,000  540,000  95.2%
      """)
  })
}

test "--first means the result in the earliest file that has the name" with scenarios {
  with_tool(() => {
    write_file("a.csv", "design,delay,cost\nmid,4,4\nedge,8,1\n")
    write_file("b.csv", "design,delay,cost\nedge,1,7\nnear,3,5\n")
    command = "shortlist a.csv b.csv --worst delay=10,cost=10 --first edge"
    expect run_command(command) == printed("""
      shortlist: 4 of 4 results
      volume: 53 of 53

      pick  batch  delay  cost  adds  covered   share
      edge  a.csv      8     1    18       18   34.0%
      near  b.csv      3     5    25       43   81.1%
      edge  b.csv      1     7     6       49   92.5%
      mid   a.csv      4     4     4       53  100.0%
      """)

    // The later one doesn't stand in for one that's refused.
    write_file("a.csv", "design,delay,cost\nedge,11,12\n")
    expect run_command(command)
      == not_first("edge", "its row in a.csv is unacceptable on delay, cost")
    write_file("a.csv", "design,delay,cost\nedge,1,8\n")
    expect run_command(command) == not_first("edge", "it's beaten by edge in b.csv")
  })
}

test "a second trial doesn't make --first take a later file's design" with scenarios {
  with_tool(() => {
    write_file("x.csv", "name,a,b\nfast,1,8\nfast,4,4\n")
    write_file("y.csv", "name,a,b\nfast,8,1\n")
    options = "--worst a=10,b=10 --first fast"
    expect run_command("shortlist {each("x.csv y.csv", "x.csv")} {options}")
      == not_first("fast", "in x.csv it needs a line number, as in fast (line 2) or fast (line 3)")
    expect run_command("shortlist y.csv x.csv {options}") == printed("""
      shortlist: 3 of 3 results
      volume: 48 of 48

      pick           batch  a  b  adds  covered   share
      fast           y.csv  8  1    18       18   37.5%
      fast (line 3)  x.csv  4  4    24       42   87.5%
      fast (line 2)  x.csv  1  8     6       48  100.0%
      """)
  })
}

test "the named result counts toward the target, and can replace a design in use" with scenarios {
  with_tool(() => {
    write_file("new.csv", "design,delay,cost\nmid,4,4\nquick,1,6\ncheap,8,1\n")
    write_file("live.csv", "design,delay,cost\nold,5,7\nspare,6,5\n")
    options = "--worst delay=10,cost=10 --first mid --have live.csv --until 85"
    expect run_command("shortlist new.csv {options}") == printed("""
      shortlist: 2 of 3 results
      volume: 48 of 54
      in use: 2 acceptable, 0 unacceptable, covering 23
      target: 85% reached

      pick   delay  cost  adds  covered  share
      mid        4     4    13       36  66.7%
      quick      1     6    12       48  88.9%

      replaced  delay  cost  by
      old           5     7  mid
      spare         6     5  mid
      """)
  })
}

test "--first can name the later of two equal results" with scenarios {
  with_tool(() => {
    write_file("t.csv", "design,rate,cost\nfast,9,8\nfast,9,8\neven,6,4\n")
    command = "shortlist t.csv --worst rate=0,cost=10 --maximize rate"
    expect run_command("{command} --first 'fast (line 3)' -n 1 --until 50") == printed("""
      shortlist: 1 of 3 results
      volume: 18 of 42
      target: 50% not reached

      pick           rate  cost  adds  covered  share
      fast (line 3)     9     8    18       18  42.9%
      """)
    expect run_command("{command} --first fast")
      == not_first("fast", "in t.csv it needs a line number, as in fast (line 2) or fast (line 3)")
  })
}

test "--first takes a name as the tables show it" with scenarios {
  with_tool(() => {
    (label, typed, shown) = each(
      ("", "line 3", "line 3"),
      ("-O2", "-O2", "-O2"),
      ("a=b", "a=b", "a=b"),
      ("a\tb", "a\u{fffd}b", "a\u{fffd}b"),
      ("a\tb", "a\tb", "a\u{fffd}b"),
      ("a\u{200e}b", "ab", "ab"),
      ("end", "end ", "end"),
    )
    input = "design,delay,cost\nmid,4,4\n{label},8,1\n"
    run = run_command("shortlist - -w delay=10,cost=10 -n 1 '--first={typed}'", input)
    expect model.unpadded(run.stdout).ends_with("\n{shown} 8 1 18 18 42.9%\n")
  })
}

test "--first doesn't tell apart names that look alike" with scenarios {
  with_tool(() => {
    write_file("one.csv", "name,a,b\nfast\u{a0},1,8\n")
    write_file("new.csv", "name,a,b\nfast,3,3\n")
    expect run_command("shortlist one.csv new.csv -w a=10,b=10 --first fast -n 1") == printed("""
      shortlist: 1 of 2 results
      volume: 18 of 53

      pick   batch    a  b  adds  covered  share
      fast\u{a0}  one.csv  1  8    18       18  34.0%
      """)

    write_file("one.csv", "name,a,b\nmid,4,4\ncaf\u{e9},1,8\n")
    expect run_command("shortlist one.csv -w a=10,b=10 --first cafe\u{301}") == printed("""
      shortlist: 2 of 2 results
      volume: 42 of 42

      pick  a  b  adds  covered   share
      caf\u{e9}  1  8    18       18   42.9%
      mid   4  4    24       42  100.0%
      """)
  })
}

test "--first needs a whole name in the right case, and doesn't search --have" with scenarios {
  with_tool(() => {
    write_file("new.csv", "design,delay,cost\nmid,4,4\nQuick,1,6\nquicker,0,8\n")
    write_file("live.csv", "design,delay,cost\nquick,7,2\n")
    files = each("new.csv", "live.csv new.csv")
    name = each("quick", "", "m id", "line 2", "mid (line 2)", `12" disk`)
    expect run_command(
      "shortlist {files} --worst delay=10,cost=10 --first '{name}' --have live.csv"
    ) == not_first(name, "no batch has a result of that name")
  })
}

test "--first is refused if the result is unacceptable, beaten or adds nothing" with scenarios {
  with_tool(() => {
    write_file("t.csv", "design,delay,cost\nmid,4,4\nbatched,12,1\ndull,4,5\nflat,0,10\n")
    command = "shortlist t.csv --worst delay=10,cost=10 --first"
    expect run_command("{command} batched")
      == not_first("batched", "its row in t.csv is unacceptable on delay")
    expect run_command("{command} dull") == not_first("dull", "it's beaten by mid in t.csv")
    expect run_command("{command} flat")
      == not_first("flat", "it has no volume, since one of its scores equals the worst")
    expect run_command("{command} mid --have -", "design,delay,cost\nold,4,{each(3, 4)}\n")
      == not_first("mid", "it adds nothing to old, which is in use")
  })
}

test "--first is refused if the target is reached before any pick" with scenarios {
  with_tool(() => {
    write_file("a.csv", "design,delay,cost\nnew,0,0\n")
    write_file("live.csv", "design,delay,cost\nold,5,0\n")
    command = "shortlist a.csv --worst delay=10,cost=10 --have live.csv"
    expect run_command("{command} --until 50 --first new")
      == not_first("new", "the designs in use already reach the target")
    expect run_command("{command} --until 51 --first new") == run_command("{command} --until 51")
  })
}

test "--first can be given only once" with scenarios {
  with_tool(() => {
    write_file("t.csv", "design,delay,cost\nmid,4,4\nquick,1,6\n")
    earlier = each("--first mid", "--first=mid", "--first quick")
    expect run_command("shortlist t.csv --worst delay=10,cost=10 {earlier} --first quick")
      == refused(2, "--first can be given only once (see --help)")
  })
}

test "--first takes a line number if the first column is a measure" with scenarios {
  with_tool(() => {
    write_file("t.csv", "\u{feff}b,note,a\r\n4,ok,4\r\n8,\"slow, but small\",-2\r\n4,again,4\r\n")
    expect run_command("shortlist t.csv --worst a=10,b=10 --first 'line 3'") == printed("""
      shortlist: 2 of 3 results
      volume: 48 of 48

      pick     a  b  adds  covered   share
      line 3  -2  8    24       24   50.0%
      line 2   4  4    24       48  100.0%
      """)
  })
}

test "a refusal names the first of the results that beat it, in any file" with scenarios {
  with_tool(() => {
    write_file("x.csv", "name,a,b\nfast,1,7\ntwin,1,7\nflat,0,10\ndull,6,6\n")
    write_file("y.csv", "name,a,b\nmid,4,4\nsame,4,4\n")
    expect run_command("shortlist x.csv y.csv --worst a=10,b=10 --first dull")
      == not_first("dull", "it's beaten by mid in y.csv")
  })
}

test "a refusal names the design in use that matches the result" with scenarios {
  with_tool(() => {
    write_file("y.csv", "name,a,b\nmid,4,4\nsame,4,4\n")
    write_file("live.csv", "name,a,b\nspare,1,9\nbuilt,4,4\n")
    command = "shortlist y.csv --worst a=10,b=10 --have live.csv --first same"
    expect run_command(command) == not_first("same", "it adds nothing to built, which is in use")
  })
}

test "a reached target is the reason, even if the result would add the rest" with scenarios {
  with_tool(() => {
    write_file("new.csv", "name,a,b\nnew,0,0\n")
    write_file("live.csv", "name,a,b\nold,5,0\n")
    command = "shortlist new.csv --worst a=10,b=10 --have live.csv --until 50 --first new"
    expect run_command(command) == not_first("new", "the designs in use already reach the target")
  })
}
