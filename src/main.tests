// Runs the real main on a simulated machine. This file has the shared fixtures, and the tests of
// what the commands have in common. Each command's own tests are in src/scenes/.
import server/scenarios { CommandResult, run_command, start_command, write_file }
import ./model

// From a worst point of 10 and 10, the first three are boxes of 8 by 2, 5 by 5 and 2 by 9.
pub const pilot = """
  design,delay,cost
  fast,2,8
  even,5,5
  cheap,8,1
  dull,5,7
  slow,11,0
  """

pub const autumn = """
  design,delay,memory,cost
  tuned,35,180,20
  lean,70,100,10
  mirrored,25,450,35
  streamed,85,40,15
  """

pub const spring = """
  design,delay,memory,cost
  cached,20,400,30
  balanced,40,200,20
  lean,70,100,10
  sharded,30,250,35
  naive,80,300,25
  batched,120,50,5
  """

pub const quick_batch = "design,delay,cost\nfast,2,8\neven,5,5\n"
pub const cheap_batch = "design,delay,cost\ncheap,8,1\nsame,5,5\n"

// Each scene starts with the file pilot.csv.
pub fn with_tool(scene: fn()) {
  scenarios.run(main, autostart: false, files: [("pilot.csv", pilot)], scene)
}

pub fn printed(lines: Str) -> CommandResult { CommandResult { stdout: "{lines}\n" } }

pub fn refused(exit_code: u8, message: Str) -> CommandResult {
  CommandResult { exit_code, stderr: "tradeoffs: {message}\n" }
}

test "the help shows several files, --have, --until and --first" with scenarios {
  with_tool(() => {
    help = run_command(each("--help", "shortlist --help")).stdout
    expect help.contains("FILES...") and help.contains("--have") and help.contains("--until")
    expect help.contains("--first")
  })
}

test "only shortlist takes its options" with scenarios {
  with_tool(() => {
    command = each("volume pilot.csv", "compare pilot.csv -")
    option = each("--have", "--until", "--first")
    expect run_command("{command} {option} 50 -w delay=10,cost=10")
      == refused(2, "unknown option {option} (see --help)")
  })
}

test "every count is written in plain digits, however large" with scenarios {
  with_tool(() => {
    write_file("log", "a,b\n" + "1,1\n2,2\n101,1\n".repeat(1000))
    (command, counts): (Text, List<Text>) = each(
      ("volume log", ["1000 kept, 1000 beaten, 1000 unacceptable"]),
      ("compare log ./log", ["unacceptable: 2000", "\nlog 3000 9,801"]),
      (
        "shortlist log --have ./log",
        ["0 of 3000 results", "unacceptable: 1000", "2000 acceptable, 1000 unacceptable"],
      ),
    )

    report = model.unpadded(run_command("{command} -w a=100,b=100").stdout)
    expect report.contains("volume: 9,801")
    for count in counts { expect report.contains(count) }
  })
}

test "an empty batch has no volume" with scenarios {
  with_tool(() => {
    expect run_command("volume - -w a=1,b=1", "a,b\n")
      == printed("volume: 0\nresults: 0 kept, 0 beaten, 0 unacceptable")
    expect run_command("shortlist - -w a=1,b=1", "a,b\n")
      == printed("shortlist: 0 of 0 results\nvolume: 0 of 0")
  })
}

test "bad input exits with 1, and says where it is" with scenarios {
  with_tool(() => {
    expect run_command("volume x -w a=1,b=1") == refused(1, `"x": no such file or folder`)
    expect run_command("volume pilot.csv -w a=1,b=1")
      == refused(1, "pilot.csv: the header has no column named a")
    expect run_command("volume - -w a=1,b=1", "a,b\n1,2.5\n")
      == refused(1, "-: line 2: b must be a 64-bit whole number, but is 2.5")
    expect run_command("volume - -w a=1,b=1", "a,b\n1\n")
      == refused(1, "-: line 2: a row has a different number of cells than the header")
    expect run_command("volume - -w a=1,b=1", [0xff]) == refused(1, "-: the text isn't UTF-8")
  })
}

test "a message counts empty lines, and the lines of a quoted cell" with scenarios {
  with_tool(() => {
    input = "design,delay,cost,note\nfast,2,8,\"ran\ntwice\"\n\neven,5,5,ok\ncheap,8,1.5,ok\n"
    expect run_command("volume - --worst delay=10,cost=10", input)
      == refused(1, "-: line 6: cost must be a 64-bit whole number, but is 1.5")
  })
}

test "one bad batch refuses the whole run" with scenarios {
  with_tool(() => {
    write_file("bad", "delay,cost\n1,2\n3,\n")
    write_file("other", pilot)
    files = each(
      "bad pilot.csv other",
      "pilot.csv bad other",
      "pilot.csv other bad",
      "pilot.csv pilot.csv bad bad",
    )
    expect run_command("{each("compare", "shortlist")} {files} -w delay=10,cost=10")
      == refused(1, `bad: line 3: cost must be a 64-bit whole number, but is ""`)
  })
}

test "a bad command line exits with 2" with scenarios {
  with_tool(() => {
    expect run_command("volume pilot.csv")
      == refused(2, "--worst needs two to four measures, but has 0 (see --help)")
    expect run_command("volume pilot.csv -w delay=10,cost") == refused(
      2,
      "--worst needs NAME=N, where N is a 64-bit whole number, but has cost (see --help)",
    )
    expect run_command("volume pilot.csv -w cost=10 -w cost=9")
      == refused(2, "--worst names cost twice (see --help)")
    expect run_command("volume pilot.csv -w delay=10,cost=10 --maximize Cost")
      == refused(2, "--maximize names Cost, which isn't in --worst (see --help)")
    expect run_command("shortlist pilot.csv -w delay=10,cost=10 -n 0").exit_code == 2
    expect run_command("--help").stdout.contains("usage")
  })
}

test "a reader that goes away ends the tool with 141" with scenarios {
  with_tool(() => {
    process = start_command("volume pilot.csv -w delay=10,cost=10")
    process.close_output()
    expect process.wait_for_exit(1m) == 141
  })
}

test "damaged input is either refused or measured" (position: u16, new_byte: u8?) {
  var input = copy pilot.bytes
  index = Int(position) % input.size
  if new_byte is some(byte) { input[index] = byte } else { input.truncate(index) }

  chosen = measures.parse(["delay=10,cost=10"], [])
  batch = batches.parse("pilot.csv", input.utf8_lossy(), chosen) catch _ { return }
  expect report.volume(batch, chosen).starts_with("volume: ")
}
