// Worked examples of the volume command.
import server/scenarios { run_command, write_file }
import /src/main { printed, with_tool }

test "volume accounts for every result" with scenarios {
  with_tool(() => {
    expect run_command("volume pilot.csv --worst delay=10,cost=10") == printed("""
      volume: 39
      results: 3 kept, 1 beaten, 1 unacceptable

      kept   delay  cost  unique  share
      fast       2     8       6  15.4%
      even       5     5       9  23.1%
      cheap      8     1       8  20.5%

      beaten  delay  cost  by
      dull        5     7  even

      unacceptable  delay  cost  on
      slow             11     0  delay
      """)
  })
}

test "results have different names after an empty line" with scenarios {
  with_tool(() => {
    input = "design,delay,cost\n\nx,2,8\nx,5,5\nx (line 4),8,1\n"
    expect run_command("volume - --worst delay=10,cost=10", input) == printed("""
      volume: 39
      results: 3 kept, 0 beaten, 0 unacceptable

      kept                 delay  cost  unique  share
      x (line 3)               2     8       6  15.4%
      x (line 4)               5     5       9  23.1%
      x (line 4) (line 5)      8     1       8  20.5%
      """)
  })
}

test "a measure can be maximized" with scenarios {
  with_tool(() => {
    input = "name,rate,cost\na,9,4\nb,8,4\nc,1,11\n"
    expect run_command("volume - -w rate=2 -w cost=10 --maximize rate", input) == printed("""
      volume: 42
      results: 1 kept, 1 beaten, 1 unacceptable

      kept  rate  cost  unique   share
      a        9     4      42  100.0%

      beaten  rate  cost  by
      b          8     4  a

      unacceptable  rate  cost  on
      c                1    11  rate, cost
      """)
  })
}

test "ties and flat boxes are kept, and have no unique volume" with scenarios {
  with_tool(() => {
    write_file(
      "t.csv",
      """
        design,rate,cost
        dull,5,6
        twin,6,4
        fast,9,7
        again,6,4
        edge,2,0
        poor,1,11
        dear,12,13

        """,
    )
    expect run_command("volume t.csv --worst rate=2,cost=10 --maximize rate") == printed("""
      volume: 33
      results: 4 kept, 1 beaten, 2 unacceptable

      kept   rate  cost  unique  share
      twin      6     4       0   0.0%
      fast      9     7       9  27.3%
      again     6     4       0   0.0%
      edge      2     0       0   0.0%

      beaten  rate  cost  by
      dull       5     6  twin

      unacceptable  rate  cost  on
      poor             1    11  rate, cost
      dear            12    13  cost
      """)
  })
}

test "a volume can be past 64 bits, and a share is never rounded away" with scenarios {
  with_tool(() => {
    input = "name,a,b,c,d\nwide,0,0,0,1\nthin,999999,999999,999999,0\n"
    command = "volume - --worst a=1000000,b=1000000,c=1000000,d=1000000"
    expect run_command(command, input) == printed("""
      volume: 999,999,000,000,000,000,000,001
      results: 2 kept, 0 beaten, 0 unacceptable

      kept       a       b       c  d                           unique   share
      wide       0       0       0  1  999,998,999,999,999,999,000,001  >99.9%
      thin  999999  999999  999999  0                                1   <0.1%
      """)
  })
}
