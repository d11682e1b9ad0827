// The table of when to watch, which --site adds.
import server/scenarios { CommandResult, run_command }
import ../main { with_tool }
import ./inputs { earth, halley, phaethon, swift_tuttle, thatcher }

test "a site adds a table of when to watch, with a new row where the Moon rises or sets"
    with scenarios {
  input = earth + halley + swift_tuttle + thatcher + phaethon
  options = "--year 2027 --site 51.5,-0.1"
  with_tool(() => {
    expect run_command(options, input: input) == CommandResult {
      stdout: """
        Closest approaches
        Body                Planet  Distance AU  From Sun AU  Leg       Earth passes  Day
        1P/Halley           Earth      0.063814        0.986  outbound  2027-05-08    128
        109P/Swift-Tuttle   Earth      0.000440        1.014  outbound  2027-08-12    224
        C/1861 G1 Thatcher  Earth      0.002005        1.003  inbound   2027-04-22    112
        3200 Phaethon       Earth      0.019470        0.980  inbound   2027-12-15    349

        Possible showers, within 0.1 AU of Earth's orbit
        Date        Day  Body                Distance AU  RA deg  Dec deg  Speed km/s  Entry km/s
        2027-04-22  112  C/1861 G1 Thatcher     0.002005   272.0     33.5        47.1        48.4
        2027-05-08  128  1P/Halley              0.063814   338.3      1.4        66.5        67.4
        2027-08-12  224  109P/Swift-Tuttle      0.000440    45.8     57.7        59.4        60.4
        2027-12-15  349  3200 Phaethon          0.019470   114.6     32.7        33.8        35.6

        When to watch from 51.5,-0.1 (UTC)
        Earth passes      Body                From              To     Best   Height deg  Moon
        2027-04-22 14:20  C/1861 G1 Thatcher  2027-04-22 20:40  21:40  21:40          22  down
        2027-04-22 14:20  C/1861 G1 Thatcher  2027-04-22 21:50  03:20  03:20          70   94%
        2027-05-08 20:52  1P/Halley           2027-05-09 02:30  02:40  02:40          12  down
        2027-08-12 16:51  109P/Swift-Tuttle   2027-08-12 21:00  00:10  00:10          45   84%
        2027-08-12 16:51  109P/Swift-Tuttle   2027-08-13 00:20  03:10  03:10          68  down
        2027-12-15 03:02  3200 Phaethon       2027-12-14 18:20  06:30  01:40          71   97%

        """,
    }
  })
}

test "a southern site has a shower that's too low" with scenarios {
  input = earth + halley + swift_tuttle
  options = "--year 2027 --limit 0.2 --site -33.9,151.2"
  with_tool(() => {
    expect run_command(options, input: input) == CommandResult {
      stdout: """
        Closest approaches
        Body               Planet  Distance AU  From Sun AU  Leg       Earth passes  Day
        1P/Halley          Earth      0.063814        0.986  outbound  2027-05-08    128
        1P/Halley          Earth      0.151296        1.029  inbound   2027-10-25    298
        109P/Swift-Tuttle  Earth      0.000440        1.014  outbound  2027-08-12    224

        Possible showers, within 0.2 AU of Earth's orbit
        Date        Day  Body               Distance AU  RA deg  Dec deg  Speed km/s  Entry km/s
        2027-05-08  128  1P/Halley             0.063814   338.3      1.4        66.5        67.4
        2027-08-12  224  109P/Swift-Tuttle     0.000440    45.8     57.7        59.4        60.4
        2027-10-25  298  1P/Halley             0.151296    97.1     19.4        65.9        66.8

        When to watch from -33.9,151.2 (UTC)
        Earth passes      Body               From              To     Best   Height deg  Moon
        2027-05-08 20:52  1P/Halley          2027-05-08 16:20  19:30  19:30          46  down
        2027-08-12 16:51  109P/Swift-Tuttle  too low
        2027-10-25 03:10  1P/Halley          2027-10-25 14:00  16:30  16:30          32  down
        2027-10-25 03:10  1P/Halley          2027-10-25 16:40  18:00  17:50          37   18%

        """,
    }
  })
}

test "a site is shown as typed, and a shower can be high enough only by day" with scenarios {
  input = earth
    + "comet 2P/Encke q=0.3359 e=0.8483 i=11.78 node=334.57 peri=186.55\n"
    + swift_tuttle
    + phaethon
  options = "--year 2028 --limit 0.2 --site 37.30,-121.6 --horizon 30"
  with_tool(() => {
    expect run_command(options, input: input) == CommandResult {
      stdout: """
        Closest approaches
        Body               Planet  Distance AU  From Sun AU  Leg       Earth passes  Day
        2P/Encke           Earth      0.172957        1.018  outbound  2028-06-30    182
        2P/Encke           Earth      0.191358        0.983  inbound   2028-11-07    312
        109P/Swift-Tuttle  Earth      0.000440        1.014  outbound  2028-08-11    224
        3200 Phaethon      Earth      0.019470        0.980  inbound   2028-12-14    349

        Possible showers, within 0.2 AU of Earth's orbit
        Date        Day  Body               Distance AU  RA deg  Dec deg  Speed km/s  Entry km/s
        2028-06-30  182  2P/Encke              0.172957    86.0     27.7        29.3        31.3
        2028-08-11  224  109P/Swift-Tuttle     0.000440    45.8     57.7        59.4        60.4
        2028-11-07  312  2P/Encke              0.191358    53.2     27.2        29.2        31.2
        2028-12-14  349  3200 Phaethon         0.019470   114.6     32.7        33.8        35.6

        When to watch from 37.30,-121.6 (UTC)
        Earth passes      Body               From              To     Best   Height deg  Moon
        2028-06-30 18:13  2P/Encke           daytime
        2028-08-11 23:00  109P/Swift-Tuttle  2028-08-12 07:40  12:10  12:10          64   60%
        2028-11-07 07:45  2P/Encke           2028-11-07 03:50  04:30  04:30          39  down
        2028-11-07 07:45  2P/Encke           2028-11-07 04:40  13:10  08:20          80   76%
        2028-12-14 09:11  3200 Phaethon      2028-12-14 05:20  13:50  10:00          85  down
        2028-12-14 09:11  3200 Phaethon      2028-12-14 14:00  14:10  14:00          43    3%

        """,
    }
  })
}

test "near a pole a night may never be dark, or be dark from one noon to the next" with scenarios {
  input = earth + halley + swift_tuttle + phaethon
  options = "--year 2027 --site 82.5,-62.5 --horizon 26"
  with_tool(() => {
    expect run_command(options, input: input) == CommandResult {
      stdout: """
        Closest approaches
        Body               Planet  Distance AU  From Sun AU  Leg       Earth passes  Day
        1P/Halley          Earth      0.063814        0.986  outbound  2027-05-08    128
        109P/Swift-Tuttle  Earth      0.000440        1.014  outbound  2027-08-12    224
        3200 Phaethon      Earth      0.019470        0.980  inbound   2027-12-15    349

        Possible showers, within 0.1 AU of Earth's orbit
        Date        Day  Body               Distance AU  RA deg  Dec deg  Speed km/s  Entry km/s
        2027-05-08  128  1P/Halley             0.063814   338.3      1.4        66.5        67.4
        2027-08-12  224  109P/Swift-Tuttle     0.000440    45.8     57.7        59.4        60.4
        2027-12-15  349  3200 Phaethon         0.019470   114.6     32.7        33.8        35.6

        When to watch from 82.5,-62.5 (UTC)
        Earth passes      Body               From              To     Best   Height deg  Moon
        2027-05-08 20:52  1P/Halley          too low
        2027-08-12 16:51  109P/Swift-Tuttle  never dark
        2027-12-15 03:02  3200 Phaethon      2027-12-14 16:10  16:20  16:10          26   99%
        2027-12-15 03:02  3200 Phaethon      2027-12-14 20:10  16:00  04:40          40   97%

        """,
    }
  })
}

test "a night can reach across New Year, and a shower can have no radiant" with scenarios {
  input = "planet Earth a=1 e=0 i=0 node=0 peri=0\n"
    + "comet Late q=0.89602 e=0.8 i=70 node=279.97 peri=140\n"
    + "comet Early q=0.89602 e=0.8 i=70 node=280.2 peri=140\n"
    + "asteroid Twin q=0.999995 e=0.00001 i=0.0005 node=40.0002 peri=60\n"
  options = "--year 2027 --limit 0.000003 --site 48,0"
  with_tool(() => {
    expect run_command(options, input: input) == CommandResult {
      stdout: """
        Closest approaches
        Body   Planet  Distance AU  From Sun AU  Leg       Earth passes  Day
        Late   Earth      0.000000        1.000  outbound  2028-01-01      1
        Early  Earth      0.000000        1.000  outbound  2027-01-01      1
        Twin   Earth      0.000000        1.000  inbound   2027-11-01    305

        Possible showers, within 0.000003 AU of Earth's orbit
        Date        Day  Body   Distance AU  RA deg  Dec deg  Speed km/s  Entry km/s
        2027-01-01    1  Early     0.000000   242.5     40.5        41.1        42.6
        2027-11-01  305  Twin      0.000000       -        -         0.0        11.1
        2028-01-01    1  Late      0.000000   242.4     40.5        41.1        42.6

        When to watch from 48,0 (UTC)
        Earth passes      Body   From              To     Best   Height deg  Moon
        2027-01-01 03:39  Early  2026-12-31 17:40  17:50  17:40          12  down
        2027-01-01 03:39  Early  2027-01-01 01:00  01:50  01:50          16  down
        2027-01-01 03:39  Early  2027-01-01 02:00  06:30  06:30          58   35%
        2027-11-01 07:55  Twin   no radiant
        2028-01-01 04:12  Late   2027-12-31 17:40  17:50  17:40          12   13%
        2028-01-01 04:12  Late   2028-01-01 01:00  06:30  06:30          58  down

        """,
    }
  })
}

test "wide and accented names line up in all three tables" with scenarios {
  input = earth
    + "comet \u{7d2b}\u{91d1}\u{5c71} q=0.959516 e=0.963226 i=113.4538 node=139.3812 peri=152.9822\n"
    + "comet Va\u{308}isa\u{308}la\u{308} q=0.9207 e=0.983465 i=79.7733 node=31.8674 peri=213.4496\n"
  options = "--year 2027 --site 60.2,24.9 --horizon 20 --zone +3"
  with_tool(() => {
    expect run_command(options, input: input) == CommandResult {
      stdout: """
        Closest approaches (UTC+03:00)
        Body     Planet  Distance AU  From Sun AU  Leg       Earth passes  Day
        \u{7d2b}\u{91d1}\u{5c71}   Earth      0.000440        1.014  outbound  2027-08-12    224
        Va\u{308}isa\u{308}la\u{308}  Earth      0.002005        1.003  inbound   2027-04-22    112

        Possible showers, within 0.1 AU of Earth's orbit (UTC+03:00)
        Date        Day  Body     Distance AU  RA deg  Dec deg  Speed km/s  Entry km/s
        2027-04-22  112  Va\u{308}isa\u{308}la\u{308}     0.002005   272.0     33.5        47.1        48.4
        2027-08-12  224  \u{7d2b}\u{91d1}\u{5c71}      0.000440    45.8     57.7        59.4        60.4

        When to watch from 60.2,24.9 (UTC+03:00)
        Earth passes      Body     From              To     Best   Height deg  Moon
        2027-04-22 17:20  Va\u{308}isa\u{308}la\u{308}  2027-04-22 23:00  00:10  00:10          34  down
        2027-04-22 17:20  Va\u{308}isa\u{308}la\u{308}  2027-04-23 00:20  03:40  03:40          58   95%
        2027-08-12 19:51  \u{7d2b}\u{91d1}\u{5c71}   2027-08-12 23:40  23:50  23:50          41   83%
        2027-08-12 19:51  \u{7d2b}\u{91d1}\u{5c71}   2027-08-13 00:00  03:10  03:10          61  down

        """,
    }
  })
}

test "with no showers, a site adds nothing" with scenarios {
  input = earth + halley
  options = "--year 2027 --limit 0.01 --site 0,-180"
  with_tool(() => {
    expect run_command(options, input: input) == CommandResult {
      stdout: """
        Closest approaches
        Body       Planet  Distance AU  From Sun AU  Leg       Earth passes  Day
        1P/Halley  Earth      0.063814        0.986  outbound  2027-05-08    128

        No orbit comes within 0.01 AU of Earth's.

        """,
    }
  })
}
