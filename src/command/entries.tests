// Which approaches get an entry in the first table.
import server/scenarios { CommandResult, run_command }
import ../main { with_tool }
import ./inputs { earth, halley }

test "each planet gets its closest approach, and any others inside the limit" with scenarios {
  with_tool(() => {
    expect run_command("earth mars halley --limit 0.2 --samples 64") == CommandResult {
      stdout: """
        Closest approaches
        Body       Planet  Distance AU  From Sun AU  Leg       Earth passes  Day
        1P/Halley  Earth      0.063814        0.986  outbound  2027-05-08    128
        1P/Halley  Earth      0.151296        1.029  inbound   2027-10-25    298
        1P/Halley  Mars       0.061921        1.491  inbound

        Possible showers, within 0.2 AU of Earth's orbit
        Date        Day  Body       Distance AU  RA deg  Dec deg  Speed km/s  Entry km/s
        2027-05-08  128  1P/Halley     0.063814   338.3      1.4        66.5        67.4
        2027-10-25  298  1P/Halley     0.151296    97.1     19.4        65.9        66.8

        """,
    }
  })
}

test "a second approach gets its entry and its shower, though its dip is narrow" with scenarios {
  input = earth + "comet Grazer q=0.990085 e=0.973266 i=0.2496 node=51.8787 peri=355.9826\n"
  with_tool(() => {
    expect run_command("--year 2027 --samples {each(1024, 1025, 3000)}", input: input)
      == CommandResult {
        stdout: """
          Closest approaches
          Body    Planet  Distance AU  From Sun AU  Leg       Earth passes  Day
          Grazer  Earth      0.000251        0.990  outbound  2027-11-11    315
          Grazer  Earth      0.000568        0.991  inbound   2027-11-07    311

          Possible showers, within 0.1 AU of Earth's orbit
          Date        Day  Body    Distance AU  RA deg  Dec deg  Speed km/s  Entry km/s
          2027-11-07  311  Grazer     0.000568   320.9    -16.2        12.0        16.3
          2027-11-11  315  Grazer     0.000251   318.1    -17.1        12.0        16.3

          """,
      }
  })
}

test "a narrow dip gets its entry and its shower on either leg" with scenarios {
  input = earth
    + "comet May q=1.013176 e=0.956315 i=4.2195 node=162.4907 peri=86.0634\n"
    + "comet June q=1.008829 e=0.670409 i=0.9511 node=213.8835 peri=38.2022\n"
  with_tool(() => {
    expect run_command("--year 2027 --samples {each(1024, 1025, 3000)}", input: input)
      == CommandResult {
        stdout: """
          Closest approaches
          Body  Planet  Distance AU  From Sun AU  Leg       Earth passes  Day
          May   Earth      0.073140        1.022  inbound   2027-05-19    139
          May   Earth      0.074716        1.017  outbound  2027-06-07    158
          June  Earth      0.008271        1.014  inbound   2027-05-24    144
          June  Earth      0.012409        1.012  outbound  2027-06-10    161

          Possible showers, within 0.1 AU of Earth's orbit
          Date        Day  Body  Distance AU  RA deg  Dec deg  Speed km/s  Entry km/s
          2027-05-19  139  May      0.073140   167.8      2.7        12.3        16.6
          2027-05-24  144  June     0.008271   170.1      0.6         9.2        14.4
          2027-06-07  158  May      0.074716   156.4      9.8        12.1        16.4
          2027-06-10  161  June     0.012409   159.1      5.6         9.0        14.3

          """,
      }
  })
}

test "a narrow dip gets its entry for a retrograde orbit, and for one inside Earth's"
    with scenarios {
  input = earth
    + "comet Retrograde q=0.964638 e=0.603915 i=177.17017 node=123.9588 peri=335.9959\n"
    + "comet Inside q=0.40784 e=0.428215 i=4.234254 node=110.5119 peri=232.9573\n"
  with_tool(() => {
    expect run_command("--year 2027 --samples {each(1024, 1025, 3000)}", input: input)
      == CommandResult {
        stdout: """
          Closest approaches
          Body        Planet  Distance AU  From Sun AU  Leg       Earth passes  Day
          Retrograde  Earth      0.003954        0.986  outbound  2027-01-28     28
          Retrograde  Earth      0.033738        0.975  inbound   2027-03-02     61
          Inside      Earth      0.041325        0.976  outbound  2027-02-12     43
          Inside      Earth      0.067121        1.010  inbound   2027-03-13     72

          Possible showers, within 0.1 AU of Earth's orbit
          Date        Day  Body        Distance AU  RA deg  Dec deg  Speed km/s  Entry km/s
          2027-01-28   28  Retrograde     0.003954   219.3    -17.0        67.9        68.8
          2027-02-12   43  Inside         0.041325   271.1    -34.3         8.8        14.2
          2027-03-02   61  Retrograde     0.033738   246.2    -23.0        68.2        69.1
          2027-03-13   72  Inside         0.067121   236.7    -24.4         8.1        13.7

          """,
      }
  })
}

test "a narrow dip gets its entry for a planet other than Earth" with scenarios {
  input = "planet Jupiter a=5.202887 e=0.048386 i=1.3044 node=100.4739 peri=274.2546\n"
    + "comet Family q=4.95747 e=0.599197 i=4.2247542 node=100.4739 peri=213.5753\n"
  with_tool(() => {
    expect run_command("--year 2027 --limit 0.5 --samples {each(1024, 1025, 3000)}", input: input)
      == CommandResult {
        stdout: """
          Closest approaches
          Body    Planet   Distance AU  From Sun AU  Leg       Earth passes  Day
          Family  Jupiter     0.024085        5.196  inbound
          Family  Jupiter     0.182019        4.965  outbound

          No planet is named Earth, so there are no dates or showers.

          """,
      }
  })
}

test "there's no entry where the distance only levels off, or a dip is outside the limit"
    with scenarios {
  input = earth
    + "comet No dip q=0.990085 e=0.973266 i=0.28 node=51.8787 peri=355.9826\n"
    + "comet Outside q=1.008829 e=0.670409 i=0.9511 node=213.8835 peri=38.2022\n"
  with_tool(() => {
    expect run_command("--year 2027 --limit 0.01 --samples {each(1024, 1025, 3000)}", input: input)
      == CommandResult {
        stdout: """
          Closest approaches
          Body     Planet  Distance AU  From Sun AU  Leg       Earth passes  Day
          No dip   Earth      0.000280        0.990  outbound  2027-11-11    315
          Outside  Earth      0.008271        1.014  inbound   2027-05-24    144

          Possible showers, within 0.01 AU of Earth's orbit
          Date        Day  Body     Distance AU  RA deg  Dec deg  Speed km/s  Entry km/s
          2027-05-24  144  Outside     0.008271   170.1      0.6         9.2        14.4
          2027-11-11  315  No dip      0.000280   318.1    -17.2        12.0        16.3

          """,
      }
  })
}

test "near twins get their nearest approach first, and then the other" with scenarios {
  input = "planet A q=1000       e=0.99 i=0 node=0 peri=0\n"
    + "comet  B q=1000.00001 e=0.99 i=0 node=0 peri=0.00000008\n"
  with_tool(() => {
    rows = run_command("", input: input).stdout.lines().filter(line => line.starts_with("B "))
    expect rows.map(row => row.words().list()[2]) == ["0.000003", "0.000010"]
    expect every index, from_sun in [97_967.0, 1021.0] {
      rows[index].words().list()[3].to_float()?.is_near(from_sun, from_sun / 1000.0) == true
    }
  })
}

test "near twins get their nearest approach at any size" with scenarios {
  small = "planet A q=0.001 e=0.99 i=0 node=0 peri=0\n"
    + "comet B q=0.00100000001 e=0.99 i=0 node=0 peri=0.00000008\n"
  crossing = "planet A q=1717 e=0.99 i=0 node=0 peri=0\n"
    + "comet B q=1716.99999864348456 e=0.99 i=0 node=0 peri=-0.00000000723582\n"
  with_tool(() => {
    expect run_command("", input: crossing).stdout
      .lines()[2]
      .starts_with("B     A          0.000000")
    expect run_command("--year 2027", input: small) == CommandResult {
      stdout: """
        Closest approaches
        Body  Planet  Distance AU  From Sun AU  Leg       Earth passes  Day
        B     A          0.000000        0.098  outbound
        B     A          0.000000        0.001  outbound

        No planet is named Earth, so there are no dates or showers.

        """,
    }
  })
}

test "swapping a planet and a comet gives the same distances" with scenarios {
  with_tool(() => {
    swapped = earth.replace("planet", "comet") + halley.replace("comet", "planet")
    expect run_command("--limit 0.2", input: swapped).stdout == """
      Closest approaches
      Body   Planet     Distance AU  From Sun AU  Leg       Earth passes  Day
      Earth  1P/Halley     0.063814        1.009  outbound
      Earth  1P/Halley     0.151296        0.995  inbound

      No planet is named Earth, so there are no dates or showers.

      """
  })
}

// Returns how many rows the table of approaches has, and how many the table of showers has.
fn row_counts(visitor: Str, limit: Str) -> (Int, Int) {
  input = "planet Earth a=1 e=0 i=0 node=0 peri=0\ncomet X {visitor}"
  lines = run_command("--samples 256 --limit {limit}", input: input).stdout.lines()
  (lines.count(line => line.starts_with("X ")), lines.count(line => line.starts_with("202")))
}

test "both approaches are listed if they're exactly at the limit, and not if they're beyond it"
    with scenarios {
  (size, limit, less) = each(
    ("1.1", "0.1", "0.09999999999"),
    ("1.25", "0.25", "0.24999999999"),
    ("0.8", "0.2", "0.19999999999"),
  )
  turn = each(0..8)
  circle = "a={size} e=0 i={5 + 20 * turn} node={33 * turn} peri={2 * turn}"
  with_tool(() => {
    expect row_counts(circle, limit) == (2, 2)
    expect row_counts(circle, less) == (1, 0)
  })
}

test "a perihelion at the limit is listed, and so is a crossing with a limit of 0" with scenarios {
  with_tool(() => {
    expect row_counts("q=1.1 e=0.5 i=10 node=0 peri=0", "0.1") == (1, 1)
    expect row_counts("q=0.5 e=0.9 i=0 node=0 peri=20", "0") == (2, 2)
  })
}
