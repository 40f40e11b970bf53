// How `check` judges the sheer, the keel and other lines, and those that are edges.
import server/scenarios { CommandResult, read_file, run_command }
import ../main { checked, with_table }
import ./tables { flat, keel_rows, lined_launch, waterline }

test "each row of a line is checked, and a suggestion keeps its minus" with scenarios {
  with_table(waterline(flat(9), height: "3-0-0") + keel_rows, () => {
    expect checked("--csv metric") == CommandResult {
      exit_code: 1,
      stdout: """
        2 suspects:
        station 6, keel.half-width: 0-12-0 is impossible
          the line gives 0-2-0
          perhaps 0-2-0, with 2 copied as 12 in the inches
        station 4, keel.height: -7-2-0 makes a bump
          the line gives -1-2-0
          perhaps -1-2-0, with 1 copied as 7 in the feet

        2 values with too few neighbors to check:
        station 0, keel.half-width
        station 1, keel.half-width

        """,
    }

    expect read_file("metric")
      == """
        station,position,914.4000,keel.half-width,keel.height
        0,0.0000,609.6000,50.8000,-152.4000
        1,609.6000,609.6000,50.8000,-203.2000
        2,1219.2000,609.6000,-,-254.0000
        3,1828.8000,609.6000,50.8000,-304.8000
        4,2438.4000,609.6000,50.8000,-2184.4000
        5,3048.0000,609.6000,50.8000,-406.4000
        6,3657.6000,609.6000,?,-457.2000
        7,4267.2000,609.6000,50.8000,-508.0000
        8,4876.8000,609.6000,52.3875,-

        """.replace("\n", "\r\n")
  })
}

const knuckle: Str = """
  # The buttock really crosses the knuckle, and bends there. The keel only seems to.
  line butt-1.height  2-11-0 2-8-0 2-5-0 2-2-0 1-11-0 1-8-0 1-8-0 1-8-0 1-8-0 1-8-0
  line keel.height    0-3-0 0-3-0 0-3-0 0-3-0 6-3-0 0-3-0 0-3-0 0-3-0 0-3-0 0-3-0
  line rail.height      2-0-0 1-11-0 1-10-0 1-8-7 1-8-0 1-7-0 1-6-0 1-5-0 1-4-0 1-3-0
  line rail.half-width  2-0-0 2-0-0 2-0-0 1-11-6 1-10-0 1-8-0 1-6-0 1-4-0 1-2-0 1-0-0
  edge along 1-9-0
  """

test "a line's curves stop where it crosses an edge, but not at a lone height" with scenarios {
  with_table(waterline(flat(10), height: "3-0-0") + knuckle, () => {
    expect checked() == CommandResult {
      exit_code: 1,
      stdout: """
        1 suspect:
        station 4, keel.height: 6-3-0 makes a bump
          the line gives 0-3-0
          perhaps 0-3-0, with 0 copied as 6 in the feet

        6 values with too few neighbors to check:
        station 0, rail.height
        station 1, rail.height
        station 2, rail.height
        station 0, rail.half-width
        station 1, rail.half-width
        station 2, rail.half-width

        """,
    }
  })
}

test "a slip across an edge at an end, or twice in a row, is listed as unchecked" with scenarios {
  fair = "0-3-0 ".repeat(5)
  records = "line keel.height 6-3-0 {fair} 6-3-0 6-3-0 {fair}\nedge along 1-9-0"
  with_table(waterline(flat(13), height: "3-0-0") + records, () => {
    expect checked().stdout == """
      No suspects.

      3 values with too few neighbors to check:
      station 0, keel.height
      station 6, keel.height
      station 7, keel.height

      """
  })
}

const lined_launch_in_millimeters: Str = """
  Half-widths in millimeters, with a column for each height:
  station   position  101.6000  203.2000  304.8000  406.4000  508.0000  609.6000  711.2000  812.8000
  0           0.0000         -         -   19.0500   19.0500   19.0500   19.0500   19.0500   19.0500
  1         609.6000         -   82.5500  168.2750  244.4750  311.1500  330.2000  349.2500  361.9500
  2        1219.2000   85.7250  225.4250  355.6000  476.2500  542.9250  574.6750  603.2500  625.4750
  3        1828.8000  158.7500  336.5500  501.6500  654.0500  711.2000  647.7000  781.0500  809.6250
  4        2438.4000  190.5000  403.2250  600.0750  771.5250  815.9750  857.2500  892.1750  920.7500
  5        3048.0000  203.2000  438.1500  654.0500  819.1500  863.6000  901.7000  936.6250  968.3750
  6        3657.6000  193.6750  438.1500  663.5750  819.1500  863.6000  901.7000  936.6250  965.2000
  7        4267.2000  158.7500  409.5750  641.3500  793.7500  835.0250  873.1250  904.8750  933.4500
  8        4876.8000  101.6000  358.7750  593.7250  742.9500  781.0500  815.9750  844.5500  873.1250
  9        5486.4000   19.0500  282.5750  517.5250  666.7500  698.5000  730.2500  758.8250  781.0500

  Lines in millimeters:
  station   position  sheer.height  chine.height  chine.half-width
  0           0.0000     1117.6000      546.1000           19.0500
  1         609.6000     1054.1000      492.1250          307.9750
  2        1219.2000     1000.1250      450.8500          527.0500
  3        1828.8000      955.6750      422.2750          679.4500
  4        2438.4000      920.7500      527.0500          768.3500
  5        3048.0000      895.3500      384.1750          809.6250
  6        3657.6000      879.4750      374.6500          806.4500
  7        4267.2000      873.1250      371.4750          777.8750
  8        4876.8000      876.3000      368.3000          727.0750
  9        5486.4000      889.0000      368.3000          654.0500


  """

test "a suspect chine height leaves its station unchecked, until it's put right" with scenarios {
  with_table(lined_launch, () => {
    expect run_command("check boat") == CommandResult {
      exit_code: 1,
      stdout: lined_launch_in_millimeters + """
        2 suspects:
        station 3, height 2-0-0: 2-1-4 makes a bump
          the waterline gives 2-5-5, and the section gives 2-5-3+
          perhaps 2-5-4, with 5 copied as 1 in the inches
        station 4, chine.height: 1-8-6 makes a bump
          the line gives 1-3-6
          perhaps 1-3-6, with 3 copied as 8 in the inches

        12 values with too few neighbors to check:
        station 0, height 1-8-0
        station 0, height 2-0-0
        station 1, height 0-8-0
        station 3, height 1-8-0
        station 4, height 0-4-0
        station 4, height 0-8-0
        station 4, height 1-0-0
        station 4, height 1-4-0
        station 4, height 1-8-0
        station 4, height 2-0-0
        station 4, height 2-4-0
        station 4, height 2-8-0

        12 values with curves too loose to check:
        station 0, height 1-0-0
        station 0, height 1-4-0
        station 0, height 2-4-0
        station 0, height 2-8-0
        station 1, height 1-8-0
        station 2, height 0-4-0
        station 2, height 1-8-0
        station 3, height 0-4-0
        station 3, height 2-4-0
        station 3, height 2-8-0
        station 0, chine.height
        station 0, chine.half-width

        """,
    }

    expect run_command("accept boat 4 chine.height 1-3-6") == CommandResult {}
    expect read_file("boat") == "{lined_launch}accept 4 chine.height 1-8-6 1-3-6\n"
    expect run_command("check boat") == CommandResult {
      exit_code: 1,
      stdout: lined_launch_in_millimeters.replace(
        "920.7500      527.0500",
        "920.7500      400.0500",
      ) + """
        1 suspect:
        station 3, height 2-0-0: 2-1-4 makes a bump
          the waterline gives 2-5-4, and the section gives 2-5-3+
          perhaps 2-5-4, with 5 copied as 1 in the inches

        1 value with too few neighbors to check:
        station 0, height 1-8-0

        7 values with curves too loose to check:
        station 0, height 1-0-0
        station 0, height 1-4-0
        station 0, height 2-0-0
        station 0, height 2-4-0
        station 0, height 2-8-0
        station 1, height 0-8-0
        station 0, chine.half-width

        """,
    }
  })
}

const stepped: Str = """
  heights 0-6-0 3-0-0
  station 0 0-0-0 1-0-0 2-0-0
  station 1 2-0-0 1-0-0 2-0-0
  station 2 4-0-0 1-0-8 2-0-0
  station 3 6-0-0 1-0-0 2-0-0
  station 4 8-0-0 1-0-0 2-0-0
  station 5 10-0-0 1-0-0 2-0-0
  station 6 12-0-0 1-0-0 2-0-0
  station 7 14-0-0 1-0-0 2-0-0
  station 8 16-0-0 1-0-0 2-0-0
  station 9 18-0-0 1-0-0 2-0-0
  line chine.height  1-2-0 1-2-0 1-22-0 1-2-0 1-2-0 1-2-0 1-2-0 1-2-0 1-6-0 1-6-0
  edge along chine
  edge across 15-0-0
  """

test "where an edge's height is a suspect, impossible figures are still suspect" with scenarios {
  with_table(stepped, () => {
    expect checked() == CommandResult {
      exit_code: 1,
      stdout: """
        2 suspects:
        station 2, height 0-6-0: 1-0-8 is impossible
          it has too few neighbors to suggest a value
        station 2, chine.height: 1-22-0 is impossible
          the line gives 1-2-0
          perhaps 1-2-0, with 2 copied as 22 in the inches

        11 values with too few neighbors to check:
        station 0, height 0-6-0
        station 0, height 3-0-0
        station 1, height 0-6-0
        station 1, height 3-0-0
        station 2, height 3-0-0
        station 8, height 0-6-0
        station 8, height 3-0-0
        station 9, height 0-6-0
        station 9, height 3-0-0
        station 8, chine.height
        station 9, chine.height

        """,
    }
  })
}

test "heights that are written out in the edge are trusted, though the row's is still suspect"
    with scenarios {
  heights = "1-9-4 1-7-3 1-5-6 1-4-5 1-8-6 1-3-1 1-2-6 1-2-5 1-2-4 1-2-4"
  with_table(lined_launch.replace("along chine", "along {heights}"), () => {
    expect checked().stdout.contains("station 4, chine.height: 1-8-6 makes a bump")
    expect not checked().stdout.contains("station 4, height 0-8-0")
  })
}
