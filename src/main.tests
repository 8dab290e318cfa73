// These tests run the real main on a simulated machine.
import server/scenarios { CommandResult, read_file, read_file_bytes, run_command, write_file }

fn with_tool(scene: fn()) { scenarios.run(main, autostart: false, scene) }

// What a command prints, with blank Braille cells as periods.
fn drawn(arguments: Str) -> Text {
  outcome = run_command(arguments)
  expect outcome.exit_code == 0
  outcome.stdout.replace("\u{2800}", ".")
}

// The width and height in a saved PNG's header.
fn png_size(name: Str) -> (u32, u32)? {
  file = try read_file_bytes(name)
  expect file[1..4] == "PNG"
  (try file.be32(16), try file.be32(20))
}

fn saved_plot(name: Str) -> Text {
  file = read_file(name) else panic("the plot was saved")
  expect file.starts_with("<?xml") and file.ends_with("</svg>\n")
  file
}

// The draw command.

test "draw shows a figure, or saves it" with scenarios {
  with_tool(() => {
    // This is wide enough that the line isn't thinned.
    blank = "..................\n".repeat(4)
    expect drawn("draw x:1 -t 1 --undamped --size 36") == "{blank}⠰⠶⠶⠶⠶⠶⠶⠶⠶⠶⠶⠶⠶⠶⠶⠶⠶⠆\n{blank}"
    expect drawn("draw cw:1 -t 1 --size 12 --half-life 0.5") != drawn("draw cw:1 -t 1 --size 12")
    expect drawn("draw cw:1 -t 1 --size 12 --half-life 0.5 --undamped")
      == drawn("draw cw:1 -t 1 --size 12 --undamped")
    expect run_command("draw x:1 y:2 -t 1 -o a.png --size 16") == CommandResult {}
    expect png_size("a.png") == (16, 16)
  })
}

test "an invented figure begins with the command that draws it again" with scenarios {
  seed = each("", "--seed 7")
  with_tool(() => {
    printed = drawn("draw {seed} -t 1 --size 16")
    command = printed.cut('\n').0
    expect printed == "{command}\n{drawn("{command} -t 1 --size 16")}"
    if seed != "" { expect drawn("draw {seed} -t 1 --size 16") == printed }
  })
}

test "draw plots a figure, and reports each pen's length" with scenarios {
  with_tool(() => {
    expect run_command("draw --seed 15 --pens 4 -o flower.svg") == CommandResult {
      stdout: "draw ccw:2:92:73 cw:5.009:97:321\n"
        + "pen 1: 12.6 m\npen 2: 8.2 m\npen 3: 5.3 m\npen 4: 3.4 m\n",
    }

    flower = saved_plot("flower.svg")
    expect flower.size < 250_000 and flower.count("<path") == 4
    expect flower.contains(`viewBox="0 0 210 297"`) and flower.contains(`stroke-width="0.30"`)
  })
}

test "a plot takes its paper, margin and nib from the options" with scenarios {
  with_tool(() => {
    expect run_command("draw y:1 --undamped -t 10 --paper a3 --nib 5 --pens 3 -o LINE.SVG")
      == CommandResult { stdout: "pen 1: 2.6 m\npen 2: 2.5 m\npen 3: 2.6 m\n" }
    expect saved_plot("LINE.SVG").contains(`width="297mm" height="420mm"`)
    expect run_command(
      "draw x:1 -t 6 --half-life 2 --paper 1000x200 --margin 0 --nib 2 --pens 3 -o fade.svg"
    ) == CommandResult { stdout: "pen 1: 3.1 m\npen 2: 1.6 m\npen 3: 0.8 m\n" }
  })
}

test "pendulums that cancel stand still, and those that nearly do fill the page" with scenarios {
  with_tool(() => {
    expect drawn("draw cw:1 cw:1:100:180 --pens 2 -o still.svg") == "pen 1: 0.0 m\npen 2: 0.0 m\n"
    expect saved_plot("still.svg").count(`"M105.000,148.500L105.000,148.500"`) == 2
    expect drawn("draw cw:1 cw:1:100:180 --size 12") == "......\n..⠰⠆..\n......\n"
    expect drawn("draw cw:1 cw:1:99:180 -o nearly.svg") == "pen 1: 10.8 m\n"
  })
}

// The hunt command.

test "the default hunt lists the catalog's best ornaments" with scenarios {
  set_time_limit(120s)
  report = """
    tunings            253
    starting points    1,068,925
    steps              3,289,937
    closed orbits      25,522
    longest period     101,746
    unresolved starts  0

    1. score 1060, period 2106: orbit -32 -32 -s 0-3,1-4
    2. score 751, period 530: orbit -2 -32 -s 0+2,1-5
    3. score 748, period 1130: orbit -1 -32 -s 0+6,0-6

    """
  with_tool(() => {
    expect run_command("hunt -n 3 -o best.png") == CommandResult { stdout: report }
    expect png_size("best.png") == (1200, 1200)
  })
}

test "hunt adds up its tunings, and counts a repeated one once" with scenarios {
  summary = """
    tunings            2
    starting points    18
    steps              22
    closed orbits      5
    longest period     1
    unresolved starts  13
      such as orbit -1 -1 -s 0,0 -b 3 (unresolved: no return within 3 steps)

    """
  with_tool(() => {
    expect run_command("hunt -s 0,0 -s 4,4 -s 0,0 -r 1 -b 3 -n 0")
      == CommandResult { stdout: summary }
  })
}

test "a hunt counts the starts of an orbit that wanders for more than its budget" with scenarios {
  set_time_limit(120s)
  summary = """
    tunings            1
    starting points    1,050,625
    steps              10,651,820
    closed orbits      574
    longest period     1,644,173
    unresolved starts  9
      such as orbit 510 -487 -s 6+21,0+8 -b 3000000 (unresolved: no return within 3,000,000 steps)

    """
  with_tool(() => {
    expect run_command("hunt -s 6+21,0+8 -r 512 -b 3000000 -n 0")
      == CommandResult { stdout: summary }
  })
}

test "a such-as command has the hunt's budget, unless that's the default" with scenarios {
  (options, ending) = each(
    ("-r 8 -s 0-3,1-4 -b 100", "-8 -8 -s 0-3,1-4 -b 100 (unresolved: no return within 100 steps)"),
    ("-r 1 -s 0,19", "-1 -1 -s 0,19 (unresolved: no return within 1,000,000 steps)"),
    ("-r 1 -s 0,19 -b 1000000", "-1 -1 -s 0,19 (unresolved: no return within 1,000,000 steps)"),
    (
      "-r 1 -s 0,19 -b 1000001",
      "-1 -1 -s 0,19 -b 1000001 (unresolved: no return within 1,000,001 steps)",
    ),
  )
  with_tool(() => {
    expect drawn("hunt {options} -n 0").ends_with("\n  such as orbit {ending}\n")
  })
}

test "a caption's command has a budget only if its period is over the default" with scenarios {
  report = """
    tunings            1
    starting points    9
    steps              1,572,878
    closed orbits      4
    longest period     1,048,580
    unresolved starts  0

    1. score 120, period 1048580: orbit -1 -1 -s 0,19 -b 1048580
    2. score 120, period 524296: orbit -1 1 -s 0,19

    """
  with_tool(() => {
    expect run_command("hunt -s 0,19 -s 0,19 -r 1 -b 2000000 -n 2 --size 16 -o long.png")
      == CommandResult { stdout: report }
  })
}

// Runs the command at the end of each of a hunt's captions.
fn check_captions(options: Str, count: Size) {
  printed = drawn("hunt {options} -n {count} --size 8")
  captions = printed.lines().filter(line => line.contains(". score "))
  expect captions.size == count
  for caption in captions {
    (facts, some(command)) = caption.cut_text(": ") else panic("a caption has a command")
    (period, some(picture)) = drawn("{command} --size 8").cut('\n') else panic("it has a picture")
    expect facts.ends_with(", {period}") and printed.contains("{caption}\n{picture}")
  }
}

test "each caption of a hunt ends with a command that finds the same period" with scenarios {
  with_tool(() => check_captions("-s 0+2,1-5 -s 0-4,0+4 -r 6", 3))
}

test "a caption's command draws an ornament that's longer than the default budget" with scenarios {
  // The best two have periods of 1,048,580 and 524,296.
  with_tool(() => check_captions("-s 0,19 -r 1 -b 2000000", 2))
}

type Few = Int where 1 <= it <= 200

test "every orbit command that a hunt prints gives the answer beside it" (
  shifts: (u8, u8),
  budget: Few,
) with scenarios {
  set_time_limit(120s)
  with_tool(() => {
    printed = drawn("hunt -s {shifts.0 % 8}+9,{shifts.1 % 8} -r 4 -b {budget} -n 2 --size 8")
    for line in printed.lines() {
      (before, some(rest)) = line.cut_text(" orbit ") else continue
      (arguments, reason) = rest.cut_text(" (")
      answer = drawn("orbit {arguments} --size 8").cut('\n').0
      expect if reason is some(text) {
        text == "{answer})"
      } else {
        before.ends_with(", {answer}:")
      }
    }
  })
}

test "hunt saves a gallery" with scenarios {
  with_tool(() => {
    expect run_command("hunt -s 1,2 -r 6 -n 5 -o a.png --size 30").exit_code == 0
    expect png_size("a.png") == (30, 20)
  })
}

test "hunt plots a gallery" with scenarios {
  report = """
    tunings            1
    starting points    289
    steps              3,062
    closed orbits      33
    longest period     2,106
    unresolved starts  0

    1. score 1060, period 2106: orbit 7 -8 -s 0-3,1-4
    2. score 232, period 606: orbit -8 -8 -s 0-3,1-4
    3. score 0, period 40: orbit -5 -8 -s 0-3,1-4
    pen 1: 1,522 circles
    pen 2: 1,230 circles

    """
  with_tool(() => {
    expect run_command("hunt -s 0-3,1-4 -r 8 -n 3 --pens 2 -o gallery.svg")
      == CommandResult { stdout: report }
    expect saved_plot("gallery.svg").count("<circle") == 2752
    expect run_command("hunt -s 0-3,1-4 -r 8 -n 3 --pens 2 --dot 0.05 -o gallery.svg")
      == CommandResult { stdout: report }
    expect saved_plot("gallery.svg").count(` r="0.025"`) == 2752
  })
}

test "a gallery that's refused still has the usual text, and leaves the file alone" with scenarios {
  (search, options, word) = each(
    ("-s 0-3,1-4 -r 8 -n 3", "--paper 49x100", "cells"),
    ("-s 0,19 -s 19,0 -r 1 -n 2", "", "circles"),  // Neither of these is too long by itself.
    // Where several reasons apply, circles come before cells, and cells before --dot.
    ("-s 0,19 -s 19,0 -r 1 -n 2", "--paper 20x20 --margin 5 --dot 10", "circles"),
    ("-s 0-3,1-4 -r 8 -n 2", "--paper 20x20 --margin 5 --dot 10", "cells"),
  )
  with_tool(() => {
    write_file("a.svg", "old")
    outcome = run_command("hunt {search} {options} -o a.svg")
    expect outcome.exit_code == 1 and outcome.stderr.contains(word)
    expect outcome.stdout == run_command("hunt {search} --size 8 -o a.png").stdout
    expect read_file("a.svg") == "old"
  })
}

// The orbit command.

test "orbit reports a period, or why there is none" with scenarios {
  with_tool(() => {
    expect drawn("orbit 5 0 -s 0,0 --size 8") == "period 6\n.⠂⠐.\n⠁⠄⠠⠈\n"
    expect run_command("orbit 5 0 -s 0,0 --budget 5")
      == CommandResult { stdout: "unresolved: no return within 5 steps\n" }
    expect run_command("orbit -32 -32 -s 0-3,1-4 -b 2105")
      == CommandResult { stdout: "unresolved: no return within 2,105 steps\n" }
    expect run_command("orbit -2147483648 0 -s 0,0")
      == CommandResult { stdout: "unresolved: step 3 leaves the 32-bit range\n" }
  })
}

test "orbit draws the snowflake in the terminal" with scenarios {
  picture = """
    period 2106
    ........⢠⡔⢢⡄........
    ....⡞⠉⠖⡾⢏⠁⠈⣹⢷⠶⠍⢳....
    ...⣠⣏⣀.⣷⣚⡧⢼⣓⣿⢀⣀⣹⣄...
    .⡖⠛⠋⠳⡞⣽⣼⢻⣯⣽⡟⣧⣯⢳⠞⠙⠛⢦.
    .⠙⣇⡠⣤⣯⣟⣛⡗⠉⠉⢺⣛⣻⣽⣤⢄⣹⠋.
    .⣠⣏⠑⠛⣟⣯⣭⡧⣀⣀⢼⣭⣽⣻⠛⠊⢹⣄.
    .⠳⣤⣄⡴⢧⣻⢻⣼⣟⣻⣧⡟⣟⡼⢦⣠⣤⠼.
    ...⠙⣏⠉⠁⣿⢭⡗⢺⡭⢿.⠉⣹⠋...
    ....⢧⣐⠶⢷⣏⡀⢀⣱⡾⠴⣀⡼....
    ........⠘⠣⠜⠃........

    """
  with_tool(() => { expect drawn("orbit 7 -8 -s 0-3,1-4 --size 40") == picture })
}

test "orbit saves a picture" with scenarios {
  with_tool(() => {
    expect run_command("orbit 5 0 -s 0,0 -o a.png --size 20")
      == CommandResult { stdout: "period 6\n" }
    expect png_size("a.png") == (20, 20)
  })
}

test "orbit plots a circle for each state" with scenarios {
  with_tool(() => {
    expect run_command("orbit -32 -32 -s 0-3,1-4 --pens 3 -o snowflake.svg") == CommandResult {
      stdout: "period 2106\npen 1: 774 circles\npen 2: 700 circles\npen 3: 632 circles\n",
    }

    expect saved_plot("snowflake.svg").count("<circle") == 2106
    expect run_command("orbit 0 0 -s 2,2 --pens 3 -o point.svg")
      == CommandResult { stdout: "period 1\npen 1: 1 circle\n" }
    expect saved_plot("point.svg").count("<g") == 1
  })
}

test "an orbit that's too long to plot leaves the file alone" with scenarios {
  with_tool(() => {
    write_file("a.svg", "old")
    expect run_command("orbit -1 -1 -s 0,19 -b 1048580 -o a.svg") == CommandResult {
      exit_code: 1,
      stdout: "period 1048580\n",
      stderr: "harmonograph: the plot would have 1048580 circles, and may have 1000000\n",
    }

    expect read_file("a.svg") == "old"
  })
}

test "--dot sets the diameter of an orbit's circles, whatever the nib" with scenarios {
  with_tool(() => {
    expect run_command("orbit -32 -32 -s 0-3,1-4 --nib 0.5 --dot 0.6 --pens 3 -o snowflake.svg")
      == CommandResult {
        stdout: "period 2106\npen 1: 774 circles\npen 2: 700 circles\npen 3: 632 circles\n",
      }

    expect saved_plot("snowflake.svg").count(` r="0.300"`) == 2106
    expect run_command("orbit 0 0 -s 2,2 --dot 10 -o point.svg")
      == CommandResult { stdout: "period 1\npen 1: 1 circle\n" }
    expect saved_plot("point.svg").contains(`<circle cx="105.000" cy="148.500" r="5.000"/>`)
  })
}

test "a --dot that would cross a margin shrinks the drawing" with scenarios {
  with_tool(() => {
    expect run_command("orbit -128 -128 -s 0+6,0-6 --dot 0.6 -o heavy.svg")
      == CommandResult { stdout: "period 6120\npen 1: 6,120 circles\n" }
    expect saved_plot("heavy.svg").count(` r="0.300"`) == 6120

    // Its leftmost ink is at 20.15 - 5 - 0.15 mm, which is the margin.
    expect drawn("orbit 9000 0 -s 0,0 --dot 10 -o a.svg") == "period 6\npen 1: 6 circles\n"
    expect saved_plot("a.svg").contains(`<circle cx="20.150" cy="148.500" r="5.000"/>`)
  })
}

// The step command.

test "step walks forward, and back again" with scenarios {
  with_tool(() => {
    expect run_command("step 10 -7 -s 1,2 -n 3") == CommandResult { stdout: "14 -4\n16 0\n16 4\n" }
    expect run_command("step 16 4 -s 1,2 -n 3 --back")
      == CommandResult { stdout: "16 0\n14 -4\n10 -7\n" }
    expect run_command("step -32 -32 -s 0-3,1-4 -n 3 --back")
      == CommandResult { stdout: "-47 -18\n-44 3\n-24 22\n" }
  })
}

test "step stops at the edge of the range" with scenarios {
  with_tool(() => {
    expect run_command("step 2147483646 -1 -s 0,31 -n 5") == CommandResult {
      exit_code: 1,
      stdout: "2147483647 -1\n",
      stderr: "harmonograph: step 2 leaves the 32-bit range\n",
    }

    expect run_command("step 2147483600 -20 -s 0,31 -n 5") == CommandResult {
      exit_code: 1,
      stdout: "2147483620 -20\n2147483640 -20\n",
      stderr: "harmonograph: step 3 leaves the 32-bit range\n",
    }
  })
}

// Saving with -o, for any command that draws.

test "a name that doesn't end in .svg is still a PNG" with scenarios {
  name = each("svg", "a.svg.png", "a.svgz")
  with_tool(() => {
    expect run_command("draw x:1 -t 1 --size 8 -o {name}") == CommandResult {}
    expect png_size(name) == (8, 8)
  })
}

test "with nothing to draw, -o exits with 1 and leaves any file as it was" with scenarios {
  command = each(
    "orbit 5 0 -s 0,0 -b 5",
    "orbit -32 -32 -s 0-3,1-4 -b 2105",
    "orbit -2147483648 0 -s 0,0",
    "hunt -s 1,2 -r 6 -n 0",
    "hunt -s 0-3,1-4 -r 8 -n 0",
  )
  (name, options) = each(("a.png", ""), ("a.svg", ""), ("a.svg", "--dot 0.6"))
  earlier: Text? = each(none, "an earlier picture")
  with_tool(() => {
    if earlier is some(picture) { write_file(name, picture) }
    expect run_command("{command} {options} -o {name}") == CommandResult {
      exit_code: 1,
      stdout: drawn(command),
      stderr: "harmonograph: there's nothing to draw, so nothing was saved to {name}\n",
    }

    expect read_file_bytes(name) == earlier.map(picture => copy picture.bytes)
  })
}

test "a picture that can't be saved exits with 1" with scenarios {
  with_tool(() => {
    outcome = run_command("orbit 5 0 -s 0,0 -o missing/a.png --size 20")
    expect outcome.exit_code == 1 and outcome.stderr.contains("no such file or folder")
  })
}

test "a plot that can't be saved has no report" with scenarios {
  with_tool(() => {
    expect run_command("draw x:1 -t 1 -o missing/a.svg")
      is CommandResult { exit_code: 1, stdout: "", .. }
  })
}

test "a --dot that's wider than the room is refused, and leaves the file alone" with scenarios {
  command = each("orbit 9000 0 -s 0,0", "hunt -s 0-3,1-4 -r 8 -n 1")
  options = "--paper {each("20x30", "30x20")} --margin 5 -o tight.svg"
  with_tool(() => {
    write_file("tight.svg", "old")
    expect run_command("{command} {options} --dot 9.71") == CommandResult {
      exit_code: 1,
      stdout: run_command("{command} --size 8 -o a.png").stdout,
      stderr: "harmonograph: --dot would put ink in a margin: the largest that fits is 9.70\n",
    }

    expect read_file("tight.svg") == "old"
    expect run_command("{command} {options} --dot 9.70").exit_code == 0
  })
}

// Mistakes on the command line.

test "a wrong command line exits with 2" with scenarios {
  arguments = each(
    "",
    "step 1 2",
    "step 2147483648 0 -s 1,1",
    "step 0 0 -s 1,32",
    "orbit 0 0 -s 1,1 -b 0",
    "hunt -r -1",
    "draw x:0",
    "draw x:1 --seed 1",
    "draw x:1 --half-life 0",
    "draw x:1 -t 0",
    "draw x:1 --size 7",
  )
  with_tool(() => {
    expect run_command(arguments) is CommandResult { exit_code: 2, stdout: "", .. }
  })
}

test "a wrong option for a plot is named, before anything is printed or saved" with scenarios {
  command = each("draw --seed 15", "orbit 5 0 -s 0,0", "hunt -s 1,2 -r 2")
  (options, name) = each(
    ("--paper a5 -o a.svg", "--paper"),
    ("--paper 19x300 -o a.svg", "--paper"),
    ("--margin -1 -o a.svg", "--margin"),
    ("--margin 1.5 -o a.svg", "--margin"),
    ("--margin 101 -o a.svg", "--margin"),
    ("--margin 9223372036854775807 -o a.svg", "--margin"),
    ("--paper 40x39 -o a.svg", "--margin"),
    ("--nib 0.04 -o a.svg", "--nib"),
    ("--nib 5.01 -o a.svg", "--nib"),
    ("--nib 0.305 -o a.svg", "--nib"),
    ("--pens 0 -o a.svg", "--pens"),
    ("--pens 9 -o a.svg", "--pens"),
    ("--dot 0.04 -o a.svg", "--dot"),
    ("--dot 10.01 -o a.svg", "--dot"),
    ("--dot 0.125 -o a.svg", "--dot"),
    ("--dot -1 -o a.svg", "--dot"),
    ("--dot big -o a.svg", "--dot"),
    ("--size 100 -o a.svg", "--size"),
    ("--paper a4", "--paper"),
    ("--margin 15 -o a.png", "--margin"),
    ("--nib 0.3", "--nib"),
    ("--pens 1 -o a.png", "--pens"),
    ("--dot 0.2", "--dot"),
    ("--dot 0.2 -o a.png", "--dot"),
  )
  with_tool(() => {
    write_file("a.svg", "old")
    outcome = run_command("{command} {options}")
    expect outcome.exit_code == 2 and outcome.stdout == "" and outcome.stderr.contains(name)
    expect read_file("a.svg") == "old" and read_file_bytes("a.png") is none
  })
}

test "--seed with pendulums is reported before a plot's option without an SVG" with scenarios {
  with_tool(() => {
    outcome = run_command("draw cw:1 --seed 3 --pens 2")
    expect outcome.exit_code == 2 and outcome.stdout == ""
    expect outcome.stderr.contains("give pendulums or --seed, but not both")
  })
}

test "only orbit and hunt have --dot" with scenarios {
  with_tool(() => {
    outcome = run_command("draw --seed 15 --dot 0.6 -o flower.svg")
    expect outcome.exit_code == 2 and outcome.stdout == "" and outcome.stderr.contains("--dot")
    expect read_file("flower.svg") is none
    expect not drawn("draw --help").contains("--dot")
    expect drawn("orbit --help").contains("--dot MM") and drawn("hunt --help").contains("--dot MM")
  })
}
