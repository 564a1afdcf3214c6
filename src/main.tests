// These tests run the real main on a simulated machine.
import server/scenarios {
  CommandResult, check_all_or_nothing, read_file, read_file_bytes, run_command, write_file,
}

const kite = "M 0 0 1/2 1\nM 0 0 1 1/2\nV 0 0 1 1\n"

fn with_tool(scene: fn()) {
  scenarios.run(main, autostart: false, files: [("kite", kite), ("old.cf", "CF1 old")], scene)
}

fn refusal(exit_code: u8, message: Str) -> CommandResult {
  CommandResult { exit_code, stderr: "creases: {message}\n" }
}

test "a pattern is packed and unpacked" with scenarios {
  with_tool(() => {
    expect run_command("pack kite -o kite.cf").exit_code == 0
    expect run_command("unpack kite.cf") == CommandResult { stdout: kite }
  })
}

test "repeats, a crease on an edge and a long decimal all come back exactly" with scenarios {
  odd = "# repeats, an edge, and a long decimal\r\nV 1 1 0 0\r\nM 2/4 0 0.5 0.25  # upright\r\n\r\n"
    + "V 0 0 1 1\r\nM 1 0 0 0\r\nM 0 0 1 0.414213562373095049\r\n"
  with_tool(() => {
    write_file("odd.txt", odd)
    write_file("old.cf", "CF1 and damage")
    packed = run_command("pack odd.txt -o old.cf")
    expect packed.exit_code == 0 and packed.stdout == "" and packed.stderr.contains("outright")
    expect run_command("unpack old.cf") == CommandResult {
      stdout: """
        M 0 0 1 0
        M 0 0 1 414213562373095049/1000000000000000000
        V 0 0 1 1
        V 0 0 1 1
        M 1/2 0 1/2 1/4

        """,
    }
  })
}

test "pack says what it did, and can be told to use no helpers" with scenarios {
  with_tool(() => {
    write_file("haga", "V 0 1/8 1 5/8\n")
    expect run_command("pack haga -o haga.cf")
      == CommandResult { stderr: "1 crease in 12 bytes: 2 folds (1 helper), 0 stored outright\n" }
    expect run_command("pack haga -o haga.cf --helpers 0").stderr
      .ends_with("(0 helpers), 1 stored outright\n")
    expect run_command("pack haga -o haga.cf --helpers 3").exit_code == 2
  })
}

test "a packed file reads as instructions" with scenarios {
  with_tool(() => {
    expect run_command("pack - -o one.cf", input: "V 1/2 0 1/2 1").exit_code == 0
    expect run_command("steps one.cf") == CommandResult {
      stdout: """
        The paper runs from (0, 0) at the bottom left to (1, 1) at the top right.

        Make the lines. Fold lightly, and unfold each time.
        1. Fold the left edge onto the right edge. Line 1 runs from (1/2, 0) to (1/2, 1).

        Mark the creases.
        2. Mark a valley on line 1, from the bottom edge to the top edge.

        """,
    }
  })
}

const haga_steps = """
  The paper runs from (0, 0) at the bottom left to (1, 1) at the top right.

  Make the lines. Fold lightly, and unfold each time.
  1. Fold the left edge onto the right edge. Line 1, a helper, runs from (1/2, 0) to (1/2, 1).
  2. Fold the bottom right corner onto the end of line 1 at the top edge. Line 2 runs from (0, 1/8) to (1, 5/8).

  Mark the creases.
  3. Mark a valley on line 2, from the left edge to the right edge.

  """

test "the instructions say which lines are helpers" with scenarios {
  with_tool(() => {
    expect run_command("pack - -o haga.cf --helpers 1", input: "V 0 1/8 1 5/8\n")
      == CommandResult { stderr: "1 crease in 12 bytes: 2 folds (1 helper), 0 stored outright\n" }
    expect run_command("steps haga.cf") == CommandResult { stdout: haga_steps }
  })
}

test "a line with creases of both directions is in both lists" with scenarios {
  with_tool(() => {
    creases = "M 1/2 0 1/2 1/2\nV 1/2 1/2 1/2 1\nM 0 1/2 1/2 1/2\nV 1/2 1/2 1 1/2\nV 0 0 1 1\nM 1/4 0 1/4 1\n"
    expect run_command("pack - -o halves.cf", input: creases).exit_code == 0
    expect run_command("steps halves.cf --only mountain") == CommandResult {
      stdout: """
        The paper runs from (0, 0) at the bottom left to (1, 1) at the top right.

        Make the lines. Fold lightly, and unfold each time.
        1. Fold the bottom edge onto the top edge. Line 1 runs from (0, 1/2) to (1, 1/2).
        2. Fold the left edge onto the right edge. Line 2 runs from (1/2, 0) to (1/2, 1).
        3. Fold the left edge onto line 2. Line 3 runs from (1/4, 0) to (1/4, 1).

        Mark the creases.
        4. Mark a mountain on line 1, from the left edge to line 2.
        5. Mark a mountain on line 2, from the bottom edge to line 1.
        6. Mark a mountain on line 3, from the bottom edge to the top edge.

        """,
    }

    expect run_command("steps halves.cf --only valley") == CommandResult {
      stdout: """
        The paper runs from (0, 0) at the bottom left to (1, 1) at the top right.

        Make the lines. Fold lightly, and unfold each time.
        1. Fold the bottom edge onto the top edge. Line 1 runs from (0, 1/2) to (1, 1/2).
        2. Fold the left edge onto the right edge. Line 2 runs from (1/2, 0) to (1/2, 1).
        3. Fold the left edge onto the bottom edge. Line 3 runs from (0, 0) to (1, 1).

        Mark the creases.
        4. Mark a valley on line 1, from line 2 to the right edge.
        5. Mark a valley on line 2, from line 1 to the top edge.
        6. Mark a valley on line 3, from the left edge to the right edge.

        """,
    }
  })
}

test "the other direction's measurements, folds and helpers are left out" with scenarios {
  with_tool(() => {
    creases = "V 0 1/8 1 5/8\nM 1/7 2/11 3/13 5/17\n"
    expect run_command("pack - -o haga.cf", input: creases).exit_code == 0
    expect run_command("steps haga.cf --only mountain") == CommandResult {
      stdout: """
        The paper runs from (0, 0) at the bottom left to (1, 1) at the top right.

        Make the lines. Fold lightly, and unfold each time.
        1. Measure and mark a mountain from (1/7, 2/11) to (3/13, 5/17), and extend it lightly. Line 1 runs from (1/1911, 0) to (499/637, 1).

        """,
    }

    expect run_command("steps haga.cf --only valley") == CommandResult { stdout: haga_steps }
  })
}

test "with no creases of that direction, only the opening sentence is printed" with scenarios {
  with_tool(() => {
    creases = "V 0 1/8 1 5/8\nV 1/7 2/11 3/13 5/17\nV 0 0 1 0\nV 0 0 1 0.414213562373095049\n"
    expect run_command("pack - -o valleys.cf", input: creases).exit_code == 0
    expect run_command("steps valleys.cf --only mountain") == CommandResult {
      stdout: "The paper runs from (0, 0) at the bottom left to (1, 1) at the top right.\n",
    }
  })
}

test "any other value for --only exits with 2" with scenarios {
  with_tool(() => {
    expect run_command("pack kite -o kite.cf").exit_code == 0
    refused = run_command(
      "steps kite.cf {each("--only both", "--only M", "--only Mountain", "--only mount", "--only=", "--only")}"
    )
    expect refused.exit_code == 2 and refused.stdout == ""
  })
}

test "a packed file is exported as a drawing, without its helpers" with scenarios {
  with_tool(() => {
    expect run_command("pack - -o haga.cf", input: "V 0 1/8 1 5/8\nM 1/2 1 0 1/3\n").exit_code == 0
    expect run_command("export haga.cf") == CommandResult {
      stdout: """
        1 -200 -200 200 -200
        1 200 -200 200 200
        1 200 200 -200 200
        1 -200 200 -200 -200
        3 -200 150 200 -50
        2 -200 66.666666666667 0 -200

        """,
    }
  })
}

const thirds = """
  1 -200.0 -200.0 200.0 -200.0
  1 200.0 -200.0 200.0 200.0
  1 200.0 200.0 -200.0 200.0
  1 -200.0 200.0 -200.0 -200.0
  3 -200.0 66.66666666666667 -66.66666666666666 66.66666666666669
  3 200.00000000000003 66.66666666666666 -66.66666666666667 66.66666666666667
  2 -200.0 200.0 -66.66666666666667 66.66666666666667
  2 -66.66666666666666 66.66666666666666 1.4210854715202004E-14 -2.8E-14
  3 0.0 0.0 200.0 -200.0
  4 -300.0 0.0 300.0 0.0
  2 100.0 100.0 100.00000000000001 100.0

  """

test "a drawing's pieces are imported as fractions, and joined unless they're kept" with scenarios {
  with_tool(() => {
    write_file("thirds.cp", thirds)
    expect run_command("import thirds.cp") == CommandResult {
      stdout: "M 0 0 1/2 1/2\nV 0 1/3 1 1/3\nV 1/2 1/2 1 1\n",
      stderr: "3 creases from 6 pieces, leaving out 1 guide and 1 speck\n",
    }

    expect run_command("import thirds.cp --keep-pieces") == CommandResult {
      stdout: "M 0 0 1/3 1/3\nV 0 1/3 1/3 1/3\nM 1/3 1/3 1/2 1/2\nV 1/3 1/3 1 1/3\nV 1/2 1/2 1 1\n",
      stderr: "5 creases from 6 pieces, leaving out 1 guide and 1 speck\n",
    }
  })
}

test "a rough drawing is imported with a wider tolerance" with scenarios {
  rough = "# drawn on a 10 cm square, to two places\r\n"
    + "1 5 20 15 20\r\n1 15 20 15 30\r\n1 15 30 5 30\r\n1 5 30 5 20\r\n\r\n"
    + "2 8.33 30 8.33 25\r\n2 8.34 27.5 8.33 22.5\r\n3 8.33 25 8.33 20\r\n"
    + "3 5 25 7.5 25\r\n3 1e1 25 +15.01 25\r\n3 10 25 15 25\r\n"
  with_tool(() => {
    expect run_command("import - --tolerance 0.001", input: rough) == CommandResult {
      stdout: "V 0 1/2 1/4 1/2\nM 1/3 0 1/3 3/4\nV 1/3 1/2 1/3 1\nV 1/2 1/2 1 1/2\n",
      stderr: "4 creases from 6 pieces, leaving out 0 guides and 0 specks\n",
    }
  })
}

test "import warns if a wide tolerance moves a coordinate further than rounding could"
    with scenarios {
  with_tool(() => {
    write_file("fine.cp", "2 -200 0 200 0\n2 -193.75 -200 -193.75 200\n")
    expect run_command("import fine.cp --tolerance 0.001") == CommandResult {
      stdout: "M 0 1/2 1 1/2\nM 1/61 0 1/61 1\n",
      stderr: "2 creases from 2 pieces, leaving out 0 guides and 0 specks\n"
        + "creases: fine.cp:2: warning: this piece moved further than the drawing's rounding explains, so try a narrower --tolerance\n",
    }

    expect run_command("import fine.cp --tolerance 1/40000") == CommandResult {
      stdout: "M 0 1/2 1 1/2\nM 1/64 0 1/64 1\n",
      stderr: "2 creases from 2 pieces, leaving out 0 guides and 0 specks\n",
    }
  })
}

test "import warns if a narrow tolerance leaves a large denominator" with scenarios {
  with_tool(() => {
    sevenths = "2 -28.571429 -200 -28.571429 200\n"
    expect run_command("import -", input: sevenths) == CommandResult {
      stdout: "M 29556653/68965524 0 29556653/68965524 1\n",
      stderr: "1 crease from 1 piece, leaving out 0 guides and 0 specks\n"
        + "creases: -: warning: 1 crease with a denominator above 30,000: a rounded drawing may need a wider --tolerance\n",
    }

    expect run_command("import - --tolerance 1/400000000", input: sevenths) == CommandResult {
      stdout: "M 3/7 0 3/7 1\n",
      stderr: "1 crease from 1 piece, leaving out 0 guides and 0 specks\n",
    }
  })
}

test "the second warning counts the printed creases whose denominators are above 30,000"
    with scenarios {
  drawn = "1 0 0 1 0\n1 0 1 1 1\n2 0 0 0.000033333333 1\n3 0 0.000033332222 0.5 0.000033332222\n3 0.5 0.000033332222 1 0.000033332222\n"
  (option, counted) = each(("", "1 crease"), (" --keep-pieces", "2 creases"))
  with_tool(() => {
    imported = run_command("import - --tolerance 0.000000000001{option}", input: drawn)
    expect imported.stdout.contains("/30000") and imported.stdout.contains("/30001")
    expect imported.stderr.contains("warning: {counted} with a denominator")
  })
}

test "both warnings may be given, each on one line, after the counts" with scenarios {
  with_tool(() => {
    drawn = "2 0.0020000 -200 0.0020000 200\n"
    imported = run_command("import - --tolerance 0.000001", input: drawn)
    [counts, first, second] = imported.stderr.lines() else panic("there are three lines")
    expect imported.exit_code == 0 and counts.starts_with("1 crease from")
    expect first.contains("narrower") and second.contains("wider")
  })
}

test "a warning doesn't change the creases or the exit code" with scenarios {
  with_tool(() => {
    write_file("near.cp", "2 -200 0 200 0\n3 0.0020000 -200 0.0020000 200\n")
    imported = run_command("import near.cp --tolerance 0.000001")
    expect imported.stdout == "M 0 1/2 1 1/2\nV 41668/83335 0 41668/83335 1\n"
    expect imported.exit_code == 0 and imported.stderr.contains("wider")
  })
}

const haga_drawing: Str = embed "../samples/haga.cp"
const haga_pattern: Str = embed "../samples/haga.txt"

test "the sample drawing is imported as the sample pattern" with scenarios {
  with_tool(() => {
    expect run_command("import -", input: haga_drawing).stdout == pattern.parse(haga_pattern).text()
  })
}

test "a mistake in a drawing is reported, and no creases are printed" with scenarios {
  with_tool(() => {
    write_file("over.cp", "2 -200 0 200 0\n3 0 -200 0 200.001\n")
    expect run_command("import over.cp") == refusal(1, "over.cp:2: this piece is off the paper")
    diamond = "1 0 -200 200 0\n1 200 0 0 200\n1 0 200 -200 0\n1 -200 0 0 -200\n2 0 -200 0 200\n"
    expect run_command("import -", input: diamond)
      == refusal(1, "-:1: the paper isn't square: this border line isn't along an edge")
    expect run_command("import -", input: "1 0 0 2 0\n1 0 1 2 1\n2 0 0 1 1\n")
      == refusal(1, "-: the paper isn't square: its height differs from its width")
    write_file("binary", [u8(0xff)])
    expect run_command("import binary") == refusal(1, "binary: a drawing has to be text")
  })
}

test "a bad tolerance exits with 2" with scenarios {
  with_tool(() => {
    refused = run_command(
      "import - --tolerance {each("0", "1/99", "-0.001", "1e-9")}",
      input: "2 -200 0 200 0\n",
    )
    expect refused.exit_code == 2 and refused.stdout == ""
    expect refused.stderr.contains("from 0.000000000000001 to 1/100")
  })
}

test "a sample is printed" with scenarios {
  with_tool(() => {
    expect run_command("sample waterbomb --size 2").stdout.lines().size == 6
    expect run_command("sample miura --size 46").exit_code == 2
  })
}

test "a mistake in a pattern is reported, and nothing is saved" with scenarios {
  with_tool(() => {
    expect run_command("pack - -o old.cf", input: "M 0 0 1 1\nV 0 0 1 2")
      == refusal(1, "-:2: 2 is off the paper, which runs from 0 to 1")
    write_file("bad.txt", "M 0 0 1 1\n\nV 1/2 0 0.5 0\n")
    expect run_command("pack bad.txt -o old.cf")
      == refusal(1, "bad.txt:3: the crease's two ends are the same point")
    write_file("binary", [u8(0xff)])
    expect run_command("pack binary -o old.cf") == refusal(1, "binary: a pattern has to be text")
    expect read_file("old.cf") == "CF1 old"
  })
}

test "a pattern with no creases is refused, and nothing is saved" with scenarios {
  with_tool(() => {
    expect run_command("pack - -o design.cf", input: "V 0 1/8 1 5/8\nM 1/2 1 0 1/3\n").exit_code
      == 0
    expect run_command(
      "pack - -o {each("design.cf", "new.cf", "kite")}",
      input: each("", "\n", "# nothing\n", "\u{feff}"),
    ) == refusal(1, "-: the pattern has no creases")
    expect run_command("unpack design.cf").stdout == "V 0 1/8 1 5/8\nM 0 1/3 1/2 1\n"
    expect read_file_bytes("new.cf") is none and read_file("kite") == kite
  })
}

test "an empty pattern that an earlier release packed still opens" with scenarios {
  with_tool(() => {
    write_file("empty.cf", concat(["CF1", [u8(0xfc), 0xae, 0xa4, 0x60, 0x38]]))
    expect run_command("unpack empty.cf") == CommandResult {}
    expect run_command("export empty.cf").stdout.lines().size == 4
    expect run_command(each("steps empty.cf", "steps empty.cf --only mountain")) == CommandResult {
      stdout: "The paper runs from (0, 0) at the bottom left to (1, 1) at the top right.\n",
    }
  })
}

test "a damaged file is refused, and nothing is printed" with scenarios {
  with_tool(() => {
    expect run_command("pack kite -o kite.cf").exit_code == 0
    var file = read_file_bytes("kite.cf") else panic("it was saved")
    file[4] ^= 1
    write_file("kite.cf", file)
    expect run_command(
      each("unpack kite.cf", "steps kite.cf", "steps kite.cf --only valley", "export kite.cf")
    ) == refusal(1, "kite.cf: the file is damaged: its checksum doesn't match")
    write_file("cut.cf", "CF1 and damage")
    expect run_command("steps cut.cf")
      == refusal(1, "cut.cf: the file is damaged: its checksum doesn't match")
    expect run_command("unpack kite") == refusal(1, "kite: this isn't a packed crease pattern")
  })
}

test "a wrong command line exits with 2" with scenarios {
  with_tool(() => {
    expect run_command("unpack x") == refusal(2, "\"x\": no such file or folder")
    expect run_command("pack kite").exit_code == 2
    expect read_file("kite") == kite
  })
}

test "text is never overwritten, wherever the pattern comes from" with scenarios {
  not_packed = "text: the output isn't a packed file, so it wasn't replaced"
  design = "# my design\nV 0 0 1 1\nM 0 1 1 0\n"
  sorted = "# my design\nM 0 1 1 0\nV 0 0 1 1\n"
  drawing = "3 -200 200 200 -200\n2 -200 -200 200 200\n4 -300 0 300 0\n"
  nearly_packed = ["\n", "C", "CF", "CF2 and more", "cf1", " CF1", "# CF1"]
  (contents, command, input, message) = each(
    [
      // The output is the pattern, by name or by standard input.
      (kite, "pack text -o ./text", "", "the output is the pattern, and isn't a packed file"),
      (kite, "pack - -o text", kite, not_packed),
      // The pattern was made from the output, or is a copy of it.
      (design, "pack - -o text", sorted, not_packed),
      (drawing, "pack - -o text", sorted, not_packed),
      (kite, "pack kite -o text", "", not_packed),
    ] + nearly_packed.map(start => (start, "pack kite -o text", "", not_packed))
  )

  with_tool(() => {
    write_file("text", contents)
    expect run_command(command, input: input) == refusal(2, message)
    expect read_file("text") == contents
  })
}

test "a file is replaced if it's empty or begins as a packed one does" with scenarios {
  with_tool(() => {
    write_file("out", each("", "CF1", "CF1 and damage"))
    expect run_command("pack kite -o out").exit_code == 0
    expect run_command("unpack out").stdout == kite
  })
}

test "a mistaken or empty pattern is reported before an output that can't be replaced"
    with scenarios {
  with_tool(() => {
    write_file("mistake", each("M 0 0 1", "# nothing"))
    expect run_command("pack mistake -o {each("kite", "mistake")}").exit_code == 1
  })
}

test "whatever fails, the saved file is the old one or the new one" with scenarios {
  with_tool(() => check_all_or_nothing("pack kite -o old.cf"))
}
