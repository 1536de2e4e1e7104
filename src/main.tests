// The command line, the exit codes and the files that are written. The tests of the whole command
// on each other subject are in command/.
import random
import server/scenarios { CommandResult, check_all_or_nothing, read_file, run_command, write_file }
import ./command/households { example }

const dispute_file: [u8] = embed "../example/dispute.csv"

test "the example's sheet is printed or saved, and its summary goes to the terminal"
    with scenarios {
  example.on_disk(() => {
    printed = run_command("claim valuation")
    expect printed.exit_code == 0 and "\u{feff}{printed.stdout}".bytes == dispute_file
    expect printed.stderr == """
      Claimed                               $6,593.99
      Allowed                               $2,485.59
      Gap                                   $4,108.40
        Missing                     1 row   $2,400.00
        Reduced count               1 row     $170.00
        Inconsistent age deduction  2 rows    $291.00
        Lumped together             4 rows    $163.00
        Lower price                 1 row     $300.00
        Question                    3 rows     $60.00
        Other age deduction         8 rows    $724.40
        Same price                  4 rows      $0.00
      The sheet has 1 question to answer and 2 matches to check. Give your answers with --confirmed.

      """
    expect run_command("claim valuation -o out") == CommandResult { stderr: printed.stderr }
    expect read_file("out") == "\u{feff}{printed.stdout}"
  })
}

test "a file that can't be read or written, or isn't named, has its own exit code" with scenarios {
  example.on_disk(() => {
    expect run_command("claim valuation -c absent")
      == CommandResult { exit_code: 2, stderr: "claimmatch: absent: no such file or folder\n" }
    expect run_command("claim valuation -o absent/out").exit_code == 3
    expect run_command("claim").exit_code == 2
  })
}

test "--min or --out that's given twice has its last value" with scenarios {
  example.on_disk(() => {
    expect run_command("claim valuation --worksheet --min 5 -o first --min 100 -o last").stderr
      == run_command("claim valuation --worksheet --min 100").stderr
    expect read_file("first") is none and read_file("last") is not none
  })
}

test "the help doesn't offer to take more files of answers" with scenarios {
  example.on_disk(() => {
    printed = run_command("--help")
    expect printed.exit_code == 0 and printed.stdout.contains("-c, --confirmed FILE")
    expect not printed.stdout.contains("repeated")
  })
}

test "no input is overwritten" with scenarios {
  name = each("claim", "valuation", "sure")
  example.on_disk(() => {
    before = read_file(name)
    expect run_command("claim valuation -c sure -o ./{name}")
      == CommandResult { exit_code: 2, stderr: "claimmatch: --out is one of the input files\n" }
    expect read_file(name) == before
  })
}

test "the claim isn't overwritten where there's no file of answers" with scenarios {
  example.on_disk(() => {
    expect run_command("claim valuation --out ./claim")
      == CommandResult { exit_code: 2, stderr: "claimmatch: --out is one of the input files\n" }
    expect read_file("claim") == example.claimed
  })
}

test "a second file of answers is refused, and the first isn't overwritten" with scenarios {
  example.on_disk(() => {
    write_file("mom", "Item,Line,Quantity\n3,103,0\n")
    write_file("dad", "Item,Line,Quantity\n4,103,0\n")
    printed = run_command("claim valuation --confirmed mom --confirmed dad --worksheet --out mom")
    expect printed.exit_code == 2
      and printed.stdout == ""
      and printed.stderr.contains("--confirmed")
    expect read_file("mom") == "Item,Line,Quantity\n3,103,0\n"
  })
}

test "however files of answers are named, each one counts and is kept, or the command is refused" (
  seed: u64,
) with scenarios {
  var rng = random.new(seed)
  files: List<(Text, Text)> = [("a", "3,103,0"), ("b", "4,103,0"), ("c", "1,none,")]
  example.on_disk(() => {
    for (name, row) in files { write_file(name, "Item,Line,Quantity\n{row}\n") }
    given = List.filled_by(1 + rng.below(3), _ => files[rng.below(files.size)])
    var options = given.map(((name, _)) => {
      "{["-c ", "-c", "--confirmed ", "--confirmed="][rng.below(4)]}{name}"
    })

    out = if rng.chance(0.5) { "out" } else { given[rng.below(given.size)].0 }
    options += ["--worksheet", "-o {out}"]
    rng.shuffle(edit options)
    printed = run_command("claim valuation {options.join(" ")}")

    for (name, row) in files { expect read_file(name) == "Item,Line,Quantity\n{row}\n" }
    expect printed.exit_code == if given.size == 1 and out == "out" { 0 } else { 2 }
    expect given.size == 1 or printed.stderr.contains("--confirmed")
    if printed.exit_code == 0 {
      expect read_file("out") is some(saved) and saved.contains("\n{given[0].1.trim_suffix("0")}")
    } else {
      expect printed.stdout == "" and read_file("out") is none
    }
  })
}

test "a mistake names its file and row, and leaves the old sheet alone" with scenarios {
  example.on_disk(() => {
    write_file("out", "old")
    write_file("sure", "Item,Line\n3,103\n4,103\n")
    expect run_command("claim valuation -c sure -o out") == CommandResult {
      exit_code: 1,
      stderr: "claimmatch: sure, row 3: line 103 has 0 units left, which is too few. Give each of its pairings a quantity\n",
    }

    expect read_file("out") == "old"
  })
}

test "whatever fails, the saved sheet is the old one or the new one" with scenarios {
  example.on_disk(() => {
    write_file("out", "old")
    check_all_or_nothing("claim valuation -o out")
  })
}

test "a damaged file is refused or read, and never crashes the program" (
  position: u16,
  new_byte: u8?,
) {
  var files = [example.claimed, example.valued, example.sure else ""].map(text => copy text.bytes)
  edit damaged = files[each(0..3)]
  at = Int(position) % damaged.size
  if new_byte is some(byte) { damaged[at] = byte } else { damaged.truncate(at) }

  var warnings = List<Problem>()
  {
    items = belongings.read(input.decode(files[0]), edit warnings)
    valued = valuation.read(input.decode(files[1]), edit warnings)
    case = Case.answered(items, valued, input.decode(files[2]), edit warnings)
    expect case.dispute().sheet().contains("Total")
  } catch Problem(_) {}
}
