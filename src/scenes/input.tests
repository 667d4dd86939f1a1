// The rules for the lines that apply and fit read: `end`, --require-end and line endings.
import server/scenarios { CommandResult, run_command }
import ../changes
import ../input { after_end, inner_cr }
import ./samples { lines_of_patches, load_only }
import ./tool { copy_mesh, csv, no_end, output, refusal, snapshot, total_line, with_tool }

test "with --require-end, a number that was cut short isn't committed" with scenarios {
  with_tool(() => {
    _ = output("init m --base-level 1 --max-level 3 --total 400")
    expect run_command("apply m --require-end", input: "set 4 0 7\nset 0 0 12") == refusal(no_end)
    expect total_line("m") == "total 400"

    _ = output("apply m --require-end", input: "set 4 0 7\nset 0 0 12345\nend\n")
    expect output("cell m 0 0") == csv(["0,0,4,1,12345"])
  })
}

// The lines have every kind of word and number that a cut can fall in.
const whole_lines: List<Text> = [
  "set 0 0 12345",
  "add 4 4 -10 # not the end",
  " move 4 0 0 4 25\r",
  "# end",
  "",
]

test "with --require-end, input that's cut anywhere before its end changes nothing" (picks: [u8; 3])
    with scenarios {
  set_time_limit(120s)
  body = picks.map(pick => whole_lines[Int(pick) % whole_lines.size] + "\n").join("")
  input = body + "end # sent\r\n\n"
  with_tool(() => {
    for folder in ["m", "calm"] {
      _ = output("init {folder} --base-level 1 --max-level 3 --total 400")
    }

    before = snapshot()
    for size in 0..body.size + "end".size {
      result = run_command("apply m --require-end", input: input[..size])
      expect result.exit_code == 1 and result.stderr.ends_with("{no_end}\n")
    }

    expect snapshot() == before
    _ = output("apply calm", input: body)
    for size in body.size + "end".size..=input.size {
      copy_mesh("m", "whole")
      _ = output("apply whole --require-end", input: input[..size])
      expect output("export whole") == output("export calm")
    }
  })
}

test "with --require-end, a field that's cut anywhere before its end changes nothing"
    with scenarios {
  input = lines_of_patches() + "# end\r\nend"
  with_tool(() => {
    _ = output("init m --base-level 1 --max-level 6 --total 400")
    before = output("status m")
    for size in 0..input.size {
      result = run_command("{load_only} --require-end", input: input[..size])
      expect result.exit_code == 1 and result.stderr.ends_with("{no_end}\n")
    }

    expect output("status m") == before
  })
}

test "only blank lines and comments may follow end" with scenarios {
  command = each("apply m", "apply m --require-end")
  line = each("add 0 4 1", "end", " end # again", "nonsense")
  with_tool(() => {
    _ = output("init m --base-level 1 --max-level 3")
    closed = "add 0 4 1\n\t end#sent\n \n# bye\n"
    expect run_command(command, input: closed + line)
      == refusal("line 5: only blank lines and comments may follow `end`")
    expect total_line("m") == "total 0"

    _ = output(command, input: closed)
    expect total_line("m") == "total 1"
  })
}

test "a bad line keeps its number, and a missing end is added if it's the last" with scenarios {
  line = each("end 1", "ended", "END", "set 0 0")
  bad_line = "line 1: {changes.Problem.not_a_change.message}"
  with_tool(() => {
    _ = output("init m --base-level 1 --max-level 3")
    expect run_command("apply m", input: line) == refusal(bad_line)
    expect run_command("apply m --require-end", input: "{line}\nend") == refusal(bad_line)
    expect run_command("apply m --require-end", input: line) == refusal("{bad_line}; {no_end}")
  })
}

fn cr_refusal(line_number: Int) -> CommandResult {
  refusal("line {line_number}: there's text after a CR, but lines have to end in LF or CR LF")
}

test "a file with CR line endings is refused" with scenarios {
  with_tool(() => {
    _ = output("init m --base-level 1 --max-level 3")
    expect run_command("apply m", input: "# note\rset 0 0 5\r") == cr_refusal(1)
    expect total_line("m") == "total 0"
  })
}

table Piece | text: Str         | is_blank: Bool {
  change    | "add 0 0 1"       | false
  commented | "add 0 0 1 # one" | false
  comment   | "# note"          | false
  spaces    | " \t"             | true
  empty     | ""                | true
}

table Ending | text: Str {
  lf         | "\n"
  cr_lf      | "\r\n"
  cr         | "\r"
}

// The first line in which there's something after a CR.
fn first_line_with_inner_cr(pieces: [(Piece, Ending)]) -> Int? {
  var number = 1, is_after_cr = false
  for (piece, ending) in pieces {
    if is_after_cr and not piece.is_blank { return number }
    is_after_cr = ending is :cr
    if not is_after_cr { number += 1 }
  }

  none
}

test "however its lines end, apply makes every change or names the line with the CR" (
  pieces: List<(Piece, Ending)>,
) with scenarios {
  input = pieces.map(((piece, ending)) => "{piece.text}{ending.text}").join("")
  with_tool(() => {
    _ = output("init m --base-level 1 --max-level 3")
    if first_line_with_inner_cr(pieces) is some(number) {
      expect run_command("apply m", input: input) == cr_refusal(number)
      expect total_line("m") == "total 0"
    } else {
      _ = output("apply m", input: input)
      expect total_line("m") == "total {input.count("add")}"
    }
  })
}

test "a CR can't stand for a space, or hide a change behind end" with scenarios {
  input = each("\nset 0\r0 5", "\nend # sent\rset 0 0 5", "end\n# bye\rset 0 0 5\r\n")
  with_tool(() => {
    _ = output("init m --base-level 1 --max-level 3")
    expect run_command("apply m", input: input) == cr_refusal(2)
  })
}

test "the options, end and line endings work together" with scenarios {
  with_tool(() => {
    _ = output("init m --base-level 1 --max-level 3 --total 400")
    expect run_command("apply m --require-end", input: "set 4 0 7\nset 0 0 12") == refusal(no_end)
    sent = "set 0 0 12345\r\n  end # all sent\r\n\n# bye\n"
    expect output("apply m --require-end --if-commit 1", input: sent) == ""
    expect run_command("apply m --if-commit 1", input: "set 4 0 9\n")
      == refusal("the mesh is at commit 2, not 1")
    expect run_command("apply m", input: "# note\rset 0 0 5\r") == cr_refusal(1)
    expect run_command("apply m", input: "add 0 4 1\nend\nadd 0 4 1\n")
      == refusal("line 3: {after_end}")
    expect output("apply m --if-commit 2", input: "add 4 4 5") == ""
    expect output("status m") == "width 8\nlevels 1 to 3\ncells 4\ntotal 12650\ncommits 3\n"
  })
}

test "fit takes end, --require-end and --if-commit as apply does" with scenarios {
  with_tool(() => {
    _ = output("init m --base-level 1 --max-level 3 --total 400")
    for (options, input, message) in [
      ("--require-end", "", "{no_end}"),
      ("--require-end", "box 0 0 1 1 12", "{no_end}"),
      ("--require-end", "box 0 0 1", "line 1: expected `box X Y W H D`; {no_end}"),
      ("", "end\nbox 0 0 1 1 1", "line 2: {after_end}"),
      ("--if-commit 2", "nonsense", "the mesh is at commit 1, not 2"),
      ("--if-commit 2", "", "the mesh is at commit 1, not 2"),
      ("", "# note\rend", "line 1: {inner_cr}"),
    ] {
      expect run_command("{load_only} {options}", input: input) == refusal(message)
    }

    _ = output("{load_only} --require-end --if-commit 1", input: "box 0 0 1 1 123\nend")
    expect total_line("m") == "total 123"
  })
}
