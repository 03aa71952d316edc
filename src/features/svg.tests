// Which files --svg writes, and which it leaves alone. drawing.tests has what's in the picture.
import server/scenarios { CommandResult, read_file, read_file_bytes, run_command, write_file }
import ../helpers { room }
import ../main { with_tool }

test "--svg saves a drawing, but never over the sheet" with scenarios {
  with_tool(() => {
    expect run_command("sound --svg plan.svg") == run_command("sound")
    expect read_file("plan.svg") is some(picture) and picture.contains(">Hall</text>")
    expect run_command("sound --svg ./sound") == CommandResult {
      exit_code: 2,
      stderr: "roomsketch: --svg would overwrite the sheet, ./sound\n",
    }

    expect run_command("sound --svg nowhere/plan.svg").exit_code == 3
  })
}

test "--svg doesn't overwrite a sheet that came in on standard input" with scenarios {
  with_tool(() => {
    sheet = read_file("sound") else panic("the machine has this file")
    expect run_command("- --svg sound", input: sheet) == CommandResult {
      exit_code: 2,
      stderr: "roomsketch: --svg would overwrite the sheet, sound\n",
    }

    expect read_file("sound") == sheet
  })
}

test "--svg leaves another sheet alone, and replaces a picture" with scenarios {
  study = room("Study", "400r 300r 400r 300r")
  with_tool(() => {
    write_file("a.txt", study)
    write_file("b.txt", room("Bath", "200r 150r 200r 150r"))
    write_file("plan.svg", "<svg xmlns=\"http://www.w3.org/2000/svg\"></svg>\n")
    refused = run_command("--svg a.txt b.txt")
    expect refused.exit_code == 2 and refused.stdout == "" and refused.stderr.contains("a.txt")
    expect read_file("a.txt") == study

    expect run_command("a.txt --svg plan.svg") == run_command("a.txt")
    expect read_file("plan.svg") is some(picture) and picture.contains(">Study</text>")
  })
}

test "--svg doesn't overwrite a sheet of which only a part came in" with scenarios {
  walls = room("Study", "400r 300r 400r 300r")
  whole = walls + "window w on A at 50 width 110\n"
  with_tool(() => {
    write_file("a.txt", whole)
    expect run_command("- --svg a.txt", input: walls).exit_code == 2
    expect read_file("a.txt") == whole
  })
}

test "--svg replaces a file just if it's empty or a picture" (rest: List<u8>) with scenarios {
  before = concat([each("", "<svg", "<sv", " <svg", "<SVG", "<?xml", "\u{feff}<svg", "room"), rest])
  with_tool(() => {
    write_file("old.svg", before)
    run = run_command("sound --svg old.svg")
    if before.is_empty() or before.starts_with("<svg") {
      expect run == run_command("sound")
      expect read_file("old.svg") is some(picture) and picture.contains(">Hall</text>")
    } else {
      expect read_file_bytes("old.svg") == before
      expect run.exit_code == 2 and run.stdout == "" and run.stderr.contains("old.svg")
    }
  })
}
