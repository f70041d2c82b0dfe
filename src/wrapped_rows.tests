// These tests run the real main, to see what an organizer hears of rows that take several lines.
import server/scenarios { CommandResult, run_command }
import ./main

fn with_list(list: Str, scene: fn()) {
  scenarios.run(main.main, autostart: false, files: [("list.csv", list)], scene)
}

fn warning(lines: Str) -> Text {
  "draw: warning: quote marks join several lines into one row, so check that nobody is missing: "
    + "lines {lines}\n"
}

test "make warns once of all the rows that run over several lines" with scenarios {
  list = "name,club,seed,fee\nAl,North,1,paid\nBo,South,,\"\nCy,East,\"\nDi,West,,due\n\n"
    + "Ed,East,,\"paid\nin\ncash\"\n"
  with_list(list, () => {
    made = run_command("make list.csv --number 1 --save d.json")
    expect made.exit_code == 0 and made.stdout.starts_with("Draw number 1: 4 players")
    expect made.stderr == warning("3-4, 7-9")
    expect run_command("show d.json") == CommandResult { stdout: made.stdout }
  })
}

test "a make that's refused gives no warning of such rows" with scenarios {
  with_list("name,club,seed\n\"Al\nAmes\",,\nBo,,\n", () => {
    refused = run_command("make list.csv --number 1 --save list.csv")
    expect refused.exit_code == 1 and not refused.stderr.contains("warning")
  })
}
