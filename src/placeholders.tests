// These tests run the real main, to see what an organizer hears of a club or a name that was only
// meant to fill a cell.
import server/scenarios { run_command }
import ./main

fn with_rows(rows: Str, scene: fn()) {
  scenarios.run(main.main, autostart: false, files: [("list.csv", "name,club,seed\n{rows}")], scene)
}

fn club_warning(club: Str) -> Text {
  "draw: warning: \"{club}\" counts as a club, so leave the cell blank for no club\n"
}

test "a dash stays a club, and each command warns of it" with scenarios {
  with_rows("Al,-,\nBo,-,\nCy,North,\nDi,-,\n", () => {
    made = run_command("make list.csv --number 1 --save d.json")
    expect made.exit_code == 0 and made.stdout.ends_with("  Match 1: Al v Bo (-)\n")
    expect made.stderr == club_warning("-")
    expect run_command("show d.json") == made
    expect run_command("withdraw d.json Di").stderr == club_warning("-")
  })
}
