// Helpers for the tests that run the real main on a simulated machine.
import server/scenarios { CommandResult }
import ./main

// Runs the scene on a machine whose one file is list.csv.
pub fn with_list(list: Str, scene: fn()) { with_file("list.csv", list, scene) }

// Runs the scene on a machine whose one file is d.json.
pub fn with_draw(saved_draw: Str, scene: fn()) { with_file("d.json", saved_draw, scene) }

fn with_file(path: Str, contents: Str, scene: fn()) {
  scenarios.run(main.main, autostart: false, files: [(path, contents)], scene)
}

// An unseeded entrant, as an organizer would type them.
pub data Entrant { name: Text, club: Text }

pub fn list_of(field: [Entrant]) -> Text {
  "name,club,seed\n" + field.map(entrant => "{entrant.name},{entrant.club},\n").join("")
}

pub fn failure(exit_code: u8, message: Str) -> CommandResult {
  CommandResult { exit_code, stderr: "draw: {message}\n" }
}

pub fn refused_withdrawal(typed: Str, reason: Str) -> CommandResult {
  failure(1, "can't withdraw \"{typed}\": {reason}")
}

pub fn club_warning(club: Str) -> Text {
  "draw: warning: \"{club}\" counts as a club, so leave the cell blank for no club\n"
}
