// These tests run the real main, to see what an organizer hears of spellings that look alike.
import server/scenarios { CommandResult, run_command, write_file }
import ./main

const cup = "name,club,seed\nAl O’Brien,St Mary's,\nBo,St Mary’s,\nCy,East,\nDi,West,\n"
const cup_drawn: Str = embed "../test/published/cup.out"
const cup_revised: Str = embed "../test/published/cup-without-cy.out"
const twice_drawn: Str = embed "../test/published/twice.out"
const izmir_drawn: Str = embed "../test/published/izmir.out"

fn with_list(list: Str, scene: fn()) {
  scenarios.run(main.main, autostart: false, files: [("list.csv", list)], scene)
}

fn warning(kind: Str, spellings: Str) -> Text {
  "draw: warning: these {kind} look alike, but count as different: {spellings}\n"
}

test "each command warns of clubs that differ by an apostrophe" with scenarios {
  stderr = warning("clubs", `"St Mary's", "St Mary’s"`)
  with_list(cup, () => {
    expect run_command("make list.csv --number 1 --save d.json")
      == CommandResult { stdout: cup_drawn, stderr }
    expect run_command("show d.json") == CommandResult { stdout: cup_drawn, stderr }
    expect run_command("withdraw d.json Cy") == CommandResult { stdout: cup_revised, stderr }
  })
}

test "make warns of Işık and IŞIK" with scenarios {
  with_list("name,club,seed\nAli,Işık,\nBora,IŞIK,\nCan,Ege,\nDeniz,Yalı,\n", () => {
    expect run_command("make list.csv --number 1")
      == CommandResult { stdout: izmir_drawn, stderr: warning("clubs", `"IŞIK", "Işık"`) }
  })
}

test "make warns of one person who is entered under two spellings" with scenarios {
  list = "name,club,seed\nZoë Lee-Hall,North,1\nZoe Lee Hall,North,\nCy,East,2\nDi,West,\n"
  stderr = warning("names", `"Zoe Lee Hall", "Zoë Lee-Hall"`)
  with_list(list, () => {
    expect run_command("make list.csv --number 5") == CommandResult { stdout: twice_drawn, stderr }
  })
}
