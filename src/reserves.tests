// These tests run the real main, to see what an organizer gets from withdraw --reserve.
import shlex
import server/scenarios {
  CommandResult, check_all_or_nothing, check_concurrent, read_file, run_command,
}
import ./harness { failure, refused_withdrawal, with_draw }

const cup = `{"number": 42, "withdrawn": [], "matches": [`
  + `{"first": {"name": "Ann Lee", "club": "North", "seed": 1}},`
  + `{"first": {"name": "Dee Roy", "club": "North"},`
  + ` "second": {"name": "Eli Fox", "club": "South"}},`
  + `{"first": {"name": "Cy Diaz", "club": "North", "seed": 3}, "second": {"name": "Zoë Kim"}},`
  + `{"first": {"name": "Bo Park", "club": "South", "seed": 2}}]}`

const five = `{"number": 5, "apart": true, "withdrawn": [], "matches": [`
  + `{"first": {"name": "Ann Lee", "club": "North", "seed": 1}},`
  + `{"first": {"name": "Zoë Kim"}},`
  + `{"first": {"name": "Dee Roy", "club": "North"},`
  + ` "second": {"name": "Eli Fox", "club": "South"}},`
  + `{"first": {"name": "Bo Park", "club": "South", "seed": 2}}]}`

const four = `{"number": 4, "withdrawn": [], "matches": [`
  + `{"first": {"name": "Al", "club": "North", "seed": 1},`
  + ` "second": {"name": "Cy", "club": "East"}},`
  + `{"first": {"name": "Bo", "club": "South", "seed": 2},`
  + ` "second": {"name": "Di", "club": "West"}}]}`

const two = `{"number": 9, "withdrawn": [], "matches": [`
  + `{"first": {"name": "Dee Roy", "club": "North"},`
  + ` "second": {"name": "Eli Fox", "club": "South"}}]}`

const cup_with_gus: Str = embed "../test/published/reserve-cup-gus.out"
const cup_with_hal: Str = embed "../test/published/reserve-cup-hal.out"
const cup_without_hal: Str = embed "../test/published/reserve-cup-without-hal.out"
const five_with_ida: Str = embed "../test/published/reserve-five-ida.out"
const four_with_gus: Str = embed "../test/published/reserve-four-gus.out"
const two_with_jo: Str = embed "../test/published/reserve-two-jo.out"

const gus_for_dee = "withdraw d.json 'Dee Roy' --reserve 'Gus Ray' --club West"

// Also checks that the draw which was saved is the one that was printed.
fn withdraw(arguments: Str) -> CommandResult {
  printed = run_command("withdraw d.json {arguments}")
  shown = run_command("show d.json")
  expect printed.exit_code == 0 and shown.exit_code == 0 and printed.stdout.ends_with(shown.stdout)
  printed
}

test "a reserve takes the leaver's line, and is then a player like any other" with scenarios {
  with_draw(cup, () => {
    expect run_command(gus_for_dee) == CommandResult { stdout: cup_with_gus }
    expect withdraw("'zoë kim' --reserve ' Hal  Poe ' --club 'SOUTH '")
      == CommandResult { stdout: cup_with_hal }
    expect withdraw("'Hal Poe'") == CommandResult { stdout: cup_without_hal }
  })
}

test "a reserve takes a bye in an --apart draw" with scenarios {
  with_draw(five, () => {
    expect withdraw("'Zoë Kim' --reserve 'Ida Ng' --club south")
      == CommandResult { stdout: five_with_ida }
  })
}

test "a reserve can replace one of the last two, and needs no club" with scenarios {
  club = each("", "--club ''", "--club ' \u{200b}'")
  with_draw(two, () => {
    expect withdraw("'Eli Fox' --reserve 'Jo Bell' {club}") == CommandResult { stdout: two_with_jo }
  })
}

test "a reserve is parted from a clubmate, and those who are affected are listed" with scenarios {
  announcement = """
    Dee Roy (North) has withdrawn.
    Gus Ray (South) comes in as a reserve.

    Player   Was                Now
    Zoë Kim  match 3 v Cy Diaz  match 2 v Gus Ray
    Cy Diaz  match 3 v Zoë Kim  match 3 v Eli Fox
    Eli Fox  match 2 v Dee Roy  match 3 v Cy Diaz
    """
  with_draw(cup, () => {
    printout = withdraw("'Dee Roy' --reserve 'Gus Ray' --club South").stdout
    expect printout.cut_text("\n\nDraw number").0 == announcement
    expect printout.ends_with("\nNo clubmates meet in the first round.\n")
  })
}

test "a reserve who would play a seed from their club goes to another match" with scenarios {
  with_draw(four, () => {
    expect withdraw("Cy --reserve Gus --club north") == CommandResult { stdout: four_with_gus }
  })
}

test "a clash stands while it's unavoidable, and ends once a reserve makes room" with scenarios {
  with_draw(cup, () => {
    // Dee Roy of North is in the only other match that's played.
    expect withdraw("'Zoë Kim' --reserve 'Hal Poe' --club North").stdout
      .ends_with("in the first round:\n  Match 3: Cy Diaz v Hal Poe (North)\n")

    printout = withdraw("'Dee Roy' --reserve 'Gus Ray' --club West").stdout
    expect printout.contains("\nCy Diaz  match 3 v Hal Poe  match 3 v Eli Fox\n")
    expect printout.ends_with("\nNo clubmates meet in the first round.\n")
  })
}

test "a reserve who only looks like a player comes in with a warning" with scenarios {
  with_draw(cup, () => {
    expect withdraw("'Dee Roy' --reserve 'Zoe Kim'").stderr
      == "draw: warning: these names look alike, but count as different: \"Zoe Kim\", \"Zoë Kim\"\n"
  })
}

test "a reserve who looks like the leaver comes in with a warning, just once" with scenarios {
  with_draw(cup, () => {
    expect withdraw("'Zoë Kim' --reserve 'Zoe Kim'").stderr
      == "draw: warning: the reserve \"Zoe Kim\" looks like someone who has withdrawn: "
        + "\"Zoë Kim\"\n"
    expect run_command("show d.json").stderr == ""
    expect run_command(gus_for_dee).stderr == ""
  })
}

fn expect_refusal(leaver: Str, reserve: Str, club: Str, expected: CommandResult) {
  with_draw(cup, () => {
    expect run_command(gus_for_dee).exit_code == 0
    before = read_file("d.json")
    command = shlex.join(["withdraw", "d.json", leaver, "--reserve", reserve, "--club", club])
    expect run_command(command) == expected
    expect read_file("d.json") == before
  })
}

test "a reserve is refused for a seed, a name that's taken or a leaver who isn't there"
    with scenarios {
  (leaver, reserve, reason) = each(
    ("Cy Diaz", "Hal Poe", "a reserve can't take a seed's place"),
    ("Zoë Kim", "DEE ROY", "someone with the reserve's name has already withdrawn"),
    ("Zoë Kim", "gus  ray", "someone with the reserve's name is already in the draw"),
    ("Zoë Kim", "Zoë Kim", "someone with the reserve's name is already in the draw"),
    ("Dee Roy", "Hal Poe", "they have already withdrawn"),
    ("Hal Poe", "", "nobody in the draw has that name"),
    ("Zoe Kim", "Hal Poe", `nobody in the draw has that name. Did you mean "Zoë Kim"?`),
  )
  expect_refusal(leaver, reserve, "", refused_withdrawal(leaver, reason))
}

test "a reserve is refused if a list would refuse their name" with scenarios {
  name = each("", " \u{200b}", "Hal\u{7}", "\u{202e}Hal")
  message = "the reserve's name is blank, isn't UTF-8 or has a control character"
  expect_refusal("Zoë Kim", name, "West", failure(1, message))
}

test "a reserve is refused if a list would refuse their club" with scenarios {
  message = "the reserve's club isn't UTF-8 or has a control character"
  expect_refusal("Zoë Kim", "Hal Poe", "West\u{1b}", failure(1, message))
}

test "--club without --reserve is a bad command line" with scenarios {
  options = each("--club South", "--club ''", "--reserve --club South", "--reserve A --reserve B")
  with_draw(cup, () => {
    refused = run_command("withdraw d.json 'Zoë Kim' {options}")
    expect refused.exit_code == 2 and refused.stdout == "" and read_file("d.json") == cup
  })
}

test "a reserve is saved whole or not at all" with scenarios {
  with_draw(cup, () => check_all_or_nothing(gus_for_dee, reads: ["show d.json"]))
}

test "a reserve and another command at once act as if they took turns" with scenarios {
  other = each(
    "withdraw d.json 'Eli Fox' --reserve 'Gus Ray'",
    "withdraw d.json 'Dee Roy' --reserve 'Hal Poe'",
    "withdraw d.json 'Gus Ray'",
    "withdraw d.json 'Ann Lee'",
  )
  with_draw(cup, () => check_concurrent(gus_for_dee, other))
}
