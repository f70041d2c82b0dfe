// A draw that was published has to come out the same from every later version. All the results here
// came from earlier versions, so if one of these tests fails, mend the code and not the result.
import codec
import random
import sha256
import server/scenarios { CommandResult, read_file, run_command, write_file }
import ./draw
import ./harness { refused_withdrawal, with_draw, with_list }
import ./model
import ./players
import ./report

// This field has 11 seeds and 5 byes, and half of it is from one club.
const open_list: Str = embed "../test/published/open.csv"
const open_drawn: Str = embed "../test/published/open.out"
const open_changes: Str = embed "../test/published/open-changes.out"
const open_revised: Str = embed "../test/published/open-revised.out"
const open_saved: Str = embed "../test/published/open-revised.json"

const leavers = [
  "Uma Nair", "Ada Novak", "Jun Mori", "Sol Vega", "Émile Roux", "Hana Cho", "李娜", "Lena Weiß",
  "Pia Moss", "Omar Said", "Quin Ash", "Ben Hale", "de Vries",
]

test "a field of 27 and its 13 withdrawals come out as they were published" with scenarios {
  with_list(open_list, () => {
    expect run_command("make list.csv -n 2027 --save d.json")
      == CommandResult { stdout: open_drawn }
    var changes = ""
    for name in leavers {
      (announcement, _) = run_command("withdraw d.json '{name}'").stdout.cut_text("Draw number")
      changes.add(announcement)
    }

    expect changes == open_changes
    expect run_command("show d.json") == CommandResult { stdout: open_revised }
    expect read_file("d.json") == open_saved
  })
}

// Returns a digest of all that's printed for 12 fields of this size, as each is drawn and then
// loses up to 8 players.
fn digest_of_draws(size: Int, is_apart: Bool = false) -> Text {
  var hash = sha256.Sha256.new(), rng = random.new(size)
  for seed_count in [0, size / 4, size / 2 + 1, size] {
    for clubs in ["abcd-", "aab-", "aaaaab"] {
      field = model.field_by_lot(size, clubs, seed_count, edit rng)
      number = Int.wrap(rng.next())
      var drawn = if is_apart { draw.make_apart(field, number) } else { draw.make(field, number) }
      hash.add(report.of_draw(drawn))
      for entrant in rng.sample(field, min(8, size - 2)) {
        leaver = drawn.player_named(entrant.name)
        revised = drawn.without(leaver)
        hash.add(report.of_withdrawal(leaver, drawn, revised))
        drawn = revised
      }
    }
  }

  codec.hex(hash.digest()[..8])
}

test digest_of_draws {
  5   => "411b83a6da9851f1"
  8   => "fe9c79e2cf9ce0bd"
  11  => "c58ff63a14160399"
  16  => "686a2dd64ec5d5e2"
  21  => "40ba359c05238c81"
  35  => "3bdd44518a6d4914"
  60  => "64c6c1a5d9f60f76"
  131 => "97e00ef1260c6a95"
}

fn digest_of_apart_draws(size: Int) -> Text { digest_of_draws(size, is_apart: true) }

test digest_of_apart_draws {
  5   => "4e879de9c2a2b273"
  8   => "6c71ffc131a81767"
  11  => "1af286a1e75f712f"
  16  => "2bf85fbf97c58e9f"
  21  => "bd9383f1fb1ceafb"
  35  => "3b85d86605be59bf"
  60  => "cd63240ddf371580"
  131 => "1ab8769c6d03503b"
}

// Returns a digest of all that's printed for 9 fields of this size, as each takes 8 reserves.
fn digest_of_reserves(size: Int) -> Text {
  var hash = sha256.Sha256.new(), rng = random.new(size)
  for seed_count in [0, size / 4, size / 2 + 1] {
    for clubs in ["abcd-", "aab-", "aaaaab"] {
      everyone = model.field_by_lot(size + 8, clubs, seed_count, edit rng)
      var drawn = draw.make(everyone[..size], Int.wrap(rng.next()))
      var unseeded = copy everyone[seed_count..size]
      for reserve in everyone[size..] {
        at = rng.below(unseeded.size)
        leaver = replace(edit unseeded[at], reserve)
        revised = drawn.with_reserve(leaver, reserve)
        hash.add(report.of_withdrawal(leaver, drawn, revised, reserve))
        drawn = revised
      }
    }
  }

  codec.hex(hash.digest()[..8])
}

test digest_of_reserves {
  5  => "3b5821f6dd4844ff"
  8  => "62a38dae55f0fd19"
  21 => "9a57f0c256e5e860"
  60 => "aa94d932346c469c"
}

fn printout_for(list: Str, number: Int) -> Text {
  var printout = ""
  with_list(list, () => {
    made = run_command("make list.csv --number {number}")
    expect made.exit_code == 0
    printout = made.stdout
  })

  printout
}

const marks_drawn: Str = embed "../test/published/marks.out"

test "apostrophes and full stops count in the order of the entrants" with scenarios {
  list = "name,club,seed\nO'Neill,,\nOakes,,\nJ. Smith,,\nJ Young,,\nD’Arcy,,\nDunn,,\n"
  expect printout_for(list, 3) == marks_drawn
}

const six_by_largest: Str = embed "../test/published/six-largest-number.out"

test "the largest number is used whole" with scenarios {
  expect printout_for(model.six, Int.max_value()) == six_by_largest
}

const eight_revised: Str = embed "../test/published/eight-without-al.out"

test "when the top seed withdraws, the new second seed takes their match" with scenarios {
  eight = `{"number": 4, "withdrawn": [], "matches": [`
    + `{"first": {"name": "Al", "seed": 1}, "second": {"name": "Ed"}},`
    + `{"first": {"name": "Di", "seed": 4}, "second": {"name": "Fay"}},`
    + `{"first": {"name": "Cy", "seed": 3}, "second": {"name": "Gus"}},`
    + `{"first": {"name": "Bo", "seed": 2}, "second": {"name": "Hal"}}]}`
  with_draw(eight, () => {
    expect run_command("withdraw d.json Al") == CommandResult { stdout: eight_revised }
  })
}

const export_drawn: Str = embed "../test/published/export.out"
const export_revised: Str = embed "../test/published/export-without-al.out"

test "a spreadsheet's export is drawn by a negative number, and halved to a final" with scenarios {
  list = "\u{feff}Seed;Phone;Name;Club\r\n;555;Cy (Jr);west\r\n;;;\r\n"
    + "2;;Bo;West\r\n1;;Ames, Al;East\r\n"
  with_list(list, () => {
    expect run_command("make list.csv --number=-5 --save d.json")
      == CommandResult { stdout: export_drawn }
    expect run_command("withdraw d.json 'ames, al'") == CommandResult { stdout: export_revised }
    expect run_command("withdraw d.json Bo")
      == refused_withdrawal("Bo", "only two players are left, so the other wins without playing")
  })
}

// Keys put the entrants in order and say who are clubmates, so a new key for any character would
// change some draw. Returns a digest of how each character in one of Unicode's planes is read, at
// the start, middle and end of a name.
fn digest_of_keys(plane: u32) -> Text {
  var hash = sha256.Sha256.new()
  for code in plane * 0x10000..(plane + 1) * 0x10000 {
    if Char.of(code) is some(c) { hash.add("{players.key("{c}a{c}b{c}")}\n") }
  }

  codec.hex(hash.digest()[..8])
}

// The other planes are empty, or for private use.
test digest_of_keys {
  0  => "accae8050112eb5d"
  1  => "790b2e54f03b17b3"
  2  => "b56dc8eaccb75c92"
  3  => "4bc5516e12759ec9"
  14 => "ed6b6a3dd0c6532b"
}

const five_apart: Str = embed "../test/published/apart-five.out"
const five_apart_revised: Str = embed "../test/published/apart-five-without-eli.out"
const six_apart: Str = embed "../test/published/apart-six.out"
const six_apart_revised: Str = embed "../test/published/apart-six-without-fay.out"
const north_apart: Str = embed "../test/published/apart-north.out"

test "--apart moves seeds 3 and 4 away from their clubmates" with scenarios {
  list = """
    name,club,seed
    Ann Lee,North,1
    Bo Park,South,2
    Cy Diaz,South,3
    Dee Roy,North,4
    Eli Fox,,
    """
  with_list(list, () => {
    expect run_command("make list.csv --number 7 --apart --save five.json")
      == CommandResult { stdout: five_apart }
    refused = run_command("make list.csv --number 7 --save five.json")
    expect refused.exit_code == 1 and refused.stdout == "" and refused.stderr.contains("already")
    expect run_command("withdraw five.json 'Eli Fox'")
      == CommandResult { stdout: five_apart_revised }
  })
}

test "a withdrawal from an --apart draw can leave clubmates with byes to meet" with scenarios {
  list = """
    name,club,seed
    Ann Lee,South,1
    Bo Park,East,2
    Cy Diaz,South,3
    Dee Roy,North,4
    Eli Fox,South,
    Fay Orr,East,
    """
  with_list(list, () => {
    expect run_command("make list.csv --number 3 --apart --save six.json")
      == CommandResult { stdout: six_apart }
    expect run_command("withdraw six.json 'Fay Orr'") == CommandResult { stdout: six_apart_revised }
    shown = run_command("show six.json")
    expect shown.exit_code == 0 and six_apart_revised.cut_text("match 2, bye\n\n").1 == shown.stdout
  })
}

test "--apart reports what it can't avoid when everyone is from one club" with scenarios {
  list = """
    name,club,seed
    Ann Lee,North,1
    Bo Park,North,2
    Cy Diaz,North,
    Dee Roy,North,
    Eli Fox,North,
    """
  with_list(list, () => {
    expect run_command("make list.csv --number 11 --apart") == CommandResult { stdout: north_apart }
  })
}
