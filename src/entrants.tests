fn read_rows(rows: Str) -> List<Player> { read("name,club,seed\n{rows}").entrants }

test "entrants come back tidy and in order of name, with one spelling for each club" {
  expect read_rows("cy,,\n Bo  Lee ,NORTH , 1\n,,\n\n\"Ames, Al\",North,\n") == [
    Player { name: "Ames, Al", club: "North" },
    Player { name: "Bo Lee", club: "North", seed: 1 },
    Player { name: "cy" },
  ]
}

test "a spreadsheet's export is read, whatever its separator and other columns" {
  separator = each(",", ";", "\t", "|")
  file = "\u{feff}Seed,Phone,Name, Club\r\n,555,Al,\r\n1,,Bo,East\r\n".replace(",", separator)
  expect read(file).entrants
    == [Player { name: "Al" }, Player { name: "Bo", club: "East", seed: 1 }]
}

test "a blank row is ignored wherever it is, however many cells it has" {
  separator = each(",", ";", "\t", "|")
  blank = each("", "  ", "\t", "\u{a0}\u{200b}", "~", " ~ ~ ", "~~~~~", `""`)
  ending = each("\n", "\r\n")
  var rows: List<Str> = ["name~club~seed", "Al~~", "Bo~East~1"]
  rows.insert(each(0..=3), blank)
  expect read(rows.join(ending).replace("~", separator)).entrants
    == [Player { name: "Al" }, Player { name: "Bo", club: "East", seed: 1 }]
}

test "a blank row neither hides the separator nor shifts a mistake's line" {
  expect read("name;club;seed\n \nAmes, Al;;\nBell, Bo;;\nCole, Cy;;\n").entrants.size == 3
  expect read(" \nname,club,seed\nAl,,\n \nAL,,\n") fails ListError.repeated_name(5, 3)
}

test "other columns may share a heading, but the three that are read may not" {
  expect read("name,club,seed,phone,phone\nAl,,,1,2\nBo,,,,\n").entrants.size == 2
  expect read("name,club,seed,Club\nAl,,,\nBo,,,\n") fails csv.ParseError {
    line: 1,
    kind: :duplicate_column,
  }
}

test "a list with a mistake is refused" {
  expect read([0xff]) fails ListError.not_utf8
  expect read("") fails ListError.missing_column("name")
  expect read("name,club,seeds\nAl,,1\nBo,,2\n") fails ListError.missing_column("seed")
  expect read_rows("Al,,\n ,North,\n") fails ListError.bad_name(3)
  expect read_rows("Al\u{1b}[2J,,\nBo,,\n") fails ListError.bad_name(2)
  expect read_rows("Al,\u{7},\nBo,,\n") fails ListError.bad_club(2)
  expect read_rows("Al,,\nBo,,\nAL,East,\n") fails ListError.repeated_name(4, 2)
  expect read_rows("Al,,1\nBo,,1\n") fails ListError.repeated_seed(3, 2)
  expect read_rows("Al,,1\nBo,,3\n") fails ListError.missing_seed(2)
  expect read_rows("Al,,1\n") fails ListError.too_few
  expect read_rows("Ames, Al,North,\nBo,,\n") fails csv.ParseError { line: 2, .. }
}

test "a seed is a whole number from 1 up" {
  seed = each("0", "-1", "1.5", "first", "99999999999999999999")
  expect read_rows("Al,,{seed}\nBo,,\n") fails ListError.bad_seed(2)
}

test "a damaged list is read or refused, without a panic" (position: u16, byte: u8) {
  var file = copy "name,club,seed\n\"Ames, Al\",North,1\nZoë,,2\nBo,north,\n".bytes
  file[Int(position) % file.size] = byte
  listing = read(file) catch _ { return }
  expect listing.entrants.size >= 2
}

test "ditto marks don't swallow the entrant between them" {
  rows = each("Bo,\",,\nCy,\",,", "Bo,East,,\"\nCy,West,,\"", "\"Bell, Bo\",,,\"\nCy,,,\"")
  expect read("name,club,seed,fee\nAl,North,,paid\n{rows}\nDi,South,,\n") fails rows.RowsInQuotes {
    line: 3,
  }
}

test "ditto marks in several columns don't swallow an entrant" {
  list = """
    name,club,seed,fee,day,town
    Al,North,1,paid,Sat,Ayr
    Bo,South,,",Sun,Ely
    Cy,",,",Sat,"
    Di,West,,due,Sun,Rye
    """
  expect read(list) fails rows.RowsInQuotes { line: 3 }
}

test "wherever two quote marks stray into a list, it's refused or has every entrant" {
  rows = each(
    "name~club~seed~fee\nAl~N~1~y\nBo~~~\n\nCy~S~~y\nDi~~~\n",
    "fee~seed~club~name\n~~N~Al\n~~~\ny~~~Bo\n~1~~Cy\n~~S~Di",
  )
  list = rows.replace("~", each(",", ";", "\t", "|")).replace("\n", each("\n", "\r\n"))
  for close in 0..=list.size {
    for open in 0..=close {
      listing = read([list[..open], list[open..close], list[close..]].join("\"")) catch _ {
        continue
      }

      expect listing.entrants.size == 4
    }
  }
}

test "whichever cells of whole rows are ditto marks, the list is refused or has every entrant" {
  headings = each("name~club~seed~fee~day~town", "name~seed~club~fee~day", "fee~day~club~name~seed")
  (separator, ending) = each((",", "\n"), (";", "\r\n"), ("\t", "\n"))
  columns = headings.split('~').list()
  for dittos in 0..(1 << (3 * (columns.size - 2))) {
    var lines: List<Text> = [headings], left = dittos
    for name in ["Al", "Bo", "Cy"] {
      var cells = List<Str>()
      for column in columns {
        match column {
          "name" => cells.push(name)
          "seed" => cells.push("")
          else => {
            cells.push(if left % 2 == 1 { "\"" } else { "x" })
            left /= 2
          }
        }
      }

      lines.push(cells.join("~"))
    }

    listing = read(lines.join(ending).replace("~", separator)) catch _ { continue }
    expect listing.entrants.map(entrant => entrant.name) == ["Al", "Bo", "Cy"]
  }
}

test "a cell may be wrapped over several lines" {
  wrapped = [
    "\"Home\naddress\",name,club,seed,note",
    "\"1 High St,\nAyr,\nKA7,\nUK\",\"Ames,\nAl\",\"North\nEnd\",1,",
    ",\"Bo\n\",,,\"Paid.\nLate, on Friday\"",
  ]
  expect read(wrapped.join("\n")).entrants
    == [Player { name: "Ames, Al", club: "North End", seed: 1 }, Player { name: "Bo" }]
}

test "a name and a club by themselves are read or refused just as in a list" {
  cells: List<Str> = [
    "Al",
    " Bo \t Lee\n",
    "Ames, Al",
    "(bye)",
    "Zoe\u{308}",
    "",
    " \u{a0}\u{200b}",
    "A\u{7}l",
    "\u{202e}Al",
  ]
  (name, club) = (each(cells), each(cells))
  listed = read_rows("\"{name}\",\"{club}\",1\n~,,\n") catch e {
    expect read_unseeded(name, club) fails CellError
    return
  }

  expect read_unseeded(name, club) == Player { ..listed[0], seed: none }
}

test "a name or a club that isn't UTF-8 is refused" {
  latin1: List<u8> = ['Z', 'o', 0xeb]
  expect read_unseeded(latin1, "East") fails CellError.bad_name
  expect read_unseeded("Al", latin1) fails CellError.bad_club
}
