// The warnings, each of which is a line about something that the organizer may not have meant.
import ./bracket
import ./draw { Draw }
import ./look_alikes
import ./players { Name, Player, quoted, quoted_list }
import ./rows { Lines }

// Returns one line for all of a list's rows that run over several lines, if it has any.
pub fn about_list(wrapped_rows: [Lines]) -> List<Text> {
  if wrapped_rows.is_empty() { return [] }
  lines = wrapped_rows.map(row => "{row.first}-{row.last}").join(", ")
  ["quote marks join several lines into one row, so check that nobody is missing: lines {lines}"]
}

// Returns one line for all those who have withdrawn and look like the reserve, if there are any.
pub fn about_reserve(reserve: Player, after: Draw) -> List<Text> {
  claim every gone in after.withdrawn { warns_if_alike(result, reserve.name, gone) }

  alike = look_alikes.of(reserve.name, after.withdrawn)
  if alike.is_empty() { return [] }
  names = quoted_list(alike, ", ")
  line = "the reserve {quoted(reserve.name)} looks like someone who has withdrawn: {names}"
  prove line.contains(reserve.name)
  [line]
}

// Returns the lines about the clubs and names that are in the bracket.
pub fn about_bracket(drawn: Draw) -> List<Text> {
  claim every a in bracket.everyone_in(drawn.matches) {
    every b in bracket.everyone_in(drawn.matches) {
      warns_if_alike(result, a.name, b.name)
        and if a.club is some(one) and b.club is some(other) { warns_if_alike(result, one, other) }
    }
  }

  claim every player in bracket.everyone_in(drawn.matches) {
    if player.club is some(club) and look_alikes.is_like_no_club(club) { mentions(result, club) }
  }

  claim every player in bracket.everyone_in(drawn.matches) {
    if look_alikes.is_like_bye(player.name) { mentions(result, player.name) }
  }

  everyone = bracket.players_in(drawn.matches)
  clubs = everyone.filter_map(player => player.club)
  names = everyone.map(player => player.name)
  about_look_alikes("clubs", clubs)
    + about_look_alikes("names", names)
    + about_clubs_like_none(clubs)
    + about_names_like_bye(names)
}

fn about_look_alikes(kind: Str, spellings: [Name]) -> List<Text> {
  claim every a in spellings {
    every b in spellings { warns_if_alike(result, a, b) }
  }

  look_alikes.families(spellings)
    .map(family => "these {kind} look alike, but count as different: {quoted_list(family, ", ")}")
}

fn about_clubs_like_none(clubs: [Name]) -> List<Text> {
  claim every club in clubs {
    if look_alikes.is_like_no_club(club) { mentions(result, club) }
  }

  in_order = Set.of(clubs).keys().sorted()
  prove every club in clubs { in_order.has(club) }
  found = in_order.filter(club => look_alikes.is_like_no_club(club))
  about_each(found, "counts as a club, so leave the cell blank for no club")
}

fn about_names_like_bye(names: [Name]) -> List<Text> {
  claim every name in names {
    if look_alikes.is_like_bye(name) { mentions(result, name) }
  }

  found = names.filter(name => look_alikes.is_like_bye(name)).sorted()
  about_each(found, "counts as a player, and the draw adds its own byes")
}

fn about_each(spellings: [Name], remark: Str) -> List<Text> {
  claim every spelling in spellings { mentions(result, spelling) }

  spellings.map(spelling => "{quoted(spelling)} {remark}")
}

spec fn mentions(lines: [Text], spelling: Str) -> Bool {
  any line in lines { line.contains(spelling) }
}

spec fn warns_if_alike(lines: [Text], a: Str, b: Str) -> Bool {
  if look_alikes.are_alike(a, b) {
    any line in lines { line.contains(a) and line.contains(b) }
  }
}
