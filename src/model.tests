// Sample fields, and the spec's rules in a slow and obvious form that shares no logic with the
// program.
import random { Rng }
import ./bracket { Match }
import ./players { Player }

// The list in README.md.
pub const six = """
  name,club,seed
  Ann Lee,North,1
  Bo Park,South,2
  Cy Diaz,North,3
  Dee Roy,North,
  Eli Fox,South,
  Zoë Kim,,
  """

// Makes a player for each letter of `clubs`, where "-" means no club. The first ones are the seeds.
pub fn field(clubs: Str, seed_count: Int) -> List<Player> {
  var entrants = List<Player>()
  for at, club in clubs.char_list() {
    var player = Player { name: "P{(at + 1).zero_pad(3)}" }
    if club != '-' { player.club = "{club}" }
    if at < seed_count { player.seed = at + 1 }
    entrants.push(player)
  }

  entrants
}

// Each player's club is one of the letters of `clubs`, so a letter that's repeated is a larger
// club.
pub fn field_by_lot(size: Int, clubs: Str, seed_count: Int, edit rng: Rng) -> List<Player> {
  letters = List.filled_by(size, _ => clubs[rng.below(clubs.size)..].first_bytes(1))
  field(letters.join(""), seed_count)
}

// Makes a bracket from the entrants' numbers, which start at 1. A 0 is a bye.
pub fn bracket_of(field: [Player], lines: [Int]) -> List<Match> {
  lines.chunks(2).map(pair => Match { first: field[pair[0] - 1], second: field.get(pair[1] - 1) })
}

// Returns the index of each player's match, by name.
pub fn places(matches: [Match]) -> Map<Text, Int> {
  var found = Map<Text, Int>()
  for at, pair in matches {
    found[pair.first.name] = at
    if pair.second is some(second) { found[second.name] = at }
  }

  found
}

// The bracket with the reserve written on the leaver's line, and nothing else changed.
pub fn with_line_taken(take matches: List<Match>, leaver: Player, reserve: Player) -> List<Match> {
  edit pair = matches[places(matches)[leaver.name]]
  if pair.first.name == leaver.name { pair.first = reserve } else { pair.second = reserve }
  matches
}

pub fn holds_everyone_once(matches: [Match], entrants: [Player]) -> Bool {
  matches.size.count_ones() == 1
    and matches.size < entrants.size
    and matches.sum(pair => if pair.second is none { 1 } else { 2 }) == entrants.size
    and entrants.all(player => matches.any(pair => pair.first == player or pair.second == player))
}

// Returns each seed's number and the index of their match.
fn seed_places(matches: [Match]) -> List<(Int, Int)> {
  var found = List<(Int, Int)>()
  for at, pair in matches {
    if pair.first.seed is some(seed) { found.push((seed, at)) }
    if pair.second?.seed is some(seed) { found.push((seed, at)) }
  }

  found
}

pub fn gives_byes_to_top_seeds(matches: [Match]) -> Bool {
  seed_places(matches).all(((seed, at)) => {
    matches[at].second is none
      or matches.all(pair => pair.second is not none or (pair.first.seed is some(s) and s < seed))
  })
}

// The top 2 are in different halves, the top 4 in different quarters, and so on.
pub fn spreads_seeds(matches: [Match]) -> Bool {
  seeds = seed_places(matches)
  var top = 2
  while top <= matches.size {
    sections = seeds.filter(((seed, _)) => seed <= top).map(((_, at)) => at * top / matches.size)
    if Set.of(sections).size < sections.size { return false }
    top *= 2
  }

  true
}

// The bracket keeps every rule but the one about clubs.
pub fn is_legal(matches: [Match], entrants: [Player]) -> Bool {
  holds_everyone_once(matches, entrants)
    and gives_byes_to_top_seeds(matches)
    and spreads_seeds(matches)
}

pub fn clash_count(matches: [Match]) -> Int {
  matches.count(pair => pair.first.club is not none and pair.first.club == pair.second?.club)
}

// Who plays whom in a first round, as indexes into the entrants.
pub type Pairings = List<(Int, Int)>

// Tries every bracket for a field of up to 8, and returns the pairings of the legal ones.
pub fn legal_pairings(entrants: [Player]) -> List<Pairings> {
  var found = Set<Pairings>()
  try_every_bracket(entrants, [], entrants, edit found)
  found.keys()
}

fn try_every_bracket(entrants: [Player], done: [Match], left: [Player], edit found: Set<Pairings>) {
  if left.is_empty() and is_legal(done, entrants) {
    pairs =
      done.filter_map(pair => (try entrants.find(pair.first), try entrants.find(try pair.second)))
    found.add(pairs.sorted())
  }

  if done.size == 4 { return }
  for at, first in left {
    rest = left.filter(player => player != first)
    try_every_bracket(entrants, done + [Match { first }], rest, edit found)
    for second in left[at + 1..] {
      others = rest.filter(player => player != second)
      try_every_bracket(entrants, done + [Match { first, second }], others, edit found)
    }
  }
}

pub fn fewest_clashes(entrants: [Player], legal: [Pairings]) -> Int {
  counts = legal.map(pairs => {
    pairs.count(((a, b)) => entrants[a].club is not none and entrants[a].club == entrants[b].club)
  })

  counts.min() else panic("every field has a legal bracket")
}

// The same for a field of any size. Only a club with more members than there are matches open to
// them has to clash, and the matches of the seeds with byes aren't open.
pub fn forced_clashes(entrants: [Player]) -> Int {
  var line_count = 2
  while line_count < entrants.size { line_count *= 2 }
  unplaced =
    entrants.filter(player => not (player.seed is some(s) and s <= line_count - entrants.size))
  open_matches = line_count / 2 - (entrants.size - unplaced.size)
  var members = Map<Text, Int>()
  for player in unplaced {
    if player.club is some(club) { members.increment(club) }
  }

  max((members.values().max() else 0) - open_matches, 0)
}

// Returns every way to give this many players one of two clubs, or none, in the form `field` takes.
pub fn every_club_list(size: Int) -> List<Text> {
  if size == 0 { return [""] }
  every_club_list(size - 1).flat_map(start => ["{start}a", "{start}b", "{start}-"])
}
