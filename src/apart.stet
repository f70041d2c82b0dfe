// Keeps clubmates apart beyond the first round, by making swaps for as long as one betters the
// bracket.
import random { Rng }
import ./bracket { Match }
import ./players { Player }
import ./sections { neighbor }
import ./swaps { Side, Swap }
import ./tally { Count, Tally }

pub const max_players = 1024

// A match, with each player as an index into the field.
data Pair { first: Int, second: Int? }

// A bracket, and the totals that it takes to judge a swap without making it.
type Search {
  field: List<Player>,
  club_of: List<Int?>,  // for each of the field, as an index into `members`
  pairs: List<Pair>,
  groups: List<Int>,     // the last seed of the group that each match is kept for
  members: List<Tally>,  // for each club
  byes: Tally,
}

// Returns a bracket that no single swap would better. The swaps are tried in an order that's drawn
// by lot, so names and clubs play no part in which are made.
pub fn improved(ordinary: [Match], edit lots: Rng) -> List<Match> {
  var search = Search(ordinary), candidates = every_swap(ordinary.size)
  lots.shuffle(edit candidates)
  while search.try_each(candidates) {}
  search.pairs.map(pair => as_match(pair, search.field))
}

fn every_swap(match_count: Int) -> List<Swap> {
  var candidates = List<Swap>()
  for a in 0..match_count {
    for b in 0..a {
      candidates.extend([
        Swap { a, b, movers: :matches },
        Swap { a, b, movers: :players(:first, :first) },
        Swap { a, b, movers: :players(:first, :second) },
        Swap { a, b, movers: :players(:second, :first) },
        Swap { a, b, movers: :players(:second, :second) },
      ])
    }
  }

  candidates
}

fn as_match(pair: Pair, field: [Player]) -> Match {
  Match { first: field[pair.first], second: pair.second.map(second => field[second]) }
}

fn Search.new(matches: [Match]) -> Search {
  var field = List<Player>(), pairs = List<Pair>()
  for pair in matches {
    pairs.push(Pair {
      first: field.size,
      second: if pair.is_bye() { none } else { field.size + 1 },
    })

    field.append(pair.players())
  }

  clubs = Set.of(field.filter_map(player => player.club)).keys()
  club_of = field.map(player => clubs.find(try player.club))
  members = List.filled_by(clubs.size, club => {
    Tally(pairs.map(pair => member_count(pair, club, club_of)))
  })

  groups = List.filled_by(matches.size, at => group_kept_at(at, matches.size))
  byes = Tally(pairs.map(pair => bye_count(pair)))
  Search { field, club_of, pairs, groups, members, byes }
}

fn member_count(pair: Pair, club: Int, club_of: [Int?]) -> Count {
  Int(club_of[pair.first] == club) + Int(pair.second is some(second) and club_of[second] == club)
}

fn bye_count(pair: Pair) -> Count { Int(pair.second is none) }

// Returns 1, 2, 4, 8 and so on for the groups 1, 2, 3 to 4 and 5 to 8. Of every four matches, the
// middle two are kept for the last group, and the others are laid out as in half the bracket.
fn group_kept_at(at: Int, match_count: Int) -> Int {
  if match_count == 1 or at % 4 is 1 | 2 { return match_count }
  group_kept_at(at / 2, match_count / 2)
}

expect List.filled_by(8, at => group_kept_at(at, 8)) == [1, 8, 8, 4, 4, 8, 8, 2]

// Makes each swap that betters the bracket within the limits, and returns whether there was one.
fn Search.try_each(edit self, candidates: [Swap]) -> Bool {
  var has_swapped = false
  for swap in candidates {
    (x, y) = @after(swap) else continue
    if @keeps_limits(swap.a, x, swap.b, y) and @is_better(swap.a, x, swap.b, y) {
      @put(swap.a, x)
      @put(swap.b, y)
      has_swapped = true
    }
  }

  has_swapped
}

// Returns what a swap would put in its two places, or none if it needs a player who isn't there, or
// would pass a bye to someone else.
fn Search.after(self, swap: Swap) -> (Pair, Pair)? {
  (x, y) = (@pairs[swap.a], @pairs[swap.b])
  :players(from_a, from_b) = swap.movers else return (y, x)
  if bye_count(x) != bye_count(y) { return none }
  (one, other) = (try x.player_on(from_a), try y.player_on(from_b))
  (@with_stand_in(x, from_a, other), @with_stand_in(y, from_b, one))
}

fn Pair.player_on(self, side: Side) -> Int? {
  if side == :first { @first } else { @second }
}

// The stand-in takes the same side, unless that would put the lower seed first.
fn Search.with_stand_in(self, pair: Pair, side: Side, stand_in: Int) -> Pair {
  placed = if side == :first {
    Pair { ..pair, first: stand_in }
  } else {
    Pair { ..pair, second: stand_in }
  }

  if placed.second is some(second) and @field[second].rank() < @field[placed.first].rank() {
    return Pair { first: second, second: placed.first }
  }

  placed
}

fn Search.put(edit self, at: Int, pair: Pair) {
  was = replace(edit @pairs[at], pair)
  for player in [was.first, was.second, pair.first, pair.second] {
    if player is some(index) and @club_of[index] is some(club) {
      @members[club].set(at, member_count(pair, club, @club_of))
    }
  }

  @byes.set(at, bye_count(pair))
}

// From here on, a swap is x going to place a, and y to place b.
fn Search.keeps_limits(self, a: Int, x: Pair, b: Int, y: Pair) -> Bool {
  @suits_seeds(a, x)
    and @suits_seeds(b, y)
    and (bye_count(x) == bye_count(@pairs[a])
      or if x.second is none { @can_move_bye(b, a) } else { @can_move_bye(a, b) })
}

fn Search.suits_seeds(self, at: Int, pair: Pair) -> Bool {
  if pair.second is some(second) and @field[second].rank() <= @pairs.size { return false }
  rank = @field[pair.first].rank()
  rank > @pairs.size or @groups[at] / 2 < rank <= @groups[at]
}

// No section that the bye leaves may have fewer than its neighbor, and none that it joins more.
fn Search.can_move_bye(self, from: Int, to: Int) -> Bool {
  var level = 0, left = from, joined = to
  while left / 2 != joined / 2 {
    if @byes.total(level, left) < @byes.total(level, neighbor(left)) { return false }
    if @byes.total(level, joined) > @byes.total(level, neighbor(joined)) { return false }
    level += 1
    left /= 2
    joined /= 2
  }

  @byes.total(level, left) > @byes.total(level, joined)
}

// Works out how each count would change, and stops at the first that does.
fn Search.is_better(self, a: Int, x: Pair, b: Int, y: Pair) -> Bool {
  (was_x, was_y) = (@pairs[a], @pairs[b])
  clashes = @clash_count(x) + @clash_count(y) - @clash_count(was_x) - @clash_count(was_y)
  if clashes != 0 { return clashes < 0 }

  // Between neighbors, a swap changes nothing after the first round.
  if a / 2 == b / 2 { return false }
  byes =
    @bye_meetings(a, x) + @bye_meetings(b, y) - @bye_meetings(a, was_x) - @bye_meetings(b, was_y)
  if byes != 0 { return byes < 0 }

  // Nor does it from the round in which the two places meet.
  var level = 0, near_a = a, near_b = b
  while near_a / 2 != near_b / 2 {
    pairs = @clubmates_in(level, neighbor(near_a), x)
      - @clubmates_in(level, neighbor(near_a), was_x)
      + @clubmates_in(level, neighbor(near_b), y)
      - @clubmates_in(level, neighbor(near_b), was_y)
    if pairs != 0 { return pairs < 0 }
    level += 1
    near_a /= 2
    near_b /= 2
  }

  false
}

fn Search.are_clubmates(self, one: Int, other: Int) -> Bool {
  @club_of[one] is not none and @club_of[one] == @club_of[other]
}

fn Search.clash_count(self, pair: Pair) -> Count {
  Int(pair.second is some(second) and @are_clubmates(pair.first, second))
}

// Returns 1 if a bye in this place would lead to a clubmate with a bye.
fn Search.bye_meetings(self, at: Int, pair: Pair) -> Count {
  other = @pairs[neighbor(at)]
  Int(pair.second is none and other.second is none and @are_clubmates(pair.first, other.first))
}

// Counts the clubmates that each of the pair has in a section.
fn Search.clubmates_in(self, level: Int, section: Int, pair: Pair) -> Int {
  var count = 0
  if @club_of[pair.first] is some(club) { count += @members[club].total(level, section) }
  if pair.second is some(second) and @club_of[second] is some(club) {
    count += @members[club].total(level, section)
  }

  count
}
