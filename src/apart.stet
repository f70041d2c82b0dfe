// Keeps clubmates apart beyond the first round, by making swaps for as long as one betters the
// bracket.
part lemmas/apart

import random { Rng }
import ./bracket { Match }
import ./counts
import ./limits { max_matches, max_players }
import ./players { Player }
import ./sections { neighbor, section_of }
import ./swaps { Side, Swap }
import ./tally { Count, Tally }

// A match, with each player as an index into the field.
data Pair { first: Int, second: Int? }

// A bracket, and the totals that it takes to judge a swap without making it.
type Search {
  field: List<Player>,
  club_of: List<Int?>,  // for each of the field, as an index into `members`
  pairs: List<Pair>,
  tiers: List<Int>,      // the last seed of the tier that each match is kept for
  members: List<Tally>,  // for each club
  byes: Tally,
}
  claim @pairs.size <= max_matches and @pairs.size.is_power_of_two()
  claim numbers_clubs(@club_of, @field, @members.size)
  claim every pair in @pairs { is_from(pair, @field.size) }
  claim @tiers.size == @pairs.size
    and every at, tier in @tiers { tier == limits.tier_at(at, @pairs.size) }
  claim every club, tally in @members { counts_members(tally, club, @pairs, @club_of) }
  claim @byes.counts() == @pairs.map(pair => Int(pair.second is none))

// No single swap would give a better bracket within the limits.
pub spec fn is_unbettered(matches: [Match], ordinary: [Match]) -> Bool {
  every swap: Swap { not is_bettered_by(matches, ordinary, swap) }
}

spec fn is_bettered_by(matches: [Match], ordinary: [Match], swap: Swap) -> Bool {
  swaps.is_possible(matches, swap)
    and limits.are_kept(swaps.made(matches, swap), ordinary)
    and counts.is_better(swaps.made(matches, swap), matches)
}

// Returns a bracket that no single swap would better. The swaps are tried in an order that's drawn
// by lot, so names and clubs play no part in which are made.
pub fn improved(ordinary: [Match], edit lots: Rng) -> List<Match> {
  proved require limits.are_kept(ordinary, ordinary) and ordinary.size <= max_matches
  claim limits.are_kept(result, ordinary) and is_unbettered(result, ordinary)
  claim if is_unbettered(ordinary, ordinary) {
    result == ordinary
  } else {
    counts.is_better(result, ordinary)
  }

  proof improving_is_bettering(ordinary, ordinary)
  var search = Search(ordinary), candidates = every_swap(ordinary.size)
  lots.shuffle(edit candidates)
  loop {
    invariant limits.are_kept(search.matches(), ordinary)
    invariant search.matches() == ordinary
      or (counts.is_better(search.matches(), ordinary) and not is_unbettered(ordinary, ordinary))
    decreases max(counts.weight(search.matches(), counts.max_stages), 0)

    spec before = search.matches()
    if not search.try_each(candidates) { break }
    proof counts.better_weighs_less(search.matches(), before)
    prove counts.is_better(search.matches(), ordinary) by {
      if before != ordinary {
        counts.better_is_transitive(search.matches(), before, ordinary)
      }
    }
  }

  matches = search.pairs.map(pair => as_match(pair, search.field))
  prove matches == search.matches()
  proof improving_is_bettering(matches, ordinary)
  matches
}

spec fn lists_every_swap(candidates: [Swap], match_count: Int) -> Bool {
  (every swap in candidates { 0 <= swap.b < swap.a < match_count }) and every swap: Swap {
    if 0 <= swap.b < swap.a < match_count { candidates.has(swap) }
  }
}

fn every_swap(match_count: Size) -> List<Swap> {
  claim lists_every_swap(result, match_count)

  var candidates = List<Swap>()
  for a in 0..match_count {
    for b in 0..a {
      invariant every swap: Swap {
        if 0 <= swap.b < swap.a and (swap.a < a or (swap.a == a and swap.b < b)) {
          candidates.has(swap)
        }
      }

      candidates.extend([
        Swap { a, b, movers: :matches },
        Swap { a, b, movers: :players(:first, :first) },
        Swap { a, b, movers: :players(:first, :second) },
        Swap { a, b, movers: :players(:second, :first) },
        Swap { a, b, movers: :players(:second, :second) },
      ])
    }
  }

  candidates
}

fn as_match(pair: Pair, field: [Player]) -> Match {
  proved require is_from(pair, field.size)
  claim result == match_of(pair, field)

  Match { first: field[pair.first], second: pair.second.map(second => field[second]) }
}

fn Search.new(matches: [Match]) -> Search {
  proved require matches.size <= max_matches and matches.size.is_power_of_two()
  claim result.matches() == matches

  var field = List<Player>(), pairs = List<Pair>()
  for at, pair in matches {
    invariant pairs.size == at and field.size <= 2 * at
    invariant every i, done in pairs {
      is_from(done, field.size) and match_of(done, field) == matches[i]
    }

    pairs.push(Pair {
      first: field.size,
      second: if pair.is_bye() { none } else { field.size + 1 },
    })

    field.append(pair.players())
  }

  clubs = Set.of(field.filter_map(player => player.club)).keys()
  club_of = field.map(player => clubs.find(try player.club))
  prove every player in field {
    if player.club is some(club) { clubs.has(club) }
  }

  members = List.filled_by(clubs.size, club => {
    Tally(pairs.map(pair => member_count(pair, club, club_of)))
  })

  tiers = List.filled_by(matches.size, at => tier_kept_at(at, matches.size))
  byes = Tally(pairs.map(pair => bye_count(pair)))
  Search { field, club_of, pairs, tiers, members, byes }
}

fn member_count(pair: Pair, club: Int, club_of: [Int?]) -> Count {
  proved require is_from(pair, club_of.size)
  claim result == members_among(pair, club, club_of)

  Int(club_of[pair.first] == club) + Int(pair.second is some(second) and club_of[second] == club)
}

fn bye_count(pair: Pair) -> Count { Int(pair.second is none) }

fn tier_kept_at(at: Int, match_count: Int) -> Int {
  claim result == limits.tier_at(at, match_count)

  if match_count <= 1 or at % 4 is 1 | 2 { return match_count }
  tier_kept_at(at / 2, match_count / 2)
}

expect List.filled_by(8, at => tier_kept_at(at, 8)) == [1, 8, 8, 4, 4, 8, 8, 2]

// Makes each swap that betters the bracket within the limits, and returns whether there was one.
fn Search.try_each(edit self, candidates: [Swap]) -> Bool {
  proved require limits.are_kept(@matches(), @matches())
    and lists_every_swap(candidates, @pairs.size)
  claim limits.are_kept(@matches(), (old self).matches())
  claim result == any swap: Swap { improves((old self).matches(), swap) }
  claim if result {
    counts.is_better(@matches(), (old self).matches())
  } else {
    @matches() == (old self).matches()
  }

  spec start = @matches()
  var has_swapped = false
  for tried, swap in candidates {
    invariant limits.are_kept(@matches(), start)
    invariant if has_swapped {
      counts.is_better(@matches(), start) and any first: Swap { improves(start, first) }
    } else {
      @matches() == start and every i in 0..tried { not improves(start, candidates[i]) }
    }

    if @improvement(swap) is some((x, y)) {
      spec before = @matches()
      proof improvement_keeps_limits(before, start, swap)
      @put(swap.a, x)
      @put(swap.b, y)
      prove @matches() == swaps.made(before, swap)
      has_swapped = true
    }
  }

  has_swapped
}

// Returns what a swap would put in its two places, if that's within the limits and better.
fn Search.improvement(self, swap: Swap) -> (Pair, Pair)? {
  proved require 0 <= swap.b < swap.a < @pairs.size
    and sections.are_even(limits.bye_counts(@matches()))
  claim (result is not none) == improves(@matches(), swap)
  claim if result is some((x, y)) { @leads_to(swap, x, y) }

  (x, y) = try @after(swap)
  if @keeps_limits(swap, x, y) and @is_better(swap, x, y) { (x, y) } else { none }
}

// Returns none if the swap needs a player who isn't there, or would pass a bye to someone else.
fn Search.after(self, swap: Swap) -> (Pair, Pair)? {
  proved require 0 <= swap.b < swap.a < @pairs.size
  claim if result is some((x, y)) {
    @leads_to(swap, x, y)
  } else {
    not swaps.is_allowed(@matches(), swap)
  }

  (x, y) = (@pairs[swap.a], @pairs[swap.b])
  :players(from_a, from_b) = swap.movers else return (y, x)
  if bye_count(x) != bye_count(y) { return none }
  (one, other) = (try x.player_on(from_a), try y.player_on(from_b))
  (@with_stand_in(x, from_a, other), @with_stand_in(y, from_b, one))
}

fn Pair.player_on(self, side: Side) -> Int? {
  if side == :first { @first } else { @second }
}

// The stand-in takes the same side, unless that would put the lower seed first.
fn Search.with_stand_in(self, pair: Pair, side: Side, stand_in: Int) -> Pair {
  proved require is_from(pair, @field.size) and 0 <= stand_in < @field.size
  claim is_from(result, @field.size)
  claim match_of(result, @field)
    == swaps.with_player_on(match_of(pair, @field), side, @field[stand_in])

  placed = if side == :first {
    Pair { ..pair, first: stand_in }
  } else {
    Pair { ..pair, second: stand_in }
  }

  if placed.second is some(second) and @field[second].rank() < @field[placed.first].rank() {
    return Pair { first: second, second: placed.first }
  }

  placed
}

fn Search.put(edit self, at: Int, pair: Pair) {
  proved require 0 <= at < @pairs.size and is_from(pair, @field.size)
  claim @field == old @field
    and @matches() == (old self).matches().with_item_at(at, match_of(pair, @field))

  was = replace(edit @pairs[at], pair)
  involved = [was.first, was.second, pair.first, pair.second]
  for done, player in involved {
    invariant every club, tally in @members {
      tally.counts()
        == if any i in 0..done {
          involved[i] is some(index) and is_member(index, club, @club_of)
        } {
          (old @members)[club].counts().with_item_at(at, members_among(pair, club, @club_of))
        } else {
          (old @members)[club].counts()
        }
    }

    if player is some(index) and @club_of[index] is some(club) {
      @members[club].set(at, member_count(pair, club, @club_of))
    }
  }

  @byes.set(at, bye_count(pair))
}

// The swap would put x in its place a, and y in its place b.
fn Search.keeps_limits(self, swap: Swap, x: Pair, y: Pair) -> Bool {
  proved require @leads_to(swap, x, y) and sections.are_even(limits.bye_counts(@matches()))
  claim result == swaps.is_allowed(@matches(), swap)

  (a, b) = (swap.a, swap.b)
  prove @byes.counts() == limits.bye_counts(@matches())
  prove limits.bye_counts(swaps.made(@matches(), swap))
    == if (x.second is none) == (@pairs[a].second is none) {
      @byes.counts()
    } else if x.second is none {
      sections.after_move(@byes.counts(), b, a)
    } else {
      sections.after_move(@byes.counts(), a, b)
    }

  @suits_seeds(a, x)
    and @suits_seeds(b, y)
    and (bye_count(x) == bye_count(@pairs[a])
      or if x.second is none { @can_move_bye(b, a) } else { @can_move_bye(a, b) })
}

fn Search.suits_seeds(self, at: Int, pair: Pair) -> Bool {
  proved require 0 <= at < @pairs.size and is_from(pair, @field.size)
  claim result == limits.suits_seeds(match_of(pair, @field), at, @pairs.size)

  if pair.second is some(second) and @field[second].rank() <= @pairs.size { return false }
  rank = @field[pair.first].rank()
  rank > @pairs.size or @tiers[at] / 2 < rank <= @tiers[at]
}

// No section that the bye leaves may have fewer than its neighbor, and none that it joins more.
fn Search.can_move_bye(self, from: Int, to: Int) -> Bool {
  proved require 0 <= from < @pairs.size and 0 <= to < @pairs.size and from != to
  proved require sections.are_even(@byes.counts())
  claim result == sections.are_even(sections.after_move(@byes.counts(), from, to))

  spec after = sections.after_move(@byes.counts(), from, to)
  var level = 0, left = from, joined = to
  while left / 2 != joined / 2 {
    invariant level >= 0
      and left == section_of(from, level)
      and joined == section_of(to, level)
      and left != joined
    invariant every lower in 0..level { sections.are_even_at(after, lower) }
    decreases left + joined

    proof sections.places_have_neighbors(from, to, @pairs.size, level)
    proof sections.level_after_move(@byes.counts(), from, to, level)
    if @byes.total(level, left) < @byes.total(level, neighbor(left)) { return false }
    if @byes.total(level, joined) > @byes.total(level, neighbor(joined)) { return false }
    level += 1
    left /= 2
    joined /= 2
  }

  proof sections.places_have_neighbors(from, to, @pairs.size, level)
  proof sections.level_after_move(@byes.counts(), from, to, level)
  prove every higher in level + 1..@pairs.size { sections.are_even_at(after, higher) } by {
    sections.sections_stay_merged(from, to, level + 1, higher)
    sections.level_after_move(@byes.counts(), from, to, higher)
  }

  @byes.total(level, left) > @byes.total(level, joined)
}

// Works out how each count would change, and stops at the first that does.
fn Search.is_better(self, swap: Swap, x: Pair, y: Pair) -> Bool {
  proved require @leads_to(swap, x, y) and swaps.is_allowed(@matches(), swap)
  claim result == counts.is_better(swaps.made(@matches(), swap), @matches())

  spec before = @matches()
  spec after = swaps.made(before, swap)
  (a, b) = (swap.a, swap.b)
  (was_x, was_y) = (@pairs[a], @pairs[b])
  clashes = @clash_count(x) + @clash_count(y) - @clash_count(was_x) - @clash_count(was_y)
  prove after[a] == match_of(x, @field) and after[b] == match_of(y, @field)
  proof counts.swap_changes_clashes(before, swap)
  proof counts.first_difference_decides(after, before, 0)
  if clashes != 0 { return clashes < 0 }

  // Between neighbors, a swap changes nothing after the first round.
  proof sections.places_have_neighbors(a, b, @pairs.size, 0)
  proof counts.swap_changes_meetings_after_byes(before, swap)
  proof counts.first_difference_decides(after, before, 1)
  prove if a / 2 == b / 2 { not counts.is_better(after, before) } by {
    counts.swap_changes_no_late_round(before, swap, 0)
  }

  if a / 2 == b / 2 { return false }
  byes =
    @bye_meetings(a, x) + @bye_meetings(b, y) - @bye_meetings(a, was_x) - @bye_meetings(b, was_y)
  if byes != 0 { return byes < 0 }

  // Nor does it from the round in which the two places meet.
  var level = 0, near_a = a, near_b = b
  while near_a / 2 != near_b / 2 {
    invariant level >= 0 and near_a == section_of(a, level) and near_b == section_of(b, level)
    invariant counts.agree_before(after, before, level + 2)
    decreases near_a + near_b

    proof sections.places_have_neighbors(a, b, @pairs.size, level)
    proof counts.swap_changes_early_round(before, swap, level)
    proof counts.first_difference_decides(after, before, level + 2)
    pairs = @clubmates_in(level, neighbor(near_a), x)
      - @clubmates_in(level, neighbor(near_a), was_x)
      + @clubmates_in(level, neighbor(near_b), y)
      - @clubmates_in(level, neighbor(near_b), was_y)
    if pairs != 0 { return pairs < 0 }
    level += 1
    near_a /= 2
    near_b /= 2
  }

  proof counts.swap_changes_no_late_round(before, swap, level)
  false
}

fn Search.are_clubmates(self, one: Int, other: Int) -> Bool {
  proved require 0 <= one < @field.size and 0 <= other < @field.size
  claim result == (@field[one].club is not none and @field[one].club == @field[other].club)

  @club_of[one] is not none and @club_of[one] == @club_of[other]
}

fn Search.clash_count(self, pair: Pair) -> Count {
  proved require is_from(pair, @field.size)
  claim result == Int(match_of(pair, @field).is_clash())

  Int(pair.second is some(second) and @are_clubmates(pair.first, second))
}

// Returns 1 if a bye in this place would lead to a clubmate with a bye.
fn Search.bye_meetings(self, at: Size, pair: Pair) -> Count {
  proved require sections.neighbor_of(at) < @pairs.size and is_from(pair, @field.size)
  claim result == counts.meetings_after_bye(match_of(pair, @field), at, @matches())

  other = @pairs[neighbor(at)]
  Int(pair.second is none and other.second is none and @are_clubmates(pair.first, other.first))
}

// Counts the clubmates that each of the pair has in a section.
fn Search.clubmates_in(self, level: Int, section: Int, pair: Pair) -> Int {
  proved require level >= 0 and 0 <= section < section_of(@pairs.size, level)
  proved require is_from(pair, @field.size)
  claim result == counts.clubmates_in(@matches(), level, section, match_of(pair, @field))
  claim 0 <= result <= 2 * max_players

  proof tally_has_members(self, pair.first)
  proof tally_has_members(self, pair.second else pair.first)  // The same goes for an opponent.
  var count = 0
  if @club_of[pair.first] is some(club) { count += @members[club].total(level, section) }
  if pair.second is some(second) and @club_of[second] is some(club) {
    count += @members[club].total(level, section)
  }

  count
}
