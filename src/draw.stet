// A tournament's draw. Only this module can make one, and it checks each against the rules.
import random
import ./apart
import ./bracket { Match }
import ./clubs
import ./counts
import ./limits
import ./look_alikes
import ./names
import ./placing
import ./players { Name, Player }
import ./revising
import ./rules
import ./seeding

pub type Draw {
  pub readonly number: Int,
  pub readonly is_apart: Bool = false,      // it was made with --apart
  pub readonly withdrawn: List<Name> = [],  // in the order that they left
  pub readonly matches: List<Match>,
}
  claim rules.is_valid(@matches, @withdrawn)

pub fn make(entrants: [Player], number: Int) -> Draw uses nothing {
  proved require rules.can_be_drawn(entrants)
  claim never panics except ["deep recursion"]
  claim terminates
  claim is_permutation(bracket.everyone_in(result.matches), entrants)
  claim result.number == number and result.withdrawn.is_empty() and not result.is_apart
  claim limits.is_traditional(result.matches)

  var lots = random.new(number)
  var matches = placing.place(entrants, edit lots)
  spec placed = matches
  clubs.separate(edit matches, edit lots)
  prove limits.bye_counts(matches) == limits.bye_counts(placed)
  proof rules.spread_by_match(matches)
  proof names.order_is_ignored(bracket.everyone_in(matches), entrants, [])
  insist_on_rules(matches, entrants, [])
  Draw { number, matches }
}

pub data TooManyPlayers {}

// Starts from the ordinary draw, and keeps clubmates apart in the later rounds too.
pub fn make_apart(entrants: [Player], number: Int) -> Draw uses nothing {
  proved require rules.can_be_drawn(entrants)
  claim never panics except ["deep recursion"]
  claim terminates
  claim fails == (entrants.size > 1024)  // This is written out, so that it checks the constant.
  claim if succeeds {
    is_permutation(bracket.everyone_in(result.matches), entrants)
      and result.number == number
      and result.withdrawn.is_empty()
      and result.is_apart
  }

  spec usual = make(entrants, number).matches
  claim if succeeds {
    limits.are_kept(result.matches, usual) and apart.is_unbettered(result.matches, usual)
  }

  claim if succeeds {
    if apart.is_unbettered(usual, usual) {
      result.matches == usual
    } else {
      counts.is_better(result.matches, usual)
    }
  }

  if entrants.size > limits.max_players { fail TooManyPlayers {} }
  ordinary = make(entrants, number)
  proof bracket.each_match_played_adds_one(ordinary.matches)

  // Stream 0 has the ordinary draw's lots, and those from 1 up are for withdrawals.
  var lots = random.stream(number, -1)
  matches = apart.improved(ordinary.matches, edit lots)
  insist_on_rules(matches, entrants, [])
  Draw { number, is_apart: true, matches }
}

pub type WithdrawalError =
  | not_entered(similar: List<Name>)
  | already_withdrawn
  | last_two
  | reserve_for_seed
  | reserve_is_playing
  | reserve_has_withdrawn

pub fn WithdrawalError.message(self) -> Text {
  match self {
    :not_entered([]) => "nobody in the draw has that name"
    :not_entered(similar) =>
      "nobody in the draw has that name. Did you mean {players.quoted_list(similar, " or ")}?"
    :already_withdrawn => "they have already withdrawn"
    :last_two => "only two players are left, so the other wins without playing"
    :reserve_for_seed => "a reserve can't take a seed's place"
    :reserve_is_playing => "someone with the reserve's name is already in the draw"
    :reserve_has_withdrawn => "someone with the reserve's name has already withdrawn"
  }
}

// Finds a player by a name as someone typed it. One that only looks like theirs is refused.
pub fn Draw.player_named(self, name: Str) -> Player {
  claim succeeds
    == bracket.everyone_in(@matches).any(player => players.key(player.name) == players.key(name))
  claim if succeeds {
    bracket.everyone_in(@matches).has(result) and players.key(result.name) == players.key(name)
  }

  everyone = bracket.players_in(@matches)
  match names.holder_of(name, everyone, @withdrawn) {
    :playing(player) => player
    :withdrawn => fail WithdrawalError.already_withdrawn
    :nobody =>
      fail WithdrawalError.not_entered(look_alikes.of(name, everyone.map(player => player.name)))
  }
}

pub fn Draw.without(self, leaver: Player) -> Draw uses nothing {
  require bracket.players_in(@matches).has(leaver)
  claim never panics except ["deep recursion"]
  claim terminates
  claim fails == (bracket.everyone_in(@matches).count(player => player != leaver) < 2)
  claim if succeeds {
    result.number == @number
      and result.is_apart == @is_apart
      and result.withdrawn == @withdrawn + [leaver.name]
  }

  claim if succeeds {
    is_permutation(
      bracket.everyone_in(result.matches),
      players.left_after(leaver, bracket.everyone_in(@matches)),
    )
  }

  // If any bracket with everyone else left in place would keep the rules, nobody moves.
  claim every still: List<Match> {
    if succeeds
        and rules.is_valid(still, result.withdrawn)
        and revising.moves_nobody(still, leaver, @matches) {
      revising.moves_nobody(result.matches, leaver, @matches)
    }
  }

  remaining = players.remaining(leaver, bracket.players_in(@matches))
  if remaining.size < 2 { fail WithdrawalError.last_two }

  var lots = @next_lots()
  proof rules.spread_by_match(@matches)
  proof names.player_is_there_once(leaver, bracket.everyone_in(@matches))
  matches = revising.without(leaver, @matches, edit lots)
  spec withdrawn = @withdrawn + [leaver.name]
  prove every still: List<Match> {
    if rules.is_valid(still, withdrawn) and revising.moves_nobody(still, leaver, @matches) {
      revising.moves_nobody(matches, leaver, @matches) and rules.clashes_are_forced(matches)
    }
  } by {
    rules.spread_by_match(still)
    revising.still_brackets_clash_alike(matches, still, leaver, @matches)
  }

  proof names.withdrawal_keeps_them_clear(leaver, bracket.everyone_in(@matches), @withdrawn)
  @finish_withdrawal(leaver, matches, remaining, edit lots)
}

// Gives the leaver's line to a reserve. Nobody moves, unless clubmates would then meet who could be
// kept apart.
pub fn Draw.with_reserve(self, leaver: Player, entrant: Player) -> Draw uses nothing {
  require bracket.players_in(@matches).has(leaver)
  proved require entrant.seed is none and names.has_no_blank(entrant)
  claim never panics except ["deep recursion"]
  claim terminates
  claim fails
    == (leaver.seed is not none
      or names.is_taken(entrant.name, bracket.everyone_in(@matches), @withdrawn))
  claim if succeeds {
    result.number == @number
      and result.is_apart == @is_apart
      and result.withdrawn == @withdrawn + [leaver.name]
  }

  spec newcomer = names.spelled_as_in(bracket.players_in(@matches), entrant)
  claim if succeeds {
    is_permutation(
      bracket.everyone_in(result.matches),
      players.with_reserve(leaver, newcomer, bracket.everyone_in(@matches)),
    )
  }

  claim if succeeds {
    bracket.everyone_in(result.matches).count(player => player.name == entrant.name) == 1
  }

  // The reserve has the leaver's line and nobody moves, unless clubmates could then be parted. Even
  // so, no seed loses a bye or their place at the head of a match.
  claim every still: List<Match> {
    if succeeds
        and bracket.is_line_taken(still, leaver, newcomer, @matches)
        and rules.clashes_are_forced(still) {
      result.matches == still
    }
  }

  claim if succeeds { clubs.has_same_shape(result.matches, @matches) }

  if leaver.seed is not none { fail WithdrawalError.reserve_for_seed }
  everyone = bracket.players_in(@matches)
  match names.holder_of(entrant.name, everyone, @withdrawn) {
    :playing(_) => fail WithdrawalError.reserve_is_playing
    :withdrawn => fail WithdrawalError.reserve_has_withdrawn
    :nobody => {}
  }

  reserve = names.spelled_as_in(everyone, entrant)
  matches = @matches.map(pair => pair.with_reserve(leaver, reserve))
  field = everyone.map(player => player.with_reserve(leaver, reserve))
  prove field == players.with_reserve(leaver, reserve, everyone)
  proof bracket.reserve_joins_field(matches, leaver, reserve, @matches)
  proof rules.spread_by_match(@matches)
  proof rules.reserve_keeps_layout(matches, leaver, reserve, @matches)
  proof seeding.only_seeds_matter(field, everyone)
  proof names.reserve_keeps_them_clear(leaver, reserve, everyone, @withdrawn)
  var lots = @next_lots()
  revised = @finish_withdrawal(leaver, matches, field, edit lots)
  proof names.name_is_there_once(reserve, bracket.everyone_in(revised.matches))
  revised
}

// Makes the next draw from a bracket that holds the new field, by parting its clubmates and
// recording the leaver.
fn Draw.finish_withdrawal(
  self,
  leaver: Player,
  take matches: List<Match>,
  field: [Player],
  edit lots: random.Rng,
) -> Draw {
  proved require clubs.is_ready(matches) and is_permutation(bracket.everyone_in(matches), field)
  proved require names.are_clear(field, @withdrawn + [leaver.name])
  claim result.number == @number
    and result.is_apart == @is_apart
    and result.withdrawn == @withdrawn + [leaver.name]
  claim is_permutation(bracket.everyone_in(result.matches), field)
  claim clubs.has_same_shape(result.matches, old matches)
  claim if rules.clashes_are_forced(old matches) { result.matches == old matches }

  clubs.separate(edit matches, edit lots)
  withdrawn = @withdrawn + [leaver.name]
  proof names.order_is_ignored(bracket.everyone_in(matches), field, withdrawn)
  insist_on_rules(matches, field, withdrawn)
  Draw { number: @number, is_apart: @is_apart, withdrawn, matches }
}

// Each withdrawal has lots of its own, which also come from the organizer's number.
fn Draw.next_lots(self) -> random.Rng { random.stream(@number, @withdrawn.size + 1) }

// Takes back a draw that was saved, which someone may have edited since.
pub fn restore(
  number: Int,
  is_apart: Bool,
  take withdrawn: List<Name>,
  take matches: List<Match>,
) -> Draw {
  claim if rules.is_valid(old matches, old withdrawn) {
    succeeds
      and result.matches == old matches
      and result.withdrawn == old withdrawn
      and result.number == number
      and result.is_apart == is_apart
  }

  var found = rules.flaw(matches, withdrawn)
  if found is not none and has_retyped_clubs(matches) {
    standardize_clubs(edit matches)
    found = rules.flaw(matches, withdrawn)
  }

  if found is some(flaw) { fail flaw }
  Draw { number, is_apart, withdrawn, matches }
}

fn has_retyped_clubs(matches: [Match]) -> Bool {
  everyone = bracket.players_in(matches)
  not names.check_spellings(everyone) or everyone.any(player => player.has_blank_club())
}

// Gives each player the club that they'd have if they had been read from a list.
fn standardize_clubs(edit matches: List<Match>) {
  field = names.standardized(bracket.players_in(matches))
  club_of = Map.of(field, player => {
    (player.name, if player.has_blank_club() { none } else { player.club })
  })

  for edit pair in matches {
    pair.first.club = club_of[pair.first.name]
    if edit pair.second is some(second) { second.club = club_of[second.name] }
  }
}

// Stops the program, so that an unfair draw is never printed or saved. The proofs say that it can't
// come to that, and this stays in case a build skips them.
fn insist_on_rules(matches: [Match], entrants: [Player], withdrawn: [Name]) {
  proved require rules.is_valid(matches, withdrawn)
  proved require is_permutation(bracket.everyone_in(matches), entrants)
  claim never panics except ["deep recursion"]

  if rules.flaw(matches, withdrawn) is some(flaw) { panic("the new draw is wrong: {flaw.message}") }
  placed = bracket.players_in(matches).sorted_by(player => player.name[..])
  expected = entrants.sorted_by(player => player.name[..])
  proof names.order_of_names_is_unique(placed, expected)
  if placed != expected { panic("the new draw has the wrong players") }
}
