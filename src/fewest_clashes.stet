// Proves that a clash which passes the check really is unavoidable.
part of rules

// However else the same players were drawn, with the byes in order, at least as many would meet a
// clubmate.
pub proof fn no_bracket_has_fewer_clashes(ours: [Match], rival: [Match]) {
  require are_kept(ours), byes_are_in_order(rival), rival.size == ours.size
  require is_permutation(bracket.everyone_in(rival), bracket.everyone_in(ours))
  claim ours.count(pair => pair.is_clash()) <= rival.count(pair => pair.is_clash())

  clash = ours.first_where(pair => pair.is_clash()) else return
  club = clash.first.club else return
  prove is_everywhere(ours, club)

  // Both have as many byes, and a seed with one of ours has one of theirs.
  same_head_count(ours, rival, _ => true)
  prove bye_count(ours) == bye_count(rival)
  prove every pair in ours {
    if pair.is_bye() and pair.first.seed is not none { not plays_in(rival, pair.first) }
  } by {
    if pair.is_bye() and pair.first.seed is not none { seed_keeps_bye(ours, rival, pair) }
  }

  // A match without a clash takes an outsider, and we already use every one of them that way.
  same_head_count(ours, rival, player => is_outsider(player, club, rival))
  prove head_count(ours, player => is_outsider(player, club, rival))
    <= ours.count(pair => not pair.is_bye() and not pair.is_clash())
  prove head_count(rival, player => is_outsider(player, club, rival))
    >= rival.count(pair => not pair.is_bye() and not pair.is_clash())
  three_kinds_of_match(ours)
  three_kinds_of_match(rival)  // In both, whatever is left is a clash.
}

// Someone from outside the club who plays in the rival bracket.
spec fn is_outsider(player: Player, club: Str, rival: [Match]) -> Bool {
  not player.is_in(club) and (player.seed is none or plays_in(rival, player))
}

spec fn plays_in(matches: [Match], player: Player) -> Bool {
  any pair in matches {
    pair.second is some(second) and (pair.first == player or second == player)
  }
}

spec fn bye_count(matches: [Match]) -> Int { matches.count(pair => pair.is_bye()) }

// Otherwise the rival would have more players at this seed's rank or above than there are byes.
proof fn seed_keeps_bye(ours: [Match], rival: [Match], bye: Match) {
  require byes_are_in_order(ours), byes_are_in_order(rival), bye_count(ours) == bye_count(rival)
  require is_permutation(bracket.everyone_in(rival), bracket.everyone_in(ours))
  require ours.has(bye), bye.is_bye(), bye.first.seed is not none
  claim not plays_in(rival, bye.first)

  if not plays_in(rival, bye.first) { return }
  rank = bye.first.seed else return
  same_head_count(ours, rival, player => player.seed is some(seed) and seed <= rank)

  // In our bracket, all of those players have byes.
  prove head_count(ours, player => player.seed is some(seed) and seed <= rank) <= bye_count(ours)
  prove head_count(rival, player => player.seed is some(seed) and seed <= rank) > bye_count(rival)
}

proof fn same_head_count(ours: [Match], rival: [Match], counts: fn(Player) -> Bool) {
  require is_permutation(bracket.everyone_in(rival), bracket.everyone_in(ours))
  claim head_count(ours, counts) == head_count(rival, counts)

  heads_are_players(ours, counts)
  heads_are_players(rival, counts)  // Both sides now count the same players.
}

proof fn three_kinds_of_match(matches: [Match]) {
  claim matches.size
    == bye_count(matches)
      + matches.count(pair => pair.is_clash())
      + matches.count(pair => not pair.is_bye() and not pair.is_clash())
}
