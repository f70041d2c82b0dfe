// Why names stay clear as players are reordered, withdraw or come in as reserves.
part of names

pub proof fn player_is_there_once(player: Player, field: [Player]) {
  require field.all_distinct(each => players.key(each.name)), field.has(player)
  claim field.count_of(player) == 1
}

pub proof fn order_is_ignored(a: [Player], b: [Player], withdrawn: [Name]) {
  require is_permutation(a, b), are_clear(b, withdrawn)
  claim are_clear(a, withdrawn)
}

pub proof fn order_of_names_is_unique(a: [Player], b: [Player]) {
  require is_permutation(a, b), a.all_distinct(player => players.key(player.name))
  require a.sorted((one, other) => one.name < other.name)
  require b.sorted((one, other) => one.name < other.name)
  claim a == b
}

pub proof fn withdrawal_keeps_them_clear(leaver: Player, field: [Player], withdrawn: [Name]) {
  require are_clear(field, withdrawn), field.has(leaver)
  claim are_clear(players.left_after(leaver, field), withdrawn + [leaver.name])

  others = field.filter(player => player != leaver)
  left = players.left_after(leaver, field)
  prove others.all_distinct(player => players.key(player.name))
  prove every player in others {
    field.has(player) and players.key(player.name) != players.key(leaver.name)
  }

  prove every at, player in left {
    player.name == others[at].name and player.club == others[at].club
  }

  prove (withdrawn + [leaver.name]).all_distinct(name => players.key(name))
  prove clubs_have_one_spelling(left)
}

pub proof fn reserve_keeps_them_clear(
  leaver: Player,
  reserve: Player,
  field: [Player],
  withdrawn: [Name],
) {
  require are_clear(field, withdrawn), field.has(leaver)
  require has_no_blank(reserve), not is_taken(reserve.name, field, withdrawn)
  require every player in field { spell_alike(player, reserve) }
  claim are_clear(players.with_reserve(leaver, reserve, field), withdrawn + [leaver.name])
  claim players.with_reserve(leaver, reserve, field).has(reserve)
}

pub proof fn name_is_there_once(player: Player, field: [Player]) {
  require field.all_distinct(each => players.key(each.name)), field.has(player)
  claim field.count(each => each.name == player.name) == 1
}
