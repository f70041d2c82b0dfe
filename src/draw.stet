// A tournament's draw. Only this module can make one, and it checks each against the rules.
import random
import ./bracket { Match }
import ./clubs
import ./placing
import ./players { Player }
import ./rules

pub type Draw { pub readonly number: Int, pub readonly matches: List<Match> }
  claim rules.are_kept(@matches)

// The entrants are as `entrants.read` returns them.
pub fn make(entrants: [Player], number: Int) -> Draw uses nothing {
  claim is_permutation(bracket.everyone_in(result.matches), entrants)

  var lots = random.new(number)
  var matches = placing.place(entrants, edit lots)
  clubs.separate(edit matches, edit lots)
  insist_on_rules(matches, entrants)
  Draw { number, matches }
}

// Takes back a draw that was saved, which someone may have edited since.
pub fn restore(number: Int, take matches: List<Match>) -> Draw {
  if rules.flaw(matches) is some(flaw) { fail flaw }
  Draw { number, matches }
}

// Stops the program, so that a bug can't print or save an unfair draw.
fn insist_on_rules(matches: [Match], entrants: [Player]) {
  claim rules.are_kept(matches) and is_permutation(bracket.everyone_in(matches), entrants)

  if rules.flaw(matches) is some(flaw) { panic("the new draw is wrong: {flaw.message}") }
  placed = bracket.players_in(matches).sorted_by(player => player.name[..])
  if placed != entrants.sorted_by(player => player.name[..]) {
    panic("the new draw has the wrong players")
  }
}
