// A tournament's draw.
import random
import ./bracket { Match }
import ./clubs
import ./placing
import ./players { Player }

pub type Draw { pub readonly number: Int, pub readonly matches: List<Match> }

// The entrants are as `entrants.read` returns them.
pub fn make(entrants: [Player], number: Int) -> Draw uses nothing {
  var lots = random.new(number)
  var matches = placing.place(entrants, edit lots)
  clubs.separate(edit matches, edit lots)
  Draw { number, matches }
}
