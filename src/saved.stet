// The file that keeps a draw. It holds the bracket itself, so that it doesn't depend on the list of
// entrants, which may change.
import json { Json }
import ./bracket { Match }
import ./draw { Draw }
import ./players { Name }

data SavedDraw { number: Int, withdrawn: List<Name>, matches: List<Match> }
SavedDraw is Json { is_saved = true }

pub data Invalid { reason: Text }

pub fn encode(drawn: Draw) -> List<u8> {
  file = SavedDraw { number: drawn.number, withdrawn: drawn.withdrawn, matches: drawn.matches }
  "{json.pretty(json.encode(file))}\n".into_bytes()
}

pub fn decode(contents: [u8]) -> Draw {
  file = json.decode_saved<SavedDraw>(contents) catch e { fail Invalid { reason: "{e}" } }
  draw.restore(file.number, file.withdrawn, file.matches) catch flaw {
    fail Invalid { reason: flaw.message }
  }
}
