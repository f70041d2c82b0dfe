// The file that keeps a draw. It holds the bracket itself, so that it doesn't depend on the list of
// entrants, which may change.
import json { Json }
import ./bracket { Match }
import ./draw { Draw }
import ./players { Name }

// An ordinary draw has no `apart`, so that its file is what it was before there was such an option.
data SavedDraw { number: Int, apart: Bool? = none, withdrawn: List<Name>, matches: List<Match> }
SavedDraw is Json { is_saved = true }

pub data Invalid { reason: Text }

pub fn encode(drawn: Draw) -> List<u8> {
  file = SavedDraw {
    number: drawn.number,
    apart: if drawn.is_apart { true } else { none },
    withdrawn: drawn.withdrawn,
    matches: drawn.matches,
  }

  "{json.pretty(json.encode(file))}\n".into_bytes()
}

pub fn decode(contents: [u8]) -> Draw {
  file = json.decode_saved<SavedDraw>(contents) catch e { fail Invalid { reason: "{e}" } }
  draw.restore(file.number, file.apart == true, file.withdrawn, file.matches) catch flaw {
    fail Invalid { reason: flaw.message }
  }
}
