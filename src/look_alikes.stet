// Spellings that a person could take for one another, or for an empty place. They're only ever
// pointed out, so nothing here may affect a draw.
import unicode
import ./players { Name }

pub spec fn are_alike(a: Str, b: Str) -> Bool {
  players.key(a) != players.key(b) and outline(a) == outline(b)
}

// Returns each family of look-alikes. The families, and the spellings in each, are in code point
// order. Spellings that match have to be written the same way, as they are in a draw.
pub fn families(spellings: [Name]) -> List<List<Name>> {
  claim every a in spellings {
    every b in spellings {
      if are_alike(a, b) {
        any family in result { family.has(a) and family.has(b) }
      }
    }
  }

  in_order = Set.of(spellings).keys().sorted()
  by_outline = in_order.group_by(spelling => outline(spelling))
  prove every a in spellings { in_order.has(a) }
  prove every a in in_order { by_outline.get(outline(a)) is some(family) and family.has(a) }
  all = by_outline.values()
  prove every a in in_order {
    by_outline.get(outline(a)) is some(family) and all.has(family)
  }

  all.filter(family => family.size > 1)
}

// Returns the spellings that look like one which matches none of them, in code point order.
pub fn of(typed: Str, spellings: [Name]) -> List<Name> {
  claim every spelling in spellings {
    if are_alike(typed, spelling) { result.has(spelling) }
  }

  wanted = outline(typed)
  spellings.filter(spelling => outline(spelling) == wanted).sorted()
}

// The club has no letter or digit, as with a dash.
pub fn is_like_no_club(club: Str) -> Bool {
  not outline(club).chars.any(c => unicode.is_letter(c) or is_numeral(c))
}

fn is_numeral(c: Char) -> Bool {
  unicode.category(c) is :decimal_number | :letter_number | :other_number
}

// The name matches or looks like Bye, alone or followed by a number.
pub fn is_like_bye(name: Str) -> Bool {
  outline(name).strip_prefix("bye") is some(rest) and rest.bytes.all(byte => byte.is_digit())
}

// Returns the key without its spaces, punctuation, symbols and accents.
fn outline(spelling: Str) -> Text {
  // The accents go first, since a key turns the Greek iota subscript into a letter.
  var kept = ""
  for c in unicode.nfd(players.key(without_accents(spelling))).chars {
    if not is_ignored(c) { kept.push_char(plain_letter(c)) }
  }

  kept
}

fn without_accents(spelling: Str) -> Text {
  var kept = "", base: Char = ' '
  for c in unicode.nfd(spelling).chars {
    category = unicode.category(c)
    if is_accent(c, category, base) { continue }
    if not is_mark(category) and not unicode.is_default_ignorable(c) { base = c }
    kept.push_char(c)
  }

  kept
}

// `base` is the character that a mark here would be on. For the first three cases, it needn't be a
// letter: an accent may be on a digit or on nothing, and NFD parts ≠ into = and a stroke.
fn is_accent(c: Char, category: unicode.Category, base: Char) -> Bool {
  match c {
    // The usual marks of Latin, Greek, Cyrillic, Hebrew and Arabic lie among their letters.
    '\u{300}'..='\u{6ff}' if category == :nonspacing_mark => true
    // Unicode keeps these blocks for marks that belong to no one script.
    '\u{1ab0}'..='\u{1aff}' | '\u{1dc0}'..='\u{1dff}' => true
    '\u{20d0}'..='\u{20ff}' | '\u{fe20}'..='\u{fe2f}' => true
    // Any other mark goes by the letter that it's on.
    else => is_mark(category) and takes_accents(base)
  }
}

fn is_mark(category: unicode.Category) -> Bool {
  category is :nonspacing_mark | :spacing_mark | :enclosing_mark
}

// In other scripts, marks such as the vowel signs of Hindi and Thai do the work of letters.
fn takes_accents(base: Char) -> Bool {
  unicode.is_letter(base)
    and unicode.script(base) is :latin | :greek | :cyrillic | :hebrew | :arabic
}

fn is_ignored(c: Char) -> Bool {
  c.is_space() or unicode.is_punctuation_or_symbol(c) or is_apostrophe(c)
}

// Unicode counts these as letters, as in OʼBrien and Hawaiʻi.
fn is_apostrophe(c: Char) -> Bool { c is '\u{2b9}'..='\u{2bf}' }

// NFD parts İ from its dot, but leaves a stroke in its letter.
table plain_letter(c: Char) -> Char {
  'ı'  => 'i'
  'đ'  => 'd'
  'ħ'  => 'h'
  'ł'  => 'l'
  'ø'  => 'o'
  'ŧ'  => 't'
  else => c
}
