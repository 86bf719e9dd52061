// Compares a cell with a profile's months, truth words and error words. Case makes no difference,
// and nor do a Greek letter's accent and diaeresis, since Greek capitals drop their accents.

import unicode
import ./characters { is_combining }

// Returns what's left of each after the start that they share.
pub fn skip_shared_start(text: Str, word: Str) -> (Str, Str) {
  var text_left = ComparedChars { rest: text }, word_left = ComparedChars { rest: word }
  loop {
    decreases word_left.rest.size

    var next_text = text_left, next_word = word_left
    (some(char), some(wanted)) = (next_text.next(), next_word.next()) else break
    if char != wanted { break }
    (text_left, word_left) = (next_text, next_word)
  }

  (text_left.rest, word_left.rest)
}

// Returns the first character as it's compared.
pub fn initial_of(text: Str) -> Char? {
  var chars = ComparedChars { rest: text }
  chars.next()
}

// A quick test, which spares most words the full comparison. It only knows ASCII's initials.
pub fn has_another_initial(word: Str, initial: Char?) -> Bool {
  word.get(0) is some(first) and first <= '~' and initial != Char(first.lower_ascii())
}

// Any character counts, even a digit, a dot or a space, apart from a Greek letter's accents.
pub fn has_chars_at_least(word: Str, count: Size) -> Bool {
  var chars = ComparedChars { rest: word }
  for _ in 0..count {
    if chars.next() is none { return false }
  }

  true
}

// Goes through a text's characters as they're compared.
data ComparedChars { rest: Str, is_in_greek_letter: Bool = false }

inline fn ComparedChars.next(edit self) -> Char? {
  claim result is none or @rest.size < old @rest.size

  char = try @rest.next_char()

  // This spares most names a search through Unicode's tables.
  if char <= '~' {
    @is_in_greek_letter = false
    return char.lower_ascii()
  }

  @drop_greek_accents(caseless(char))
}

// Skips the accents that follow a Greek letter, and returns it without its own. Any other character
// is returned as it is.
fn ComparedChars.drop_greek_accents(edit self, char: Char) -> Char {
  claim @rest.size <= old @rest.size

  // Another combining character, such as a breathing, may stand between a letter and its accent.
  @is_in_greek_letter = is_greek_letter(char) or (@is_in_greek_letter and is_combining(char))
  if not @is_in_greek_letter { return char }
  @rest = unicode.split_prefix_where(@rest, is_greek_accent).1
  if char is 'α'..='ω' { char } else { unaccented.get(char) else char }
}

// Unicode's folding leaves out Turkish, which pairs i with İ, and ı with I.
fn caseless(char: Char) -> Char {
  if char is 'İ' | 'ı' { 'i' } else { unicode.fold_char(char) }
}

// The first test spares the usual letters a search, and the second spares other scripts.
fn is_greek_letter(char: Char) -> Bool {
  if char is 'ά'..='ώ' { return true }
  if char is not '\u{370}'..='\u{3ff}' | '\u{1f00}'..='\u{1fff}' { return false }
  unicode.script(char) is :greek and unicode.is_letter(char)
}

// The grave, the acute and the diaeresis, and then their Greek forms and the circumflex.
fn is_greek_accent(char: Char) -> Bool {
  char is '\u{300}' | '\u{301}' | '\u{308}' | '\u{340}' | '\u{341}' | '\u{344}' | '\u{342}'
}

// What each Greek letter that has an accent or a diaeresis is without them.
const unaccented = unaccented_letters()

fn unaccented_letters() -> Map<Char, Char> {
  var letters = Map<Char, Char>()
  for code in 0x370..0x2000 {
    letter = Char.of(u32(code)) else continue
    if not is_greek_letter(letter) { continue }
    parts = unicode.nfd("{letter}").char_list()
    if not parts.any(is_greek_accent) { continue }

    var bare = ""
    for part in parts.filter(part => not is_greek_accent(part)) { bare.push_char(part) }
    if unicode.nfc(bare).char_list() is [composed] { letters[letter] = composed }
  }

  letters
}
