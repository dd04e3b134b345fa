// When two spellings are the same name.
import text_search
import unicode
import ./limits { max_name_length, max_remark_length }

// Trade names and regions are compared by this key, which is their letters and digits in order,
// without case or accents. NFKC turns the ligatures and full-width letters that are copied from a
// PDF into plain ones. What doesn't count is dropped before that, so that it can't affect it, and
// again after, since it makes "(1)" of "⑴". `text_search.fold` knows only the usual capitals.
pub fn key_of(name: Str) -> Text {
  text_search.fold(unicode.fold_simple(what_counts(unicode.nfkc(what_counts(name)))))
}

// Whatever doesn't count can be put anywhere in a name, or taken out, and its key stays the same.
pub proof fn spacing_never_counts(before: Str, gap: Str, after: Str, spaced: Str, joined: Str) {
  require gap.chars.list().all(character => not counts(character))
  require spaced == before + gap + after and joined == before + after
  claim key_of(spaced) == key_of(joined)

  utf8_chars_join(before, gap)
  utf8_chars_join(before + gap, after)
  utf8_chars_join(before, after)
  prove what_counts(spaced).chars.list() == what_counts(joined).chars.list()
}

fn what_counts(text: Str) -> Text {
  claim result.chars.list() == text.chars.list().filter(counts)

  var kept = ""
  for character in text.chars {
    if counts(character) { kept.push_char(character) }
  }

  kept
}

// Letters and digits count, with their marks, such as the vowel signs of Thai.
fn counts(character: Char) -> Bool {
  if character <= '\u{7f}' { return character is 'a'..='z' | 'A'..='Z' | '0'..='9' }
  if only_seems_a_letter(character) or unicode.is_default_ignorable(character) { return false }
  if is_rare_accent(character) { return false }
  if unicode.is_word_char(character) { return true }
  if unicode.category(character) is :other_number { return true }  // such as Ethiopic's digits

  // A symbol may be a form of one of those, as the radical ⽊ is of 木.
  text_search.fold(unicode.nfkc("{character}")).chars.any(unicode.is_word_char)
}

// `text_search.fold` drops the other accents.
table is_rare_accent(character: Char) -> Bool {
  '\u{1ab0}'..='\u{1aff}' or '\u{1dc0}'..='\u{1dff}' => true
  '\u{20d0}'..='\u{20ff}' or '\u{fe20}'..='\u{fe2f}' => true

  // Greek's iota subscript, which `fold_simple` would make a letter.
  '\u{345}' => true
  else      => false
}

table only_seems_a_letter(character: Char) -> Bool {
  // Apostrophes that Unicode has as letters, such as Hawaiian's ʻokina and the saltillo.
  '\u{2b9}'..='\u{2bf}' or '\u{2c8}' or '\u{2ca}' or '\u{2cb}' or '\u{2ee}' => true
  '\u{374}' or '\u{559}' or '\u{7f4}' or '\u{7f5}' or '\u{a78b}' or '\u{a78c}' => true

  // ™, ℠ and their French and Spanish forms, which NFKC would spell out.
  '™' or '℠' or '\u{1f16a}'..='\u{1f16c}' => true
  else                                    => false
}

// The distinct keys of a search's words. Initials are one word, so "U.S.A." doesn't find Russia.
pub fn search_words(typed: Str) -> List<Text> {
  var found = List<Text>(), seen = Set<Text>()
  for word in unicode.words(typed) {
    parts = unicode.split_where(word, it => not counts(it)).map(key_of)
    keys = if parts.all(part => part.char_count() <= 1) { [key_of(word)] } else { parts }
    for key in keys {
      if not key.is_empty() and seen.add(key) { found.push(key) }
    }
  }

  found
}

// A word may span the spaces in a name or a region, but not those in a species, and it can't run
// from one of them into the next. A hybrid's cross is found by an x.
pub fn has_every_word(words: [Text], names: [Text] = [], species: [Text] = []) -> Bool {
  if words.is_empty() { return true }
  searched = "{names.map(key_of).join(" ")} {species.join(" ").lower_ascii().replace("×", "x")}"
  words.all(word => searched.contains(word))
}

// Whether two keys differ by one slip: a letter that's added, left out or wrong, or two swapped.
pub fn is_near(one: Str, other: Str) -> Bool {
  var left = one.chars.list(), right = other.chars.list()
  drop_shared_end(edit left, edit right)
  left.reverse()
  right.reverse()
  drop_shared_end(edit left, edit right)
  max(left.size, right.size) == 1 or (left.size == 2 and left == right.reversed())
}

fn drop_shared_end(edit left: List<Char>, edit right: List<Char>) {
  while not left.is_empty() and left.last() == right.last() {
    _ = left.pop()
    _ = right.pop()
  }
}

// A key may be just marks, such as a Thai vowel sign, which only mean something on a letter.
pub fn has_letter_or_digit(name: Str) -> Bool {
  key_of(name).chars.any(it => unicode.category(it).label[0] is 'L' | 'N')
}

pub fn is_name(text: Str) -> Bool {
  text.char_count() <= max_name_length and says_something(text)
}

// A source or a reason has to say something, which spaces and invisible characters don't.
pub fn is_remark(text: Str) -> Bool {
  text.char_count() <= max_remark_length and says_something(text)
}

// Saved text has to go on passing this. So it doesn't go by `key_of`, and takes a lone "™".
fn says_something(text: Str) -> Bool {
  folded = text_search.fold(unicode.nfkc(text))
  folded.chars.any(it => unicode.is_word_char(it) and not unicode.is_default_ignorable(it))
}

// These stand where an epithet would, but name no one species.
const placeholders: List<Text> = ["sp", "spp", "ssp", "spec", "species", "cf", "aff"]

// Writes a species as botanists do, as in "Khaya ivorensis" or "Populus × canadensis". Returns none
// for anything else, such as a whole genus, a variety or a name with its author.
pub fn species_name(typed: Str) -> Text? {
  if typed.char_count() > max_name_length { return none }
  lower = unicode.lower(unicode.nfkc(typed)).replace("×", " x ")
  (genus, joint, epithet) = match unicode.words(lower) {
    [first, second] => (first, " ", second)
    [first, "x", second] => (first, " × ", second)
    else => return none
  }

  if not is_latin(genus) or not is_latin(epithet) or placeholders.has(epithet) { return none }
  name = "{genus[..1].upper_ascii()}{genus[1..]}{joint}{epithet}"

  // A ligature or a cross can make it longer than what was typed.
  if name.char_count() <= max_name_length { name } else { none }
}

// Two species names are spellings of one name if this is the same for both.
pub fn bare_name(species: Str) -> Text { species.replace("-", "").replace("× ", "") }

fn is_latin(word: Str) -> Bool {
  parts = word.split('-').list()
  word.size >= 2 and parts.all(part => not part.is_empty() and part.bytes.all(c => c is 'a'..='z'))
}
