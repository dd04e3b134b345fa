// When two spellings are the same name.
import text_search
import unicode
import ./limits { max_name_length, max_remark_length }

// Trade names and regions are compared by this key, which ignores case, accents and punctuation.
// NFKC turns the ligatures and full-width letters that are copied from a PDF into plain ones.
pub fn key_of(name: Str) -> Text {
  var visible = ""
  for character in unicode.nfkc(name).chars {
    if not unicode.is_default_ignorable(character) { visible.push_char(character) }
  }

  folded = text_search.fold(visible)
  words = unicode.split_where(folded, character => not unicode.is_word_char(character))
  words.filter(word => not word.is_empty()).join(" ")
}

// Whether two keys differ by one slip: a letter that's added, left out or wrong, or two swapped.
pub fn is_near(one: Str, other: Str) -> Bool {
  var left = one.chars.list(), right = other.chars.list()
  drop_shared_end(edit left, edit right)
  left.reverse()
  right.reverse()
  drop_shared_end(edit left, edit right)
  max(left.size, right.size) == 1 or (left.size == 2 and left == right.reversed())
}

fn drop_shared_end(edit left: List<Char>, edit right: List<Char>) {
  while not left.is_empty() and left.last() == right.last() {
    _ = left.pop()
    _ = right.pop()
  }
}

pub fn is_name(text: Str) -> Bool {
  text.char_count() <= max_name_length and not key_of(text).is_empty()
}

// A source or a reason has to say something, which spaces and invisible characters don't.
pub fn is_remark(text: Str) -> Bool {
  text.char_count() <= max_remark_length and not key_of(text).is_empty()
}

// These stand where an epithet would, but name no one species.
const placeholders: List<Text> = ["sp", "spp", "ssp", "spec", "species", "cf", "aff"]

// Writes a species as botanists do, as in "Khaya ivorensis" or "Populus × canadensis". Returns none
// for anything else, such as a whole genus, a variety or a name with its author.
pub fn species_name(typed: Str) -> Text? {
  if typed.char_count() > max_name_length { return none }
  lower = unicode.lower(unicode.nfkc(typed)).replace("×", " x ")
  (genus, joint, epithet) = match unicode.words(lower) {
    [first, second] => (first, " ", second)
    [first, "x", second] => (first, " × ", second)
    else => return none
  }

  if not is_latin(genus) or not is_latin(epithet) or placeholders.has(epithet) { return none }
  "{genus[..1].upper_ascii()}{genus[1..]}{joint}{epithet}"
}

fn is_latin(word: Str) -> Bool {
  parts = word.split('-').list()
  word.size >= 2 and parts.all(part => not part.is_empty() and part.bytes.all(c => c is 'a'..='z'))
}
