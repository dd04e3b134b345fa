test "case, accents, punctuation and what a PDF adds make no difference to a name" {
  expect key_of(each("Ipê", " IPE ", "ipe\u{302}", "Ｉｐｅ", "I\u{ad}pe", "“Ipe”.")) == "ipe"
  expect key_of("Dark-Red\u{a0} Meranti") == "darkredmeranti"
  expect key_of("Côte d’Ivoire") == key_of("Cote d'Ivoire")
  expect key_of("Douglas ﬁr") == "douglasfir"
  expect key_of("红\u{2f4a}") == "红木" and key_of("Teak℠ № ⑴") == "teakno1"
}

test "every letter in Unicode has the same key as its capital and its small form" {
  for code in 0..0x11_0000 {
    letter = Char.of(code) else continue
    if not unicode.is_letter(letter) { continue }
    for form in [unicode.upper_char(letter), unicode.lower_char(letter)] {
      if form != letter { expect key_of("{form}") == key_of("{letter}") }
    }
  }
}

// Unicode's blocks of combining diacritical marks, which belong to no one script.
const accent_blocks = [
  (0x300, 0x36f), (0x1ab0, 0x1aff), (0x1dc0, 0x1dff), (0x20d0, 0x20ff), (0xfe20, 0xfe2f),
]

test "no accent in Unicode counts, on any Latin letter" {
  for (first, last) in accent_blocks {
    for code in first..=last {
      accent = Char.of(code) else continue
      for letter in "abcdefghijklmnopqrstuvwxyz".chars {
        expect key_of("{letter}{accent}s") == "{letter}s"
      }
    }
  }
}

// Unicode has these apostrophes as symbols or as letters, and not as punctuation.
const apostrophes = "`´\u{1fbd}\u{1fbf}\u{1ffe}\u{ff40}\u{2b9}\u{2ba}ʻʼʽʾʿ\u{2c8}\u{2ca}\u{2cb}"
  + "\u{2ee}\u{374}\u{559}\u{7f4}\u{7f5}\u{a78b}\u{a78c}"

test "no space, punctuation mark, apostrophe, ™ or ® counts, wherever it stands" {
  var signs = "{apostrophes}™®".chars.list()
  for code in 0..0x11_0000 {
    sign = Char.of(code) else continue
    if sign.is_space() or unicode.category(sign).label.starts_with("P") { signs.push(sign) }
  }

  // In the last three, two characters make one letter.
  for name in ["Ip2", "红木", "и\u{306}", "ｶﾞ", "\u{1112}\u{1161}"] {
    for at in 0..=name.size {
      if not name.is_boundary(at) { continue }
      for sign in signs {
        expect key_of("{name[..at]}{sign}{name[at..]}") == key_of(name)
      }
    }
  }
}

// A drawn name. It has so few letters to choose from that two often have the same ones.
table Letter | text: Str {
  latin      | "a"
  digit      | "2"
  cyrillic   | "я"
  han        | "木"
}

table Gap    | text: Str {
  closed     | ""
  space      | " "
  stop       | ". "
  dash       | "–"
  apostrophe | "’"
  okina      | "ʻ"
  trade_mark | "™"
  registered | "®"
}

pub data Written { opening: Gap, first: (Letter, Gap), second: (Letter, Gap)? }

pub fn Written.text(self) -> Text {
  rest = @second.map(((letter, gap)) => "{letter.text}{gap.text}") else ""
  "{@opening.text}{@first.0.text}{@first.1.text}{rest}"
}

pub fn Written.letters(self) -> Text {
  "{@first.0.text}{@second.map(((letter, _)) => letter.text) else ""}"
}

test "two names are the same exactly when they have the same letters and digits in order" (
  one: Written,
  other: Written,
) {
  expect key_of(one.text()) == key_of(one.letters())
  expect (key_of(one.text()) == key_of(other.text())) == (one.letters() == other.letters())
}

test "names in other scripts are kept apart" {
  expect key_of("红木") != key_of("花梨") and key_of("พะยูง") != key_of("พะยุง")
  expect key_of("チーク") != key_of("チク") and key_of(each("ブナ", "フ゛ナ")) != key_of("フナ")
}

test "no letter or numeral of any script loses more than its case and accents" {
  for code in 0..0x11_0000 {
    character = Char.of(code) else continue
    if unicode.category(character).label[0] is not 'L' | 'N' { continue }

    // Leave out what's invisible, an apostrophe, or just a form of other characters.
    text = "{character}"
    if unicode.is_default_ignorable(character) or apostrophes.contains(text) { continue }
    if unicode.nfkc(text) != text { continue }
    expect key_of(text) == text_search.fold(unicode.fold_simple(text))

    // Unicode has Arabic's tatweel as a letter, but it only stretches a word.
    expect has_letter_or_digit(text) == (character != '\u{640}')
  }
}

test "a name has a word in it, and up to 80 characters" {
  expect is_name(each("Teak", "红木")) and is_name("é".repeat(80))
  expect not is_name(each("", " ", "?!", "\u{200b}")) and not is_name("a".repeat(81))
}

test "one letter or digit is enough, among any marks and signs" {
  expect has_letter_or_digit(each("™a", "2®", "สัก", "№", "\u{2f4a}"))
  expect not has_letter_or_digit(each("", "™", "ʾ", "\u{e31}", "゛", "™\u{e31}"))
}

test "a species has one spelling" {
  expect species_name(each("Khaya ivorensis", " KHAYA  Ivorensis ")) == "Khaya ivorensis"
  expect species_name(each("populus x canadensis", "Populus ×canadensis", "Populus × canadensis"))
    == "Populus × canadensis"
  expect species_name("Quercus castanei-folia") == "Quercus castanei-folia"
}

test "a species that's accepted can be typed again as it's shown, and found by either spelling" {
  genus: Str = each("populus", "ＰＯＰＵＬＵＳ", "ﬁcus")
  joint: Str = each(" ", "\u{a0}", " x ", " X ", "×", " ×", " × ")
  epithet: Str = each("alba", "castanei-folia", "ﬂava")
  for padding in 0..=80 {
    typed = "{genus}{joint}{epithet}{"a".repeat(padding)}"
    expect padding > 50 or species_name(typed) is not none
    name = species_name(typed) else continue
    expect species_name(name) == name
    for search in [typed, name] { expect has_every_word(search_words(search), species: [name]) }
  }
}

test "what isn't exactly one species is refused" {
  expect species_name(each("", "Khaya", "Khaya spp.", "Khaya spp", "K. ivorensis", "Khaya x"))
    is none
  expect species_name(each("Tectona grandis L.f.", "Pinus nigra var. caramanica", "-- --")) is none
}

test "two species names are spellings of one if just hyphens or a cross differ" {
  expect bare_name(each("Pinus pseudostrobus", "Pinus pseudo-strobus", "Pi-nus × pseu-do-strobus"))
    == "Pinus pseudostrobus"
  expect bare_name(each("Pinus xstrobus", "Pinuss trobus", "Pinus-s trobus"))
    != bare_name("Pinus × strobus")
}

test "a name is near another that's one slip away" {
  expect is_near("iroko", each("iroco", "irokko", "roko", "irok", "irkoo"))
  expect not is_near("iroko", each("iroko", "iro", "oroki", ""))
}

test "a search looks for each word once, however often it's typed" {
  expect search_words("oak, white OAK U.S.A. usa") == ["oak", "white", "usa"]
}
