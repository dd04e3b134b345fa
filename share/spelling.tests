test "case, accents, punctuation and what a PDF adds make no difference to a name" {
  expect key_of(each("Ipê", " IPE ", "ipe\u{302}", "Ｉｐｅ", "I\u{ad}pe", "“Ipe”.")) == "ipe"
  expect key_of("Dark-Red\u{a0} Meranti") == "dark red meranti"
  expect key_of("Côte d’Ivoire") == key_of("Cote d'Ivoire")
  expect key_of("Douglas ﬁr") == "douglas fir"
}

test "names in other scripts are kept apart" {
  expect key_of("红木") != key_of("花梨") and key_of("พะยูง") != key_of("พะยุง")
}

test "a name has a word in it, and up to 80 characters" {
  expect is_name(each("Teak", "红木")) and is_name("é".repeat(80))
  expect not is_name(each("", " ", "?!", "\u{200b}")) and not is_name("a".repeat(81))
}

test "a species has one spelling" {
  expect species_name(each("Khaya ivorensis", " KHAYA  Ivorensis ")) == "Khaya ivorensis"
  expect species_name(each("populus x canadensis", "Populus ×canadensis", "Populus × canadensis"))
    == "Populus × canadensis"
  expect species_name("Quercus castanei-folia") == "Quercus castanei-folia"
}

test "what isn't exactly one species is refused" {
  expect species_name(each("", "Khaya", "Khaya spp.", "Khaya spp", "K. ivorensis", "Khaya x"))
    is none
  expect species_name(each("Tectona grandis L.f.", "Pinus nigra var. caramanica", "-- --")) is none
}

test "a name is near another that's one slip away" {
  expect is_near("iroko", each("iroco", "irokko", "roko", "irok", "irkoo"))
  expect not is_near("iroko", each("iroko", "iro", "oroki", ""))
}
