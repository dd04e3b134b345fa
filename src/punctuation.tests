// Case, accents and punctuation never count, wherever names or regions are compared.
import test_tabs { css }
import extra/data_table { Query }
import server/scenarios { TestClient }
import ../share/spelling { Written }
import ./dictionary
import ./helpers/accounts { old_account }
import ./helpers/old_stores { old_store }
import ./helpers/requests { finding, offering, queued_usages, report, two_clash }
import ./helpers/screens { offered, type_line, verdict }
import ./helpers/teams { Team }
import ./main { play }
import ./species
import ./suggestions

with scenarios

fn punctuated_team() -> Team {
  made = Team()
  made.approve("White oak", "USA", "Quercus alba")
  made.approve("Bur oak", "USA", "Quercus macrocarpa")
  made.approve("Mongolian oak", "Russia", "Quercus mongolica")
  made.approve("N'Gollon", "Cameroon", "Khaya ivorensis")
  made.approve("Acajou", "Côte d'Ivoire", "Khaya anthotheca, Khaya ivorensis")
  made.approve("S-P-F", "Canada", "Picea glauca, Pinus contorta")
  made.approve("Teak", "Viet Nam", "Tectona grandis")
  made.approve("ʻŌhiʻa", "Hawaiʻi", "Metrosideros polymorpha")
  made
}

fn names_found(auditor: TestClient, search: Str) -> List<Text> {
  auditor.send(Server.dictionary.list(Query { search })).rows.map(sense => sense.name)
}

test "the stops in U.S.A. don't hide a clash" with test_tabs {
  play(() => {
    tab = punctuated_team().ann.open_tab("/")
    type_line(tab, 1, "White oak", "U.S.A.")
    type_line(tab, 2, "Mongolian oak", "Russia")
    expect verdict(tab) == "These papers can't describe the same wood"
    expect offered(tab).is_empty() and tab.count(css(".unknown")) == 0
  })
}

test "usages in U.S.A. and in USA add up to one meaning, in one region" {
  play(() => {
    people = punctuated_team()
    people.approve("White oak", "U.S.A.", "Quercus macrocarpa")
    expect finding(people.ann, [("White oak", "USA"), ("Bur oak", "USA")])
      == offering(["Quercus macrocarpa"])

    in_usa = people.ann.send(Server.dictionary.list(Query {}.with_filter_value("region", "U.S.A.")))
    expect in_usa.rows.map(it => "{it.name}: {it.species.join(", ")} ({it.source_count})")
      == ["Bur oak: Quercus macrocarpa (1)", "White oak: Quercus alba, Quercus macrocarpa (2)"]
    expect names_found(people.ann, "white") == ["White oak"]
    expect people.ann.send(Server.dictionary.regions())
      == ["Cameroon", "Canada", "Côte d'Ivoire", "Hawaiʻi", "Russia", "USA", "Viet Nam"]
  })
}

test "a name is recognized with or without its spaces, apostrophes, hyphens and ™" {
  play(() => {
    ann = punctuated_team().ann
    expect finding(ann, [("NGOLLON", "Cameroon"), ("Acajou", "COTE DIVOIRE")])
      == offering(["Khaya ivorensis"])
    for name in ["SPF", "S. P. F."] {
      expect finding(ann, [(name, "Canada")]).offered == ["Picea glauca", "Pinus contorta"]
    }

    expect finding(ann, [("Teak™", "Vietnam")]).offered == ["Tectona grandis"]
    expect finding(ann, [("Ohia", "Hawaii")]).offered == ["Metrosideros polymorpha"]
    expect ann.send(Server.dictionary.name_page("spf")).senses.map(it => it.name) == ["S-P-F"]
  })
}

test "a rare capital or accent doesn't hide a clash" {
  play(() => {
    people = punctuated_team()
    people.approve("Nsɑ", "Cameroon", "Lophira alata")
    people.approve("Listvennitsa", "Russia", "Larix sibirica")

    // The first has Cameroon's Latin alpha, and the second the tie that libraries put over "ts".
    line: (Str, Str) = each(("NSⱭ", "CAMEROON"), ("Listvennit\u{fe20}s\u{fe21}a", "Russia"))
    expect finding(people.ann, [line, ("Teak", "Vietnam")]) == two_clash
  })
}

test "other letters or digits, or another order, make another name" {
  play(() => {
    lines: [(Str, Str)] = [
      ("White oak", "U.S."), ("Oak, white", "USA"), ("SPF 2", "Canada"), ("...", "USA"),
    ]
    expect finding(punctuated_team().ann, lines) == offering([], unknown: [0, 1, 2, 3])
  })
}

test "a waiting usage in another spelling isn't taken for a new name or region" with test_tabs {
  play(() => {
    people = punctuated_team()
    people.enter("White-oak", "U.S.A.", "Quercus bicolor")
    expect people.sam.open_tab("/review").texts(css(".effect p")) == [
      "It would widen the name here, to cover Quercus bicolor too.",
      "New to the dictionary, so check the spelling: Quercus bicolor.",
    ]

    checked = report(people.ann, [("White oak", "USA")])
    expect checked.finding.offered == ["Quercus alba"] and checked.readings[0].waiting_count == 1
  })
}

test "searches and suggestions find any spelling, with its words in any order" {
  play(() => {
    ann = punctuated_team().ann
    expect names_found(ann, "oak white") == ["White oak"]
    expect names_found(ann, "ngollon") == ["N'Gollon"]
    expect ann.send(Server.suggestions.names("spf")) == ["S-P-F"]
    expect ann.send(Server.suggestions.names("oak,white")) == ["White oak"]
    expect ann.send(Server.suggestions.regions("nam viet")) == ["Viet Nam"]
    expect names_found(ann, "vietnam Teak™") == ["Teak"]
    expect names_found(ann, "U.S.A.") == ["Bur oak", "White oak"]
  })
}

test "a search's word doesn't run from a name to its region, or from a genus to its epithet" {
  play(() => {
    ann = punctuated_team().ann
    for search in ["oakusa", "usaquercus", "sal"] { expect names_found(ann, search).is_empty() }
    expect ann.send(Server.suggestions.species("sal")).is_empty()
    for search in ["acajoungollon", "sal"] {
      expect ann.send(Server.species.list(Query { search })).total == 0
    }
  })
}

test "every query takes a name or a region for its bare letters" (name: Written, region: Written) {
  play(() => {
    people = Team()
    ann = people.ann
    people.approve(name.text(), region.text(), "Pinus mugo")
    expect finding(ann, [(name.letters(), region.letters())]).offered == ["Pinus mugo"]
    expect names_found(ann, "{region.letters()} {name.letters()}") == [name.text().trim()]
    expect ann.send(Server.species.list(Query { search: name.letters() })).total == 1
    expect ann.send(Server.suggestions.names(name.letters())) == [name.text().trim()]
    expect ann.send(Server.suggestions.regions(region.letters())) == [region.text().trim()]

    people.enter(name.letters(), region.letters(), "Pinus mugo")
    effect = queued_usages(people.sam)[0].1
    expect not effect.is_first_in_region and not effect.is_new_region

    people.approve(name.letters(), region.letters(), "Pinus mugo")
    expect names_found(ann, name.text()) == [name.text().trim()]
    expect ann.send(Server.dictionary.regions()) == [region.text().trim()]
    expect ann.send(Server.dictionary.name_page(name.letters())).usages.size == 3
    expect ann.send(Server.species.list(Query {})).rows[0].trade_names == [name.text().trim()]
  })
}

test "an old shipment whose names now clash is flagged, and keeps its recorded result"
    with test_tabs {
  play(files: old_store, () => {
    tab = old_account("admin").open_tab("/shipments")
    expect tab.texts(css("tbody .row-link")) == ["Lot 7"]
    expect tab.texts(css("tbody .badge")) == ["Changed"]
    tab.click("Lot 7")
    expect verdict(tab) == "These papers can't describe the same wood"
    expect tab.count(css(".changed")) == 1
    expect tab.texts(css(".records p"))
      == ["Quercus mongolica", "Unknown: “White oak” (invoice, U.S.A.)"]
  })
}

test "an old usage is found by any spelling, and keeps its words" {
  play(files: old_store, () => {
    evidence = report(old_account("admin"), [("Ohia", "Hawaii")]).readings[0].evidence
    expect evidence.map(it => "{it.entry.name} in {it.entry.region}") == ["ʻŌhiʻa in Hawaiʻi"]
  })
}

test "an old usage with just ™ for its name or region doesn't stand for a blank one" {
  play(files: old_store, () => {
    admin = old_account("admin")
    lines: [(Str, Str)] = [("...", "USA"), ("™", "USA"), ("Teak", ""), ("Teak", "™")]
    expect finding(admin, lines) == offering([], unknown: [0, 1, 2, 3])
    expect admin.send(Server.dictionary.name_page("™")).usages.map(it => it.entry.name) == ["™"]
  })
}

test "an old usage with just ™ for its name or region gives an unknown name no false lead" {
  play(files: old_store, () => {
    readings = report(old_account("admin"), [("...", "USA"), ("Teak", "")]).readings
    expect readings.map(reading => reading.known_regions.join(", ")) == ["", "Viet Nam"]
    expect readings.all(reading => reading.evidence.is_empty())
  })
}
