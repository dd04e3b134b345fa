import test_tabs { css, role }
import server/scenarios
import ./helpers/samples { ask_for_permit }
import ./helpers/screens { offered, type_line }
import ./helpers/teams { approve_apart, rename, team }
import ./main { play }
import ./marks

with scenarios

test "only approved spellings are suggested, once each, with those that begin alike first" {
  play(() => {
    people = team()
    people.enter("Cedro", "Malawi", "Cedrela odorata")
    ann = people.ann
    expect ann.send(Server.suggestions.names("c")) == ["Caïlcédrat", "Acajou"]
    expect ann.send(Server.suggestions.names("MAH")) == ["Mahogany"]
    expect ann.send(Server.suggestions.regions("mal")) == ["Mali"]
    expect ann.send(Server.suggestions.species("kh ensis"))
      == ["Khaya ivorensis", "Khaya senegalensis"]
  })
}

test "a suggestion that's picked is checked" with test_tabs {
  play(() => {
    tab = team().ann.open_tab("/")
    tab.type("Name 1", "mah")
    tab.click(role(:option, "Mahogany"))
    tab.type("Region 1", "pe")
    tab.click(role(:option, "Peru"))
    expect offered(tab) == ["Swietenia macrophylla"]
  })
}

test "an unknown name comes with leads, and a link to add its usage" with test_tabs {
  play(() => {
    people = team()
    people.enter("Dubini", "Ghana", "Khaya ivorensis")
    people.enter("Dubini", "Togo", "Khaya ivorensis")
    tab = people.ann.open_tab("/")
    type_line(tab, 1, "Mahogony", "Ghana")
    type_line(tab, 2, "Mahogany", "Brazil")
    type_line(tab, 3, "Dubini", "Ghana")
    expect tab.texts(css(".unknown li p")) == [
      "The dictionary has a similar name: Mahogany.",
      "It's only known in Ghana and Peru.",
      "1 usage is waiting for review, and isn't counted.",
    ]

    tab.click("Add a usage of Mahogany")
    expect tab.value("Trade name") == "Mahogany" and tab.value("Region") == "Brazil"
    tab.click("Check")
    expect tab.value("Name 3") == "Dubini"
  })
}

test "species that differ only by a hyphen or a cross are each suggested" {
  play(() => {
    people = team()
    oaks: [Str] = ["Quercus castanei-folia", "Quercus castaneifolia", "Quercus × castaneifolia"]
    approve_apart(people, "Oak", "Iran", oaks)
    expect people.ann.send(Server.suggestions.species("castanei"))
      == ["Quercus castanei-folia", "Quercus castaneifolia", "Quercus × castaneifolia"]
  })
}

test "a new name for a mark comes with every known name that's one slip away" {
  play(() => {
    people = team()
    near = "abcdefghi".chars.list().map(letter => "Shorea {letter}urea")
    people.approve("Meranti", "Sabah", (near[..7] + ["Shorea lurida"]).join(","))
    _ = rename(people, near[7], "Shorea laevis")
    people.sam.send(Server.marks.add(near[8], ask_for_permit, is_confirmed: true))
    people.enter("Seraya", "Sabah", "Shorea purea")
    expect people.sam.send(Server.marks.add("shorea LUREA", ask_for_permit)) fails e
      and e.message.ends_with("which has a similar name: {near.join(" or ")}.")
  })
}
