// README.md's first check, step by step. If this has to change, so does that.
import test_tabs { css, open_tab }
import server/scenarios { checkpoint }
import ./helpers/accounts { mailed_code, sign_in_by_form }
import ./helpers/screens { offered, type_line, verdict }
import ./main { play }

const rows: [(Str, Str, Str, Str)] = [
  ("Mahogany", "Ghana", "Khaya anthotheca, Khaya ivorensis", "Export list"),
  ("Mahogany", "Peru", "Swietenia macrophylla", "Export list"),
  ("Acajou", "Cameroon", "Khaya grandifoliola, Khaya ivorensis", "Mill register"),
]

test "a newcomer gets from an empty dictionary to a species that fits, and then to a clash"
    with scenarios, test_tabs {
  play(() => {
    (tab, since) = (open_tab("/"), checkpoint())
    sign_in_by_form(tab, "admin", "a-password")
    tab.click("People")
    tab.type("Their name", "Sam")
    tab.type("Their email", "sam@example.com")
    tab.type("Their role", "specialist")
    tab.click("Invite")

    tab.click("My usages")
    for (name, region, covered, source) in rows {
      tab.click("Add a usage")
      tab.type("Trade name", name)
      tab.type("Region", region)
      for species in covered.split_text(", ") {
        tab.type("Species it covers", species)
        tab.press("enter")
      }

      tab.type("Source", source)
      tab.click("Send for review")
    }

    tab.visit("/reset#{mailed_code("sam", since)}")
    tab.type("Password", "another-password")
    tab.click("Set password")
    tab.click("Sign in with it")
    sign_in_by_form(tab, "sam", "another-password")
    tab.click(css("nav a[href='/review']"))
    for (name, region, _, _) in rows { tab.click("Approve {name} in {region}") }

    tab.click("Check")
    type_line(tab, 1, "Mahogany", "Ghana")
    type_line(tab, 2, "Acajou", "Cameroon")
    expect verdict(tab) == "1 species fits both names" and offered(tab) == ["Khaya ivorensis"]

    tab.type("Region 1", "Peru")
    expect verdict(tab) == "These papers can't describe the same wood"
    expect tab.texts(css(".clashes li"))
      == ["“Mahogany” (invoice, Peru) and “Acajou” (permit, Cameroon) have no species in common."]
  })
}
