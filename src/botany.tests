// A paper's botanical names are read without a usage.
import calls { Seen }
import test_tabs { css, role }
import server/scenarios
import ./helpers/accounts { old_account }
import ./helpers/old_stores { old_permit_store }
import ./helpers/requests { finding, offering, proposal, report, seen_newest, two_clash }
import ./helpers/samples { anthotheca, ask_for_permit, ivorensis, senegalensis, tabebuia }
import ./helpers/screens { is_flagged, offered, type_line, verdict }
import ./helpers/teams { approve_apart, permit_team }
import ./main { play }
import ./marks
import ./review
import ./suggestions
import ./usages

with scenarios

test "a known species name is read in any region or with none, but not if it's cut or added to" {
  play(() => {
    ann = permit_team().ann
    expect finding(ann, [("Sapele", "Ghana"), (ivorensis, "Ghana")]) == two_clash
    expect finding(ann, [("Mahogany", "Ghana"), ("KHAYA-IVORENSIS", "")]) == offering([ivorensis])
    for name in ["Khaya ivorensis A.Chev.", "K. ivorensis", "ivorensis", "..."] {
      expect finding(ann, [("Mahogany", "Ghana"), (name, "")])
        == offering([anthotheca, ivorensis], unknown: [1])
    }
  })
}

test "a genus with spp. or sp. covers its known species" {
  play(() => {
    ann = permit_team().ann
    expect finding(ann, [("Khaya spp.", "Ghana")])
      == offering([anthotheca, ivorensis, senegalensis])
    expect finding(ann, [("khaya sp", "Peru"), ("Mahogany", "Ghana")])
      == offering([anthotheca, ivorensis])
    expect finding(ann, [("Khaya spp.", "Ghana"), ("Sapele", "Ghana")]) == two_clash
    expect finding(ann, [("Khaya", "Ghana"), ("Dalbergia spp.", "Ghana"), ("Khay spp.", "Ghana")])
      == offering([], unknown: [0, 1, 2])
    expect ann.send(Server.usages.add(proposal("Acajou", "Ghana", "Khaya spp."))) fails e
      and e.kind is :invalid
  })
}

test "a mark makes a species known while it stands, and a waiting usage doesn't" {
  play(() => {
    (people, nigra) = (permit_team(), "Dalbergia nigra")
    lines: [(Str, Str)] = [(each(nigra, "Dalbergia spp."), "Brazil")]
    people.enter("Rosewood", "Brazil", nigra)
    expect finding(people.ann, lines) == offering([], unknown: [0])
    people.sam.send(Server.marks.add(nigra, ask_for_permit, is_confirmed: true))
    checked = report(people.ann, lines)
    expect checked.finding == offering([nigra])
    expect checked.marks.map(mark => mark.caution) == [ask_for_permit]
    people.sam.send(Server.marks.remove(nigra, Seen.of(ask_for_permit), "Entered by mistake"))
    expect finding(people.ann, lines) == offering([], unknown: [0])
  })
}

test "a botanical name is read by its approved usages, in just their region" {
  play(() => {
    people = permit_team()
    people.enter(ivorensis, "Ghana", "{anthotheca}, {senegalensis}")
    expect finding(people.ann, [(ivorensis, "Ghana")]) == offering([ivorensis])
    people.sam.send(Server.review.approve(seen_newest(people.ann)))
    expect finding(people.ann, [(ivorensis, "Ghana")]) == offering([anthotheca, senegalensis])
    expect finding(people.ann, [(ivorensis, "Mali")]) == offering([ivorensis])
    expect finding(people.ann, [(ivorensis, "Ghana"), (ivorensis, "Mali")]) == two_clash
  })
}

test "a hybrid's cross may be typed as x, and a name that matches several species covers them all" {
  play(() => {
    (people, hybrid) = (permit_team(), "Quercus × castaneifolia")
    oaks: [Str] = ["Quercus castanei-folia", "Quercus castaneifolia", hybrid]
    approve_apart(people, "Oak", "Iran", oaks)
    expect finding(people.ann, [("quercus X castaneifolia", "")]) == offering([hybrid])
    for name in oaks + ["Quercus spp."] {
      expect finding(people.ann, [(name, "")]) == offering(oaks)
    }
  })
}

test "a result says which lines were read as botanical names, and what a genus leaves out"
    with test_tabs {
  play(() => {
    people = permit_team()
    people.enter(ivorensis, "Ghana", anthotheca)
    tab = people.ann.open_tab("/")
    type_line(tab, 1, "Mahogany", "Ghana")
    expect tab.count(css(".botanical")) == 0
    type_line(tab, 2, "khaya ivorensis", "Ghana")
    type_line(tab, 3, "Khaya spp.", "")
    tab.set_printing(each(false, true))
    expect verdict(tab) == "1 species fits all 3 names" and offered(tab) == [ivorensis]
    expect tab.texts(css(".botanical :is(h3, p)")) == [
      "“khaya ivorensis” (permit, Ghana)",
      "It covers Khaya ivorensis.",
      "1 usage is waiting for review, and isn't counted.",
      "“Khaya spp.” (label, no region)",
      "A genus covers only the species that the dictionary knows, and it knows 3 of this one.",
    ]
    expect tab.texts(css(".evidence h3")) == ["“Mahogany” (invoice, Ghana)"]
  })
}

test "a paper's name field suggests known species beside trade names, once each" with test_tabs {
  play(() => {
    people = permit_team()
    people.approve("KHAYA IVORENSIS", "Ghana", ivorensis)
    people.enter("Acajou", "Togo", "Khaya grandifoliola")
    expect people.ann.send(Server.suggestions.paper_names("ta"))
      == ["Tahuarí", tabebuia, "Entandrophragma cylindricum"]
    expect people.ann.send(Server.suggestions.paper_names("khaya"))
      == ["KHAYA IVORENSIS", anthotheca, senegalensis]

    tab = people.ann.open_tab("/")
    tab.type("Name 1", "kh sene")
    tab.click(role(:option, senegalensis))
    expect offered(tab) == [senegalensis]
  })
}

test "the upgrade flags just the shipment whose permit is now read, and keeps its recorded result"
    with test_tabs {
  play(files: old_permit_store, () => {
    tab = old_account("ann").open_tab("/")
    expect not is_flagged(tab, "BR-1") and not is_flagged(tab, "PE-1") and is_flagged(tab, "GH-1")
    expect verdict(tab) == "These papers can't describe the same wood"
    expect tab.texts(css(".records p"))
      == ["Entandrophragma cylindricum", "Unknown: “Khaya ivorensis” (permit, Ghana)"]
  })
}
