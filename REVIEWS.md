# Reviews

## 2027-01-08, at 2246ce2
Two bugs, both in the form for a usage. Each was seen in Chromium against the built server, and again in a scene. None was found in what the server answers or saves.

### Bugs
**1. A species that's typed in full is replaced by a different one.**
- Input: Pino (Mexico) is approved, for Pinus pseudostrobus. Ann adds White pine (Canada). Under "Species it covers" she types `Pinus strobus` and presses Enter, as the form tells her to. She touches no arrow key, and clicks no suggestion. Then she sends it.
- Right answer: the usage covers Pinus strobus, which is the valid species that she typed. README.md says that a usage is saved as it was typed. Once it's approved, White pine (Canada) and Pino (Mexico) clash.
- What it did: it saved Pinus pseudostrobus. The form shows that name, but gives no warning. The specialist gets no spelling warning either, since that species is known. Once it was approved, those two papers gave "1 species fits both names".
- Likewise, pasting `Eucalyptus grandis` and pressing Enter saved Eucalyptus urograndis, when only that one was known. And with both pines known, entering `Pinus strobus` twice put both in the list.

**2. A complete form is refused if its last species wasn't followed by Enter.** This one is minor, since nothing is lost.
- Input: at /usages/new, fill in the name, the region and the source. Type `Abies alba` as the species, wait a few seconds, and click "Send for review".
- Right answer: it's sent. The form takes the species on that click, and has long since loaded.
- What it did: it sent nothing, and said "This form hasn't finished loading. Please try again." That happened on every try. A second click sends it.

### For the owner to decide
README.md or NOTES.md names each of these gaps. Each was tried, and could hurt a user.
- **Should a cross or a hyphen make another species?** Poplar (France) was approved for Populus × canadensis, which is marked, and Pioppo (Italy) for Populus canadensis. They're said to clash, and Pioppo alone is offered with no mark. Pinus pseudo-strobus and Pinus pseudostrobus clash too. NOTES.md calls these different names, but it also says that punctuation in a usage never changes a result. Today someone has to notice, and enter a synonym.
- **Should a reinstatement be refused if there's a newer retirement than the one that she read?** Sam opened "Reinstate…" on a usage that he'd retired by mistake. Tia then reinstated it, and retired it with "Source is forged". His dialog stayed as it was, and his "Wrong card" made the usage count again.
- **Should a name with its author get a hint?** Dalbergia nigra is marked CITES-listed. With Sapele (Ghana) on one paper and "Dalbergia nigra (Vell.) Benth." on another, Sapele's species is offered. The second name is listed as unknown, so neither the clash nor the mark is shown.
- **Should a genus offer a species that another paper contradicts?** If Khaya ivorensis is the only known Khaya, "Khaya spp." and "Khaya senegalensis" offer Khaya ivorensis. The second name is listed as unknown.
- **Should a check link to a name's retired usages?** After the only usage of Iroko is retired, a check calls it unknown and offers just "Add a usage". So someone is led to type it all again, which reinstating was meant to spare her.
- **Should new advice flag a shipment?** Changing a mark's advice from "Permit" to "Now Appendix I: seize it" flagged nothing, since its concern was still CITES-listed.

The owner has already answered the questions on an admin's second account, one specialist acting alone, and quotas, so those weren't tried again.

### What else was tried
- **Names:** 33 pairs of spellings in nine scripts, names with / % & # \ or a dot in their page's address, and pasted lists of species.
- **Callers:** a visitor, a disabled specialist, another person's shipment, approving one's own usage, inviting an address that's taken, and two admins who demote each other at once.
- **Repeats and races:** a retirement sent twice, 400 retirements and reinstatements from eight threads, and a reinstated synonym that would close a loop of three.
- **Failures:** killing the server, including under an open check, a slow network, and a session that ends before someone else signs in. With its journal cut short, the server refuses to start and says why.
- **Sizes:** out-of-range pages of each list, and a printed shipment with 12 names. With a genus of 1,700 species, 500 marks and a queue of 60 usages of 300 species, each screen that was timed drew in under two seconds.

## 2027-01-08, a second review, at b737149
This one looked where the first didn't, in Chromium and by calls to the built server. It found one minor bug, and no wrong result or lost data. No code has changed since the first review, so its two bugs and six questions are still open.

### Bug
**Removing a line from a check can raise a false warning of lost text.** It's minor, since the lines and the result are right.
- Input: on the Check screen, click the first name field, type `Sapele`, press Tab, and type `Ghana`. Fill the second line in the same way, with `Mahogany` and `Peru`. Then click the first line's ×.
- Right answer: the line goes, with no warning. She removed it herself, and nothing was waiting to be saved.
- What it did: the line went, and a notice said "This page has changed, and your text may not have been saved. You had typed: “Ghana”". There was no notice if she had clicked into the region field, or if she removed the line straight after typing it.

### For the owner to decide
NOTES.md names each of these rules. Each was tried, and could hurt a user.
- **Should a check show the mark of a species that a paper names outright, even when a usage reads that name otherwise?** Dalbergia nigra is marked CITES-listed, and a paper with "Dalbergia nigra" (Brazil) showed that. Then a usage of that name in Brazil was approved, for Dalbergia spruceana. The same paper now gets a green "1 species fits this name", with no word of the mark. The review queue didn't mention the mark either.
- **Should marking a species that the dictionary doesn't know bring a warning?** Sam marked "Khaya ivoriensis", a slip for Khaya ivorensis. It was saved as a new species, and Mahogany (Ghana) stayed green with no extra checks. A usage or a synonym with that slip gets "check the spelling" and a second reader, but a mark gets neither.
- **Should the reason for a return outlast sending the usage again?** Sam returned Ann's usage with "Source is forged", while she had its form open. The form didn't tell her, and she sent it again unchanged. Tia's queue showed no sign of the return, and she approved it. So nobody ever read his reason, and it's no longer on the card.

### What else was tried
- **Lost replies:** to a new shipment, a new usage and a retirement, followed by a second click, a reload, another shipment or someone else's reinstatement. Nothing was saved twice.
- **Changes under an open dialog:** a mark that's edited, removed or added again, a usage that someone else decides on, and going back before confirming a deletion.
- **Typing:** three half-entered usages at once, two tabs, "Continue here", a slow network or none, Japanese input, 300 and 301 pasted species, and a reason of 500 characters with line breaks. Enter in a check's region field keeps "Niger" when Nigeria is known.
- **Names:** about 3,300 letters, marks and digits, to see which count as the same, each also in its decomposed forms.
- **Accounts and mail:** inviting someone again, disabling her before she accepts, and old links and sessions after a new password. Also a relay that's down across a restart, or that refuses or stalls on one address among good ones. If the relay refuses an invitation, only the server's log says so.
- **Saved data:** the built server opened all five old stores. A second server on the same folder refuses to start. Backups weren't tried.
- **Sizes and print:** a list of 1,000 shipments that each offer a genus of about 1,670 species drew in 2 seconds. "My usages" has no pages, so it took 2 seconds with 1,000 usages, and 7 to 9 with 5,000. A PDF of 12 names, printed from dark mode, had every column.
