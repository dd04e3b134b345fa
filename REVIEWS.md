# Reviews

## 2027-01-08, at 2246ce2
Two bugs, both in the form for a usage. Each was seen in Chromium against the built server, and again in a scene. None was found in what the server answers or saves.

### Bugs
**1. A species that's typed in full is replaced by a different one.**
- Input: Pino (Mexico) is approved, for Pinus pseudostrobus. Ann adds White pine (Canada). Under "Species it covers" she types `Pinus strobus` and presses Enter, as the form tells her to. She touches no arrow key, and clicks no suggestion. Then she sends it.
- Right answer: the usage covers Pinus strobus, which is the valid species that she typed. README.md says that a usage is saved as it was typed. Once it's approved, White pine (Canada) and Pino (Mexico) clash.
- What it did: it saved Pinus pseudostrobus. The form shows that name, but gives no warning. The specialist gets no spelling warning either, since that species is known. Once it was approved, those two papers gave "1 species fits both names".
- Likewise, pasting `Eucalyptus grandis` and pressing Enter saved Eucalyptus urograndis, when only that one was known. And with both pines known, entering `Pinus strobus` twice put both in the list.

**2. A complete form is refused if its last species wasn't followed by Enter.** This one is minor, since nothing is lost.
- Input: at /usages/new, fill in the name, the region and the source. Type `Abies alba` as the species, wait a few seconds, and click "Send for review".
- Right answer: it's sent. The form takes the species on that click, and has long since loaded.
- What it did: it sent nothing, and said "This form hasn't finished loading. Please try again." That happened on every try. A second click sends it.

### For the owner to decide
README.md or NOTES.md names each of these gaps. Each was tried, and could hurt a user.
- **Should a cross or a hyphen make another species?** Poplar (France) was approved for Populus × canadensis, which is marked, and Pioppo (Italy) for Populus canadensis. They're said to clash, and Pioppo alone is offered with no mark. Pinus pseudo-strobus and Pinus pseudostrobus clash too. NOTES.md calls these different names, but it also says that punctuation in a usage never changes a result. Today someone has to notice, and enter a synonym.
- **Should a reinstatement be refused if there's a newer retirement than the one that she read?** Sam opened "Reinstate…" on a usage that he'd retired by mistake. Tia then reinstated it, and retired it with "Source is forged". His dialog stayed as it was, and his "Wrong card" made the usage count again.
- **Should a name with its author get a hint?** Dalbergia nigra is marked CITES-listed. With Sapele (Ghana) on one paper and "Dalbergia nigra (Vell.) Benth." on another, Sapele's species is offered. The second name is listed as unknown, so neither the clash nor the mark is shown.
- **Should a genus offer a species that another paper contradicts?** If Khaya ivorensis is the only known Khaya, "Khaya spp." and "Khaya senegalensis" offer Khaya ivorensis. The second name is listed as unknown.
- **Should a check link to a name's retired usages?** After the only usage of Iroko is retired, a check calls it unknown and offers just "Add a usage". So someone is led to type it all again, which reinstating was meant to spare her.
- **Should new advice flag a shipment?** Changing a mark's advice from "Permit" to "Now Appendix I: seize it" flagged nothing, since its concern was still CITES-listed.

The owner has already answered the questions on an admin's second account, one specialist acting alone, and quotas, so those weren't tried again.

### What else was tried
- **Names:** 33 pairs of spellings in nine scripts, names with / % & # \ or a dot in their page's address, and pasted lists of species.
- **Callers:** a visitor, a disabled specialist, another person's shipment, approving one's own usage, inviting an address that's taken, and two admins who demote each other at once.
- **Repeats and races:** a retirement sent twice, 400 retirements and reinstatements from eight threads, and a reinstated synonym that would close a loop of three.
- **Failures:** killing the server, including under an open check, a slow network, and a session that ends before someone else signs in. With its journal cut short, the server refuses to start and says why.
- **Sizes:** out-of-range pages of each list, and a printed shipment with 12 names. With a genus of 1,700 species, 500 marks and a queue of 60 usages of 300 species, each screen that was timed drew in under two seconds.
