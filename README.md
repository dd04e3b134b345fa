# One Timber, Many Names

This web app is a forest auditors' dictionary of trade names. One trade name can cover several species, and its meaning varies by region. An auditor types the names and regions from a shipment's invoice, permit and label. The app shows which species fit them all, or which names can't describe the same wood.

- **Auditors** enter what they meet, each time with a source. A *usage* gives the species that a trade name covers in one region, and a *synonym* replaces one botanical name by another. They can save a check as a *shipment*, which can be printed, and is flagged if the dictionary later gives a different result.
- **Wood specialists** also approve, return, retire and reinstate usages and synonyms. Only those that are approved count. They *mark* the species that need extra checks, with a *concern* such as CITES-listed, and nobody reviews that.
- **Admins** invite people and give roles. They can demote or disable each other.

## A first check
You need Stet, and Node 22.15 or later. Start the server from this folder, where it saves in data/.

    ADMIN_EMAIL=admin@example.com ADMIN_PASSWORD=a-long-password stet run

1. When it prints `ready 8080`, open http://127.0.0.1:8080 and sign in with that address and password.
2. Nobody approves her own usage, so you need a second person. Under **People**, invite Sam at sam@example.com, with the role `specialist`. The mail with his link is printed in the terminal.
3. Under **My usages**, choose **Add a usage** for each row below. Press Enter after each species, and then choose **Send for review**.

   | Trade name | Region | Species it covers | Source |
   |-|-|-|-|
   | Mahogany | Ghana | Khaya anthotheca, Khaya ivorensis | Export list |
   | Mahogany | Peru | Swietenia macrophylla | Export list |
   | Acajou | Cameroon | Khaya grandifoliola, Khaya ivorensis | Mill register |

4. Open Sam's link, set a password, and choose **Sign in with it**. Sign in as sam@example.com.
5. Under **Review**, approve all three usages.
6. Under **Check**, type Mahogany and Ghana on the invoice's line, and Acajou and Cameroon on the permit's. The check offers Khaya ivorensis, the one species that both names cover:

   > 1 species fits both names

7. Change Ghana to Peru. The names now clash:

   > These papers can't describe the same wood
   >
   > “Mahogany” (invoice, Peru) and “Acajou” (permit, Cameroon) have no species in common.

A paper may also give a botanical name, such as "Khaya ivorensis" or "Khaya spp.", with no region. A name that the dictionary doesn't know is listed apart, and rules nothing out. NOTES.md has all the rules.

## What is proved
Stet's prover has shown these for every dictionary and every set of papers. A name is *recognized* if it isn't unknown, and a paper *names* a species if it gives one of its botanical names.

**A check**
- A name with an approved usage in its region covers just those usages' species. Any other covers just the known species that it matches, and is listed as unknown exactly when there are none. No approved usage, approved synonym or known name is missed.
- A species is offered exactly when some name is recognized and it fits every recognized name. It counts once, under its accepted name, whichever of its names a usage gives.
- Two names are said to clash exactly when both are recognized and they share no species. If names are recognized and nothing is offered, the check names such a pair, or else a group that shares no species and has no name to spare.
- Usages and synonyms that aren't approved never change the result.
- A check has the marks, as they were saved, of all the species that a paper covers or names, and of no others. So no usage can hide the marks of a species that a paper names. An offered species also comes with the synonym of each of its old names.
- A name is said to be read as a botanical one exactly when it's recognized without a usage. Sources are only cited, and other regions only pointed to, where it has an approved usage.
- Adding or removing characters that don't count leaves a name or a region the same.

**A shipment**
- Saving one keeps its names, reference and note, and records today's result with the concerns of its offered species. A later result is only recorded if it's the one that its owner saw and is still today's, and the earlier ones are kept.
- It's flagged exactly when today's result differs from the recorded one, or an offered species has gained a mark, lost one or has another concern. A result from before concerns were kept goes by the dates of the marks instead.
- Editing its reference or note changes nothing else, and it's only deleted as its owner saw it. Each change touches just one shipment, but that a new one never replaces another of hers is only tested.
- Its owner's list has all of her shipments and no others, and is told which of them name a marked species.
- It makes no difference to what anyone else's queries answer, down to a count, an order or a refusal. For the admins' list of people, that's only tested.

**Usages, synonyms and marks**
- No usage or synonym is sent or reworded if it breaks the rules on second spellings, which are below.
- Approving, returning, retiring or reinstating is accepted exactly when a specialist asks, the usage or synonym has the right status, and it has the very words that her page sent back. Unless she's retiring it, it must be someone else's. To be approved or reinstated, it must also keep the rules on second spellings, and a synonym must make no loop and no second replacement.
- A decision on one usage changes no other, and the same goes for synonyms. An approval, a retirement or a reinstatement is saved with its specialist and its time, and the last two with her reason. What's reinstated keeps its first approval, and its card is sent all of its reinstatements.
- If every species name led to exactly one accepted name, it still does afterwards.
- Adding, editing or removing a mark touches no other. Adding never replaces one, and a name that isn't known is only marked if the call confirms it as new. A mark is only removed as she saw it. A name's page is sent its whole history.

**Every change to what's saved,** even by code that's added later
- No account approves or reinstates what it entered. Only its author rewords or withdraws a usage or a synonym, and only until it's approved. Only a specialist decides on one, and that never changes its words or its author.
- Every retirement and reinstatement stays on record, in the name of whoever made it, and so does every change to a mark. No such record is changed, removed or made up.
- No usage is added or reworded with a blank name or region.
- A *second spelling* is an unknown species name that differs from a known one only by hyphens or a cross. It only becomes known by a synonym that joins the two. Two spellings of a new name only become known at once by a synonym between them.
- Only a specialist changes a mark, and only its owner changes a shipment.

The proofs cover what the server answers and saves, and say nothing of a call that panics or of how long one takes. They take Stet's word for its store and for who is calling, and Stet can refuse a call by itself, as when the disk is full. Apart from the last group, they cover only the calls that the server has today.

## What is only tested
- Nothing on the page is proved. Tests show that it sends what was typed, shows what it's sent, is never green when a marked species is offered or named, prints, and keeps typing through a reload. One of them follows the example above.
- Tests show which spellings are the same trade name, region or species, and which match a genus. Case, accents and punctuation are tried on all of Unicode.
- Tests cover browsing, searches, suggestions and the review queue. They also cover which sources, hints and people's names are shown, the order of a card or a history, and that each mark comes just once.
- Tests show that valid work is accepted and saved as it was typed, that people who act at once get what they would in some order, and that it all outlasts a crash. src/routes.tests sets drawn work by four people beside a plain model.
- Tests show that visitors are refused, that only an admin manages people or sees an email address, and that no mutation's reply gives away a shipment.
- Tests open six stores that earlier versions wrote.

Three things are checked as the server runs, and aren't proved. Only an admin sets someone else's name, the approved synonyms have no fork or loop whichever release saved them, and each request keeps to the sizes below.

## Limits
**Sizes**
- A check takes 12 names, and a usage takes 300 species. A trade name, a region or a species has up to 80 characters, and a source, a reason or a mark's advice has up to 500. A shipment's reference has up to 100, and its note 2,000.
- The largest dictionary that's tested has 5,000 approved usages, 1,000 waiting, a genus of 1,670 species and a chain of 500 synonyms. It has 1,000 shipments each for two people, and a history of 3,000 entries. A card is tried with 1,000 reinstatements.
- Browsing, suggestions and a check with a name that has no usage each read the whole dictionary. A card or a history is sent all at once.
- "My usages" has no pages, and is slow with thousands.
- Accounts have no quota, so anyone who is signed in can enter usages and synonyms until the server's memory is full, and thousands of large ones slow down browsing. An admin can disable her, but only she can withdraw them.

**Names**
- Spacing and accents can't tell two names apart. "Red wood" is "Redwood", and covers the species of both.
- A botanical name with its author, or with a slip, is unknown with no hint. So is one that's cut short, such as "K. ivorensis".
- A genus covers only the species that the dictionary knows, and offers them even beside an unknown one of that genus. If Khaya ivorensis is the only known Khaya, "Khaya spp." and "Khaya senegalensis" offer it.
- Any two Latin-looking words pass for a species.
- Two spellings of a species may both be known, from an earlier version or because their synonym was retired. Both can then be used, but they clash and don't share a mark until an approved synonym joins them.

**Reviewing**
- Sending a returned usage or synonym again drops the reason for its return.
- A reinstatement goes through over a newer retirement than the one that was read.
- There's no list of what's retired. If a name has no approved usage left, only its author's own list links to its page, and anyone else has to type its address, such as /names/Sapele. The same goes for a synonym whose names are no longer known.

**Checks, shipments and mail**
- Removing a check's line can show a false notice of lost text.
- Rewording only a mark's advice doesn't flag a shipment, though an upgrade that reads names differently can.
- A result from before concerns were kept can miss an edit that's made while the server's clock is set back.
- If the mail relay refuses an invitation, only the server's log says so.

## Working on it
The server is in src/, the page is in site/src/, and share/ has what both use. AGENTS.md says where to start. Two of the test scripts need Python 3.

    stet run --watch                 # serves each edit at http://127.0.0.1:8081
    stet prove --thorough            # proves the claims
    stet test --thorough --scripts   # runs the tests, and tries the built server
    stet accept                      # records the saved types, after they change

The page uses Stet's look, data table, combobox, dialog, menus, tabs, toasts, tooltips, avatar and icons. It leaves out relative_time, since a report has to show dates, and diff_view, since a result is a set of species and not a text. Histories and recorded results are plain lists, since they have no columns. The Venn diagram is drawn by hand, since there's no part for charts.

## Putting it online
Stet's pages are experimental. For a hosting service, run `stet release --verify --target x86_64-linux-gnu` and then `stet deploy docker`, which adds a Dockerfile and out/backup. `stet help deploy` lists the other kinds of host. Ship everything in out/, and give it these settings.
- HOST=0.0.0.0 serves other machines, and PORT is 8080 by default. HOSTS lists the names that people call it by, separated by commas, such as notes.example.com or a router's nas.lan or nas.fritz.box. The server refuses any other, apart from an address or a local name such as localhost.
- STET_BEHIND_PROXY=https says that a proxy in front of it handles TLS. With no proxy, as on a local network, set it to `none`. Passwords and cookies then travel unencrypted.
- DATA is the folder that it saves in, which has to be on a disk that lasts. After the first start, set DATA_THERE=1, so that it won't start empty if that disk is missing. Back it up with `out/backup --from FOLDER --to NEW_FOLDER`, and never with cp. Take a backup before you upgrade from a version that had no synonyms or no reinstating, since going back to one needs it.
- ADMIN_EMAIL and ADMIN_PASSWORD add an admin. Use an address that's yours, since its mail can reset the password. If no admin can sign in, a new address adds another.
- SMTP is the mail relay's HOST:PORT, and SMTP_LOGIN is user:password@HOST if it needs a login. MAIL_FROM is the sender's address, and SITE_URL is where a mail's links lead.
