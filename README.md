# One Timber, Many Names

A forest auditors' dictionary of trade names. Type the names and regions from an invoice, a permit and a label, and it shows which species fit them all, or which names can't describe the same wood.

- **Auditors** enter the usages and botanical synonyms that they meet, each with a source. They can save a check as a shipment and print it, and it's flagged if the dictionary later gives a different result, or an offered species' marks or concerns change. The limit is that rewording only a mark's advice flags nothing.
- **Wood specialists** also approve, return, retire and reinstate usages and synonyms, and mark species for extra checks. Nobody reviews a mark, so a name that's new to the dictionary is shown with any similar ones, and has to be confirmed. Nobody approves or reinstates what she entered. A card lists each retirement and reinstatement, with who made it, when and why. A name with no approved usage isn't listed, so its retired cards are reached by its address, such as /names/Sapele. A species' page has the history of its mark, with who added, edited or removed it, and why it was removed.
- **Admins** invite people and give roles. They can demote or disable each other.

Names and regions are compared by their letters and digits alone, without case or accents, so "U.S.A." is "USA" and "Viet Nam" is "Vietnam". The limit is that spacing can't tell two names apart: "Red wood" is "Redwood", and covers the species of both.

A paper may give a botanical name, such as "Khaya ivorensis" or "Khaya spp.", in any region or with none. It's read by its usages if it has an approved one in that region, and otherwise by the species that the dictionary knows. The limits are that a genus covers only those species, and that "K. ivorensis" and a name with its author, such as "Khaya ivorensis A.Chev.", stay unknown. Names that approved synonyms join are one species, which goes by the name at the end of their chain and has the marks of them all. A check shows the marks of any species that a paper names, and isn't green, even if a usage reads that name as other species.

A species name that isn't known, but differs from a known one only by hyphens or a cross, is a *second spelling*. It's refused, and the refusal gives the known one. It's only allowed in a synonym between the two, which is how a spelling is corrected. The limit is that two spellings that are both known can both be used, and are two species unless an approved synonym joins them. They may be from an earlier version, or their synonym may have been retired. Then they clash, and don't share a mark.

## Starting it
It needs Stet, and Node 22.15 or later. Two test scripts need Python 3.

    ADMIN_EMAIL=you@example.com ADMIN_PASSWORD=a-long-password stet run --watch

Sign in at http://127.0.0.1:8081, and invite a specialist under People. The mail with her link is printed in the terminal. The dictionary starts empty, so add a usage and have her approve it.

    stet prove --thorough            # proves the claims
    stet test --thorough --scripts   # runs the tests, and tries the built server
    stet accept                      # records the saved types, after they change

## What's proved
A check's *result* is its offered species, its unknown names and the names that clash. A name is *recognized* if it isn't unknown. A mark's *concern* is its kind, such as CITES-listed. A paper *names* a species if it gives any of its botanical names, and not just its genus.

A check, for any dictionary and any papers (src/matching.stet, src/checks.stet, src/named_marks.stet and src/same_results.stet):
- It takes account of the whole dictionary, and misses no approved usage, known species name or approved synonym.
- A name with an approved usage in its region covers just its usages' species. Any other name covers just the known species that it matches.
- Each species is counted once, under its accepted name. The result is the same whichever of its names a usage gives.
- A species is offered exactly when some name is recognized, and it fits every recognized name.
- The names that are listed as unknown are exactly those that have no approved usage in their region, and match no known species. A blank name is always unknown, and a blank region has no usages.
- Two names are said to clash exactly when both are recognized and they share no species.
- If names are recognized and nothing is offered, it names two that clash, or else a larger group that shares no species. The group has no name to spare: without any one of them, the rest share a species.
- Adding or removing unapproved usages or synonyms never changes the result.
- Every offered species comes with every mark on any of its names. A check has the marks of all the species that any paper covers or names, and no others. So no usage can hide the marks of a species that a paper names. Each mark has the name that it's on, and the concern and advice that were saved. That it comes just once is only tested.
- Every offered species comes with the approved synonym of each of its old names, source included, and with no other species'.
- A name is said to be read as a botanical one exactly when it's recognized without a usage. Telling a genus from a species is only tested.
- Sources are only cited for a name that has an approved usage in its region. Which sources those are is only tested.
- A name is only said to be known in regions where it has an approved usage. That none is left out is only tested.

A shipment (src/shipments.stet and src/privacy.stet):
- It's flagged, in the list and on its page, exactly when today's result differs from the recorded one, or an offered species' marks do. Its marks differ if any of its names has gained or lost one, or if one has another concern. So a new accepted name for an offered species flags it, but gaining or losing an unmarked old name doesn't.
- If its latest result was recorded before concerns were kept, there's no concern to compare. In place of that, it's flagged when one of an offered species' marks was last added or edited later than that result.
- What's recorded has every mark on any name of an offered species, with its concern, and no others.
- Saving it keeps its names, reference and note, records today's result, and is only refused if it has no names.
- Editing its reference or note changes nothing else in it.
- A new result is only recorded if it's the one that its owner saw, and is still today's. The earlier ones and the rest of the shipment are kept.
- Deleting it is accepted exactly when its owner asks, and its reference and note are those that she saw.
- Each of these changes touches just one shipment. That a new one never replaces another of hers is only tested.
- Its owner's list has all of her shipments, and no others, and is told exactly which of them name a marked species. Its page is sent its names, reference, note and results as they were saved.
- Adding, changing or deleting it makes no difference to what anyone else's queries answer, down to a count, an order or a refusal. Only one function can open it, and that opens it only for its owner.

A decision on a usage or a synonym (src/review.stet):
- Approving or returning is accepted exactly when a specialist asks, and it's someone else's, is waiting, and has the very words that her page sent back. To be approved, it must also be well spelled, as below. A synonym must also make no loop, and its old name must have no approved replacement. Retiring is accepted exactly when a specialist asks, and it's approved and has those words.
- Reinstating is accepted exactly when a specialist asks, and it's someone else's, is retired, has those words and is well spelled. A synonym must also make no loop, and its old name must have no approved replacement.
- A usage is well spelled if it has no second spelling, and no two spellings of a new name. A synonym is if it has no second spelling, or its other name is a known spelling of that one. Neither is sent or reworded unless it's well spelled (src/second_spellings.stet).
- An approval puts her name under those words, and a decision on one usage changes no other. The same goes for synonyms.
- A retirement or a reinstatement is saved with its specialist, its time and her reason. What's reinstated is approved again, with the same words, author and first approval.
- A card is sent all of its reinstatements and no others, each with the retirement that it undid (src/showing.stet). The rest of the card, including a retirement that still stands, is only tested. So is which cards a page gets.
- If every species name led to exactly one accepted name, it still does after a synonym is approved, retired or reinstated (src/lineage_spec.stet).

A mark (src/marks.stet and src/species.stet):
- Adding, editing or removing one touches no other. Adding never replaces one, and one is only removed if it reads as it did on the specialist's screen.
- A name that isn't known is only marked if the call confirms it as new. That the form asks first, and which similar names it lists, are only tested.
- Each of those is entered in the mark's history, with its specialist and its time. A removal also has her reason and the concern that she saw. An edit that changes nothing makes no entry.
- The page of a species' name is sent that name's whole history, and no more. An old name's history stays on its own page.

Every change to what's saved, even by code that's added later (src/state.stet). These are also checked as each change is made:
- No account approves or reinstates a usage or a synonym that it entered.
- Only its author rewords or withdraws a usage or a synonym, and only until it's approved. Only a specialist approves, returns, retires or reinstates one, and that never changes its words or its author.
- Every retirement and reinstatement stays on record, in the name of the specialist who made it. No such record is changed or removed, and none is added in any other way.
- No usage is added or reworded with a blank name or region.
- A second spelling only becomes known by a synonym that joins it to a known spelling. Two spellings of a new name only become known at once by a synonym between them.
- Only a specialist changes a mark, in her own name, and only its owner changes a shipment.
- A mark that stands is the newest entry in its history. When it's edited or removed, that entry is kept, and a removal adds one in the name of whoever made it. No entry is changed or removed, and none is added in any other way.

Any trade name or region (share/spelling.stet):
- Adding or removing characters that don't count leaves it the same name or region. That those include all spaces and punctuation is only tested.

### Where the proofs stop
- They cover what the server answers and saves, and nothing on the page, not even that it sends what was typed. They say nothing of a call that panics, or of how long one takes.
- They don't say which spellings are the same name or region, apart from the rule just above, or which match a species or its genus. That's only tested.
- Which species names count as spellings of one, and that a refusal gives the known spelling, are only tested. A check's proofs take each known name as it's written.
- They don't say that an edit to a mark, or to a shipment's reference or note, saves what was typed. That's only tested.
- Who did what is proved by account. The names that are shown for those people, and the order of a card's or a history's entries, are only tested.
- They take Stet's word for its store, and for who is calling. Stet can refuse a call by itself, as when the disk is full or the caller has just been demoted.
- Those about decisions, marks and shipments cover the calls that the server has today. A new way to approve or to record would need its own claims, and a new query needs a case in src/privacy.stet. That the admins' list of people tells nothing about shipments is only tested.
- A flag is only proved to mean a change in the dictionary if the recorded result was worked out by today's rules. An upgrade that reads names differently can flag a shipment too.
- A result that was recorded without concerns is flagged by the server's clock. So it can miss an edit that's made while the clock is set back.

## What's only checked at run time
- Only an admin can set someone else's name.
- The approved synonyms have no fork or loop, whichever mutation or release saved them. That's checked at each approval or reinstatement, when a new release starts, and whenever they're read.
- A synonym has a source and two different names. Its type says so.
- A usage has a source and 1 to 300 species, and each name, remark and check keeps to its length. A retirement, a reinstatement and a mark's removal each have a reason. Their types say so, and a request that doesn't fit is refused.

## What's only tested
- Which characters count, and which of those are letters or digits, and so that different names stay apart. That's tried on the spaces, punctuation, letters and numerals of all of Unicode, and on a list of apostrophes.
- That case and accents are ignored, which is tried on all of Unicode's case pairs and combining accents.
- How a species is written, in a usage or a synonym, and how long it may be. What browsing, searches and suggestions find, including the other names, marks and synonyms in the list of species and on a name's page.
- That an earlier version's data opens, and follows today's rules, with no concern made up for an old result. The six src/old_*store folders have samples.
- That a valid usage, synonym, rewording or withdrawal is accepted and saved as it was typed, that a valid mark, edit, removal or recording is accepted, that people who act at once get what they would in some order, and that it all outlasts a crash. src/routes.tests sets drawn work by four people beside a plain model.
- The review queue, and the counts and similar names beside a result.
- That visitors are refused and can't join, and that only an admin manages people.
- That no reply gives away an email address, and no mutation's reply gives away a shipment's contents.
- Everything on the page. That includes showing the marks, old names, histories, reinstatements, recorded concerns and flags that it's sent, never being green when a marked species is offered or named, sending just the species that were typed or chosen, showing a specialist all the words that it sends back, the table and the diagram beside a result, printing, and keeping what's typed through a reload.

The largest dictionary that's tested has 5,000 approved usages and 1,000 waiting, with 1,000 shipments each for two people, a genus of 1,670 species, a chain of 500 synonyms and a history of 3,000 entries. A usage and a synonym are each tried with 1,000 reinstatements. A species' page gets its whole history at once, and so does a card. Browsing, suggestions and the hints for an unknown name read all of it each time, and so do a request with a name that has no usage and the warning for a new name's mark. Every check reads all the approved synonyms.

## Reading the code
NOTES.md has the rules in a user's words. Start with src/usage.stet and src/matching.stet, with src/botany.stet and src/lineage.stet for botanical names and synonyms. Then read src/state.stet for what's saved and src/access.stet for who may do what. The screens are in site/src/, and share/ has what both sides use. src/second_spellings.stet refuses second spellings, and src/named_marks.stet finds the marked species that a paper names.

The page uses Stet's look, data table, combobox, dialog, menus, tabs, toasts, tooltips, avatar and icons. It leaves out relative_time, since a report has to show dates, and diff_view, since a result is a set of species and not a text. A mark's history and a card's are plain lists, as the recorded results are, since they're read in one order and have no columns. The Venn diagram is drawn by hand, as there's no part for charts.

## Putting it online
Stet's pages are experimental, and `stet doc KNOWN.pages` lists their known bugs.

For a hosting service, run `stet release --verify --target x86_64-linux-gnu` and then `stet deploy docker`, which adds a Dockerfile and out/backup. Ship everything in out/, and give it these settings. `stet doc DEPLOY BACKUPS` has the rest.
- HOST=0.0.0.0 serves other machines, and PORT is 8080 by default. HOSTS lists the names that people call it by, separated by commas, such as notes.example.com or a router's nas.lan or nas.fritz.box. The server refuses any other, apart from an address or a local name such as localhost.
- STET_BEHIND_PROXY=https says that a proxy in front of it handles TLS. With no proxy, as on a local network, set it to `none`. Passwords and cookies then travel unencrypted.
- DATA is the folder that it saves in, which has to be on a disk that lasts. After the first start, set DATA_THERE=1, so that it won't start empty if that disk is missing. Back it up with `out/backup --from FOLDER --to NEW_FOLDER`, and never with cp. Take a backup before you upgrade from a version that had no synonyms or no reinstating, since going back to one needs it.
- ADMIN_EMAIL and ADMIN_PASSWORD add an admin. Use an address that's yours, since its mail can reset the password. If no admin can sign in, a new address adds another.
- SMTP is the mail relay's HOST:PORT, and SMTP_LOGIN is user:password@HOST if it needs a login. MAIL_FROM is the sender's address, and SITE_URL is where a mail's links lead.
