# Notes

## Open questions about the spec
None.

## Rules that must always hold
Who may see and do what:
- A visitor sees only the sign-in form. Accounts are by an admin's invitation, so that a specialist can't make a second account to get around the rule on approval. Admins are trusted to give each person just one, themselves included.
- Everyone who is signed in can read the dictionary, enter usages and synonyms, check papers and save shipments.
- Only a wood specialist approves, returns, retires or reinstates a usage or a synonym, or adds, edits or removes a species' mark for extra checks.
- Only an admin invites people, gives roles, disables accounts or sees email addresses.
- Only the person who saved a shipment can see, change or delete it.

The dictionary:
- Every usage has a name, a region, at least one species and a source, and is in the name of whoever entered it.
- A usage is sent with exactly the species that its author typed or chose.
- A new or reworded usage has a letter or a digit in its name, and in its region.
- Nobody approves a usage that she entered herself, and so she can't reinstate it either, even if she retired it. A lone specialist's usages wait until there's a second specialist, and an admin isn't one.
- A specialist approves exactly the words that she was shown.
- Only its author can reword or withdraw a usage, and only until it's approved. After that it can be retired and reinstated, but never changed or removed.
- Reinstating never changes the words or the author of a usage or a synonym.
- Every retirement and reinstatement stays on record, in the name of the specialist who made it.

Synonyms:
- A synonym has an old species name, a different name that replaces it, and a source. It's reviewed by the same rules as a usage, so nobody approves or reinstates one that she entered.
- Every species name leads to exactly one accepted name, at the end of its chain of approved synonyms. So approval or reinstatement is refused if the old name already has an approved replacement, or if it would make a loop.
- Names that approved synonyms join are one species. It never matters to a result which of them a usage gives.
- A synonym that isn't approved changes no result.

Spellings of a species:
- A species name is a second spelling if it isn't known, but differs from a known one only by hyphens or a cross.
- No approval, reinstatement or mark makes a second spelling known, except by a synonym that joins it to the first.
- No usage brings in two spellings of a new name at once.

Names and regions:
- Two names, or two regions, are the same when they have the same letters and digits in the same order, apart from case and accents. Spaces, punctuation, apostrophes of any shape, ™ and ® never count. That goes wherever they're compared, and for usages that are already saved.
- Adding or removing spaces or punctuation, on a paper or in a usage, never changes a check's result.
- Names or regions with different letters or digits stay apart, in any script. But ɛ, ɔ, ŋ and the like are taken for e, o and n, since papers write them both ways. So "Ɔdum" is "Odum".
- Accents don't tell names apart, since papers often drop them. So two Vietnamese names that differ only in a tone mark are one name, which covers the species of both.
- A region doesn't include the places within it. A usage from "West Africa" says nothing about "Ghana". A name that's only approved elsewhere is unknown, and the app says where it's known.

A check:
- A name that has an approved usage in its stated region is recognized, and covers just the species of all such usages. That goes for a botanical name too, since old and disputed ones are used in trade.
- Otherwise a known species name is recognized in any region, or with none, and covers that species. "Khaya spp." or "Khaya sp." covers every species with a known name in that genus, and is unknown if there's none. A species name is known while it's in an approved usage or an approved synonym, or is marked.
- A species counts once, under its accepted name.
- A species is offered if, and only if, some name is recognized and the species fits every recognized name. So if no name is recognized, none is offered.
- Unknown names are always reported separately, and never rule a species out.
- A usage that's waiting, returned or retired neither narrows nor widens the result.
- Two names are said to clash if, and only if, both are recognized and they share no species.
- If each two names share a species but all of them share none, nothing is offered, and the app names a group that can't be the same wood. That group has no name to spare.
- An offered species is always shown with every mark on any of its names.
- So is a species that a paper names, by any of its names, whatever the usages say. Each mark is shown once, and the result is then never green, on screen, in print or in the list of shipments. A genus names no species.

Marks and shipments:
- A shipment is flagged whenever a species that it offers has a mark with a different concern from the one that's recorded for it.
- A name that isn't known is only marked once the specialist has confirmed that it's new.
- No mark is added, changed or removed without an entry in its history, in the name of the specialist who did it. No entry is ever changed or removed.

## Other rules that a user would notice
- Apostrophes include the ʻokina, the saltillo, and the ʾ, ʿ and ʹ of transliterations. ℠ is ignored as ™ is, and so are symbols such as & and +. One that's a form of letters counts as those, so "№ 1" is "No. 1".
- Accents include the optional vowel marks of Arabic and Hebrew. Cyrillic's й is a letter of its own.
- A usage keeps the words that it was entered with, and so do the list of trade names and their pages, even if a species' name has been replaced. Lists show the spelling of the oldest approved one, and sort by letters and digits alone.
- An old usage with just "™" for its name or region is kept, and can be decided on, but no paper matches it.
- A mark by itself, such as a Thai vowel sign, isn't enough for a name or a region. Nor is a numeral such as Ethiopic's ፩, which isn't a decimal digit, though it counts within a name.
- A search or a suggestion has to match every word that's typed, in any order. Spaces and punctuation separate the words, but initials with no spaces, such as "U.S.A.", are one word.
- In a usage's form, Enter adds just the species that was typed or pasted, and once only, whatever its case or spacing. A suggestion is only taken by a click, or after an arrow key has moved to it. A species that's still in the field is sent with the rest, at the first click.
- A species is a genus and an epithet, such as Khaya ivorensis, of up to 80 characters. A hybrid's × can be typed, and searched for, as x. "Khaya spp." and varieties are refused, since they would seem to clash with the species that they cover.
- A botanical name on a paper that matches several species covers them all. A cross doesn't count, so "Populus canadensis" matches the hybrid too, but "Populus x canadensis" matches only the hybrid. A genus by itself, such as "Khaya", is only a trade name.
- A result says which lines were read as botanical names, and that a genus covers only the species that the dictionary knows. A paper's name field suggests known species names beside trade names. A usage's suggests only trade names.
- Sending, rewording, approving or reinstating a usage or a synonym that has a second spelling is refused, and so is marking one. The refusal gives every known spelling. A synonym between a known spelling and a second one is allowed, either way round, and so is one between two spellings of a name that has no known spelling.
- Neither name in a synonym need be known. They're written as a usage's species are, and two that differ only by a hyphen or a cross are different names. A usage or a synonym whose approval is refused stays waiting, and one whose reinstatement is refused stays retired.
- Synonyms are in the same queue as usages, and the same list of their author's. Retiring one parts its names again.
- An offered species shows its old names, with the synonyms' sources, on screen and in print. A recorded result doesn't keep those.
- The list of species has one row for each, under its accepted name, and finds it by any of its names or concerns. Each name has its own page, with links to the species' other names, the synonyms that name it in any status, and the species' trade names.
- A mark and its history stay on the name that it was made on, and are changed on that name's page. Any name but a second spelling can be marked. Wherever a species' mark is shown, all of them are, each with the name that it's on.
- A check takes up to 12 names, and a usage up to 300 species. A line with no name is ignored, and a trade name with no region is unknown.
- A check's lines last through a reload, until its tab is closed or she signs out. Starting a check from a shipment asks before it replaces other names.
- A usage or a synonym that's half entered stays on the device, for that account alone and even after a sign-out, until it's sent, cancelled or discarded.
- Everyone can read a usage on its name's page, whatever its status. Only approved ones are listed in the dictionary, or suggested.
- Rewording a usage gives it today's date, puts it at the back of the queue, and drops the reason that it was returned for.
- Saving a mark on a name that isn't known saves nothing yet. The form says that it's new to the dictionary, lists every known species name that's one slip away, and keeps what was typed. Only "Mark it as a new species" confirms it, and changing the name takes that button away.
- A species can be marked before any usage names it. A check shows the marks of the species that it offers, and separately those of species that only some of its names cover, and those of species that a paper names and none covers.
- If a usage reads a marked species' name as other species, or as others too, a check says so beside each of its marks. A mark on a species that's named but isn't offered isn't recorded.
- One specialist alone may retire a usage, even her own, or remove a mark. Each needs a reason of up to 500 characters.
- One specialist alone may reinstate a usage or a synonym, with a reason of up to 500 characters, any number of times. It has to be retired at that moment, even if by a later retirement than her page showed. It skips the queue, and counts just as it did before. A refusal says why, and changes nothing.
- There's no list of what's retired. If a name has no approved usage left, only its author's own list links to its page, and anyone else has to type its address. The same goes for a synonym whose names are no longer known.
- A card shows who entered it and who first approved it, and then each retirement and reinstatement, oldest first, with who made it, when and why. A check's sources name only the first approval.
- A species' page has the history of its mark, newest first, for everyone who is signed in. Each adding, edit and removal is one entry, with who did it and when. An adding or an edit gives the concern and advice as saved, and a removal gives its reason and the concern that was removed. A change that's refused or changes nothing makes no entry.
- The history outlasts the mark, even for a species that no usage names, and goes on if the species is marked again. A removed mark never shows in a check or in the list of species.
- A mark that was saved before there were histories starts its own with one entry: the words, specialist and date that it had then.
- A saved shipment's names can't be edited, but a new check can start from them.
- A recorded result keeps the concern of each of an offered species' marks, with the name that it's on, and shows it on screen and in print. It's never rewritten. Recording today's result is refused if it has changed since she saw it, even in just a concern.
- A shipment is flagged as changed when its species, clashes or unknown names differ from the last recorded result, or when an offered species has another accepted name, has gained or lost a mark, or has another concern. A mark that's moved to another of its names is one lost and one gained. Gaining or losing an unmarked old name flags nothing. Concerns aren't ranked, so any change counts, and changing it back clears the flag. A mark on a species that isn't offered flags nothing.
- A result that was recorded before concerns were kept has none, and none is made up for it. While it's a shipment's latest, an offered species' mark that was last added or edited later than it flags the shipment, even if only the advice changed. Recording today's result clears that.
- Accounts have no quota. Anyone who is signed in can enter usages and synonyms until the server's memory is full, and thousands of large ones slow down browsing. An admin can disable her, but only she can withdraw them.
- If someone is demoted while a change of hers is under way, it may be refused, even if her new role allows it. Nothing is saved or retried, and she can try again.
