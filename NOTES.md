# Notes

## Rules that must always hold
Who may see and do what:
- A visitor sees only the sign-in form. Accounts are by an admin's invitation, so that a specialist can't make a second account to get around the rule on approval. Admins are trusted to give each person just one, themselves included.
- Everyone who is signed in can read the dictionary, enter usages and synonyms, check papers and save shipments.
- Only a wood specialist approves, returns, retires or reinstates a usage or a synonym, or adds, edits or removes a species' mark for extra checks.
- Only an admin invites people, gives roles, disables accounts or sees email addresses.
- Only the person who saved a shipment can see, change or delete it.

Usages and synonyms:
- A usage has a name, a region, a source and at least one species, which are exactly those that its author typed or chose. A new or reworded one has a letter or a digit in its name, and in its region.
- A synonym has an old species name, a different name that replaces it, and a source.
- Each is in the name of whoever entered it. Only she can reword or withdraw it, and only until it's approved. After that it can be retired and reinstated, but its words and its author never change, and it's never removed.
- Nobody approves or reinstates what she entered, even if she retired it. A lone specialist's work waits until there's a second specialist, and an admin isn't one.
- A specialist approves exactly the words that she was shown.
- Every retirement and reinstatement stays on record, in the name of the specialist who made it.
- One that's waiting, returned or retired changes no result.

Species and their names:
- A species name is known while it's in an approved usage or an approved synonym, or is marked.
- Every species name leads to exactly one accepted name, at the end of its chain of approved synonyms. So approval or reinstatement is refused if the old name already has an approved replacement, or if it would make a loop.
- Names that approved synonyms join are one species, which counts once, under its accepted name. It never matters to a result which of them a usage gives.
- A second spelling is a name that isn't known, but differs from a known one only by hyphens or a cross. Nothing that has one is sent, reworded, approved, reinstated or marked, and the refusal gives every known spelling. The exception is a synonym between it and a known spelling, either way round.
- Two spellings of a new name only become known at once by a synonym between them, and never by a usage.

Trade names and regions:
- Two names, or two regions, are the same exactly when they have the same letters and digits in the same order, in any script, apart from case and accents. That goes wherever they're compared. So spaces, punctuation, apostrophes of any shape, ™ and ®, on a paper or in a usage, never change a result.
- The letters ɛ, ɔ, ŋ and the like are taken for e, o and n, since papers write them both ways. So "Ɔdum" is "Odum".
- A region doesn't include the places within it. A usage from "West Africa" says nothing about "Ghana". A name that's only approved elsewhere is unknown, and the app says where it's known.

A check:
- A name that has an approved usage in its stated region is recognized, and covers just the species of all such usages. That goes for a botanical name too, since old and disputed ones are used in trade.
- Otherwise a known species name is recognized in any region, or with none, and covers that species. "Khaya spp." or "Khaya sp." covers every species with a known name in that genus, and is unknown if there's none.
- A species is offered if, and only if, some name is recognized and the species fits every recognized name.
- Unknown names are always reported separately, and never rule a species out.
- Two names are said to clash if, and only if, both are recognized and they share no species.
- If each two names share a species but all of them share none, nothing is offered, and the app names a group that can't be the same wood. That group has no name to spare.
- A species that's offered, or that a paper names by any of its names, is shown with every mark on any of its names, whatever the usages say. Each mark is shown once, and the result is then never green, on screen, in print or in the list of shipments. A genus names no species.

Marks and shipments:
- A name that isn't known is only marked once the specialist has confirmed that it's new.
- No mark is added, changed or removed without an entry in its history, in the name of the specialist who did it. No entry is ever changed or removed.
- A shipment is flagged whenever a species that it offers has a mark with a different concern from the one that's recorded for it.

## Other rules that a user would notice
Names and searches:
- Apostrophes include the ʻokina, the saltillo, and the ʾ, ʿ and ʹ of transliterations. ℠ is ignored as ™ is, and so are symbols such as & and +. One that's a form of letters counts as those, so "№ 1" is "No. 1".
- Accents include the optional vowel marks of Arabic and Hebrew, and Vietnamese tone marks. Cyrillic's й is a letter of its own.
- A Thai vowel sign or the like isn't enough by itself for a name or a region. Nor is a numeral such as Ethiopic's ፩, which isn't a decimal digit, though it counts within a name. An old usage with just "™" for either can be decided on, but no paper matches it.
- A search or a suggestion has to match every word that's typed, in any order. Spaces and punctuation separate the words, but initials with no spaces, such as "U.S.A.", are one word.
- Only approved usages are listed or suggested. Lists show the spelling of the oldest, and sort by letters and digits alone. A usage, the list of trade names and their pages show a species under the name that was entered, even if that has been replaced.
- A species is a genus and an epithet. A hybrid's × can be typed, and searched for, as x. "Khaya spp." and varieties are refused, since they would seem to clash with the species that they cover. Neither name in a synonym need be known, and two that differ only by a hyphen or a cross are different names there.

Entering and reviewing:
- In a usage's form, Enter adds just the species that was typed or pasted, and once only, whatever its case or spacing. A suggestion is only taken by a click, or after an arrow key has moved to it. A species that's still in the field is sent with the rest, at the first click.
- A usage or a synonym that's half entered stays on the device, for that account alone and even after a sign-out, until it's sent, cancelled or discarded.
- Usages and synonyms share one queue, and one list of their author's. Rewording one gives it today's date, and puts it at the back of the queue.
- One specialist alone may retire a usage or a synonym, even her own, reinstate one or remove a mark. Each needs a reason.
- Reinstating skips the queue, and can be done any number of times. An approval or a reinstatement that's refused says why, and changes nothing.
- A usage's card is on its name's page, for everyone and in any status. A card shows who entered it and who first approved it, and then each retirement and reinstatement, oldest first, with who made it, when and why. A check's sources name only the first approval.

Checking:
- A line with no name is ignored, and a trade name with no region is unknown. A paper's name field suggests known species names beside trade names.
- A botanical name on a paper that matches several species covers them all. A cross doesn't count, so "Populus canadensis" matches the hybrid too, but "Populus x canadensis" matches only the hybrid. A genus by itself, such as "Khaya", is only a trade name.
- A result says which lines were read as botanical names, and that a genus covers only the species that the dictionary knows. An offered species shows its old names, with the synonyms' sources, on screen and in print.
- A check's marks are in three sections: those of offered species, those of species that a paper names and none covers, and those of species that only some of the names cover. If a usage reads a marked species' name as other species, or as others too, the check says so beside each of its marks.
- A check's lines last through a reload, until its tab is closed or she signs out.

Species and marks:
- The list of species has one row for each, under its accepted name, and finds it by any of its names or concerns. Each name has its own page, with links to the species' other names, the synonyms that name it in any status, and the species' trade names.
- A mark and its history stay on the name that it was made on, and are changed on that name's page. Wherever a species' mark is shown, all of them are, each with the name that it's on.
- A species can be marked before any usage names it, but saving such a mark saves nothing yet. The form says that the name is new to the dictionary, lists every known species name that's one slip away, and keeps what was typed. Only "Mark it as a new species" confirms it, and changing the name takes that button away.
- A species' page has the history of its mark, newest first, for everyone who is signed in. Each adding, edit and removal is one entry, with who did it and when. An adding or an edit gives the concern and advice as saved, and a removal gives its reason and the concern that was removed. A change that's refused or changes nothing makes no entry.
- The history outlasts the mark, even for a species that no usage names, and goes on if the species is marked again. A removed mark shows nowhere else. A mark that was saved before there were histories starts its own with one entry, which has the words, specialist and date that it had then.

Shipments:
- A saved shipment's names can't be edited, but a new check can start from them. That asks before it replaces other names.
- A recorded result keeps the concern of each of an offered species' marks, with the name that it's on, and shows it on screen and in print. It keeps no other marks and no synonyms, and is never rewritten. Recording today's result is refused if it has changed since she saw it, even in just a concern.
- A shipment is flagged as changed when its species, clashes or unknown names differ from the last recorded result, or when an offered species has another accepted name, has gained or lost a mark, or has another concern. A mark that's moved to another of its names is one lost and one gained. Concerns aren't ranked, so any change counts, and changing it back clears the flag. An unmarked old name flags nothing, and nor does a mark on a species that isn't offered.
- A result that was recorded before concerns were kept has none, and none is made up for it. While it's a shipment's latest, an offered species' mark that was added or edited later flags the shipment, even if only the advice changed.

Accounts:
- If someone is demoted while a change of hers is under way, it may be refused, even if her new role allows it. Nothing is saved or retried, and she can try again.
