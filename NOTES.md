# Notes

## Open questions about the spec
Each is a harm that today's rules and claims allow.
- **Should an admin be able to approve her own usages?** She can, by inviting a second address of hers as a specialist. Admins are trusted not to. The alternative is that a second admin confirms each new specialist.
- **Should a graver mark flag a shipment?** One that was recorded while its species was "Easily mistaken" isn't flagged when that becomes "Logging or export ban", though its page shows the new mark. The alternative is to record each mark's concern too.
- **May one specialist narrow a result alone?** She can retire any usage, even her own, and so rule out a marked species. She can also remove a mark, which leaves no record in the app. The alternative is a second specialist for both, and a history of marks.
- **Are ɛ, ɔ and ŋ letters of their own?** They and some others, such as ɣ, ʃ and Ukrainian's ґ, are taken for e, o, n and so on, as accents are. So "Ɔdum" is "Odum", but two Twi names that differ only in ɔ and o are one name. The alternative keeps them apart, and then doesn't recognize the plain spelling.
- **Should one account have a quota?** None has. Anyone who is signed in can enter usages until the server's memory is full, and thousands of large ones slow down browsing and their name's checks. An admin can disable her, but only she can withdraw them.
- **Can a numeral such as Ethiopic's ፩ be a whole name?** It's refused, though it counts within a name. Allowing it changes a saved type, so an older version couldn't open such data.

## Rules that must always hold
Who may see and do what:
- A visitor sees only the sign-in form. Accounts are by an admin's invitation, so that a specialist can't make a second account to get around the rule on approval. Admins are trusted to give each person just one.
- Everyone who is signed in can read the dictionary, enter usages, check papers and save shipments.
- Only a wood specialist approves, returns or retires a usage, or marks a species for extra checks.
- Only an admin invites people, gives roles, disables accounts or sees email addresses.
- Only the person who saved a shipment can see, change or delete it.

The dictionary:
- Every usage has a name, a region, at least one species and a source, and is in the name of whoever entered it.
- A new or reworded usage has a letter or a digit in its name, and in its region.
- Nobody approves a usage that she entered herself. A lone specialist's usages wait until there's a second specialist, and an admin isn't one.
- A specialist approves exactly the words that she was shown.
- Only its author can reword or withdraw a usage, and only until it's approved. After that it can be retired, but never changed or removed.

Names and regions:
- Two names, or two regions, are the same when they have the same letters and digits in the same order, apart from case and accents. Spaces, punctuation, apostrophes of any shape, ™ and ® never count. That goes wherever they're compared, and for usages that are already saved.
- Adding or removing spaces or punctuation, on a paper or in a usage, never changes a check's result.
- Names or regions with different letters or digits stay apart, in any script.
- Accents don't tell names apart, since papers often drop them. So two Vietnamese names that differ only in a tone mark are one name, which covers the species of both.
- A region doesn't include the places within it. A usage from "West Africa" says nothing about "Ghana". A name that's only approved elsewhere is unknown, and the app says where it's known.
- A scientific name on a paper needs an approved usage in its region, like any other name, since old and disputed ones are used in trade too.

A check:
- A name is recognized if it has an approved usage in its stated region. It then covers the species of all such usages.
- A species is offered if, and only if, some name is recognized and the species fits every recognized name. So if no name is recognized, none is offered.
- Unknown names are always reported separately, and never rule a species out.
- A usage that's waiting, returned or retired neither narrows nor widens the result.
- Two names are said to clash if, and only if, both are recognized and they share no species.
- If each two names share a species but all of them share none, nothing is offered, and the app names a group that can't be the same wood. That group has no name to spare.
- An offered species that's marked is always shown with its mark.

## Other rules that a user would notice
- Apostrophes include the ʻokina, the saltillo, and the ʾ, ʿ and ʹ of transliterations. ℠ is ignored as ™ is, and so are symbols such as & and +. One that's a form of letters counts as those, so "№ 1" is "No. 1".
- Accents include the optional vowel marks of Arabic and Hebrew. Cyrillic's й is a letter of its own.
- A usage keeps the words that it was entered with. Lists show the spelling of the oldest approved one, and sort by letters and digits alone.
- An old usage with just "™" for its name or region is kept, and can be decided on, but no paper matches it.
- A mark by itself, such as a Thai vowel sign, isn't enough for a name or a region. Nor is a numeral such as Ethiopic's ፩, which isn't a decimal digit.
- A search or a suggestion has to match every word that's typed, in any order. Spaces and punctuation separate the words, but initials with no spaces, such as "U.S.A.", are one word.
- A species is a genus and an epithet, such as Khaya ivorensis, of up to 80 characters. A hybrid's × can be typed, and searched for, as x. "Khaya spp." and varieties are refused, since they would seem to clash with the species that they cover.
- Botanical synonyms are different species. To move to a new name, enter the usages again and retire the old ones.
- A check takes up to 12 names, and a usage up to 300 species. A line with no name is ignored, and a name with no region is unknown.
- A check's lines last through a reload, until its tab is closed or she signs out. Starting a check from a shipment asks before it replaces other names.
- A usage that's half entered stays on the device, for that account alone and even after a sign-out, until it's sent, cancelled or discarded.
- Everyone can read a usage on its name's page, whatever its status. Only approved ones are listed in the dictionary, or suggested.
- Rewording a usage gives it today's date, puts it at the back of the queue, and drops the reason that it was returned for.
- A species can be marked before any usage names it. A check shows the marks of the species that it offers, and separately those of species that only some of its names cover.
- A saved shipment's names can't be edited, but a new check can start from them. It's flagged as changed when its species, clashes or unknown names differ from the last recorded result, or when an offered species gains or loses a mark.
- If someone is demoted while a change of hers is under way, it may be refused, even if her new role allows it. Nothing is saved, and she can try again.
