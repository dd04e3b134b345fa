#!/usr/bin/env python3
"""Retires and reinstates the largest usage, and a link in a long chain of synonyms, many times."""
from large_dictionary import CHAIN_LENGTH, MAX_NAMES, MAX_SPECIES, running_server, sign_in_team, species

TIMES = 1000
LONGEST = "𠀀" * 496


def come_and_go(specialist, seen, suffix=""):
    """Returns the reasons, oldest first. Each is as long as it may be, and has its own number."""
    reasons = [f"{number:04}{LONGEST}" for number in range(2 * TIMES)]
    for number, reason in enumerate(reasons):
        send = specialist.timed if number >= len(reasons) - 2 else specialist.call
        send(f"review/{'reinstate' if number % 2 else 'retire'}{suffix}", seen=seen, reason=reason)
    return reasons


def reasons_on(card):
    return [reason for it in card["reinstatements"] for reason in (it["retired_for"], it["reason"])]


def try_usage(author, specialist):
    entry = {"name": "Meranti", "region": "Sabah", "species": species(0, MAX_SPECIES), "source": LONGEST}
    seen = {"id": author.call("usages/add", proposal=entry), "entry": entry}
    specialist.call("review/approve", seen=seen)
    mentions = [{"paper": "label", "name": "Meranti", "region": "Sabah"}] * MAX_NAMES
    report = author.timed("checks/run", mentions=mentions)
    reasons = come_and_go(specialist, seen)

    # A check is sent none of that history.
    assert author.timed("checks/run", mentions=mentions) == report
    assert reasons_on(author.timed("dictionary/name_page", name="Meranti")["usages"][0]) == reasons
    assert reasons_on(author.timed("usages/mine")[0]) == reasons


def try_synonym(author, specialist):
    names = species(MAX_SPECIES, CHAIN_LENGTH + 1)
    for old_name, new_name in zip(names, names[1:]):
        entry = {"old_name": old_name, "new_name": new_name, "source": LONGEST}
        seen = {"id": author.call("synonyms/add", proposal=entry), "entry": entry}
        specialist.call("review/approve_synonym", seen=seen)
    reasons = come_and_go(specialist, seen, "_synonym")

    mentions = [{"paper": "permit", "name": names[0], "region": ""}]
    assert author.timed("checks/run", mentions=mentions)["finding"]["offered"] == names[-1:]
    assert reasons_on(author.timed("species/page", species=names[-1])["synonyms"][0]) == reasons
    assert reasons_on(author.timed("synonyms/mine")[0]) == reasons


with running_server() as log:
    team = sign_in_team(log)
    try_usage(*team)
    try_synonym(*team)
