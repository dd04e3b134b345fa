#!/usr/bin/env python3
"""Fills the built server with a large dictionary, and runs the largest check that it allows."""
import contextlib
import http.client
import json
import os
import re
import subprocess
import tempfile
import time
import uuid
from concurrent.futures import ThreadPoolExecutor
from pathlib import Path

USAGE_COUNT = 5000
SPECIES_COUNT = (USAGE_COUNT - 1) // 3 + 4
HISTORY_LENGTH = 3000
CHAIN_LENGTH = 500
MAX_NAMES, MAX_SPECIES = 12, 300
MAX_TEXT_BYTES = 1_900_000  # A request can have 2 MB.
MAX_SECONDS = 10  # Over ten times what the slowest call takes.
CAUTION = {"concern": "cites", "advice": "Ask."}
PASSWORD = "a-long-password"
ADDRESS = f"127.0.0.1:{os.environ['PORT']}"


class Client:
    cookie = ""

    def call(self, route, is_refused=False, **arguments):
        headers = {
            "content-type": "application/json",
            "origin": f"http://{ADDRESS}",
            "cookie": self.cookie,
            "idempotency-key": str(uuid.uuid4()),
        }
        body = json.dumps(arguments, ensure_ascii=False).encode()
        with contextlib.closing(http.client.HTTPConnection(ADDRESS, timeout=30)) as link:
            link.request("POST", f"/_calls/{route}", body, headers)
            reply = link.getresponse()
            body = reply.read()
        assert reply.status in ((400,) if is_refused else (200, 204)), (route, reply.status, body)
        self.cookie = reply.getheader("set-cookie", self.cookie).split(";")[0]
        return json.loads(body) if body else None

    def timed(self, route, **arguments):
        start = time.monotonic()
        result = self.call(route, **arguments)
        seconds = time.monotonic() - start
        print(f"{route}: {seconds * 1000:.0f} ms")
        assert seconds < MAX_SECONDS, f"{route} took {seconds:.0f} s"
        return result


def wait_for(pattern, log):
    for _ in range(300):
        if found := re.search(pattern, log.read_text()):
            return found
        time.sleep(0.1)
    raise AssertionError(f"the server never logged {pattern}:\n{log.read_text()}")


@contextlib.contextmanager
def running_server():
    with tempfile.TemporaryDirectory() as folder, open(f"{folder}/log", "w") as output:
        settings = dict(os.environ, DATA=f"{folder}/data", SMTP="log")
        settings.update(ADMIN_EMAIL="admin@example.com", ADMIN_PASSWORD=PASSWORD)
        server = subprocess.Popen([os.environ["PROGRAM"]], env=settings, stdout=output, stderr=output)
        try:
            wait_for("ready", Path(output.name))
            yield Path(output.name)
        finally:
            server.terminate()
            server.wait()


def sign_in_team(log):
    author, specialist = Client(), Client()
    author.call("account/sign_in", email="admin@example.com", password=PASSWORD)
    author.call("people/invite", name="Sam", email="sam@example.com", role="specialist")
    specialist.call("reset/set_password", code=wait_for(r"/reset#([\w.-]+)", log)[1], password=PASSWORD)
    specialist.call("account/sign_in", email="sam@example.com", password=PASSWORD)
    return author, specialist


def species(first, count):
    letters = str.maketrans("0123456789", "abcdefghij")
    return [f"Shorea {number:05}".translate(letters) for number in range(first, first + count)]


def longest_texts(prefix=""):
    """Many different items, one item many times, and one item that grows as it's normalized."""
    for text in (
        ",".join(f"{prefix}r{number}" for number in range(MAX_TEXT_BYTES // 6)),
        f"{prefix}bois," * MAX_TEXT_BYTES,
        prefix + "ﷺ" * MAX_TEXT_BYTES,
    ):
        yield text.encode()[:MAX_TEXT_BYTES].decode(errors="ignore")


def try_longest_texts(client, query):
    """No text that browsing takes may cost its length times the size of the dictionary."""
    for route, column in (("dictionary/list", "region"), ("species/list", "concern")):
        for part, prefix in (("search", ""), ("filter", f"{column}:"), ("sort", "")):
            for text in longest_texts(prefix):
                client.timed(route, query={**query, part: text})
    for text in longest_texts():
        client.timed("dictionary/name_page", name=text)
        for field in ("names", "paper_names", "regions", "species"):
            client.timed(f"suggestions/{field}", typed=text)


def try_many_waiting_usages(author, owner, approve):
    """One person's unapproved usages mustn't keep another from her shipments."""
    regions = ("Sabah", "Java", "Peru")
    for region in regions:
        approve("Meranti", region, species(0, 60))
    mentions = [{"paper": "label", "name": "Meranti", "region": region} for region in regions]
    waiting = {"name": "Meranti", "region": "Sabah", "species": species(0, MAX_SPECIES), "source": "Hearsay"}

    def add_one_of_each(number):
        author.call("usages/add", proposal=waiting)
        owner.call("shipments/add", mentions=mentions, details={"reference": f"Lot {number}", "note": ""})

    with ThreadPoolExecutor(8) as pool:
        list(pool.map(add_one_of_each, range(1000)))
    assert [lot["has_changed"] for lot in owner.timed("shipments/list")] == [False] * 1000

    # Each of them offers this species last.
    change = {"was": CAUTION, "now": {**CAUTION, "concern": "restricted"}}
    owner.call("marks/reword", species=species(59, 1)[0], change=change)
    assert [lot["has_changed"] for lot in owner.timed("shipments/list")] == [True] * 1000


def try_long_history(specialist, reader):
    """A history has no limit, and its page is sent all of it."""
    name, longest = "Dalbergia nigra", "𠀀" * 500
    listed, banned = ({"concern": concern, "advice": longest} for concern in ("cites", "restricted"))
    for _ in range(HISTORY_LENGTH // 3):
        specialist.call("marks/add", species=name, caution=listed, is_confirmed=True)
        specialist.call("marks/reword", species=name, change={"was": listed, "now": banned})
        specialist.call("marks/remove", species=name, seen=banned, reason=longest)
    assert len(reader.timed("species/page", species=name)["history"]) == HISTORY_LENGTH


def try_botanical_names(auditor):
    """The whole dictionary is one genus, and each of many shipments may name it."""
    everything = species(0, SPECIES_COUNT)
    genus = {"paper": "permit", "name": "Shorea spp.", "region": ""}
    assert auditor.timed("checks/run", mentions=[genus] * MAX_NAMES)["finding"]["offered"] == everything

    def save(number):
        mentions = [genus, {"paper": "label", "name": everything[number], "region": "Sabah"}]
        auditor.call("shipments/add", mentions=mentions, details={"reference": f"Lot {number}", "note": ""})

    with ThreadPoolExecutor(8) as pool:
        list(pool.map(save, range(1000)))
    assert [lot["has_changed"] for lot in auditor.timed("shipments/list")] == [False] * 1000


def try_long_chain(author, specialist, query):
    """A chain of synonyms has no limit, and each of these names is marked."""
    names = species(1000 - CHAIN_LENGTH, CHAIN_LENGTH + 1)
    for old_name, new_name in zip(names, names[1:]):
        entry = {"old_name": old_name, "new_name": new_name, "source": "𠀀" * 500}
        seen = {"id": author.call("synonyms/add", proposal=entry), "entry": entry}
        specialist.call("review/approve_synonym", seen=seen)
    report = author.timed("checks/run", mentions=[{"paper": "permit", "name": names[0], "region": ""}])
    assert report["finding"]["offered"] == names[-1:] and len(report["old_names"]) == CHAIN_LENGTH
    assert [mark["species"] for mark in report["marks"]] == names
    assert author.timed("species/page", species=names[0])["other_names"] == names[1:]
    assert author.timed("species/list", query=query)["total"] == SPECIES_COUNT - CHAIN_LENGTH
    assert len(author.timed("synonyms/mine")) == CHAIN_LENGTH
    assert len(specialist.timed("review/queue")) == 60
    author.timed("marks/marked_species")
    flagged = [lot for lot in author.timed("shipments/list") if lot["has_changed"]]
    assert len(flagged) == CHAIN_LENGTH


def try_spellings(author, specialist):
    """The longest usage of new names, and then second spellings and slips of them."""
    new_names = [name + "a" * 66 for name in species(0, MAX_SPECIES)]
    entry = {"name": "Seraya", "region": "Sabah", "species": new_names, "source": "A permit"}
    seen = {"id": author.timed("usages/add", proposal=entry), "entry": entry}
    specialist.timed("review/approve", seen=seen)
    specialist.timed("review/retire", seen=seen, reason="Misread")
    specialist.timed("review/reinstate", seen=seen, reason="Sound")

    misspelled = {**entry, "species": new_names[:-1] + [new_names[-1].replace(" ", " x ")]}
    assert new_names[-1] in str(author.timed("usages/add", is_refused=True, proposal=misspelled))
    slip = new_names[-1] + "a"
    assert new_names[-1] in str(specialist.timed("marks/add", is_refused=True, species=slip, caution=CAUTION))


def try_named_chain(author, approve):
    """Each paper names the species at the end of the long chain, and a usage reads it otherwise."""
    names = species(1000 - CHAIN_LENGTH, CHAIN_LENGTH + 1)
    for name in names[:MAX_NAMES]:
        approve(name, "Java", species(0, 1))
    mentions = [{"paper": "permit", "name": name, "region": "Java"} for name in names[:MAX_NAMES]]
    report = author.timed("checks/run", mentions=mentions)
    assert report["finding"]["offered"] == species(0, 1)
    assert [mark["species"] for mark in report["marks"]] == species(0, 1) + names
    assert all(lot["names_marked_species"] for lot in author.timed("shipments/list"))


def main(author, specialist):
    def approve(name, region, covered):
        entry = {"name": name, "region": region, "species": covered, "source": "A permit"}
        usage_id = author.call("usages/add", proposal=entry)
        specialist.call("review/approve", seen={"id": usage_id, "entry": entry})

    def approve_ordinary(number):
        approve(f"Bois {number // 2}", f"Région {number % 90}", species(number // 3, 4))

    with ThreadPoolExecutor(8) as pool:
        list(pool.map(approve_ordinary, range(USAGE_COUNT)))

    # Each name is as long as it may be, and loses one species of those that the one before it has.
    # This character grows more than any other when a name is normalized.
    names = [f"{number:02}" + "ﷺ" * 78 for number in range(MAX_NAMES)]
    for number, name in enumerate(names):
        approve(name, "Sabah", species(number, MAX_SPECIES))
    mentions = [{"paper": "invoice", "name": name, "region": "Sabah"} for name in names]
    finding = author.timed("checks/run", mentions=mentions)["finding"]
    assert finding["offered"] == species(MAX_NAMES - 1, MAX_SPECIES - MAX_NAMES + 1)

    misspelled = [{"paper": "label", "name": f"Boiss {n}", "region": "Sabah"} for n in range(MAX_NAMES)]
    assert author.timed("checks/run", mentions=misspelled)["finding"]["unknown"] == list(range(MAX_NAMES))

    query = {"search": "shorea", "filter": "", "sort": "", "page": 1, "page_size": 25}
    assert author.timed("dictionary/list", query=query)["total"] == USAGE_COUNT + MAX_NAMES
    assert author.timed("species/list", query=query)["total"] == SPECIES_COUNT
    assert author.timed("suggestions/names", typed="bois 2499") == ["Bois 2499"]

    for name in species(0, USAGE_COUNT // 3):
        specialist.call("marks/add", species=name, caution=CAUTION)
    try_longest_texts(author, query)

    regions = ",".join(f"region:r{number}" for number in range(130_000))
    assert author.timed("dictionary/list", query={**query, "filter": regions})["total"] == 0

    try_many_waiting_usages(author, specialist, approve)
    try_long_history(specialist, author)
    try_botanical_names(author)
    try_long_chain(author, specialist, query)
    try_named_chain(author, approve)
    try_spellings(author, specialist)


if __name__ == "__main__":
    with running_server() as log:
        main(*sign_in_team(log))
