#!/usr/bin/env python3
"""Runs the built server's search by words on 1,000 rules and 20,000 titles, through edits and a kill.

Each title has eight of 20,000 words, which have 1 to 32 readings. With the argument `readings` each
has 64, and with `rules` nearly every rule has to be tried on each. With both it takes a quarter of an
hour.
"""
import itertools
import random
import sys
from urllib.parse import quote

from harness import CYRILLIC, LATIN, WORDS, Server, in_cyrillic, in_parallel, rulebook, timed

RULEBOOK = rulebook(
    ambiguous=LATIN if "readings" in sys.argv else "os",
    idle_context="a" * 9 if "rules" in sys.argv else "x",
)
draws = random.Random(1)
TITLES = {f"MS {n:05}": [word] + draws.sample(WORDS, 7) for n, word in enumerate(WORDS)}
server, numbers = Server(), itertools.count()


def submit(document):
    server.call("POST", "/submissions?limit=1", {"title": " ".join(TITLES[document]), "document": document}, 201)


def search(words, cursor=""):
    return server.call("GET", f"/search?words={quote(words)}&limit=200&from={cursor}")


def documents(words):
    found, cursor = [], ""
    while cursor is not None:
        page = search(words, cursor)
        found, cursor = found + [it["document"] for it in page["items"]], page["next"]
    return found


def check(sample):
    """A title is found by its line, and its first word's last spelling finds just the titles with it."""
    for document in sample:
        words = TITLES[document]
        line = server.call("GET", f"/spellings?limit=1&title={quote(' '.join(words[:10]))}")["answer"]["line"]
        assert document in documents(line), document
        last = server.call("GET", f"/spellings?limit=64&text={words[0]}")["answer"]["candidates"][-1]
        assert documents(last["spelling"]) == sorted(name for name, its in TITLES.items() if words[0] in its)


def search_ten_words():
    search(in_cyrillic(" ".join(WORDS[:10])))


def search_ten_letters():
    search(" ".join(CYRILLIC))


def import_title():
    """Submits a title of 50 new words."""
    document = f"new {next(numbers)}"
    TITLES[document] = ["mmm" + "".join(draws.choices(LATIN, k=6)) for _ in range(50)]
    submit(document)
    return document


with server:
    in_parallel(submit, TITLES)

    sample = list(TITLES)[::499]
    server.edit("an edit", "/rulebook?base=0", RULEBOOK, search_ten_words)
    check(sample)

    server.kill_and_start()
    check(sample)

    # Now each of ten spellings matches every word of every title.
    letters = [{"to": " ".join(CYRILLIC)}]
    erasing = [
        {"name": "all", "from": "<any>", "to": "я", "left": "#", "alternatives": letters},
        {"name": "rest", "from": "<any>", "to": ""},
    ]
    merging = {"classes": {"any": LATIN}, "rules": erasing}
    server.edit("an edit that merges every word", "/rulebook?base=1", merging, search_ten_letters)
    timed("a page of their documents", search_ten_letters)
    assert documents("я") == sorted(TITLES)

    # These rules let titles come in faster than the new ones can spell them.
    imported = server.edit(
        "an edit during an import", "/rulebook?base=2", RULEBOOK, search_ten_letters, import_title, importers=24
    )
    check(sample + imported[::49] + imported[-8:])
