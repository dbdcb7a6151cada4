#!/usr/bin/env python3
"""Runs the built server's search on 1,000 rules and 20,000 different words, through edits and a kill.

The words have 1 to 32 readings. With the argument `worst` each has 64, and it takes a few minutes.
"""
import itertools
import sys
from urllib.parse import quote

from harness import LATIN, WORDS, Server, in_parallel, rulebook, timed

RULEBOOK = rulebook(ambiguous=LATIN if sys.argv[1:] == ["worst"] else "os")
server, numbers = Server(), itertools.count()


def submit(word):
    server.call("POST", "/submissions?limit=1", {"text": word, "document": f"MS {word}"}, 201)


def hits(spelling):
    found, cursor = [], ""
    while cursor is not None:
        page = server.call("GET", f"/search?spelling={quote(spelling)}&limit=200&from={cursor}")
        found, cursor = found + page["items"], page["next"]
    return found


def check(words):
    """Each word is found by its best spelling, and by its last."""
    for word in words:
        candidates = server.call("GET", f"/spellings?limit=64&text={word}")["answer"]["candidates"]
        for rank in {1, len(candidates)}:
            expected = [{"document": f"MS {word}", "text": word, "rank": rank}]
            assert hits(candidates[rank - 1]["spelling"]) == expected, (word, rank)


def search(spelling="мааааааа"):
    server.call("GET", f"/search?spelling={quote(spelling)}")


def import_word():
    """Submits a new word of at least 64 readings."""
    word = "oooooo" + "".join(LATIN[int(digit)] for digit in str(next(numbers)))
    submit(word)
    return word


with server:
    in_parallel(submit, WORDS)

    # The empty rulebook lets words come in faster than the new one can spell them.
    imported = server.edit("an edit during an import", "/rulebook?base=0", RULEBOOK, search, import_word, importers=4)
    sample = WORDS[::199] + imported[::199] + imported[-20:]
    check(sample)

    server.edit("an edit", "/rulebook/rules/m?base=1", {"name": "m", "from": "m", "to": "ш"}, search)
    assert hits("мааааааа") == []
    check(sample)

    server.kill_and_start()
    check(sample)

    # Now every word has the same spelling.
    erasing = [{"name": "all", "from": "<any>", "to": "а", "left": "#"}, {"name": "rest", "from": "<any>", "to": ""}]
    merging = {"classes": {"any": LATIN}, "rules": erasing}
    server.edit("an edit that merges every word", "/rulebook?base=2", merging, search)
    timed("a page of their hits", search, "а")
    assert sorted(hit["text"] for hit in hits("а")) == sorted(WORDS + imported)
