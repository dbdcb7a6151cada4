#!/usr/bin/env python3
"""Runs the built server's search on 1,000 rules and 20,000 different words, through edits and a kill.

It starts in an empty folder, with the program's path in PROGRAM and a free port in PORT. The words
have 1 to 32 readings. With the argument `worst` each has 64, and it takes a few minutes.
"""
import http.client
import itertools
import json
import os
import subprocess
import sys
import threading
import time
from concurrent.futures import ThreadPoolExecutor
from urllib.parse import quote

LATIN, CYRILLIC = "abdeglmnos", "абдэглмнос"
AMBIGUOUS = LATIN if sys.argv[1:] == ["worst"] else "os"
WORDS = ["maa" + "".join(it) for it in itertools.islice(itertools.product(LATIN, repeat=5), 20000)]
token = None


def start():
    settings = {**os.environ, "ADMIN_NAME": "root", "ADMIN_PASSWORD": "a long password"}
    with open("server.log", "a") as log:
        server = subprocess.Popen([os.environ["PROGRAM"]], env=settings, stdout=subprocess.PIPE, stderr=log)
    assert server.stdout.readline(), "the server didn't start"
    return server


def call(method, path, body=None, status=200):
    headers = {"content-type": "application/json"}
    if token and not path.startswith("/search"):
        headers["authorization"] = f"Bearer {token}"
    connection = http.client.HTTPConnection("127.0.0.1", int(os.environ["PORT"]), timeout=600)
    connection.request(method, path, None if body is None else json.dumps(body).encode(), headers)
    response = connection.getresponse()
    text = response.read()
    connection.close()
    assert response.status == status, (method, path, response.status, text[:300])
    return json.loads(text)


def seconds(work, *arguments):
    began = time.monotonic()
    work(*arguments)
    return time.monotonic() - began


def rulebook():
    rules = [{"name": a, "from": a, "to": b} for a, b in zip(LATIN, CYRILLIC)]
    for rule in rules:
        if rule["name"] in AMBIGUOUS:
            rule["alternatives"] = [{"to": rule["to"] + "ь"}]
    idle = [{"name": f"idle-{n}", "from": "<any>", "right": "x", "to": "х"} for n in range(990)]
    return {"classes": {"any": LATIN}, "rules": idle + rules}


def submit(word):
    call("POST", "/submissions?limit=1", {"text": word, "document": f"MS {word}"}, 201)


def hits(spelling):
    found, cursor = [], ""
    while cursor is not None:
        page = call("GET", f"/search?spelling={quote(spelling)}&limit=200&from={cursor}")
        found, cursor = found + page["items"], page["next"]
    return found


def check(words):
    """Each word is found by its best spelling, and by its last."""
    for word in words:
        candidates = call("GET", f"/spellings?limit=64&text={word}")["answer"]["candidates"]
        for rank in {1, len(candidates)}:
            expected = [{"document": f"MS {word}", "text": word, "rank": rank}]
            assert hits(candidates[rank - 1]["spelling"]) == expected, (word, rank)


def edit(label, path, body, importers=0):
    """Makes the edit while a reader searches, and while catalogers import words of 64 readings."""
    done, numbers, imported = threading.Event(), itertools.count(), []

    def search():
        call("GET", f"/search?spelling={quote('мааааааа')}")

    def import_word():
        word = "oooooo" + "".join(LATIN[int(digit)] for digit in str(next(numbers)))
        submit(word)
        imported.append(word)

    def slowest(work, pause):
        times = [seconds(work)]
        while not done.wait(pause):
            times.append(seconds(work))
        return max(*times, seconds(work))

    with ThreadPoolExecutor(1 + importers) as pool:
        searching = pool.submit(slowest, search, 0.01)
        importing = [pool.submit(slowest, import_word, 0) for _ in range(importers)]
        try:
            took = seconds(call, "PUT", path, body)
        finally:
            done.set()

    print(f"{label}: {took:.2f} s, and the slowest search took {searching.result():.3f} s", flush=True)
    assert searching.result() < 1
    if importers:
        wait = max(it.result() for it in importing)
        print(f"{len(imported)} words were imported, and the slowest took {wait:.2f} s", flush=True)
    return imported


server = start()
try:
    token = call("POST", "/login", {"name": "root", "password": "a long password"})["token"]
    with ThreadPoolExecutor(8) as pool:
        list(pool.map(submit, WORDS))

    # The empty rulebook lets words come in faster than the new one can spell them.
    imported = edit("an edit during an import", "/rulebook?base=0", rulebook(), importers=4)
    sample = WORDS[::199] + imported[::199] + imported[-20:]
    check(sample)

    edit("an edit", "/rulebook/rules/m?base=1", {"name": "m", "from": "m", "to": "ш"})
    assert hits("мааааааа") == []
    check(sample)

    server.kill()
    server.wait()
    began = time.monotonic()
    server = start()
    print(f"a start: {time.monotonic() - began:.2f} s", flush=True)
    check(sample)

    # Now every word has the same spelling.
    erasing = [{"name": "all", "from": "<any>", "to": "а", "left": "#"}, {"name": "rest", "from": "<any>", "to": ""}]
    edit("an edit that merges every word", "/rulebook?base=2", {"classes": {"any": LATIN}, "rules": erasing})
    print(f"a page of their hits: {seconds(call, 'GET', '/search?spelling=' + quote('а')):.3f} s")
    assert sorted(hit["text"] for hit in hits("а")) == sorted(WORDS + imported)

    server.terminate()
    assert server.wait(30) == 0, "the server didn't stop cleanly"
finally:
    server.kill()
