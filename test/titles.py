#!/usr/bin/env python3
"""Runs the built server's search by words on 1,000 rules and 20,000 titles, through edits and a kill.

It starts in an empty folder, with the program's path in PROGRAM and a free port in PORT. Each title
has eight of 20,000 words, which have 1 to 32 readings. With the argument `readings` each has 64, and
with `rules` nearly every rule has to be tried on each. With both it takes a quarter of an hour.
"""
import http.client
import itertools
import json
import os
import random
import subprocess
import sys
import threading
import time
from concurrent.futures import ThreadPoolExecutor
from urllib.parse import quote

LATIN, CYRILLIC = "abdeglmnos", "абдэглмнос"
AMBIGUOUS = LATIN if "readings" in sys.argv else "os"
IDLE_CONTEXT = "a" * 9 if "rules" in sys.argv else "x"
WORDS = ["maa" + "".join(it) for it in itertools.islice(itertools.product(LATIN, repeat=5), 20000)]
draws = random.Random(1)
TITLES = {f"MS {n:05}": [word] + draws.sample(WORDS, 7) for n, word in enumerate(WORDS)}
token = None


def start():
    settings = {**os.environ, "ADMIN_NAME": "root", "ADMIN_PASSWORD": "a long password"}
    with open("server.log", "a") as log:
        server = subprocess.Popen([os.environ["PROGRAM"]], env=settings, stdout=subprocess.PIPE, stderr=log)
    assert server.stdout.readline(), "the server didn't start"
    return server


def call(method, path, body=None, status=200):
    headers = {"content-type": "application/json"}
    if token and not path.startswith("/search"):
        headers["authorization"] = f"Bearer {token}"
    connection = http.client.HTTPConnection("127.0.0.1", int(os.environ["PORT"]), timeout=600)
    connection.request(method, path, None if body is None else json.dumps(body).encode(), headers)
    response = connection.getresponse()
    text = response.read()
    connection.close()
    assert response.status == status, (method, path, response.status, text[:300])
    return json.loads(text)


def seconds(work, *arguments):
    began = time.monotonic()
    work(*arguments)
    return time.monotonic() - began


def rulebook():
    rules = [{"name": a, "from": a, "to": b} for a, b in zip(LATIN, CYRILLIC)]
    for rule in rules:
        if rule["name"] in AMBIGUOUS:
            rule["alternatives"] = [{"to": rule["to"] + "ь"}]
    idle = [{"name": f"idle-{n}", "from": "<any>", "right": IDLE_CONTEXT, "to": "х"} for n in range(990)]
    return {"classes": {"any": LATIN}, "rules": idle + rules}


def submit(document):
    call("POST", "/submissions?limit=1", {"title": " ".join(TITLES[document]), "document": document}, 201)


def search(words, cursor=""):
    return call("GET", f"/search?words={quote(words)}&limit=200&from={cursor}")


def documents(words):
    found, cursor = [], ""
    while cursor is not None:
        page = search(words, cursor)
        found, cursor = found + [it["document"] for it in page["items"]], page["next"]
    return found


def check(sample):
    """A title is found by its line, and its first word's last spelling finds just the titles with it."""
    for document in sample:
        words = TITLES[document]
        line = call("GET", f"/spellings?limit=1&title={quote(' '.join(words[:10]))}")["answer"]["line"]
        assert document in documents(line), document
        last = call("GET", f"/spellings?limit=64&text={words[0]}")["answer"]["candidates"][-1]
        assert documents(last["spelling"]) == sorted(name for name, its in TITLES.items() if words[0] in its)


def edit(label, path, body, sought, importers=0):
    """Makes the edit while a reader searches, and while catalogers import titles of 50 new words."""
    done, numbers, imported = threading.Event(), itertools.count(), []

    def import_title():
        document = f"new {next(numbers)}"
        TITLES[document] = ["mmm" + "".join(draws.choices(LATIN, k=6)) for _ in range(50)]
        submit(document)
        imported.append(document)

    def slowest(work, pause):
        times = [seconds(work)]
        while not done.wait(pause):
            times.append(seconds(work))
        return max(*times, seconds(work))

    with ThreadPoolExecutor(1 + importers) as pool:
        searching = pool.submit(slowest, lambda: search(sought), 0.01)
        importing = [pool.submit(slowest, import_title, 0) for _ in range(importers)]
        try:
            took = seconds(call, "PUT", path, body)
        finally:
            done.set()

    print(f"{label}: {took:.2f} s, and the slowest search took {searching.result():.3f} s", flush=True)
    assert searching.result() < 1
    if importers:
        wait = max(it.result() for it in importing)
        print(f"{len(imported)} titles were imported, and the slowest took {wait:.2f} s", flush=True)
    return imported


server = start()
try:
    token = call("POST", "/login", {"name": "root", "password": "a long password"})["token"]
    with ThreadPoolExecutor(8) as pool:
        list(pool.map(submit, TITLES))

    ten_words = " ".join(WORDS[:10]).translate(str.maketrans(LATIN, CYRILLIC))
    sample = list(TITLES)[::499]
    edit("an edit", "/rulebook?base=0", rulebook(), ten_words)
    check(sample)

    server.kill()
    server.wait()
    began = time.monotonic()
    server = start()
    print(f"a start: {time.monotonic() - began:.2f} s", flush=True)
    check(sample)

    # Now each of ten spellings matches every word of every title.
    letters = [{"to": " ".join(CYRILLIC)}]
    erasing = [
        {"name": "all", "from": "<any>", "to": "я", "left": "#", "alternatives": letters},
        {"name": "rest", "from": "<any>", "to": ""},
    ]
    merging = {"classes": {"any": LATIN}, "rules": erasing}
    edit("an edit that merges every word", "/rulebook?base=1", merging, " ".join(CYRILLIC))
    print(f"a page of their documents: {seconds(search, ' '.join(CYRILLIC)):.3f} s", flush=True)
    assert documents("я") == sorted(TITLES)

    # These rules let titles come in faster than the new ones can spell them.
    imported = edit("an edit during an import", "/rulebook?base=2", rulebook(), " ".join(CYRILLIC), importers=24)
    check(sample + imported[::49] + imported[-8:])

    server.terminate()
    assert server.wait(30) == 0, "the server didn't stop cleanly"
finally:
    server.kill()
