#!/usr/bin/env python3
"""Runs the built server at its limits: the most rules, examples and readings, and then a kill.

It starts in an empty folder, with the program's path in PROGRAM and a free port in PORT.
"""
import http.client
import itertools
import json
import os
import subprocess
import time
from concurrent.futures import ThreadPoolExecutor
from urllib.parse import quote

LATIN, CYRILLIC = "abdeglmnos", "абдэглмнос"
token = None


def start():
    settings = {**os.environ, "ADMIN_NAME": "root", "ADMIN_PASSWORD": "a long password"}
    with open("server.log", "a") as log:
        server = subprocess.Popen([os.environ["PROGRAM"]], env=settings, stdout=subprocess.PIPE, stderr=log)
    assert server.stdout.readline(), "the server didn't start"
    return server


def call(method, path, body=None, status=200):
    headers = {"content-type": "application/json"}
    if token:
        headers["authorization"] = f"Bearer {token}"
    connection = http.client.HTTPConnection("127.0.0.1", int(os.environ["PORT"]), timeout=150)
    sent = None if body is None else json.dumps(body, ensure_ascii=False).encode()
    connection.request(method, path, sent, headers)
    response = connection.getresponse()
    text = response.read()
    connection.close()
    assert response.status == status, (method, path, response.status, text[:300])
    return json.loads(text)


def timed(label, *request):
    began = time.monotonic()
    reply = call(*request)
    print(f"{label}: {time.monotonic() - began:.2f} s", flush=True)
    return reply


def full_rulebook(last_rules):
    """Has as many rules, suffixes, classes and harmony rules as are allowed."""
    idle = [
        {"name": f"idle-{n}", "from": f"<c{n % 200}>", "right": "x", "to": "х"}
        for n in range(1000 - len(last_rules))
    ]
    return {
        "classes": {f"c{n}": LATIN + "".join(chr(0x4E00 + k) for k in range(118)) for n in range(200)},
        "rules": idle + last_rules,
        "suffixes": [{"name": f"s{n}", "forms": [f"-{n}"], "to": "ын"} for n in range(1000)],
        "harmony": [{"name": f"h{n}", "vowels": "ə", "agree": [{"after": "а", "to": "а"}]} for n in range(32)],
    }


def largest_rulebook():
    """Every text of every rule and suffix is as long as it may be, in four-byte letters."""
    letters, note = "\U00020000" * 64, "\U00020000" * 1000
    common = {"to": letters, "left": letters, "alternatives": [{"to": letters, "cost": 1}] * 7, "note": note}
    rules = [{**common, "name": f"r{n}", "from": letters, "right": letters} for n in range(1000)]
    suffixes = [{**common, "name": f"s{n}", "forms": ["-" + letters[1:]] * 16} for n in range(1000)]
    rulebook = {"classes": {}, "rules": rules, "suffixes": suffixes, "harmony": []}
    timed("the largest rulebook", "PUT", "/rulebook?base=0", rulebook)
    assert call("GET", "/rulebook")["rulebook"] == rulebook
    timed("a word by that rulebook", "GET", "/spellings?text=nom")


def approve_example(letters):
    word = "ma" + "".join(letters)
    example = {"word": word, "spelling": word.translate(str.maketrans(LATIN, CYRILLIC))}
    call("POST", f"/examples/{call('POST', '/examples', example, 201)['id']}/approve")


def largest_answer():
    """64 readings of a 64-letter word, each with 256 steps and 256 letters."""
    forks = [{"to": letter * 4} for letter in "бвгдежз"]
    rules = [{"name": f"r{n}", "from": "abd"[n], "to": "bde"[n]} for n in range(3)]
    rules.append({"name": "fork", "from": "e", "to": "аааа", "alternatives": forks})
    call("PUT", "/rulebook?base=1", full_rulebook(rules))
    submission = timed("the largest answer", "POST", "/submissions?limit=64", {"text": "a" * 64}, 201)
    answer = submission["answer"]
    assert answer["cut_short"] and len(answer["candidates"]) == 64
    assert all(len(it["steps"]) == len(it["spelling"]) == 256 for it in answer["candidates"])
    return submission


def largest_titles():
    """By the same rules, 500 characters of the longest words, and then of words with the most stems."""
    title = " ".join(["a" * 64] * 7 + ["a" * 45])
    path = "/submissions?limit=64"
    submission = timed("the largest title", "POST", path, {"title": title, "document": "MS 1"}, 201)
    assert [len(it["candidates"]) for it in submission["answer"]["parts"][::2]] == [64] * 8
    assert timed("its respelling", "POST", f"/submissions/{submission['id']}/respell?limit=64") == submission

    title = " ".join("a" * size + "-" * (64 - size) for size in range(1, 8))
    timed("the most stems", "POST", "/submissions?limit=1", {"title": title, "document": "MS 2"}, 201)
    assert call("GET", "/search?words=" + quote("аааа"))["items"][0]["matches"][0]["stem"]
    return submission


def most_separators():
    """A title of 500 characters, of which nearly half are separators between numbers."""
    word = "\u202f".join("9\u180e8\u20107\u20116" for _ in range(8))
    title = " ".join([word] * 8)[:499] + "5"
    body = {"title": title, "document": "MS 3"}
    assert timed("the most separators", "POST", "/submissions?limit=64", body, 201)["title"] == title
    [found] = call("GET", "/search?words=" + quote("9 8 7 6"))["items"]
    assert [(it["rank"], it["stem"]) for it in found["matches"]] == [(1, True)] * 4
    assert timed("the longest range", "GET", "/search?words=" + "-".join("9876" * 62))["items"] == [found]


def longest_cursor():
    """The longest search goes on after the longest name."""
    names = ["\U00020000" * 499 + last for last in "\U00020000\U00020001"]
    for name in names:
        call("POST", "/submissions", {"title": "1", "document": name}, 201)
    path = "/search?limit=1&words=" + quote("1" + "«" * 499)
    assert call("GET", f"{path}&from={call('GET', path)['next']}")["items"][0]["document"] == names[1]


def largest_replay():
    """An edit that breaks each of 10,000 examples."""
    rules = [{"name": a, "from": a, "to": b} for a, b in zip(LATIN, CYRILLIC)]
    rules[LATIN.index("o")]["alternatives"] = [{"to": "у"}]
    call("PUT", "/rulebook?base=2", full_rulebook(rules))
    with ThreadPoolExecutor(8) as pool:
        list(pool.map(approve_example, itertools.product(LATIN, repeat=4)))

    rule = {"name": "m", "from": "m", "to": "н"}
    report = timed("a replay of 10,000 examples", "PUT", "/rulebook/rules/m?base=3", rule)
    assert report["tally"] == {"replayed": 10000, "passing": 0, "changed": 10000, "broken": 10000, "fixed": 0}


def longest_marks():
    """A report on those examples whose spellings have 192 letters, which all become uncovered."""
    rules = [{"name": "all", "from": "<any>", "to": "ə" * 32}]
    report = timed("the longest marks", "PUT", "/rulebook?base=4", {"classes": {"any": LATIN}, "rules": rules})
    change = report["changes"]["items"][0]
    assert report["tally"]["changed"] == 10000
    assert change["after"]["marked"] == change["parted"]["after"]["marked"] == "[ə]" * 192


def changed_words(revision):
    words, cursor = set(), ""
    while cursor is not None:
        page = call("GET", f"/revisions/{revision}?limit=200&from={cursor}")["changes"]
        words.update(change["word"] for change in page["items"])
        cursor = page["next"]
    return words


server = start()
try:
    token = call("POST", "/login", {"name": "root", "password": "a long password"})["token"]
    largest_rulebook()
    submission = largest_answer()
    title = largest_titles()
    most_separators()
    longest_cursor()
    largest_replay()
    longest_marks()

    server.kill()
    server.wait()
    server = start()
    assert call("GET", f"/submissions/{submission['id']}") == submission
    assert call("GET", f"/submissions/{title['id']}") == title
    assert len(changed_words(4)) == 10000

    server.terminate()
    assert server.wait(30) == 0, "the server didn't stop cleanly"
finally:
    server.kill()
