#!/usr/bin/env python3
"""Runs the built server at its limits: the most rules, examples and readings, and then a kill."""
import itertools
from urllib.parse import quote

from harness import CYRILLIC, LATIN, Server, idle_rules, in_cyrillic, in_parallel, timed

server = Server(timeout=150)


def timed_call(label, *request):
    return timed(label, server.call, *request)


def full_rulebook(last_rules):
    """Has as many rules, suffixes, classes and harmony rules as are allowed."""
    classes = {f"c{n}": LATIN + "".join(chr(0x4E00 + k) for k in range(118)) for n in range(200)}
    return {
        "classes": classes,
        "rules": idle_rules(1000 - len(last_rules), classes) + last_rules,
        "suffixes": [{"name": f"s{n}", "forms": [f"-{n}"], "to": "ын"} for n in range(1000)],
        "harmony": [{"name": f"h{n}", "vowels": "ə", "agree": [{"after": "а", "to": "а"}]} for n in range(32)],
    }


def largest_rulebook():
    """Every text of every rule and suffix is as long as it may be, in four-byte letters."""
    letters, note = "\U00020000" * 64, "\U00020000" * 1000
    common = {"to": letters, "left": letters, "alternatives": [{"to": letters, "cost": 1}] * 7, "note": note}
    rules = [{**common, "name": f"r{n}", "from": letters, "right": letters} for n in range(1000)]
    suffixes = [{**common, "name": f"s{n}", "forms": ["-" + letters[1:]] * 16} for n in range(1000)]
    rulebook = {"classes": {}, "rules": rules, "suffixes": suffixes, "harmony": []}
    timed_call("the largest rulebook", "PUT", "/rulebook?base=0", rulebook)
    assert server.call("GET", "/rulebook")["rulebook"] == rulebook
    timed_call("a word by that rulebook", "GET", "/spellings?text=nom")


def approve_example(letters):
    word = "ma" + "".join(letters)
    example = {"word": word, "spelling": in_cyrillic(word)}
    server.call("POST", f"/examples/{server.call('POST', '/examples', example, 201)['id']}/approve")


def largest_answer():
    """64 readings of a 64-letter word, each with 256 steps and 256 letters."""
    forks = [{"to": letter * 4} for letter in "бвгдежз"]
    rules = [{"name": f"r{n}", "from": "abd"[n], "to": "bde"[n]} for n in range(3)]
    rules.append({"name": "fork", "from": "e", "to": "аааа", "alternatives": forks})
    server.call("PUT", "/rulebook?base=1", full_rulebook(rules))
    submission = timed_call("the largest answer", "POST", "/submissions?limit=64", {"text": "a" * 64}, 201)
    answer = submission["answer"]
    assert answer["cut_short"] and len(answer["candidates"]) == 64
    assert all(len(it["steps"]) == len(it["spelling"]) == 256 for it in answer["candidates"])
    return submission


def largest_titles():
    """By the same rules, 500 characters of the longest words, and then of words with the most stems."""
    title = " ".join(["a" * 64] * 7 + ["a" * 45])
    path = "/submissions?limit=64"
    submission = timed_call("the largest title", "POST", path, {"title": title, "document": "MS 1"}, 201)
    assert [len(it["candidates"]) for it in submission["answer"]["parts"][::2]] == [64] * 8
    assert timed_call("its respelling", "POST", f"/submissions/{submission['id']}/respell?limit=64") == submission

    title = " ".join("a" * size + "-" * (64 - size) for size in range(1, 8))
    timed_call("the most stems", "POST", "/submissions?limit=1", {"title": title, "document": "MS 2"}, 201)
    assert server.call("GET", "/search?words=" + quote("аааа"))["items"][0]["matches"][0]["stem"]
    return submission


def most_separators():
    """A title of 500 characters, of which nearly half are separators between numbers."""
    word = "\u202f".join("9\u180e8\u20107\u20116" for _ in range(8))
    title = " ".join([word] * 8)[:499] + "5"
    body = {"title": title, "document": "MS 3"}
    assert timed_call("the most separators", "POST", "/submissions?limit=64", body, 201)["title"] == title
    [found] = server.call("GET", "/search?words=" + quote("9 8 7 6"))["items"]
    assert [(it["rank"], it["stem"]) for it in found["matches"]] == [(1, True)] * 4
    assert timed_call("the longest range", "GET", "/search?words=" + "-".join("9876" * 62))["items"] == [found]


def longest_cursor():
    """The longest search goes on after the longest name."""
    names = ["\U00020000" * 499 + last for last in "\U00020000\U00020001"]
    for name in names:
        server.call("POST", "/submissions", {"title": "1", "document": name}, 201)
    path = "/search?limit=1&words=" + quote("1" + "«" * 499)
    assert server.call("GET", f"{path}&from={server.call('GET', path)['next']}")["items"][0]["document"] == names[1]


def largest_replay():
    """An edit that breaks each of 10,000 examples."""
    rules = [{"name": a, "from": a, "to": b} for a, b in zip(LATIN, CYRILLIC)]
    rules[LATIN.index("o")]["alternatives"] = [{"to": "у"}]
    server.call("PUT", "/rulebook?base=2", full_rulebook(rules))
    in_parallel(approve_example, itertools.product(LATIN, repeat=4))

    rule = {"name": "m", "from": "m", "to": "н"}
    report = timed_call("a replay of 10,000 examples", "PUT", "/rulebook/rules/m?base=3", rule)
    assert report["tally"] == {"replayed": 10000, "passing": 0, "changed": 10000, "broken": 10000, "fixed": 0}


def longest_marks():
    """A report on those examples whose spellings have 192 letters, which all become uncovered."""
    rules = [{"name": "all", "from": "<any>", "to": "ə" * 32}]
    report = timed_call("the longest marks", "PUT", "/rulebook?base=4", {"classes": {"any": LATIN}, "rules": rules})
    change = report["changes"]["items"][0]
    assert report["tally"]["changed"] == 10000
    assert change["after"]["marked"] == change["parted"]["after"]["marked"] == "[ə]" * 192


def changed_words(revision):
    words, cursor = set(), ""
    while cursor is not None:
        page = server.call("GET", f"/revisions/{revision}?limit=200&from={cursor}")["changes"]
        words.update(change["word"] for change in page["items"])
        cursor = page["next"]
    return words


with server:
    largest_rulebook()
    submission = largest_answer()
    title = largest_titles()
    most_separators()
    longest_cursor()
    largest_replay()
    longest_marks()

    server.kill_and_start()
    assert server.call("GET", f"/submissions/{submission['id']}") == submission
    assert server.call("GET", f"/submissions/{title['id']}") == title
    assert len(changed_words(4)) == 10000
