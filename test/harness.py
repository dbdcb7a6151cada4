"""What the scripts share. Each starts in an empty folder, with the program's path in PROGRAM and a
free port in PORT.
"""
import http.client
import itertools
import json
import os
import subprocess
import threading
import time
from concurrent.futures import ThreadPoolExecutor

LATIN, CYRILLIC = "abdeglmnos", "абдэглмнос"
WORDS = ["maa" + "".join(it) for it in itertools.islice(itertools.product(LATIN, repeat=5), 20000)]
ADMIN = {"name": "root", "password": "a long password"}


class Server:
    """The built server, for the length of a `with`, at whose end it has to stop cleanly."""

    def __init__(self, timeout=600):
        self.timeout, self.token = timeout, None

    def __enter__(self):
        try:
            self.start()
            self.token = self.call("POST", "/login", ADMIN)["token"]
        except BaseException:
            self.process.kill()
            raise
        return self

    def __exit__(self, failure, *_):
        try:
            if failure is None:
                self.process.terminate()
                assert self.process.wait(30) == 0, "the server didn't stop cleanly"
        finally:
            self.process.kill()

    def start(self):
        settings = {**os.environ, "ADMIN_NAME": ADMIN["name"], "ADMIN_PASSWORD": ADMIN["password"]}
        with open("server.log", "a") as log:
            self.process = subprocess.Popen([os.environ["PROGRAM"]], env=settings, stdout=subprocess.PIPE, stderr=log)
        assert self.process.stdout.readline(), "the server didn't start"

    def kill_and_start(self):
        self.process.kill()
        self.process.wait()
        timed("a start", self.start)

    def call(self, method, path, body=None, status=200):
        """Sends a search as a reader who isn't signed in, and anything else as the admin."""
        headers = {"content-type": "application/json"}
        if self.token and not path.startswith("/search"):
            headers["authorization"] = f"Bearer {self.token}"
        sent = None if body is None else json.dumps(body, ensure_ascii=False).encode()
        connection = http.client.HTTPConnection("127.0.0.1", int(os.environ["PORT"]), timeout=self.timeout)
        connection.request(method, path, sent, headers)
        response = connection.getresponse()
        text = response.read()
        connection.close()
        assert response.status == status, (method, path, response.status, text[:300])
        return json.loads(text)

    def edit(self, label, path, body, search, import_one=None, importers=0):
        """Makes the edit while a reader repeats `search`, and each importer repeats `import_one`.

        No search may take a second. It returns what each call of `import_one` returned.
        """
        done, imported = threading.Event(), []

        def slowest(work, pause):
            times = [seconds(work)]
            while not done.wait(pause):
                times.append(seconds(work))
            return max(*times, seconds(work))

        with ThreadPoolExecutor(1 + importers) as pool:
            searching = pool.submit(slowest, search, 0.01)
            importing = [pool.submit(slowest, lambda: imported.append(import_one()), 0) for _ in range(importers)]
            try:
                took = seconds(self.call, "PUT", path, body)
            finally:
                done.set()

        print(f"{label}: {took:.2f} s, and the slowest search took {searching.result():.3f} s", flush=True)
        assert searching.result() < 1
        if importers:
            wait = max(it.result() for it in importing)
            print(f"{len(imported)} were imported, and the slowest took {wait:.2f} s", flush=True)
        return imported


def seconds(work, *arguments):
    began = time.monotonic()
    work(*arguments)
    return time.monotonic() - began


def timed(label, work, *arguments):
    began = time.monotonic()
    result = work(*arguments)
    print(f"{label}: {time.monotonic() - began:.3f} s", flush=True)
    return result


def in_parallel(work, items):
    with ThreadPoolExecutor(8) as pool:
        list(pool.map(work, items))


def in_cyrillic(text):
    return text.translate(str.maketrans(LATIN, CYRILLIC))


def idle_rules(count, classes=("any",), context="x"):
    """Rules that fill a rulebook to its limit of 1,000, so that a script pays for that many.

    They change no spelling, since no word has `context`. The server passes over them quickly if the
    context has a letter that the word lacks, and otherwise has to try each at every letter.
    """
    return [
        {"name": f"idle-{n}", "from": f"<{name}>", "right": context, "to": "х"}
        for n, name in zip(range(count), itertools.cycle(classes))
    ]


def rulebook(ambiguous, idle_context="x"):
    """Has 990 idle rules and one for each letter. A letter in `ambiguous` has two readings."""
    rules = [{"name": a, "from": a, "to": b} for a, b in zip(LATIN, CYRILLIC)]
    for rule in rules:
        if rule["name"] in ambiguous:
            rule["alternatives"] = [{"to": rule["to"] + "ь"}]
    return {"classes": {"any": LATIN}, "rules": idle_rules(1000 - len(rules), context=idle_context) + rules}
