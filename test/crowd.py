#!/usr/bin/env python3
"""Has a crowd fill the built server with the longest applications, and then does the office's work.

Only the built program shows the real memory and time at this size. To try another size, run
`PROGRAM=tmp/main PORT=9000 test/crowd.py ACCOUNTS`. One address can only add 600 accounts at once.
"""
import contextlib
import http.client
import itertools
import json
import os
import random
import re
import subprocess
import sys
import tempfile
import time
import uuid
from concurrent.futures import ThreadPoolExecutor
from pathlib import Path

ACCOUNTS = int(sys.argv[1]) if len(sys.argv) > 1 else 200
TOTAL = ACCOUNTS * 100
JOINING = Path(__file__).resolve().parent.parent / "share/joining.stet"
PASSWORD = "a-password"
LONGEST = "𝔸" * 2000

COLORS = "gold silver red blue green purple black".split()
PATTERNS = "plain upright across diagonal chevron quartered crossed".split()
EMBLEMS = "star crescent cross lily rose shell crown tower key sword anchor eagle".split()
DESIGNS = [
    dict(background=background, pattern=pattern, emblem=emblem, emblem_color=color, count=count)
    for (background, color), pattern, emblem, count in itertools.product(
        itertools.permutations(COLORS, 2), PATTERNS, EMBLEMS, range(1, 7)
    )
]
random.Random(1).shuffle(DESIGNS)


class Client:
    cookie = ""

    def call(self, export, /, **arguments):
        headers = {
            "content-type": "application/json",
            "idempotency-key": uuid.uuid4().hex,
            "cookie": self.cookie,
        }
        connection = http.client.HTTPConnection("127.0.0.1", int(os.environ["PORT"]), timeout=60)
        with contextlib.closing(connection):
            body = json.dumps(arguments, ensure_ascii=False).encode()
            connection.request("POST", f"/_calls/{export}", body, headers)
            reply = connection.getresponse()
            text = reply.read()
        assert reply.status == 200, f"{export} got {reply.status}: {text[:300]}"
        if cookies := reply.headers.get_all("set-cookie"):
            self.cookie = "; ".join(cookie.split(";")[0] for cookie in cookies)
        return json.loads(text)

    def timed(self, export, /, **arguments):
        began = time.monotonic()
        result = self.call(export, **arguments)
        print(f"{export}: {time.monotonic() - began:.2f} s", flush=True)
        return result


def wait_for_log(log, pattern):
    deadline = time.monotonic() + 60
    while time.monotonic() < deadline:
        with open(log, errors="replace") as lines:
            if found := re.search(pattern, lines.read()):
                return found
        time.sleep(0.02)
    raise AssertionError(f"the server never logged {pattern}")


@contextlib.contextmanager
def serving():
    """Runs the server on an empty folder, and gives the path of its log."""
    with tempfile.TemporaryDirectory() as folder, open(f"{folder}/log", "w") as log:
        settings = dict(
            DATA=f"{folder}/data", SMTP="log", ADMIN_EMAIL="admin@example.com", ADMIN_PASSWORD=PASSWORD
        )
        server = subprocess.Popen(
            [os.environ["PROGRAM"]], env=os.environ | settings, stdout=log, stderr=log
        )
        try:
            wait_for_log(log.name, r"ready \d+")
            yield log.name
        finally:
            server.kill()
            server.wait()


def long_name(number):
    return f"{number} ".ljust(100, "𝔸")


def join(log, number):
    applicant, email = Client(), f"crowd{number}@example.com"
    details = dict(name=long_name(number), email=email, password=PASSWORD)
    applicant.call("account/join", **details)
    code = wait_for_log(log, rf'to "{email}".*\n(?:.*\n)*?.* mail: +([a-z0-9-]+)\n')[1]
    applicant.call("account/join", code=code, **details)
    return applicant


def file_all(account, applicant):
    ids = []
    for number in range(account * 100, account * 100 + 100):
        proposal = dict(
            bearer=long_name(number), statement=LONGEST, design=DESIGNS[number % len(DESIGNS)]
        )
        ids.append(applicant.call("applications/file", proposal=proposal))
    return ids


def filing(office, id):
    summary = office.timed("cases/file", id=id)["summary"]
    return dict(id=id, proposal=summary["proposal"], since=summary["since"])


def do_the_offices_work(office, ids):
    listed = office.timed("cases/list")
    line = [case["id"] for case in listed]
    assert sorted(line) == sorted(ids) and len(line) == TOTAL
    assert listed[-1]["status"] == {"waiting": TOTAL}

    last = filing(office, line[-1])["proposal"]
    assert last["statement"] == LONGEST
    found = office.timed("search/look_up", design=last["design"])["too_close"]
    assert last["bearer"] in [rival["bearer"] for rival in found]
    assert office.timed("standard/outlook")["waiting"] == TOTAL

    assert office.timed("decisions/approve", seen=filing(office, line[0])) == 1
    clear = next(
        id for id, case in zip(line[1:], listed[1:]) if case["obstacles"] == dict(recorded=0, ahead=0)
    )
    review = dict(filing=filing(office, clear), is_clear=True)
    advice = dict(text=LONGEST, changes=[])
    office.timed("decisions/return_with_advice", seen=review, advice=advice)
    assert office.call("standard/outlook")["waiting"] == TOTAL - 2


def main():
    if "anyone_may_join = false" in JOINING.read_text():
        return Path(os.environ["SKIP_FILE"]).write_text("This office has closed joining.")

    with serving() as log, ThreadPoolExecutor(8) as pool:
        office = Client()
        office.call("account/sign_in", email="admin@example.com", password=PASSWORD)
        crowd = list(pool.map(lambda number: join(log, number), range(ACCOUNTS)))
        ids = [id for filed in pool.map(file_all, range(ACCOUNTS), crowd) for id in filed]
        do_the_offices_work(office, ids)


if __name__ == "__main__":
    main()
