#!/usr/bin/env python3
"""Has a crowd fill the built server with the longest applications, and then does the office's work.
With 5,000 entries added, it then times the searches, and the labels on offered designs.

Only the built program shows the real memory and time at this size. To try another size, run
`PROGRAM=tmp/main PORT=9000 test/crowd.py ACCOUNTS`. One address can only add 600 accounts at once.
"""
import contextlib
import http.client
import itertools
import json
import os
import random
import re
import subprocess
import sys
import tempfile
import time
import uuid
from concurrent.futures import ThreadPoolExecutor
from pathlib import Path

ACCOUNTS = int(sys.argv[1]) if len(sys.argv) > 1 else 200
TOTAL = ACCOUNTS * 100
JOINING = Path(__file__).resolve().parent.parent / "share/joining.stet"
ENTRIES = 5000
PASSWORD = "a-password"
LONGEST = "𝔸" * 2000

COLORS = "gold silver red blue green purple black".split()
PATTERNS = "plain upright across diagonal chevron quartered crossed".split()
EMBLEMS = "star crescent cross lily rose shell crown tower key sword anchor eagle".split()
DESIGNS = [
    dict(background=background, pattern=pattern, emblem=emblem, emblem_color=color, count=count)
    for (background, color), pattern, emblem, count in itertools.product(
        itertools.permutations(COLORS, 2), PATTERNS, EMBLEMS, range(1, 7)
    )
]
random.Random(1).shuffle(DESIGNS)


class Client:
    cookie = ""

    def call(self, export, /, **arguments):
        headers = {
            "content-type": "application/json",
            "idempotency-key": uuid.uuid4().hex,
            "cookie": self.cookie,
        }
        connection = http.client.HTTPConnection("127.0.0.1", int(os.environ["PORT"]), timeout=60)
        with contextlib.closing(connection):
            body = json.dumps(arguments, ensure_ascii=False).encode()
            connection.request("POST", f"/_calls/{export}", body, headers)
            reply = connection.getresponse()
            text = reply.read()
        assert reply.status == 200, f"{export} got {reply.status}: {text[:300]}"
        if cookies := reply.headers.get_all("set-cookie"):
            self.cookie = "; ".join(cookie.split(";")[0] for cookie in cookies)
        return json.loads(text)

    def timed(self, export, /, **arguments):
        began = time.monotonic()
        result = self.call(export, **arguments)
        print(f"{export}: {time.monotonic() - began:.2f} s", flush=True)
        return result


def wait_for_log(log, pattern):
    deadline = time.monotonic() + 60
    while time.monotonic() < deadline:
        with open(log, errors="replace") as lines:
            if found := re.search(pattern, lines.read()):
                return found
        time.sleep(0.02)
    raise AssertionError(f"the server never logged {pattern}")


@contextlib.contextmanager
def serving():
    """Runs the server on an empty folder, and gives the path of its log."""
    with tempfile.TemporaryDirectory() as folder, open(f"{folder}/log", "w") as log:
        settings = dict(
            DATA=f"{folder}/data", SMTP="log", ADMIN_EMAIL="admin@example.com", ADMIN_PASSWORD=PASSWORD
        )
        server = subprocess.Popen(
            [os.environ["PROGRAM"]], env=os.environ | settings, stdout=log, stderr=log
        )
        try:
            wait_for_log(log.name, r"ready \d+")
            yield log.name
        finally:
            server.kill()
            server.wait()


def long_name(number):
    return f"{number} ".ljust(100, "𝔸")


def join(log, number):
    applicant, email = Client(), f"crowd{number}@example.com"
    details = dict(name=long_name(number), email=email, password=PASSWORD)
    applicant.call("account/join", **details)
    code = wait_for_log(log, rf'to "{email}".*\n(?:.*\n)*?.* mail: +([a-z0-9-]+)\n')[1]
    applicant.call("account/join", code=code, **details)
    return applicant


def file_all(account, applicant):
    ids = []
    for number in range(account * 100, account * 100 + 100):
        proposal = dict(
            bearer=long_name(number), statement=LONGEST, design=DESIGNS[number % len(DESIGNS)]
        )
        ids.append(applicant.call("applications/file", proposal=proposal))
    return ids


def filing(office, id):
    summary = office.timed("cases/file", id=id)["summary"]
    return dict(id=id, proposal=summary["proposal"], since=summary["since"])


def do_the_offices_work(office, ids):
    listed = office.timed("cases/list")
    line = [case["id"] for case in listed]
    assert sorted(line) == sorted(ids) and len(line) == TOTAL
    assert listed[-1]["status"] == {"waiting": TOTAL}

    last = filing(office, line[-1])["proposal"]
    assert last["statement"] == LONGEST
    found = office.timed("search/look_up", design=last["design"])["too_close"]
    assert last["bearer"] in [rival["bearer"] for rival in found]
    assert office.timed("standard/outlook")["waiting"] == TOTAL

    assert office.timed("decisions/approve", seen=filing(office, line[0])) == 1
    clear = next(
        id for id, case in zip(line[1:], listed[1:]) if case["obstacles"] == dict(recorded=0, ahead=0)
    )
    review = dict(filing=filing(office, clear), is_clear=True)
    advice = dict(text=LONGEST, changes=[])
    office.timed("decisions/return_with_advice", seen=review, advice=advice)
    assert office.call("standard/outlook")["waiting"] == TOTAL - 2


def enter(office, number):
    # These start from the far end of the designs, so that with the line's they take them all.
    arms = dict(bearer=long_name(number), source="A roll", design=DESIGNS[-1 - number])
    office.call("register/enter", arms=arms)


def within_a_second(client, export, /, **arguments):
    """Goes by the best of three tries, since other tests may be using the machine."""
    for _ in range(3):
        began = time.monotonic()
        result = client.call(export, **arguments)
        took = time.monotonic() - began
        if took < 1:
            print(f"  {export}: {took:.2f} s", flush=True)
            return result
    raise AssertionError(f"{export} took {took:.2f} s")


def time_the_searches(office, applicant):
    design = DESIGNS[-1]
    marks = [{feature: feature in kept for feature in design} for kept in [[], ["emblem"]]]

    # These two take the places of those that were decided.
    proposals = [dict(bearer="Last", statement=LONGEST, design=design, kept=kept) for kept in marks]
    ids = [applicant.call("applications/file", proposal=proposal) for proposal in proposals]
    was = 2
    for standard in range(1, 6):
        was = office.call("standard/set", change=dict(was=was, now=standard))
        for id, kept in zip(ids, marks):
            print(f"At a standard of {standard}, keeping {[it for it in kept if kept[it]]}")
            own = within_a_second(applicant, "search/look_up", design=design, kept=kept)
            desk = within_a_second(office, "search/look_up", design=design, kept=kept)
            file = within_a_second(office, "cases/file", id=id)["findings"]
            assert own["too_close"] and (own["suggestions"]["changes"] or standard > 1)
            if TOTAL + ENTRIES >= len(DESIGNS) and standard == 1:
                # Only the design that was returned is free.
                assert len(desk["suggestions"]["changes"]) == 1 or kept["emblem"]
            elif TOTAL + ENTRIES >= len(DESIGNS):
                assert desk["suggestions"] == dict(changes=[], dead_end="none_is_free")
            assert all(it in own["suggestions"]["changes"] for it in file["suggestions"]["changes"])


def differences(a, b):
    return sum(a[feature] != b[feature] for feature in a)


def set_standard(office, standard):
    was = office.call("standard/outlook")["standard"]
    office.call("standard/set", change=dict(was=was, now=standard))


def free_near(design, crowd, ids):
    """The line and the register take every design, so this withdraws those that are one change away."""
    for number, id in enumerate(ids):
        if differences(DESIGNS[number % len(DESIGNS)], design) == 1:
            applicant = crowd[number // 100]
            summary = applicant.call("applications/one", id=id)["summary"]
            if "waiting" in summary["status"]:
                seen = dict(id=id, proposal=summary["proposal"], since=summary["since"])
                applicant.call("applications/withdraw", seen=seen)


def time_the_offers(office, applicant):
    set_standard(office, 1)
    proposal = dict(bearer="Offered", statement=LONGEST, design=DESIGNS[-1])
    id = applicant.call("applications/file", proposal=proposal)
    changes = office.call("cases/file", id=id)["findings"]["suggestions"]["changes"][:3]
    assert len(changes) == 3
    review = dict(filing=filing(office, id), is_clear=False)
    office.call("decisions/return_with_advice", seen=review, advice=dict(text=LONGEST, changes=changes))

    register = [entry["design"] for entry in applicant.call("register/list")]
    for standard in range(5, 0, -1):
        set_standard(office, standard)
        print(f"Offers at a standard of {standard}")
        offers = within_a_second(applicant, "applications/offers", id=id)
        assert [len(offer["too_close"]) for offer in offers] == [
            sum(differences(design, other) < standard for other in register) for design in changes
        ]

    seen = dict(id=id, since=applicant.call("applications/one", id=id)["summary"]["since"])
    applicant.timed("applications/send_offer", seen=seen, design=changes[1])
    assert applicant.call("applications/one", id=id)["summary"]["proposal"]["design"] == changes[1]


def main():
    if "anyone_may_join = false" in JOINING.read_text():
        return Path(os.environ["SKIP_FILE"]).write_text("This office has closed joining.")

    with serving() as log, ThreadPoolExecutor(8) as pool:
        office = Client()
        office.call("account/sign_in", email="admin@example.com", password=PASSWORD)
        crowd = list(pool.map(lambda number: join(log, number), range(ACCOUNTS)))
        ids = [id for filed in pool.map(file_all, range(ACCOUNTS), crowd) for id in filed]
        do_the_offices_work(office, ids)
        list(pool.map(lambda number: enter(office, number), range(ENTRIES)))
        applicant = join(log, ACCOUNTS)
        time_the_searches(office, applicant)
        free_near(DESIGNS[-1], crowd, ids)
        time_the_offers(office, applicant)


if __name__ == "__main__":
    main()
