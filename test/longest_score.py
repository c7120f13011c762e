#!/usr/bin/env python3
"""Takes the longest score, at the most extreme prices, through the built server to a full grading,
and then to a hold and each of its two reviews."""
import json
import os
import re
import subprocess
import time
import urllib.error
import urllib.request
import uuid
from pathlib import Path

URL = os.environ["URL"]
PAGES, SAMPLE, TOP_PRICE = 2_000, 50, 1_000_000
PASSWORD = "a-long-password"
LOG = Path("server.log")


class Person:
    def __init__(self):
        self.browser = urllib.request.build_opener(urllib.request.HTTPCookieProcessor())

    def call(self, export, **arguments):
        headers = {"content-type": "application/json", "origin": URL, "idempotency-key": uuid.uuid4().hex}
        request = urllib.request.Request(f"{URL}/_calls/{export}", json.dumps(arguments).encode(), headers)
        try:
            return json.loads(self.browser.open(request, timeout=30).read() or "null")
        except urllib.error.HTTPError as refusal:
            raise SystemExit(f"{export} was refused: {refusal.read().decode()}")

    def hand_in(self, export, score_id, grade, **remark):
        self.call("desk/set_grade", id=score_id, first=1, last=PAGES, grade=grade)
        self.call(export, id=score_id, shown=self.call("desk/open", id=score_id)["marks"], **remark)

    def count_drawn(self, score_id):
        return sum(page["is_drawn"] for page in self.call("scores/one", id=score_id)["pages"])

    def estimate(self, score_id):
        return next(row["estimate"] for row in self.call("overview/scores") if row["id"] == score_id)


def wait_for(find):
    for _ in range(300):
        try:
            if found := find():
                return found
        except OSError:
            pass
        time.sleep(0.1)
    raise SystemExit(f"Gave up waiting. The server's log:\n{LOG.read_text()}")


def signed_in(name):
    person = Person()
    person.call("account/sign_in", email=f"{name}@example.com", password=PASSWORD)
    return person


def invited(admin, name, role):
    def codes():
        return re.findall(r"/reset#(\w+)", LOG.read_text())

    earlier = len(codes())
    admin.call("people/invite", name=name, email=f"{name}@example.com", role=role)
    Person().call("reset/set_password", code=wait_for(lambda: codes()[earlier:])[0], password=PASSWORD)
    account = next(person for person in admin.call("people/list") if person["name"] == name)
    return signed_in(name), account["id"]


def settle_longest_score():
    admin = signed_in("admin")
    (ann, ann_id), (ed, ed_id) = invited(admin, "ann", "engraver"), invited(admin, "ed", "editor")
    usual = admin.call("rate_card/current")
    steep = admin.call("rate_card/update", change={"was": usual, "now": {**usual, "open": 0.01, "crowded": 10_000}})
    commission = dict(title="Ring", composer="", page_count=PAGES, sample_size=SAMPLE, engraver_id=ann_id, editor_id=ed_id)
    score_id = admin.call("commissions/add", shown_rates=steep, commission=commission)

    whole = dict(title="Ring", composer="", page_count=PAGES)
    for was, now in (whole, {**whole, "page_count": 1}), ({**whole, "page_count": 1}, whole):
        admin.call("commissions/amend", id=score_id, change={"was": was, "now": now})
    recounts = [line["recount"] for line in ann.call("scores/one", id=score_id)["history"][1:]]
    assert recounts == [{"was": PAGES, "now": 1}, {"was": 1, "now": PAGES}]
    assert [person.call("addresses/of_engraver", id=score_id) for person in (admin, ed)] == ["ann@example.com", None]

    ann.hand_in("sampling/lock", score_id, "crowded")
    assert (ann.count_drawn(score_id), ed.count_drawn(score_id)) == (0, SAMPLE)
    assert (ann.estimate(score_id), admin.estimate(score_id)) == (PAGES * TOP_PRICE, PAGES * 18_00)
    admin.call("people/set_role", id=ed_id, role="engraver")
    assert admin.call("vacancies/to_fill") == [score_id]
    assert ann.call("vacancies/on_score", id=score_id) == "held_up"
    admin.call("people/set_role", id=ed_id, role="editor")

    ed.hand_in("sampling/finish", score_id, "crowded", remark="")
    assert ann.call("scores/one", id=score_id)["fee"] == PAGES * TOP_PRICE
    assert ann.count_drawn(score_id) == SAMPLE

    ann.call("settling/ask_for_full", id=score_id, remark="")
    ed.call("desk/set_grade", id=score_id, first=1, last=PAGES, grade="open")
    assert admin.estimate(score_id) == PAGES * TOP_PRICE
    assert ed.estimate(score_id) == SAMPLE * TOP_PRICE + (PAGES - SAMPLE)
    ed.hand_in("settling/finish_full", score_id, "open", remark="")
    assert ann.call("scores/one", id=score_id)["fee"] == SAMPLE * TOP_PRICE + (PAGES - SAMPLE)

    def held_score(by_engraver, by_editor):
        held_id = admin.call("commissions/add", shown_rates=steep, commission={**commission, "tolerance": 99})
        ann.hand_in("sampling/lock", held_id, by_engraver)
        ed.hand_in("sampling/finish", held_id, by_editor, remark="")
        held = ann.call("scores/one", id=held_id)
        assert held["stage"] == "held"
        return held_id, held["gap"]["percent"], held["fee"]

    score_id, gap, fee = held_score("crowded", "open")
    assert (gap, fee) == (100 * (TOP_PRICE - 1), PAGES)
    admin.call("reviews/release", id=score_id, remark="x" * 1_000)
    ann.call("settling/accept", id=score_id)
    assert ann.call("scores/one", id=score_id)["fee"] == PAGES

    score_id, gap, fee = held_score("open", "crowded")
    assert (gap, fee) == (100, PAGES * TOP_PRICE)
    admin.call("reviews/order_full", id=score_id, reason="x" * 1_000)
    ed.hand_in("settling/finish_full", score_id, "open", remark="")
    assert ann.call("scores/one", id=score_id)["fee"] == SAMPLE * TOP_PRICE + (PAGES - SAMPLE)


if __name__ == "__main__":
    settings = {**os.environ, "SMTP": "log", "ADMIN_EMAIL": "admin@example.com", "ADMIN_PASSWORD": PASSWORD}
    with LOG.open("w") as log:
        server = subprocess.Popen([os.environ["PROGRAM"]], env=settings, stdout=log, stderr=log)
    try:
        wait_for(lambda: urllib.request.urlopen(f"{URL}/healthz", timeout=5))
        settle_longest_score()
    finally:
        server.terminate()
        server.wait()
