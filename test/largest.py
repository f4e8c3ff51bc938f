#!/usr/bin/env python3
"""Runs the built server on setups of the largest size: an ordinary one, and one made to be hard."""
import json
import os
import subprocess
import time
import urllib.error
import urllib.request
from concurrent.futures import ThreadPoolExecutor
from itertools import permutations

ADMIN = "an-admin-token-for-this-script"
SENSORS, STEPS, ACTIONS, READING = 16, 128, 24, 100_000_000


def call(token, method, path, body=None, status=200):
    request = urllib.request.Request(
        os.environ["URL"] + path,
        data=None if body is None else json.dumps(body).encode(),
        headers={"Authorization": f"Bearer {token}", "Content-Type": "application/json"},
        method=method,
    )
    try:
        reply = urllib.request.urlopen(request, timeout=120)
    except urllib.error.HTTPError as refusal:
        reply = refusal
    text = reply.read()
    assert reply.status == status, (method, path, reply.status, text)
    return json.loads(text)


def wait_for_server():
    for _ in range(300):
        try:
            return call(ADMIN, "GET", "/stages")
        except OSError:
            time.sleep(0.1)
    raise SystemExit("the server didn't start")


def hire(role):
    account = call(ADMIN, "POST", "/accounts", {"name": role, "role": role}, 201)
    return call(ADMIN, "POST", f"/accounts/{account['id']}/token", status=201)["token"]


class Design:
    def __init__(self, engineer, name):
        self.engineer, self.name, self.steps, self.actions = engineer, name, [], []
        self.sensors = [
            {
                "name": f"sensor{at}",
                "device": {"low": -READING, "high": READING},
                "practice": {"low": 0, "high": READING // 2},
                "rest": 0,
            }
            for at in range(SENSORS)
        ]

    def step(self, inputs, **adjustment):
        name = f"{self.name}{len(self.steps)}".ljust(40, "_")
        stage = call(self.engineer, "POST", "/stages", {"name": name, "adjustment": adjustment}, 201)
        self.steps.append({"name": name, "stage": stage["id"], "inputs": inputs})
        return name

    def action(self, signal):
        self.actions.append({"name": f"action{len(self.actions)}", "signal": signal})

    def body(self):
        return {key: getattr(self, key) for key in ["name", "sensors", "steps", "actions"]}


def ordinary(engineer):
    """Each action has a chain of its own, and every other one is out of reach."""
    design = Design(engineer, "ordinary")
    for at in range(ACTIONS):
        pair = [f"sensor{at % SENSORS}", f"sensor{(at + 1 + at // SENSORS) % SENSORS}"]
        signal = design.step(pair, kind="combine", using="difference")
        signal = design.step([signal], kind="flip")
        signal = design.step([signal], kind="scale", percent=200)
        for _ in range(2 if at < 8 else 1):
            signal = design.step([signal], kind="limit", low=0, high=3 * READING)
        design.action(design.step([signal], kind="threshold", level=READING // 4 + at % 2 * READING))
    return design


def hard(engineer):
    """Each action needs a sum of even numbers to be odd, which no bounds can rule out."""
    design = Design(engineer, "hard")
    terms = [design.step([f"sensor{at}"], kind="scale", percent=200) for at in range(SENSORS)]
    total = terms[0]
    for term in terms[1:]:
        total = design.step([total, term], kind="combine", using="sum")
    while len(design.steps) < STEPS - 3 * ACTIONS:
        total = design.step([total], kind="scale", percent=100)
    for at in range(ACTIONS):
        odd = READING + 2 * (at // 2) + 1
        ends = [design.step([total], kind="threshold", level=level) for level in [odd, odd + 1]]
        design.action(design.step(ends, kind="combine", using="difference"))
    return design


def report_on(therapist, design):
    assert len(design.steps) == STEPS
    path = f"/setups/{call(therapist, 'POST', '/setups', design.body(), 201)['id']}"
    assert call(therapist, "PUT", path, design.body())["design"]["steps"] == design.steps
    assert len(call(therapist, "POST", path + "/publish", status=201)["assembly"]["stages"]) == STEPS
    started = time.monotonic()
    report = call(therapist, "GET", path + "/report")
    print(f"{design.name}: {time.monotonic() - started:.2f} s")
    return path, report


def check_ordinary(engineer, therapist):
    design = ordinary(engineer)
    path, report = report_on(therapist, design)
    assert [action["verdict"] for action in report["actions"]] == ["reachable", "unreachable"] * 12
    for action in report["actions"][1::2]:
        assert action["suggestion"]["to"] == READING, action
    assert len(report["unintended_pairs"]) == 12 * 11 // 2
    for pair in report["unintended_pairs"]:
        fired = call(therapist, "POST", path + "/trace", {"readings": pair["example"]})["fired"]
        assert set(pair["actions"]) <= set(fired), pair

    del report["checked"]
    with ThreadPoolExecutor() as pool:
        copies = pool.map(lambda _: call(engineer, "GET", "/publications/1/report"), range(4))
        assert all(copy == report for copy in copies)

    for _ in range(99):
        call(therapist, "POST", path + "/publish", status=201)
    assert len(call(engineer, "GET", "/publications?limit=100")["items"]) == 100

    pairs = list(permutations((action["name"] for action in design.actions), 2))
    call(therapist, "PUT", path, {**design.body(), "intended_pairs": pairs})
    assert call(therapist, "GET", path + "/report")["unintended_pairs"] == []
    call(therapist, "PUT", path, {**design.body(), "intended_pairs": pairs + pairs[:1]}, 400)

    design.step(["sensor0"], kind="flip")
    call(therapist, "POST", "/setups", design.body(), 400)


def check_hard(engineer, therapist):
    _, report = report_on(therapist, hard(engineer))
    assert [action["verdict"] for action in report["actions"]] == ["undecided"] * ACTIONS

    # Two actions need each odd number. They can't be cleared, so they have to be mentioned.
    assert [pair["verdict"] for pair in report["unintended_pairs"]] == ["undecided"] * (ACTIONS // 2)


server = subprocess.Popen([os.environ["PROGRAM"]], env={**os.environ, "ADMIN_TOKEN": ADMIN})
try:
    wait_for_server()
    staff = hire("engineer"), hire("therapist")
    check_ordinary(*staff)
    check_hard(*staff)
finally:
    server.terminate()
    server.wait()
