#!/usr/bin/env python3
"""Runs the built server on setups of the largest size: ordinary ones, and some made to be hard."""
import json
import os
import subprocess
import time
import urllib.error
import urllib.request
from concurrent.futures import ThreadPoolExecutor
from itertools import combinations, permutations

ADMIN = "an-admin-token-for-this-script"
SENSORS, STEPS, ACTIONS, READING = 16, 128, 24, 100_000_000


def call(token, method, path, body=None, status=200):
    request = urllib.request.Request(
        os.environ["URL"] + path,
        data=None if body is None else json.dumps(body).encode(),
        headers={"Authorization": f"Bearer {token}", "Content-Type": "application/json"},
        method=method,
    )
    try:
        reply = urllib.request.urlopen(request, timeout=120)
    except urllib.error.HTTPError as refusal:
        reply = refusal
    text = reply.read()
    assert reply.status == status, (method, path, reply.status, text)
    return json.loads(text)


def wait_for_server():
    for _ in range(300):
        try:
            return call(ADMIN, "GET", "/stages")
        except OSError:
            time.sleep(0.1)
    raise SystemExit("the server didn't start")


def hire(role):
    account = call(ADMIN, "POST", "/accounts", {"name": role, "role": role}, 201)
    return call(ADMIN, "POST", f"/accounts/{account['id']}/token", status=201)["token"]


class Design:
    def __init__(self, engineer, name):
        self.engineer, self.name, self.steps, self.actions = engineer, name, [], []
        self.sensors = [
            {
                "name": f"sensor{at}",
                "device": {"low": -READING, "high": READING},
                "practice": {"low": 0, "high": READING // 2},
                "rest": 0,
            }
            for at in range(SENSORS)
        ]

    def step(self, inputs, **adjustment):
        name = f"{self.name}{len(self.steps)}".ljust(40, "_")
        stage = call(self.engineer, "POST", "/stages", {"name": name, "adjustment": adjustment}, 201)
        self.steps.append({"name": name, "stage": stage["id"], "inputs": inputs})
        return name

    def band(self, signal, low, high):
        """Returns a signal that's on from `low` up to just under `high`."""
        ends = [self.step([signal], kind="threshold", level=level) for level in [low, high]]
        return self.step(ends, kind="combine", using="difference")

    def even_sum(self, sensors, steps_left):
        """Returns twice the sum of these sensors, padded out until just `steps_left` more steps will fit."""
        terms = [self.step([f"sensor{at}"], kind="scale", percent=200) for at in sensors]
        total = terms[0]
        for term in terms[1:]:
            total = self.step([total, term], kind="combine", using="sum")
        while len(self.steps) < STEPS - steps_left:
            total = self.step([total], kind="scale", percent=100)
        return total

    def shake(self, tremor):
        for sensor in self.sensors:
            sensor["practice"]["low"] = -tremor
            sensor["tremor"] = tremor

    def action(self, signal):
        self.actions.append({"name": f"action{len(self.actions)}", "signal": signal})

    def body(self):
        return {key: getattr(self, key) for key in ["name", "sensors", "steps", "actions"]}


def sensors_for(action):
    """Returns two sensors. No other action gets the same two."""
    return [f"sensor{action % SENSORS}", f"sensor{(action + 1 + action // SENSORS) % SENSORS}"]


def ordinary(engineer):
    """Each action has a chain of its own, and every other one is out of reach."""
    design = Design(engineer, "ordinary")
    for at in range(ACTIONS):
        pair = sensors_for(at)
        signal = design.step(pair, kind="combine", using="difference")
        signal = design.step([signal], kind="flip")
        signal = design.step([signal], kind="scale", percent=200)
        for _ in range(2 if at < 8 else 1):
            signal = design.step([signal], kind="limit", low=0, high=3 * READING)
        design.action(design.step([signal], kind="threshold", level=READING // 4 + at % 2 * READING))
    return design


def hard(engineer):
    """Each action needs a sum of even numbers to be odd, which no bounds can rule out."""
    design = Design(engineer, "hard")
    total = design.even_sum(range(SENSORS), steps_left=3 * ACTIONS)
    for at in range(ACTIONS):
        odd = READING + 2 * (at // 2) + 1
        design.action(design.band(total, odd, odd + 1))
    return design


def boards(engineer, tremor):
    """Four 24-bit boards. Each has six bands on its leans, and every other one is too narrow to hold."""
    design = Design(engineer, f"boards{tremor}_")
    for sensor in design.sensors:
        sensor["device"] = {"low": 0, "high": 2**24 - 1}
        sensor.update(practice={"low": tremor, "high": 2**24 - 1 - tremor}, rest=2**23, tremor=tremor)
    for board in range(4):
        a, b, c, d = (f"sensor{4 * board + at}" for at in range(4))
        for sides in [([a, b], [c, d]), ([b, d], [a, c])]:
            sums = [design.step(side, kind="combine", using="sum") for side in sides]
            lean = design.step(sums, kind="combine", using="difference")
            for _ in range(4):
                lean = design.step([lean], kind="flip")
            for band in range(3):
                low = 4 * tremor + 1 + band * 9 * tremor
                design.action(design.band(lean, low, low + 8 * tremor + len(design.actions) % 2))
    return design


def barely_quiet(engineer):
    """Each action needs an even sum to be odd, and the shake of rest takes a long search."""
    design = Design(engineer, "quiet")
    design.shake(20)
    total = design.even_sum(range(3), steps_left=3 * ACTIONS)
    for at in range(ACTIONS):
        odd = 2 * (at % 2) - 1
        design.action(design.band(total, odd, odd + 1))
    return design


def tangled(engineer):
    """The last action is hard to decide, but only once the first has moved along with another."""
    design = Design(engineer, "tangled")
    buttons = [design.step([f"sensor{at % 8}"], kind="threshold", level=READING) for at in range(ACTIONS - 1)]
    others = buttons[1]
    for button in buttons[2:]:
        others = design.step([others, button], kind="combine", using="max")
    total = design.even_sum(range(8, SENSORS), steps_left=5)
    last = design.band(total, READING + 1, READING + 2)
    for needed in [buttons[0], others]:
        last = design.step([last, needed], kind="combine", using="min")
    for signal in buttons + [last]:
        design.action(signal)
    return design


def creeping(engineer):
    """Each action is a band on how far one sensor is past another, where a split gains only a few readings."""
    design = Design(engineer, "creeping")
    for sensor in design.sensors:
        sensor.update(device={"low": 0, "high": READING}, tremor=8)
    for at in range(ACTIONS):
        pair = sensors_for(at)
        top = design.step(pair, kind="combine", using="max")
        excess = design.step([top, pair[0]], kind="combine", using="difference")
        if at >= 16:
            excess = design.step([excess], kind="scale", percent=100)
        design.action(design.band(excess, 17, 1000))
    return design


def controllers(engineer):
    """Sticks, leans and harder presses. Returns each action's example and hold too, leaving out zeros."""
    design, expected = Design(engineer, "controllers"), []
    tremor, zone = 100_000, 3_000_000
    for sensor in design.sensors:
        sensor.update(practice=sensor["device"], tremor=tremor)

    def past(signal):
        slack = design.step([signal], kind="limit", low=-zone, high=zone)
        return design.step([signal, slack], kind="combine", using="difference")

    def add(signal, level, example, hold):
        design.action(design.step([signal], kind="threshold", level=level))
        expected.append([example, hold])

    for at in range(0, SENSORS, 2):
        a, b, half = f"sensor{at}", f"sensor{at + 1}", zone // 2
        either = design.step([past(a), past(b)], kind="combine", using="max")
        add(either, 1, {b: zone + 1}, {b: zone + 1 + tremor})
        lean = past(design.step([a, b], kind="combine", using="difference"))
        add(lean, 1, {a: half, b: -half - 1}, {a: half + tremor, b: -half - 1 - tremor})
        excess = design.step([design.step([a, b], kind="combine", using="max"), a], kind="combine", using="difference")
        for _ in range(3):
            excess = design.step([excess], kind="scale", percent=100)
        add(excess, zone, {a: -half, b: half}, {a: -half - tremor, b: half + tremor})
    return design, expected


def report_on(therapist, design):
    assert len(design.steps) == STEPS
    path = f"/setups/{call(therapist, 'POST', '/setups', design.body(), 201)['id']}"
    assert call(therapist, "PUT", path, design.body())["design"]["steps"] == design.steps
    return path, check_and_publish(therapist, path, design.name)


def check_and_publish(therapist, path, label):
    started = time.monotonic()
    report = call(therapist, "GET", path + "/report")
    print(f"{label}: {time.monotonic() - started:.2f} s")
    started, approval = time.monotonic(), {"checked": report.pop("checked")}
    if any(action["fires_at_rest"] for action in report["actions"]):
        assert call(therapist, "POST", path + "/publish", approval, 409)["code"] == "fires_at_rest"
    else:
        publication = call(therapist, "POST", path + "/publish", approval, 201)
        assert len(publication["assembly"]["stages"]) == STEPS
    print(f"  publishing: {time.monotonic() - started:.2f} s")
    return report


def take(therapist, path, actions, count=ACTIONS):
    """Expects the first `count` of the actions' suggestions to be taken, and any others left."""
    design = call(therapist, "GET", path)["design"]
    started = time.monotonic()
    reply = call(therapist, "POST", path + "/take")
    print(f"  taking: {time.monotonic() - started:.2f} s")
    moves = [{"action": each["name"], **each["suggestion"]} for each in actions if "suggestion" in each]
    assert reply == {"taken": moves[:count], "left": moves[count:]}, reply
    for move in moves[:count]:
        next(step for step in design["steps"] if step["name"] == move["step"])["level"] = move["to"]
    assert call(therapist, "GET", path)["design"] == design


def take_during_edit(therapist, path, design):
    """The edit lands while a search of several seconds is running."""
    with ThreadPoolExecutor() as pool:
        taking = pool.submit(call, therapist, "POST", path + "/take")
        time.sleep(0.3)
        call(therapist, "PUT", path, {**design.body(), "name": "edited"})
        taking.result()
    assert call(therapist, "GET", path)["design"]["name"] == "edited"


def intend_every_pair(therapist, path, design):
    """Lists each pair in both orders, which is as many as a setup may have."""
    names = [action["name"] for action in design.actions]
    call(therapist, "PUT", path, {**design.body(), "intended_pairs": list(permutations(names, 2))})
    report = check_and_publish(therapist, path, f"{design.name}, all intended")
    assert report["unintended_pairs"] == []
    assert [tuple(pair["actions"]) for pair in report["intended_pairs"]] == list(combinations(names, 2))
    return report


def add_tremor(therapist, path, design, tremor):
    """Returns the report with a tremor, once it's seen to have the verdicts of the one without."""
    design.shake(tremor)
    still = [{**sensor, "tremor": 0} for sensor in design.sensors]
    call(therapist, "PUT", path, {**design.body(), "sensors": still})
    before = call(therapist, "GET", path + "/report")
    call(therapist, "PUT", path, design.body())
    report = check_and_publish(therapist, path, f"{design.name}, tremor {tremor}")
    for part in ["actions", "unintended_pairs"]:
        for key in ["verdict", "example", "nearest", "needs"]:
            assert [each.get(key) for each in report[part]] == [each.get(key) for each in before[part]]
    return report


def check_ordinary(engineer, therapist):
    design = ordinary(engineer)
    path, report = report_on(therapist, design)
    assert [action["verdict"] for action in report["actions"]] == ["reachable", "unreachable"] * 12
    assert not any(action["fires_at_rest"] for action in report["actions"])
    for action in report["actions"][1::2]:
        assert action["suggestion"]["to"] == READING, action
    assert len(report["unintended_pairs"]) == 12 * 11 // 2
    for pair in report["unintended_pairs"]:
        fired = call(therapist, "POST", path + "/trace", {"readings": pair["example"]})["fired"]
        assert set(pair["actions"]) <= set(fired), pair

    with ThreadPoolExecutor() as pool:
        copies = pool.map(lambda _: call(engineer, "GET", "/publications/1/report"), range(4))
        assert all(copy == report for copy in copies)

    for _ in range(99):
        call(therapist, "POST", path + "/publish", status=201)
    assert len(call(engineer, "GET", "/publications?limit=100")["items"]) == 100

    intended = intend_every_pair(therapist, path, design)
    assert intended["actions"] == report["actions"]
    take(therapist, path, intended["actions"])
    assert [pair for pair in intended["intended_pairs"] if pair["verdict"] != "unreachable"] == [
        {key: pair[key] for key in ["actions", "verdict", "example"]}
        for pair in report["unintended_pairs"]
    ]

    pairs = list(permutations((action["name"] for action in design.actions), 2))
    call(therapist, "PUT", path, {**design.body(), "intended_pairs": pairs + pairs[:1]}, 400)

    actions = add_tremor(therapist, path, design, 1_000_000)["actions"]
    assert [action["hold"]["verdict"] for action in actions] == ["reachable", "unreachable"] * 12
    assert not any(action["fires_at_rest"] for action in actions)
    assert [action["suggestion"]["to"] for action in actions[1::2]] == [READING - 2_000_000] * 12
    take(therapist, path, actions)

    design.step(["sensor0"], kind="flip")
    call(therapist, "POST", "/setups", design.body(), 400)


def check_hard(engineer, therapist):
    design = hard(engineer)
    path, report = report_on(therapist, design)
    assert [action["verdict"] for action in report["actions"]] == ["undecided"] * ACTIONS
    assert not any(action["fires_at_rest"] for action in report["actions"])

    # Two actions need each odd number. They can't be cleared, so they have to be mentioned.
    assert [pair["verdict"] for pair in report["unintended_pairs"]] == ["undecided"] * (ACTIONS // 2)

    intended = intend_every_pair(therapist, path, design)["intended_pairs"]
    assert [pair for pair in intended if pair["verdict"] != "unreachable"] == report["unintended_pairs"]

    actions = add_tremor(therapist, path, design, READING // 2)["actions"]
    for action in actions:
        assert action["fires_at_rest"] and "rest_example" not in action, action
        assert action["hold"]["verdict"] != "reachable", action

    take(therapist, path, actions)
    take_during_edit(therapist, path, design)


def check_boards(engineer, therapist, tremor):
    path, report = report_on(therapist, boards(engineer, tremor))
    actions = report["actions"]
    assert not any(action["fires_at_rest"] for action in actions)
    assert [action["hold"]["verdict"] for action in actions] == ["unreachable", "reachable"] * 12
    assert [abs(action["suggestion"]["to"] - action["suggestion"]["from"]) for action in actions[::2]] == [1] * 12
    take(therapist, path, actions)
    mended = call(therapist, "GET", path + "/report")["actions"]
    assert [action["hold"]["verdict"] for action in mended] == ["reachable"] * ACTIONS


def check_barely_quiet(engineer, therapist):
    path, report = report_on(therapist, barely_quiet(engineer))
    assert not any(action["fires_at_rest"] for action in report["actions"])
    with ThreadPoolExecutor() as pool:
        list(pool.map(lambda _: call(therapist, "POST", path + "/publish", status=201), range(4)))


def check_tangled(engineer, therapist):
    path, report = report_on(therapist, tangled(engineer))
    assert ["suggestion" in action for action in report["actions"]] == [True] * (ACTIONS - 1) + [False]

    # Each later one is searched for as long as it may be, and can't be shown to be safe.
    take(therapist, path, report["actions"], count=1)


def check_creeping(engineer, therapist):
    design = creeping(engineer)
    path, report = report_on(therapist, design)
    assert not any(action["fires_at_rest"] for action in report["actions"])
    take(therapist, path, report["actions"])

    # By itself, an action has all of the work, and so its search goes deepest.
    call(therapist, "PUT", path, {**design.body(), "actions": design.actions[:1]})
    take(therapist, path, check_and_publish(therapist, path, "creeping, alone")["actions"])


def check_controllers(engineer, therapist):
    design, expected = controllers(engineer)
    path, report = report_on(therapist, design)
    for action, examples in zip(report["actions"], expected, strict=True):
        found = [action["example"], action["hold"]["example"]]
        assert [{name: at for name, at in each.items() if at} for each in found] == examples, action
        assert not action["fires_at_rest"], action
    take(therapist, path, report["actions"])


server = subprocess.Popen([os.environ["PROGRAM"]], env={**os.environ, "ADMIN_TOKEN": ADMIN})
try:
    wait_for_server()
    staff = hire("engineer"), hire("therapist")
    check_ordinary(*staff)
    check_hard(*staff)
    check_boards(*staff, 1_500)
    check_boards(*staff, 500_000)
    check_barely_quiet(*staff)
    check_tangled(*staff)
    check_creeping(*staff)
    check_controllers(*staff)
finally:
    server.terminate()
    server.wait()
