#!/usr/bin/env python3
"""Runs the built server, and fills one family to every limit.

The plan is made again inside each change, and other families wait for that. So this checks that the
largest plan is both right and quick, with half of its requests left out, which is the slow case.
It then gives them uneven lengths, so that the planner has to move many of them about, and it
times a tick and its Undo in the longest slot. Then it gives every request four steps, with waits,
and adds slots. With --choices, as slow/largest_choices.sh runs it, it then brings as many of the
steps forward as it can, and shortens their slots.
"""
import datetime
import http.cookiejar
import json
import os
import random
import re
import subprocess
import sys
import tempfile
import time
import urllib.request
import uuid

URL = os.environ["URL"]
PASSWORD = "a long enough password"
POSTED = []  # The requests' ids, in turn.


class Browser:
    def __init__(self):
        cookies = urllib.request.HTTPCookieProcessor(http.cookiejar.CookieJar())
        self.opener = urllib.request.build_opener(urllib.request.ProxyHandler({}), cookies)

    def call(self, export, **arguments):
        headers = {"content-type": "application/json", "origin": URL, "idempotency-key": str(uuid.uuid4())}
        request = urllib.request.Request(f"{URL}/_calls/{export}", json.dumps(arguments).encode(), headers)
        with self.opener.open(request, timeout=30) as reply:
            return json.load(reply)


def day(days_ahead):
    return str(datetime.date.today() + datetime.timedelta(days=days_ahead))


def fill_family(parent):
    """Offers 60 slots of 50 minutes, and asks for 200 things of 20. Two fit in each slot."""
    for n in range(60):
        parent.call("slots/add", free_time={"day": day(2 + n), "time": "12:00", "minutes": 50, "place": "home"})

    for n in range(8):
        parent.call("family/add_child", name=f"Kid {n}", username=f"kid{n}", password=PASSWORD)
        child = Browser()
        child.call("account/sign_in", login=f"kid{n}", password=PASSWORD)
        for _ in range(25):
            POSTED.append(child.call("asking/post", wish={"title": "Glue", "day": day(70), "time": "08:00"}))


def join(log_path):
    parent = Browser()
    details = {"name": "Mom", "email": "mom@example.com", "password": PASSWORD, "device_zone": "UTC"}
    parent.call("account/join", **details)
    for _ in range(200):
        with open(log_path) as log:
            if mailed := re.search(r"mail: +(\w{4}-\w{4}-\w{4})", log.read()):
                parent.call("account/join", code=mailed[1], **details)
                return parent
        time.sleep(0.1)
    raise TimeoutError("No code was printed.")


def one_step(minutes):
    return [{"id": 0, "place": "home", "minutes": minutes}]


def accept_all(parent, cards, steps):
    slowest = 0
    for card, to_do in zip(cards, steps):
        began = time.monotonic()
        parent.call("deciding/accept", seen=card["asked"], to_do=to_do)
        slowest = max(slowest, time.monotonic() - began)

    print(f"The slowest acceptance took {slowest * 1000:.0f} ms.")
    assert slowest < 3
    return parent.call("desk/get")


def check_largest_family(parent):
    fill_family(parent)

    desk = accept_all(parent, parent.call("desk/get")["waiting"], [one_step(20)] * 200)
    assert [len(slot["steps"]) for slot in desk["coming"]] == [2] * 60
    assert len(desk["misfits"]) == 80
    check_uneven_lengths(parent, cards_on(desk))
    check_undo(parent)
    check_steps(parent)
    if "--choices" in sys.argv:
        check_choices(parent)


def cards_on(desk):
    return [it["card"] for slot in desk["coming"] for it in slot["steps"]] + [it["card"] for it in desk["misfits"]]


def check_uneven_lengths(parent, cards):
    lengths = random.Random(1).choices([3, 5, 8, 13, 21, 34, 47], k=200)
    length_of = {card["asked"]["id"]: minutes for card, minutes in zip(cards, lengths)}
    desk = accept_all(parent, cards, map(one_step, lengths))
    assert sorted(card["asked"]["id"] for card in cards_on(desk)) == sorted(length_of)

    # Every slot suits every request, so none may have time for one that's earlier or left out.
    shortest = min(length_of[misfit["card"]["asked"]["id"]] for misfit in desk["misfits"])
    assert len(desk["coming"]) == 60
    for slot in desk["coming"]:
        held = [length_of[it["card"]["asked"]["id"]] for it in slot["steps"]]
        assert 0 <= 50 - sum(held) == slot["minutes_spare"] < shortest
        shortest = min(shortest, *held)


def check_undo(parent):
    own = parent.call("desk/get")["coming"][0]["own"]
    now = datetime.datetime.now(datetime.timezone.utc)
    begun = {**own["free_time"], "day": str(now.date()), "time": now.strftime("%H:%M"), "minutes": 720}
    parent.call("slots/change", id=own["id"], typed={"was": own["free_time"], "now": begun})
    held = parent.call("desk/get")["coming"][0]["steps"]

    began = time.monotonic()
    parent.call("deciding/finish", seen=held[0]["card"]["asked"])
    parent.call("deciding/reopen", id=held[0]["card"]["asked"]["id"])
    took = time.monotonic() - began
    print(f"A tick and its Undo took {took * 1000:.0f} ms, in a slot of {len(held)}.")
    assert took < 6
    assert parent.call("desk/get")["coming"][0]["steps"] == held


def check_steps(parent):
    for slot in parent.call("desk/get")["coming"][1:]:
        own = slot["own"]
        place = "shops" if int(own["free_time"]["day"][-2:]) % 3 == 0 else "home"
        longer = {**own["free_time"], "minutes": 100, "place": place}
        parent.call("slots/change", id=own["id"], typed={"was": own["free_time"], "now": longer})

    draw = random.Random(2)

    def step(n):
        return {
            "id": n,
            "name": "é" * 40,
            "place": draw.choice(["home", "home", "shops"]),
            "minutes": draw.choice([3, 5, 8, 13, 21, 34, 47]),
            "wait_hours": draw.choice([0, 0, 1, 72]),
        }

    cards = cards_on(parent.call("desk/get"))
    desk = accept_all(parent, cards, [[step(n) for n in range(4)] for _ in cards])
    check_order(desk)
    desk = check_adding_slots(parent, desk)

    asked = desk["coming"][0]["steps"][0]["card"]["asked"]
    for export, arguments in [
        ("desk/get", {}),
        ("week/get", {}),
        ("desk/outlook", {"id": asked["id"], "to_do": [step(n) for n in range(4)]}),
        ("deciding/tick", {"seen": asked, "step_id": 0}),
        ("deciding/untick", {"id": asked["id"], "step_id": 0}),
    ]:
        began = time.monotonic()
        parent.call(export, **arguments)
        took = time.monotonic() - began
        print(f"With 800 steps, {export} took {took * 1000:.0f} ms.")
        assert took < 3

    assert parent.call("desk/get")["coming"][0]["steps"] == desk["coming"][0]["steps"]


def check_adding_slots(parent, desk):
    """Removes ten slots, and adds them again. The first request that each affects has to gain."""
    removed = [slot["own"] for slot in desk["coming"][5::5][:10]]
    for own in removed:
        parent.call("slots/remove", seen=own)

    def left_out():
        return {it["card"]["asked"]["id"] for it in parent.call("desk/get")["misfits"]}

    slowest = 0
    for own in removed:
        before, began = left_out(), time.monotonic()
        parent.call("slots/add", free_time=own["free_time"])
        slowest = max(slowest, time.monotonic() - began)
        changed = before ^ left_out()
        assert not changed or min(changed, key=POSTED.index) in before

    print(f"With 800 steps, slots/add took up to {slowest * 1000:.0f} ms.")
    assert slowest < 3
    return parent.call("desk/get")


def planned_steps(desk):
    """Gives each step's slot and mark, by its request's id and its own."""
    return {
        (it["card"]["asked"]["id"], it["position"]): (slot["own"]["id"], it["card"]["marks"][it["position"]])
        for slot in desk["coming"]
        for it in slot["steps"]
    }


def check_choices(parent):
    slowest = {}

    def timed(export, **arguments):
        began = time.monotonic()
        reply = parent.call(export, **arguments)
        slowest[export] = max(slowest.get(export, 0), time.monotonic() - began)
        return reply

    def resize_slots(minutes):
        for slot in parent.call("desk/get")["coming"][1:]:
            was = slot["own"]["free_time"]
            timed("slots/change", id=slot["own"]["id"], typed={"was": was, "now": {**was, "minutes": minutes}})

    resize_slots(400)
    desk = parent.call("desk/get")
    asked_of = {card["asked"]["id"]: card["asked"] for card in cards_on(desk)}
    chosen = {}
    for id, step_id in planned_steps(desk):
        if listed := timed("choosing/sooner_slots", id=id, step_id=step_id):
            own = listed[-1]["own"]
            timed("choosing/choose", seen=asked_of[id], step_id=step_id, slot=own)
            chosen[id, step_id] = own["id"]

    # No choice has upset another, or cost any step its place.
    after = parent.call("desk/get")
    assert count_kept(after, chosen) == len(chosen) > 400
    assert set(planned_steps(desk)) <= set(planned_steps(after))

    (id, step_id), _ = chosen.popitem()
    timed("choosing/leave_to_app", id=id, step_id=step_id)
    resize_slots(40)
    assert count_kept(timed("desk/get"), chosen) < 100
    for export, took in slowest.items():
        print(f"With {len(chosen)} choices, {export} took up to {took * 1000:.0f} ms.")
        assert took < 3


def count_kept(desk, chosen):
    """Counts the chosen steps that are in their slots, and checks that the rest are marked as moved."""
    marks = {card["asked"]["id"]: card["marks"] for card in cards_on(desk)}
    planned = planned_steps(desk)
    kept = [step for step, slot_id in chosen.items() if planned.get(step) == (slot_id, "chosen")]
    assert all(step in kept or marks[step[0]][step[1]] == "moved" for step in chosen)
    return len(kept)


def check_order(desk):
    """Each request is placed whole or won't fit, and each step is after the wait before it."""
    free_from, placed = {}, {}
    for slot in desk["coming"]:
        free_time = slot["own"]["free_time"]
        starts = datetime.datetime.fromisoformat(f"{free_time['day']}T{free_time['time']}")
        for it in slot["steps"]:
            asked = it["card"]["asked"]
            step = asked["to_do"][it["position"]]
            assert it["position"] == placed.get(asked["id"], 0) and step["place"] == free_time["place"]
            assert starts >= free_from.get(asked["id"], starts)
            placed[asked["id"]] = it["position"] + 1
            if step["wait_hours"]:
                wait = datetime.timedelta(minutes=free_time["minutes"], hours=step["wait_hours"])
                free_from[asked["id"]] = starts + wait

    whole = [id for id, count in placed.items() if count == 4]
    misfits = [it["card"]["asked"]["id"] for it in desk["misfits"]]
    assert len(whole) > 50 and len(misfits) > 50 and len(set(whole + misfits)) == len(whole + misfits) == 200
    under_way = {it["card"]["asked"]["id"] for it in desk["coming"][0]["steps"]}
    assert set(placed) - set(whole) <= under_way


def wait_for_server():
    for _ in range(200):
        try:
            return Browser().opener.open(f"{URL}/healthz", timeout=5).close()
        except OSError:
            time.sleep(0.1)
    raise TimeoutError("The server didn't start.")


with tempfile.TemporaryDirectory() as folder, open(f"{folder}/log", "w") as server_log:
    settings = {**os.environ, "SMTP": "log", "DATA": f"{folder}/data"}
    server = subprocess.Popen([os.environ["PROGRAM"]], env=settings, stdout=server_log, stderr=server_log)
    try:
        wait_for_server()
        check_largest_family(join(server_log.name))
    finally:
        server.terminate()
        server.wait()
