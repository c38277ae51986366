#!/usr/bin/env python3
# Runs the built program over a real socket on a hotel of 2,000 points, kills it partway, and checks
# that a second run finishes without breaking a rule. Then it does the same with a roll-back. It
# does that without radios, and with them.
import concurrent.futures
import datetime
import json
import os
import pathlib
import subprocess
import sys
import time

sys.dont_write_bytecode = True
sys.path.insert(0, str(pathlib.Path(__file__).resolve().parent.parent / "demo"))
import controller

WINGS, FLOORS, PER_FLOOR = 125, 4, 4
CHANNELS = [1, 6, 11]

site = {"old_plan": {}, "new_plan": {}, "interference": {}, "coverage": {}, "spare_channels": [13]}
for wing in range(WINGS):
    for floor in range(FLOORS):
        for place in range(PER_FLOOR):
            name = f"ap-{wing}-{floor}-{place}"
            site["old_plan"][name] = CHANNELS[(floor + place) % 3]
            site["new_plan"][name] = CHANNELS[(floor + place + 1) % 3]
            site["interference"][name] = [
                f"ap-{wing}-{f}-{p}"
                for f, p in [(floor, place - 1), (floor - 1, place), (floor - 1, place - 1)]
                if f >= 0 and p >= 0
            ]
            site["coverage"][name] = [f"room-{wing}-{floor}-{place // 2}"]

# Two wings in three are at 5 GHz, where each point wants another channel in a neighbor's block.
# Each of these has a radio, and what stands for CHANNELS in the old plan and in the new.
KINDS = [
    ({"band": "2.4", "width": 20}, [1, 5, 9], [1, 5, 9]),
    ({"band": "5", "width": 40}, [36, 44, 52], [40, 48, 56]),
    ({"band": "5", "width": 80}, [36, 52, 100], [48, 60, 104]),
]
with_radios = {**site, "old_plan": {}, "new_plan": {}, "radios": {}}
with_radios["spare_channels"] = [165, 13, 149]
for name in site["old_plan"]:
    radio, old, new = KINDS[int(name.split("-")[1]) % 3]
    with_radios["radios"][name] = radio
    with_radios["old_plan"][name] = old[CHANNELS.index(site["old_plan"][name])]
    with_radios["new_plan"][name] = new[CHANNELS.index(site["new_plan"][name])]


def check_night(site, port):
    pathlib.Path(f"site-{port}.json").write_text(json.dumps(site))
    hotel = controller.Hotel(site)
    controller.serve(hotel, port)
    url = f"http://127.0.0.1:{port}"
    settings = {**os.environ, "CONTROLLER_URL": url, "CONTROLLER_TOKEN": "placeholder"}
    until = datetime.datetime.now(datetime.timezone.utc) + datetime.timedelta(minutes=5)
    command = [os.environ["PROGRAM"], "run", f"site-{port}.json", "--until", until.isoformat()]
    command += ["--state", f"state-{port}", "--at-once", "500"]

    check_runs(hotel, command, settings, site["new_plan"])
    check_runs(hotel, command + ["--roll-back"], settings, site["old_plan"])


def check_runs(hotel, command, settings, plan):
    hotel.most_at_once = 0
    first = subprocess.Popen(command, env=settings, stderr=subprocess.DEVNULL)
    while hotel.most_at_once < 50 and first.poll() is None:
        time.sleep(0.01)
    first.kill()
    assert first.wait() == -9, "the first run ended before it was killed"

    second = subprocess.run(command, env=settings, capture_output=True, text=True)
    assert second.returncode == 0, second.stdout[-2000:] + second.stderr[-2000:]
    assert second.stdout.startswith("completed: 2000\n")
    assert hotel.violations == [], hotel.violations
    assert {name: point["channel"] for name, point in hotel.points.items()} == plan
    assert hotel.most_at_once <= 500


# The runs mostly wait, so the two hotels go side by side.
with concurrent.futures.ThreadPoolExecutor() as pool:
    first_port = int(os.environ["PORT"])
    list(pool.map(check_night, [site, with_radios], [first_port, first_port + 1]))
