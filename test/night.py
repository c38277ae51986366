#!/usr/bin/env python3
# Runs the built program over a real socket on a hotel of 2,000 points, kills it partway, and checks
# that a second run finishes without breaking a rule.
import datetime
import json
import os
import pathlib
import subprocess
import sys
import time

sys.dont_write_bytecode = True
sys.path.insert(0, str(pathlib.Path(__file__).resolve().parent.parent / "demo"))
import controller

WINGS, FLOORS, PER_FLOOR = 125, 4, 4
CHANNELS = [1, 6, 11]

site = {"old_plan": {}, "new_plan": {}, "interference": {}, "coverage": {}, "spare_channels": [13]}
for wing in range(WINGS):
    for floor in range(FLOORS):
        for place in range(PER_FLOOR):
            name = f"ap-{wing}-{floor}-{place}"
            site["old_plan"][name] = CHANNELS[(floor + place) % 3]
            site["new_plan"][name] = CHANNELS[(floor + place + 1) % 3]
            site["interference"][name] = [
                f"ap-{wing}-{f}-{p}"
                for f, p in [(floor, place - 1), (floor - 1, place), (floor - 1, place - 1)]
                if f >= 0 and p >= 0
            ]
            site["coverage"][name] = [f"room-{wing}-{floor}-{place // 2}"]
pathlib.Path("site.json").write_text(json.dumps(site))

hotel = controller.Hotel(site)
controller.serve(hotel, int(os.environ["PORT"]))
settings = {**os.environ, "CONTROLLER_URL": os.environ["URL"], "CONTROLLER_TOKEN": "placeholder"}
until = datetime.datetime.now(datetime.timezone.utc) + datetime.timedelta(minutes=5)
command = [os.environ["PROGRAM"], "run", "site.json", "--until", until.isoformat()]
command += ["--state", "state", "--at-once", "500"]

first = subprocess.Popen(command, env=settings, stderr=subprocess.DEVNULL)
while hotel.most_at_once < 50 and first.poll() is None:
    time.sleep(0.01)
first.kill()
assert first.wait() == -9, "the first run ended before it was killed"

second = subprocess.run(command, env=settings, capture_output=True, text=True)
assert second.returncode == 0, second.stdout[-2000:] + second.stderr[-2000:]
assert second.stdout.startswith("completed: 2000\n")
assert hotel.violations == [], hotel.violations
assert {name: point["channel"] for name, point in hotel.points.items()} == site["new_plan"]
assert hotel.most_at_once <= 500
