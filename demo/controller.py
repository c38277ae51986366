"""A pretend wireless controller, for trying the program out and for the scripts in test/.

usage: python3 demo/controller.py SITE PORT

Its points start on the site's old plan. It stops by itself after ten minutes.
"""
import collections
import http.server
import json
import sys
import threading
import time

RETUNE_SECONDS = 0.5
RANGES_AT_5_GHZ = [range(36, 65, 4), range(100, 145, 4), range(149, 166, 4)]


def taken_up(radio, channel):
    """A set that meets another just if they overlap. It's empty if the channel doesn't fit."""
    if radio is None:
        return {channel}
    if radio["band"] == "2.4":
        return set(range(channel, channel + 4)) if 1 <= channel <= 13 else set()
    size = radio["width"] // 20
    for channels in RANGES_AT_5_GHZ:
        for start in range(0, len(channels) - size + 1, size):
            if channel in channels[start : start + size]:
                return set(channels[start : start + size])
    return set()


class Hotel:
    """Where the points really are. `violations` lists the retunes that broke a rule."""

    def __init__(self, site):
        self.points = {
            name: {"channel": channel, "is_serving": True, "devices": 3, "revision": 0}
            for name, channel in site["old_plan"].items()
        }
        self.neighbors = collections.defaultdict(set)
        for name, others in site["interference"].items():
            for other in others:
                self.neighbors[name].add(other)
                self.neighbors[other].add(name)
        self.radios = site.get("radios", {})
        self.rooms = site["coverage"]
        self.covering = collections.defaultdict(set)
        for name, rooms in self.rooms.items():
            for room in rooms:
                self.covering[room].add(name)
        self.done_at = {}
        self.most_at_once = 0
        self.violations = []

    def survey(self):
        for name, done_at in list(self.done_at.items()):
            if done_at <= time.monotonic():
                point = self.points[name]
                point.update(channel=point.pop("next_channel"), is_serving=True, devices=3)
                del self.done_at[name]
        return {"points": self.points}

    def post(self, path, body):
        point = self.points[body["point"]]
        if path == "/nudge":
            point["devices"] = 0
        elif body["revision"] != point["revision"]:
            return 409
        else:
            point["revision"] += 1
            if path == "/retune":
                self.retune(body["point"], body["channel"])
        return 202

    def retune(self, name, channel):
        self.points[name].update(next_channel=channel, is_serving=False)
        self.done_at[name] = time.monotonic() + RETUNE_SECONDS
        self.most_at_once = max(self.most_at_once, len(self.done_at))
        radio = self.radios.get(name)
        mine = taken_up(radio, channel)
        if not mine or (radio and channel not in radio.get("channels", [channel])):
            self.violations.append(f"{name} doesn't support channel {channel}")
        for other in self.neighbors[name]:
            point = self.points[other]
            for held in {point["channel"], point.get("next_channel", point["channel"])}:
                theirs = taken_up(self.radios.get(other), held)
                if not theirs or mine & theirs:
                    self.violations.append(f"{name} on {channel} overlaps {other} on {held}")
        for room in self.rooms[name]:
            if not any(self.points[other]["is_serving"] for other in self.covering[room]):
                self.violations.append(f"room {room} has no point")


def serve(hotel, port):
    """Answers for `hotel` on the loopback address, until this process ends."""
    lock = threading.Lock()

    class Handler(http.server.BaseHTTPRequestHandler):
        def do_GET(self):
            with lock:
                body = json.dumps(hotel.survey()).encode()
            self.reply(200, body)

        def do_POST(self):
            body = json.loads(self.rfile.read(int(self.headers["Content-Length"])))
            with lock:
                status = hotel.post(self.path, body)
            self.reply(status, b"{}")

        def reply(self, status, body):
            self.send_response(status)
            self.send_header("Content-Length", str(len(body)))
            self.end_headers()
            self.wfile.write(body)

        def log_message(self, *_):
            pass

    class Server(http.server.ThreadingHTTPServer):
        request_queue_size = 1024

    server = Server(("127.0.0.1", port), Handler)
    threading.Thread(target=server.serve_forever, daemon=True).start()


if __name__ == "__main__":
    with open(sys.argv[1]) as file:
        serve(Hotel(json.load(file)), int(sys.argv[2]))
    time.sleep(600)
