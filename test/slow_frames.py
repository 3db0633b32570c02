#!/usr/bin/env python3
"""A true stroke gets full marks, however the browser reports the pointer's positions.

A browser sends a busy page just one event for several moves of the pointer. A page test can't cause
that, since each of its steps waits for the page. So this drives Chromium itself.
"""
import functools, http.server, json, math, os, shutil, signal, subprocess, sys, tempfile, threading, time

# Ring 3 in the first year of meadow 42, in the meadow's units.
CENTER_X, CENTER_Y, RADIUS = 658, 354, 111

# The stroke only reaches 270 degrees with its last move.
DEGREES, MOVES = 272, 120


class Browser:
    def __init__(self, program, profile):
        command = '"$0" --headless --no-sandbox --remote-debugging-pipe --window-size=1280,900'
        command += ' --user-data-dir="$1" 3<&0 4>&1 >/dev/null 2>&1'
        self.process = subprocess.Popen(
            ["sh", "-c", "exec " + command, program, profile],
            stdin=subprocess.PIPE, stdout=subprocess.PIPE,
        )
        self.last_id, self.session = 0, {}
        target = self.call("Target.createTarget", url="about:blank")
        self.session = self.call("Target.attachToTarget", flatten=True, **target)

    def send(self, method, **params):
        self.last_id += 1
        message = {"id": self.last_id, "method": method, "params": params, **self.session}
        self.process.stdin.write(json.dumps(message).encode() + b"\0")
        self.process.stdin.flush()

    def read_byte(self):
        return self.process.stdout.read(1) or sys.exit("Chromium has gone")

    def call(self, method, **params):
        self.send(method, **params)
        while True:
            reply = json.loads(b"".join(iter(self.read_byte, b"\0")))
            if reply.get("id") == self.last_id:
                return reply["result"]

    def wait_for(self, expression):
        while True:
            answer = self.call("Runtime.evaluate", expression=expression, returnByValue=True)
            if answer["result"].get("value"):
                return answer["result"]["value"]
            time.sleep(0.05)

    def close(self):
        self.process.terminate()
        self.process.wait()


def score_of_stroke(browser, address, frames):
    browser.call("Page.navigate", url=address)
    box = browser.wait_for("document.querySelector('#meadow.ready')?.getBoundingClientRect().toJSON()")

    def at(move):
        angle = math.radians(DEGREES * move / MOVES)
        x, y = CENTER_X + RADIUS * math.cos(angle), CENTER_Y + RADIUS * math.sin(angle)
        return {"x": box["x"] + x * box["width"] / 1000, "y": box["y"] + y * box["height"] / 1000}

    press = {"button": "left", "clickCount": 1}
    browser.call("Input.dispatchMouseEvent", type="mousePressed", **press, **at(0))
    for move in range(1, MOVES):
        # A move is answered once the page has had it, so those that aren't waited for share a frame.
        ends_frame = move % (MOVES // frames) == 0
        deliver = browser.call if ends_frame else browser.send
        deliver("Input.dispatchMouseEvent", type="mouseMoved", button="left", **at(move))

    # The last position comes only with the release, as that of a finger may.
    browser.call("Input.dispatchMouseEvent", type="mouseReleased", **press, **at(MOVES))
    return browser.wait_for("document.querySelector('.years b, .refusal')?.textContent")


class Site(http.server.SimpleHTTPRequestHandler):
    def log_message(self, *_):
        pass


def main():
    names = [os.environ.get("CHROME_PATH", ""), "chromium", "chromium-browser", "google-chrome"]
    program = next(filter(None, map(shutil.which, names)), None) or sys.exit("there's no Chromium")
    signal.signal(signal.SIGALRM, lambda *_: sys.exit("the page took too long"))
    signal.alarm(240)
    site = functools.partial(Site, directory=os.environ["SITE"])
    server = http.server.ThreadingHTTPServer(("127.0.0.1", 0), site)
    threading.Thread(target=server.serve_forever, daemon=True).start()

    scores = {}
    for frames in [120, 30, 8, 1]:
        with tempfile.TemporaryDirectory(ignore_cleanup_errors=True) as profile:
            browser = Browser(program, profile)
            try:
                address = f"http://127.0.0.1:{server.server_port}/?meadow=42"
                scores[frames] = score_of_stroke(browser, address, frames)
            finally:
                browser.close()
    if set(scores.values()) != {"100"}:
        sys.exit(f"a true stroke's score, by the number of frames: {scores}")


if __name__ == "__main__":
    main()
