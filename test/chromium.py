"""Serves the built page and drives Chromium, for what a page test can't cause."""
import contextlib, functools, http.server, json, os, shutil, signal, subprocess, sys, tempfile, threading, time


class Refused(Exception):
    pass


class Browser:
    def __init__(self, profile):
        names = [os.environ.get("CHROME_PATH", ""), "chromium", "chromium-browser", "google-chrome"]
        program = next(filter(None, map(shutil.which, names)), None) or sys.exit("there's no Chromium")
        command = '"$0" --headless --no-sandbox --remote-debugging-pipe --window-size=1280,900'
        command += ' --user-data-dir="$1" 3<&0 4>&1 >/dev/null 2>&1'
        self.process = subprocess.Popen(
            ["sh", "-c", "exec " + command, program, profile],
            stdin=subprocess.PIPE, stdout=subprocess.PIPE,
        )
        self.last_id, self.session = 0, {}
        target = self.call("Target.createTarget", url="about:blank")
        self.session = self.call("Target.attachToTarget", flatten=True, **target)

    def send(self, method, **params):
        self.last_id += 1
        message = {"id": self.last_id, "method": method, "params": params, **self.session}
        self.process.stdin.write(json.dumps(message).encode() + b"\0")
        self.process.stdin.flush()

    def read_byte(self):
        return self.process.stdout.read(1) or sys.exit("Chromium has gone")

    def call(self, method, **params):
        self.send(method, **params)
        while True:
            reply = json.loads(b"".join(iter(self.read_byte, b"\0")))
            if reply.get("id") == self.last_id:
                if "error" in reply:
                    raise Refused(method, reply["error"]["message"])
                return reply["result"]

    def wait_for(self, expression):
        while True:
            # A page that's being left may go before it has answered.
            with contextlib.suppress(Refused):
                answer = self.call("Runtime.evaluate", expression=expression, returnByValue=True)
                if answer["result"].get("value"):
                    return answer["result"]["value"]
            time.sleep(0.05)

    def quit(self):
        """Quits as a person would."""
        self.session = {}
        self.send("Browser.close")
        self.process.wait()

    def close(self):
        self.process.terminate()
        self.process.wait()


@contextlib.contextmanager
def new_browser():
    with tempfile.TemporaryDirectory(ignore_cleanup_errors=True) as profile:
        with contextlib.closing(Browser(profile)) as browser:
            yield browser


class Site(http.server.SimpleHTTPRequestHandler):
    def log_message(self, *_):
        pass


def serve(folder, seconds):
    """Returns the site's address. The script fails if it's still running after `seconds`."""
    signal.signal(signal.SIGALRM, lambda *_: sys.exit("the page took too long"))
    signal.alarm(seconds)
    server = http.server.ThreadingHTTPServer(("127.0.0.1", 0), functools.partial(Site, directory=folder))
    threading.Thread(target=server.serve_forever, daemon=True).start()
    return f"http://127.0.0.1:{server.server_port}/"
