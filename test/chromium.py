"""Drives the built site in Chromium, for what page tests can't do: kill it, or force colors."""
import contextlib
import functools
import http.server
import json
import os
import select
import signal
import subprocess
import tempfile
import threading
import time

PATIENCE = 60  # Seconds. The gate runs scripts side by side, on a machine that may be slow.


class QuietHandler(http.server.SimpleHTTPRequestHandler):
    def log_message(self, *_):
        pass


@contextlib.contextmanager
def browser():
    """Serves $SITE on the loopback address, and gives a Browser that has nothing saved."""
    handler = functools.partial(QuietHandler, directory=os.environ["SITE"])
    with http.server.ThreadingHTTPServer(("127.0.0.1", 0), handler) as server:
        threading.Thread(target=server.serve_forever, daemon=True).start()
        with tempfile.TemporaryDirectory(ignore_cleanup_errors=True) as profile:
            started = Browser(profile, f"http://127.0.0.1:{server.server_port}/")
            try:
                yield started
            finally:
                started.kill()
                server.shutdown()


class Browser:
    def __init__(self, profile, address):
        self.profile, self.address = profile, address
        self.start()

    def start(self):
        # Chromium reads commands from descriptor 3, and answers on 4.
        self.process = subprocess.Popen(
            ["sh", "-c", 'exec "$@" 3<&0 4>&1 </dev/null >/dev/null 2>&1', "sh",
             os.environ.get("CHROME_PATH", "chromium"), "--headless", "--no-sandbox",
             "--no-first-run", "--remote-debugging-pipe", f"--user-data-dir={self.profile}"],
            stdin=subprocess.PIPE, stdout=subprocess.PIPE, start_new_session=True,
        )
        self.commands, self.answers = self.process.stdin, self.process.stdout
        self.unread, self.last_id = b"", 0

    def kill(self):
        """Ends all of its processes, with no chance to write anything."""
        with contextlib.suppress(ProcessLookupError):
            os.killpg(self.process.pid, signal.SIGKILL)
        self.process.wait()
        self.commands.close()
        self.answers.close()

    def quit(self):
        """Lets it write everything first."""
        self.call("Browser.close")
        self.process.wait(PATIENCE)
        self.kill()

    def call(self, method, session=None, **params):
        self.last_id += 1
        command = {"id": self.last_id, "method": method, "params": params}
        if session:
            command["sessionId"] = session
        self.commands.write(json.dumps(command).encode() + b"\0")
        self.commands.flush()
        while True:
            while b"\0" not in self.unread:
                assert select.select([self.answers], [], [], PATIENCE)[0], f"{method} hung"
                more = os.read(self.answers.fileno(), 1 << 20)
                assert more, "Chromium has gone"
                self.unread += more
            text, self.unread = self.unread.split(b"\0", 1)
            answer = json.loads(text)
            if answer.get("id") == self.last_id:
                assert "error" not in answer, (method, answer["error"])
                return answer["result"]

    def open_tab(self, **media):
        """Opens the game at 1280 by 800, with media features such as forced_colors="active"."""
        tab = Tab(self)
        tab.call("Emulation.setDeviceMetricsOverride",
                 width=1280, height=800, deviceScaleFactor=1, mobile=False)
        features = [{"name": name.replace("_", "-"), "value": media[name]} for name in media]
        tab.call("Emulation.setEmulatedMedia", features=features)
        tab.call("Page.navigate", url=self.address)
        tab.wait_for("document.querySelector('main')")
        return tab


class Tab:
    def __init__(self, browser):
        target = browser.call("Target.createTarget", url="about:blank")["targetId"]
        session = browser.call("Target.attachToTarget", targetId=target, flatten=True)["sessionId"]
        self.call = functools.partial(browser.call, session=session)

    def evaluate(self, script):
        answer = self.call("Runtime.evaluate", expression=script, returnByValue=True,
                           awaitPromise=True)
        assert "exceptionDetails" not in answer, answer
        return answer["result"].get("value")

    def wait_for(self, condition):
        deadline = time.monotonic() + PATIENCE
        while not self.evaluate(f"Boolean({condition})"):
            assert time.monotonic() < deadline, f"never true: {condition}"
            time.sleep(0.02)

    def texts(self, selector):
        return self.evaluate(f"{all_of(selector)}.map(it => it.textContent)")

    def click(self, label):
        button = (f"{all_of('button')}.find(it => "
                  f"(it.ariaLabel ?? it.textContent) == {json.dumps(label)} && !it.disabled)")
        self.wait_for(button)
        self.evaluate(f"{button}.click()")

    def play(self, *words):
        for word in words:
            for letter in word:
                self.click(letter)
            self.click("Set levels")

    def boxes(self, selector):
        """The left, top, width and height of each match that shows, in whole pixels."""
        return self.evaluate(f"""{all_of(selector)}
            .map(it => it.getBoundingClientRect()).filter(box => box.width > 0)
            .map(box => [box.x, box.y, box.width, box.height].map(Math.round))""")

    def pictures(self, boxes):
        """What's on the screen in each box, as rows of [red, green, blue]."""
        png = self.call("Page.captureScreenshot", optimizeForSpeed=True)["data"]
        return self.evaluate(f"""(async () => {{
            const bytes = Uint8Array.from(atob("{png}"), letter => letter.charCodeAt(0))
            const screen = await createImageBitmap(new Blob([bytes]))
            const pen = new OffscreenCanvas(screen.width, screen.height).getContext("2d")
            pen.drawImage(screen, 0, 0)
            return {json.dumps(boxes)}.map(([left, top, width, height]) => {{
                const {{ data }} = pen.getImageData(left, top, width, height)
                const at = index => [...data.slice(4 * index, 4 * index + 3)]
                const row = y => Array.from({{ length: width }}, (_, x) => at(y * width + x))
                return Array.from({{ length: height }}, (_, y) => row(y))
            }})
        }})()""")


def all_of(selector):
    return f"[...document.querySelectorAll({json.dumps(selector)})]"


def expect(seen, expected):
    assert seen == expected, f"saw {seen}, but expected {expected}"
