"""Drives the built page in Chromium, for what a page test can't do, such as forcing colors or slowing
the processor. It speaks the DevTools protocol over a pipe, so it needs no library.
"""
import base64, contextlib, functools, http.server, json, os, shutil, subprocess, tempfile, threading, time
from png import read_png

SAVED_KEY = "house-in-heat"


class Files(http.server.SimpleHTTPRequestHandler):
    def log_message(self, *_):
        pass


class Tab:
    def __init__(self, to_browser, from_browser, url):
        self.to_browser, self.from_browser, self.url = to_browser, from_browser, url
        self.sent, self.unread, self.session = 0, b"", {}
        target = self.call("Target.createTarget", url="about:blank")
        self.session = self.call("Target.attachToTarget", flatten=True, **target)

    def send(self, method, **params):
        """Doesn't wait for the page, just as a finger doesn't."""
        self.sent += 1
        message = {"id": self.sent, "method": method, "params": params, **self.session}
        self.to_browser.write(json.dumps(message).encode() + b"\0")
        self.to_browser.flush()

    def call(self, method, **params):
        self.send(method, **params)
        while True:
            while b"\0" not in self.unread:
                more = self.from_browser.read(1 << 16)
                assert more, "Chromium has gone"
                self.unread += more
            text, self.unread = self.unread.split(b"\0", 1)
            reply = json.loads(text)
            assert "error" not in reply, reply
            if reply.get("id") == self.sent:
                return reply["result"]

    def value(self, script):
        reply = self.call("Runtime.evaluate", expression=script, returnByValue=True, awaitPromise=True)
        assert "exceptionDetails" not in reply, reply
        return reply["result"].get("value")

    def wait_for(self, script):
        deadline = time.monotonic() + 60
        while not self.value(f"!!({script})"):
            assert time.monotonic() < deadline, f"never true: {script}"
            time.sleep(0.05)

    def settle(self):
        """Waits until the page has heard what was sent, and drawn it."""
        self.value("new Promise(done => requestAnimationFrame(() => requestAnimationFrame(done)))")

    def open(self, saved, width, height, is_touch=False, media={}):
        self.call("Emulation.setCPUThrottlingRate", rate=1)
        self.call("Emulation.setDeviceMetricsOverride", width=width, height=height, deviceScaleFactor=1, mobile=is_touch)
        self.call("Emulation.setTouchEmulationEnabled", enabled=is_touch)
        self.call("Emulation.setEmulatedMedia", features=[{"name": k, "value": v} for k, v in media.items()])
        self.call("Page.navigate", url=f"{self.url}/icon.svg")
        self.wait_for("location.pathname == '/icon.svg'")
        self.value(f"localStorage.clear(); localStorage['{SAVED_KEY}'] = {json.dumps(json.dumps(saved))}")
        self.call("Page.navigate", url=self.url)
        self.wait_for("document.querySelector('.stage canvas')")
        self.wait_for_picture()

    def wait_for_picture(self):
        """The picture is coarse until she has been still for a moment."""
        self.settle()
        self.wait_for("document.querySelector('.stage canvas').width > 1000")
        self.settle()

    def saved(self):
        return json.loads(self.value(f"localStorage['{SAVED_KEY}']"))

    def position(self):
        """Where she stands and which way she faces, as the plan shows it."""
        return self.value("document.querySelector('.you').style.cssText")

    def boxes(self, selector):
        """Each match's left, top, width and height."""
        return self.value(f"""[...document.querySelectorAll({json.dumps(selector)})]
            .map(it => it.getBoundingClientRect()).map(it => [it.x, it.y, it.width, it.height])""")

    def middle(self, selector):
        [(x, y, width, height)] = self.boxes(selector)
        return x + width / 2, y + height / 2

    def pixels(self, box):
        """The colors that show in a box, by their places in the window."""
        x, y, width, height = map(round, box)
        clip = {"x": x, "y": y, "width": width, "height": height, "scale": 1}
        color_at = read_png(base64.b64decode(self.call("Page.captureScreenshot", clip=clip)["data"]))
        return {(x + i, y + j): color_at(i, j) for i in range(width) for j in range(height)}

    def point_at(self, x, y):
        self.call("Input.dispatchMouseEvent", type="mouseMoved", x=x, y=y)
        self.settle()

    def click_at(self, x, y, button="left"):
        self.point_at(x, y)
        for kind in "mousePressed", "mouseReleased":
            self.call("Input.dispatchMouseEvent", type=kind, x=x, y=y, button=button, clickCount=1)
        self.settle()

    def tap(self, x, y, at=None):
        """`at` is when she made it, which a busy machine may be late to pass on."""
        for kind, points in ("touchStart", [{"x": x, "y": y}]), ("touchEnd", []):
            self.send("Input.dispatchTouchEvent", type=kind, touchPoints=points, timestamp=at or time.time())


@contextlib.contextmanager
def open_tab():
    program = os.environ.get("CHROME_PATH") or os.environ.get("CHROME") or shutil.which("chromium")
    server = http.server.ThreadingHTTPServer(("127.0.0.1", 0), functools.partial(Files, directory=os.environ["SITE"]))
    threading.Thread(target=server.serve_forever, daemon=True).start()
    with tempfile.TemporaryDirectory(ignore_cleanup_errors=True) as profile:
        # Chromium reads from descriptor 3 and writes to 4. It loads nothing but our own page.
        browser = subprocess.Popen(
            ["sh", "-c", 'exec "$@" 3<&0 4>&1 </dev/null >/dev/null 2>&1', "sh", program, "--headless",
             "--no-sandbox", "--remote-debugging-pipe", f"--user-data-dir={profile}"],
            stdin=subprocess.PIPE, stdout=subprocess.PIPE, bufsize=0,
        )
        try:
            yield Tab(browser.stdin, browser.stdout, f"http://127.0.0.1:{server.server_port}")
        finally:
            browser.terminate()
            browser.wait()
