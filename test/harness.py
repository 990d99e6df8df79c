"""Serves the built site, and drives Chromium, for the scripts beside this file."""
import contextlib
import functools
import http.server
import json
import math
import os
import pathlib
import shutil
import signal
import subprocess
import tempfile
import threading
import unittest

# This runs before the page does. `shown` waits for an element, and misses none that's brief.
HELPERS = """
const shown = selector => new Promise(resolve => {
  const look = () => document.querySelector(selector) && resolve(true)
  new MutationObserver(look)
    .observe(document, { childList: true, attributes: true, subtree: true })
  look()
})
const frame = () => new Promise(requestAnimationFrame)
const drawn = () => frame().then(frame)
const texts = selector => [...document.querySelectorAll(selector)].map(it => it.textContent)
const press = label => document.querySelector(`[aria-label="${label}"]`).click()
const choose = text => [...document.querySelectorAll("button")]
  .find(it => it.textContent == text).click()
const verdict = async () => {
  await drawn()
  await shown(".verdict:not(.pending)")
  return texts(".verdict")[0]
}
"""

# These give a canvas a GPU to lose, which is drawn in software. The last turns multisampling off,
# since with it a picture is rounded differently whenever a busy GPU draws it in two passes.
GPU_FLAGS = ["--enable-gpu", "--use-angle=swiftshader", "--enable-unsafe-swiftshader",
             "--ignore-gpu-blocklist", "--enable-gpu-rasterization", "--msaa_is_slow"]


class Browser:
    """A new Chromium with one tab, driven over its DevTools pipe."""

    def __init__(self, cleanups, zoom, has_gpu):
        names = [os.environ.get("CHROME_PATH"), os.environ.get("CHROME"), "chromium",
                 "chromium-browser", "google-chrome", "chrome-headless-shell"]
        program = next(filter(None, (shutil.which(name) for name in names if name)))
        profile = cleanups.enter_context(tempfile.TemporaryDirectory(ignore_cleanup_errors=True))

        # Only the browser's own zoom gives an element a width that isn't a whole number of pixels.
        preferences = pathlib.Path(profile, "Default", "Preferences")
        preferences.parent.mkdir()
        preferences.write_text(
            json.dumps({"partition": {"default_zoom_level": {"x": math.log(zoom, 1.2)}}}))
        flags = ["--headless", "--remote-debugging-pipe", f"--user-data-dir={profile}",
                 "--no-sandbox", "--disable-background-networking", *(GPU_FLAGS if has_gpu else [])]

        # Chromium wants the pipe's ends as files 3 and 4.
        self.process = cleanups.enter_context(subprocess.Popen(
            ["sh", "-c", 'exec "$@" 3<&0 4>&1 >/dev/null 2>&1', "sh", program, *flags],
            stdin=subprocess.PIPE, stdout=subprocess.PIPE))
        cleanups.callback(self.process.terminate)
        self.session = {}
        self.calls = 0
        tab = self.call("Target.createTarget", url="about:blank")
        self.session = self.call("Target.attachToTarget", flatten=True, **tab)
        self.call("Page.enable")
        self.resize(1280, 800)

    def resize(self, width, height):
        """Sets the page's size in screen pixels, whatever the zoom."""
        self.call("Emulation.setDeviceMetricsOverride",
                  width=width, height=height, deviceScaleFactor=1, mobile=False)

    def receive(self):
        message = bytearray()
        while (byte := self.process.stdout.read(1)) != b"\0":
            if not byte:
                raise EOFError("Chromium has stopped")
            message += byte
        return json.loads(message)

    def call(self, method, **params):
        self.calls += 1
        request = {"id": self.calls, "method": method, "params": params, **self.session}
        self.process.stdin.write(json.dumps(request).encode() + b"\0")
        self.process.stdin.flush()
        while (reply := self.receive()).get("id") != self.calls:
            pass
        assert "error" not in reply, reply
        return reply["result"]

    def run(self, code):
        reply = self.call("Runtime.evaluate", expression=f"(async () => {{ {code} }})()",
                          awaitPromise=True, returnByValue=True)
        assert "exceptionDetails" not in reply, reply
        return reply["result"].get("value")

    def open_game(self, first=""):
        self.call("Page.addScriptToEvaluateOnNewDocument", source=HELPERS + first)
        self.call("Page.navigate", url=f"http://127.0.0.1:{server.server_port}/")
        self.run("await shown('canvas'); await drawn()")


def give_up(*_):
    raise TimeoutError("the page never got there")


class BrowserTest(unittest.TestCase):
    def setUp(self):
        signal.signal(signal.SIGALRM, give_up)
        signal.alarm(120)
        self.cleanups = contextlib.ExitStack()
        self.addCleanup(self.cleanups.close)

    def launch(self, zoom=1, has_gpu=False):
        """Starts a browser in place of any that this test had."""
        self.cleanups.close()
        self.browser = Browser(self.cleanups, zoom, has_gpu)

    def prefer_motion(self, motion):
        self.browser.call("Emulation.setEmulatedMedia",
                          features=[{"name": "prefers-reduced-motion", "value": motion}])

    def open_maker(self):
        self.browser.run("press('Caves'); await drawn(); choose('Make a cave'); await drawn()")

    def texts(self, selector):
        return self.browser.run(f"await drawn(); return texts('{selector}')")

    def verdict(self):
        return self.browser.run("return verdict()")

    def draft(self):
        return json.loads(self.browser.run("return localStorage['skylights-draft']"))

    def point_at(self, point):
        self.browser.call("Input.dispatchMouseEvent", type="mouseMoved", **point)

    def press_and_release(self, point, **options):
        for kind in ["mousePressed", "mouseReleased"]:
            self.browser.call("Input.dispatchMouseEvent",
                              type=kind, clickCount=1, **point, **options)

    def click(self, point, button="left", modifiers=0):
        self.point_at(point)
        self.press_and_release(point, button=button, modifiers=modifiers)

    def tap_with_pen(self, point):
        """This pen doesn't hover first."""
        self.press_and_release(point, button="left", pointerType="pen")

    def tap_with_finger(self, point):
        self.browser.call("Input.dispatchTouchEvent", type="touchStart", touchPoints=[point])
        self.browser.call("Input.dispatchTouchEvent", type="touchEnd", touchPoints=[])


class Site(http.server.SimpleHTTPRequestHandler):
    def do_GET(self):
        if not server.is_offline:
            super().do_GET()

    def log_message(self, *_):
        pass


server = http.server.ThreadingHTTPServer(
    ("127.0.0.1", 0), functools.partial(Site, directory=os.environ["SITE"]))
server.is_offline = False
threading.Thread(target=server.serve_forever, daemon=True).start()
