#!/usr/bin/env python3
"""Plays the built site in Chromium, for what a page test can't do or see."""
import contextlib
import functools
import http.server
import json
import os
import shutil
import signal
import subprocess
import tempfile
import threading
import unittest

# Where pillar B of First Light is, in a window of 1280 by 800.
PILLAR_B = {"x": 563, "y": 444}

# This runs before the page does. `shown` waits for an element, and misses none that's brief.
HELPERS = """
const shown = selector => new Promise(resolve => {
  const look = () => document.querySelector(selector) && resolve(true)
  new MutationObserver(look).observe(document, { childList: true, subtree: true })
  look()
})
const frame = () => new Promise(requestAnimationFrame)
const drawn = () => frame().then(frame)
const texts = selector => [...document.querySelectorAll(selector)].map(it => it.textContent)
const press = label => document.querySelector(`[aria-label="${label}"]`).click()
"""


class Browser:
    """A new Chromium with one tab, driven over its DevTools pipe."""

    def __init__(self, cleanups):
        names = [os.environ.get("CHROME_PATH"), os.environ.get("CHROME"), "chromium",
                 "chromium-browser", "google-chrome", "chrome-headless-shell"]
        program = next(filter(None, (shutil.which(name) for name in names if name)))
        profile = cleanups.enter_context(tempfile.TemporaryDirectory(ignore_cleanup_errors=True))
        flags = ["--headless", "--remote-debugging-pipe", f"--user-data-dir={profile}",
                 "--no-sandbox", "--disable-background-networking"]

        # Chromium wants the pipe's ends as files 3 and 4.
        self.process = cleanups.enter_context(subprocess.Popen(
            ["sh", "-c", 'exec "$@" 3<&0 4>&1 >/dev/null 2>&1', "sh", program, *flags],
            stdin=subprocess.PIPE, stdout=subprocess.PIPE))
        cleanups.callback(self.process.terminate)
        self.session = {}
        self.calls = 0
        tab = self.call("Target.createTarget", url="about:blank")
        self.session = self.call("Target.attachToTarget", flatten=True, **tab)
        self.call("Page.enable")
        self.call("Emulation.setDeviceMetricsOverride",
                  width=1280, height=800, deviceScaleFactor=1, mobile=False)

    def receive(self):
        message = bytearray()
        while (byte := self.process.stdout.read(1)) != b"\0":
            if not byte:
                raise EOFError("Chromium has stopped")
            message += byte
        return json.loads(message)

    def call(self, method, **params):
        self.calls += 1
        request = {"id": self.calls, "method": method, "params": params, **self.session}
        self.process.stdin.write(json.dumps(request).encode() + b"\0")
        self.process.stdin.flush()
        while (reply := self.receive()).get("id") != self.calls:
            pass
        assert "error" not in reply, reply
        return reply["result"]

    def run(self, code):
        reply = self.call("Runtime.evaluate", expression=f"(async () => {{ {code} }})()",
                          awaitPromise=True, returnByValue=True)
        assert "exceptionDetails" not in reply, reply
        return reply["result"].get("value")

    def open_game(self, first=""):
        self.call("Page.addScriptToEvaluateOnNewDocument", source=HELPERS + first)
        self.call("Page.navigate", url=f"http://127.0.0.1:{server.server_port}/")
        self.run("await shown('canvas'); await drawn()")

    def tap(self, pointer):
        for kind in ["mousePressed", "mouseReleased"]:
            self.call("Input.dispatchMouseEvent", type=kind, pointerType=pointer,
                      button="left", clickCount=1, **PILLAR_B)
        self.run("await drawn()")

    def strikes_left(self):
        return self.run("return texts('.goals dd')[2]")


def give_up(*_):
    raise TimeoutError("the page never got there")


class FirstLight(unittest.TestCase):
    def setUp(self):
        signal.signal(signal.SIGALRM, give_up)
        signal.alarm(120)
        cleanups = contextlib.ExitStack()
        self.addCleanup(cleanups.close)
        self.browser = Browser(cleanups)

    def test_a_pens_first_tap_only_looks_and_its_second_strikes(self):
        self.browser.open_game()
        self.browser.tap("pen")
        self.assertEqual(self.browser.strikes_left(), "1")
        self.assertEqual(self.browser.run("return texts('.finding, .forecast')"),
                         ["Roof 1 thick, resting on pillar B.",
                          "Knock it out now, and 12 tiles fall."])
        self.browser.tap("pen")
        self.assertEqual(self.browser.strikes_left(), "0")

    def test_mute_cuts_off_a_sound_thats_on_its_way(self):
        # `audible` counts the sounds that haven't ended, and whose audio is still open.
        self.browser.open_game("""
          const sounds = new Set(), closed = new Set()
          const audible = () => [...sounds].filter(it => !closed.has(it.context)).length
          const { start } = AudioBufferSourceNode.prototype, { close } = AudioContext.prototype
          AudioBufferSourceNode.prototype.start = function (...args) {
            sounds.add(this)
            this.addEventListener("ended", () => sounds.delete(this))
            return start.apply(this, args)
          }
          AudioContext.prototype.close = function () {
            closed.add(this)
            return close.call(this)
          }

          const heard = shown(".wave").then(async () => {
            const before = audible()
            press("Mute")
            await drawn()
            return { before, after: audible() }
          })
        """)
        self.browser.tap("mouse")
        heard = self.browser.run("return heard")
        self.assertGreater(heard["before"], 0)
        self.assertEqual(heard["after"], 0)

    def animated_during_a_win(self, motion):
        self.browser.call("Emulation.setEmulatedMedia",
                          features=[{"name": "prefers-reduced-motion", "value": motion}])
        self.browser.open_game("""
          const animated = new Set()
          new MutationObserver(() => {
            for (const it of document.getAnimations()) {
              if (it instanceof CSSAnimation) animated.add(it.effect.target.className)
            }
          }).observe(document, { childList: true, subtree: true })
        """)
        self.browser.tap("mouse")
        return self.browser.run("await shown('.ending'); await drawn(); return [...animated]")

    def test_the_waves_label_and_the_card_slide_in(self):
        self.assertEqual(self.animated_during_a_win("no-preference"), ["wave", "ending won"])

    def test_with_reduced_motion_nothing_slides_in(self):
        self.assertEqual(self.animated_during_a_win("reduce"), [])

    def test_with_blocked_storage_play_goes_on(self):
        self.browser.open_game("""
          Object.defineProperty(window, "localStorage", {
            get() { throw new DOMException("Access is denied", "SecurityError") },
          })
        """)
        self.browser.tap("mouse")
        self.browser.run("await shown('.ending.won'); press('Undo'); await drawn()")
        self.assertEqual(self.browser.strikes_left(), "1")


class Site(http.server.SimpleHTTPRequestHandler):
    def log_message(self, *_):
        pass


if __name__ == "__main__":
    site = functools.partial(Site, directory=os.environ["SITE"])
    server = http.server.ThreadingHTTPServer(("127.0.0.1", 0), site)
    threading.Thread(target=server.serve_forever, daemon=True).start()
    unittest.main()
