#!/usr/bin/env python3
"""Checks in Chromium that the canvas can be trusted. It goes by where the letters were really
drawn, and knows nothing of how the page lays a cave out."""
import unittest
import zlib

from harness import BrowserTest

# `letters` gives the point of the window at which each pillar's letter is drawn.
LETTERS = """
let written = {}
const { fillText } = CanvasRenderingContext2D.prototype
CanvasRenderingContext2D.prototype.fillText = function (text, ...place) {
  if (text == "A") written = {}
  if (/^[A-J]$/.test(text)) written[text] = this.getTransform()
  return fillText.call(this, text, ...place)
}
const letters = () => {
  const canvas = document.querySelector("canvas"), box = canvas.getBoundingClientRect()
  return Object.fromEntries(Object.entries(written).map(([letter, { e, f }]) => [letter, {
    x: box.x + e * box.width / canvas.width,
    y: box.y + f * box.height / canvas.height,
  }]))
}
"""

# `canvases` has every canvas that the page draws on, seen or not. Each frame is given the same
# time, so that ferns and bats keep still.
CANVASES = """
const canvases = new Set(), { getContext } = HTMLCanvasElement.prototype
HTMLCanvasElement.prototype.getContext = function (...options) {
  canvases.add(this)
  return getContext.apply(this, options)
}
const nextFrame = requestAnimationFrame
window.requestAnimationFrame = callback => nextFrame(() => callback(0))
"""


class ScreenTest(BrowserTest):
    def open_cave(self, name):
        # With reduced motion, the canvas keeps still.
        self.prefer_motion("reduce")
        self.browser.open_game(LETTERS)
        self.choose_cave(name)

    def choose_cave(self, name):
        self.browser.run(f"press('Caves'); await drawn(); press('{name}'); await drawn()")

    def strike(self, letter):
        self.browser.run(f"choose('{letter}'); await drawn()")

    def let_it_settle(self):
        self.browser.run("await shown('.report:not(:empty)'); await drawn()")

    def reload(self):
        self.browser.call("Page.navigate", url=self.browser.run("return location.href"))
        self.browser.run("await shown('canvas'); await drawn()")

    def picture(self):
        """A checksum of what the screen shows inside the canvas's focus ring."""
        clip = self.browser.run("""
          await drawn()
          const { x, y, width, height } = document.querySelector("canvas").getBoundingClientRect()
          return { x: x + 8, y: y + 8, width: width - 16, height: height - 16, scale: 1 }
        """)
        shot = self.browser.call("Page.captureScreenshot", clip=clip, optimizeForSpeed=True)
        return zlib.crc32(shot["data"].encode())

    def letters(self):
        return self.browser.run("await drawn(); return letters()")

    def is_surveyed(self, letter):
        return f"pillar {letter}." in "".join(self.texts(".finding, .remark"))


class Pointer(ScreenTest):
    def test_in_a_nearly_square_canvas_a_click_strikes_the_pillar_under_it(self):
        self.launch(zoom=1.5)
        self.open_cave("The Cathedral")
        for width in range(1452, 1459):
            self.browser.resize(width, 1053)
            self.click(self.letters()["D"])
            self.assertEqual(self.texts(".pillars .gone"), ["D"], width)
            if width == 1455:
                self.let_it_settle()
                self.assertEqual(self.texts(".goals dd, .report"), [
                    "0/5", "3/3", "3",
                    "Pillar D is out. 11 tiles fell in 2 waves, making 1 tall heap."])
            self.browser.run("press('Undo')")

    def test_in_a_nearly_square_canvas_a_fern_is_painted_on_the_pillar_under_it(self):
        self.launch(zoom=1.5)
        self.browser.resize(1455, 1053)
        self.open_cave("The Cathedral")
        self.open_maker()
        before = self.draft()
        self.browser.run("document.querySelector('.paint-fern input').click()")
        self.click(self.letters()["A"])
        self.assertEqual(self.verdict(), "6 tiles have no support.")
        self.assertEqual(sum(old != new for old, new in zip(before, self.draft())), 1)
        self.assertEqual("".join(self.letters()), "ABCDEFGHI")

    def sizes_to_try(self, zoom):
        """An upright page, and those whose canvas is within two screen pixels of square."""
        height = round(702 * zoom)
        self.browser.resize(2 * height, height)
        box = self.browser.run("return document.querySelector('canvas').getBoundingClientRect()"
                               ".toJSON()")
        square = round(2 * height - (box["width"] - box["height"]) * zoom)
        return [(round(413 * zoom), height)] + [(square + it, height) for it in range(-2, 3)]

    def test_at_any_zoom_and_size_the_pointer_finds_a_pillar_where_its_drawn(self):
        for zoom in [0.9, 1.1, 1.25, 1.75]:
            self.launch(zoom)
            self.open_cave("The Cathedral")
            for screen in ["game", "maker"]:
                if screen == "maker":
                    self.open_maker()
                with self.subTest(zoom=zoom, screen=screen):
                    for size in self.sizes_to_try(zoom):
                        self.browser.resize(*size)
                        letters = self.letters()
                        for letter in "AJ":
                            self.point_at(letters[letter])
                            self.assertTrue(self.is_surveyed(letter), (size, letter))

    def either_side_of_the_edge(self, letter, axis, step):
        """The last point on a line at which a mouse surveys a pillar, and the next one."""
        center = self.letters()[letter]
        along = lambda steps: center | {axis: center[axis] + steps * step}
        inside, outside = 0, 128
        while outside - inside > 1:
            middle = (inside + outside) // 2
            self.point_at(along(middle))
            inside, outside = (middle, outside) if self.is_surveyed(letter) else (inside, middle)
        return along(inside), along(outside)

    def test_at_a_pillars_very_edge_a_click_and_a_tap_pick_what_pointing_does(self):
        self.launch(zoom=3)
        self.browser.resize(2400, 1140)
        self.open_cave("The Cathedral")
        for axis, step in [("x", 1 / 3), ("x", -1 / 3), ("y", 1 / 3), ("y", -1 / 3)]:
            inside, outside = self.either_side_of_the_edge("D", axis, step)
            for point, is_on_it in [(inside, True), (outside, False)]:
                with self.subTest(axis=axis, step=step, is_on_it=is_on_it):
                    self.point_at({"x": 1, "y": 1})
                    self.tap_with_finger(point)
                    self.browser.run("await shown('.finding')")
                    self.assertEqual(self.is_surveyed("D"), is_on_it)
                with self.subTest(axis=axis, step=step, is_on_it=is_on_it):
                    self.click(point)
                    self.assertEqual(self.texts(".pillars .gone"), ["D"] if is_on_it else [])
                self.browser.run("press('Undo')")


class Picture(ScreenTest):
    def link_without(self, letter):
        """The code of the cave in play, with the tiles that striking a pillar would leave."""
        self.open_maker()
        self.click(self.letters()[letter])
        self.point_at({"x": 1, "y": 1})
        self.browser.run("await drawn(); choose('Let them fall')")
        return self.draft()

    def paste(self, code):
        self.browser.run(f"location.hash = '{code}'; await shown('.intro.made')")

    def test_a_cave_looks_the_same_whatever_was_on_the_screen_before_it(self):
        for name, letter, letters in [("A Shared Load", "B", "ABC"), ("The Prop", "A", "AB"),
                                      ("The Cathedral", "A", "ABCDEFG")]:
            self.launch()
            self.open_cave(name)
            code = self.link_without(letter)
            self.paste(code)
            self.reload()
            fresh = self.picture()
            for before, steps in {
                "the same cave with other tiles": [],
                "a collapse": [lambda: self.strike(letter)],
                "the same tiles": [lambda: self.strike(letter), self.reload],
                "the same tiles in the maker": [self.open_maker],
                "another cave": [lambda: self.choose_cave("Hairline")],
                "an upright screen": [lambda: self.browser.resize(400, 800), self.picture],
            }.items():
                with self.subTest(cave=name, before=before):
                    self.choose_cave(name)
                    for step in steps:
                        step()
                    self.paste(code)
                    self.browser.resize(1280, 800)
                    self.assertEqual("".join(self.letters()), letters)
                    self.assertEqual("".join(self.texts(".pillars button")), letters)
                    self.assertEqual(self.picture(), fresh)


class GraphicsReset(ScreenTest):
    def reset_graphics(self):
        """Restarts the GPU's process, and returns a second after the canvas has been restored."""
        self.browser.run("""
          window.restored = new Promise(resolve => document.querySelector("canvas")
            .addEventListener("contextrestored", () => setTimeout(resolve, 1000)))
        """)
        self.browser.call("Browser.crashGpuProcess")
        self.browser.run("await restored")

    def test_the_cave_and_the_draft_come_back_by_themselves(self):
        self.launch(has_gpu=True)
        self.open_cave("The Cathedral")
        self.strike("A")
        self.let_it_settle()
        before = self.picture()
        self.reset_graphics()
        with self.subTest("the cave"):
            self.assertEqual(self.picture(), before)
            self.assertEqual(self.texts(".goals dd"), ["3/5", "3/3", "3"])

        self.open_maker()
        self.click(self.letters()["A"])
        before = self.picture(), self.verdict()
        self.reset_graphics()
        with self.subTest("the draft"):
            self.assertEqual((self.picture(), self.verdict()), before)
            self.assertEqual(self.texts("header :enabled")[0], "Undo")

    def test_whichever_canvas_is_handed_back_blank_the_picture_returns(self):
        for motion in ["reduce", "no-preference"]:
            self.launch()
            self.prefer_motion(motion)
            self.browser.open_game(LETTERS + CANVASES)
            for screen in ["game", "maker"]:
                if screen == "maker":
                    self.open_maker()
                self.point_at(self.letters()["B"])
                before = self.picture()
                for index in range(self.browser.run("return canvases.size")):
                    with self.subTest(motion=motion, screen=screen, canvas=index):
                        self.browser.run(f"""
                          const canvas = [...canvases][{index}]
                          canvas.dispatchEvent(new Event("contextlost"))
                          canvas.getContext("2d").reset()
                          await drawn()
                          canvas.getContext("2d").reset()
                          canvas.dispatchEvent(new Event("contextrestored"))
                        """)
                        self.assertEqual(self.picture(), before)


if __name__ == "__main__":
    unittest.main()
