#!/usr/bin/env python3
"""Plays the built site in Chromium, for what a page test can't do or see."""
import json
import unittest

from harness import BrowserTest, server

# Where pillar B of First Light is in a window of 1280 by 800, in play and in the maker.
PILLAR_B = {"x": 563, "y": 444}
DRAFTED_B = {"x": 449, "y": 378}

BLOCKED_STORAGE = """
Object.defineProperty(window, "localStorage", {
  get() { throw new DOMException("Access is denied", "SecurityError") },
})
"""


class PlainBrowserTest(BrowserTest):
    def setUp(self):
        super().setUp()
        self.launch()


class FirstLight(PlainBrowserTest):
    def strikes_left(self):
        return self.texts(".goals dd")[2]

    def test_a_pens_first_tap_only_looks_and_its_second_strikes(self):
        self.browser.open_game()
        self.tap_with_pen(PILLAR_B)
        self.assertEqual(self.strikes_left(), "1")
        self.assertEqual(self.texts(".finding, .forecast"),
                         ["Roof 1 thick, resting on pillar B.",
                          "Knock it out now, and 12 tiles fall."])
        self.tap_with_pen(PILLAR_B)
        self.assertEqual(self.strikes_left(), "0")

    def test_mute_cuts_off_a_sound_thats_on_its_way(self):
        # `audible` counts the sounds that haven't ended, and whose audio is still open.
        self.browser.open_game("""
          const sounds = new Set(), closed = new Set()
          const audible = () => [...sounds].filter(it => !closed.has(it.context)).length
          const { start } = AudioBufferSourceNode.prototype, { close } = AudioContext.prototype
          AudioBufferSourceNode.prototype.start = function (...args) {
            sounds.add(this)
            this.addEventListener("ended", () => sounds.delete(this))
            return start.apply(this, args)
          }
          AudioContext.prototype.close = function () {
            closed.add(this)
            return close.call(this)
          }

          const heard = shown(".wave").then(async () => {
            const before = audible()
            press("Mute")
            await drawn()
            return { before, after: audible() }
          })
        """)
        self.click(PILLAR_B)
        heard = self.browser.run("return heard")
        self.assertGreater(heard["before"], 0)
        self.assertEqual(heard["after"], 0)

    def animated_during_a_win(self, motion):
        self.prefer_motion(motion)
        self.browser.open_game("""
          const animated = new Set()
          new MutationObserver(() => {
            for (const it of document.getAnimations()) {
              if (it instanceof CSSAnimation) animated.add(it.effect.target.className)
            }
          }).observe(document, { childList: true, subtree: true })
        """)
        self.click(PILLAR_B)
        return self.browser.run("await shown('.ending'); await drawn(); return [...animated]")

    def test_the_waves_label_and_the_card_slide_in(self):
        self.assertEqual(self.animated_during_a_win("no-preference"), ["wave", "ending won"])

    def test_with_reduced_motion_nothing_slides_in(self):
        self.assertEqual(self.animated_during_a_win("reduce"), [])

    def test_with_blocked_storage_play_goes_on(self):
        self.browser.open_game(BLOCKED_STORAGE)
        self.click(PILLAR_B)
        self.browser.run("await shown('.ending.won'); press('Undo'); await drawn()")
        self.assertEqual(self.strikes_left(), "1")


def symbols_of(tiles):
    return "".join(tiles.get((2 * spot % 63, 2 * spot // 63), "a") for spot in range(662))


def largest_code():
    """Four strikes and ten pillars, in a grid that's all dug but for the rock that has to hold it.
    Each of the last four pillars has a fern beside it, so a search finds its answers late."""
    pillars = [(column, row) for row in (6, 14) for column in (12, 20, 28, 36, 44)]
    rock = [(column, row) for row in (2, 10, 18) for column in range(4, 60, 4)]
    rock += [(column, row) for row in (6, 14) for column in (6, 50, 56)]
    tiles = {(column, row): "c" for row in range(1, 20) for column in range(2, 61)}
    tiles |= {it: "a" for it in rock} | {it: "f" for it in pillars} | {(3, 1): "o"}
    tiles |= {(column - 2, row): "l" for column, row in pillars[6:]}
    return "cave1-4" + symbols_of(tiles) + ("🦇" * 24).encode().hex() + "z"


class Maker(PlainBrowserTest):
    def test_the_largest_cave_opens_from_a_pasted_link_and_is_searched_as_the_page_goes_on(self):
        self.browser.open_game()
        self.browser.run(f"location.hash = '{largest_code()}'; await shown('.intro.made')")
        self.assertEqual(self.browser.run("return [texts('aside h2')[0], location.hash]"),
                         ["🦇" * 24, ""])
        search = self.browser.run("""
          press("Caves")
          await drawn()
          choose("Make a cave")
          await shown(".verdict.pending")
          const times = [performance.now()]
          while (document.querySelector(".pending")) {
            await frame()
            times.push(performance.now())
          }
          const pause = Math.max(...times.slice(1).map((time, i) => time - times[i]))
          return { pause, length: times.at(-1) - times[0], verdict: await verdict() }
        """)
        self.assertEqual(search["verdict"], "24 answers.")
        self.assertLess(search["pause"], search["length"] / 2)

    def test_first_light_with_ten_pillars_has_its_verdict_within_five_seconds(self):
        self.browser.open_game()
        self.open_maker()
        code = list(self.draft())
        code[6] = "4"
        for column, row in [(4, 2)] + [(column, 3) for column in range(3, 17, 2)]:
            code[7 + (63 * row + column) // 2] = "f"
        text = json.dumps("".join(code))
        verdict, milliseconds = self.browser.run(f"""
          const key = "skylights-draft", began = performance.now()
          localStorage[key] = '{text}'
          dispatchEvent(new StorageEvent("storage", {{ key, storageArea: localStorage }}))
          return [await verdict(), performance.now() - began]
        """)
        self.assertEqual(verdict, "401 answers.")
        self.assertLess(milliseconds, 5000)

    def test_the_whole_grid_falls_in_two_waves_and_one_undo_puts_it_back(self):
        # Slabs 2 thick, over ten cracked pillars, and a fern and a roost that the wall holds.
        tiles = {(column, row): "d" for row in range(1, 20) for column in range(2, 61)}
        tiles |= {(column, row): "j" for row in (6, 14) for column in range(10, 60, 10)}
        tiles |= {(3, 1): "l", (5, 1): "o"}
        code = f"cave1-4{symbols_of(tiles)}z"
        self.browser.open_game(f"localStorage['skylights-draft'] = '{json.dumps(code)}'")
        self.open_maker()
        fall = self.browser.run("""
          const saved = () => JSON.parse(localStorage["skylights-draft"])
          const began = performance.now()
          choose("Let them fall")
          const said = await verdict(), milliseconds = performance.now() - began, fallen = saved()
          press("Undo")
          await drawn()
          return { said, milliseconds, fallen, undone: saved() }
        """)
        self.assertEqual((fall["fallen"].count("D"), fall["fallen"].count("j")), (382, 0))
        self.assertEqual((fall["said"], fall["undone"]), ("It can't be won.", code))
        self.assertLess(fall["milliseconds"], 5000)

    def test_only_a_plain_click_of_the_main_button_paints(self):
        self.browser.open_game()
        self.open_maker()
        ctrl = 2
        for button, modifiers, verdict, can_undo in [
                ("right", 0, "1 answer.", False), ("middle", 0, "1 answer.", False),
                ("left", ctrl, "1 answer.", False), ("left", 0, "12 tiles have no support.", True)]:
            self.click(DRAFTED_B, button, modifiers)
            self.assertEqual(self.verdict(), verdict, button)
            self.assertEqual("Undo" in self.texts("header :enabled"), can_undo)

    def test_offline_there_is_still_a_verdict(self):
        self.browser.open_game()
        server.is_offline = True
        self.addCleanup(setattr, server, "is_offline", False)
        self.open_maker()
        self.assertEqual(self.verdict(), "1 answer.")

    def test_with_no_storage_or_clipboard_the_link_is_shown_and_works(self):
        self.browser.open_game(BLOCKED_STORAGE + """
          Object.defineProperty(navigator, "clipboard", { value: undefined })
          document.execCommand = () => false
        """)
        self.open_maker()
        link, selected = self.browser.run("""
          const name = document.querySelector(".particulars input")
          name.value = "Mine"
          name.dispatchEvent(new InputEvent("input", { bubbles: true }))
          await verdict()
          choose("Copy link")
          await shown(".uncopied")
          await drawn()
          const { value, selectionStart, selectionEnd } = document.activeElement
          return [value, value.slice(selectionStart, selectionEnd)]
        """)
        self.assertEqual(selected, link)
        self.browser.call("Page.navigate", url="about:blank")
        self.browser.call("Page.navigate", url=link)
        self.assertEqual(self.browser.run("await shown('.intro.made'); return texts('aside h2')"),
                         ["Mine"])


if __name__ == "__main__":
    unittest.main()
