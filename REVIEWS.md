# Reviews

## 2027-01-09, at 0268a87

**No bug was found.** The built site was tried in Chromium alone, with emulated touch.

- **The rules.** 400 random drafts were compared with a separate model written from the rules. They
  had cracked pillars, old rubble and thick slabs, and all reached the grid's edge. Every verdict,
  each of 284 falls and its Undo, and 71 counts and shown answers agreed. Twelve were then won from
  their links in a second browser, with a reload between strikes. 25 wild caves agreed too.
- **"Let them fall"** by mouse, double click, keys, a held Enter and touch, on ten screens from 320
  pixels wide. At 360x640 and 800x380 it's in sight, and the draft stays put as it comes and goes.
- **Text.** Names with emoji, a NUL, a byte order mark, half a surrogate pair or too many
  characters. Links that are cut short, badly escaped, not UTF-8, or after a query.
- **Storage.** Two tabs, a tab brought back by Back after another changed the draft, a full store,
  and damaged text under each key.
- **The largest caves,** with ten pillars and four strikes in the whole grid. A verdict, a link, a
  hint and a reload each took under a second.

### For the owner to decide

Each of these was seen, and could be what's wanted. Those that lose the most work come first.

1. **Should the draft outlast Clear and a reload?** Press Clear and reload. The draft is blank, and
   Undo is disabled. Clear doesn't ask first, and a draft with no answer yet has no link to keep it
   in. "Copy the cave in play", beside it, doesn't ask either.
2. **Should a draft that can't be read be set aside?** Put an unknown tile letter in the saved
   draft, as a later version might before a rollback, and open the maker. The cave in play replaces
   it, with no notice, and no copy is kept.
3. **Should a link ask before it replaces an attempt?** Strike A in the Cathedral, and open a link.
   The attempt is gone, and the browser's Back doesn't return it. Also, win a shared cave and
   reload. The page opens at a charted cave, and only the original link leads back.
4. **Should a woken roost be named?** Copy A Shared Load, paint bare floor on C and D, and let them
   fall. The verdict is just "It can't be won." The roost has bats round it, but it's red, which
   Help gives as the mark of roof with no support. Pointing at it says only "A skylight over rubble
   1 high, which is too low to hold roof.", so a screen reader is never told.
5. **Should Undo treat a new name alike everywhere?** Let the roof fall, rename the draft and Undo.
   The new name stays, though the ticket says "exactly as it was before the fall". Copy, rename and
   Undo, and the new name is lost.
6. **Should a full name refuse more typing?** With 24 characters, each one that's typed at the start
   drops one from the end, which a phone's field is too narrow to show.

## 2027-01-09, again, at a2f05bc

**Four bugs were found,** all in the canvas and the pointer. None loses saved work, and no rule of
the roof was seen to fail. The built site was tried in Chromium alone, where the last review hadn't.

- **Play in the twelve charted caves,** by mouse and by emulated touch, with Undo and a turned
  screen. 96 random strikes, with their forecasts, reports, goals and endings, and 768 surveys
  agreed with a separate model of the rules.
- **The canvas:** page zoom, fractional pixel ratios, nearly square windows, a lost graphics
  context, forced colors, and one cave in place of another that looks the same.
- **Input:** double clicks on buttons that give way to something else, a held Enter on a lettered
  button, shortcuts with modifiers, a name composed by an input method, and a drag that ends off the
  draft or under a dialog.
- **The search,** with its script missing, wrong or stalled. Opening and leaving the maker 120 times
  left no extra drawing or elements behind.

### Bugs, worst first

1. **In a nearly square canvas, a click strikes the wrong pillar.** Zoom the browser to 150%, with a
   window whose page is 1455x1053 screen pixels (970x702 CSS pixels). Open the Cathedral, and click
   pillar D on the canvas.
   - It should strike D, since README.md says "Point at a pillar … and click to knock it out". It
     does at 968x702 and 972x702.
   - The report is "Pillar J is out. 22 tiles fell in 2 waves." Pointing is wrong all over the cave:
     E and F give no survey, and a click on plain roof can use a strike. In the maker, a fern that's
     painted on A lands in the rock, two rows up.
   - It takes one exact width for a given height, and was also seen at 110%, 125% and 175%. It
     wasn't seen at 100% on a plain screen. It was seen with real page zoom, set by the profile's
     `partition.default_zoom_level`.
2. **A link's pillars can be drawn with the last cave's letters.** Do the ticket's case 1, copy the
   link, and go back to the game. In A Shared Load, strike B and then C, and Undo once. Paste the
   link into that tab.
   - The pillars should be drawn as A, B and C, since the ticket has them "lettered afresh", and the
     buttons and the survey call them that.
   - They're drawn as A, C and D. Pointing at the one marked C says "resting on pillar B", and the
     button C knocks out the one marked D.
   - Striking B and reloading before the paste does the same. A new tab is right, and a reload
     mends it.
3. **After the browser resets its graphics, the cave is invisible.** Open any cave with an
   accelerated canvas, and restart the GPU process, as a driver's reset would. Here that was
   DevTools' `Browser.crashGpuProcess`, with `--enable-gpu --use-angle=swiftshader
   --enable-unsafe-swiftshader --ignore-gpu-blocklist --enable-gpu-rasterization`.
   - The cave should be drawn again once the browser has restored the canvas, which it did.
   - The rock, the roof and the pillars were still missing 15 seconds later. Only ferns, bats, marks
     and daylight show, on black. Pointing and a hint don't mend it, though a strike does. In the
     maker, the whole draft goes.
4. **A double click on "Make a cave" paints the draft.** At 1920x1080 or 1440x900, open Caves and
   double-click "Make a cave".
   - The draft should open as it was left, since nothing was done to it. A double click on a cave's
     card doesn't strike the pillar that appears under it.
   - The tile under the button is painted and saved. In a copy of A Shared Load, that digs a lone
     tile in the rock, and the verdict stays "2 answers.", so it's easy to miss. At 1280x800 nothing
     changes.

### For the owner to decide

These are in addition to the six above.

7. **Should the chosen brush show in forced colors?** With those on, as in Windows' contrast themes,
   all thirteen brushes look unchosen after a click on one.
8. **Should the ending's card leave the cave in sight on a phone?** At 800x380, strike A in First
   Light. The card covers nearly half of the cave, including the roost that woke, and can't be put
   aside without taking the strike back or starting over.
9. **Should the verdict wait on a stalled connection?** If the request for the search's script
   hangs, "Searching for answers…" stays, with no "Play it" or "Copy link", until the request fails.
   That was 40 seconds here. Offline, the verdict does come.

### What came of it

The four bugs are fixed. The owner answered question 8: the card now covers no tile. For the other
eight, the program stays as it is, and README.md gives its limits.
