# Reviews

## 2027-01-09, at 0268a87

**No bug was found.** The built site was tried in Chromium alone, with emulated touch.

- **The rules.** 400 random drafts were compared with a separate model written from the rules. They
  had cracked pillars, old rubble and thick slabs, and all reached the grid's edge. Every verdict,
  each of 284 falls and its Undo, and 71 counts and shown answers agreed. Twelve were then won from
  their links in a second browser, with a reload between strikes. 25 wild caves agreed too.
- **"Let them fall"** by mouse, double click, keys, a held Enter and touch, on ten screens from 320
  pixels wide. At 360x640 and 800x380 it's in sight, and the draft stays put as it comes and goes.
- **Text.** Names with emoji, a NUL, a byte order mark, half a surrogate pair or too many
  characters. Links that are cut short, badly escaped, not UTF-8, or after a query.
- **Storage.** Two tabs, a tab brought back by Back after another changed the draft, a full store,
  and damaged text under each key.
- **The largest caves,** with ten pillars and four strikes in the whole grid. A verdict, a link, a
  hint and a reload each took under a second.

### For the owner to decide

Each of these was seen, and could be what's wanted. Those that lose the most work come first.

1. **Should the draft outlast Clear and a reload?** Press Clear and reload. The draft is blank, and
   Undo is disabled. Clear doesn't ask first, and a draft with no answer yet has no link to keep it
   in. "Copy the cave in play", beside it, doesn't ask either.
2. **Should a draft that can't be read be set aside?** Put an unknown tile letter in the saved
   draft, as a later version might before a rollback, and open the maker. The cave in play replaces
   it, with no notice, and no copy is kept.
3. **Should a link ask before it replaces an attempt?** Strike A in the Cathedral, and open a link.
   The attempt is gone, and the browser's Back doesn't return it. Also, win a shared cave and
   reload. The page opens at a charted cave, and only the original link leads back.
4. **Should a woken roost be named?** Copy A Shared Load, paint bare floor on C and D, and let them
   fall. The verdict is just "It can't be won." The roost has bats round it, but it's red, which
   Help gives as the mark of roof with no support. Pointing at it says only "A skylight over rubble
   1 high, which is too low to hold roof.", so a screen reader is never told.
5. **Should Undo treat a new name alike everywhere?** Let the roof fall, rename the draft and Undo.
   The new name stays, though the ticket says "exactly as it was before the fall". Copy, rename and
   Undo, and the new name is lost.
6. **Should a full name refuse more typing?** With 24 characters, each one that's typed at the start
   drops one from the end, which a phone's field is too narrow to show.
