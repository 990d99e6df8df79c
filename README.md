# Skylights in the Lava Tube

This is a puzzle for a web browser. You look down through the roof of a lava cave, where ferns need
daylight and bats need the dark. You knock out a few pillars, in the right order, so that the roof
falls over every fern and stays up over every roost. Twelve charted caves teach one idea at a time,
and there's no end to the wild ones. You can also make a cave, and send it to a friend as a link.

## The roof's rules

1. The roof is made of hexagonal tiles. A tile holds only while it's within two steps of a wall, a
   pillar or a tall heap, going through unbroken roof. The darker tiles are held by a wall, so they
   never fall.
2. All the unsupported tiles fall together, as one wave. A heap can't save the tiles that fall with
   it, but it does count in the next wave.
3. A fallen tile adds exactly its thickness, from 1 to 3, to the rubble below. A heap is tall at 3.
   A pillar leaves no rubble.
4. A cracked pillar snaps when a slab lands within three tiles of it, whatever lies between. Nothing
   else can start a second wave. The first six caves have none.
5. A fern is lit, or a roost is woken, when the tile right over it falls. You win when every fern is
   lit and no roost is woken. You lose when a roost wakes or your strikes run out.

## Run it, and win a first cave

The game is written in Stet, and needs Node 22.15 or later. Run this in the project's folder, and
open http://127.0.0.1:8080.

    stet run --watch

The first cave is First Light, and it allows one strike. Here is its hall before and after the
winning one. `#` is rock, `.` is roof, `f` is a fern, `b` is the roost, and `A` and `B` are pillars.
`o` is a new skylight, and `F` is a fern under one.

    . . . . . . . . . . # # #        . . . . . . . . . . # # #
     # . . . . . . . . . # .          # . . . . . o o . . # .
    # . . . A . . . . . . . .        # . . . A . . o o . . . .
     # . . . . . B f . . . .          # . . . . . o F o . . .
    . . . . b . . . . . . # #        . . . . b . o o o . . # #
     . . . . . f . . . . # #          . . . . . F o . . . # #
    # # # . . . . . . . . # #        # # # . . . . . . . . # #

1. Point at the roost. The survey traces its path to a support, and says "Roof 1 thick, over a
   roost. Held by pillar A, 2 tiles away." So A has to stay.
2. Point at pillar B. The survey marks the first wave, and says "Knock it out now, and 12 tiles
   fall."
3. Click B. The roof comes down over both ferns, and a card says "Daylight!"
4. Choose "Next cave", which is A Shared Load.

With a finger or a pen, tap a pillar once to look and again to strike. The lettered buttons strike
at once. With a keyboard, Tab to the cave, move with the arrows, and strike with Enter or Space. Z
undoes, R restarts, H gives a hint, C lists the caves, M mutes and ? explains.

## Make a cave, and share it

1. Open Caves, and choose "Make a cave". You have one draft, which begins as a copy of the cave in
   play as it started. For A Shared Load, the verdict is "2 answers."
2. The brush is Bare floor, so click pillar B to paint it away. Nothing falls while you paint, and
   the verdict is now "10 tiles have no support."
3. Choose "Let them fall". Those tiles become skylights, and the verdict is "3 answers."
4. Choose "Play it" to try the cave, or "Copy link" to send it. Whoever opens the link can win by
   knocking out A.

A link holds the whole cave after its `#`, so no server stores it. Your friend only has to be able
to reach the site, which `stet release` writes to site/dist.

## What must always hold

- The roof follows its rules, and pointing at any standing tile in play shows a real path to its
  support. A draft's roof that's let fall drops the same tiles, and snaps the same pillars, as play
  would.
- The tile that's seen under the pointer is the one that's surveyed, struck or painted, at any size
  and zoom.
- The canvas shows the cave that's being played or made, with the letters that its buttons and
  survey use, whatever was drawn before. If the browser resets its graphics, it comes back by
  itself.
- A hint names a strike that leads to a win, or says that there's none. A verdict that shows is true
  of the draft that shows.
- Every cave that can be played stands by itself, and can be won from its start. Each answer to a
  wild one takes three strikes, and fails if they're made backward. A made one keeps the maker's
  limits, whether it came from the maker, a link or a save.
- An attempt that comes back is exactly the one that was left, and a link gives exactly the cave
  that was shared, with its name and its strikes.
- Whatever the browser has stored, the page opens at a position that legal strikes can reach. Only
  winning a charted cave marks it finished, so coming back never does.
- Making a cave never changes your attempt, and opening the maker never changes a draft that can be
  read.
- One Undo gives back the draft's tiles exactly as they were before a stroke, a fall, a Clear or a
  Copy. It keeps a name or strikes that were changed since, unless it's undoing a Copy.

## What's proved

`stet prove` proves the following for every draft, and for every cave that stands by itself and has
only rock at the grid's edge. No other cave can be played.

- **A wave** drops exactly the tiles that had no support, adds exactly their thickness to the
  rubble, and snaps exactly the cracked pillars that are near them. Fallen roof stays down, and the
  darker tiles never fall. A collapse always ends, and then every standing tile has a support.
- **A survey** finds a real path to a support exactly when there is one. In play, it's a shortest
  one.
- **A strike** removes the chosen pillar and uses one strike, and any other change comes from its
  waves. It's refused just when there's no pillar there or the attempt is over. Winning and losing
  follow rule 5.
- **An attempt** is always at the position that its strikes lead to. Its saved text gives back the
  very same attempt, unless it was won. Any other text gives a whole, legal attempt or none. A cave
  is marked finished only just after a strike.
- **A hint's** strike leaves the bats asleep and the cave winnable, and there's no such strike only
  when there's no way left to win.
- **A wild cave** has a roost, two ferns or more, and answers as promised above. Each candidate is
  checked as it's made, and what's proved is that this check is right.
- **A draft** keeps the limits, and painting a tile changes no other. Without one of a game's
  pillars, it falls to the very cave that striking that pillar leaves. Its verdict is true of it,
  with an exact count and the right answer to show, even if it changed during the search.
- **A link's code** is under 900 characters and gives back the very same draft, and one that's cut
  short gives none. It can be played exactly when its verdict has answers, and then plays as those
  tiles and strikes.
- **A made cave** that's played, wherever it came from, stands by itself, keeps the limits, has a
  fern and a roost, can be won, and isn't already over.
- **The lists that the page is given** are exact. Those are a forecast's tiles and pillars, each
  wave's changes, a report's fallen tiles and heaps, and the cave's ferns and roosts.

The proofs are about calls that return, so they don't rule out a panic or a slow search.

## What's only tested

`stet test` runs the tests, many of them in Chromium. `stet test --scripts` adds the scripts in
test/, which need Python 3.10 or later. Only these tests cover the following.

- They read back the words, the pictures, the pillars' letters and the counts of lit ferns and dark
  roosts, and check the layout on screens from 320 pixels wide.
- They check which tile a click, tap, drag or arrow picks, and what each button, key and brush does.
  That includes the maker's Undo, "Let them fall", double clicks and a made cave's name.
- They save to the browser and read back, with two tabs, a full store and damaged text, and get a
  code into a link and out of the address. They check that only a charted cave's win finishes it.
- They show that each charted cave has just one answer, which works in either order in the second,
  and that a wild cave turns up within a few tries. Checksums and written-out codes keep later
  versions reading the same caves from saves and links.
- They check the definitions that the claims share with the code, which are a support, the numbers
  in the roof's rules, the grid's distances and the tiles that a draft can have. Waves are also
  compared with a separate, plain model.
- The scripts try what a page test can't, such as a pen, zoom, blocked storage, muting, the largest
  caves and a reset of the graphics.

Stet's pages are experimental, and this one has only been tried in Chromium, with emulated touch and
a GPU that's drawn in software. Nobody has listened to the sound.

## The finer rules

**In play**

- A hint shows at the top of the cave, only while the roof is at rest and the attempt isn't over.
- On a phone, from 360x640 upright or 800x380 on its side, the cave, its goals, the survey and the
  last report are in sight together. In the maker, so are the draft, the brushes and the verdict. A
  survey moves no control, and the draft stays put.
- The ending's card covers no tile and doesn't move the cave on the page. From those sizes up it's
  in sight with the goals and the whole cave, and the page scrolls back to the goals if it has to.
- If the card or "Let them fall" goes while it has the focus, the canvas gets the focus. A key
  that's held down doesn't strike or paint again.
- The arrows stop at rock, but in a made cave they cross it to reach another chamber.
- With reduced motion, the canvas keeps still and shows each wave as it ends up.

**In the maker**

- A double click or tap only opens the maker. A press does nothing if it comes within half a second
  and 40 CSS pixels of the click that opened it, with no press elsewhere in between.
- A click, a drag or Enter paints any tile but the grid's edge. A slab has one thing under it at
  most. Painting a thing keeps the thickness, and painting a thickness keeps the thing. Over rock or
  a skylight, the roof starts anew, 1 thick. "Just look" paints nothing, so that a finger can
  survey.
- The limits are ten pillars, 1 to 4 strikes, and a name of 24 Unicode code points. A blank name
  plays as "A nameless cave". An edit that changes nothing has no Undo.
- "Let them fall" shows just while some tiles have no support, and brings every wave down at once.
  A fern under them starts lit. A roost is woken, and the cave can't be won until it's painted over.
- The verdict is the first of these that applies: some tiles have no support, it needs a fern and a
  roost, every fern is already lit, it can't be won, or it has so many answers. Each order of
  strikes counts. "Show answer" names the shortest, alphabetically first in a tie, until the draft
  changes.
- "Play it" and "Copy link" need an answer, and each takes a copy that later painting doesn't
  change. A cave that came from "Play it" has a button back to the maker.
- Opening a link starts its cave in place of the attempt, and takes it out of the address. Anything
  else after a `#` changes nothing, and gets a notice that stays until it's dismissed.

**In the browser's storage**

- The browser remembers the finished caves, Mute, your attempt, your draft and the latest wild cave,
  which Caves offers by name. Each change is kept at once, even while a collapse is showing.
- The page opens at the attempt that changed last in any tab, with its roof at rest, its Undo, and
  its card if it was lost. If that was won, is damaged or breaks a rule, the page opens at the first
  unfinished cave. Choosing a cave starts it afresh.
- Play in one tab never changes the cave in another, but the draft is the same in every tab. Its
  Undo lasts until a reload, or until another tab changes it.
- With full or blocked storage, everything goes on. The page says so if a win, Mute or the draft
  can't be saved, and a reload brings back the last draft that could be. If an attempt can't be
  saved, the earlier one is dropped with no notice, so that a stale position never comes back.

## Known limits

- Clear, Copy, Restart, choosing a cave and opening a link don't ask first.
- A saved draft that can't be read is replaced by a copy of the cave in play.
- No words name a roost that a draft's fall woke.
- Typing into a full name drops its end.
- The chosen brush isn't marked in forced colors.
- A stalled connection delays the verdict.
- A made cave is checked again whenever it starts or comes back. For the largest, that holds up the
  page for about a second, as a hint does.

## The code

| In site/src/ | What it has |
|-|-|
| rules/ | The grid, support, collapses, a game and its solver |
| caves/ | The charted caves, the generator of wild ones, and the check of made ones |
| making/ | A draft, its edits and their history, its verdict and its code |
| attempt | A cave, and the strikes that have been made in it |
| scene, survey, wording, layout, cursor | Plain functions that work out what to show |
| play, hint, progress, sound, link | The state of play, and what's saved or shared |
| maker, editor, judge | Whether the maker is open, the saved draft, and its verdict's search |
| app, board, panel, inspector, ending, atlas, help | The page, and the game's views |
| easel, bench | The maker's views |
| tile_canvas, aim, drawing/ | What both canvases share: the keys, the picked tile and the drawing |
| double_press | The rule for a double click |

The first five rows have no vars or views, and nearly all of the claims. Each file's tests are
beside it, and share driver.tests, rules/sample_caves.tests and making/sample_drafts.tests. The top
of site/style.css names the colors, for the canvas too, and the kinds of small screen.

The page uses Stet's look, icons, dialog, toasts and shortcuts. It leaves out zoomable, since a cave
always fits the screen and a drag paints, and tooltips, since the buttons have labels wherever
there's room. It leaves out undo, since that restores a whole value, where undoing a stroke has to
keep a later name.
