# Skylights in the Lava Tube

A puzzle on a 2D canvas. You look down through the roof of a branching lava cave, and knock out a
few pillars, in the right order, so that the roof falls over every fern and stays up over every
roost of bats. There are twelve charted caves, which teach one idea at a time, and endless wild
ones. You can also make a cave, and send it to a friend as a link.

It's written in Stet, whose pages are experimental. It has only been tried in Chromium.

    stet run --watch       # serves it at http://127.0.0.1:8080, and needs Node 22.15 or later
    stet test              # runs the tests, many of them in Chromium
    stet test --scripts    # also runs the scripts in test/, which need Python 3.10 or later
    stet prove             # proves the claims
    stet release           # writes the site to site/dist

## Playing

- **Point at a tile** to see its path to a support, from above and from the side.
- **Point at a pillar** to see the first wave that would fall, and click to knock it out. On a touch
  screen, with a finger or a pen, tap once to look and again to strike. The lettered buttons strike
  at once.
- **On a phone,** the cave, its goals, the survey and the last strike's report are in sight
  together, from 360x640 upright, and at 800x380 on its side. The advice and the lettered buttons
  come after them, and may need scrolling.
- **The ending's card** is beside the cave, or below it on an upright phone, and covers no tile.
  From those sizes up, it's in sight with the goals and the whole cave, and the survey and the
  report may then need scrolling. The cave keeps its place on the page as the card comes and goes.
  If the goals had been scrolled away, the page goes back just far enough to show them.
- **By keyboard,** Tab to the cave, move with the arrows and strike with Enter. Z undoes, R
  restarts, H gives a hint, C lists the caves, M mutes and ? explains. If the ending's card goes
  while it has the focus, the cave gets the focus. A key that's held down doesn't strike again.

Two things must always hold, in the maker too:

- The tile that's seen under the pointer is the one that's surveyed, struck or painted, at any size
  and zoom.
- What's drawn is the cave that's being played or made, with the letters that its buttons and survey
  use, whatever was drawn before. If the browser resets its graphics, it comes back by itself.

## Making a cave

"Make a cave", in Caves, opens your one draft. The first time, that's a copy of the cave in play, as
it started. Making never changes your attempt.

- **A double click or tap only opens it,** by "Make a cave" or "Back to the maker". The rule is that
  a press does nothing if it comes within half a second and 40 CSS pixels of the click that opened
  the maker, with no press elsewhere in between. Every other press counts, however quick.
- **Paint** any tile but the grid's edge, by a click, a drag, or the arrows and Enter. A slab has
  one thing under it at most. Painting a thing keeps the thickness, and painting a thickness keeps
  the thing. Over rock or any skylight, the roof is new: 1 thick, with nothing under it.
- **Point at roof** to see its path to a support, or that it has none. Nothing falls or snaps. A
  finger can't point without pressing, so "Just look" is a brush that paints nothing.
- **"Let them fall"** is beside the verdict, just while some tiles have no support. They fall as in
  play, but at once: cracked pillars snap, and waves follow until the roof is at rest. The name and
  the strikes stay. If the button goes while it has the focus, the draft gets the focus.
- **What has fallen stays as play would leave it,** in the draft and in its link. Each slab adds its
  thickness to the rubble, and a tall heap holds roof. A fern under it is lit from the start. A
  roost under it is woken, so the cave can't be won until that tile is painted over.
- **The limits** are ten pillars, 1 to 4 strikes, and a name of 24 characters, which are counted as
  Unicode code points. A blank name plays as "A nameless cave".
- **Undo** takes back one stroke, fall, Copy or Clear, unless that changed nothing. Only Copy and
  its Undo touch the name and the strikes.
- **The verdict** is the first that applies: some tiles have no support, it needs a fern and a
  roost, every fern is already lit, it can't be won, or it has so many answers. Each winning list of
  strikes counts, in each order. "Show answer" names the shortest, alphabetically first in a tie,
  until the draft next changes.
- **"Play it" and "Copy link"** are offered only when the draft has an answer. Each takes a copy, so
  later painting changes neither. Winning a made cave finishes no charted one. A cave that came from
  "Play it" has a button back to the maker.
- **A link** holds the whole cave after its `#`, and needs no server. Opening it starts that cave in
  place of the attempt, and takes it out of the address, so that a reload keeps your place. Anything
  else after a `#` is refused, and changes nothing. That notice stays until it's dismissed.
- **A made cave is checked again** whenever it's started or comes back. For the largest, that holds
  up the page for about a second, as a hint does. In play, the arrows cross rock between its
  chambers.

Six things must always hold:

- Opening the maker never changes a draft that was left there, if it can be read.
- Every made cave that can be played, whether from the maker, a link or a save, stands by itself,
  keeps the limits, and can be won from its start.
- A link gives exactly the cave that was shared: every tile, its name and its strikes.
- A verdict that shows is true of the draft that shows.
- When a draft's roof is let fall, the same tiles fall, and the same pillars snap, as would in play.
- One Undo gives back the draft exactly as it was before the fall. As with a stroke, a name or
  strikes that were changed since are kept.

## What the browser keeps

It remembers which charted caves you've finished, whether you've muted it, your attempt, the latest
wild cave and your draft.

- Opening the page returns to the cave that was last played, charted, wild or made, with its strikes
  made and its roof at rest. Undo takes them back one at a time. A lost attempt comes back with its
  card. After a win, the page opens at the first unfinished cave.
- A strike is kept at once, even if its collapse is still showing. So are Undo, Restart and choosing
  a cave. Restart and choosing a cave drop the strikes without asking.
- Caves offers the latest wild cave by name, until another is found. Choosing it starts it afresh.
- Play in one tab never changes the cave in another. The page opens at whichever attempt changed
  last.
- A kept attempt that's damaged, or that has a strike which the rules refuse, is ignored whole.
  So is one in a made cave that the maker wouldn't offer.
- The draft is kept at each change, however faulty its cave, and is the same in every tab. Its Undo
  lasts until a reload, or until another tab changes it. If it can't be saved, the maker says so and
  goes on, and a reload brings back the last draft that could be.
- With full or blocked storage, play goes on. If an attempt can't be saved, the one that was saved
  before it is dropped, so that an out-of-date position never comes back. There's no notice of that,
  since on a phone it would cover the survey after every strike. There is one if a win or Mute
  can't be saved.

Two things must always hold:

- An attempt that comes back is exactly the one that was left: the same cave, roof, rubble, pillars
  and strikes left.
- Whatever the browser has stored, the page opens at a position that legal strikes can reach, and
  coming back never marks a cave finished.

## Known limits

- Clear, Copy and opening a link don't ask first.
- A saved draft that can't be read is replaced, by a copy of the cave in play.
- No words name a roost that a draft's fall woke.
- Typing into a full name drops its end.
- The chosen brush isn't marked in forced colors.
- A stalled connection delays the verdict.

## The rules

1. A roof tile holds only while it's within two steps of a wall, a pillar or a tall heap, going
   through unbroken roof. Tiles are hexagons.
2. All the unsupported tiles fall together, as one wave. So a heap can't save the tiles that fall
   with it, but it does count in the next wave.
3. A fallen tile adds exactly its thickness, from 1 to 3, to the rubble below. A heap is tall at 3.
   A pillar leaves no rubble.
4. A cracked pillar snaps when a slab lands within three tiles of it, whatever lies between. Caves
   from the seventh on, and wild ones, may have them. Nothing else can start a second wave.
5. Inspecting any standing tile shows a real path to its support.
6. A fern is lit, or a roost is woken, when the tile right over it falls. You win when every fern is
   lit and no roost is woken. An attempt also ends when a roost wakes or the strikes run out.
7. The darker tiles are those with a path to a wall, and they never fall.
8. A hint names a strike that leads to a win, or says that there's none. It shows only while the
   roof is at rest and the attempt isn't over, at the top of the cave.
9. A wild cave can be won. Every answer takes three strikes, and fails if they're made backward.
   There may be more than one.

## What's proved

These hold for every cave that stands by itself and has only rock at the grid's edge. No other can
be played. Those about drafts hold for every draft, even one with loose roof. A path to a support is
always one of two steps at most, as in rule 1. The claims are in rules/, attempt.stet, scene.stet,
survey.stet, caves/wild.stet, caves/made.stet, making/ and app.stet.

**The roof**

- A wave drops exactly the tiles that had no path to a support before it began, and snaps exactly
  the cracked pillars that are near one of them.
- Each tile's rubble is what it started with, plus its thickness if it has fallen since, over a
  whole attempt. Fallen roof stays down.
- A collapse always ends, none of its waves is empty, and then every standing tile has a support.
- A wall or a tall heap is never lost in a wave, and nor is the roof that touches it.
- The darker tiles are exactly those with a path to a wall, and no strikes ever bring one down.
- Inspection finds a real path for every standing tile, and it's a shortest one.
- A path can step to any tile that touches the last, and to no other, so none wraps round the grid.

**An attempt**

- A strike removes the chosen pillar and uses one strike. Any other change comes from the waves that
  follow. It's refused, with nothing changed, just when there's no pillar there or the attempt is
  over.
- The bats are awake exactly when a roost's roof is down. Otherwise the attempt is won exactly when
  every fern's roof is down, and failing that, it ends exactly when no strikes are left.
- An attempt is always at the position that its list of strikes leads to, from the start of a
  charted, wild or made cave. A strike adds one to that list, and going back keeps just the first
  ones.

**Coming back**

- The text that's saved for an attempt gives back the very same attempt, or none if it was won.
  That's within one version of the game. That later versions make the same caves is only tested.
- A saved attempt comes back whole or not at all, even if it was tampered with. It never comes back
  with a strike that the rules refuse.
- A cave is marked finished only in answer to a strike that has just been made, so never by coming
  back. That the strike was a winning one is only tested.

**Hints and wild caves**

- After the strike that a hint names, the bats are still asleep and the cave can still be won. A
  hint finds no strike only when there's really no way left to win.
- The solver's answer wins, and none is shorter. Its list of all the answers is exact, and has each
  once.
- Every wild cave that's offered keeps rule 9, and has a roost and at least two ferns. Each
  candidate is checked as it's made, and what's proved is that this check is right. That any
  candidate passes is only tested.

**Making and sharing**

- A draft always keeps the limits, and has rock at its edge. Painting a tile changes no other, and
  is refused just at the edge or for an eleventh pillar. What each brush paints is only tested.
- A draft's fall goes by the waves of play until every standing tile has a support, and keeps the
  name and the strikes. If the draft is a game's cave without one pillar, it falls to the very cave
  that striking that pillar leaves.
- That one Undo takes back a fall is only tested. What's proved is its last step: putting earlier
  tiles back restores them all, and leaves the name and the strikes alone.
- A verdict is true of the draft as it is now, even if that changed during a search. The unsupported
  tiles and the count of answers are exact. The answer to show is the shortest, and alphabetically
  first in a tie.
- A draft's code, which is what a link holds after its `#`, is under 900 characters. It gives back
  every tile, the name and the strikes, and no code that's cut short gives any draft.
- A draft's code can be played exactly when its verdict is that it has answers, and then plays as
  that very cave, with its strikes. That it plays under its own name, or as "A nameless cave" if
  that's blank, is only tested.
- Every made cave that's played, whether from the maker, a link or a save, stands by itself, keeps
  the limits, has a fern and a roost, and can be won from its start. It isn't over before the first
  strike. It has no charted cave's number, but that winning it finishes none is only tested.
- Pointing at a draft's roof finds a real path to a support, exactly when there is one.

**What the page is given to show**

- There's a forecast for just the pillars that can be struck. It lists exactly the tiles that the
  first wave would drop, and the pillars that it would snap.
- A strike has one scene for the blow and one for each wave, in order, ending at the game's cave.
  Each lists exactly what has just fallen, piled up or snapped, and the tiles that fall next.
- A strike's report counts each fallen tile and each new tall heap once, and nothing else.
- The goals' totals count each fern and each roost once, and nothing else. How many of them show as
  lit or dark is only tested.

**Where the proofs stop**

- They cover what's worked out, and not the page round it. These are only tested:
  - the words and pictures, including each pillar's letter
  - which tile a click, tap, drag or arrow picks, and what each button and key does, including "Let
    them fall" and Undo
  - saving an attempt or the draft in the browser, and reading it back
  - getting a code into a link, and out of the page's address
- The claims share a few short definitions with the code: a support, roof and the three limits of
  rules 1, 3 and 4, a tile's place and distance in grid.stet, and which tiles a draft can have.
  Worked examples test those, and distance is compared with a walk over the grid.
- They're about calls that return, and don't rule out a panic or say how long a search takes.

## What's only tested

- Waves match a second, plain model of support, on generated caves.
- Each charted cave is accepted by the game, and has just one answer (two orders of it, in the
  second cave). A wild cave turns up within a few tries.
- Everything that's drawn or said. Page tests read back the goals, reports, hints and surveys. They
  sample the canvas for daylight, darker tiles, heaps, ferns, bats, paths, forecasts, tremors and
  the ring round a cracked pillar. They cover mouse, touch, keys and a phone's screen.
- On screens from 320 pixels wide, a hint is in sight and a survey moves no control. A mouse can
  read a whole survey without scrolling. A tap on the cave strikes only a pillar whose forecast was
  showing. On six phone screens, the cave, the survey and the report are in sight together.
- The cave gets the focus, however the ending's card goes while it has it. On eleven screens from
  360x640 to 2560x1440, each card is in sight with the goals and the whole cave, and moves no tile.
- Undo, Restart, hints and reloads during a collapse, against a plain stack of games. Four `tested
  claim`s are tried as the page tests run: at rest the cave that's drawn is the one that's played,
  Undo is offered just when a strike has been made, and while it's muted no sound is started and the
  browser's audio has been given up.
- Saved progress, the kept attempt and the latest wild cave, including two tabs, a full store, and
  text that's damaged or out of range. Only a win finishes a cave. Checksums pin the twelve charts
  and five wild caves, since a kept attempt has only its cave's number or seed.
- The maker, by mouse, keys and touch: its words and marks, Undo, two tabs, a full store, and that
  it leaves the attempt alone. At 360x640 and 800x380, the draft, the brushes and the verdict are in
  sight together. Every charted cave, and the wild ones that were tried, can be copied to a draft.
- A double click or tap on each way into the maker, on four screens, changes neither the draft, the
  brush nor the focus. Later presses paint, and so do quick ones elsewhere.
- "Let them fall", by mouse, keys and touch: when it's offered, its Undo, and that a tall heap and a
  lit fern outlast a link. At 360x640 and 800x380 it's in sight with the rest, and the draft stays
  put as it comes and goes. An Enter that's held on it doesn't go on to paint.
- Links that are opened, pasted into an open tab, or refused. Two codes are written out in tests, so
  that a link that has been sent goes on meaning the same cave.
- With reduced motion the canvas keeps still, and shows each wave as it ends up.

A page test has no pen, can't listen or block storage, and doesn't control a slide's clock. So
test/chromium.py plays the built site in Chromium. It checks that a pen's first tap only looks, that
Mute closes the audio of a crash that's on its way, that nothing slides in with reduced motion, and
that play goes on with storage blocked. For the maker, it checks that the page goes on drawing while
the largest cave is searched, that 401 answers are counted within five seconds, that the whole grid
can fall and be put back, that there's a verdict offline, and that a link is shown when it can't be
copied. That sound comes out was measured by hand, but nobody has listened to it.

Nor can a page test zoom, or reset the graphics, so test/screen.py does. It reads where each letter
was really drawn, and checks that the pointer finds that pillar at five zooms, in nearly square
canvases. At a pillar's very edge, a click and a tap pick what pointing does. A cave's picture is
the same after six kinds of screen, and after the GPU's process restarts or any one canvas is wiped.
That GPU is drawn in software.

## The code

| In site/src/ | |
|-|-|
| rules/ | The grid, support, collapses, a game and its solver, with no vars or views |
| caves/ | The charted caves, the generator of wild ones, and the check of made ones |
| making/ | A draft, its verdict and its code, with no vars or views |
| paint/ | The canvas painters |
| play, aim, hint, progress, sound, maker, link, double_press | The page's state |
| attempt | A cave and the strikes that have been made in it |
| scene, survey, wording, layout, cursor | Plain functions that work out what to show |
| app, board, panel, inspector, ending, atlas, help | The views |
| easel, bench | The maker's views |

It uses Stet's look, icons, dialog, toasts and shortcuts. It leaves out zoomable, since a cave
always fits the screen, the arrow keys move over tiles and a drag on the draft paints. It leaves out
tooltips, since the buttons have labels wherever there's room for them. It leaves out undo, since an
attempt's list of strikes is already its history, and that part restores a whole value, where
undoing a stroke has to keep a name or strikes that were changed since.
