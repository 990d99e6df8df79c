# Skylights in the Lava Tube

A puzzle on a 2D canvas. You look down through the roof of a branching lava cave, and knock out a
few pillars, in the right order, so that the roof falls over every fern and stays up over every
roost of bats. There are twelve charted caves, which teach one idea at a time, and endless wild ones.

It's written in Stet, whose pages are experimental. It has only been tried in Chromium.

    stet run --watch    # serves it at http://127.0.0.1:8080, and needs Node 22.15 or later
    stet test           # runs the tests, many of them in Chromium
    stet prove          # proves the claims
    stet release        # writes the site to site/dist

## Playing

- **Point at a tile** to see its path to a support, from above and from the side.
- **Point at a pillar** to see the first wave that would fall, and click to knock it out. On a touch
  screen, tap once to look and again to strike. The lettered buttons strike at once.
- **By keyboard,** Tab to the cave, move with the arrows and strike with Enter. Z undoes, R restarts,
  H gives a hint, C lists the caves, M mutes and ? explains.

The browser remembers which charted caves you've finished, and whether you've muted it. It doesn't
keep an attempt that's under way.

## A question for the owner

Are cracked pillars welcome? With only the brief's rules, a collapse could never have a second wave:
a held tile's path runs through other held tiles, so a fall never takes away anyone's support. To
make waves real without bending those rules, caves from the seventh on may have cracked pillars.

## The rules

1. A roof tile holds only while it's within two steps of a wall, a pillar or a tall heap, going
   through unbroken roof. Tiles are hexagons.
2. All the unsupported tiles fall together, as one wave. So a heap can't save the tiles that fall
   with it, but it does count in the next wave.
3. A fallen tile adds exactly its thickness, from 1 to 3, to the rubble below. A heap is tall at 3.
   A pillar leaves no rubble.
4. A cracked pillar snaps when a slab lands within three tiles of it, in a straight line.
5. Inspecting any standing tile shows a real path to its support.
6. A fern is lit, or a roost is woken, when the tile right over it falls. You win when every fern is
   lit and no roost is woken. An attempt also ends when a roost wakes or the strikes run out.

## What's proved

These hold for every cave. The claims are in site/src/rules/, and are written in terms of the short
definitions of a support and of roof in cave.stet, and of distance in grid.stet.

- A wave drops exactly the tiles that had no path to a support before it began, and snaps exactly
  the cracked pillars that are near one of them.
- Each tile's rubble is what it started with, plus its thickness if it has fallen since, over a whole
  attempt. Fallen roof stays down.
- A collapse always ends, and then every standing tile has a support.
- A wall or a tall heap is never lost in a wave, and nor is the roof that touches it.
- Inspection finds a real path, of two steps at most, for every standing tile. The search that it
  uses gives a shortest one.
- A strike removes only the chosen pillar, and uses one strike. It's refused, with nothing changed,
  just when there's no pillar there or the attempt is over.
- An attempt is won exactly when every fern's roof is down and every roost's is up.
- Away from the grid's edge, a tile's six steps lead to exactly the tiles that touch it.

## What's only tested

- Waves match a second, plain model of support, on generated caves.
- Each charted cave has just one answer (two orders of it, in the second cave), and caves keep off
  the grid's edge.
- The solver, and so the hints. Every wild cave is checked by the solver before it's offered: it
  takes three strikes, which fail if they're made backward. It may have more than one answer.
- Everything that's drawn or said. Page tests read back the goals, reports and surveys, and sample
  the canvas for daylight, heaps, paths and forecasts. They cover mouse, touch, keys, interrupted collapses,
  saved progress and a phone's screen.

The tests run the sound code, but nobody has listened to it. The setting for reduced motion is untested.

## The code

| In site/src/ | |
|-|-|
| rules/ | The grid, support, collapses, a game and its solver, with no vars or views |
| caves/ | The charted caves, and the generator of wild ones |
| paint/ | The canvas painters |
| play, aim, hint, progress, sound | The page's state |
| scene, survey, wording, layout, cursor | Plain functions that work out what to show |
| app, board, panel, inspector, ending, atlas, help | The views |

It uses Stet's look, icons, dialog, shortcuts and undo. It leaves out zoomable, since a cave always
fits the screen and the arrow keys move over tiles, and tooltips, since the buttons have labels
wherever there's room for them.
