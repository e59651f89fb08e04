# Chisel a Passing Moon

A small asteroid is circling Earth, too far off to be more than a dot. You have a telescope's record of its brightness, and a flat, rounded stone. Slice the stone until its curve runs through every reading.

- **Point at a reading** to turn the stone to that moment and light up the facets responsible. Click to hold it there.
- **Press on the stone, drag and let go** to slice. The graphs follow as you drag. Drag a slice's handle to move it, or off the stone to remove it.
- **Fit a night** and the next one arrives, seen from another angle. Fit them all to win, and to see the real shape.
- **If you're stuck,** look at the next night early, or take a radar hint, which marks one true face.

There are six handmade moons, and then thousands of generated ones. Your work is saved in the browser. It can be played by mouse, touch or keyboard, and "How to play" lists the keys.

It's written in Stet, whose pages are experimental, and it has only been tried in Chromium. It needs Node 22.15 or later.

    stet run --watch    # serves it at http://127.0.0.1:8080
    stet test           # the page tests need Chromium
    stet prove
    stet release        # writes the site to site/dist

## The rules that it keeps

These are proved for every input, for calls that return.

| Rule | Where, in site/src/rules |
|-|-|
| A facet adds brightness when it faces both the sun and the telescope, and never otherwise. Edge-on counts as not facing. | light.stet |
| The facets that are picked to light up are just those, and their light adds up to the model's brightness. | light.stet |
| The game is won just when the model fits every reading within its margin, whatever the hidden shape is. The very edge of a margin fits. | game.stet, record.stet |
| The score counts every reading exactly once, as fitting, too bright, too dim or still to come. A record has each moment of each night once, so 360° doesn't repeat 0°. | record.stet |
| Every moon's hidden asteroid fits its own record. | moons.stet |
| Until the last night is in, some reading that you can see doesn't fit. Cutting never takes a night away. | game.stet |
| A radar hint is always one of the hidden asteroid's cuts. | radar.stet, game.stet |
| Writing a game in the logbook keeps a win, never replaces it with one of more slices, and leaves the other moons alone. | logbook.stet |

These are only tested.

- **The geometry:** that cuts leave a closed outline with facets of the right lengths. The proofs take a stone's facets as given.
- **How much light a facet gives,** which follows the Lommel-Seeliger law. It's checked against worked examples, and against the stone's width.
- **That the puzzles are fair:** the uncut stone never fits the first night, and cutting along every hint wins. That's tried on the first 50 moons and on random later ones.
- **The likeness** that's shown after a win.
- **The page itself:** gestures, keys, Undo, saving, two tabs, and what's written and drawn. Page tests read the figures back, and the canvases' pixels.

No test listens to the sound.

## Choices that the brief left open

- The stone is flat, so it spins in the plane of the page, and the sun and the telescope are in that plane too. Directions are whole degrees, so facing is decided exactly.
- A slice can be moved or removed afterward, so one bad cut never ruins a stone. None can come within a quarter of the radius from the axle, and one that's wholly cut away is forgotten.
- Margins are wider where the brightness changes fast, on nights that are lit from the side, and on the first three moons.
- Undo takes back slices, but not nights or hints.
- The moons and their records are invented.

## The code

site/src/rules has the rules, with no vars or views. state/ has the page's vars, paint/ draws the canvases, and views/ has the markup.

It uses Stet's look, icons, dialog, shortcuts and extra/undo. It leaves out tabs, since a cut has to be watched on all the nights at once, and extra/zoomable, since a drag on the stage is a cut. The panel under the stage does the job of toasts and tooltips, which would cover a graph.
