# Chisel a Passing Moon

A small asteroid is circling Earth, too far off to be more than a dot. You have a telescope's record of its brightness, and a flat, rounded stone. Slice the stone until its curve runs through every reading.

- **Point at a reading** to turn the stone to that moment and light up the facets responsible. Click to hold it there.
- **Each graph runs on to 390°,** so that a peak or a dip near 0° can be seen whole. Past 360° it shows just what it shows a turn earlier, and pointing there is pointing at that earlier reading. A night's heading says how many of its readings are too bright and how many too dim, as in "▼ 6 ▲ 3".
- **Press on the stone, drag and let go** to slice. The graphs follow as you drag. Drag a slice's handle to move it, or off the stone to remove it. If a cut takes other slices with it, the coach says how many, during the stroke and after it.
- **Try the other side.** "Swap sides" moves every slice exactly 180° round, at the same depth. A double click or a double tap on a handle sends just that slice across, unless it would cut nothing there.
- **Keep up to three stones** on each moon. Choose one to compare its outline and its curves with yours, and then use it or discard it. It stays exactly as you kept it until you discard it.
- **Fit a night** and the next one arrives, seen from another angle. Fit them all to win, and to see the real shape.
- **If you're stuck,** look at the next night early, or take a radar hint, which marks one true face.

There are six handmade moons, and then thousands of generated ones. Your work is saved in the browser. It can be played by mouse, touch or keyboard, and "How to play" lists the keys.

It's written in Stet, whose pages are experimental, and it has only been tried in Chromium. It needs Node 22.15 or later.

    stet run --watch    # serves it at http://127.0.0.1:8080
    stet test           # the page tests need Chromium
    stet prove
    stet release        # writes the site to site/dist

## The rules that it keeps

These are proved for every input, unless the code panics or never ends. The *logbook* is your saved work on every moon, and a moon's *best* is the win that the shelf shows.

| Rule | Where, in site/src/rules |
|-|-|
| A facet adds brightness when it faces both the sun and the telescope, and never otherwise. Edge-on counts as not facing. | light.stet |
| The facets that are picked to light up are just those, and their light adds up to the model's brightness. | light.stet |
| The game is won just when the model fits every reading within its margin, whatever the hidden shape is. The very edge of a margin fits. | game.stet, record.stet |
| Every moon has at least one night. Each night has one reading every 15° from 0° to 345°, and no reading belongs to two nights. | moons.stet, record.stet |
| The score counts every reading exactly once: as fitting, too bright or too dim if its night has come, and otherwise as still to come. | record.stet, game.stet |
| A graph's columns go every 15° from 0° to 390°, and each has that night's reading for its angle. A curve has the stone's brightness every 5° across them all. Past 360°, both are just what they are a turn earlier. | span.stet |
| Your stone has no facet twice, and no slice that you didn't ask for. Carving its slices again gives the very same stone. | game.stet, shape.stet |
| The number of slices that a cut takes away is exact. Each slice that you had is still there, was moved or removed on purpose, or is counted once. | shape.stet |
| Swapping sides gives a stone just the opposites of its slices, so it never loses one. Doing it twice gives back the very same stone. | shape.stet |
| A slice that's sent across goes exactly half a turn round, at the same depth, and leaves a facet there. It's refused just when it would leave none, or would land on another slice. | shape.stet |
| A moon has at most three kept stones, none uncut and none twice. Keep adds your stone after the others, unless that would break one of those rules. Only Discard changes or removes a kept stone, and it takes just that one. Neither touches another moon's. | rivals.stet |
| A kept stone's count is of the readings that have come, and no others. Using it gives the very stone that was kept, with that many fitting, and brings no night. That holds so long as the moon's nights haven't been lost with the logbook. | game.stet |
| Every moon's hidden asteroid fits its own record, and a stone that's cut along all of a moon's hints, and nowhere else, wins. | moons.stet, game.stet |
| Until the last night is in, some reading that you can see doesn't fit. A night comes only when you ask for it, or when the model fits all the earlier ones. | game.stet |
| A radar hint marks one more true face, until all are marked, and changes nothing else. It may be a face that you've already cut. | radar.stet, game.stet |
| No move in a game changes its moon, or takes away a night or a hint. | game.stet |
| The logbook gives back a moon's slices, nights and hints just as they were written. Writing one moon leaves the others alone. | logbook.stet |
| A move goes into the logbook just when the logbook still has the game that you made it from. Otherwise it's refused, and the work that's there stays. | logbook.stet |
| A win becomes the best, unless the best has fewer slices. Between equals the newer wins, unless it alone came after a hint. Nothing else changes the best or its "with radar", and a new best fits every reading. | logbook.stet |
| The shelf lists every handmade moon, every moon that you've visited, and the one after the furthest, if there is one. | logbook.stet |

The proofs stop at the rules' functions. That the page passes them the right values, and shows and draws their answers, is only tested.

Saving in the browser is only tested too, so the rules about the logbook and kept stones don't promise that work is never lost. It can be lost if the storage is full, which the page tells you, or as "Known limits" says. The compiler does check that nothing writes to the browser's storage but saving the game, keeping, discarding and muting.

A saved logbook is checked at run time, as it's read. One with a moon or a cut that's out of range gives a new game, and a hint that's false is dropped. Saved kept stones are checked too, and if they break a rule there are none.

These are only tested.

- **The geometry:** that a cut takes off what lies beyond it, and leaves a closed outline with facets of the right lengths. The proofs don't say which cuts leave a facet, or how long it is. That's compared with a plain polygon that each cut clips.
- **How much light a facet gives,** which follows the Lommel-Seeliger law. It's checked against worked examples, the stone's width and the plain polygon.
- **That a moon's number always gives the same asteroid and record,** without which saved slices and wins would mean nothing. All 9999 are pinned in moons.tests. It's proved that making one never calls `random`'s `between` or `chance`, which Stet may change.
- **That the puzzles are fair:** the uncut stone never fits the first night, and no two nights share a view. That's tried on all 9999 moons.
- **That a logbook and kept stones read back from their saved text,** including logbooks that earlier versions saved.
- **Which face a hint picks,** and **the likeness** that's shown after a win.
- **The page itself:** gestures, keys, Undo, saving, two tabs, and what's written and drawn. Page tests read the figures back, and the canvases' pixels, on moons of two nights and of three. sessions.tests plays long mixed sessions on the page and on a plain model. They cover what the coach says of slices that are cut away, how long it says it, and that one Undo brings them back. Each kind of move that can cut slices away is tried with a reading held, pointed at, both and neither. The sessions also mix in swaps, double clicks and kept stones. Kept stones are tried in two tabs, and in a tab that has missed a save.
- **The graphs:** that a curve is faint beyond the range, and that each graph has two brightness labels or more, each at the brightness that it names. The labels are tried on all 9999 moons, at six fixed heights and at random ones up to about 4000 pixels.
- **That a graph is drawn the same past a full turn.** Its pixels are compared with those a turn earlier, while stones are carved and readings are held or pointed at. A kept stone's curve and the preview are compared with the plain polygon instead, since their dots and dashes run on unbroken and needn't fall in the same places.
- **That a heading's ▼ and ▲ are that night's share of the score,** also during a stroke. The sessions compare them with the plain model after every move.
- **That a reading's notes agree with its verdict.** The figures add "just inside the margin" or "just outside the margin" exactly when their printed digits suggest the opposite, and the advice never speaks of a glow that isn't there. That's tried on random readings and stones.
- **That a phone shows it all at once.** At 390 by 700 and 375 by 667, the stone, the coach, three graphs and three kept stones are on the screen together. At 320 by 568 the graphs scroll, and nothing scrolls sideways.
- **That the stone and the coach stay in view on an upright screen,** from 320 by 568 up, however far it's scrolled. Each graph can be scrolled whole into view with them, and neither covers what Tab has reached.
- **That no note starts while the sound is muted.** A fake speaker counts the notes. The compiler checks that only `ring`, which asks about Mute, reaches the speaker.
- **That no words are hidden,** at 320 by 568 and above, either way up. Every moon's telescope labels are whole, and clear of the eyepieces and the sun's name. The longest heading that a night can have is whole, but see the known limits. The coach's words fit their panel, and the stone doesn't move when they change. That's tried in the test browser's font, and in a much wider one the panel scrolls.

No test listens to the real speaker, kills the browser, or has two tabs save at the same instant. For a crash, the tests only check that every move is saved in the area that Stet copies to disk.

## Choices that the brief left open

- The stone is flat, so it spins in the plane of the page, and the sun and the telescope are in that plane too. Directions are whole degrees, so facing is decided exactly.
- A slice can be moved or removed afterward. None can come within a quarter of the radius from the axle, and one that's wholly cut away, or that only grazes a corner, is forgotten.
- "That cut away…" stays until the stone changes, you get a hint or ask for a night, or Undo is emptied. A stroke that cuts nothing leaves it, and so does R when no hint is left. If the stone wins, the win shows instead, even if it had won before the cut.
- "There's nothing to slice on the other side." lasts in just the same way, so a win shows instead of it too. The later of the two messages replaces the earlier. A slice that would land exactly on another cuts nothing.
- A double click is two presses within half a second, that are each brief and hardly move. The second is within 15 pixels of the first, or 26 for a finger, or else on the same slice's handle. If the first one was on a handle and nudged its slice, that's taken back as Undo would, so the slice goes exactly across in one step. If it was anywhere else on the stage, the second adds nothing to it. A second press that's dragged, or held for longer, is a stroke of its own.
- S and K do nothing while their buttons are disabled, so they don't drop a stroke then. X needs a slice that's gripped, by N or by a pointer that's down.
- Swap sides, sending across and Use are each one step of Undo if they change the stone. Keeping, comparing and discarding are none, and leave the game and the coach alone.
- Kept stones are saved under their moon's number, but apart from the logbook. So no move can overwrite them, even in a tab that still runs the earlier page. In a tab that has missed a save, Keep and Discard act on the stone that you see, and leave the other saved ones as they are.
- When an upright page is scrolled, the tools slide under the stage, and the coach stops just below it.
- A kept stone's outline and curves are pink dots. On an upright phone from 375 pixels wide, the kept stones stand beside the stage. On any other upright screen they're under the coach, and on a wide one they're under the graphs.
- A reading that stands twice on a graph is still one reading. It's counted once in the heading's ▼ and ▲, as it is in the score, so a graph can show up to three more marks than its heading counts. Left and Right step through the 24 readings, from 345° to 0°.
- Where a night's heading is narrow, on a phone or in a small window, it says "70° from the sun" for "seen 70° from the sun's direction", and the narrowest have smaller words. On a phone, words that still don't fit take a second line.
- The part of a curve that's beyond its graph's range runs along the edge, and is faint. That goes for the ghost of a cut too.
- While a reading's notes show, a stroke's "This also cuts away…" takes the place of their advice. So does a move's "That cut away…" or "There's nothing to slice…", unless the stone wins. A reading that you point at or hold afterward has its advice, and when you stop pointing, the one that was held all along has the message again.
- A held reading is let go when a night comes, or a win comes or goes. But it stays held if that same move brings "That cut away…".
- Printed figures that differ by exactly the printed margin suggest a fit, since the very edge of a margin fits. Notes that say "just inside" or "just outside" have their lines a little closer, so that the coach's panel needn't grow.
- Margins are wider where the brightness changes fast, on nights that are lit from the side, and on the first three moons.
- Undo takes back slices, but not nights or hints.
- The shelf says "with radar" if a hint was taken on that moon before its best win. For a win that the first version saved, any hint that was saved with it counts.
- A move in a tab that hasn't yet heard of another tab's work on that moon is dropped, and the tab shows that work. That goes for Undo too, even if the coach has offered it.
- The game takes no clicks for 400 ms after a dialog closes, so that a double click can't cut the stone.
- A logbook that the first version saved is carried over by the first move. The old copy stays, and isn't updated.
- The moons and their records are invented.

## Known limits

- A logbook with one value that's out of range, which this page never writes, hides every moon's work with no notice. The same goes for the kept stones. Each outlasts the loss of the other, and a kept stone may then bring nights when it's used.
- A saved best is trusted, so one that's edited by hand can read "Carved in 0 slices", and no real win replaces it.
- In a window that's wider than it's tall, over 544 pixels tall and under about 730 wide, a heading's "70° from the sun" may end in an ellipsis. Its counts stay whole.
- In an upright window that's under 480 pixels tall, or more with a larger font, the coach scrolls away with the tools, since there'd be no room left for a graph.
- If two tabs save within a few milliseconds, which takes moves in two windows at once, one's move may be lost. A kept stone is at risk only if both tabs keep or discard in that instant.
- A stone that's kept while the storage is full isn't saved once there's room.
- Noise can put a reading below zero.
- A reload opens the moon that any tab last played.
- A screen reader announces the score, but not the coach.
- A light high-contrast theme all but hides the graphs' labels, the pips and the legend's marks.
- Still canvases may go blank after the browser's graphics process restarts.
- A third quick click is a new one, and may replace the coach's message.
- On a scrolled upright page, the stage may cover Undo.

## The code

site/src/rules has the rules, with no vars or views. state/ has the page's vars, paint/ draws the canvases, and views/ has the markup.

It uses Stet's look, icons, dialog, shortcuts and extra/undo. It leaves out tabs, since a cut has to be watched on all the nights at once, and extra/zoomable, since a drag on the stage is a cut. extra/gestures tells a tap from a drag, but has no double tap, and holds back a stroke's first pixels. The panel under the stage does the job of toasts and tooltips, which would cover a graph.
