# Chisel a Passing Moon

This is a puzzle for the browser, about how a shape can be worked out from its light. An asteroid is circling Earth, too far off to be more than a dot. You have a telescope's record of its brightness as it spins, and a flat, rounded stone. Slice the stone until it brightens and fades in the same way. Each asteroid is called a *moon*. Six are handmade, and generated ones follow, up to number 9999.

## Start it, and win Pip

You need Stet, whose pages are experimental, and Node 22.15 or later. The game has only been tried in Chromium. Run `stet run --watch` in this folder, and open http://127.0.0.1:8080.

The *stage* is the large picture, where your stone spins. The *coach* is the panel of advice next to it, and the *tools* are the row of buttons. Each *night* has a graph, where your stone's brightness is a gold curve. Each bar there is one *reading*, and is as tall as its *margin* of error.

1. On Night 1's graph, click the red bar at 60°, the middle one of the first three. The stone turns to that moment and stops, and the *facets*, or flat sides, that are responsible glow. The reading is now *held*.
2. Press on the stone straight below its center, the *axle*, a little over halfway from there to the rim. The gold curve dips toward the red bars, and follows if you drag.
3. Let go when every bar is green. The coach says "You've carved Pip!"

Pressing, dragging and letting go is a *stroke*, and it leaves a *slice* with a white *handle*. If you haven't won, drag that handle until every bar is green.

## Playing on

You can play by mouse, touch or keyboard, and "How to play" lists the keys. Your work is saved in the browser, in a *logbook*. "Moons" opens the *shelf*, which shows each moon's *best* win.

- **Point at a reading** to see its moment without holding it.
- **Drag a handle** to move its slice, or off the stone to remove it.
- **Fit a night,** and the next one arrives, seen from another angle. Fit them all to win, and to see the real shape.
- **Try the other side.** "Swap sides" moves every slice half a turn round. A double click or a double tap on a handle *sends* just that slice *across*.
- **Keep up to three stones** on each moon. Choose one to compare its outline and curves with yours, in pink dots, and then use it or discard it.
- **If you're stuck,** look at the next night early, or take a radar hint, which marks one true face.

## What is proved

These rules are proved for every input, unless the code panics or never ends. The files are in site/src/rules. First come SPEC.md's three:

1. **A facet adds brightness when it faces both the sun and the telescope, and never otherwise.** Edge-on counts as not facing. Just those facets are picked to glow, and their light adds up to the stone's brightness (light.stet).
2. **You win just when your stone fits every reading within its margin,** whatever the hidden shape is. The very edge of a margin fits (game.stet, record.stet).
3. **The score counts every reading exactly once:** as fitting, too bright or too dim if its night has come, and otherwise as still to come (record.stet, game.stet).

| Rule | Where |
|-|-|
| Every moon has at least one night. A night has one reading every 15° from 0° to 345°, and no reading belongs to two nights. | moons, record |
| Every hidden asteroid fits its own record. A stone that's cut along all of a moon's hints, and nowhere else, wins. | moons, game |
| Until the last night is in, some reading that you can see doesn't fit. A night comes only when you ask for it, or fit all the earlier ones. | game |
| A hint marks one more true face, until all are marked, and changes nothing else. It may be a face that you've already cut. | radar, game |
| No move changes a game's moon, or takes away a night or a hint. | game |
| A graph has that night's reading every 15° from 0° to 390°, and the stone's brightness every 5°. Past 360°, both are what they are a turn earlier. | span |
| Your stone has no facet twice, and no slice that you didn't ask for. Carving its slices again gives the very same stone. | game, shape |
| After a cut, each slice that you had is still there, was moved or removed on purpose, or is counted once as cut away. | shape |
| Swapping sides gives just the opposite slices, so it never loses one. Doing it twice gives back the very same stone. | shape |
| A slice that's sent across goes exactly half a turn round, at the same depth, and leaves a facet there. It's refused just when it would leave none, or would land on another slice. | shape |
| A moon has at most three kept stones, none uncut and none twice. Keep adds yours last, unless that would break those rules. Only Discard changes or removes one, and it takes just that one. Neither touches another moon's. | rivals |
| A kept stone's count is of just the readings that have come. Using it gives the very stone that was kept, with that many fitting, and brings no night, unless the logbook has been lost. | game |
| The logbook gives back a moon's slices, nights and hints as they were written. Writing one moon leaves the others alone. | logbook |
| A move is written just when the logbook still has the game that you made it from. Otherwise the work that's there stays. | logbook |
| A win becomes the best, unless the best has fewer slices. Between equals the newer wins, unless it alone came after a hint. Nothing else changes the best or its "with radar", and a new best fits every reading. | logbook |
| The shelf lists every handmade moon, every moon that you've visited, and the one after the furthest, if there is one. | logbook |

The compiler also checks that only saving the game, keeping, discarding and muting write to the browser's storage, and that only `ring`, which asks about Mute, reaches the speaker.

## What is only tested

The proofs stop at the rules' functions. That the page passes them the right values and shows their answers is only tested, and so is all of this.

- **The geometry and the light.** Which cuts leave a facet, how long it is and how much light it gives, by the Lommel-Seeliger law, are compared with a plain polygon and with worked examples.
- **The moons.** On all 9999, the uncut stone doesn't fit the first night, and no two nights share a view. A moon's number always gives the same asteroid and record, as saved work needs. It's proved only that making one never calls `random`'s `between` or `chance`, which Stet may change.
- **Play.** Tests cover gestures, keys, Undo, which face a hint picks, and the likeness that's shown after a win. Long mixed sessions are played both on the page and on a plain model.
- **Saving.** No proof promises that work is never lost. Saved work reads back, even from earlier versions, and two tabs keep each other's work. No test kills the browser or saves in two tabs at one instant. For a crash, the tests only check that every move is saved in the area that Stet copies to disk.
- **The graphs.** Their pixels are read back, and are the same past a full turn, though dots and dashes run on unbroken. Each has two brightness labels or more, at the brightness that they name. A heading's ▼ and ▲ are that night's share of the score, even during a stroke.
- **The coach.** One Undo brings back what it says was cut away. A reading's figures never contradict its verdict, and its advice never speaks of a glow that isn't there.
- **Sound.** No note starts while it's muted. A fake speaker counts the notes.
- **The layouts,** from 320 by 568 up, either way up. Nothing scrolls sideways, no words are hidden but as the known limits say, and the stone doesn't move when the coach's words change. That's in the test browser's font, and in a much wider one the coach scrolls. On an upright screen the stone and the coach stay in view, each graph can be scrolled whole into view with them, and neither covers the focus. At 390 by 700 and 375 by 667, three graphs and three kept stones show too.

## The code

    stet test       # the page tests need Chromium
    stet prove
    stet release    # writes the site to site/dist

| In site/ | What's there |
|-|-|
| src/rules/ | It has the rules and their claims, with no vars or views. |
| src/state/ | It has the page's vars. Every move is saved by play.stet. |
| src/paint/, src/views/ | One draws the canvases, and the other has the markup. |
| layouts.css, src/layout/ | The sheet names the five layouts and has every rule about the window. The folder tests them. |
| src/helpers.tests, src/samples.tests | The page tests share these. Other tests are beside what they test. |
| src/rules/plain.tests, src/sessions.tests | These slow models must stay apart from the code that they check, as must every `spec fn`. |

The code has some words of its own.

- The *blank* is the uncut stone, the *model* is the player's, and the *asteroid* is the hidden one.
- A *cut* is a slice, with a *facing* in degrees and a *reach* from the axle. A *glint* is a facet that glows.
- To *ping* is to ask for a radar hint, and an *echo* is the face that it marks.
- A *rival* is a kept stone, and the *tray* shows them. A *stray* is a generated moon.
- The *bench* is the stage's canvas. The *chisel* makes strokes, its *blade* is the cut that it would make, and the *ghost* is that cut's preview.
- A night's *sidelight* is the angle from the sun to the telescope. The *pips* are the score's marks, one for each reading.

It uses Stet's look, icons, dialog, shortcuts and extra/undo. It leaves out tabs, since a cut has to be watched on all the nights at once, and extra/zoomable, since a drag on the stage is a cut. extra/gestures has no double tap, and holds back a stroke's first pixels. The coach does the job of toasts and tooltips, which would cover a graph.

## Choices that SPEC.md left open

### Moons and stones

- The moons and their records are invented. Margins are wider where the brightness changes fast, on nights that are lit from the side, and on the first three moons.
- The stone spins in the plane of the page, with the sun and the telescope. Directions are whole degrees, so facing is decided exactly.
- No slice comes within a quarter of the radius from the axle. One that's wholly cut away, or only grazes a corner, is forgotten.

### Clicks, keys and Undo

- A double click is two presses within half a second, each brief and hardly moving. The second is within 15 pixels of the first, or 26 for a finger, or else on the same slice's handle. One that's dragged or held longer is a stroke of its own.
- A double click on a handle takes back any nudge from its first click, so the slice goes exactly across. Anywhere else on the stage, the second click adds nothing. The game takes no clicks for 400 ms after a dialog closes, so that a double click can't cut the stone.
- S (Swap sides) and K (Keep) do nothing while their buttons are disabled, so they don't drop a stroke then. X (send across) needs a slice that's gripped, by N or by a pointer that's down.
- Undo takes back slices, but not nights or hints. Swap sides, sending across and Use are each one step if they change the stone. Keeping, comparing and discarding are none, and leave the game and the coach alone.

### The coach

- During a stroke, the coach warns how many other slices it would cut away. After a move it may have a *message*: "That cut away…", or "There's nothing to slice on the other side." if sending across was refused.
- A message stays until another replaces it, the stone changes, you get a hint or ask for a night, or Undo is emptied. A stroke that cuts nothing leaves it, and so does R (Radar hint) when no hint is left. If the stone wins, no message shows, even if it had won before the move.
- A warning or a message takes the place of a reading's advice. But a reading that you point at or hold after the message has its advice. When you stop pointing, one that was held all along has the message again.
- A held reading is let go when a night comes, or a win comes or goes, unless that move shows "That cut away…".
- The figures add "just inside the margin" or "just outside the margin" exactly when their printed digits suggest the opposite. Digits that differ by exactly the printed margin suggest a fit. Those notes have closer lines, so that the coach needn't grow.

### The graphs

- A graph runs on to 390°, so that a peak or a dip near 0° is seen whole. A reading that stands there twice is one reading, to point at and to count. Left and Right step through the 24, from 345° to 0°.
- A night's heading counts the readings that are too bright and too dim, as in "▼ 6 ▲ 3", so its graph can show up to three more marks.
- Where a curve or a cut's preview is beyond the graph's range, it runs faintly along the edge.

### Saving

- If a tab hasn't yet heard of another tab's work on its moon, its move is dropped, and it shows that work. That goes for Undo too, even if the coach has offered it.
- Kept stones are saved by moon, apart from the logbook, so no move can overwrite them, even in a tab that runs an earlier version. In a tab that has missed a save, Keep and Discard act on the stone that you see, and leave the other saved ones alone.
- The shelf says "with radar" if a hint was taken on that moon before its best win. For a win that the first version saved, any hint that was saved with it counts. That version's logbook is carried over by the first move, and the old copy stays as it was.
- Saved work is checked as it's read. A moon or a cut that's out of range gives a new game, and a false hint is dropped. If the kept stones break a rule, there are none. If the storage is full, the page says that it couldn't save.

### Small screens

- When an upright page is scrolled, the tools slide under the stage, and the coach stops just below it.
- The kept stones stand beside the stage on an upright phone from 375 pixels wide. On any other upright screen they're under the coach, and on a wide one they're under the graphs.
- A narrow heading says "70° from the sun" for "seen 70° from the sun's direction", and the narrowest have smaller words. On a phone, words that still don't fit take a second line.

## Known limits

- A logbook with one value that's out of range, which this page never writes, hides every moon's work with no notice. The same goes for the kept stones. Each outlasts the loss of the other, and a kept stone may then bring nights when it's used.
- A saved best is trusted, so one that's edited by hand can read "Carved in 0 slices", and no real win replaces it.
- If two tabs save within a few milliseconds, one's move may be lost. A kept stone is at risk only if both keep or discard in that instant.
- A stone that's kept while the storage is full isn't saved once there's room.
- A reload opens the moon that any tab last played.
- Noise can put a reading below zero.
- A third quick click is a new one, and may replace the coach's message.
- In a window that's wider than it's tall, over 544 pixels tall and under about 730 wide, a heading's "70° from the sun" may end in an ellipsis. Its counts stay whole.
- In an upright window under 480 pixels tall, or more with a larger font, the coach scrolls away with the tools, to leave room for a graph.
- On a scrolled upright page, the stage may cover Undo.
- A screen reader announces the score, but not the coach.
- A light high-contrast theme all but hides the graphs' labels, the pips and the legend's marks.
- Still canvases may go blank after the browser's graphics process restarts.
