# Reviews

## 2027-01-09, of 67b8777

A slice is given as its direction, clockwise from the top of the unturned stone, and its distance from the axle, as a share of the radius.

### Bug: a double click near the axle makes two slices, and hides that it cut one away

- **Input.** With a mouse at 1280 by 800, on Old Tooth with the stone still, slice at 30° 0.72, 95° 0.52, 170° 0.78 and 235° 0.56. Double-click bare stone at 50° 0.1, with the second click one pixel to the right of the first. Those are (371, 333) and (372, 333) in the window, 120 ms apart.
- **The right answer** is 4 slices, and "That cut away 1 other slice. Undo brings it back." One Undo gives the first four again. README.md says "A double click on bare stone makes one slice", and that's what happens when both clicks are on the same pixel.
- **What it did.** There are 5 slices, with two new ones at 50° 0.25 and 52° 0.25. The slice at 30° is gone, and the coach says "Keep going until every bar is green". One Undo doesn't bring it back, though two would.

On an uncut stone, such a double click made two slices at 0.05, 0.1 and 0.15 of the radius, and one at 0.2, 0.3 and 0.6.

### For the owner to decide

Each of these was seen, and none breaks a stated rule.

- **A shaky double click further out also hides the warning.** From the same four slices, double-click at 50° 0.4, and slip one pixel while the second press is down. That makes one slice, but the slip counts as moving it. So "That cut away 1 other slice" goes at once, and one Undo doesn't bring back the slice at 30°.
- **A stone that's kept while the storage is full isn't saved once there's room.** The page says that it couldn't save. Dismiss that, free the storage and make a slice. The slices are saved, no notice shows, and the kept stone is still on show. After a reload it's gone.
- **The telescope can read less than nothing.** On Old Tooth's night 3 at 45°, "The telescope read -1.6% ± 7.3". Of the 9999 moons, 3387 have such a reading. Real noise does that too, but the help doesn't say so.
- **The advice can speak of a glow when there's none.** On Flint, slice at 0°, 120° and 240°, all at 0.3. Night 3 at 0° says "from 0 glowing facets. Try a flat face across the middle of the glow".
- **A page can open on another moon than the one that it had.** A reload goes to the moon that any tab last played. After a browser was killed on Biscuit, it opened on Pip. No work was lost either way.

README.md's known limits are all real. The owner has already accepted the first three of these.

- One cut that's out of range hides every moon's work with no notice. If there's a logbook that the first version saved, that one shows in place of a new game.
- A best that's edited by hand reads "Carved in 0 slices", even after a real win.
- When two tabs sliced in the same millisecond, one slice was lost, in three tries of three, though they were on different moons. From 5 ms apart, none was.
- At 620 by 580, the headings read "14° fro…" and "105° …".

### What was tried, and held

The built site was played in Chromium in real time, by mouse, touch and keys.

- **The proved rules, on the page.** For 20 random stones on four moons, the coach's brightness matched a separate polygon model in all 1620 columns, out to 390°. The verdicts and the headings' counts agreed with its figures. Swapping twice gave each stone back, and a kept stone scored its count. Cutting along every hint won nine moons, including Stray 9999.
- **Saving.** A browser that was killed within a second of a move, twice, lost no slice, hint, best or kept stone. Also tried: two tabs, a frozen tab, one that came back by Back, storage that was blocked, and saved kept stones that break each rule.
- **Doing it twice.** Double clicks on Look now, Next moon and each dialog's buttons, at nine sizes. Shortcuts with Caps Lock, after the focused button had gone, and behind the shelf.
- **Layout.** 450 sizes from 320 by 568 up, with touch and without, and with three stones kept. Nothing scrolls sideways, and Discard never appears where a kept stone was just clicked. With touch, the coach's words were whole at twelve sizes.

No other browser, real screen reader or real speaker was tried.

## 2027-01-09, a second review, of ac34f74

The code is the same as for the review above, and slices are given in the same way.

### Bug: on a large screen, a graph's brightness labels are false

- **Input.** Open a new game in a window of 1920 by 945, about what a maximized browser has on a 1080p monitor. Point at Pip's night 1 at 60°. The coach says "The telescope read 74.9% ± 7.0".
- **The right answer** is labels that stand at the brightness they name, so that this reading is level with 75%. At 1920 by 931 the labels are "75%" and "100%", and it is.
- **What it did.** The only labels are "109%" at the top and "0%" at the bottom, where the brightness is really about 64%. By that axis the reading is about 25%, so the asteroid seems to lose three quarters of its light when it loses a quarter. The bars, the curve and the score are right.

It begins when a graph is 419 pixels tall, which for Pip's first night is a window 932 tall. From a window 1232 tall the top label is false too, and says "150%" at about 110%. Biscuit has it at 1920 by 945, and Flint at 2560 by 1300. A false label can also stand among true ones. At 2560 by 1300, Pip's night 2 has "0%" at about 14%, under a true "25%", "50%" and "75%".

### For the owner to decide

Each of these was seen. The first two are ways to lose slices and see no warning, though Undo brings them back.

- **With a reading held, sending a slice across shows no warning at all.** On Flint, slice at 60° 0.8, 90° 0.75, 120° 0.8 and 270° 0.3. Click night 1 at 0°, and double-click the handle at 270°. Three slices go, and the coach says "Nothing needs mending here." The message waits behind the reading, as you asked. But a drag warns while it lasts, and this doesn't. Make one more slice before letting the reading go, and the message never shows. "There's nothing to slice on the other side." waits in the same way.
- **On a phone 360 wide, the stage covers the coach once you scroll to the graphs.** At 360 by 660, on Old Tooth with three nights in, slice at 30° 0.72, 95° 0.52, 170° 0.78 and 235° 0.56. Scroll to the bottom, and slice at 50° 0.2. It still has four slices, and "That cut away 1 other slice" is out of sight. So are a reading's figures, and on Pip, the win and "Next moon". At that size, the coach can't be seen with all of night 2's graph or night 3's.
- **The stage can cover the button that has the focus.** At 700 by 760, press Shift+Tab back from night 3's graph. Swap sides, Radar hint, Fresh stone and Spin each take the focus unseen.
- **Nothing that the coach says is marked for a screen reader to announce.** Only the score is. That leaves out the warnings about lost slices, and "You've carved Pip!"
- **In a light high-contrast theme, the graphs' labels are almost white on white.** The score's pips and most of the legend's marks vanish too. That's with Chromium's emulation of forced colors.
- **If the browser's graphics process restarts while the stone is still, the stage and the graphs go blank.** They come back when the picture next changes, as when you point at the stone.

### What was tried, and held

The released site was played in Chromium in real time.

- **Mixed input.** About 4200 random steps, by mouse, pen, two fingers and keys, with both mouse buttons at once, and with shortcuts and resizing in the middle of strokes. Nothing threw and no stroke stuck. The saved slices were as many as the page said, and reloads kept the scores and the kept stones.
- **Earlier versions.** Games that were played on builds of 344d64b and 99648b6 opened with their slices, nights, hints and best. A slice in a tab that still ran either build lost no kept stone.
- **The rules as JavaScript.** Their 50 tests pass with `stet test --js`, including the pins of all 9999 moons.
- **Size.** A stone of 360 slices followed a drag at about 20 moves a second, and a shelf of 300 moons opened in 0.2 s. Over 45 changes of moon, the heap stayed near 4 MB. Windows from 60 by 200 to 2560 by 1440 threw nothing, and nothing scrolled sideways with the browser's font at 20 or 24 pixels.
- **Pointing.** At 400 half-pixel steps along a graph, a click held the reading that was pointed at.

No other browser, real phone or real screen reader was tried.
