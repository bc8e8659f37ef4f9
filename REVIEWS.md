# Reviews

## 2027-01-09, at 77cb67b

One bug was found, in the layout on phones. No wrong count, verdict or deduction was found.

### What was tried

The built page, in Chromium. Touch was emulated, and no real phone was used.

- 100 random games of all three sizes, about 9,400 moves by mouse and keyboard, with reloads and a second tab. They were compared with a separate model: joins, pins, Undo, counts, turns, free tests, the napkin, pencil, what's put away, which test answers a naming, possible dishes, hints and best results. All agreed.
- Storage that's full or blocked, five kinds of damaged save, odd links, a second helping, double clicks, keys under a dialog, and leaving a dish while its noodles are being lifted.
- Screens from 320 to 1920 pixels wide, with and without touch.

### Bug: on a phone, the page is wider than the screen, and warnings and the napkin's reasons are out of sight

**Input.** Use Chromium's mobile emulation, with touch, at 360 by 640.

1. Open `/?dish=4242.`, with the full stop.
2. Open `/?dish=4242`. Ask 1–9 2–10 3–12 4–11 5–14 6–13 7–8 15–16, then join 1–13 and ask again. Swipe down to the napkin and a little back, so that its rows 2 to 14 show, and tap 1–9.

**The right answer.** The page fits the screen. In 1 it says that the link names no dish, and in 2 it shows why 1–9 is ruled out. README.md promises both, and both happen at 412 by 640.

**What it did.** The page is 404 pixels wide, and scrolls sideways.

1. It serves another dish, and no word of the warning shows. The warning runs from 637 to 701 pixels down, on a screen of 640. So the player takes this dish for the one that was shared.
2. The square is outlined, and no reason shows. The reason runs from 647 to 717.

The "How to play" button is off the right edge too, from 359 to 403, and so are the right edges of the help and of the question before a new dish.

The page is also too wide at 320, 344, 375 and 390. At 320 and 375 about half of the warning or more is cut off. In a page test, `add_touch_screen()` and then `resize(360, 700)` make `overflows_horizontally(css("html"))` true. A window of 320 with a mouse fits.

### For the owner to decide

Each of these was seen, and may be as you want it.

- **A solved dish or a practice dish loses its tests without a question,** though README.md says that a new dish "asks first if that would lose tests". Solve a dish of ten ends and open a link to another, or ask once in practice and press "New dish". Pencil and joins also go unasked before the first turn.
- **One damaged meal costs every meal and best result.** With one loop count changed in a saved dish of ten ends, the page warns and starts afresh. The old text stays in the storage, but the page has no way to get it back.
- **A link that's cut short serves another dish, with no warning.** `/?dish=424&portion=lunch` is a different dish from 4242's, and `/?dish=4242`, cut before its portion, has sixteen ends in place of ten.
- **Two tabs that save at the same moment lose a test,** even on different portions. With both made to ask at the same millisecond, that happened 14 times in 20. One person is unlikely to manage it.
- **The noodles can be read from the browser's storage,** so a best result or a challenge rests on trust.
