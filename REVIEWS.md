# Reviews

## 2027-01-09, at 77cb67b

One bug was found, in the layout on phones. No wrong count, verdict or deduction was found.

### What was tried

The built page, in Chromium. Touch was emulated, and no real phone was used.

- 100 random games of all three sizes, about 9,400 moves by mouse and keyboard, with reloads and a second tab. They were compared with a separate model: joins, pins, Undo, counts, turns, free tests, the napkin, pencil, what's put away, which test answers a naming, possible dishes, hints and best results. All agreed.
- Storage that's full or blocked, five kinds of damaged save, odd links, a second helping, double clicks, keys under a dialog, and leaving a dish while its noodles are being lifted.
- Screens from 320 to 1920 pixels wide, with and without touch.

### Bug: on a phone, the page is wider than the screen, and warnings and the napkin's reasons are out of sight

**Input.** Use Chromium's mobile emulation, with touch, at 360 by 640.

1. Open `/?dish=4242.`, with the full stop.
2. Open `/?dish=4242`. Ask 1–9 2–10 3–12 4–11 5–14 6–13 7–8 15–16, then join 1–13 and ask again. Swipe down to the napkin and a little back, so that its rows 2 to 14 show, and tap 1–9.

**The right answer.** The page fits the screen. In 1 it says that the link names no dish, and in 2 it shows why 1–9 is ruled out. README.md promises both, and both happen at 412 by 640.

**What it did.** The page is 404 pixels wide, and scrolls sideways.

1. It serves another dish, and no word of the warning shows. The warning runs from 637 to 701 pixels down, on a screen of 640. So the player takes this dish for the one that was shared.
2. The square is outlined, and no reason shows. The reason runs from 647 to 717.

The "How to play" button is off the right edge too, from 359 to 403, and so are the right edges of the help and of the question before a new dish.

The page is also too wide at 320, 344, 375 and 390. At 320 and 375 about half of the warning or more is cut off. In a page test, `add_touch_screen()` and then `resize(360, 700)` make `overflows_horizontally(css("html"))` true. A window of 320 with a mouse fits.

### For the owner to decide

Each of these was seen, and may be as you want it.

- **A solved dish or a practice dish loses its tests without a question,** though README.md says that a new dish "asks first if that would lose tests". Solve a dish of ten ends and open a link to another, or ask once in practice and press "New dish". Pencil and joins also go unasked before the first turn.
- **One damaged meal costs every meal and best result.** With one loop count changed in a saved dish of ten ends, the page warns and starts afresh. The old text stays in the storage, but the page has no way to get it back.
- **A link that's cut short serves another dish, with no warning.** `/?dish=424&portion=lunch` is a different dish from 4242's, and `/?dish=4242`, cut before its portion, has sixteen ends in place of ten.
- **Two tabs that save at the same moment lose a test,** even on different portions. With both made to ask at the same millisecond, that happened 14 times in 20. One person is unlikely to manage it.
- **The noodles can be read from the browser's storage,** so a best result or a challenge rests on trust.

## 2027-01-09, at 926f855

A second look at the same code, where the first didn't go. Two more bugs were found, of which the second is small. No wrong count, verdict or deduction was found.

### What was tried

The released page, in Chromium. Touch was emulated, and no real phone or graphics card was used.

- 36 random games of all three sizes, in which the page's sentences and picture were checked against the real noodles: about 460 splits, merges and twists, 1,200 reasons on the napkin, 100 answers to wrong namings, 370 slates and 36 racks. All were true.
- A drag from every end to every other, by mouse and by finger, and drags that are interrupted by a key or a change of portion.
- A game of 445 tests. A move still took under a tenth of a second, and a reload about half a second.
- Saves made by three earlier versions of the page, with the old tab left open. Nothing was lost. An old tab that can't save says so.
- Whether any button is covered, at 28 sizes from 568 by 320 to 3840 by 2000, with and without touch. Also dark mode, forced colors, reduced motion, and a clipboard that refuses.
- A reset of the browser's graphics, and tooltips that lie over buttons.

### Bug: after the browser resets its graphics, the dish vanishes, and then pressing one number joins another end

A browser does this when its graphics process or the driver restarts. I forced it, so I can't say how often a player would meet it.

**Input.** Use Chromium with an accelerated canvas, at 1280 by 800 and a pixel ratio of 1. Without a graphics card, start it with `--use-angle=swiftshader --enable-unsafe-swiftshader --ignore-gpu-blocklist`.

1. Open `/?dish=4242`, ask 1–9 2–10 3–12 4–11 5–14 6–13 7–8 15–16, and let the fork come to rest.
2. Send the DevTools command `Browser.crashGpuProcess`, and wait a few seconds. The canvas gets `contextlost` and then `contextrestored`.
3. Pick up any end and put it down, so that the picture returns. Press the 1 in the picture, and then the 16.

**The right answer.** The dish comes back as it was, since the browser has given the canvas back. Step 3 joins 1–16.

**What it did.** After step 2 there's only the tablecloth where the dish was, and no message. In step 3 the ends come back with no plate or sauce, and too large, so that 7 to 10 are mostly or wholly cut off. The two presses joined **1–2**. None of the sixteen numbers presses its own end: 1, 12, 13 and 16 press ends 2, 11, 12 and 1, and the rest do nothing.

Another portion or a new dish doesn't mend it. A reload does, and the game is kept. On an emulated phone of 412 by 800, with a pixel ratio of 2.625, the plate and sauce stayed away too, but the numbers pressed their own ends.

### Bug: a join's tooltip covers the join below it, and swallows a click on it

**Input.** With a mouse, at 1280 by 800 or 1920 by 950, open `/?dish=4242` and press "Join the rest". In "Your joins", rest the pointer on 3–4 for half a second. Move straight down to the middle of 11–12, and click.

**The right answer.** 11–12 is pinned. README.md says to press a join in the list to pin it, and the napkin's tooltips let presses through.

**What it did.** "Pin a join that you're sure of" stayed over 11–12, hid its number and took the click. Nothing was pinned until a second click.

### For the owner to decide

Each of these was seen, and may be as you want it.

- **The test that answers a wrong naming can be out of sight,** though the ticket wants "a test that I can see". With 11 tests at 1280 by 800, name the joins of test 1. The pad cites test 1, whose row is about 280 pixels below the end of the list's window, and the list doesn't scroll to it. The slate does draw its loops. Nor does a list that's scrolled down move to show a new test.
- **A hint costs the best result, and the page gives no warning.** One press of H is enough. Neither the button nor the help mentions the cost, and "Bravo!" doesn't say why no best was set, as it does for a second helping.
- **"Every noodle is a loop by itself. Name them!" stays up after the joins change.** On `/?dish=4242`, ask 1–13 2–11 3–7 4–15 5–9 6–12 8–14 10–16, and then join 3–4. Doing as the pad says is now a wrong naming, and takes a turn.
