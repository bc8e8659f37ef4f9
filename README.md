# Count the Noodle Loops

A game of deduction on a plate of spaghetti. Sixteen numbered ends stick out from under the sauce. Pinch them together in pairs, and a magic fork tells you only how many closed loops that makes. Work out which ends share a noodle, in as few turns as you can.

It's a web page that draws on a 2D canvas, written in Stet. Stet's pages are experimental, and this one has only been tried in Chromium.

    stet run --watch    # serves it at http://127.0.0.1:8080, and needs Node 22.15 or later
    stet test           # runs the tests, of which the page's need Chromium
    stet prove          # proves the claims
    stet release        # writes the site to site/dist, to be served at the top of a site

## How to play

1. **Join the ends.** Drag one to another, or press both. If both were already joined, the two that they leave join up too, so one move changes two joins.
2. **Ask the fork.** When a test is two joins away from an earlier one, the pad explains whether you split a loop, merged two, or only twisted one.
3. **Name the noodles** when you think that your joins are the real pairs. If you're right, the fork lifts each noodle clear. If a test rules your pairs out, the page draws the loops that they would have made in it.

Press a join in the list to pin it, and a test to go back to its joins. Once the dish is solved, pressing a test shows its real loops. There's also a dish of ten ends, and a see-through one of six for practice. Press `?` for help and the keys.

The brief left these open:

- The fork only answers when every end is joined.
- A test or a wrong naming takes a turn. A repeat of either is free, and so is the right naming.
- A naming that contradicts several tests is shown the test of those very pairs if there is one, and otherwise the latest. One that contradicts none is only told that it's wrong.
- The count of possible dishes, and the hints, are worked out from your tests and wrong namings alone. A dish that took a hint doesn't count toward your best result.
- The browser keeps one meal of each size, and its tabs share them. The noodles are in that storage, and follow from a shared link's number, so nothing stops a determined cheat.

## The rules that it keeps

These are proved of the code in site/src/rules, for every input:

- **Every end belongs to exactly one noodle,** and is in one join at most.
- **The loop count is exact.** Each loop that's counted is a closed path of noodles and joins, every end is on one of them, and no end is on two. There are as many loops as noodles just when every join is right.
- **Asking and naming never disturb the noodles,** and every answer in the notebook is true of them.
- **A naming is accepted just when it's right. A wrong one is answered with a test that it really contradicts, whenever there is one.**
- Making a join never moves a pinned one, or any join that doesn't touch those two ends.

**Crossings never affect the answer,** because the rules never see them. The count is a function of two pairings, and a noodle's route is only made up when it's drawn.

These are only tested:

- The explanations of splits, merges and twists, on every swap of eight ends and on random ones of sixteen.
- The count of possible dishes and the hints, against trying every dish of eight ends, and against a formula for sixteen.
- That the shuffle is even, and that saved games, best results and links work.
- All that the page does with the rules: passing them your joins, showing their answers, and keeping the noodles out of sight. The page tests read back the words and sample the canvas's pixels. The figures that are painted on the canvas have only been checked by eye.

## The code

| In site/src | |
|-|-|
| rules/ | The rules, with no vars or views. Start with pairing.stet, loops.stet and game.stet. |
| art/ | The picture's geometry and painting. scene.stet puts a frame together. |
| play.stet, hand.stet | The state of play, and the gestures that change it. |
| The rest | The views, and words.stet for their sentences. |

It uses Stet's look, icons, dialog, toasts, tooltips, shortcuts and extra/undo. It leaves out extra/data_table, since the notebook is a list of buttons whose order matters, with nothing to sort or filter. It leaves out widgets/tabs too, since choosing a portion changes the whole game and not a panel, and the look's segmented buttons do that.
