# Count the Noodle Loops

This is a game of deduction on a plate of spaghetti. Sixteen numbered ends stick out from under the sauce. You pinch them together in pairs, and a magic fork tells you only how many closed loops that makes. The aim is to work out which ends share a noodle, in as few turns as you can.

It's a web page that draws on a 2D canvas. It's written in Stet, whose pages are experimental, and has only been tried in Chromium.

## Running it

    stet run --watch    # serves it at http://127.0.0.1:8080, and needs Node 22.15 or later
    stet test           # runs the tests, of which the page's need Chromium
    stet test --scripts # also runs the scripts in test/, which need Python 3
    stet prove          # proves the claims
    stet release        # writes the site to site/dist, to be served at the top of a site

## A first dish

1. Run `stet run --watch`, and open <http://127.0.0.1:8080/?dish=4242&portion=lunch>, which has ten ends.
2. Press end 1 and then end 2 to join them. Join 3–4, 5–6, 7–9 and 8–10 too, and press "Ask the fork". The pad says "2 loops in test 1".
3. Join 1–8, which makes 2 and 10 join up as well. Ask again, and you get 3 loops. That's a split, which is progress.
4. Join 3–5 and ask, for 4 loops. Join 4–7 and ask, for 5, which is one for each noodle.
5. Press "Name the noodles". The pad says "Bravo! Solved in 4 turns", and the fork lifts each noodle clear.

## How to play

There are three portions: sixteen ends, ten, and a see-through six for practice. Press `?` for help and the keys.

**Join the ends** by dragging one to another, or pressing both. If both were already joined, the two that they leave join up too. Each join has its own color. Press one in "Your joins" to pin it, which turns it green and holds it still.

**Ask the fork** once every end is joined. That's a *test*. If it's two joins away from an earlier one, the pad explains whether you split a loop, merged two, or only twisted one.

**Name the noodles** when you think that your joins are the real pairs. A wrong naming is answered with a test that it contradicts, and the page draws the loops that your pairs would have made in it. That's the test of those very pairs if there is one, and otherwise the latest. If it contradicts none, you're only told that it's wrong.

**A test or a wrong naming takes a turn.** A repeat of either is free, and so is the right naming. Par is 8 turns for ten ends, and 22 for sixteen.

### The napkin

The napkin charts every pair of ends as open, ruled out or sure, and "Your joins" wears its marks. It isn't a hint. It learns nothing from namings, and fills itself from your tests by just these rules:

1. A test with one loop rules out its joins. One with a loop for every noodle makes them sure.
2. Two tests that differ by just two joins leave a third way to join those four ends. If their counts are equal, it makes one loop more, and otherwise the lower count. The two ways with the lower count have their joins of those ends ruled out.
3. The last pair that's left at an end is sure, and a sure pair rules out the others at both its ends. This repeats until nothing changes.

When your joins are a third way that you haven't tested, the pad foretells their count, and asking is a free test.

The napkin lies beside the plate on a large screen, and otherwise on the pad. The arrow keys move about it. Press a settled pair for its reason, or an open one to pencil a no, then a yes, then nothing. Pencil affects nothing else. A mark goes once the napkin settles its pair, and the pad says if it was wrong.

### The notebook

The notebook lists your tests, the latest first, and then your wrong namings. Press a test to go back to its joins, and the pad says which pins that takes out. Once the dish is solved, pressing one shows its real loops.

When you ask, or a test answers a wrong naming, the list scrolls just far enough to show that test's whole row. It stays still at every other time, and nothing moves with it.

"Put away" takes a test off the list, and the others keep their numbers. The notebook says how many are put away, and "Bring back" returns them all. Asking one again brings back just that one, and solving the dish brings back all for good. Wrong namings can't be put away.

Putting a test away isn't a hint, and the test still counts for everything, except that a wrong naming is answered from the list. If only tests that are put away contradict it, one of those answers it and comes back, and the pad says so.

### Hints and best results

Hints, and the count of possible dishes, are worked out from your tests and wrong namings alone.

Your best result for a portion is the fewest turns in which you've solved one of its dishes. Practice doesn't count, and nor does a dish that took a hint, or a *second helping*. That's a dish that you order again by its link, after a turn, a hint or a solution. A challenge to a friend owns up to hints and second helpings.

The help says what a hint costs. So do words below the Hint button, for as long as the dish could set a best, and "Bravo!" if a hint was all that barred it. Those two ignore your turns, so they also show for a dish that's too slow to beat your best.

### Saving, and new dishes

The browser keeps one *meal* of each portion, which is a dish with your tests, joins, pencil and what's put away. Undo only takes back joins and pins. Tabs share the meals, and if one has fallen behind, its next move only brings it up to date.

An older save opens with its napkin filled and its tests listed. It keeps its turns and best results, even where a test would now be free.

A new dish only replaces the one on the table, so a link to another portion turns to that portion first. It asks just when an unsolved dish of ten or sixteen ends has taken a turn. The page says if a link names no dish, and shows your own link if the browser won't copy it.

## Known limits

- "Name them!" stays on the pad after the joins change, and naming them then takes a turn.
- Where the notebook is below the screen, as on a phone, you scroll down to it yourself. In a large window under about 650 pixels high, the pad's edge can cut off its last row.
- With sixteen ends, three joins can cross at one spot, and only their colors tell them apart.
- A link that's cut short can name another dish, and the page can't tell.
- A best result can't be reset. It's lost if the save is cleared or damaged, as is the record of which dishes you've had, which no other browser shares.
- Two tabs that save within a few milliseconds can lose one of the saves.
- Nothing stops a determined cheat, since the noodles are in the browser's storage, and follow from a link's number.

## How sure each rule is

### Proved

These are proved of the code in site/src/rules, for every input.

- **Every end belongs to exactly one noodle,** and is in one join at most. A shuffle pairs every end, and a list of the noodles has each end once.
- **The loop count is exact.** Each loop is a closed path of noodles and joins, and every end is on just one. There are as many loops as noodles just when every join is right.
- **Asking and naming never disturb the noodles,** and every answer is true of them. Turns are counted as described, and none is taken back.
- **A naming is accepted just when it's right.** A wrong one is recorded once, and is answered with the test described above, whenever it contradicts any.
- **The answers give nothing extra away.** If two hidden dishes have answered alike, the next test tells them apart only by its count, and a naming that's wrong for both gets one answer. The game only shows its noodles once it's solved, or in practice.
- **The napkin never rules out a real noodle, or calls a false pair sure.** That holds for every dish that fits your tests, so it gives away nothing that they don't. Each reason follows from the tests, or from pairs that were settled earlier.
- **A foretold count is the one that the fork gives,** and follows from the two tests that are named. Only an untested third way is foretold.
- Pencil changes only the pair that's pressed. Rubbing out removes just the marks on settled pairs, and reports just the wrong ones.
- **Putting a test away only changes the list,** and tests come back as described. Bringing them back leaves the game as if none had been put away, whatever was played in between.
- **Best results and second helpings follow their rules.** A better result always replaces the best, and a worse one never does. A hint is named as the bar just when nothing else barred the dish.
- A join never moves a pinned one, or any that doesn't touch its two ends. "Join the rest" moves no join, and "Loosen" leaves the pinned ones.

### Checked by the compiler

The limits in package.stet keep the rules from calling the picture's code, so **crossings never affect the answer.** Outside the rules, only meals.stet may serve a dish or use the storage, and only play.stet may make a move or question a game. That stops a hint or the picture from peeking by a slip. It doesn't stop code that means to, which could use the dish's number or one of the rarer JSON functions.

### Checked as it runs

A save is checked as it's read. It's refused if its noodles don't pair every end, an answer is false, or a test is free that wasn't foretold. It's also refused if a wrong naming is right, repeated or of another size, or if what's put away isn't a test of an unsolved dish. Then all that was saved is set aside, and the page says so and serves a fresh dish.

### Only tested

Everything else is only tested, including all that the page does: giving the rules your moves, showing their answers, saving, tabs and links.

- The napkin's rules are compared with a slow model, which shows that it finishes and misses nothing. That's tried after any three tests of six ends, and in random games. Finding a pressed pair's reason is only tested too, as is foretelling every third way.
- Splits, merges, twists and which way gains a loop are tried on every swap of eight ends, and random ones of sixteen.
- Hints and the count of dishes are compared with trying every dish of up to ten ends. For sixteen, they're compared with the dishes near a good test, and the count with a formula.
- The shuffle is tested for being even.
- Two hidden dishes that answer alike look alike, in all their words and at over 250 spots of the picture.
- Joins, and practice noodles, only touch where they have to cross, and no pinch touches another join. That's tried on every smaller plate, and random ones of sixteen.
- The page fits each layout's narrowest screen, from 320 pixels up. Its buttons, dialogs, warnings and reasons show whole, and a reason stays above any warning. Touch is emulated, and no real phone was used.
- A number or a button that you can see works at the first press, which no tooltip takes.
- The picture comes back by itself after the browser resets its graphics.
- The numbers on the canvas are read back from its pixels. That reader knows Liberation Sans, and may misread Avenir Next or Trebuchet MS. The canvas's small words have only been checked by eye.

## The code

These are in site/src.

| Where | What's there |
|-|-|
| rules/ | The rules have no vars or views. Start with pairing.stet, loops.stet and game.stet. The main idea is in clue.stet, and the longer proofs are in proofs/. |
| art/ | This is the picture's geometry and painting, which scene.stet puts together. |
| play.stet, meals.stet | The first has every move. The second saves them, and keeps up with other tabs. |
| history.stet, remark.stet, show.stet, hand.stet | These hold what isn't saved: Undo, the pad's remark, the picture's show and the end in the hand. |
| The other .stet files | These are the views, of which chart.stet is the napkin. words.stet puts the rules' answers into sentences. |
| The .tests files | Each is named for what it tests, such as naming.tests or saving.tests. The helpers are diner, canvas, figures, rules/dishes and rules/samples. |

Every layout is in site/styles/screens.css.

The page uses Stet's look, icons, dialog, toasts, tooltips, shortcuts, list_keys and extra/undo. It leaves out extra/data_table, since the notebook has nothing to sort or filter, and the napkin is a triangle of buttons too narrow for its columns. It doesn't need extra/zoomable, since the napkin splits into two bands on a phone. It leaves out widgets/tabs, since a portion changes the whole game and not a panel.
