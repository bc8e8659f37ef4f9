# Count the Noodle Loops

A game of deduction on a plate of spaghetti. Sixteen numbered ends stick out from under the sauce. Pinch them together in pairs, and a magic fork tells you only how many closed loops that makes. Work out which ends share a noodle, in as few turns as you can.

It's a web page that draws on a 2D canvas, written in Stet. Stet's pages are experimental, and this one has only been tried in Chromium.

    stet run --watch    # serves it at http://127.0.0.1:8080, and needs Node 22.15 or later
    stet test           # runs the tests, of which the page's need Chromium
    stet test --scripts # also resets Chromium's graphics under the page, and needs Python 3
    stet prove          # proves the claims
    stet release        # writes the site to site/dist, to be served at the top of a site

## How to play

1. **Join the ends.** Drag one to another, or press both. If both were already joined, the two that they leave join up too, so one move changes two joins.
2. **Ask the fork.** When a test is two joins away from an earlier one, the pad explains whether you split a loop, merged two, or only twisted one.
3. **Name the noodles** when you think that your joins are the real pairs. If you're right, the fork lifts each noodle clear. If a test rules your pairs out, the page draws the loops that they would have made in it.

Each join has a color of its own. Press one in the list to pin it, which turns it green, and press a test to go back to its joins. The pad says which pins that takes out. Once the dish is solved, pressing a test shows its real loops. There's also a dish of ten ends, and a see-through one of six for practice. Press `?` for help and the keys.

### The napkin

The napkin charts every pair of ends as open, ruled out or sure. It isn't a hint. It fills itself from your tests, by these rules and no others:

1. A test with one loop rules out each of its joins. One with a loop for every noodle makes each sure.
2. Any two tests that differ by just two joins leave a third way to join those four ends. If their counts are equal, it makes one loop more, and otherwise the lower count. The two ways with the lower count have their joins of those ends ruled out.
3. When an end has just one pair that isn't ruled out, that pair is sure. A sure pair rules out the others at both its ends. This repeats until nothing changes.

On a large screen it lies beside the plate, and otherwise it's on the pad. The arrow keys move about it, and "Your joins" wears its marks. Press a settled pair for its reason. Press an open one to pencil a no, then a yes, then nothing. Pencil is saved with the meal, affects nothing else, and isn't touched by Undo. A mark goes once the napkin settles its pair, and the pad says if it was wrong.

When your joins are a third way that isn't in the notebook, the pad foretells their count, and asking is a **free test**, which takes no turn. **Par** is 8 turns for ten ends and 22 for sixteen.

### The notebook's list

After you ask, or a test answers your wrong naming, the list scrolls just far enough to show that test's whole row. It stays still if the row already shows, and at every other time. Only the list moves. So where the list is below the screen, as on a phone, you scroll down to it yourself. In a large window under about 650 pixels high, the pad's edge can still cut off the list's last row.

### Hints and best results

A dish that takes a hint can't set a best result, and the help says so. While a hint would cost a dish that chance, words below the Hint button say so, from before the first test. They're gone after a hint, in practice and on a second helping. If a hint is all that barred a dish, "Bravo!" says so. Neither looks at your turns, so both also show for a dish that's already too slow to beat your best.

### Putting tests away

"Put away" takes a test off the notebook's list, and the others keep their numbers. Below the list, the notebook says how many are put away, and "Bring back" returns them all. Asking a test's joins again brings back that test alone. Solving the dish brings back every test, and none can be put away after that. Wrong namings can't be put away.

What's put away is saved with the meal, isn't touched by Undo, and isn't a hint. It still counts for turns, the napkin, foretold counts, explanations, possible dishes and hints. All that it changes is which test answers a wrong naming, which is one on the list.

**If only tests that are put away contradict a naming, one of those answers it.** That test alone comes back to the list, and the pad says so. The ticket asked for answers from the list, but the brief says that a wrong pairing is answered with a test that it contradicts whenever there is one, and "it could have been" would be false.

### What the brief left open

- The fork only answers when every end is joined.
- A test or a wrong naming takes a turn. A repeat of either is free, and so are a foretold test and the right naming. A test that was saved before there were free ones keeps its turn.
- Wrong namings are listed below the tests. The napkin learns nothing from them, or from the right one.
- A naming that contradicts several tests is shown the test of those very pairs if there is one, and otherwise the latest. That choice is made among the tests on the list, or among the rest if none of those contradicts it. One that contradicts none is only told that it's wrong.
- The count of possible dishes, and the hints, are worked out from your tests and wrong namings alone.
- A second helping, which is a dish that you've played before and order again by its link, doesn't count toward your best result. A challenge owns up to that, and to hints.
- The browser keeps one meal of each size, and its tabs share them. If a tab has fallen behind another, its next move only brings it up to date.
- A new dish only replaces the one on the table, so a link to another portion turns to that portion first. It asks just when an unsolved dish of ten or sixteen ends has taken a turn.
- "Name them!" stays on the pad after the joins change, and naming them then takes a turn.
- A link that's cut short can name another dish, and the page can't tell.
- A best result can't be reset.
- The noodles are in the browser's storage, and follow from a shared link's number, so nothing stops a determined cheat. Nor does one browser know which dishes you've had in another.

## The rules that it keeps

### Proved

These are proved of the code in site/src/rules, for every input.

The dish and the fork:

- **Every end belongs to exactly one noodle,** and is in one join at most. A shuffle always pairs every end, and a list of the noodles has each end once.
- **The loop count is exact.** Each loop that's counted is a closed path of noodles and joins, and every end is on exactly one of them. There are as many loops as noodles just when every join is right.
- **Asking and naming never disturb the noodles,** and every answer in the notebook is true of them. A repeat is free, and no turn is ever taken back.
- **A naming is accepted just when it's right. A wrong one is answered with a test that it really contradicts, whenever there is one.** That test is chosen as described above. If it was put away, it alone comes back to the list.
- Each wrong naming on record really is wrong, and is recorded once.
- **The answers give nothing extra away.** If two hidden dishes have given the same answers so far, the next test tells them apart only by its count. A naming that's wrong for both gets the same answer from both.
- The game only shows its noodles once it's solved, or in practice.

The napkin and free tests:

- **The napkin never rules out a real noodle, or calls a false pair sure.** That holds for every dish that fits your tests, so **it gives away nothing that your tests don't.** It never sees your pencil.
- Each reason that the napkin writes down follows from the tests, or from pairs that were settled earlier, so none goes round in a circle. Finding that reason again when you press its pair is only tested.
- **A foretold count is the count that the fork gives,** and follows from the two tests that are named. Only an untested third way is ever foretold.
- **A new test is free just when it was foretold,** and otherwise takes one turn.
- A press of the pencil takes one pair to its next mark, and changes no other. Rubbing out removes just the marks on settled pairs, and reports just those that were wrong.

So what the napkin and the forecasts say is proved true. That they miss nothing is only tested: that the napkin finishes and settles all that its rules allow, and that every untested third way is foretold, and so is free.

Putting tests away:

- **Putting a test away never changes your turns, any test's number, or the tests that the napkin is given.** It takes just that test off the list, which has all that aren't put away, the latest first.
- Asking a test that's put away brings back that one alone. Solving the dish brings back all of them.
- **Bringing the tests back leaves the game just as if none had been put away,** whatever was asked or named in between.

Best results and joins:

- **Only a first helping that's solved without a hint, and isn't practice, sets a best result.** The result is its wrong namings plus its tests that weren't free, and counts for its own portion alone. A better result always replaces the best, and a worse one never does.
- Taking a hint is named as what bars a best result if nothing barred it before, and never in place of another reason. That the page's words follow this is only tested.
- A dish is a second helping just when an earlier meal of it was saved with a turn, a hint or a solution.
- Making a join never moves a pinned one, or any join that doesn't touch those two ends. "Join the rest" moves no join, and "Loosen" leaves the pinned ones.

The proofs stop at that folder. It's only tested that the page gives the rules your joins, notes each hint, rubs out pencil after each test, and shows what the rules answer. The same goes for saving: if the browser's save is cleared or damaged, your best results go with it, and so does the record of which dishes you've had.

### Checked by the compiler

The limits in package.stet keep these true:

- **Crossings never affect the answer,** because the rules can't call the picture's code. The count is a function of two pairings, and a noodle's route is only made up when it's drawn.
- Outside the rules, only play.stet may serve a dish, question a game or use the storage. So the hints and the picture can't peek in those ways. That stops a slip, but not code that means to cheat, which could work the noodles out from a dish's number, or read them by one of the rarer JSON functions.

### Checked as it runs

A saved game is checked as it's read. If its noodles don't pair every end, an answer is false, a test is free that wasn't foretold, a wrong naming is right, repeated or of another size, or something is put away that isn't a test of an unsolved dish, all that was saved is set aside, best results included. The page says so, and serves a fresh dish.

### Only tested

- **That the page fits the screen from 320 pixels up,** with touch or without, and that its buttons, dialogs, warnings and reasons show whole. A reason stays above any warning that's up. That's tried at the narrowest size of each layout, with touch emulated, and on no real phone.
- **That pressing a number or a button that you can see works that one, the first time.** No tooltip takes a press.
- That the picture comes back by itself after the browser resets its graphics. test/graphics_reset.py crashes Chromium's GPU under the dish and the slate. It also fakes the loss of each canvas alone, under those, the rack and a practice dish.
- That the list shows the test that the pad cites, and that nothing else moves.
- That a hint is warned of, and blamed, just when the same meal would have set a first best result without it.
- The explanations of splits, merges and twists, on every swap of eight ends and on random ones of sixteen.
- That the napkin follows its three rules and no others, against a slow model that asks the fork about every third way. That's tried after any three tests of six ends, and in random games of every size.
- That joins can be followed by eye. On every plate of six or ten ends, and random ones of sixteen, they only touch where they have to cross, and no pinch touches another join. With sixteen, three joins can still cross at one spot, and then their colors tell them apart. Practice noodles only meet where they have to cross, two at a time.
- That a game from before the napkin opens with it filled, and keeps its turns and its best result. One from before tests could be put away lists them all.
- That the page works out its napkin, forecasts, explanations and count of dishes from every test, listed or not. That what's put away outlasts Undo and a reload, and that its buttons work by mouse, keyboard and an emulated finger.
- The count of possible dishes and the hints, against trying every dish of six, eight or ten ends. For sixteen they're compared with trying the dishes near a good test, and the count with a formula. The count on the page is checked against the notebook after every frame of a short game.
- That the shuffle is even, that links work, and that the page says when one names no dish.
- That a new dish asks when it should, and asks about the tests in view.
- That each dish and each move is saved, and that a tab which missed another's save doesn't undo it. Browsers have no lock on their storage, so two saves within a few milliseconds can still lose one.
- That hidden dishes look alike on the page. Two that share no noodle, but give the same answers, are compared after tests, hints, wrong namings and a reload, by all their words and at over 250 spots of the picture.
- All else that the page does with the rules. The tests read back its words, and read the numbers on the plate, the rack, the slate and the fork's count from the canvas's pixels. That reader knows the digits of Liberation Sans, and may misread them on a machine that paints in Avenir Next or Trebuchet MS. The small words on the canvas have only been checked by eye.

## The code

| In site/src | |
|-|-|
| rules/ | The rules, with no vars or views. Start with pairing.stet, loops.stet and game.stet, and then napkin.stet and forecast.stet. Why their deductions are true is in proofs/, from splitting.stet on. |
| art/ | The picture's geometry and painting. scene.stet puts a frame together. |
| play.stet, hand.stet | The state of play, and the gestures that change it. |
| The rest | The views, of which chart.stet is the napkin, and words.stet for their sentences. |

It uses Stet's look, icons, dialog, toasts, tooltips, shortcuts, list_keys and extra/undo. It leaves out extra/data_table, since the notebook is a list of buttons whose order matters, with nothing to sort or filter. Nor does its grid suit the napkin, which is a triangle of buttons that are narrower than its columns can be. On a phone the napkin splits into two bands, so it doesn't need extra/zoomable. It leaves out widgets/tabs too, since choosing a portion changes the whole game and not a panel, and the look's segmented buttons do that.
