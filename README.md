# Fix the Television Tower

This game finds the smallest flaw that you can see in a moving picture. One film plays across a heap of thirteen televisions, and one set is a little shifted, zoomed, tilted or late. You find that set and put it right, and the faults shrink as you get better.

## Run it

It's a web page written in Stet, and it needs Node 22.15 or later. Stet's pages are experimental, and this one has only been tried in Chromium.

    stet run --watch     # serves it at http://127.0.0.1:8080
    stet test --scripts  # runs the tests, which need Chromium
    stet prove           # proves the rules
    stet release         # writes the site to site/dist

## Play a job

1. **Pick the set** that breaks the lines. It's pointed out after three wrong picks, or if you press "Show me which".
2. **Turn its knobs** by dragging, with their − and + buttons, or with Tab and the arrow keys. Just one knob is out, and "Hint" says which.
3. **Melt the frames** to see any seam that's left. You can then flip between your repair and the fault as you found it, put the frames back, or have the telling lines drawn in chalk.

For example, open http://127.0.0.1:8080/?seed=9 in a browser that hasn't played before. Click the large set at the bottom right, and the bench beside the picture says "Well spotted!". Press − under Vertical three times, and then "Melt the frames". The bench says "Seamless!", the fault as found reads "30 px too high", and the scorecard has 30 px for Position. Sizes in px are in a picture 1,080 wide, whatever your screen's size.

A day is twelve jobs, on four channels, and ends with a certificate. To learn without being scored, press "Practice". To look closely, pause the film and step through it.

## The rules, proved and tested

The proofs don't rule out a crash or a hang, and say nothing of what's drawn. Those about "Start over" and sound rely on Stet's experimental model of a page.

### One fault, and its cure

It's proved that:

- One set is faulty while you search, no other ever is, and the faulty one is never marked as tested OK.
- However the search ends, the knobs are at 0, and at most five clicks of one knob leave no error at all.
- No other setting counts as seamless, and whole clicks bring any knob back from wherever you've turned it.
- Only a pick, a turn or a melt makes a sound.

### Evidence

A *witness* is a neighboring set that shows up the fault. A visible, moving outline has to run between its screen and the faulty one, and the fault as found has to put that outline out of line. The gap is 1 px or more at each kind's largest size, and in proportion at smaller ones, but never under 0.2 px. It has to hold from the faulty screen's edge to past its shadow, and be clear of every outline of the same color.

The 24-second film is examined at 97 evenly spaced moments. The evidence is checked on every deal, pause and step, and a deal tries sets and heaps until one passes. So it's proved of every puzzle that:

- At least 65 of those moments have two or more witnesses, and all of them have one.
- The film never goes a quarter of a second with no witness at all.
- The picture that it opens on has two witnesses. So does the one that's chosen for a pause, which is the one that you paused on if that has two.
- A witness is always another set, which borders the faulty one.

Finding the outlines and measuring their gaps is only tested. So are which cabinets count as bordering, that a deal ends, and that a pause skips only to the next moment with two witnesses.

While the film plays, it can have fewer than two witnesses for 3 or 4 s, and about one deal in nine has an instant with none. The smallest faults are meant to be beyond most eyes. About half of the smallest zooms and tilts open with no chalked outline that breaks by a whole pixel.

### Stepping

"Step back" and "Step on" go round a paused film in quarters of a second, at any stage of a job or of practice. It's proved that a step goes to the nearest quarter in its direction that has two witnesses, and would stay put only if there were no other. It's also proved that from any picture with two witnesses, a step one way and then the other gives the very same time. In 2,000 deals, at least 60 of the 96 quarters had two, and the longest step was 3.75 s.

These are only tested:

- The time is shown to the nearest hundredth, within the loop, so what would round to 24.00 s is "0.00 s".
- "Play" goes on from the picture that's shown, and a step leaves the job, the scorecard and other tabs alone.
- A new puzzle, a change of room and a reload start at the opening picture. The film starts paused if your device asks for reduced motion, and the pause carries between rooms.

### Chalk

"Chalk the lines" follows an outline from a witness's screen, over the frames, to where it ought to run in the faulty one. It's proved that:

- Each witness has exactly one line, taken from an outline that makes it a witness, and no other set has any.
- A job has no chalk until it's melted.
- The chalk and "Put the frames back" are both off for each new puzzle, after a change of room and after a reload.
- No edge that's marked as a *cut* makes a witness or is chalked. A cut is the unseen edge that joins a ring's outside to its inside.

These are only tested:

- The films mark all of their rings' cuts.
- A line is the right stretch of its outline, reaches into both screens, and stops where the outline goes behind something on a screen.
- The chalk prefers an outline that can be seen for a fair way, and then one that the fault plainly breaks. It moves with the film, and not with the knobs.
- While the film is paused, the bench names the chalked neighbors. Just those sets show their numbers, which are clear of every screen in the three heaps that are tried.

### The scorecard

The scorecard comes from a logbook of your jobs. You've *noticed* a fault if you picked its set first. Of what the browser has kept, it's proved that:

- Your first pick, or "Show me which", settles whether it's noticed, whatever you reload and whichever tab you use.
- A melt adds one line to the logbook, with the fault's kind and size, whether you noticed it and whether your repair was seamless. No other move adds a line, and no move or reload takes one off.
- The figure that's worked out for each kind is the smallest that's logged as noticed.
- The channels take turns, and each job's fault is of a kind that has come up least, at the size that's worked out for it.
- "Start over" wipes nothing until you've said yes.

Working out that size is only tested: it goes two sizes down after a fault is noticed, and one up after a miss. So are showing the figures and the ranks, and that "Start over" wipes the logbook and the job in hand in every tab.

### Practice

Practice is offered at every stage of a job and on the certificate, and the bench suggests it while the scorecard is empty. You choose the kind of fault, its size and the channel, and those choices last until a reload. Entering, changing a choice or pressing "Another one" deals a new puzzle. Chalk is offered throughout, and switching it on during the search points out the set.

It's proved that:

- A practice puzzle is the sort that's chosen, and keeps the rules above of one fault, its cure and its evidence.
- A pick, a turn, a hint or a melt does to it just what it would do to a job.
- Nothing in practice is saved, or changes the logbook or the job in hand.

It's only tested that the page passes those moves on, that "Start over" can't be reached from practice, that other tabs don't disturb practice, and that leaving it catches up with them.

### Saving, tabs and seeds

The browser keeps the logbook and one job in hand, which every tab shows. A job is saved as its seed and what you've done to it, and its puzzle is dealt again from those. A job is *begun* by its first pick or by "Show me which". It's proved that:

- A saved job comes back just as it was, unless it isn't begun and the address has a seed, such as `/?seed=9`. Then that seed's job takes its place.
- A saved job is taken up only if doing its work again gives just what was saved. Otherwise a fresh one is dealt, and the logbook is kept.
- However much a tab has missed, its move does what it would in the tab that saved last. A move that was meant for another job does nothing.

These are only tested:

- The page saves each move, hears other tabs, and deals from the saved logbook. It opens a scorecard that has no job with it, and keeps one whose job is damaged.
- Each tab has its own pause, switches, practice room and flip between the repair and the fault.
- A seed is a whole number, and repeats its jobs and its practice puzzles, which all differ. Later jobs are dealt by the address of the tab that moves on.
- Where the browser can't save, the page says so and plays on, and a reload loses what wasn't saved. That tab saves again at its next move once there's room.

### The picture and the layout

These are all only tested:

- Pixels are read back and compared with the film's shapes, for each knob's fault on each channel, before and after its cure. So are the chalk, the melt, and the pictures that a pause or a step rests on. The smallest faults are only checked to change some pixels.
- If the browser restarts its graphics, the picture comes back just as it was, and nothing that's saved changes.
- The page fits any window from 320 by 180 up, or from 360 px wide with a default font of up to 24 px. Every control can be pressed, nothing overlaps and nothing scrolls sideways. Eight screens are tried in 65 windows.
- The picture is at least half as wide as the largest that would fit whole, and never under 200 px. Where the bench can't stand beside it, the bench goes underneath. In a window that's wider than it's tall, the picture then stays in sight as you scroll, if that leaves room for the knobs.
- The controls work, the words are right, and the heap stacks properly.

No test listens to the sounds, looks at the score table's rows under the pointer, or says that a person can see the smallest faults.

## Limits

- The warning that saving has failed comes only once, and an unreadable logbook gives a blank scorecard with no warning.
- If another tab saves before one that couldn't, the one that couldn't goes on by itself, unsaved, until it's reloaded. If two tabs move within a few milliseconds, one move may be lost.
- Escape, a click outside the certificate or a second Enter starts the next day, and the certificate is gone for good. While it's open, "Play" and the steps are out of reach.
- In a light high-contrast theme, the chosen verdict can't be read, and the scorecard's lamps look alike.
- The sets' numbers are 6 px high at 568 by 320.
- With 24 px text on an upright phone, you scroll between the picture and the knobs.
- Behind the frames, chalk keeps to its outline even where something else covers that.
- A lucky first pick counts as noticing, and stays on the scorecard. Always picking the fourth set is right about one time in six.

## The code

The program is in site/src.

- rules/ has the rules and their claims. For the evidence, start at evidence.stet and glimpse.stet. A move is in round.stet, the job in hand in progress.stet, and a tab's rooms in tab.stet.
- channels/ has the films as lists of shapes, and paint/ puts them on the canvas.
- game.stet has the tab's state and the player's moves, with help from saving.stet, film_clock.stet and melt.stet. The views are beside them.
- Tests are beside what they test, and share helpers.tests and rules/fixtures.tests. Those that read pixels are in window_tests/.

The scripts in test/ drive the built site in Chromium, for the layout and the restart of the graphics. Chromium itself now and then deadlocks while its window is resized, and then a script says so and starts that browser's steps again, once.

The page uses Stet's look, icons, data table, dialogs and tooltips. It leaves out widgets/shortcuts, since its only keys belong to the focused knob, and widgets/toasts, since its messages belong on the bench and mustn't cover the picture. The switches and the practice room's lists are the browser's own, which need no widget. The knobs are written by hand, as no part turns.
