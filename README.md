# Fix the Television Tower

One film plays across a heap of thirteen televisions, and one set is a little shifted, zoomed, tilted or late. Find it and put it right.

1. **Pick the set** that breaks the lines. After three wrong picks, it's pointed out.
2. **Turn its knobs** by dragging, with their − and + buttons, or with Tab and the arrow keys. Just one knob is out, and Hint says which.
3. **Melt the frames** to see any seam that's left. You can flip between your repair and the fault as you found it.

The scorecard keeps the smallest fault of each kind that you've noticed, which means that you picked its set first. Each kind's faults shrink as you notice them and grow when you miss. A day is twelve jobs, on four channels. Sizes in px are in a picture 1,080 wide, whatever your screen's size.

The browser keeps the scorecard and one job in hand, until you move on from that job or start over. A reload brings it back at the same stage, and every tab shows it. Each tab has its own pause, and its own flip between the repair and the fault. Where the browser can't save, the page says so, and that tab plays on by itself until it's reloaded.

An address such as `/?seed=9` repeats its puzzles. Opening or reloading it replaces a job that isn't *begun*, which a job is by its first pick or by "Show me which". Later jobs are dealt by the address of the tab that moves on.

If your device asks for reduced motion, the film starts paused.

The page fits any window from 320 by 180 up. The picture is at least half as wide as the largest that would fit whole, and never under 200 px. Every control can be pressed, nothing overlaps and nothing scrolls sideways. So it is with a default font of up to 24 px, from 360 px wide. Where the bench can't stand beside a picture that large, it goes underneath, and the page scrolls down to it. In a window that's wider than it's tall, the picture stays in sight as you scroll, if that leaves room for the knobs.

If the browser restarts its graphics, the picture comes back by itself, just as it was, and nothing that's saved changes.

**Step back** and **Step on** go through a paused film, at every stage of a job and in practice. Its time is between them, counted within the film's 24 seconds to the nearest hundredth, so what would round to 24.00 s is "0.00 s". A step is a quarter of a second, and goes round the loop both ways. Every paused picture has to have two witnesses (see below), so a step passes over those that don't, by more whole quarters. A step one way and then the other gives the very picture that you left, and "Play" goes on from the one that's shown. Stepping belongs to its tab, makes no sound, and neither saves anything nor begins a job. A new puzzle, a change of room and a reload start at the opening picture. Like "Play", the buttons are out of reach while the day's certificate covers the window.

**Chalk the lines** draws the evidence. Each neighbor that shows up the fault gets one line, which follows an outline from its screen, over the frames, to where that outline ought to run in the faulty one. Chalk moves with the film and not with the knobs, and while the film is paused the bench names those neighbors. Just those sets then show their numbers, clear of their screens. On a job, it's offered only after the melt, along with **Put the frames back**. Both switches belong to the tab, and are off for each new puzzle, each change of room and after a reload.

**Practice** is offered at every stage of a job, and on the day's certificate. While the scorecard is empty, the bench suggests it. There you choose the kind of fault, its size and the channel, and those choices last until a reload. Entering, changing a choice or pressing "Another one" deals a new puzzle. It plays like a job, but chalk is offered throughout, and switching it on during the search points out the set. Practice belongs to its tab, and is never scored or saved. With `?seed=`, the same presses give the same practice puzzles, which aren't the shop's. The pause carries between rooms, and each film starts at its opening picture.

It's written in Stet, whose pages are experimental. This one has only been tried in Chromium.

    stet run --watch    # serves it at http://127.0.0.1:8080
    stet test --scripts # needs Node 22.15 or later, and Chromium
    stet prove
    stet release        # writes the site to site/dist

## The rules that it keeps

**Exactly one set is faulty.** It's proved that one set of the heap is faulty while you search, that no other set ever is, and that the faulty one is never marked as tested OK.

**A whole number of clicks restores it perfectly.** It's proved that however the search ends, the knobs are at 0, and at most five clicks of one knob leave no error at all. No other setting counts as seamless, and whole clicks bring any knob back from wherever you've turned it.

**A fault goes only where there's evidence.** A neighbor is a *witness* while a visible, moving outline runs between its screen and the faulty one, and the fault as found really puts it out of line where it meets the faulty screen. That means by 1 px or more at each kind's largest size, and in proportion at smaller ones, but never by less than 0.2 px. The gap has to hold from the screen's edge to past its shadow, and be clear of every outline of the same color. The 24-second film is examined at 97 evenly spaced moments. It's proved of every puzzle that:

- At least 65 of those moments have two or more witnesses at once, and all of them have one.
- The film never goes a quarter of a second with no witness at all.
- The picture that it opens on has two witnesses. That's the still that you see if the film starts paused.
- The picture that's chosen for a pause has two witnesses. It's the one that you paused on, if that has two.
- A step from a picture that has two witnesses leads to one that has two.
- A witness is always another set, which borders the faulty one.

The evidence is checked on every deal, pause and step, which is why these hold. A deal tries sets and heaps until one passes. Finding the outlines that make a witness, and measuring their gaps, is only tested. So are which cabinets count as bordering, that a deal ends, and that a pause with too few witnesses skips only to the next moment with two.

So "always evidence" means in every round and on every paused picture. While the film plays, it can have fewer than two witnesses for 3 or 4 s, and about one deal in nine has an instant with none.

**A step can be taken back.** It's proved that from any picture with two witnesses, a step either way and then one the other way gives the very same time. It's also proved that a step goes to the nearest quarter in its direction that has two witnesses, and makes no sound. It would stay put only if no other quarter had two. In 2,000 deals, at least 60 of the 96 quarters did, and the longest step was 3.75 s. Turning quarters into seconds and showing the time are only tested, and so is that a step leaves the job, the scorecard and other tabs alone.

**Each job follows the logbook.** It's proved that the channels take turns, and that a puzzle's fault is of a kind that has come up least, at the size worked out for that kind. Working out that size is only tested: it goes two sizes down after a fault is noticed, and one up after a miss.

The smallest sizes are meant to be beyond most eyes, so that everyone finds a limit. Those promises hold at every size. At the smallest, a witness's outline may break by just 0.2 px, and about half the zooms and tilts open with no chalked outline that breaks by a whole pixel.

**A job comes back as it was left.** What's saved is its seed and what you've done to it, and the puzzle is dealt again from those, so it keeps every rule above. It's proved that:

- Any job that was saved in play comes back just as it was, unless the address has a seed and the job isn't begun.
- A saved job is taken up only if doing its work again on a fresh deal gives just what was saved. Otherwise a fresh one is dealt, and the logbook is kept.
- However much a tab has missed, its move does what it would in the tab that saved last. A move that was meant for another job does nothing.
- Only a pick, a turn or a melt makes a sound.

**A job is scored once, whatever you reload and whichever tab you use.** It's proved that your first pick, or "Show me which", settles whether the job is spotted. It's also proved that a melt adds that job's one line to the logbook, that no other move adds any, and that no move or reload takes a line off. Start over does wipe them, in every tab.

Both of those rules cover only what the browser has kept. A reload loses any jobs that it couldn't save, and a logbook that can't be read gives a blank scorecard. If two tabs move within a few milliseconds, one move may be lost.

**The scorecard is honest.** It's proved that a round gives one line for the logbook, with its fault's kind, the size of the error that you were searching for, and whether your repair was seamless. The line says noticed only if your first pick was right. It's also proved that the figure worked out for each kind is the smallest of those logged as noticed, and that Start over wipes nothing until you've said yes. Showing those figures is only tested.

One right first pick counts as noticing, even if it was luck, and it stays on the scorecard. Always picking the fourth set is right about one time in six.

**The chalk tells the truth.** It's proved that in any picture each witness has exactly one line, that no other set has any, and that each line is taken from an outline that makes its set a witness. That it's the right stretch of that outline, and reaches into both screens, is only tested.

A line stops short where its outline goes behind something on a screen. Where a witness has several outlines, the chalk prefers one that can be seen for a fair way, and then one that the fault plainly breaks. Behind the frames, it keeps to its outline even where something else covers that.

A ring's outline includes unseen cuts, from its outside to its inside. It's proved that no edge that's marked as a cut is part of what makes a witness, or of a chalk line. That the films mark all their rings' cuts is only tested.

**Practice never changes the scorecard or the job in hand, and that job has no chalk before its melt.** It's proved that:

- Entering, playing, chalking and leaving practice make no move on the job in hand, and leave the logbook as it was. No practice move is saved.
- In the shop, there are no chalk lines to draw until the job is melted.
- Both switches are off for each new puzzle and each change of room.

That Start over can't be reached from practice is only tested.

**A practice puzzle keeps every rule of a job's.** What's proved above of one faulty set, its cure and its evidence holds in both rooms. It's also proved that a practice puzzle is of the kind, size and channel that are chosen, and that a pick, a turn, a hint or a melt does to it what it would do to a job. That the page passes those moves on, and that a seed's practice puzzles differ from each other and from the shop's, is only tested.

**What no proof covers.** The proofs don't rule out a crash or a hang, and say nothing of what's drawn. Those about Start over and sound rely on Stet's experimental model of a page. These are only tested:

- The painting. Pixels are read back and compared with the film's shapes, for each knob's fault on each channel, before and after its cure. On a few puzzles, they're also read while the film plays, on the next job and after the melt. The smallest faults are only checked to change some pixels.
- The painting of the chalk, which is read back on each channel, and that the melt leaves no dark line where cabinets met.
- That the page deals from the saved logbook, starts each film on its opening picture, and rests it on the one that's chosen for a pause or a step.
- That just the sets that the bench names show their numbers, and on three heaps, that those are clear of every screen.
- That the page saves each move, hears other tabs, and wipes the job in hand with the scorecard.
- Writing and reading the saved text, which includes opening a scorecard that has no job with it, and keeping one whose job is damaged.
- That other tabs don't disturb practice, and that leaving it catches up with them.
- That the picture outlasts a restart of the graphics. test/graphics.mjs crashes Chromium's graphics process at six stages of a job.
- The layout. test/windows.mjs looks at eight of the page's screens, in 65 windows, with three sizes of text, by mouse and by touch. test/knobs.mjs presses each knob's buttons with the largest.
- The controls, the words, the ranks and the stacking of the heap.

No test listens to the sounds, looks at the score table's rows under the pointer, or says that a person can see the smallest faults.

## The code

In site/src, rules/ has the rules and their claims, with the job in hand in progress.stet, a tab's room and switches in tab.stet and stepping in playhead.stet, channels/ has the films as lists of shapes, and paint/ puts them on the canvas. game.stet has the state and saves it, and the files beside it have the views. The scripts in test/ drive the built site in Chromium, for what a page test can't set up.

The page uses Stet's look, icons, data table, dialogs and tooltips. It leaves out widgets/shortcuts, since its only keys belong to the focused knob, and widgets/toasts, since its messages belong on the bench and mustn't cover the picture. The switches and the practice room's lists are the browser's own, which need no widget. The knobs are written by hand, as no part turns.
