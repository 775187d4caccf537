# Fix the Television Tower

One film plays across a heap of thirteen televisions, and one set is a little shifted, zoomed, tilted or late. Find it and put it right.

1. **Pick the set** that breaks the lines. After three wrong picks, it's pointed out.
2. **Turn its knobs** by dragging, with their − and + buttons, or with Tab and the arrow keys. Just one knob is out, and Hint says which.
3. **Melt the frames** to see any seam that's left. You can flip between your repair and the fault as you found it.

The scorecard keeps the smallest fault of each kind that you've noticed, which means that you picked its set first. Each kind's faults shrink as you notice them and grow when you miss. A day is twelve jobs, on four channels. Sizes in px are in a picture 1,080 wide, whatever your screen's size.

Finished jobs are saved in the browser, and a reload deals an unfinished one afresh. An address such as `/?seed=9` repeats its puzzles. If your device asks for reduced motion, the film starts paused.

It's written in Stet, whose pages are experimental. This one has only been tried in Chromium.

    stet run --watch    # serves it at http://127.0.0.1:8080
    stet test           # needs Node 22.15 or later, and Chromium
    stet prove
    stet release        # writes the site to site/dist

## The rules that it keeps

**Exactly one set is faulty.** It's proved that one set of the heap is faulty while you search, and that no other set ever is.

**A whole number of clicks restores it perfectly.** It's proved that at most five clicks of one knob leave no error at all, and that whole clicks bring any knob back from wherever you've turned it.

**A fault goes only where there's evidence.** A neighbor is a *witness* while a visible, moving outline runs between its screen and the faulty one, in a way that this kind of fault would break. The 24-second film is examined at 97 moments. It's proved that every puzzle has two or more witnesses at once at two thirds of those moments, and at least one at all of them. That holds because the rule is checked on every deal, which tries sets and heaps until one passes. Finding the witnesses is only tested, and so is that a deal ends. The quarter of a second between two moments is only spot-checked, so the evidence could lapse that briefly.

**The scorecard is honest.** It's proved that a round's line for the logbook has its fault's kind and size, and that the figure worked out for each kind is the smallest of those logged as noticed.

The proofs are about calls that return, and say nothing of what's drawn. These are only tested: the painting, whose pixels are read back and compared with the film's shapes; the controls, the words and the saving; the stacking of the heap; and how faults shrink and grow. No test listens to the sounds.

## The code

In site/src, rules/ has the rules and their claims, channels/ has the films as lists of shapes, and paint/ puts them on the canvas. game.stet has the state, and the files beside it have the views.

The page uses Stet's look, icons, data table, dialogs and tooltips. It leaves out widgets/shortcuts, since its only keys belong to the focused knob, and widgets/toasts, since its messages belong on the bench and mustn't cover the picture. The knobs are written by hand, as no part turns.
