# Reviews

## 2027-01-09, at 72d10d0: no bug found

### What I tried

On the built site in Chromium, by mouse, touch and keyboard, at sizes from 320 by 568 to 1,920 by 1,080:

- The ticket's eight cases, a step there and back from a pause in mid-film, and quick taps on "Step on". The sets' numbers matched the bench's words in 360 paused pictures.
- Double clicks and double taps on eight buttons that change the screen, a held Enter, and a knob that's let go far from its dial.
- Three tabs during fast turns, a tab that comes back by Back after another has moved on, and a certificate that opens over "Start over?". In 700 random presses and reloads across two tabs, only a melt changed the logbook, and neither practice nor a step changed what's saved.
- Storage that's blocked, full, freed again or cleared, seven kinds of damaged save, and seeds that are negative, huge or not numbers.
- The smallest fault of each kind on each channel, where two clicks always changed the picture.

I also ran the rules by themselves on 2,000 deals, over all four channels, and stepped each round its lap. Every step could be taken back, every picture had two chalk lines or more, and each line reached both screens. No deal took a tenth of a second there.

### For the owner to decide

None of these breaks SPEC.md or README.md, but a player could mind them. The worst is first.

1. **The warning that saves are failing comes only once.** Fill the site's storage, pick a set, dismiss "Your changes couldn't be saved on this device", and finish two jobs. No warning returns, and a reload loses both. If room is freed, that tab saves again, unless another tab has saved meanwhile.
2. **A logbook that can't be read gives a blank scorecard, with no word of why.** Cut the saved text short within its list of jobs, and reload. The old text is kept in the browser as `logbook.unread`, but the page offers no way back to it.
3. **A step can pass over three seconds of film.** At `/?seed=120`, paused from the start, "Step on" goes from 9.74 s to 12.74 s, since the pictures between have fewer than two witnesses. The longest that I saw was 3.25 s, and two deals in three pass over some quarter. It follows that SPEC.md's "at least two neighbors" can fail for about that long while the film plays, and 11% of deals had an instant with no witness at all.
4. **Two quick presses of Enter on "Close the shop" skip the day's certificate for good,** since the second lands on "Open up tomorrow". A double click and a held Enter don't.
5. **A lucky first pick stays on the scorecard** until Start over. Over all the deals, the fourth set was the faulty one in 12%, and in 17% on A Night at the Fair. The third was in under 2%.
6. **The sets' numbers are tiny on a small phone that's held sideways:** 6 px high at 568 by 320, against 10 px at 390 by 844.

A ring's unseen cut, which the ticket leaves as it is, did no harm where I looked at it. At `/?seed=106`, press "Practice", choose Timing and then Rocket Patrol, switch on the chalk and step to 6.75 s. The line to Set 7 ends in a hook of a few pixels.

## 2027-01-09, at 4071003, a second look: two bugs

### What I tried

I looked where the review above didn't, on the built site in Chromium:

- A restart of the browser's graphics process, windows that are both narrow and short, a 24 px default font, and high-contrast colors.
- Three whole days at `/?seed=77`, down to the smallest sizes. Each of the 36 faults was cured by turning its knob the way that the verdict's words imply, and the certificates added up.
- Two fingers on two knobs, four knobs at their stops, Mute, Escape on a lamp's tip in the certificate, and Back to a page that had its switches on.
- Seeds at the ends of 64 bits, whose jobs came back, and a logbook of 12,000 jobs, where a turn took 12 ms. None of 192 practice deals took over 0.2 s, and 120 more left the page's script memory at about 5 MB.

I also ran the rules by themselves on 640 deals of the largest size, and measured how far the fault really moves each witness's outline in every picture that steps reach from the opening.

### Bugs

**1. When the browser restarts its graphics, the televisions vanish, and a click on the fault can count as a miss.**

- *Input:* With nothing saved and reduced motion asked for, open `/?seed=9` at 1,440 by 800 and a pixel ratio of 2. Restart the graphics process, as happens after a driver's reset. I sent DevTools' `Browser.crashGpuProcess` to a Chromium whose canvas was accelerated (`--enable-gpu --ignore-gpu-blocklist --use-gl=angle --use-angle=swiftshader --enable-unsafe-swiftshader --enable-gpu-rasterization`). Wait 10 s, and click the patch of sea that's plainly out of line, at (495, 350).
- *Right answer:* Once the browser gives the canvas back, it shows the same heap as before. SPEC.md has the frames interrupt the picture until the melt, and a click on the faulty picture has to pick the faulty set.
- *What it did:* The shop and all thirteen cabinets were gone, so the seam was bare during the search. The film shrank toward the top left corner, with stray rays and rings round it, while the sets' unseen buttons stayed where they were. The click picked Set 5, the bench said "That one's fine", and the miss was saved. With the film playing, the picture was still broken after 30 s and a pick. A reload or the next job mended it, but the miss stays. At 390 by 844 and a ratio of 3, the film kept its size, and the cabinets still vanished and gave the answer away.

**2. In a narrow window that's wider than it's tall, the picture shrinks to a thumbnail, or to nothing.**

- *Input:* Open `/?seed=9` at 412 by 380 or 360 by 310, as in half of a phone's split screen. Or open it at 320 by 180, which is a window of 1,280 by 720 zoomed to 400%.
- *Right answer:* A picture that's large enough to play on, since the game is to look at it and pick a set. There's room: at 412 by 415 it's 266 px wide.
- *What it did:* The whole heap was 68 px wide at 412 by 380, and 16 px at 360 by 310. At 320 by 180 it was 0 px, so the bench asked "Which set is wrong?" with no picture to see or scroll to. Zooming in makes it smaller well before that: it's 68 px at 427 by 240, which is the same window at 300%.

### For the owner to decide

1. **A witness's outline may not be broken at all, even by the largest fault.** At `/?seed=56`, paused from the start, press "Practice", choose Timing, switch on the chalk and step on to 5.50 s. The bench names Sets 5 and 12, but the line to Set 5 follows the sun's rim, which runs perfectly true into a set that's 1000 ms late. Melting shows it. README.md says that the evidence doesn't depend on size, but warns only of the smallest faults. It's rare: in 68 of about 58,000 paused pictures, a few of them openings, fewer than two witnesses' outlines were out by a whole pixel.
2. **With a light high-contrast theme, the verdict can't be read.** Emulate `forced-colors: active` with a light scheme, and melt any job. The chosen one of "As found" and "Your repair" is cream on near white. The day's twelve lamps also look all alike, whether spotted, missed or still to come.
3. **A click outside the day's certificate dismisses it for good,** and starts the next day. The review above found the same loss with two presses of Enter.
4. **With a 24 px default font, the page scrolls sideways on a phone.** At 390 by 844, it's 419 px wide once the knobs are shown.
