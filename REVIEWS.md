# Reviews

## 2027-01-09, at 72d10d0: no bug found

### What I tried

On the built site in Chromium, by mouse, touch and keyboard, at sizes from 320 by 568 to 1,920 by 1,080:

- The ticket's eight cases, a step there and back from a pause in mid-film, and quick taps on "Step on". The sets' numbers matched the bench's words in 360 paused pictures.
- Double clicks and double taps on eight buttons that change the screen, a held Enter, and a knob that's let go far from its dial.
- Three tabs during fast turns, a tab that comes back by Back after another has moved on, and a certificate that opens over "Start over?". In 700 random presses and reloads across two tabs, only a melt changed the logbook, and neither practice nor a step changed what's saved.
- Storage that's blocked, full, freed again or cleared, seven kinds of damaged save, and seeds that are negative, huge or not numbers.
- The smallest fault of each kind on each channel, where two clicks always changed the picture.

I also ran the rules by themselves on 2,000 deals, over all four channels, and stepped each round its lap. Every step could be taken back, every picture had two chalk lines or more, and each line reached both screens. No deal took a tenth of a second there.

### For the owner to decide

None of these breaks SPEC.md or README.md, but a player could mind them. The worst is first.

1. **The warning that saves are failing comes only once.** Fill the site's storage, pick a set, dismiss "Your changes couldn't be saved on this device", and finish two jobs. No warning returns, and a reload loses both. If room is freed, that tab saves again, unless another tab has saved meanwhile.
2. **A logbook that can't be read gives a blank scorecard, with no word of why.** Cut the saved text short within its list of jobs, and reload. The old text is kept in the browser as `logbook.unread`, but the page offers no way back to it.
3. **A step can pass over three seconds of film.** At `/?seed=120`, paused from the start, "Step on" goes from 9.74 s to 12.74 s, since the pictures between have fewer than two witnesses. The longest that I saw was 3.25 s, and two deals in three pass over some quarter. It follows that SPEC.md's "at least two neighbors" can fail for about that long while the film plays, and 11% of deals had an instant with no witness at all.
4. **Two quick presses of Enter on "Close the shop" skip the day's certificate for good,** since the second lands on "Open up tomorrow". A double click and a held Enter don't.
5. **A lucky first pick stays on the scorecard** until Start over. Over all the deals, the fourth set was the faulty one in 12%, and in 17% on A Night at the Fair. The third was in under 2%.
6. **The sets' numbers are tiny on a small phone that's held sideways:** 6 px high at 568 by 320, against 10 px at 390 by 844.

A ring's unseen cut, which the ticket leaves as it is, did no harm where I looked at it. At `/?seed=106`, press "Practice", choose Timing and then Rocket Patrol, switch on the chalk and step to 6.75 s. The line to Set 7 ends in a hook of a few pixels.
