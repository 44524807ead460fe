# Reviews

## 2027-01-09, at 91afa01

### What was tried

The built site was driven in Chromium, with real workers, and with a software GPU wherever the map mattered.

- **The answers:** every size of van, forty slider moves in mid-search, a worker that's missing or is served as HTML, a point on every corner, and 287 closed streets at up to 900 requests an hour. The ticket's fleets for 1 to 6 seats were right, and so were two that were compared with a native run. The slowest search took 17 seconds.
- **The proved rules, on the map:** 648 random closures, points, crowds, slider moves and Undos over five of the city's hours. Nothing panicked, and none of 598 van cards had a late stop, too many riders or a rider left aboard. Natively, 120 busy vans were cut to 2 seats as 287 streets closed, and every stop was on time.
- **The saved plan:** doing things twice, Start over, Clear, Undo, reloads and a second tab.
- **The window:** sizes from 320 by 256 to 1400 by 850.

### Bugs

1. **The same meeting points give different answers, depending on the order in which they were placed.**
   - Input: from the opening plan, press Line avenues and set "Every area gets" to 90%. The third answer is 27. Click the point at corner 69 to remove it, and click there again to put it back. It's on the northern avenue, just below the end of the label "Old Town", at (632, 259) in a window of 1400 by 850.
   - Right answer: 27 again, with the same figures. The plan has the same 33 points and the same sliders. Nothing tells the planner that order matters, and trying a change and taking it back is how they compare plans, often by a single van.
   - What it did: it says 28 and "Your meeting points save 17 vans.", where it had said 18. The worst-served area goes from University 90% to Outskirts 91%, and the refusals from 278 to 214. It's still 28 after a reload. With no floor, the same two clicks leave the answer at 25, but take its refusals from 420 to 441.
2. **On a small phone that's held sideways, the map's controls cover each other, so a press works the wrong one.**
   - Input: in a window of 667 by 375, press the middle of "Send a crowd". In one of 568 by 320, press Pause.
   - Right answer: the tool is chosen, and the evening pauses. The page is meant for phones and fingers, and has no smallest size.
   - What it did: the first zoomed in, and left the tool on "Meeting points". The second turned on "Who's turned away", and the evening ran on. "Send a crowd" is also covered at 640 by 360, and at 568 by 320 so are Slow, Normal and "Follow a van". No button was covered at 740 by 360 or larger, or on an upright phone.

### For the owner to decide

These look deliberate, but could mislead a planner or cost them work.

- **A detour of 0% still allows long detours.** Whatever a rider doesn't use of their five minutes' wait may be spent riding. In one evening of the opening plan at 0%, 544 of 810 rides took longer than the direct ride, and one of 133 seconds took 421. Should the slider limit the ride itself?
- **The map's vans take a while to shrink.** With Seats moved from 6 to 1 at 20:25, 23 of the 30 vans kept extra seats, and the last gave them up after eight of the city's minutes. Meanwhile 24 riders boarded a van that already had someone in it. The ticket has no such exception, but the alternative is to break promises. The panel's answers aren't affected. Is that acceptable?
- **Undo also discards what was done since.** After Start over, moving Seats and adding a point, Undo brought back the earlier plan, and both edits were lost for good. Clear's Undo does the same to a new point. An edit in another tab withdraws Undo. Should one in the same tab do so too?
