# Reviews

The bugs in the two reviews of 2027-01-09 have been fixed, and the owner has settled their questions. README.md says what holds today.

## 2027-01-09, at 91afa01

### What was tried

The built site was driven in Chromium, with real workers, and with a software GPU wherever the map mattered.

- **The answers:** every size of van, forty slider moves in mid-search, a worker that's missing or is served as HTML, a point on every corner, and 287 closed streets at up to 900 requests an hour. The ticket's fleets for 1 to 6 seats were right, and so were two that were compared with a native run. The slowest search took 17 seconds.
- **The proved rules, on the map:** 648 random closures, points, crowds, slider moves and Undos over five of the city's hours. Nothing panicked, and none of 598 van cards had a late stop, too many riders or a rider left aboard. Natively, 120 busy vans were cut to 2 seats as 287 streets closed, and every stop was on time.
- **The saved plan:** doing things twice, Start over, Clear, Undo, reloads and a second tab.
- **The window:** sizes from 320 by 256 to 1400 by 850.

### Bugs

1. **The same meeting points give different answers, depending on the order in which they were placed.**
   - Input: from the opening plan, press Line avenues and set "Every area gets" to 90%. The third answer is 27. Click the point at corner 69 to remove it, and click there again to put it back. It's on the northern avenue, just below the end of the label "Old Town", at (632, 259) in a window of 1400 by 850.
   - Right answer: 27 again, with the same figures. The plan has the same 33 points and the same sliders. Nothing tells the planner that order matters, and trying a change and taking it back is how they compare plans, often by a single van.
   - What it did: it says 28 and "Your meeting points save 17 vans.", where it had said 18. The worst-served area goes from University 90% to Outskirts 91%, and the refusals from 278 to 214. It's still 28 after a reload. With no floor, the same two clicks leave the answer at 25, but take its refusals from 420 to 441.
2. **On a small phone that's held sideways, the map's controls cover each other, so a press works the wrong one.**
   - Input: in a window of 667 by 375, press the middle of "Send a crowd". In one of 568 by 320, press Pause.
   - Right answer: the tool is chosen, and the evening pauses. The page is meant for phones and fingers, and has no smallest size.
   - What it did: the first zoomed in, and left the tool on "Meeting points". The second turned on "Who's turned away", and the evening ran on. "Send a crowd" is also covered at 640 by 360, and at 568 by 320 so are Slow, Normal and "Follow a van". No button was covered at 740 by 360 or larger, or on an upright phone.

### For the owner to decide

These look deliberate, but could mislead a planner or cost them work.

- **A detour of 0% still allows long detours.** Whatever a rider doesn't use of their five minutes' wait may be spent riding. In one evening of the opening plan at 0%, 544 of 810 rides took longer than the direct ride, and one of 133 seconds took 421. Should the slider limit the ride itself?
- **The map's vans take a while to shrink.** With Seats moved from 6 to 1 at 20:25, 23 of the 30 vans kept extra seats, and the last gave them up after eight of the city's minutes. Meanwhile 24 riders boarded a van that already had someone in it. The ticket has no such exception, but the alternative is to break promises. The panel's answers aren't affected. Is that acceptable?
- **Undo also discards what was done since.** After Start over, moving Seats and adding a point, Undo brought back the earlier plan, and both edits were lost for good. Clear's Undo does the same to a new point. An edit in another tab withdraws Undo. Should one in the same tab do so too?

## 2027-01-09, a second look, at 03e3e35

The code is as it was for the review above, so that one's bugs and questions still stand.

### What was tried

The built site was driven in Chromium with a software GPU. Phones were emulated with a touch screen, which makes the buttons larger. No real phone was used.

- **Input:** fifteen sizes of touch screen, swipes on the panel, a drag that ends off the map, two mouse buttons at once, and shortcuts from a slider or under a dialog.
- **Interruptions:** Back after another tab's edit, Back with an Undo pending, a tab that's frozen in mid-search, a crashed GPU process, no GPU, a stalled network, and two Undos on offer at once. Only those that are listed below went wrong. Thirty restarted searches left no worker behind.
- **Long runs:** memory stayed level over three of the city's hours with 120 vans at 900 requests an hour. An Undo that closed 287 streets held the page up for 74 ms. Natively, the world ran for fifty hours, with crowds and without, and nothing panicked.
- **What the proofs permit:** the panel's five evenings were replayed natively, to look at each refusal and each drop-off.

### Bugs

1. **On a phone, scrolling the panel changes the saved plan.**
   - Input: on a touch screen of 390 by 664, scroll the panel until Requests is in the middle of it. Put a finger on that slider's track at (300, 525), well away from its knob, and swipe straight up to scroll on.
   - Right answer: the panel scrolls, and the plan stays as it was. The sliders span the panel and take half the height of their rows, so a planner who scrolls past them will often start on one.
   - What it did: the panel scrolled, and Requests went from 450 to 750. The answers became 73, 56 and 45. There was no Undo, and it was still 750 after a reload. Such swipes also took Vans from 30 to 92, the detour from 50% to 70% and the floor from 0% to 70%. A bare slider on an empty page does the same in this Chromium.
2. **On an upright phone, "Who's turned away" covers the clock, and on a small one Pause too.** The last review's second bug had such phones as clear, but with a touch screen they aren't.
   - Input: open the page on a touch screen of 360 by 640. On one of 320 by 568, tap the middle of Pause.
   - Right answer: the clock can be read, since a van's card gives its promises by that clock, and the evening pauses.
   - What it did: at 360 wide, only the last digit of "20:25" showed. Over half of the clock is covered at 375, and about a quarter at 390 and 393. At 320, the tap turned on "Who's turned away", and the evening ran on. Nothing was covered at 412 or wider.

### For the owner to decide

The first two keep to the rules as they're written, and changing either would move figures that the tickets give.

- **A van keeps riders aboard at their own stop while it waits for someone else to walk up.** Open the page, and follow Van 20 at Downtown's meeting point at 20:38. It has pulled in by 20:38:28, but its card lists two pickups there before the drop-off there, and that rider gets out at 20:39:50. In the opening plan's third answer, this happens to 226 of the 4,026 riders, to 56 of them for a minute or more, and for up to 145 seconds. It counts as riding, and without it the panel's 12.0 min would be 11.9. Nobody is late. Should riders get out as soon as the van has pulled in?
- **Many who are turned away could have had an idle van.** The ten vans that are asked may all be too busy, while an idle one that could keep the promise isn't asked. In the opening plan, that's so for 182 of the third answer's 440 refusals, and 299 of the second's 441. In a scratch copy that asked every van, the answers were 46, 34 and 26, in place of 47, 36 and 29. At a floor of 100%, the shared ones were 98 and 72, in place of "over 120" and 108. So "fewest vans" depends a good deal on that limit. Should the nearest idle van always be asked?
- **A network that stalls leaves the answers blank.** With the browser's cache emptied and the worker's script left unanswered, moving Seats to 4 gave "47", "…" and "…" for the two minutes that it was watched, with no word of why. The page only searches by itself once that request has failed. Should it give up on the worker sooner?
- **Without WebGPU, clicks on the blank map still change the saved plan.** Under "This page needs WebGPU.", the hint still says to click a corner. Two clicks added two meeting points that couldn't be seen, and took the third answer from 29 to 30. Should the tools be off there?
