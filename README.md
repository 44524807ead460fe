# Room for One More

This page lets a transit planner see how few vans a city needs when its riders share, and how many more a short walk could save.

Shared taxis work a made-up island city at night. Each request is offered to ten nearby vans, which try fitting it among the stops that they already have. Every rider is a colored thread, riders who share a van twist into a rope, and a van that drives empty leaves smoke.

You move the meeting points, close streets and set the sliders. After each change, the panel gives three answers: the fewest vans that serve 90% of requests as solo taxis, shared from door to door, and shared with a walk to your meeting points.

## Run it

You need Stet, and a browser that has WebGPU.

1. Run `stet run` in this folder, and open http://127.0.0.1:8080. If you've changed the plan before, press **Start over**.
2. Wait a few seconds, until the panel says **47**, **36** and **29**.
3. Press **Line avenues**, which replaces the six meeting points with 33 along the avenues. The third answer falls to **25**, and the panel says "Your meeting points save 11 vans."
4. Press **Try 25** to put that fleet on the map. **Riders' report** and **Who's turned away** show who pays for the saving.

To go on from there, click a corner to add or remove a meeting point, or drag one to move it. Its green roots show who'll walk to it. The other tools close a street, follow a van or send a crowd, and you can zoom, pause or hurry. Without a mouse, tab to the map, where the arrow keys move a crosshair and Enter clicks. The `?` key explains the rest.

`stet prove` proves the claims. `stet test --scripts` runs all the tests, which takes about twenty minutes, since their GPU is drawn in software. To run just one file, name it, as in `stet test site/src/tests/panel.tests`.

## What is proved, and what is only tested

The fleet and the search behind the answers are proved to keep their rules, for any street map, any plan and any request. The next section has every rule, and says whether it's proved or only tested. The proofs stop in three places.

- **The page is only tested, and so is all of the drawing.** No proof shows that the controls and Pause reach the fleet, that a change starts a new search and keeps it going, or that the panel, the report and the map show the current plan's results. The tests work the controls, read the text and look in the picture.
- **The replayed evenings are only partly proved,** though the answers are proved to follow from them. A replay is proved to have the right fleet and seats, and to count nothing outside its two hours. It's only tested that it has the right seed and plan, with meeting points for the third answer alone, and that it records each request, pickup and drop-off as it happened. The tests compare the figures with a plain count, for generated plans.
- **A panic isn't ruled out,** and would count as the end of a search. Three rules are checked on every call, and panic if they're broken: a van or a walker only asks the way between corners on the map, every fleet gets the same number of requests in each area, and no rider is counted again while under way.

The whole service is also tested at work. A generated planner makes every kind of change, while an inspector keeps their own account of each promise, stop, seat, street and barrier.

The touch that stops a coasting panel, and the five seconds' wait for a worker, were only checked by hand. Fingers have only been tried on Chromium's emulated touch screen. The frame rate on a real GPU hasn't been measured.

## The rules

### Riders

These are proved:

- **A rider walks to the nearest meeting point within the longest walk,** at both ends of the trip, and is met at the door if there's none. A tie goes to the higher-numbered corner, so the order of the points changes nobody's walks or promise.
- **A rider is promised a pickup within five minutes of reaching the curb.** The promised arrival at the far curb allows those five minutes, the direct ride with its one 30-second halt, and the allowed detour as a share of that ride. The last walk comes on top. A van that makes the pickup at the last moment can still keep the promise by driving straight there.
- **No promise is broken.** Each pickup and drop-off is made at its corner, by the promised time. A new rider, a closed street, a smaller fleet or a smaller van never drops anyone's stop or changes their promise.
- **Everyone who's accepted is picked up and then dropped off,** once and by one van, as long as the clock runs.

These are only tested:

- Every request on the map is offered to the vans, and the green roots follow the riders' walks.
- A request's far end is drawn at random until it's at least 900 meters away. After 1,000 misses it would be the farthest corner, but the odds of that are under one in 10^200.
- A crowd's people ask one at a time, one in each of the city's seconds. Until the last has asked, a ring at their corner has a dot for each who's left.

### Vans

These are proved:

- **Each request gets the cheapest valid insertion among the vans considered,** and is only turned away if none has one. An insertion adds a pickup and a drop-off to one van's plan, keeps its other stops in order, and changes no other van's plan. It's valid if it keeps every promise and fits the seats, and its cost is how much later the van will finish.
- **The vans considered are the ten that could be there soonest,** or all of them if there are fewer. That leaves out any that's off duty, or still needs a closed street or an extra seat. A van is timed as if it drove straight there, or from its last stop if its plan has at least as many riders as it has seats. Ties between equally near or equally cheap vans are left open.
- **A van never has more riders than seats,** now or later in its plan.
- **Every van has the chosen seats,** including one that's added later, unless the riders that it has already accepted need more. It then has just as many as they need, gives them up as they get out, and takes nobody new until it's down to size. A change of size leaves the clock, and each van's place, riders and stops, as they were.
- **While paused, the clock stands still, no van moves and nobody asks for a ride.** The map then has just the vans that are on duty or have a stop to make.

These are only tested:

- A halt takes 30 seconds however many riders use it.
- When someone is turned away, the nearest idle van drives there.
- A van that goes off duty delivers its riders before it disappears. An added van appears at once where it will start, even while paused.
- "Seats" goes from 1 to 6, and opens at 6. A van's roof and its card show the seats that it has, and the card lists its stops.

### Streets

These are proved:

- **A van only moves along streets, each in that street's time,** and takes a quickest way to its next stop by the streets that it may use.
- **A van may use every open street, and only passes a barrier to keep a promise.** Someone would be late without that street, even with every open street and the other closed ones that the van still uses. A van that's already in a street when it's closed drives on to its end.
- **The open streets always reach every corner.** A closure that would cut part of the city off is refused, and a refused closure changes nothing.

It's only tested that the island has the right streets, that each one's time follows from its length and speed, that no other closure is refused, so that any two of the three bridges can be closed, and that closing streets doesn't hold up the evening.

### The answers

An answer comes from five made-up evenings, whose seeds are 7 to 11. Each starts afresh, with an uncounted quarter of an hour and then two counted hours. The map runs on other requests, so its figures differ.

There are seven areas. A district has every corner within a five-minute walk of its middle, where the opening plan has its meeting point, and Outskirts has the rest. "Every area gets" sets a floor for their shares, and opens at 0%.

These are proved:

- **An answer is the smallest fleet that serves at least 90% of the counted requests, and at least the floor in every area,** over the five evenings together. So a good evening can make up for a bad one, whichever comes first. "Over 120" means that no fleet up to 120 does.
- **A shared search is given the chosen seats, and the solo taxis' is always given one.** An answer and its figures can only be read for the seats, plan and floor that their search was given.
- **Every search ends,** with a worker or without one, and no evening is cut short for that. How long it takes isn't proved.
- **An answer's figures are the sums of its own fleet's five evenings,** or of 120 vans' if it's "over 120". Each evening is played until its counted riders are home.
- **Each counted request is in just one area, which is that of the door where it starts,** wherever its rider walks. If it's refused, it's put down to that door. If it's accepted, its rider is timed once, and their walking, waiting and riding add up to their time from door to door.
- **A share is rounded down to a whole percent, and a mean time to the nearest tenth of a minute.** Each time is rounded by itself, so the parts may not add up. A fleet that passes never shows a share below 90% for the city, or below the floor for an area.
- **The worst-served area has the lowest exact share.** A tie goes to the first of Downtown, Station, University, Old Town, Market, Docks and Outskirts.

These are only tested:

- Each corner is in the right area, no plan moves it, and an area's share is read from its own counts. An area where nobody asks counts as served in full.
- The floor changes nothing about how vans are dispatched, or about the map's own evening.
- The times are the means for the accepted, counted riders. Walking is at both ends, and waiting runs from reaching the curb until the pickup. Uncounted requests keep coming while the last riders go home.
- The same points and closures give the same answer and figures, in any order.
- The answers are the same whatever the network does once the page has opened. Each search runs in a worker. If that can't be loaded, or hasn't started within five seconds, the page searches by itself, and a late worker changes nothing. The page then replays at most 25 minutes of an evening at a time, or less for a large fleet, and draws in between.

### The page

These are only tested:

- **The panel has each answer's door-to-door time and worst-served area.** "Riders' report" has all of their figures, and names the seats. The map's own figures are rounded to the nearest, and not down.
- **"Who's turned away" outlines the districts, and marks each door where the third answer's fleet refused a counted request,** larger for more refusals. The `T` key works it too, and it's off whenever the page opens.
- **A change that restarts a search blanks its figures at once,** and the marks too if it's the third. Moving Seats restarts just the two shared searches.
- **The browser keeps your meeting points, closures and sliders, and all its tabs share them.** A plan that was saved before there was a floor opens at 0%, and one from before "Seats" opens with 6. The evening isn't kept, so it starts again with your plan after a reload, or if the browser takes the GPU away.
- **Start over, Clear and Line avenues each offer Undo for ten seconds,** unless they changed nothing. Start over brings back the opening plan, and its Undo restores your whole plan. The other two restore just the meeting points. A change in another tab withdraws Undo.
- **Scrolling the panel never changes the plan,** wherever the swipe starts. A finger sets a slider by a tap, when it lifts, or by a sideways drag. A second finger doesn't set one, and nor does a touch that stops the panel from coasting.
- **The map's controls each show whole, and never cover each other,** in any window from 320 by 568 upright, or 568 by 320 sideways, even with the key and a van's card open. To make room, the panel is narrower on the smallest sideways phones, notices go over the panel in a small window, and a low map leaves out its hints while both the key and a card are open.
- **If an Undo discards a later change, the page says so and offers Redo for ten seconds.** Redo brings back the plan as it was just before the Undo, and any further change, in any tab, withdraws it.
- **A change is discarded if Undo alters a part of the plan that's no longer as the button left it.** Each slider is a part, and so are the meeting points as a whole, and the closures, in whatever order. So there's no Redo for an edit that was already taken back, or for a slider that Undo leaves where it is.

One piece of that last rule is proved. An Undo that would lose a point or a closure that was added since counts as discarding a change. One doesn't count if the plan is as the button left it, or if it would change nothing.

## Limits

- **Only ten vans are asked,** so a rider may be refused whom another could have served. Asking every van would give 46, 34 and 26, in place of 47, 36 and 29.
- **A fleet that's larger than an answer may still fail,** above all with no detour and bridges closed, where extra vans barely help.
- **A van makes its stops in order,** so a rider may sit at their own stop while someone walks up.
- **The detour limits the arrival time,** so unused waiting time may be spent riding, even at 0%.
- **The map's vans shrink only as their riders get out.**
- **Without WebGPU, the map's tools still change the plan,** though the map is blank.

## The code

| In site/src | What it has |
|-|-|
| rules/ | Routes, plans, insertion, vans, dispatch and barriers, all in whole numbers. Start with plan.stet. |
| city/ | The island, its streets and its areas. |
| service/ | service.stet is the fleet at work, and conduct.stet has the terms of its claims. study.stet searches for the fewest vans: it takes a question from question.stet, plays evenings by replay.stet, and sums them up by report.stet. verdict.stet says what its answer means. |
| world.stet, itinerary.stet | The service's events, and a followed van's stops, as things to draw. |
| scene/ | The shaders, which picture.stet puts together. |
| app.stet, page/ | The page and its controls. planner.stet holds the saved plan, with Undo and Redo. search.stet keeps the three searches going, and stage.stet runs each frame. |
| tests/ | The page's tests, with a file for each subject. helpers/ opens the page and reads it. |

app.tests runs the example above, and the other tests are beside the code that they test. test/bad_network.py tries the built site on a bad network.

The page uses Stet's look, icons, dialog, toasts, tooltips, shortcuts, gestures and zoom buttons, and extra/data_table for the riders' report. It leaves out `Zoomable`, which scales markup, because the map is drawn afresh at each zoom and its drags also move meeting points. It leaves out extra/undo, which steps back through one history, because each notice has its own Undo, and two of the three only restore the meeting points. A van's card doesn't use extra/data_table, because its stops are a short list with nothing to sort or filter.
