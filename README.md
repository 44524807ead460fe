# Room for One More

Shared taxis work an island city at night. Requests spark on the map, and each is offered to ten nearby vans, which try fitting it among the stops they already have. Every rider is a colored thread, riders who share a van twist into a rope, and a van that drives empty leaves smoke.

You're the planner, and the question is how few vans the city needs. After each change, the panel replays the same five made-up evenings with fleets of different sizes. It shows how many vans it takes to serve 90% of the requests over the five evenings together: as solo taxis, shared from door to door, and shared with a walk to your meeting points. A single evening may fall short. The page opens at 47, 36 and 29. See how low you can get the last one.

- **Add, drag and remove meeting points.** Their green roots show who'll walk to them.
- **Close streets,** or two of the three bridges.
- **Change** the fleet, its seats, the allowed detour, the longest walk, the demand and the share that every area gets.
- **See who pays,** in the riders' report and on the map.
- **Follow a van,** and watch new riders being fitted in between its promises.
- **Send a crowd,** zoom in, pause or hurry. `?` explains the rest.
- **Without a mouse,** tab to the map. The arrow keys move a crosshair, and Enter clicks.

It's written in Stet, and needs a browser with WebGPU.

    stet run      # serves it at http://127.0.0.1:8080
    stet prove    # proves the claims
    stet test     # takes a few minutes, since its GPU is drawn in software

## The size of the vans

- **"Seats" goes from 1 to 6,** and opens at 6. Both shared answers, their figures and the marks of "Who's turned away" are for vans of that size, which the riders' report names. A change restarts those two searches, and blanks their figures and the marks at once. Solo taxis keep their one seat, and their answer.
- **The map's vans change size where they are,** and the evening carries on. Vans that are added later have that size too. A van's roof and its card show the seats that it has.
- **Nobody loses a seat that they were promised.** A van whose plan won't fit the smaller size keeps just as many seats as that plan needs, and gives them up as its riders get out. It takes nobody new until it's down to the slider's size.

## Who pays for the saving

- **There are seven areas.** A district has every corner within a five-minute walk of its middle, which is where the opening plan has its meeting point. Outskirts has the rest. No change to the plan moves an area, and a request belongs to the area of the door where it starts, wherever its rider walks.
- **"Every area gets" sets a floor.** A fleet then has to serve 90% overall and at least the floor in each area, over the five evenings together. Exactly the floor passes. It opens at 0%, and changes nothing about how vans are dispatched, or the map's own evening.
- **Each answer has figures,** from its own fleet on the same five evenings, or from 120 vans if it's "over 120". The panel has the door-to-door time and the worst-served area, and "Riders' report" has them all. A change that restarts an answer's search blanks its figures at once.
- **The door-to-door time** is the mean for the accepted, counted riders. Its parts are walking at both ends, waiting from reaching the curb until the pickup, and riding. Each is rounded by itself to the nearest tenth of a minute, so they may not add up. Riders who are under way when the counted hours end are followed to their doors, while uncounted requests keep coming.
- **A share** is rounded down to a whole percent. The worst-served area has the lowest exact share, and a tie goes to the first of Downtown, Station, University, Old Town, Market, Docks and Outskirts.
- **"Who's turned away"** outlines the districts on the map, and marks each door where the third answer's fleet refused a counted request, larger for more refusals. The marks go while that answer is being searched. The switch is off whenever the page opens, and `T` works it too.

## Undo and Redo

- **Start over, Clear and Line avenues each offer Undo for ten seconds,** unless they changed nothing. Start over's brings back the whole plan, and the others' just the meeting points. A change in another tab withdraws it.
- **If an Undo discards a later change, the page says so and offers Redo for ten seconds.** That brings back the plan as it was just before the Undo. Any further change to the plan, in any tab, withdraws it.
- **A change is discarded** if Undo alters a part of the plan that's no longer as the button left it. Each slider is a part, and so are the meeting points as a whole, and the closures, in whatever order. So there's no Redo for an edit that was already taken back, or for a slider that Undo leaves where it is.

## On a phone

- **Scrolling the panel never changes the plan,** wherever the swipe starts. A slider is set by a tap, when the finger lifts, or by a sideways drag. A second finger doesn't set one, and nor does a touch that stops the panel from coasting.
- **The map's controls never cover each other,** in any window from 320 by 568 upright, or 568 by 320 sideways. The clock, speeds, switch, tools and zoom buttons each show whole, with the key and a van's card open too. To make room, the panel is narrower on the smallest sideways phones, notices go over the panel in a small window, and a low map leaves out its hints while both the key and a card are open.

## The rules

### Proved

These hold for any street map, any plan and any request. "Where the proofs stop", below, says what they leave out.

Riders and vans:

- **No promise is broken.** Each pickup and drop-off is made at its corner, by the time that was promised. A new rider, a closed street, a smaller fleet or a smaller van never drops anyone's stop or changes their promise.
- **Everyone who's accepted is dropped off,** as long as the clock runs.
- **Every rider is picked up before being dropped off,** once, and by one van.
- **A van never has more riders than seats,** now or later in its plan.
- **Every van has the seats that were chosen,** unless the riders that it has already accepted need more. Then it has just as many as they need, and takes nobody new. A change of size leaves the clock, and each van's place, riders and stops, as they were.
- **Each request gets the cheapest valid insertion among the vans considered,** and is only turned away if none of them has one. An insertion adds a pickup and a drop-off to a van's plan, and keeps its other stops in order. It's valid if it keeps every promise and fits the seats, and its cost is how much later the van will finish. The other vans' plans don't change.
- **The vans considered are the ten that could be there soonest,** or all of them if there are fewer. That leaves out any that's off duty, or still needs a closed street or an extra seat. A van is timed as if it drove straight there, unless its plan has at least as many riders as it has seats. Then it's timed from its last stop.
- **A rider walks to the nearest meeting point that's within the longest walk,** and is met at the door if there's none. Where two are equally near, it's the one at the higher-numbered corner. That goes for both ends of a trip, so the order in which the points were placed changes nobody's walks or promise.
- **A promise follows from the sliders,** as "Where the brief is silent" describes. A van that makes the pickup at the last moment can still keep it by driving straight there.

Streets and the clock:

- **A van only moves along streets, each in that street's time,** and takes a quickest way to its next stop by the streets that it may use.
- **A van may use every open street and no closed one,** unless that would make one of its riders late. The open streets always reach every corner, and a closure that's refused changes nothing.
- **A van only passes a barrier to keep a promise.** Someone would be late without that street, even with every open street and the other closed ones that the van still uses. A van that's already in a street when it's closed drives on to its end.
- **While paused, the clock stands still, no van moves and nobody asks for a ride.** The map then has just the vans that are on duty or have a stop to make.

The answers:

- **An answer's fleet serves at least 90% of the five evenings' requests together, and the floor in every area, and no smaller fleet does.** "Over 120" means that none up to 120 does.
- **Every search ends,** with a worker or without one, and no evening is cut short for that. How long it takes isn't proved.
- **An answer's figures are the sums of its own fleet's five evenings,** each played until its counted riders are home. For "over 120" they're those of 120 vans. A fleet that passes never has a share that's below 90% for the city, or below the floor for an area.
- **Each counted request is in just one area, which is that of its door.** If it's refused, it's put down to that door. If it's accepted, its rider is timed once, and their walking, waiting and riding add up to their time from door to door.
- **An answer's shares are rounded down, and its mean times to the nearest tenth of a minute.** The worst-served area has the lowest exact share, and a tie goes to the first.
- **An answer and its figures can only be read for the seats, plan and floor that their search was given.** A shared search is given the chosen seats, and the solo taxis' is always given one.

Undo:

- **An Undo that would lose a point or a closure that was added since counts as discarding a change.** One doesn't count if the plan is as the button left it, or if it would change nothing. The other cases, such as a moved slider, are only tested, and so is offering Redo.

### Where the proofs stop

- **The page is only tested.** The proofs are about the fleet and the search behind it. They don't show that the controls and Pause reach those, that a change starts a new search and keeps it going, or that the panel, the report and the map show the current plan's results.
- **A panic isn't ruled out,** and would count as the end of a search. Three rules are checked on every call, and panic if they're broken: a van or a walker only asks the way between corners on the map, every fleet gets the same number of requests in each area, and no rider is counted again while under way.
- **The answers are proved to follow from the replayed evenings, and the replay is only partly proved.** It has the right fleet and seats, and counts nothing outside its two hours. It's only tested that it has the right seed and plan, with meeting points for the third answer alone, and that it records each request, pickup and drop-off as it happened. So is how a rider's time is split into its three parts. The tests compare the figures with a plain count, for generated plans.
- **Ties are left open** between equally near or equally cheap vans.
- **These are only tested too:**
  - that a whole search has the same answer and figures for the same points and closures, in any order
  - that the green roots follow the riders' walks
  - that every request on the map is offered to the vans
  - each street's time, from its length and speed
  - that a closure is only refused if it would cut part of the city off
  - which corners are in which area, and that an area's share is read from its own counts

### Only tested

- The whole service at work. A generated planner uses every slider, adds, moves and removes meeting points, closes and opens streets, and sends crowds. An inspector keeps their own account from the events, and checks each promise, pickup, drop-off, seat, street and barrier.
- The island's streets, the made-up requests, and which idle van goes to a refusal.
- That closing streets doesn't hold up the evening. The tests limit the steps that it takes.
- The map's own figures, which are rounded to the nearest and not down, and what's on a followed van's card.
- The mouse, fingers and keyboard, saving the plan, Undo and Redo. Generated swipes start on each of the panel's sliders and buttons. Fingers have only been tried on Chromium's emulated touch screen, and the touch that stops a coasting panel only by hand.
- That the map's controls keep apart, in about a hundred sizes of window, with a finger and a mouse.
- That the panel has the same answers and figures whatever the network does once the page has opened. That's test/no_worker.sh and test/bad_network.py, which `stet test --scripts` runs. They allow for a slow machine, so the five seconds' wait for a worker was only timed by hand.
- All of the drawing. The page's tests look in the picture for the map, vans, seats, threads, ropes, smoke, riders, sparks, refusals, crowds, meeting points, closed streets, outlines and diamonds, and read the panel, the report and the van's card.

It has only been drawn on a software GPU, so its frame rate on a real one hasn't been measured.

## Limits

- **Only ten vans are asked,** so a rider may be refused whom another could have served. Asking every van would give 46, 34 and 26, in place of 47, 36 and 29.
- **A van makes its stops in order,** so a rider may sit at their own stop while someone walks up.
- **The detour limits the arrival time,** so unused waiting time may be spent riding, even at 0%.
- **The map's vans shrink only as their riders get out.**
- **Without WebGPU, the map's tools still change the plan,** though the map is blank.

## Where the brief is silent

- A halt takes 30 seconds however many riders use it.
- A rider is promised a pickup within five minutes of reaching the curb. The promised arrival is those five minutes, plus the direct ride with its one halt, and the allowed detour as a share of that. It's a time at the far curb, so the walk from there comes on top.
- Closing a street never makes anyone late. A van that can't keep its promises on the new map passes the barriers that it needs to and goes round the rest, and takes nobody new until it can change over. A closure that would cut part of the city off is refused.
- When the fleet shrinks, the vans that go off duty first deliver their riders. While paused, added vans appear at once where they'll start, and those that go off duty with no stops disappear.
- A crowd's people ask one at a time, one in each of the city's seconds, and so not while paused. Until the last has asked, a ring at their corner has a dot for each who's left.
- A request's far end is drawn at random until it's at least 900 meters away. So that this always ends, after 1,000 misses it would be the farthest corner. The odds of that are under one in 10^200.
- When someone is turned away, the nearest idle van drives there.
- "Fewest vans" is the smallest fleet that accepts at least 90% of the counted requests of five made-up evenings, taken together, and the floor in each area. Their seeds are 7 to 11, and each starts afresh, with an uncounted quarter of an hour and then two counted hours. A good evening can make up for a bad one, whichever comes first. A larger fleet may still fail, above all with no detour and bridges closed, where extra vans barely help. The map runs on other requests, so its figures differ.
- Each search runs in a worker. If that can't be loaded, or hasn't started within five seconds, the page searches by itself, and a worker that turns up late changes nothing. The page then replays at most 25 minutes of an evening at a time, or less for a large fleet, and draws in between.
- An area where nobody asks for a ride counts as served in full.
- The browser keeps your meeting points, closures and sliders, and all its tabs share them. A plan that was saved before there was a floor opens at 0%, and one from before "Seats" opens with 6. Start over brings back the opening plan. The evening isn't kept, so it starts again with your changes after a reload, or if the browser takes the GPU away.

## The code

| In site/src | |
|-|-|
| rules/ | Routes, plans, insertion, vans, dispatch and barriers, all in whole numbers. Start with plan.stet. |
| city/ | The island, its streets and its areas |
| service/ | Requests, promises, the fleet at work, the search for the fewest vans, and the riders' report. conduct.stet has the terms that the fleet's claims use. |
| world.stet | Turns the service's events into things to draw |
| scene/ | The shaders, which picture.stet puts together |
| page/ | The controls, the saved plan, and the loop that runs each frame |

The page uses Stet's look, icons, dialog, toasts, tooltips, shortcuts, gestures and zoom buttons, and extra/data_table for the riders' report. It leaves out `Zoomable`, which scales markup, because the map is drawn afresh at each zoom and its drags also move meeting points. It leaves out extra/undo, which steps back through one history, because each notice has its own Undo, and two of the three only restore the meeting points. A van's card doesn't use extra/data_table, because its stops are a short list whose order is its meaning, with nothing to sort or filter.
