# Room for One More

Shared taxis work an island city at night. Requests spark on the map, and each is offered to ten nearby vans, which try fitting it among the stops they already have. Every rider is a colored thread, riders who share a van twist into a rope, and a van that drives empty leaves smoke.

You're the planner, and the question is how few vans the city needs. After each change, the panel replays the same two hours of requests with fleets of different sizes. It shows how many vans it takes to serve 90% of them: as solo taxis, shared from door to door, and shared with a walk to your meeting points. The page opens at 46, 36 and 29. See how low you can get the last one.

- **Add, drag and remove meeting points.** Their green roots show who'll walk to them.
- **Close streets,** or two of the three bridges.
- **Change** the fleet, the allowed detour, the longest walk and the demand.
- **Follow a van,** and watch new riders being fitted in between its promises.
- **Send a crowd,** zoom in, pause or hurry. `?` explains the rest.

It's written in Stet, and needs a browser with WebGPU.

    stet run      # serves it at http://127.0.0.1:8080
    stet prove    # proves the claims
    stet test     # takes a few minutes, since its GPU is drawn in software

## The rules

### Proved

These hold for any table of travel times, any plan and any request. They're claims in site/src/rules, and the first three are on the `Van` type, so no other code can break them.

- **No promise is broken.** A van's plan always reaches each stop by the time that was promised, and a stop is only ever made at its corner and on time. Adding a rider never drops anyone's stop or changes their promise, and neither does giving the van a new map.
- **The seats are never exceeded,** now or later in a van's plan.
- **Every rider is picked up before being dropped off.** Everyone aboard has exactly one drop-off in the plan. Anyone else in it has one pickup, and then one drop-off.
- **Each request gets the cheapest valid insertion among the vans considered,** and is only turned away if none of them has a valid one. An insertion keeps the other stops in order, and its cost is how much later the van will finish. The vans that lose are unchanged.
- **A rider walks to the nearest meeting point that's within the limit,** and is met at the door if there's none. This one is in site/src/service/meeting.stet.

That a request's rider is new to those vans is checked on every call.

### Only tested

- The tables of travel times have the quickest routes along open streets. They're compared with a slower method on small maps.
- Which ten vans are considered, and how a promise is worked out from the sliders.
- Vans keep step with the city's clock, and everyone who's accepted does get there, while a generated planner meddles.
- The figures, and the search for the fewest vans.
- All of the drawing. The page's tests look in the picture for the map, vans, threads, ropes, smoke, riders, sparks, refusals, meeting points and closed streets, and read the panel and the van's card.

It has only been drawn on a software GPU, so its frame rate on a real one hasn't been measured.

## Where the brief is silent

- A van has six seats, and a halt takes 30 seconds however many riders use it.
- A rider is promised a pickup within five minutes of reaching the curb. The promised arrival is those five minutes, plus the direct ride and the allowed detour. It's a time at the far curb, so the walk from there comes on top.
- Closing a street never makes anyone late. A van that can't keep its promises on the new map keeps its old one, barriers or not, and takes nobody new until it can change over. A closure that would cut part of the city off is refused.
- When the fleet shrinks, the vans that go off duty first deliver their riders.
- When someone is turned away, the nearest idle van drives there.
- "Fewest vans" is found by halving, on one made-up evening. That many passed and one fewer failed, but luck can move it by a van or two. The map runs on other requests, so its figures differ a little.
- Nothing is saved. If the browser takes the GPU away, the evening starts again with your changes.

## The code

| In site/src | |
|-|-|
| rules/ | Plans, insertion, vans and dispatch, all in whole numbers. Start with plan.stet. |
| city/ | The island and its streets |
| service/ | Requests, promises, the fleet at work, and the search for the fewest vans |
| world.stet | Turns the service's events into things to draw |
| scene/ | The shaders, which picture.stet puts together |
| page/ | The controls, and the loop that runs each frame |

The page uses Stet's look, icons, dialog, toasts, tooltips, shortcuts, gestures and zoom buttons. It leaves out `Zoomable`, which scales markup, because the map is drawn afresh at each zoom and its drags also move meeting points. It leaves out extra/data_table because a van's stops are a short list whose order is its meaning, with nothing to sort or filter.
