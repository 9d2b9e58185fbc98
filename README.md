# Tank Shop Floor

You're the foreman of an Italian tank works with twelve orders to deliver. Flat plates are rolled, welded to full height, X-rayed, polished and water tested, each in its own bay. The crane's hook is only 10 m up, so tall tanks can't pass over one another, and Friday's shift has left two of them in front of a finished order.

It's a web page with no server, written in Stet. Stet's pages are experimental, and this one has only been tried in Chromium.

    stet run --watch    # serves the page, and needs Node 22.15 or later
    stet test           # runs the tests, some of them in Chromium
    stet prove          # proves the claims
    stet release        # writes the site to site/dist

## Using it

- **Run** the clock, and the crane driver moves tanks from bay to bay. Switch him off to make every lift yourself.
- **Click a tank** to see its route to the door, or the moves that would free it.
- **Drag a tank** to a bay, or a finished one to the truck. You can also press *Suggest a place*, or tab to its tag and use the arrow keys. A move that would shut a tank in names it, and waits for you to confirm.
- **Drag an order** up the book to raise its priority, and watch the dates change.
- **Fail a weld** at any time from its inspection until it ships. The clock stops when an X-ray shows pores.

All twelve promises can be kept. The shop is saved in the browser, and Undo goes back to before your last decision, clock and all.

## The rules that it keeps

These are proved, for calls that return. The claims are in site/src/rules.

- **Tanks never overlap** one another, a partition or a machine, and each stands wholly inside the hall (shop.stet).
- **Every move follows a clear route.** It starts where the tank is, and goes a meter at a time. At each step the tank's whole footprint is inside the hall, and off anything whose height and its own add up to more than 10 m. The shop checks each lift that it's given, and it's proved to make none that breaks this (shop.stet, floor.stet).
- **A tank counts as trapped exactly when no clear route to the door exists,** and not just when the search didn't find one (routes.stet, traps.stet, status.stet).
- **A placement's warning has exactly the tanks that it would shut in at once,** whether the place was suggested, dragged to or reached by the keys (placement.stet, warnings.stet).
- **A repaired weld is inspected, and then water tested, before its tank ships.** A weld that has failed or leaked is repaired first, and only a finished tank can leave (job.stet).

These are only tested.

- The listed moves free the trapped tank, and each carries the right warning. They may not be the fewest. The planner found moves on every generated floor, but that isn't guaranteed, and the page says so if it finds none.
- A placement also warns of the tanks that it will shut in later, once the shells in the welding bay have grown.
- A placement that has room and a route is allowed, and the driver gets every order out in the end.
- If you do nothing, and no new flaw turns up, each tank ships at the hour that was forecast.
- A saved shop whose tanks overlap isn't opened.
- Everything that the page draws and says, and its controls.

## What the brief left open

- A tank takes up a square cradle as wide as itself. It grows in height, and not in width.
- Routes are checked inside the hall. The yard and the truck are always reachable from the door.
- A lift happens at once, and then books the crane for an hour. The driver waits for that, but you don't.
- A tank that you put down outside its bay is parked for five working days, or until you release it. The moves of a rescue release the tanks that they shift, and may take a tank from its crew.
- The driver picks the place that shuts in the fewest tanks, and doesn't ask. If that's more than none, he digs them out later.
- A crew leaves a tank for a more urgent one in the same bay. The work that was done is kept.
- An inspection passes unless you fail it. A porous weld that's let through leaks in its water test, and is repaired then. A repaired tank is polished again too.
- Dates assume that the driver works from now on, even while he's switched off. Lateness is in working days, and there are no holidays.

## The code

site/src/rules has no vars or views. state/ has the page's vars, scene/ draws the hall, and panels/ has the rest of the page.

The page uses Stet's look, sortable, zoomable, undo, icons, dialog, toasts, tooltips and shortcuts. It leaves extra/data_table, because the order book's order is the priority, which is set by dragging rows and mustn't be sorted away. It leaves extra/panes, because the picture has a fixed shape and can be zoomed.
