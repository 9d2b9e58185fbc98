# Tank Shop Floor

You're the foreman of an Italian tank works with twelve orders to deliver, and customers ringing for more. Flat plates are rolled, welded to full height, X-rayed, polished and water tested, each in its own bay. The crane's hook is only 10 m up, so tall tanks can't pass over one another, and a badly parked one can trap a finished order. The page checks each tank's route to the door, lists the moves that would free it, and keeps the delivery dates up to date.

## Running it

It's a web page with no server, written in Stet.

    stet run --watch    # serves the page, and needs Node 22.15 or later
    stet test           # runs the tests, some of them in Chromium
    stet prove          # proves the claims
    stet release        # writes the site to site/dist

Run the first command, and open the address that it prints. If you've played before, press *Start over*.

1. It's Mon 11 Jan, 08:00, and the order book says "3 of 12 on time". T1 is finished, but Friday's shift has left T2 and T3 in front of the door.
2. T1's card lists the two lifts that would free it. Press *Make these 2 moves*. The book now says "10 of 12 on time".
3. Press *Ship it*, and T1 leaves for Cantina Bellombra.
4. Press *Run*, and the crane driver takes the other tanks from bay to bay. The clock stops when there's something for you to decide.

The first twelve promises can all be kept, if you also fail the bad welds and hurry the right orders.

## The rules

### Tanks and routes

- A tank takes up a square cradle as wide as itself. It grows in height, and not in width. Tanks never overlap.
- A tank passes over something only if their heights add up to 10 m or less. Routes are checked inside the hall, and the yard and the truck are always reachable from the door.
- A lift happens at once, and then books the crane for an hour. The driver waits for that, but you don't.
- Click a tank to see its route to the door, or the moves that would free it.

### Placing a tank

- Drag a tank to a bay, or a finished one to the truck. You can also press *Suggest a place*, or tab to its tag and use the arrow keys.
- A move that would shut a tank in names it on the card, and waits for you to confirm it there. A key that's held down doesn't count.
- The card also names the tanks that are trapped now and would stay so, as in "Still no way out for T1 and T5." Any other tank that would be trapped when the shells have grown is in "Once the welding is done, still no way out for T6." Those two lines need no confirming, and say nothing of how deeply a tank is buried. Listed moves don't have them.
- A tank can be dragged only from where it stands. If it's drawn somewhere else, as it is until the crane has played its lift, the picture catches up and the page says that it wasn't dragged. A drop outside the picture, or on something that covers it, moves nothing, and the page says so.
- Only the truck ships. A place past the east wall is the truck when the tank's middle is level with the door, from 6 to 11 m from the north wall, both included. The rest is yard, where a tank from the floor is refused. Plates can be put back anywhere in the yard, and are refused on the truck.

### Parking

- A tank that you put down outside its bay, or park from its card, is parked for five working days, or until you release it. The driver leaves it alone.
- The listed moves release the tanks that they shift, and may take one from its crew. A move says "This ends T2's parking." if its tank is parked now. It says "This takes T3 from its crew." if the tank has a crew now, and the list leaves it outside its bay. A tank that's moved twice has these lines under its first move.

### The driver

- While the clock runs, he takes each tank to the place in its next bay that shuts in the fewest others. He doesn't ask before he shuts one in. He digs it out later, and the clock stops only if it's a finished one.
- Where blockers block each other, he and the listed moves use any free floor, including other bays and the aisle.
- He fetches no plates while 12 tanks are on the floor, counting parked and finished ones, so that he doesn't jam it. An order in the yard then waits until a tank has shipped, even if it's first in the book, and the dates allow for that. You can still carry in more yourself.
- Switch him off to make every lift yourself. He's on if the switch was never set. All of a browser's tabs share it, and a reload, Undo, Redo and Start over leave it alone.

### The order book

- Drag an order up the book to raise its priority. A crew leaves a tank for a more urgent one in the same bay, and the work that was done is kept.
- Dates assume that the driver works from now on, even while he's switched off. Lateness is in working days, and there are no holidays.
- Beyond 20 rows, the orders that shipped longest ago leave the list, but stay in the score. The yard shows its six most urgent orders, and counts the rest.
- The timeline shows five weeks, or as many as it takes to reach the last ship date, so a later promise may have no mark on it. Past ten weeks, a column stands for several.

### Welds

- An inspection passes unless you fail the weld, which you can do at any time from its inspection until it ships. The clock stops when an X-ray shows pores.
- A porous weld that's let through leaks in its water test, and is repaired then.
- A repaired tank is inspected, polished and water tested again before it ships.

### Waivers

- You can waive the water test on the card of an open order that isn't finished. The tank is then finished when its polishing ends, or at once and where it stands if it's polished already. Only Undo takes a waiver back.
- The order keeps its promise, its place in the book and any parking. The queues change, so another order can ship later as well as sooner.
- A porous or repaired weld is water tested, waiver or not. Once an X-ray has shown pores, or the weld has been failed, the button is disabled and the card says why. An earlier waiver lapses then, and the dates have the test again. A flaw that no X-ray has found yet doesn't stop a waiver.
- The tank's stages say "Waived", with no tick, even after it ships. If a waiver has finished it and its weld is then failed, they keep that line as history, and list a water test after the repair.

### New orders

- *New order* asks for a customer, a product and a size. Each name has 1 to 40 Unicode code points, once trimmed. The form opens empty each time, at 3 by 6 m, and the clock waits while it's open.
- A wanted date is optional, and runs from today to 26 weeks on. A weekend counts as the Friday before, so if the last day is a Friday, the weekend after it is allowed too.
- The quote tries the order at the end of the book and just above each open order, and skips a place that leaves any order with no date. Of the places that ship in time, it takes the one that adds the fewest days of lateness to other orders, and of those the lowest. If none is in time, it says so, and quotes for the earliest day.
- The quote lists each order that it would make later than its promise, or later still. One that has no date now, and would get one, isn't harmed. Enter in a field accepts only a quote that lists none, and an out-of-date quote is never accepted.
- You can cancel an order while its plates are in the yard. It leaves the book, the yard and the score. Its card stays up with no buttons, so that a double click can't cancel another.
- Twenty orders can be open, and numbers stop at T99. A cancelled order's number isn't given again, but undoing an accept does free its number.
- Taking or cancelling an order moves no tank, and changes no other order's promise or work.

### Presses on the card

- A press acts only on what the card offered when it began. It doesn't count if the listed moves, the place or the parking change while it's held.
- The page turns the card to another order when the clock stops for it, or when the order that you were looking at has gone. A press on the card, or on what's below it, that began before that or in the next 0.6 s does nothing, and the page says so. A button loses the focus then, so Enter can't reach the new order. A card that you choose takes a press at once.

### Saving, Undo and other tabs

- The shop is saved in the browser. If a save can't be opened, the page says so, and opens on the first Monday. When you go on, the old text is kept under "shop.unread".
- Undo goes back to before your last decision, clock and all. A reload doesn't keep Undo. *Start over* asks before it erases the shop, and *Run the month again* doesn't.
- Tabs share one shop, and each looks for a newer save before it writes. If there is one, a running clock stops, *+1 hour* and Start over go on from it, and any other decision is refused with a message.
- A decision is kept, or the tab where you made it says that it wasn't. That goes for Undo, Redo and Start over too. A browser can't lock its storage, so a tab may still save over a decision that's on its way. Both tabs then show the later save, and the one that lost says so until you dismiss that, even if it was reloaded before it heard. What you go on to do in another tab, such as starting over, isn't a loss.

### Known limits

- **"No moves were found".** With a dozen or more large tanks on the floor, the search can give up where a way out exists.
- **"No date".** The driver can give up too, on a floor that was crowded by hand, or was jammed already when it was saved. Orders then get "No date" and "Stuck", and don't count as on time. Such a floor may have no quote.
- **A quote is slow on a crowded floor.** With 19 orders open, it takes 0.2 to 0.6 s in Chromium. That rises to 2.5 s on a jumbled floor, and to about a minute on one that's jammed with large tanks. You can type in the form meanwhile.
- A tab that's closed before it hears of a lost decision can't report it.
- A save grows by about 40 bytes for each visit in which something was decided.
- Stet's pages are experimental, and this one has only been tried in Chromium.

## What is proved, checked and tested

### Proved

The claims are in site/src/rules, unless a folder is named. They share these gaps:

- **The controls and the picture are only tested.** That covers what the page draws, which place a drag or a key picks, and that a button does its own job, to the right order, and no more. So it's proved that a lift comes with a true warning, and only tested that you see it.
- **The dates are only tested:** that a forecast is right, and that it's made again after each change. The rules about quotes take the dates as given.
- **It isn't proved that the driver gets every order out, or that moves are found for every trapped tank.** On a floor that you've crowded, both can fail. Nor is it proved that an answer comes soon, or at all.
- **Who has a crew is only tested.**
- **Undo, Redo, Start over and another tab's save swap the whole shop.** So they can move tanks, and take back work, orders and waivers.

Tanks and routes:

- **Tanks never overlap** one another, a partition or a machine, and each stands wholly inside the hall (shop.stet).
- **Every move follows a clear route.** It starts where the tank is, and goes a meter at a time inside the hall. The tank passes over something only if their heights add up to 10 m or less. A lift is allowed exactly when its route is clear and it ends on free floor, or at the door with a finished tank (shop.stet, floor.stet).
- **Only an allowed lift moves a tank,** apart from cancelled plates, which leave the yard. Each lift is yours or the driver's (shop.stet, state/session.stet, state/clock.stet, app.stet).
- **The driver's lifts are always allowed,** and he never moves a tank that's parked or has a crew (driver.stet).
- **A tank counts as trapped exactly when no clear route to the door exists.** Otherwise, the route that's given is clear (traps.stet, status.stet, exit.stet).
- **The moves that are listed for a trapped tank do free it.** Each is allowed in its turn and has the right warning. None ships a tank, and the list stops as soon as the tank is free (exit.stet, planner.stet, briefing.stet).
- **A listed move says so exactly when it ends a parking, or takes a tank from its crew.** A tank that's moved twice has this under its first move (briefing.stet, exit.stet, state/foreman.stet).

Placing a tank:

- **You can put a tank on any spot that has room and a route,** and a finished one on the truck if it has a way out. Any other place is refused, for the right reason. A tank that you place ships only if the place is the truck (placement.stet, state/placing.stet).
- **A suggested place is always allowed.** It's in the bay that the tank needs, if one lift can get it there, and otherwise in the parking bay. There's none only if the tank is as well off already, or can reach neither (placement.stet).
- **A warning names exactly the tanks that your move shuts in,** at once or when the shells in the welding bay have grown. Until the next lift, no other tank becomes trapped, unless it would have anyway (warnings.stet, placement.stet).
- **"Still no way out" names exactly the tanks that are trapped both before and after your move,** in the order of their numbers (placement.stet, traps.stet).
- **A placement's card names every tank that would have no way out after it,** at once or when the welding is done. "Once the welding is done, still no way out" has exactly those that no other line has, in the order of their numbers. However long the crews then work, no tank that the card left out is trapped before the next lift (placement.stet).
- **A move of yours that shuts a tank in can be confirmed only on the card that has its warning,** and never by a drop or by Enter on a tag (app.stet, state/session.stet, state/placing.stet).

Welds and water tests:

- **A repaired weld is inspected, and then water tested, before its tank ships,** waiver or not. A weld that has failed or leaked is repaired before any other work, and only a finished tank can leave (job.stet, shop.stet).
- **No tank is finished while its weld has a flaw.** That the X-ray finds a flaw, and that only a repair removes it, is only tested (job.stet).
- **From the first Monday on, a stage is done only by work in its own bay,** and nothing is erased from a tank's history (job.stet, shop.stet).
- **Only a waiver lets a tank skip its water test.** The tank is then finished when its polishing ends, or at once if it's polished already. The test isn't recorded as done (job.stet).
- **You can waive the test of any open, unfinished order whose weld is sound and was never sent for repair.** The waiver lapses only if the weld shows pores or is sent for repair. That a hidden flaw doesn't stop a waiver is only tested (job.stet, shop.stet).
- **Waiving moves no tank, and changes no other order's work.** Every promise, parking and place in the book stays as it was, and so do the hour and the crane's booking (shop.stet).

Orders:

- **A quote takes the best place in the book,** as "New orders" describes, and never promises a day before the order would ship. There's no quote only if every place leaves some order with no date (quoting.stet).
- **An order is taken only on the terms that were quoted.** It's forecast to ship on the quoted day, and the orders that it makes later against their promises are exactly those listed, by the days listed. This is checked on every accept, as below (quoting.stet, forecast.stet, state/foreman.stet).
- **Only the form's present quote is accepted,** with its promise. One that lists harm needs *Accept it anyway*. That a quote lapses when a field or the shop changes is only tested (state/ordering.stet, app.stet).
- **A new order gets the next number, and the place in the book that it was given.** It starts as plates in the yard, with a sound weld and no waiver. No more than 20 are open, and numbers stop at T99 (shop.stet).
- **An order can be cancelled exactly when its plates are in the yard,** and can't be lifted after that (shop.stet).
- **Taking or cancelling an order changes no other order's promise or work.** It moves no other tank, and leaves the hour and the crane's booking alone (shop.stet, state/session.stet).
- **Every open order has a row in the list,** and no cancelled one does. Which shipped ones drop out is only tested (listing.stet, shop.stet).

Saving:

- **A saved shop is refused if its numbers are out of reason.** It must have 1 to 99 orders with no more than 20 open, an hour from 0 to a billion, no parking of over a week, and no crane booking of over 10,000 hours. That a good save opens is only tested (saving.stet).
- **The shop is never saved without a look for another tab's save** in the same event. That the look finds one, and that a lost decision is noticed and told, is only tested (app.stet).
- **The calendar has a date for any day** (calendar.stet).

The claims in state/ and app.stet rest on Stet's model of a page, which is experimental. They cover every handler, but not a new line in state/session.stet that sets the shop directly, or one in state/saves.stet that stores it.

### Checked as it runs

- Each time that the foreman has lifts made, they, their warnings and what listed moves say of parkings and crews are compared with the floor as it is then. If a click came just after the floor had changed, nothing moves and the page says so. The comparison is proved to accept just what's true. That a refused click gets a message is proved too, and its words are tested on a card that the test keeps out of date.
- Each time that a quote is accepted, the shop is forecast again with the real order in it. If the date or the harms differ from the quote's, or another tab has just saved, no order is taken and the page says so.
- Moves that clear a tank's way come from searches that aren't proved. The planner checks each one on every call, and would panic rather than list a bad one.
- A saved shop is checked against the rules about overlaps, repairs and waivers as it's read.

### Only tested

- The planner finds moves for each trapped tank, and the driver gets every order out, on cluttered floors, with the book's tanks crowded toward the door, and after weeks of a full book whose order keeps changing. He keeps to his limit of 12 tanks. The test of "No date" supplies its own forecast.
- No listed move can be left out. A different list may be shorter.
- A suggestion is the spot in its bay that shuts in the fewest tanks.
- A forecast comes to an end. If you do nothing, and no new flaw turns up, each tank ships at the hour that was forecast, with waivers or without.
- A quote agrees with playing out every place, hour by hour. A jammed floor can have no quote, but the test of that message just takes the quote away.
- The form takes just the names and dates that it should, the clock waits for it, and the right orders have a stack in the yard.
- A shop that was saved in play reads back the same, one from before new orders and waivers still opens with nothing waived, and one with absurd dates doesn't.
- The driver's switch outlasts a reload, Undo, Redo and Start over.
- The hall has the right measurements. rules/model.tests compares refusals and warnings with a plain picture of the floor that has its own.
- The page draws and says what it should, and its controls work.

## The code

In site/src, rules/ has no vars or views. state/ has the page's vars, scene/ draws the hall, and panels/ has the rest of the page.

A new button on the card belongs with the decisions in state/foreman.stet, which look for another tab's save as state/saves.stet describes. state/presses.stet guards every such button, so it needs no guard of its own, unless what it does depends on something that `CardState` lacks. A quote takes up to twenty forecasts, so it's made in a worker, and stops at the first harmless place that's in time.

Tests sit beside their modules, and state/tabs.tests and panels/waivers.tests each gather one subject. The shared helpers are in steps.tests, rules/samples.tests and state/stand_ins.tests.

The page uses Stet's look, sortable, zoomable, undo, icons, dialog, toasts, tooltips and shortcuts. It leaves extra/data_table, because the order book's order is the priority, which is set by dragging rows and mustn't be sorted away. It leaves extra/panes, because the picture has a fixed shape and can be zoomed.
