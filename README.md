# Tank Shop Floor

You're the foreman of an Italian tank works with twelve orders to deliver, and customers ringing for more. Flat plates are rolled, welded to full height, X-rayed, polished and water tested, each in its own bay. The crane's hook is only 10 m up, so tall tanks can't pass over one another, and Friday's shift has left two of them in front of a finished order.

It's a web page with no server, written in Stet. Stet's pages are experimental, and this one has only been tried in Chromium.

    stet run --watch    # serves the page, and needs Node 22.15 or later
    stet test           # runs the tests, some of them in Chromium
    stet prove          # proves the claims
    stet release        # writes the site to site/dist

## Using it

- **Run** the clock, and the crane driver moves tanks from bay to bay. He doesn't ask before he shuts a tank in: he digs it out later, and the clock stops only if it's a finished one. Switch him off to make every lift yourself.
- **The driver fetches no plates while 12 tanks are on the floor,** so that he doesn't jam it. That counts parked and finished ones. An order in the yard then waits until a tank has shipped, even if it's first in the book, and the dates allow for that. You can still carry in more yourself.
- **Click a tank** to see its route to the door, or the moves that would free it. A move says "This ends T2's parking." if its tank is parked now, and "This takes T3 from its crew." if it has a crew now and the list leaves it outside its bay. A tank that's moved twice has these under its first move.
- **A press acts only on what the card offered when it began.** The page turns the card to another order when the clock stops for it, or when the order that you were looking at has gone. A press on the card, or on what's below it, that began before that or in the next 0.6 s does nothing, and the page says so. A button loses the focus then, so Enter can't reach the new order. Nor does a press count if the listed moves, the place or the parking change while it's held. A card that you choose takes a press at once.
- **Drag a tank** to a bay, or a finished one to the truck. You can also press *Suggest a place*, or tab to its tag and use the arrow keys. A move that would shut a tank in names it on the card, and waits for you to confirm it there. A key that's held down doesn't count. The card also names the tanks that are trapped now and would stay so, as in "Still no way out for T1 and T5." Any other tank that would be trapped when the shells have grown is in "Once the welding is done, still no way out for T6." Those two lines need no confirming, and say nothing of how deeply a tank is buried. Listed moves don't have them.
- **A drop goes where you see it go, or nowhere.** A tank can be dragged only from where it stands. If it's drawn somewhere else, as it is until the crane has played its lift, the picture catches up and the page says that it wasn't dragged. A drop outside the picture, or on something that covers it, moves nothing, and the page says so.
- **Only the truck ships.** A place past the east wall is the truck when the tank's middle is level with the door, from 6 to 11 m from the north wall, both included. The rest is yard, where a tank from the floor is refused. Plates can be put back anywhere in the yard, and are refused on the truck.
- **Drag an order** up the book to raise its priority, and watch the dates change.
- **Fail a weld** at any time from its inspection until it ships. The clock stops when an X-ray shows pores.
- **Take a new order.** *New order* asks for a customer and a product (1 to 40 characters each, once trimmed), a size, and a wanted date if there is one, from today to 26 weeks on. A weekend counts as the Friday before. The clock waits while the form is open.
- **Read the quote.** It tries the order at the end of the book and just above each open order, and skips a place that leaves any order with no date. Of the places that ship in time, it takes the one that adds the fewest days of lateness to other orders, and of those the lowest. If none is in time, it says so, and quotes for the earliest day. It lists each order that it would make later than its promise, or later still. Enter in a field accepts only a quote that lists none, and an out-of-date quote is never accepted.
- **Cancel an order** on its card, while its plates are in the yard. It leaves the book, the yard and the score, and its number isn't given again. Taking or cancelling an order moves no tank, and changes no other order's promise or work.
- **Waive the water test** on the card of an open order that isn't finished. The tank is then finished when its polishing ends, or at once and where it stands if it's polished already. Its stages say "Waived", with no tick, and go on saying so after it ships. The order keeps its promise, its place in the book and any parking. You can take a waiver back only by Undo. The queues change with it, so another order can ship later as well as sooner.
- **A porous or repaired weld is water tested, waiver or not.** A customer may not waive the test of either. Once an X-ray has shown pores, or the weld has been failed, the button is disabled and the card says why. A waiver that was given earlier lapses then, and the dates have the test again. A flaw that no X-ray has found yet doesn't stop a waiver.

Twenty orders can be open, and numbers stop at T99. Beyond 20 rows, the orders that shipped longest ago leave the list, but stay in the score. The timeline shows five weeks, or as many as it takes to reach the last ship date. The yard shows its six most urgent orders, and counts the rest.

The first twelve promises can all be kept. The shop is saved in the browser, and Undo goes back to before your last decision, clock and all. A reload doesn't keep Undo. It does keep the driver's switch, which all of a browser's tabs share. Undo, Redo and Start over leave that alone, and he's on if it was never set.

**A decision is kept, or the tab where you made it says that it wasn't.** That goes for Undo, Redo and Start over too. Tabs share one shop, and each looks for a newer save before it writes. If there is one, a running clock stops, *+1 hour* and Start over go on from it, and any other decision is refused with a message. A browser can't lock its storage, so a tab may still save over a decision that's on its way. Both tabs then show the later save, and the one that lost says so until you dismiss that, even if it was reloaded before it heard. One that's closed by then can't. For this, a save has a note of about 40 bytes for each visit in which something was decided. What you go on to do in another tab, such as starting over, isn't a loss.

## The rules that it keeps

### Proved

The claims are in site/src/rules, unless a folder is named. They share these gaps:

- **The controls and the picture are only tested.** That covers what the page draws, which place a drag or a key picks, and that a button does its own job, to the right order, and no more. So it's proved that a lift comes with a true warning, and only tested that you see it.
- **The dates are only tested:** that a forecast is right, and that it's made again after each change. The rules about quotes take the dates as given.
- **It isn't proved that the driver gets every order out, or that moves are found for every trapped tank.** On a floor that you've crowded, both can fail. Nor is it proved that an answer comes soon, or at all.
- **Who has a crew is only tested.**
- **Undo, Redo, Start over and another tab's save swap the whole shop.** So they can move tanks, and take back work, orders and waivers.

Tanks and routes:

- **Tanks never overlap** one another, a partition or a machine, and each stands wholly inside the hall (shop.stet).
- **Every move follows a clear route.** It starts where the tank is, and goes a meter at a time inside the hall. The tank passes over something only if their heights add up to 10 m or less. A lift is allowed exactly when its route is clear and it ends on free floor, or at the door with a finished tank (shop.stet, floor.stet).
- **Only an allowed lift moves a tank,** apart from cancelled plates, which leave the yard. Each lift is yours or the driver's (shop.stet, state/session.stet, state/clock.stet, app.stet).
- **The driver's lifts are always allowed,** and he never moves a tank that's parked or has a crew (driver.stet).
- **A tank counts as trapped exactly when no clear route to the door exists.** Otherwise, the route that's given is clear (traps.stet, status.stet, exit.stet).
- **The moves that are listed for a trapped tank do free it.** Each is allowed in its turn and has the right warning. None ships a tank, and the list stops as soon as the tank is free (exit.stet, planner.stet, briefing.stet).
- **A listed move says so exactly when it ends a parking, or takes a tank from its crew.** A tank that's moved twice has this under its first move (briefing.stet, exit.stet, state/foreman.stet).

Placing a tank:

- **You can put a tank on any spot that has room and a route,** and a finished one on the truck if it has a way out. Any other place is refused, for the right reason. A tank that you place ships only if the place is the truck (placement.stet, state/placing.stet).
- **A suggested place is always allowed.** It's in the bay that the tank needs, if one lift can get it there, and otherwise in the parking bay. There's none only if the tank is as well off already, or can reach neither (placement.stet).
- **A warning names exactly the tanks that your move shuts in,** at once or when the shells in the welding bay have grown. Until the next lift, no other tank becomes trapped, unless it would have anyway (warnings.stet, placement.stet).
- **"Still no way out" names exactly the tanks that are trapped both before and after your move,** in the order of their numbers (placement.stet, traps.stet).
- **A placement's card names every tank that would have no way out after it,** at once or when the welding is done. "Once the welding is done, still no way out" has exactly those that no other line has, in the order of their numbers. However long the crews then work, no tank that the card left out is trapped before the next lift (placement.stet).
- **A move of yours that shuts a tank in can be confirmed only on the card that has its warning,** and never by a drop or by Enter on a tag (app.stet, state/session.stet, state/placing.stet).

Welds and water tests:

- **A repaired weld is inspected, and then water tested, before its tank ships,** waiver or not. A weld that has failed or leaked is repaired before any other work, and only a finished tank can leave (job.stet, shop.stet).
- **No tank is finished while its weld has a flaw.** That the X-ray finds a flaw, and that only a repair removes it, is only tested (job.stet).
- **From the first Monday on, a stage is done only by work in its own bay,** and nothing is erased from a tank's history (job.stet, shop.stet).
- **Only a waiver lets a tank skip its water test.** The tank is then finished when its polishing ends, or at once if it's polished already. The test isn't recorded as done (job.stet).
- **You can waive the test of any open, unfinished order whose weld is sound and was never sent for repair.** The waiver lapses only if the weld shows pores or is sent for repair. That a hidden flaw doesn't stop a waiver is only tested (job.stet, shop.stet).
- **Waiving moves no tank, and changes no other order's work.** Every promise, parking and place in the book stays as it was, and so do the hour and the crane's booking (shop.stet).

Orders:

- **A quote takes the best place in the book,** as "Read the quote" describes, and never promises a day before the order would ship. There's no quote only if every place leaves some order with no date (quoting.stet).
- **An order is taken only on the terms that were quoted.** It's forecast to ship on the quoted day, and the orders that it makes later against their promises are exactly those listed, by the days listed. This is checked on every accept, as below (quoting.stet, forecast.stet, state/foreman.stet).
- **Only the form's present quote is accepted,** with its promise. One that lists harm needs *Accept it anyway*. That a quote lapses when a field or the shop changes is only tested (state/ordering.stet, app.stet).
- **A new order gets the next number, and the place in the book that it was given.** It starts as plates in the yard, with a sound weld and no waiver. No more than 20 are open, and numbers stop at T99 (shop.stet).
- **An order can be cancelled exactly when its plates are in the yard,** and can't be lifted after that (shop.stet).
- **Taking or cancelling an order changes no other order's promise or work.** It moves no other tank, and leaves the hour and the crane's booking alone (shop.stet, state/session.stet).
- **Every open order has a row in the list,** and no cancelled one does. Which shipped ones drop out is only tested (listing.stet, shop.stet).

Saving:

- **A saved shop is refused if its numbers are out of reason.** It must have 1 to 99 orders with no more than 20 open, an hour from 0 to a billion, no parking of over a week, and no crane booking of over 10,000 hours. That a good save opens is only tested (saving.stet).
- **The shop is never saved without a look for another tab's save** in the same event. That the look finds one, and that a lost decision is noticed and told, is only tested (app.stet).
- **The calendar has a date for any day** (calendar.stet).

The claims in state/ and app.stet rest on Stet's model of a page, which is experimental. They cover every handler, but not a new line in state/session.stet that sets the shop directly.

### Checked as it runs

- Each time that the foreman has lifts made, they, their warnings and what listed moves say of parkings and crews are compared with the floor as it is then. If a click came just after the floor had changed, nothing moves and the page says so. The comparison is proved to accept just what's true. That a refused click gets a message is proved too, and its words are tested on a card that the test keeps out of date.
- Each time that a quote is accepted, the shop is forecast again with the real order in it. If the date or the harms differ from the quote's, or another tab has just saved, no order is taken and the page says so.
- Moves that clear a tank's way come from searches that aren't proved. The planner checks each one on every call, and would panic rather than list a bad one.
- A saved shop is checked against the rules about overlaps, repairs and waivers as it's read. If it's refused, the page says so, and opens on the first Monday. Its text is kept in the browser, under "shop.unread".

### Only tested

- The planner finds moves for each trapped tank, and the driver gets every order out, on cluttered floors, with the book's tanks crowded toward the door, and after weeks of a full book whose order keeps changing. He keeps to his limit of 12 tanks. **The search can still give up.** With a dozen or more large tanks on the floor, the page can say "No moves were found" where a way exists. The driver can give up too, on a floor that was crowded by hand or saved before he had his limit. Orders then get "No date" and "Stuck", and don't count as on time. The test of "No date" supplies its own forecast.
- No listed move can be left out. A different list may be shorter.
- A suggestion is the spot in its bay that shuts in the fewest tanks.
- A forecast comes to an end. If you do nothing, and no new flaw turns up, each tank ships at the hour that was forecast, with waivers or without.
- A quote agrees with playing out every place, hour by hour. A jammed floor can have no quote, but the test of that message just takes the quote away.
- Which names and dates the form takes, that the clock waits for it, and which orders have a stack in the yard.
- A shop that was saved in play reads back the same, one from before new orders and waivers still opens with nothing waived, and one with absurd dates doesn't.
- The driver's switch outlasts a reload, Undo, Redo and Start over.
- The hall's measurements. rules/model.tests compares refusals and warnings with a plain picture of the floor that has its own.
- Everything that the page draws and says, and its controls.

## What the brief left open

- A tank takes up a square cradle as wide as itself. It grows in height, and not in width.
- Routes are checked inside the hall. The yard and the truck are always reachable from the door.
- A lift happens at once, and then books the crane for an hour. The driver waits for that, but you don't.
- A tank that you put down outside its bay is parked for five working days, or until you release it. The moves that free a trapped tank release the tanks that they shift, and may take a tank from its crew.
- In a tank's next bay, the driver picks the place that shuts in the fewest tanks. Where blockers block each other, he and the listed moves use any free floor, including other bays and the aisle.
- A crew leaves a tank for a more urgent one in the same bay. The work that was done is kept.
- An inspection passes unless you fail it. A porous weld that's let through leaks in its water test, and is repaired then. A repaired tank is polished again too.
- If the weld of a tank that was finished by a waiver is failed, its stages keep the "Waived" line as history, and list a water test after the repair.
- Dates assume that the driver works from now on, even while he's switched off. Lateness is in working days, and there are no holidays.
- The weekend rule comes before the 26 weeks. So if the last day is a Friday, the weekend after it is allowed too.
- A name's characters are Unicode code points. The form opens empty each time, at 3 by 6 m, and Enter in a field accepts a quote that lists no harm.
- An order that has no date now, and would get one, isn't counted as harmed.
- A cancelled order's card stays up, with no buttons, so that a double click can't cancel another. Undoing an accept does free its number.
- The timeline reaches the last ship date, so a promise that's later than that may have no mark on it. Past ten weeks, a column stands for several.

## The code

site/src/rules has no vars or views. state/ has the page's vars, scene/ draws the hall, and panels/ has the rest of the page. state/findings.stet is a port that changes nothing, where a test can stand in. state/presses.stet guards every button on the card, so a new one needs no guard of its own, unless what it does depends on something that `Offer` lacks.

A quote takes up to twenty forecasts, so it's made in a worker, and stops at the first harmless place that's in time. In Chromium, with 97 orders of which 19 were open, a quote for the end of the book took 0.2 s, and one that tried every place 0.6 s. On a jumbled floor that rose to 2.5 s, and on one that was jammed with large tanks to about a minute. The form can be typed in meanwhile.

The page uses Stet's look, sortable, zoomable, undo, icons, dialog, toasts, tooltips and shortcuts. It leaves extra/data_table, because the order book's order is the priority, which is set by dragging rows and mustn't be sorted away. It leaves extra/panes, because the picture has a fixed shape and can be zoomed.
