# Reviews

Bugs 1, 3, 5 and 6 below have been fixed. Bugs 2 and 4 remain on a floor that's crowded by hand, as README.md says. The owner has answered the questions: "Run the month again" and the message about pores stay as they are, the card names a tank that will still be trapped, and a drop outside the picture moves nothing.

## 8 January 2027, of commit 0be1456

I played the built page in Chromium: the waiver ticket's dates, double clicks on buttons that change places, Undo and Start over during a lift, odd names, the edges of the wanted date, dragging in a book with hidden rows, full storage, a save that's cut short, and two tabs. In tests that aren't committed, I played 300 random games with waivers, failed welds, parkings and new orders. Every save read back, and every forecast came true. Then I crowded the floor with 20 large orders, which is where bugs 1, 2 and 4 are.

### Bugs

A spot such as (5, 4) is a tank's northwest corner, in meters east and south.

**1. The driver jams the shop for good, and every order loses its date.**

- *Input.* On the first Monday, press "Make these 2 moves". Then do this each morning at 08:00. Accept 4 by 8 orders with no wanted date until 20 are open. Press "Put it first" on the lowest row that's "In the yard", if there is one. Press "+1 hour" eight times. Stop on Tue 2 Mar, once T28 has been put first. Nothing more is parked or lifted by hand.
- *Right answer.* Every order has a date. README.md says that the driver digs out the tanks that he shuts in, and this floor can be cleared. After 400 more hours, lifting T24 1 m west and 4 m north by hand brings back all 20 dates.
- *What it did.* The page froze for 5 to 7 s, and then all 20 open orders read "No date" and "Stuck". The driver ships nothing more, and all work stops on Mon 29 Mar. Nothing says which lift would help. With other schedules of this kind, it happened in 1 of 120 random games, and in 1 more of 126 fixed ones.

**2. A trapped tank gets no moves, though moves exist.** README.md admitted this for twelve tanks of the largest size, when only a save that was edited by hand could have them. The order form now allows them.

- *Input.* Follow bug 1, pass 400 more hours, and select T16.
- *Right answer.* A list of moves, since SPEC.md says that the page "lists the moves needed to free a trapped tank". The page allowed these nine by hand, and then said that T16's route was clear: T21 to (19, 12), T24 to (4, 4), T9 to (23, 12), T20 to (6, 8), T21 to (24, 4), T16 to (19, 12), T24 to (2, 8), T10 to (6, 4), and T27 to (14, 8).
- *What it did.* "No moves were found that free it." It says that of T17 and T22 to T26 too. It also happened on 29 of 120 floors where 6 to 15 tanks of 4 by 8 were left toward the door by hand, each time with 13 or more on the floor.

**3. A decision in one tab is lost, with no message, if another tab's clock is running.**

- *Input.* Open bug 2's shop in two tabs. Run the first at 10×. Half a second later, waive T20's water test in the second.
- *Right answer.* The waiver stays, or the page says that it wasn't kept. The ticket says that it outlasts a reload, and the foreman has told his customer.
- *What it did.* The waiver was saved, and then the first tab saved over it. The card went back to "13 h", Undo was disabled, and neither tab said anything. That happened in all 7 tries. With the usual twelve orders it happened in 1 of 80, at 1×.

**4. A quote takes most of a minute.**

- *Input.* Follow bug 1, cancel T28, and ask for a 4 by 8 that's wanted by Tue 2 Mar.
- *Right answer.* A quote in a few seconds, while the customer is on the phone. README.md gave 2.5 s for a jumbled floor.
- *What it did.* "Working out the dates…" stayed up for 44 s, and for 49 s on a second try. On another floor that only new orders and "Put it first" had made, it took 66 s to say that there's no quote.

### For the owner to decide

- **Should "Run the month again" ask first?** It appears whenever the last open order has left. One click erases the shop, with the orders that you took and their score, and clears Undo. "Start over" does the same, but asks.
- **Should the page say outright that a waiver has lapsed?** Make the two moves and waive T5's test, and it ships Mon 18 Jan. Fifteen hours later its X-ray shows pores, the test is back, and it ships Fri 29 Jan. The warning mentions only the pores, and the card has a general line in small print. Whether it should lapse at all is an open question in README.md.

## 8 January 2027, a second review, of commit 7f8005d

The code hasn't changed since the review above, so its four bugs are still open, and I didn't try them again. I looked at the controls, with real mouse, key and touch events on the released page in Chromium: clicks and drags while the clock or the crane is going, drags when zoomed and at a phone's size, a cancelled touch, Enter held down, shortcuts inside both dialogs, and the Back button to an older copy of the page. I looked for buttons that slide under the pointer, on 595 presses at each of two window sizes. Some do, but the double clicks and double taps that I tried on them pressed nothing else.

I also made about 5,000 random actions, with Undo, Redo, Escape and "Pass an hour" in the middle of drags. After each, I compared the page with a model of the floor that I wrote apart from it. No tanks overlapped, nothing panicked, and no reload changed a date. Every "Trapped" agreed with the model, as did the warnings on the 294 placement cards that it checked.

### Bugs

**5. A press on one order's card can be applied to another order.** So a tank can ship untested for a customer who never waived the test.

- *Input.* On the first Monday, press "Make these 2 moves", switch the driver off, select T4, and press Run at 1×. Half a second after the clock shows 13:00, click "Waive the water test", holding the button down for 0.15 s. The card is T4's when the button goes down.
- *Right answer.* T4's test is waived, or nothing is and the page says so, as it does for other clicks that come just too late. The ticket says that an order with no waiver is tested just as it is today, and T7's customer asked for none.
- *What it did.* At 14:00 T7's rolling ended and the card became T7's, with the button in the same place. T7's test was waived and T4's wasn't, with no message, in 5 tries of 5. With the driver back on, T7 shipped with no water test. "Park for a week" parked T7 in the same way, and so did a click that began 0.15 s after the card changed.
- *With the driver on,* it happens by keyboard. Make the two moves, select T4, press Run, and put the focus on "Fail the weld". Press Enter just after the clock reaches Tue 12 Jan, 16:00. T5's weld is failed, and not T4's.

**6. A tank that's dragged before its lift has been played lands far from where it's dropped.**

- *Input.* On the first Monday, press "Make these 2 moves". T3 is still drawn by the door for 2 s, while T2 is carried off. In that time, drag T3 by its tag 6 m west and 4 m south, into the parking bay, and let go.
- *Right answer.* T3 goes to (19, 12) in the parking bay, or the drag is refused. SPEC.md says that the foreman "drags jobs to bays", and a drag to that spot works once the crane is at rest.
- *What it did.* T3 jumped to the inspection bay, and its outline followed the pointer from 16 m away. The drop put it at (5, 4) in the welding bay, with nothing to confirm, and parked it for a week. It went from "On time" to "2 days late". The card did say "welding bay" during the drag, and Undo takes it back.

### For the owner to decide

- **Should the card say "It shuts nobody in" when the tank's new place will still shut one in?** Make the two moves, and drag T2 to (2, 6). The card warns "Once the welding is done, this shuts in T5." Lift it anyway, then think better of it and move T2 1 m east. The card now says "It shuts nobody in", and doesn't name T5, so the trouble looks cured. Three hours later T2 has trapped T5. README.md allows this, by "unless it would have anyway", and "Still no way out" names only tanks that are trapped already. SPEC.md asks for a warning of "any tank it would shut in".
- **Should a drop outside the picture move a tank?** Make the two moves, press "Zoom in" once, drag T4 by its base down onto T2's row in the order book, and let go. In a window of 1440 by 900, T4 leaves its crew for (20, 13), which is out of view, and is parked for a week with nothing to confirm. It goes from 2 days late to 5. Without the zoom, a drop on that row is refused.
