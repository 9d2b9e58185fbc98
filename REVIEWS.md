# Reviews

## 8 January 2027, of commit 0be1456

I played the built page in Chromium: the waiver ticket's dates, double clicks on buttons that change places, Undo and Start over during a lift, odd names, the edges of the wanted date, dragging in a book with hidden rows, full storage, a save that's cut short, and two tabs. In tests that aren't committed, I played 300 random games with waivers, failed welds, parkings and new orders. Every save read back, and every forecast came true. Then I crowded the floor with 20 large orders, which is where bugs 1, 2 and 4 are.

### Bugs

A spot such as (5, 4) is a tank's northwest corner, in meters east and south.

**1. The driver jams the shop for good, and every order loses its date.**

- *Input.* On the first Monday, press "Make these 2 moves". Then do this each morning at 08:00. Accept 4 by 8 orders with no wanted date until 20 are open. Press "Put it first" on the lowest row that's "In the yard", if there is one. Press "+1 hour" eight times. Stop on Tue 2 Mar, once T28 has been put first. Nothing more is parked or lifted by hand.
- *Right answer.* Every order has a date. README.md says that the driver digs out the tanks that he shuts in, and this floor can be cleared. After 400 more hours, lifting T24 1 m west and 4 m north by hand brings back all 20 dates.
- *What it did.* The page froze for 5 to 7 s, and then all 20 open orders read "No date" and "Stuck". The driver ships nothing more, and all work stops on Mon 29 Mar. Nothing says which lift would help. With other schedules of this kind, it happened in 1 of 120 random games, and in 1 more of 126 fixed ones.

**2. A trapped tank gets no moves, though moves exist.** README.md admitted this for twelve tanks of the largest size, when only a save that was edited by hand could have them. The order form now allows them.

- *Input.* Follow bug 1, pass 400 more hours, and select T16.
- *Right answer.* A list of moves, since SPEC.md says that the page "lists the moves needed to free a trapped tank". The page allowed these nine by hand, and then said that T16's route was clear: T21 to (19, 12), T24 to (4, 4), T9 to (23, 12), T20 to (6, 8), T21 to (24, 4), T16 to (19, 12), T24 to (2, 8), T10 to (6, 4), and T27 to (14, 8).
- *What it did.* "No moves were found that free it." It says that of T17 and T22 to T26 too. It also happened on 29 of 120 floors where 6 to 15 tanks of 4 by 8 were left toward the door by hand, each time with 13 or more on the floor.

**3. A decision in one tab is lost, with no message, if another tab's clock is running.**

- *Input.* Open bug 2's shop in two tabs. Run the first at 10×. Half a second later, waive T20's water test in the second.
- *Right answer.* The waiver stays, or the page says that it wasn't kept. The ticket says that it outlasts a reload, and the foreman has told his customer.
- *What it did.* The waiver was saved, and then the first tab saved over it. The card went back to "13 h", Undo was disabled, and neither tab said anything. That happened in all 7 tries. With the usual twelve orders it happened in 1 of 80, at 1×.

**4. A quote takes most of a minute.**

- *Input.* Follow bug 1, cancel T28, and ask for a 4 by 8 that's wanted by Tue 2 Mar.
- *Right answer.* A quote in a few seconds, while the customer is on the phone. README.md gave 2.5 s for a jumbled floor.
- *What it did.* "Working out the dates…" stayed up for 44 s, and for 49 s on a second try. On another floor that only new orders and "Put it first" had made, it took 66 s to say that there's no quote.

### For the owner to decide

- **Should "Run the month again" ask first?** It appears whenever the last open order has left. One click erases the shop, with the orders that you took and their score, and clears Undo. "Start over" does the same, but asks.
- **Should the page say outright that a waiver has lapsed?** Make the two moves and waive T5's test, and it ships Mon 18 Jan. Fifteen hours later its X-ray shows pores, the test is back, and it ships Fri 29 Jan. The warning mentions only the pores, and the card has a general line in small print. Whether it should lapse at all is an open question in README.md.
