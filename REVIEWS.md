# Reviews

## 2027-01-09, at 1f1c83b
I found one bug, and changed no code. Places are measured from the road's left end.

### The bug: a ride that ends after New Year is lost from the books
**Input.** Start over twice, to get the third road, and leave it alone until year 4. Late in that August, about 4.5 seconds into the month at the normal pace, the bus is waiting. Open the office and press Fill now at the usual 10 cm, where the money reaches 28 cm for $88,328. Close the office. The bus goes on, and gets through early in year 5. Read the books in March of year 5, and again in November.

**The right answer.** Year 4's ride is "Bumpy", and year 5 has no ride in March, since its bus doesn't set out until June. README.md gives each summer one bus and each year one row, and the dashboard's own mark says "Year 4: Bumpy".

**What it did.** Year 4 has no ride, for good. Year 5 says "Bumpy" in March. By November year 5's own bus has replaced that, so the row says "Turned back" beside fares of $4,500, and the bumpy ride is in no row. The dashboard says that the bus got through in 2 of 5 summers, and the books show one. The money still adds up.

The same steps on the second road end with the bus turning back early in year 5. Year 4 again has no ride, and before year 5's bus has set out the page says "The bus turned back, so there are no fares this year." It also happens on the first road, which I played without the page: on August 25 of years 2, 3 and 4, press Fill now at 40 cm.

### For the owner to decide
1. **Should a pipe cool for free?** Undo refunds a pipe and leaves its cold, and the ten seconds don't start until it's let go. On the first road, hold Cooling pipe at 24.2 m for 21 seconds of fast forward, let go in August of year 3, and press Z. The funds are $87,000, just as if you'd done nothing, but an order to 10 cm costs $53,414 in place of $71,768. README.md allows it.
2. **Should the books count work that was undone?** The ticket says that they don't. But a finished year never changes, so in that game year 1 keeps $9,000 of pipes and year 3 shows −$9,000. The totals are right, and README.md says so.
3. **May notices cover the tools on a small phone that's on its side?** At 568 by 320, switch on Every June and fast forward to July of year 2. The notices of the order and the tusk cover Gravel, Insulation, Cooling pipe and most of the advice, until they fade or are closed.
4. **Do windows smaller than the tested ones matter?** At 480 by 320 and 533 by 320, with Insulation in hand and the temperatures on, two controls overlap the advice. At 320 by 256 some also overlap the tools.

### What else I tried, and found right
- Undo twice, while Space is down, after a change of tool, behind each dialog, and after a stroke that crossed the dashboard. A mouse and a finger that are let go behind a dialog.
- Undo of a Fill now after up to ten seconds of autumn, winter or spring, without the page. The pond comes back as deep as on an untouched road. March's ice comes back in June, and melts within a second.
- The controls in 23 sizes of window, with a mouse and a touch screen. In 11 sizes of phone, a second tap on New road or the office can't land on Start over, Fill now or Every June.
- A game of 107 years in Chromium. Nothing panicked, the books had every row and balanced, the ground had settled by just the ice that drained, and no soil was lost.

### What's called proved
I planted three slips in a copy, and every claim was still proved. README.md now says that these parts are only tested.

- Letting go of a stroke brings back a chance to undo that the bus or June's order has ended.
- A stroke can never be undone.
- Slumping soil chills the ground that it lands on.
