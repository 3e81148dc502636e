# Reviews
The three bugs below have since been fixed, and the owner has settled the questions. README.md has the rules that hold today.

## 2027-01-09, at 1f1c83b
I found one bug, and changed no code. Places are measured from the road's left end.

### The bug: a ride that ends after New Year is lost from the books
**Input.** Start over twice, to get the third road, and leave it alone until year 4. Late in that August, about 4.5 seconds into the month at the normal pace, the bus is waiting. Open the office and press Fill now at the usual 10 cm, where the money reaches 28 cm for $88,328. Close the office. The bus goes on, and gets through early in year 5. Read the books in March of year 5, and again in November.

**The right answer.** Year 4's ride is "Bumpy", and year 5 has no ride in March, since its bus doesn't set out until June. README.md gives each summer one bus and each year one row, and the dashboard's own mark says "Year 4: Bumpy".

**What it did.** Year 4 has no ride, for good. Year 5 says "Bumpy" in March. By November year 5's own bus has replaced that, so the row says "Turned back" beside fares of $4,500, and the bumpy ride is in no row. The dashboard says that the bus got through in 2 of 5 summers, and the books show one. The money still adds up.

The same steps on the second road end with the bus turning back early in year 5. Year 4 again has no ride, and before year 5's bus has set out the page says "The bus turned back, so there are no fares this year." It also happens on the first road, which I played without the page: on August 25 of years 2, 3 and 4, press Fill now at 40 cm.

### For the owner to decide
1. **Should a pipe cool for free?** Undo refunds a pipe and leaves its cold, and the ten seconds don't start until it's let go. On the first road, hold Cooling pipe at 24.2 m for 21 seconds of fast forward, let go in August of year 3, and press Z. The funds are $87,000, just as if you'd done nothing, but an order to 10 cm costs $53,414 in place of $71,768. README.md allows it.
2. **Should the books count work that was undone?** The ticket says that they don't. But a finished year never changes, so in that game year 1 keeps $9,000 of pipes and year 3 shows −$9,000. The totals are right, and README.md says so.
3. **May notices cover the tools on a small phone that's on its side?** At 568 by 320, switch on Every June and fast forward to July of year 2. The notices of the order and the tusk cover Gravel, Insulation, Cooling pipe and most of the advice, until they fade or are closed.
4. **Do windows smaller than the tested ones matter?** At 480 by 320 and 533 by 320, with Insulation in hand and the temperatures on, two controls overlap the advice. At 320 by 256 some also overlap the tools.

### What else I tried, and found right
- Undo twice, while Space is down, after a change of tool, behind each dialog, and after a stroke that crossed the dashboard. A mouse and a finger that are let go behind a dialog.
- Undo of a Fill now after up to ten seconds of autumn, winter or spring, without the page. The pond comes back as deep as on an untouched road. March's ice comes back in June, and melts within a second.
- The controls in 23 sizes of window, with a mouse and a touch screen. In 11 sizes of phone, a second tap on New road or the office can't land on Start over, Fill now or Every June.
- A game of 107 years in Chromium. Nothing panicked, the books had every row and balanced, the ground had settled by just the ice that drained, and no soil was lost.

### What's called proved
I planted three slips in a copy, and every claim was still proved. README.md now says that these parts are only tested.

- Letting go of a stroke brings back a chance to undo that the bus or June's order has ended.
- A stroke can never be undone.
- Slumping soil chills the ground that it lands on.

## 2027-01-09, a second review, at 7d02feb
I found two bugs, and changed no code. I looked mostly at how presses reach the world, and at other roads and frame rates. Both bugs show in a test's tab, and in the served page with scripted input to Chromium. I had no real touch screen. The bug above is still open.

### Bug 1: a double click that closes a dialog also buys work on the road
**Input.** Use a fresh page of 1366 by 768 for each of these. The clicks are 80 ms apart.

1. Pause, choose Cooling pipe, open the office and press Fill now, which leaves about $59,150. Double-click Back to the road, and press Z twice.
2. With Gravel in hand, as it is at first, press New road and double-click Start over.
3. Pause, choose Cooling pipe, press New road and double-click Cancel.

**The right answer.** The dialog closes and nothing is bought, since the player pressed only its button. In 1, Z brings the funds back to $75,000, as it does after a single click. In 2 and 3 they're $75,000. The page already ignores such a second click where it lands on another button.

**What it did.** The second click used the tool on the road behind the button, with no notice.

1. It sank a $9,000 pipe. Z took back only that, so the Fill now could no longer be undone. With Gravel in hand, a stray $84 of gravel ends the chance in the same way.
2. The new road opened with about $70,000, and the rest had gone on gravel. Seven seconds later the bus had crossed it, and Undo was disabled.
3. It sank a pipe, and left $66,000.

A pipe is also sunk by a double click on the help's Back to the road, outside the help, or on a notice's ×. At 390 by 780, a double tap on Cancel or Start over sinks one too.

### Bug 2: a finger's stroke jumps to the mouse, and pays for all the road between
**Input.** On a computer with a touch screen, at 1366 by 768, pause and choose Insulation. Leave the mouse's pointer over the ground at 34 m. Hold a finger still at 2 m, which lays three boards and leaves $73,650. Then nudge the mouse by one pixel, with no button down.

**The right answer.** The funds stay at $73,650. The finger hasn't moved, and nothing was pressed at 34 m. The owner's rule, in an earlier ticket, is "I pay only for work where I pointed."

**What it did.** It insulated the whole road from 2 to 34 m, and left $25,500. A pen that hovers at 34 m does the same. Undo does take it back, if it's noticed in time.

### For the owner to decide
1. **Should a pinch ever spend money?** At 390 by 780 with Cooling pipe in hand, it sinks a pipe if the second finger lands a quarter of a second after the first, or if one finger is on the dashboard.
2. **Should a press on the advice reach the road?** With Cooling pipe in hand, a click on those words sinks a pipe behind them.
3. **Should turning the screen end a stroke?** Hold Insulation with a finger at 390 by 780, change the window to 780 by 390, and move 20 pixels. That lays $10,350 more. A real phone may cancel the touch first.
4. **Should the office warn that the road goes on sinking after June's order?** On the first road with no pipes, Every June at 60 cm is paid in full in years 3, 4 and 5, for $42,726, and the bus turns back each time. At 20 cm, year 5's ride is bumpy. The help gives those two depths as the bus's limits.
5. **Should Gravel's price always show at the crosshair?** After Start over by keys alone, the crosshair stays but the price is gone, and Space pours all the same.

### What else I tried, and found right
- Thirty summers of pipes and Every June at seven rates from 10 to 240 frames a second, without the page. The rides were the same, and the funds ended within $24 of each other.
- Other roads, without the page. The first 40 each open with a hollow of about 43 cm and give a bumpy first ride. On the first 12, a pipe in each wedge and Every June get the bus through in 30 of 30 summers.
- One board, two boards and the plow each slow the first hollow's sinking, over three years and over eight.
- Z with Caps Lock, a click on Undo while it's disabled, one click outside a dialog, and a tap on a notice's words. Keys don't reach the road from a dialog, even after a notice has been closed there.
- The picture and its labels in years 6, 16 and 31 of a road that's left alone, and the dashboard with 20 marks at 320 by 480 and 568 by 320.
