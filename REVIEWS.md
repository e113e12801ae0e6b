# Reviews

## 2027-01-08, of b2b94f3

I found one small bug, in the signs. I found no lost coal, wrong bill, lost save or panic.

### Bug: a sign is printed over a light's name, though there's room beside its stage

- **Input.** In a window of 1280 by 720, open Chart 200, open The sum, lay the surveyor's railway, and leave The sum open.
- **Right answer.** No sign covers "Otter Ness" or its "3 a night". README.md and the ticket both say that signs keep off the lights' names wherever there's room, and here there is. A place 26 pixels higher, just left of the tower, is beside the same stage and clear of all other words.
- **What it did.** The sign for E → Otter Ness, "×1 leaves 26", is printed over both lines of the name, and garbles them. In Chromium the sign is 47 by 28 pixels at (368, 339), and the name is 68 by 31 at (386, 342).
- The same steps cover "Kelp Head" on Chart 196, and "Auk Ness" on Chart 456. By the program's own estimate of sizes, a sign stays on a name on 8 of the 999 in that window, on none with The sum shut, and on 3 at 390 by 800.

### For the owner to decide

These break no rule in SPEC.md or README.md, but a player could mind them.

- **A moved sign can land on another.** On Chart 964 with the surveyor's railway, at 1280 by 720 with The sum shut, two signs below "Eider Stack" are printed on top of each other, and neither can be read. Chart 115 has a milder case.
- **On a short phone, the bill covers the railway.** At 375 by 667, on Chart 4 with his railway and The sum open, the targets are printed over the track, "Curlew Rock" and "Wrack Head". At 390 by 800 they're clear of the names.
- **Trains that fetch one heap run as one.** In the ticket's case 2, both leave in the same tick on the same rails, so the player can't see that there are two.
- **Undo doesn't save a heap.** Pause on Chart 1 with 20 lumps at C, slide C a mile, take it back by mistake, and Undo. C is where the slide put it, but nothing is fetched: the 20 smolder, and so do the 32 that were on their way.
- **With no room to save, a reload undoes giving up.** Lay the surveyor's railway on Chart 6 while the storage is full, and the page says that it couldn't save. Even if room is then freed and the chart is opened again, a reload forgets that his railway was seen. The ticket for numbered charts said that no reload lifts that.

### What I tried

- 1,500 drawn games on numbered charts, each of up to 60 short and long slides with the trains out. All ended with nothing left to fetch, and from the eighth night every light was steady and each night burned just the bill.
- Slides of 7 to 13 miles, on either side of where a load stops being worth a trip.
- Signs, measured in Chromium on 18 charts at three sizes with The sum shut, with his depots and with random ones. None covered a name or left the screen.
- Shortcuts and Undo while a dialog is open, and editing the chart number with the keys that move the view.
- A drag that ends over the toolbar or behind the help, and 300 random steps on the page.
- A full storage on a named and a numbered chart, with changes of chart and a reload.
- Winding railways whose bills pass 10^15. The page's bill was exact.

I didn't try a real GPU, another browser, or two tabs saving at the very same moment.

### What's called proved

I made three slips in a copy, and the claims of coal.stet, slides.stet, traffic.stet and logbook.stet still proved. README.md now calls these jobs only tested.

- `heap_in_prospect` left out the coal that's on its way.
- `has_all_track_of` compared only how far east the posts are.
- `save_change` took every save for the surveyor's.

## 2027-01-08, of 5ab3960

A second look at the same code, mostly at touch, small screens and what a tap lands on. I found two bugs there, and no lost coal, wrong bill, lost save or panic. I used the built page in Chromium, with emulated touch for the phones. Places are in miles.

### Bug: one touch on the track also presses the button that it brings up

- **Input.** On a touch screen of 390 by 800, open Gull Point in a fresh browser. Pinch to three times the size, and move the view until the red track at (33, 17.6) is at pixel (55, 124), just below the advice. Tap it once.
- **Right answer.** A depot is placed, and Gull Point is shown solved on 2,168. The finger went down and came up on bare track, with no button there.
- **What it did.** It placed the depot, and the same tap pressed **Next chart**, which had just appeared. The page went to The Long Mere, and Undo was emptied.
- **Restore my best** is pressed in the same way, and no zoom is needed. At 375 by 667 with The sum open, I loaded a save of Chart 554 with the surveyor's railway as both the latest and the best, on 547. A tap on the depot at (26.5, 4.4) should take it back, for 673. The depot stayed, and the bill was still 547, because the tap restored it at once. Undo then gave the 673. Chart 136 does the same at 844 by 390 with The sum shut, at (13, 9.4).

### Bug: a tap on the surveyor's ring places no depot, if the ring is close to a light

- **Input.** At 1280 by 720, open Chart 22 and The sum, lay the surveyor's railway, and ask the surveyor. Click the depot at (53.4, 25.3), beside Cold Ness, to take it back. Then click the same pixel, which is now the middle of a blue ring.
- **Right answer.** The depot is back, and the bill is 570. README.md says "Tap track to place a depot", there's one to spare, and the page itself says to put it on that ring.
- **What it did.** It said "Drag from here to lay track.", and Hermit Ness stayed cut off. A click a third of a mile farther from the tower does place it, but nothing tells the player so.
- Charts 12 and 31 do the same. By the program's own rule for taps, the middle of one of his rings can't be tapped on 35 of the 999, and on 110 at a width of 390, unzoomed.
- The mine hides a depot too. On The Long Mere, lay track due north by key, and slide a depot to (7, 21). No click on that depot takes it back, and nor does Enter. Only a click about a mile to one side does. On Chart 912, a right-click at (23, 23), where the surveyor has a depot, lifts every branch at the mine.

### For the owner to decide

- **On a short phone, Next chart covers the mine.** At 375 by 553 with The sum open, the surveyor's railway on Chart 53 has its mine and first depot under that button, so a tap on either opens Chart 54. Charts 99, 103 and 119 each have a depot there.
- **A phone on its side has the bill over the mine.** At 667 by 375 on Gull Point, once it's solved, the targets lie across the mine and the first stages' signs, even with The sum shut.
- **Depots' letters are printed over stages' signs.** On Chart 22 with his railway, at 1280 by 720 with The sum open, A to F each run into a sign, and D hides the figure in "×4".
- **A reload can change the chart.** With Hogback in one tab, follow a link to Chart 5 in another, and reload the first. It opens Chart 5.

### What I tried

- About 25,000 drawn placings of depots that solve a numbered chart, on the surveyor's track, each from a cold start. All were steady and burned just their bills from the ninth night.
- His bill and the best placing of depots on all 999, worked out by a separate program. Both agreed on every chart.
- 600 to 2,400 sets of straight drags on each of the 999, with a phone's longer reach, and some in a single jump. All missed three stars by a tenth or more.
- A browser that refuses storage altogether, storage cleared from another tab, another tab's change during a drag, and Back to a page that had missed a change.
- All 999 saved and solved. The list opened in 0.6 seconds, with the right stars and figures.
- Odd links: empty, repeated, badly escaped, full-width digits and 3,000 leading zeros.
- A double click on **Restore my best**, shortcuts with the focus on the surveyor's switch, scrolling the help by key, and windows from 1 by 1 to 3840 by 2160.

I didn't try a real phone, a real GPU or another browser.
