# Reviews

## 2027-01-08, of b2b94f3

I found one small bug, in the signs. I found no lost coal, wrong bill, lost save or panic.

### Bug: a sign is printed over a light's name, though there's room beside its stage

- **Input.** In a window of 1280 by 720, open Chart 200, open The sum, lay the surveyor's railway, and leave The sum open.
- **Right answer.** No sign covers "Otter Ness" or its "3 a night". README.md and the ticket both say that signs keep off the lights' names wherever there's room, and here there is. A place 26 pixels higher, just left of the tower, is beside the same stage and clear of all other words.
- **What it did.** The sign for E → Otter Ness, "×1 leaves 26", is printed over both lines of the name, and garbles them. In Chromium the sign is 47 by 28 pixels at (368, 339), and the name is 68 by 31 at (386, 342).
- The same steps cover "Kelp Head" on Chart 196, and "Auk Ness" on Chart 456. By the program's own estimate of sizes, a sign stays on a name on 8 of the 999 in that window, on none with The sum shut, and on 3 at 390 by 800.

### For the owner to decide

These break no rule in SPEC.md or README.md, but a player could mind them.

- **A moved sign can land on another.** On Chart 964 with the surveyor's railway, at 1280 by 720 with The sum shut, two signs below "Eider Stack" are printed on top of each other, and neither can be read. Chart 115 has a milder case.
- **On a short phone, the bill covers the railway.** At 375 by 667, on Chart 4 with his railway and The sum open, the targets are printed over the track, "Curlew Rock" and "Wrack Head". At 390 by 800 they're clear of the names.
- **Trains that fetch one heap run as one.** In the ticket's case 2, both leave in the same tick on the same rails, so the player can't see that there are two.
- **Undo doesn't save a heap.** Pause on Chart 1 with 20 lumps at C, slide C a mile, take it back by mistake, and Undo. C is where the slide put it, but nothing is fetched: the 20 smolder, and so do the 32 that were on their way.
- **With no room to save, a reload undoes giving up.** Lay the surveyor's railway on Chart 6 while the storage is full, and the page says that it couldn't save. Even if room is then freed and the chart is opened again, a reload forgets that his railway was seen. The ticket for numbered charts said that no reload lifts that.

### What I tried

- 1,500 drawn games on numbered charts, each of up to 60 short and long slides with the trains out. All ended with nothing left to fetch, and from the eighth night every light was steady and each night burned just the bill.
- Slides of 7 to 13 miles, on either side of where a load stops being worth a trip.
- Signs, measured in Chromium on 18 charts at three sizes with The sum shut, with his depots and with random ones. None covered a name or left the screen.
- Shortcuts and Undo while a dialog is open, and editing the chart number with the keys that move the view.
- A drag that ends over the toolbar or behind the help, and 300 random steps on the page.
- A full storage on a named and a numbered chart, with changes of chart and a reload.
- Winding railways whose bills pass 10^15. The page's bill was exact.

I didn't try a real GPU, another browser, or two tabs saving at the very same moment.

### What's called proved

I made three slips in a copy, and the claims of coal.stet, slides.stet, traffic.stet and logbook.stet still proved. README.md now calls these jobs only tested.

- `heap_in_prospect` left out the coal that's on its way.
- `has_all_track_of` compared only how far east the posts are.
- `save_change` took every save for the surveyor's.
