# Coal to Carry Coal

A night-time puzzle, drawn in the browser by WebGPU. Lighthouses stand too far from the mine for any train to reach them and come home, because a train burns its own cargo. So you build up depots across the plain, and the traffic thins from a blazing river at the mine to a single spark at the light.

    stet run         # serves it at http://127.0.0.1:8080, for a browser that has WebGPU
    stet test        # runs the tests, some of them in Chromium
    stet prove       # proves the claims
    slow/drafts.sh   # vets all 999 numbered charts afresh, in about 25 minutes

## Playing

- Drag from the mine, or from any track, to lay more. Go back over it to rub it out.
- A drag keeps each light that it reaches, through any turn. To give one up, go back from the light over the track that led there for four miles, staying within a mile of it. The track ends at the light until then, and rubbing out goes on afterward. Pointing at a tower, or close to it, counts as being at its light, and if you stopped short of its foot, the four miles start from where you stopped.
- Tap track to place a depot, tap the depot to take it back, or drag it along the track. The sum follows as you drag.
- A tap means the nearest milepost within reach, whether by mouse, finger, eraser or key. Reach is 1.3 miles, or 16 pixels if that's more and the tap isn't by key. The one exception is a tap within three fifths of that reach of a depot or its shed. The depot takes it, unless the nearest milepost in reach is the mine, a light or another depot, or is showing the surveyor's ring.
- A drag from a depot's own milepost takes hold of that depot. Any other drag takes hold of a building by its picture, or else of the nearest track.
- Right-click track, or tap it with the eraser, to lift it. Only the main button builds, and never with the eraser in hand.
- A touch that begins on the plain presses no button, even one that it brings up.
- Scroll, pinch or press + to look closer. You can also undo, pause and hurry.
- With no mouse, press B for a cursor. The arrows move it, and go faster with Shift. Enter taps, Space starts or ends a drag, and Escape calls one off. Such a drag runs straight to the cursor, from where it began or from the last light that it keeps.
- Open **The sum** to see each stage worked out, from its round trip in lumps to what it draws, and to ask the surveyor where the depots should go. He draws his rings only when he gives a figure for them, which takes track to every light.

There are seven named charts and 999 numbered ones, each with only so many depots. Supplying every light within what the mine can raise earns a star, and doing it on less earns two or three. The browser keeps your railways and your best figures, and two tabs on one chart share a railway. If a tab finds that it has missed another's change, it drops the move, says so, and shows the other's railway.

- A reload keeps the chart that was open in that tab. A new tab with no link opens the chart that was last opened or reloaded in any.
- Each chart keeps the railway that earned its best figure, as well as the latest. Only one that solves the chart on less replaces it, so a tie keeps the earlier.
- **Restore my best** shows that figure, and appears just when the best railway differs from the one in play. Restoring is a change like any other, and is one step of Undo.
- A best railway that no longer fits its chart, or no longer solves it on its figure, isn't offered. Its figure stays in the list of charts.
- Where there's a figure but no best railway, as in an older save, the first railway that solves the chart on that figure or less becomes the best. That includes the one that's already saved.
- If the latest railway no longer fits its chart, none of it is kept, and the chart opens as new. The page says so until the next change is saved over it.

## Small screens

- At 375 by 553, 375 by 667, 667 by 375, 390 by 800 and 844 by 390, with The sum open or shut, the heading, advice, bill, ledger and buttons keep off the whole unzoomed chart. So they never cover the mine, a light or the surveyor's railway, and a mile is at least four pixels. Other screens aren't promised that: on a desk, the heading can still lie over the top of a chart.
- The chart doesn't shift as the advice changes, or as a button comes and goes.
- To make room, a small screen leaves out the game's title, and the advice too while it's reporting both a bad link and an unfit save. On a phone on its side, The sum opens beside the plain.

## Numbered charts

- Open one from the list of charts, by a number from 1 to 999. Leading zeros and surrounding spaces are ignored. **Next chart** leads from World's End to Chart 1, and on up to 999. Those that you've built on are listed after the seven, even if the track has since gone.
- While Chart 417 is open, the address ends in `?chart=417`. A number gives the same chart in every browser, so that's a link to share. Changing charts adds no step to the browser's Back.
- A link with a bad number opens your last chart. The message stays under the chart's name until the next change, or the next chart.
- Charts 1 to 4 have one to four lights, and that repeats. The lights stand by the sea, at least eight miles apart, and burn 1 to 9 a night. Trains hold 24 to 42, and there are 5 to 9 depots. Each chart has its own coast, with hills and a lake.
- The surveyor has a railway of his own on each, whose bill is 400 to 1,400. Three stars take that plus a tenth, rounded up to a multiple of ten, and the mine raises twice as much. One straight drag from the mine to each light never earns three stars.
- To give up, press **Lay the surveyor's railway** in The sum. It asks first, until it has once been laid on that chart. Laying it is a change like any other, and is one step of Undo.
- From then on, only a railway that needs less than his counts for your best there, whatever is undone, reloaded or done in another tab. A best that you'd already earned stays, and can be restored. The advice says so whenever the railway in play solves the chart on his bill or more, even if it's that earlier best.
- If the browser has no room to save, play goes on and the page says so. What wasn't saved is lost at a reload, and that includes having given up.

## The rules

- A train burns a lump a mile, or two in the hills. Track can't cross water, and a busy stage's loops squeeze together to stay ashore.
- A railway has at most 400 miles of track. A drag that would lay a mile more says, once, that the rails have run out. One that's stopped only by water says nothing.
- A stage runs from one stop to the next. The stops are the mine, the depots and the lights. A train's only sure supply is the stop that it left, so it takes fuel for both ways, and leaves the rest at the far end.
- A stage has to bring what its light burns in a night, and all that the stages beyond it draw. Its shuttles are full, except for the night's last. A night lasts ten seconds.
- A stage that would deliver nothing is impossible, and is shown in red.
- A train waits until its load is there. So a new line takes a few nights to fill, and a light gutters if the mine is asked for too much.
- A chart is solved when possible stages lead to every light, and the night's bill is within the mine's output.
- If the railway changes, trains that are out finish their trips on the old rails. A heap that has lost its depot smolders away, and counts as burned, unless it's being fetched.
- No sign or depot's letter is printed over a light's name, a sign or a letter. A sign stays beside its own stage, and a letter is never nearer to another depot than to its own.
- A sign with no clear place drops its small print. A sign or letter that still has none is left out, until zooming in makes room. The exception is "Impossible", which always shows, even if that puts it over a light's name or another "Impossible".

## Fetching a slid depot's coal

- A slide is any one change that moves just one depot and leaves the track as it was, whatever order that was laid in. It may come from a drag, the keys, Undo, Redo, restoring or another tab. Only where a drag ends counts.
- After a slide, trains take the heap from the depot's old place to its new one, along the track between, whichever way that runs. So too with whatever trains that were already out unload there afterward.
- They look, run and burn like any others, and take the middle of the track where a stage has loops. Each is as full as the heap allows, and all that the heap can fill leave together. None leaves unless it would bring at least a lump.
- Coal that's waiting for them doesn't smolder. That includes a few lumps that will make a load with what's still on its way. Any that they can't take smolders, which is all of it if the round trip would burn a whole load.
- If the depot slides again, what's still at an old place, or on its way there, goes to its newest place. That includes what's left of a heap that was too far away to fetch.
- The fetching stops if the depot is taken back, or moved by a change that isn't a slide, or if the track between is lifted. Undo doesn't start it again. Trains that are out finish their trips.
- A depot that comes to stand on the old place keeps the heap there.
- These trains aren't in the sum, and change no bill, sign, star, best or save.
- Fetching takes only coal that a slide left behind, and only to the depot that slid. It comes to an end, and a solved railway then settles to burning just its bill.

## What's proved

These hold for every input. It isn't proved that the program never panics or hangs. A tick is a sixtieth of a second, and a leg is as far as a train goes on one lump.

**The coal** (coal.stet)

- Lumps mined always equal lumps stored, carried and burned, and no heap goes below zero.
- Digging, burning and loading change the one heap that they name, by just that amount. A train burns a lump a leg, and unloads all that it can spare, only at the far end of its route.
- A train that's called for leaves just when its load is in the heap and covers the round trip.
- Every train that's out has enough to get home, whatever is built or lifted meanwhile. None stands still while the others move, and none hauls cargo back.

**The track** (railway.stet, with laying.stet, hand.stet and logbook.stet)

- All track leads back to the mine, no two mileposts share a spot, and a railway never has more depots than its allowance.
- However track is laid, dragged, lifted or loaded from a save, each milepost is on land, about a mile at most from the last, and has its chart's hills and lamp. Where the land and hills lie is only tested.
- A mile is refused only if it breaks those rules, leaves the chart, or would be the 401st. The rails count as run out just when the track has a way on and all 400 miles are used. Finding that way, and telling the player once in a drag, are only tested.
- Lifting takes up just the track beyond a post, and keeps all the rest with its depots.
- Drawing track with the pointer loses no light, unless the pointer is judged to have gone back over the track to it. That judgment is only tested, and so is a drag by key.

**The sum** (railway.stet, plan.stet and billing.stet)

- Each depot and each light on the track ends exactly one stage, and there are no others. That stage starts at the last stop before it, burns the sum of its miles, and carries that light's lamp.
- A stage's route runs along the track between its two stops, and takes just as many lumps as the sum allows for.
- A stage is marked impossible just when the round trip would burn a whole load or more, and then it's given no shuttles. Any other gets the fewest that can carry what it wants and their own fuel.
- Each stage wants exactly what its light burns and the stages beyond it draw. Its loads add up to what it draws, and none is more than a train holds, or too small to leave something.
- The bill is every lamp and every shuttle's fuel, less whatever impossible stages want and can't bring.

**The night** (traffic.stet)

- Coal is dug only at the mine, and never more than its output in any stretch of a night's length. The miners don't rest with less than a trainload waiting. Any other heap grows only by train. No heap smolders while it has a depot, and a light's is never taken for abandoned.
- The timetable has just the stages that the sum gives shuttles, each on its own route. A stage sends its next load just when that's due and in the heap. Loads fall due at the sum's rate, for a stage of up to 600 shuttles a night. No train is overloaded.
- A light burns only its own coal, at its own rate. It never goes out while it has some, and never lights again without any.
- No tick ends with a light dark that has coal, or with a shuttle due whose load is there. That each light and stage is run just once in a tick, as its rate requires, is only tested.

**Fetching** (slides.stet and traffic.stet)

- A change is taken for a slide just when one depot has moved and the track is found to be the same. Comparing the two railways' track, and finding their depots, are only tested.
- Only a slide starts a fetch, and it runs from where the depot stood to where it went. Its start never changes, and its end changes only when that depot slides again. That every slide does start one, and that it lasts through other changes, are only tested.
- A fetch always starts on bare track and ends at a depot, so it never takes from the mine, a light or a depot, and none feeds another. Its trains burn the miles between the two. That they keep to the rails on the way is only tested.
- No train leaves except for a stage or a fetch. One that fetches brings at least a lump, and is full unless it took the last of the heap. A load that's worth fetching leaves by the end of the tick, and doesn't smolder.
- As the trains run, a fetch ends just when no more coal is counted at its old place or on the way there. That count is only tested. So is that every fetch does end, and that a few lumps wait for more to make a load.

**Taps and words** (hand.stet and lettering.stet)

- A tap means the nearest milepost, if that's within reach. Only a depot can take it instead, only from close by, and never when that milepost is the mine, a light, a depot or a ring. Measuring how close a tap is to a depot is only tested, and so is that the page passes in the right place, reach and rings.
- A drag takes hold of a depot whenever that's the nearest milepost, and is within three fifths of the reach.
- The room that's kept for one word on the plain never overlaps another's, unless both are marked as having to show. Telling whether two overlap is only tested. So are which words are marked, where they go, and that they fit their room.

**The verdict and the logbook** (verdict.stet, numbered.stet and logbook.stet)

- A railway solves its chart just when possible stages lead to every light, and the bill is within the mine's output. Otherwise the fault that's named is a real one.
- Each star is given just when the bill meets its target, so needing less never loses one.
- When targets are set from the surveyor's bill, three stars take that plus a tenth, rounded up to a multiple of ten, and the mine raises twice as much. His railway keeps to the rules of track. That it solves its chart, and that the chart's targets come from its true bill, are only tested, on all 999.
- A railway counts if it solves its chart, and needs less than any bill to beat there. Saving lowers a chart's best figure just when a railway that counts needs less, and touches no other chart.
- Saving a railway as the surveyor's sets a bill to beat, which no later save removes or raises. From then on, a railway that doesn't beat it changes neither the best railway nor its figure. It's only tested that his button sets that bill, that nothing else does, and that it outlasts a reload and reaches other tabs.
- The best railway fits its chart, and solves it on exactly the best figure. No save loses it, and it's replaced just when a railway that counts needs less. Where there's a figure but no best railway, the first to count on that figure or less becomes the best.
- A railway that's put in the logbook reads back the same, and nothing is lost when a numbered chart's entry is shortened for saving. A change is refused just when the saved railway is no longer the one that the player was changing, as when another tab has replaced it.

The proofs cover the rules and the logbook, and not the page that uses them or the browser's storage. They take it that the railway in play was built on the open chart, and that the trains were told of its last change. That's checked after every event of every page test, by a `tested claim` in game.stet, but not in a player's browser. Three more things are checked in that way: the railway in play is the one that's saved, nothing is dragged with the eraser in hand, and the surveyor has rings only while he gives their figure.

## What's only tested

- That a solved railway settles: within twelve nights no light goes out, and a night burns exactly the bill. This is tried on each of the seven after drawn games of taps, slides, branches, lifts, undo and reload with the trains out, and again at a mine with nothing to spare (play.tests). Three more games are played on the page itself, with redo, restoring and a change of chart, and there only the night's cost is read back (game.tests). A panic fails any of them.
- Fetching, lump by lump: on Chart 1 (traffic.tests), and in drawn games against a plain model, each of which has to end with nothing left to fetch (fetching.tests). That a drag, the keys, Undo, Redo, restoring and another tab all set it going is read from the page's ledger (game.tests).
- That signs and letters stay beside their own stages and depots, and that "Impossible" shows. With the surveyor's railway on all 999 charts, every sign shows at 1280 by 720 with The sum shut, and every sign and letter on a phone that's zoomed right in. Their sizes are estimated, and are measured in Chromium on a few charts, with his depots and drawn ones. A much wider or larger font could still make them touch.
- That the words and buttons keep off the chart on the five small screens. They're measured in Chromium with each chart's advice, both alerts, both buttons and a bill of nine digits. A much wider or larger font could take more room than is left for it.
- That each of the surveyor's depots and rings can be tapped on its middle, on all 999 charts, and that a touch presses no button that it brings up. Touch is emulated in Chromium, and no real phone has been tried.
- What each tap and drag does, that the keys do the same, and that a drag loses no older track and no depot.
- That a drag loses a light only if the pointer or the cursor goes back over the track to it, and that going back does give it up. Drawn drags try that round every light of the seven charts (retracing.tests).
- That each of the seven can be solved for three stars, that no light is within one round trip, that no mile can span an inlet (searched along the waterline, a twentieth of a mile at a time), and that the sum doesn't overflow on them.
- The numbered charts. numbered.tests tries all 999 for their figures, their scenery, a plain straight drag to each light, and the surveyor's railway earning three stars on its recorded bill. It also holds a fingerprint of them all, so that none can change unnoticed.
- Each of the 999 was also vetted when it was chosen: no mile can span an inlet, the sum can't overflow, his railway lights every lamp steadily within twelve nights, moving one of its corners a mile or two saves at most a tenth, and thousands of straight drags by different hands all miss three stars by a tenth. Those drags are a sample, and not every one that a hand could make. `stet test` repeats that for four charts. slow/drafts.sh repeats it for all, and checks that JavaScript draws the same charts as native code. Chromium is the only browser that has been tried.
- That the surveyor's placing is the best, by trying every placing on small drawn railways.
- That **Restore my best** appears when it should and restores the best railway, that an older save's own railway is taken for its best, and that an unfit save is reported.
- Opening a chart by its number or a link, which chart a reload or a new tab opens, the list of charts, and the advice once the surveyor's railway has been laid.
- Undo and redo, the logbook's trip through JSON and the browser's storage, and that two tabs keep in step. That storage has no lock, so if two tabs save at the very same moment, one change can still be lost.
- All that's shown. Tests read the page's figures, and look in the picture for the ground, track, red stages, trains, buildings, heaps, beams and boats. The drawn games check that the rails are on land. The picture tests use a software GPU, and it hasn't been run on a real one. Smoke, gulls and faded rails aren't tested.

## The code

It's in site/src. rules/ has the puzzle with no page in it: start with plan.stet and coal.stet. draw/ has the picture, put together by scene.stet. The rest is the page, whose state is in game.stet.

rules/drafting.stet draws a numbered chart from its number and an attempt, and rules/routing.stet finds the surveyor's railway on it. Most attempts break some rule, and vetting/, which finds that out, is too slow for the page. So rules/drafts.txt records the first good attempt at each number, with the surveyor's bill, as printed by slow/choose_drafts.stet. Links and saves rest on these charts, so no change may alter one.

The seven share one slot in the browser's storage. Each numbered chart has a key of its own (shelf.stet), so a save takes no longer for there being many, and all 999 fit with railways like the surveyor's.

The page uses Stet's look, icons, dialog, toasts, tooltips, shortcuts, data table, gestures and undo. It leaves out extra/zoomable, which takes every drag for panning and enlarges a finished picture. Here a drag may lay track, and a zoom has to move the camera, so extra/gestures does that job.
