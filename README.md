# Coal to Carry Coal

This is a night-time puzzle for one player, drawn in the browser by WebGPU. You lay track across a dark plain from a coal mine to some lighthouses, and try to keep them all burning on as little coal as you can.

The catch is that a train burns its own cargo. Every light stands so far from the mine that a train would use up its whole load getting there and back. So you place depots along the way, where one train leaves what it can spare and another loads up. Each depot has to be brought the fuel for all the trains beyond it, so the traffic thins from a blazing river at the mine to a single spark at the light. The game does that sum for you, and your job is to choose the line and the depots.

## Your first chart

Run `stet run` in this folder, and open http://127.0.0.1:8080 in a browser that has WebGPU.

1. The page opens on Gull Point, where some track and five depots are already built. The bill at the top right is **1,722** lumps a night, but Seal Rock is dark. The track to it is red, and its sign says "Impossible" and "burns 32, holds 32". The light is 16 miles from the last depot, so a train would have nothing left to deliver.
2. Put a depot on the red track. A click will do it, but use the keys if you want the very milepost of this example. Press B, press Shift and the right arrow seven times, press the down arrow once, and press Enter. The bill is now **2,168**. This mine can raise 2,600, so the chart is solved for one star, and Seal Rock lights up once the coal gets there.
3. Open **The sum** to see why. Your new depot is F, and these are its two rows. Seal Rock wants 6 lumps a night, and one train burns 22 in bringing them, so F has to be brought 28. A full train from C leaves only 22 of its 32 there, so that takes two trains and 20 more lumps of fuel. The same goes on back to the mine, which sends out 68 trains a night.

   | Stage | Round trip | Wants | Leaves | Trains | Fuel | Draws |
   |-|-|-|-|-|-|-|
   | F → Seal Rock | 22 | 6 | 10 | 1 | 22 | 28 |
   | C → F | 10 | 28 | 22 | 2 | 20 | 48 |

4. Two stars take a bill of 1,720 or less, and three take 1,280. Drag the depots along the track, and see how low you can get it. If you'd like the answer, click each of the six depots to take it back, switch on **Ask the surveyor**, and click each of his seven blue rings. The bill is **1,278**, and **Next chart** leads on to a bare plain, where you draw the track yourself.

## The rules

### Trains and the bill

The mine, the depots and the lights are *stops*, and a *stage* is the track from one stop to the next. A night lasts ten seconds, and the *bill* is what the trains take from the mine in that time.

- A train burns a lump a mile, or two in the hills. Its only sure supply is the stop that it left, so it takes fuel for both ways, and leaves the rest at the far end.
- A stage is impossible if its round trip would burn a whole load or more. It's shown in red, and no train runs on it.
- Any other stage has to bring what its light burns in a night, and all that the stages beyond it draw. It gets the fewest trains that can, and all are full except the night's last.
- A train waits until its load is there, so a new line takes a few nights to fill. The mine raises only so much in a night, and a light gutters if it's asked for more.
- A chart is solved when possible stages lead to every light, and the bill is within the mine's output. That earns one star, and meeting the two lower targets earns two and three.
- If the railway changes, trains that are out finish their trips on the old rails.
- Lumps mined always equal lumps stored, carried and burned. A heap that has lost its depot smolders away and counts as burned, unless it's being fetched.

### Track and depots

- Drag from the mine, or from any track, to lay more. Go back over it in the same drag to rub it out.
- Track can't cross water or go far off the chart, and a busy stage's loops squeeze together to stay ashore.
- A railway has at most 400 miles of track. A drag that would lay a mile more says, once, that the rails have run out. One that's stopped only by water says nothing.
- A drag keeps each light that it reaches, through any turn. To give one up, go back from the light for four miles, staying within a mile of the track that led there. The track ends at the light until then, and rubbing out goes on afterward. Pointing at a tower, or close to it, counts as being at its light, and if you stopped short of its foot, the four miles start from where you stopped.
- Each chart has only so many depots. Tap track to place one, tap it to take it back, or drag it along the track. The sum follows as you drag.
- Right-click track, or tap it with the eraser, to lift it and all that's beyond it. Only the main button builds, and never with the eraser in hand.
- **The sum** works out each stage, from its round trip to what it draws. The surveyor there says where the depots should go. He draws his rings only when he gives a figure for them, which takes track to every light.

### Pointing and the keys

- A tap means the nearest milepost within reach, whether it's by mouse, finger, eraser or key. Reach is 1.3 miles, or 16 pixels if that's more and the tap isn't by key.
- The one exception is a tap within three fifths of that reach of a depot or its shed. The depot takes it, unless the nearest milepost in reach is the mine, a light or another depot, or has the surveyor's ring.
- A drag from a depot's own milepost takes hold of that depot. Any other drag takes hold of a building by its picture, or else of the nearest track.
- A touch that begins on the plain presses no button, even one that it brings up.
- Press B for a cursor. The arrows move it, and go faster with Shift. Enter taps, Space starts or ends a drag, and Escape calls one off. Such a drag runs straight to the cursor, from where it began or from the last light that it keeps.
- Scroll, pinch or press + to look closer. There are buttons to undo, redo, pause and hurry.

### Fetching a slid depot's coal

A *slide* is any one change that moves just one depot and leaves the track as it was, whatever order that was laid in. It may come from a drag, the keys, Undo, Redo, restoring or another tab. Only where a drag ends counts.

- After a slide, trains fetch the heap from the depot's old place to its new one, along the track between, whichever way that runs. They also fetch whatever other trains unload there afterward. They take no other coal, and take it nowhere else.
- These trains look, run and burn like any others, and take the middle of the track where a stage has loops. They aren't in the sum, and change no bill, sign, star, best or save.
- Each is as full as the heap allows, and all that the heap can fill leave together. None leaves unless it would bring at least a lump.
- Coal that's waiting for them doesn't smolder, even if it's a few lumps that will only make a load with what's still on its way. What they can't take does smolder, which is all of it if the round trip would burn a whole load.
- If the depot slides again, what's at an old place or on its way there goes to the newest place. That includes what's left of a heap that was too far away to fetch.
- A depot that comes to stand on the old place keeps the heap there. Fetching also stops if the slid depot is taken back, or moved by a change that isn't a slide, or if the track between is lifted. Undo doesn't start it again.
- Fetching always comes to an end, and a solved railway then settles to burning just its bill.

### Charts

- There are seven named charts and 999 numbered ones. **Next chart** leads through the seven to World's End, and then from Chart 1 to Chart 999.
- Open a numbered chart from **Charts**, by a number from 1 to 999. Leading zeros and surrounding spaces are ignored. Those that you've built on are listed after the seven, even if the track has since gone.
- A number gives the same chart in every browser. While Chart 417 is open, the address ends in `?chart=417`, so that's a link to share. Changing charts adds no step to the browser's Back.
- A reload keeps the chart that was open in that tab. A new tab with no link opens the chart that was last opened or reloaded in any. So does a link with a bad number, and a message then stays under the chart's name until the next change or the next chart.
- Charts 1 to 4 have one to four lights, and that repeats. The lights stand by the sea, at least eight miles apart, and burn 1 to 9 a night. Trains hold 24 to 42, and there are 5 to 9 depots. Each chart has its own coast, with hills and a lake.
- The surveyor has a railway of his own on each numbered chart, whose bill is 400 to 1,400. Three stars take that plus a tenth, rounded up to a multiple of ten, and the mine raises twice as much. One straight drag from the mine to each light never earns three stars.

### Your best, and giving up

- The browser keeps each chart's latest railway, its best figure, and the railway that earned that. Only one that solves the chart on less replaces the best, so a tie keeps the earlier.
- **Restore my best** shows that figure, and appears just when the best railway differs from the one in play.
- To give up on a numbered chart, press **Lay the surveyor's railway** in The sum. It asks first, until it has once been laid on that chart. Laying it, like restoring, is an ordinary change and one step of Undo.
- From then on, only a railway that needs less than his counts for your best there, whatever is undone, reloaded or done in another tab. The advice says so whenever the railway in play solves the chart on his bill or more. That goes even for a best that you'd already earned, which stays and can be restored.

### Saves and other tabs

- Two tabs on one chart share a railway. If a tab finds that it has missed another's change, it drops the move, says so, and shows the other's railway. The browser's storage has no lock, so if two tabs save at the very same moment, one change can still be lost.
- If the browser has no room to save, play goes on and the page says so. What wasn't saved is lost at a reload, and that includes having given up.
- If the latest railway no longer fits its chart, none of it is kept, and the chart opens as new. The page says so until the next change is saved over it.
- A best railway isn't offered if it no longer fits its chart, or no longer solves it on its figure. The figure stays in the list of charts.
- Where there's a figure but no best railway, as in an older save, the first railway that solves the chart on that figure or less becomes the best. That includes the one that's already saved.

### Words on the screen

- A sign stays beside its own stage, and a depot's letter is never nearer to another depot than to its own. Neither is printed over a light's name, a sign or a letter.
- A sign with no clear place drops its small print. A sign or letter that still has none is left out, until zooming in makes room. The exception is "Impossible", which always shows, even over a light's name or another "Impossible".
- On screens of 375 by 553, 375 by 667, 667 by 375, 390 by 800 and 844 by 390, the heading, advice, bill, ledger and buttons keep off the whole unzoomed chart, with The sum open or shut. So they never cover the mine, a light or the surveyor's railway, and a mile is at least four pixels. Other screens aren't promised that, and on a desk the heading can lie over the top of a chart.
- The chart doesn't shift as the advice changes, or as a button comes and goes.
- To make room, a small screen leaves out the game's title, and also the advice while it's reporting both a bad link and an unfit save. On a phone on its side, The sum opens beside the plain.

## What's proved

`stet prove` proves the following for every input. The proofs cover the rules and the logbook, and not the page or the browser's storage. It isn't proved that the program never panics or hangs. A *tick* is a sixtieth of a second.

**The coal** (coal.stet)

- The lumps always add up, and no heap goes below zero. Digging, burning and loading change just the heap that they name, by just that amount.
- A train that's called for leaves just when its load is there and covers the round trip. It burns coal as it goes, never stands still while others move, and unloads all that it can spare at the far end alone. It always has enough to get home, whatever is built or lifted meanwhile.

**The track** (railway.stet, laying.stet and hand.stet)

- All track leads back to the mine, no two mileposts share a spot, and there are never too many depots.
- However track is laid, dragged, lifted or loaded, each milepost is about a mile at most from the last, and has the land, hills and lamp that its chart reports there. A mile is refused only if it breaks those rules, leaves the chart, or would be the 401st.
- The rails count as run out just when a way on has been found and all are used. Lifting takes just the track beyond a post, and keeps the rest with its depots. A drag by pointer loses no light unless it's judged to have gone back.

**The sum** (railway.stet, plan.stet and billing.stet)

- Each depot and each light on the track ends exactly one stage, from the stop before, and there are no others. Its route keeps to the track, and burns just what its miles add up to.
- Whether a stage is impossible, what it wants and how many trains it gets are as the rules say. Its loads add up to what it draws, and none is too big for a train, or too small to leave something.
- The bill is every lamp and every train's fuel, less whatever impossible stages want and can't bring.

**The night** (traffic.stet)

- Coal is dug only at the mine, and never beyond its output in any stretch of a night's length. The miners don't rest with less than a trainload waiting. Any other heap grows only by train, and none smolders at a depot or a light.
- The timetable has just the stages that the sum gives trains. Their loads fall due at the sum's rate, for a stage of up to 600 trains a night, and leave just when they're due and in the heap. No train is overloaded, and none leaves except for a stage or a fetch.
- A light burns only its own coal, at its own rate, and never lights again without any. No tick ends with a light dark that has coal, or with a train due whose load is there.

**Fetching** (slides.stet and traffic.stet)

- A change is taken for a slide just when one depot is found to have moved, and the track is found to be the same. Only a slide starts a fetch, from the depot's old place to its new one. Its start never changes, and its end changes only when that depot slides again.
- A fetch starts on bare track and ends at a depot, so none feeds another. Its trains burn the miles between, bring at least a lump, and are full unless they took the last of the heap.
- A load that's worth fetching leaves by the end of the tick, and doesn't smolder. As the trains run, a fetch ends just when no more coal is counted at its old place or on the way there.

**Taps and words** (hand.stet and lettering.stet)

- A tap means the nearest milepost in reach. Only a depot that's measured to be close by can take it instead, and never from the mine, a light, a depot or a ring. A drag holds a depot whenever that's the nearest milepost, and is within three fifths of the reach.
- The room that's kept for one word is never found to overlap another's, unless both are marked as having to show.

**The verdict and the logbook** (verdict.stet, numbered.stet and logbook.stet)

- A railway is called solved just when the rules say so, and otherwise the fault that's named is a real one. Each star is given just when the bill meets its target, so needing less never loses one.
- Targets that are set from the surveyor's bill are as the rules say, and his railway keeps to the rules of track.
- A railway reads back as it was put in, even from a numbered chart's shortened entry. A change is refused just when the saved railway is no longer the one that the player was changing.
- The best figure falls just when a railway that counts needs less, and no other chart is touched. The best railway fits its chart, and solves it on exactly that figure. No save loses it, and it's chosen and replaced just as the rules say.
- A save that's marked as the surveyor's sets a bill to beat, which no later save removes or raises. A railway that doesn't beat it changes neither the best nor its figure.

## What's only tested

`stet test` tries the following on examples and drawn games, in about a quarter of an hour. Only Chromium has been tried, with a software GPU and emulated touch, and never a real GPU or phone.

- **What the proofs assume.** They take it that the railway in play was built on the open chart, and that the trains were told of its last change. That's checked after every event of every page test, but not in a player's browser. So is that the railway in play is the saved one, that the eraser drags nothing, and that the surveyor's rings come with his figure.
- **The track.** Tests cover where the land and hills lie, finding a way on, and saying once that the rails have run out. They check that a drag loses no older track and no depot. Drawn drags round every light of the seven, by pointer and by key, check that going back gives a light up and that nothing else does.
- **The night.** Tests check that each light and stage is run just once in a tick. They check that a solved railway settles, so that within twelve nights no light goes out and a night burns exactly the bill. That's tried on the seven after drawn games, and again at a mine with nothing to spare. Three more games are played on the page itself, where only the night's cost is read back.
- **Fetching.** Tests cover comparing two railways' track, finding their depots, and counting the coal that's on its way. They check that every kind of slide starts a fetch, which lasts through other changes, keeps to the rails, lets a few lumps wait, and comes to an end. It's followed lump by lump on Chart 1, and against a plain model.
- **Taps.** Tests cover what each tap, touch, drag and key does, how close a tap is to a depot, and that the page passes in the right place, reach and rings. Each of the surveyor's depots and rings is tapped on its middle, on all 999 charts.
- **Words.** Tests cover telling whether two overlap, which must show, where they go, and that they fit their room. With the surveyor's railway on all 999 charts, every sign shows at 1280 by 720 with The sum shut, and every sign and letter shows on a phone that's zoomed right in. Their sizes are estimated, and measured on a few charts. The five small screens are measured with each chart's advice, both alerts, both buttons and a bill of nine digits. A much wider or larger font could still make words touch, or reach the chart.
- **The charts.** Each of the seven can be solved for three stars, has no light within one round trip, and can't overflow the sum. A search at every twentieth of a mile finds no inlet that a mile could span. All 999 are tried for their figures, their scenery, a plain straight drag to each light, and the surveyor's railway earning three stars on its recorded bill. A fingerprint shows that none has changed. His placing of depots is compared with every other on small drawn railways.
- **Vetting.** Each of the 999 was vetted when it was chosen. No mile can span an inlet, the sum can't overflow, his railway lights every lamp steadily within twelve nights, and moving one of its corners a mile or two saves at most a tenth. Thousands of straight drags all miss three stars by a tenth, though they're only a sample. `stet test` vets four charts again. `slow/drafts.sh` vets them all, in about 25 minutes, and checks that JavaScript draws the same charts as native code.
- **The page and its saves.** Tests cover the example above, Undo and Redo, links, the list of charts, which chart a tab opens, restoring, older and unfit saves, the trip through JSON and the browser's storage, and two tabs keeping in step. They check that only the surveyor's button sets a bill to beat, which outlasts a reload, reaches other tabs and shows in the advice.
- **The picture.** Tests read the page's figures, and look for the ground, track, red stages, trains, buildings, heaps, beams and boats. Drawn games check that the rails are on land. Smoke, gulls and faded rails aren't tested.

## The code

It's all in site/src.

- **rules/** has the puzzle, with no page in it. Start with plan.stet and coal.stet.
- **draw/** has the picture, which scene.stet puts together.
- **The other files** are the page. game.stet has the state of play, bookmark.stet knows which chart a tab opens, and shelf.stet keeps the logbooks in the browser. signs.stet shows the words on the plain, which sheet.stet measures and placing.stet finds room for.
- **vetting/** judges drafts of numbered charts, which is too slow for the page. rules/drafting.stet draws a chart from its number and an attempt, and rules/routing.stet finds the surveyor's railway on it. Most attempts break some rule, so rules/drafts.txt records the first good one for each number, with his bill, as printed by slow/choose_drafts.stet. Links and saves rest on these charts, so no change may alter one.
- **helpers/** has what the page tests share, and rules/fixtures.tests has charts and railways for any test. A spec function or a test's plain model may look like a copy of the code that it checks. Keep the two apart, or one slip would change both.

The seven named charts share one slot in the browser's storage. Each numbered chart has a key of its own, so a save takes no longer for there being many, and all 999 fit with railways like the surveyor's.

The page uses Stet's look, icons, dialog, toasts, tooltips, shortcuts, data table, gestures and undo. It leaves out extra/zoomable, which takes every drag for panning and enlarges a finished picture. Here a drag may lay track, and a zoom has to move the camera, so extra/gestures does that job.
