# Coal to Carry Coal

A night-time puzzle, drawn in the browser by WebGPU. Lighthouses stand too far from the mine for any train to reach them and come home, because a train burns its own cargo. So you build up depots across the plain, and the traffic thins from a blazing river at the mine to a single spark at the light.

    stet run     # serves it at http://127.0.0.1:8080, for a browser that has WebGPU
    stet test    # runs the tests, some of them in Chromium
    stet prove   # proves the claims

## Playing

- Drag from the mine, or from any track, to lay more. Go back over it to rub it out.
- Tap track to place a depot, tap the depot to take it back, or drag it along the track. The sum follows as you drag.
- Right-click track, or use the eraser, to lift it. Scroll or pinch to look closer. You can also undo, pause and hurry.
- Open **The sum** to see each stage worked out, and to ask the surveyor where the depots should go.

There are seven charts, each with only so many depots. Supplying every light within what the mine can raise earns a star, and doing it on less earns two or three. The browser keeps your railways and your best figures. Building takes a mouse or a finger, since it has no keys.

## The rules

- A train burns a lump a mile, or two in the hills. Track can't cross water.
- A stage runs from one stop to the next. The stops are the mine, the depots and the lights. A train's only sure supply is the stop that it left, so it takes fuel for both ways, and leaves the rest at the far end.
- A stage has to bring what its light burns in a night, and all that the stages beyond it draw. Its shuttles are full, except for the night's last. A night lasts ten seconds.
- A stage that would deliver nothing is impossible, and is shown in red.
- A train waits until its load is there. So a new line takes a few nights to fill, and a light gutters if the mine is asked for too much.
- If the railway changes, trains that are out finish their trips on the old rails. A heap that has lost its depot smolders away, and counts as burned.

## What's proved

These hold for every input, in calls that return. That nothing panics isn't proved.

- Lumps mined always equal lumps stored, carried and burned, and no heap goes below zero (coal.stet).
- A train that's called for leaves if, and only if, its load is in the heap and covers the round trip. Every train that's out has enough to get home, whatever is built or lifted meanwhile, and none hauls cargo back (coal.stet).
- A stage is marked impossible just when the round trip would burn a whole load or more, and then it's given no shuttles. Any other gets the fewest that can carry what it wants and their own fuel (plan.stet).
- Each stage wants exactly what its light burns and the stages beyond it draw. No planned load is more than a train holds, or too small to leave something (plan.stet).
- All track leads back to the mine, and a railway never has more depots than its allowance (railway.stet).

## What's only tested

- Cutting the track into stages, and measuring their miles and hills, which is what the proved sum starts from. Also that track stays on land, and what each tap and drag does.
- That trains move, and follow the plan. On a solution to each chart, once it has settled, no light goes out and a night burns exactly the planned amount.
- That every chart can be solved for three stars, that no light is within one round trip, and that the sum doesn't overflow on these charts.
- That the surveyor's placing is the best, by trying every placing on a small railway.
- Stars, undo and saving.
- All that's shown. Tests read the page's figures, and look in the picture for the ground, track, red stages, trains, buildings, heaps, beams and boats. They use a software GPU, and it hasn't been run on a real one. Smoke, gulls and faded rails aren't tested.

## The code

It's in site/src. rules/ has the puzzle with no page in it: start with plan.stet and coal.stet. draw/ has the picture, put together by scene.stet. The rest is the page, whose state is in game.stet.

The page uses Stet's look, icons, dialog, toasts, tooltips, shortcuts, data table, gestures and undo. It leaves out extra/zoomable, which takes every drag for panning and enlarges a finished picture. Here a drag may lay track, and a zoom has to move the camera, so extra/gestures does that job.
