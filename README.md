# Water on the Car Deck

This is a simulation for students of ship design, which shows why loose water is a danger to a ferry. You see her in cross-section, rolling on a swell that you control, and you pour water, load wagons and draw walls. The water runs to her low side and shifts her balance, so a shin-deep sheet on the car deck heels her far more than the same water in a full tank. A well-tuned tank from side to side can all but stop her roll.

It has seven lessons, from a wet deck to a fire drill. It's for teaching, and not for designing a real ship.

## How to run it
You need Stet, and a browser that has WebGPU. Run these in this folder.

    stet run      # serves the page at http://127.0.0.1:8080
    stet prove    # proves the claims
    stet test     # runs the tests, some of them in Chromium

### An example: drain the wet deck
The page opens on the *Wet deck* lesson, with 400 t of water loose on the car deck. Port is on the left, and starboard is on the right.

1. Click **Pause** and then **Start over**, so that she's held still as the lesson begins.
2. Click **Stability**. Her GM, which says how stiffly she resists a small heel, is −2.84 m. That's below zero, so she can't stay upright, and she rests at 7.5° on each side.
3. Click **Cut**, and drag across the foot of the bulwark, which is the low yellow wall at the right-hand end of the deck. Start outside her, a little above the deck, and finish just inside, on the deck. In meters to starboard of her centerline and above her keel, that's from (15, 7.6) to (11, 7.1).
4. Click **Play**, and wait for 80 s. All 400 t have spilled out, her GM is 2.02 m, and she rests at 0.0°.
5. Click **Roll**. Her "Widest heel" is now under 8°.

## What is proved
The water is made of whole drops of one tonne, on a grid of square tiles that are 0.25 m wide. A fluid solver only proposes where each drop should go, and a small part called `Hold` decides. Nothing else can move a drop, so the rules about the ledger and the walls hold whatever the solver does.

The proofs are about the world behind the page, which takes the student's orders in `World.obey`, and moves on by 1/60 s in `World.step`. They don't show that it never panics. The *hand* is where you point, and a *stroke* is one drag that draws or cuts walls. A part of her is *walled off* if it's solid all round, in any shape, even where its walls touch only at their corners.

- **The water adds up.** The tonnes aboard always equal those poured and spilled in, less those pumped and spilled out. Each of those four changes its own figure in the ledger and no other. Water is spilled out when it gets outside the hull, and only then. (hold.stet, ferry.stet)
- **Water only comes and goes for a reason.** As she sails, only a held hose or the sprinklers pour, and only a held pump pumps. The sea only comes in while an opening in her side is under it. Otherwise the ledger only changes by *Start over*, and by *Pump dry* and salvage, which count all the water as pumped. While she's paused, she doesn't move, and her water, walls and wagons don't change by themselves. (world.stet, hand.stet, ferry.stet)
- **Water never crosses a solid partition.** No drop enters or leaves a part that's walled off, by flowing or by being moved aside for a new wall. No drop is ever inside a wall, or flows through one, even one that's open at its top or ends. Only something solid, or the edge of the grid, stops a move that the solver proposes. (hold.stet, layout.stet)
- **A closed compartment keeps its water.** As she sails, it only gains any if the hose, a running sprinkler or an opening that's under the sea is in it. It only loses any if the pump is working from it. The inside of a drawn tank is closed once all of its edge is solid. (world.stet, sketch.stet)
- **The pump never takes water from behind a solid partition.** It takes nothing from a part that's walled off from the tile that it works from, and nothing while the hand is outside her. Otherwise it takes a drop whenever it can, and picks its tile and its drop by [its rules](#the-hose-and-the-pump). (hold.stet, layout.stet, reach.stet, hand.stet, world.stet)
- **Sailing leaves the walls alone.** They only change when a stroke is let go or taken back, and only in that stroke's tiles. Her shell never changes. A stroke can begin anywhere, and one that [keeps off her](#drawing-and-cutting) changes nothing. A cut or a tank covers the same tiles from either end. (world.stet, hand.stet)
- **Drawing and Undo only move water just aside.** They only move the drops in the tiles that they wall, by 0.5 m at most. In drawing, a drop also keeps to open tiles on its way, and a tile is only left unbuilt if a wagon covers it or its water has nowhere to go outside the stroke. (hold.stet, ferry.stet, undo.stet)
- **Undo takes back the latest stroke, and nothing else.** The world keeps just the strokes that [its rules](#undo) count, and Undo restores their tiles as far as those rules allow. It changes no other tile, nor the ledger, the tonnes aboard, the wagons or her motion. With a tool held, or no stroke left, it changes nothing. If it comes straight after the stroke, with no time passing, it gives back every tile. (world.stet, undo.stet)
- **Wagons keep to the deck.** They stay between her sides, and never overlap or jump each other or a wall. A new one is only refused if it doesn't fit, and a move only if something is in the way. Loading, moving or unloading one leaves the rest as they were. Sailing never adds or loses one, and doesn't move them while they're lashed. Only one that's dragged off the deck is unloaded. (cargo.stet, ferry.stet, hand.stet, world.stet)
- **The balance comes from where everything lies.** Her weight, and the sums that give her center of gravity G and her inertia, count the empty ship, every drop and every wagon exactly. Moving any one drop changes them by just that move. Each step moves her by those sums, and the G that's reported comes from them too. (balance.stet, ferry.stet, world.stet)
- **The stability curve weighs all that's aboard, once each.** At any heel, and for either line, it counts the empty ship, every wagon and all of her water. Each part that's walled off has just the water that it has now. (stability/water.stet, stability/loading.stet)
- **The notice of the limit is due just when [its rule](#what-the-model-leaves-out) says.** (world.stet)

A little is proved of the page itself. While a tool is held, no gesture begins another press, and Space only presses where the orders so far have put the hand. (steering.stet)

## What is only tested
- **The controls are tested in a browser.** The tests check that the page gives the right orders and settings to the right lesson, and no others. That includes the mouse, touch, every tool by the keyboard, and Undo by its button and its keys.
- **The proofs take some measurements on trust.** Tests cover turning the pointer into a place aboard, meters into tiles, and a drag into a wall's or a baffle's tiles, even from outside her. They also cover how far an opening is under the sea, the pump's reach, where a wagon counts as off the deck, and turning the balance's sums into G and her inertia.
- **Tests show that the world acts when it's asked to.** A press loads a wagon, letting go builds the stroke, the hose, the pump and the sprinklers run, the sea comes in, and unlashed wagons skid. Orders in any order don't make it panic, and her shell is only open at her sides.
- **The water is tested to behave like water.** It settles level, keeps its volume where it has room to, sloshes at the period that theory gives, finds its level through a gap, and spreads under a low lid. When the hose stops is tested too, and a tank that's one tile deep fills to within 5% in 30 s, wherever the hose is held. She floats, lists, rolls and capsizes as the textbook says.
- **Drawing in water is tested to be gentle.** Water takes the nearer side, a stroke builds every tile that it can, and a tank builds the same ones from either end. A wall along the roll tank's duct, or a tank drawn in a flooded hold, leaves her within 1° of upright in a calm.
- **All seven lessons are tested to turn out as they say.** The roll tank cuts her roll to under a quarter. On the wet deck, the advised gap brings her under 8°, and walls don't. The gap that *Full tank* advises takes her over 10°, and cutting off its lid or the whole tank doesn't. *Partitions* starts with 100 t in each lane, and only the wet deck's water lists her in a calm. In the empty ship, a tank that's drawn and filled takes her roll from over 10° to under 2°, and does better hung high than low. The example above is a test too.
- **The curve's levers and figures, and where its water settles, are only tested.** They're compared with the textbook, with a plain model in ships with random walls, and with where the wet deck really rests.
- **What the page shows is read back by tests.** They cover the picture, the tools' rings and previews, the curved arrow, the panel's figures, both plots and the notices. The buttons fit at 980 by 620 and 360 by 740, and none covers her inside as a lesson begins. The curve and its figures fit at 980 by 620.

Some things have no test. The smoke, rain, gulls, fish and passengers, and how the curve is cut off at the plot's edges, have only been looked at. Two speeds were measured by hand: she doesn't stutter on *Stability* with 6,000 t aboard, and the largest Undo takes about 0.3 s. The picture has only been drawn on Chromium's software GPU.

## The exact rules

### The hand
The mouse, a finger and the keys all move one hand, which holds the chosen tool. While one of them is pressing, the others can't move it or press. A stroke of Wall, Baffle, Tank or Cut may begin anywhere in the picture, and the other tools have to be pressed within 1 m of her.

The keys 1 to 9 choose a tool, and P pauses. These keys need the focus on the picture:
- The arrow keys move the hand by a tile, or by a meter with Shift.
- Holding Space presses, but only where the hand is shown. Once the pointer has moved the hand, or it has gone from the picture, as it does on Escape or when the focus leaves, Space does nothing until an arrow key brings it back. That goes on from where the keys left it.
- Escape lets go of what Space holds, without building, cutting or unloading. It also drops a stroke that the mouse or a finger is drawing.

A stroke that Space holds is dropped if the focus leaves the picture, as it does on a click on a tool's button or on Play. Nothing is built, and there's nothing to undo. A touch that's cut short drops its tool too.

### The hose and the pump
**Pour** runs the hose while the hand is over empty space in the ship, and not over a wall or the sea.
- The hose stops under water, so a tank has to be filled from above.
- In a space that's one tile deep, it forces the water along until all of that space is full.
- A wide tank that's two or more tiles deep may only part fill if the hose is held off its middle, since she lists toward the hose and it's soon under water.

**Pump** takes the nearest water within 1.2 m of the hand that's joined to it through open tiles, side to side.
- That way has to keep to tiles that its reach touches, so a nearby gap counts and the far end of a wall doesn't.
- If the hand isn't over an open tile, the pump works from the nearest open one alone, going by the distance to its edge. A tie goes to the higher, and then to port.
- The pump is idle, and has no ring, while the hand is outside her: over 12 m from her centerline, below her keel, or above the car deck's roof. The corners beside her rounded bilges count as shell.

Any press of Pour or Pump ends a pause, even one on the sky. *Pump dry* empties everything. The sprinklers pour 15 t a second while they're on.

### Drawing and cutting
You can draw a **Wall**, a **Baffle**, which has gaps in it, or a **Tank**. **Cut** removes anything yellow, which includes the car deck and the bulwarks.
- A wall or a baffle that's under 1 in 3 from level or upright is straightened.
- An end that's outside her counts as the nearest tile. But a stroke keeps off her, and does nothing, if both its ends are more than 1 m beyond the same edge: a side, the keel or the car deck's roof.
- Water in the way moves to the nearest clear spot that it can get to through open tiles within 0.5 m.
- A tile is left unbuilt only if it's under a wagon, or its water has no such spot. A tile that's left for its water can take its neighbors' too, so that they can be built.
- The preview shows a stroke faintly, and in solid color just the tiles that letting go would build or cut.

### Undo
The **Undo** button, Ctrl+Z and Cmd+Z take back the latest stroke, at once, paused or not. The tiles that it built are open again, and those that it cut are wall again.
- Each further Undo takes back the stroke before, as far as the lesson's first ship. There's no redo.
- A stroke that changed no tile, or that was dropped, doesn't count.
- It isn't a rewind. The voyage goes on, and pouring, pumping, spilling and loading aren't undone.
- A wall that comes back goes up as a drawn one does, and water in the gap may end up on either side of it.
- So **a tile stays open if a wagon now covers it, or its water has no clear spot outside the cut.** Under way, even a second can be enough for that. The stroke is used up all the same, and nothing says so. The next Undo goes on to the one before, and what's left open has to be drawn again.
- Each lesson keeps its own strokes, and Undo never changes another lesson's ship. *Start over* forgets them, and salvage and *Pump dry* don't.
- With no stroke to take back, the button is disabled. While a tool is held, Undo does nothing, by its keys or its button, and the tool stays held. The chosen tool and the pause stay as they are.

### Wagons
You can load **Cars**, **Lorries** and **Tankers**, drag them along the deck or off it, and take off their lashings. A dragged wagon centers itself on the hand, wherever it was gripped. It isn't lifted past anything, so it stays where it is if a wall or another wagon is anywhere between it and the hand.

### The lessons
Each lesson has its own ship, and its own settings for the swell's height and period, the lashings and the sprinklers. They wait as you left them until you start it over or reload the page. The tool, the pause, the chosen plot and *Ride along*, which has the camera roll with her, stay as they are from lesson to lesson.

Nothing is saved, and *Start over* neither asks nor can be undone. If she capsizes, salvage pumps her dry, and keeps your walls and wagons for another try.

### The roll plot
**Roll** shows a looping trace of her roll. The violet loop is the same ship with her water frozen amidships, and so is **If frozen**. That moves all of her water, even ballast in a full tank to one side. Both loops are always shown whole, on one scale, which grows for a quick roll as it does for a wide one. Its label is the heel at the outer ring. A ship's figure says "over" just if it has capsized.

On the picture, the curved arrow points the way that her weight and the sea are turning her, and is green only if that rights her.

### The stability plot
**Stability** shows her curve of righting levers. It gives her lever at each whole degree from 60° to port to 60° to starboard, in a calm, afloat at her present weight. A lever that turns her to port is positive. It uses her walls, wagons and water as they are now.
- Wagons stay where they stand, lashed or not.
- She's set upright, and each drop runs downhill from where it is. She's then heeled from there to each side, a degree at a time, and the water settles at each.
- Water finds one level through any gap or duct that's under its surface. It stays behind a wall, even one that's open at the top, until it rises over it. What has gone over stays over, unless it can run back.
- Water falls plumb, and runs along a floor or a wall that it meets as far as the first gap, however narrow. Where it could run either way while she's upright, it goes to starboard.
- A squeezed compartment is simply full, with all of its tonnes.
- Nothing comes in or goes out, since her openings count as shut. On each side, the curve is dashed from the first heel at which the calm sea would reach the sill of an opening, which is any open tile in her sides.

**Solid** is a second line, in orange, which keeps the water fixed where it settled upright. *Now* marks her present heel. You can read both lines at any whole degree by pointing. With the focus on the plot, you can use the arrow keys, Shift for ten degrees, Home and End.

The scale is ±1.5 m, or, if either line rights her by more than that, the next whole meter that holds it. A lever that tips her further doesn't count, and nor does the one at 0°. So the lines may run off the top and bottom. They're cut off there, and their levers can still be read under the plot.

The figures give lengths to 0.01 m.
- **GM** is the curve's slope, per radian, from 2° to port to 2° to starboard. **Solid GM** is the other line's, and the difference between the two as they're shown is **Lost to free water**. A negative GM is marked as a danger.
- **Rests at** gives each heel where the curve rises through zero, to 0.1°. If there's none, she can't stay up. A rest is followed by "(flooding)", and marked as a danger, if its heel as shown is at or beyond where the sea comes in on its side. For 0.0°, either side counts. What lies behind the opening doesn't matter.
- For each side, a table gives the **greatest lever** that rights her, and its heel. It gives the heel where the lever **vanishes**, beyond which it never rights her, or else "over 60°". It also gives the heel where the **sea comes in**. These heels are in whole degrees, and each figure is "none" if there's none. The first two go by the levers from 1° outward.

The curve and the figures follow any change within 2 s, paused or not, and never show another lesson's ship. While she's capsized there's no curve. Looking changes nothing about the voyage or the ledger, since the curve is worked out from a copy, on another core.

## What the model leaves out
- She carries at most 6,000 t of water, and then keeps out the hose, the sprinklers and the sea. So she may survive what a real ship wouldn't, and a capsized ship floats keel up and never sinks. A notice on the picture warns of the limit from 5,900 t up, unless she has capsized. It keeps clear of the tools, and lets a press through.
- The sea that comes in through a sunken opening counts as *spilled in*, and the sprinklers' water as *poured*. Sea that only laps in an opening counts as spilled in and out, so both figures can climb while the tonnes aboard don't.
- Water and wagons act on her by their weight and place, and not by the jolt of striking a wall. Walls weigh nothing.
- A new wall takes up its room at once, so a long one drawn in a full duct can splash water out of the wells, and one in a sealed tank squeezes it. Squeezed water is still counted, and weighed where it lies.
- Water passes through wagons, air is never trapped, and a wagon stays at deck height even over a hole or upside down.
- The sea lifts her hull up to the rail, whether or not the bulwarks have been cut, and no higher even if her sides are walled in.

The curve leaves out more.
- It knows nothing of waves, wind, sloshing or the speed of her roll. So a baffle only counts for the water that it holds back, and a roll tank that calms her still shows as a loss.
- Where it's dashed, the real ship would be flooding. Water on her deck may run out of an opening well before that, and her wagons may skid. So she can go over sooner than the curve says.
- It only heels her outward from upright, so water that's penned at a list can hold her a little off her given rest. Water that an earlier roll has already thrown over a wall counts where it is now.
- It takes water at 4 t to a tile, unless its compartment is squeezed, and weighs it at the tile's middle.

## The code
It's all in site/src. Start with ferry.stet, whose `step` ties the rest together.

| Files | What they hold |
|-|-|
| grid, reach, layout, hold, cargo, balance | The rules, in whole numbers |
| flow/ | The fluid solver, with spaces that are one tile deep in pipes.stet |
| inflow | When a tile is too full for the hose or the sea |
| hull, swell, motion | Her shape, the sea, and how she floats on it |
| ferry | The whole ship, with her water and her wagons |
| stability/ | Her curve of righting levers, in curve.stet, and its figures |
| hand, sketch, undo | What each tool does |
| lessons, trace, motes, world | The lessons, and one voyage |
| steering | Who holds the hand, and what lets go of it |
| app, controls, views/ | The page |
| draw/ | The picture, which has no images or meshes |

The page uses Stet's look, icons, tabs, tooltips and shortcuts, and extra/data_table for her stability on each side. The ledger is a few labeled figures, and not a table. It leaves dialog and toasts, since the notice of a capsize has to stay without blocking the picture. It leaves extra/zoomable and extra/panes, since a drag belongs to the tools and the ship always fits.

### The tests
A new test goes in the .tests file beside the code that it's about. So the pixels are tested in draw/picture.tests, the mouse, touch and keys in views/canvas.tests, and the lessons' advice in lessons.tests. Tests of what fits in a window go in views/fit.tests, and those of the whole page in app.tests.

| Helpers | What they're for |
|-|-|
| helpers/basics.tests | A calm sea, tiles and places |
| helpers/voyages.tests | Sailing a world and working its tools, with no page |
| helpers/pages.tests | Opening the page, working its tools and reading its panel |

Three more stay beside what they build on. `heeled` and `held_at` in ferry.tests set her motion, which only that module may do, and `cluttered` in stability/basins.tests makes a ship with random walls.

Some spec functions and plain models look like copies of the code that they check, such as `Hand.has_kept_off`. They have their own numbers on purpose, so don't merge them with that code.
