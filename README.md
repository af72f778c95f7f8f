# Water on the Car Deck

A ferry in cross-section rides a swell, in the browser, drawn by WebGPU. Loose water runs to her low side and shifts her balance, so a shin-deep sheet on the car deck heels her far more than the same water in a full tank. A well-tuned tank from side to side can all but stop her roll.

    stet run                         # serves it at http://127.0.0.1:8080
    stet prove                       # proves the claims
    stet test                        # runs the tests, some of them in Chromium

## What you can do
- **Pour** water into any compartment, and **pump** it out. The hose runs while the hand is over empty space in the ship, and not over a wall or the sea. It stops under water, so a tank has to be filled from above. But in a space that's one tile deep, it forces the water along until all of that space is full. A wide tank that's two or more tiles deep may only part fill if the hose is held off its middle, since she lists toward the hose and it's soon under water. The pump takes the nearest water within 1.2 m of the hand that's joined to it through open tiles, side to side. That way has to keep to tiles that its reach touches, so a nearby gap counts and the far end of a wall doesn't. If the hand isn't over an open tile, the pump works from the nearest open one alone, going by the distance to its edge. A tie goes to the higher, and then to port. The pump is idle, and has no ring, while the hand is outside her: over 12 m from her centerline, below her keel, or above the car deck's roof. The corners beside her rounded bilges count as shell. Any press of Pour or Pump ends a pause, even one on the sky. *Pump dry* and salvage empty everything.
- Draw **walls**, **baffles** with gaps in them, and **tanks**. **Cut** anything yellow, which includes the car deck and the bulwarks. A wall or a baffle that's under 1 in 3 from level or upright is straightened. A stroke may begin anywhere in the picture, and an end that's outside her counts as the nearest tile. But it does nothing if both its ends are more than 1 m beyond the same edge of her: a side, the keel or the car deck's roof. The other tools have to be pressed within 1 m of her.
- Water in the way of a stroke moves to the nearest clear spot that it can get to through open tiles within 0.5 m. A tile is left unbuilt only if it's under a wagon, or its water has no such spot. A tile that's left for its water can take its neighbors' too, so that they can be built. The preview shows a stroke faintly, and in solid color just the tiles that letting go would build or cut.
- **Undo** your strokes, one at a time, by the [rules below](#undo).
- Load **cars, lorries and tankers**, drag them along the deck, and take off their lashings. A dragged wagon centers itself on the hand, wherever it was gripped. It isn't lifted past anything: it stays where it is if a wall or another wagon is anywhere between it and the hand.
- Set the **swell's** height and period, turn on the sprinklers, or have the camera ride along with her.
- Watch the **looping trace** of her roll. The violet loop is the same ship with her water frozen amidships, and so is **If frozen**. That moves all of her water, even ballast in a full tank to one side. Both loops are always shown whole, on one scale, which grows for a quick roll as it does for a wide one. Its label is the heel at the outer ring.
- Switch the plot from **Roll** to **Stability**, for her GM and her curve of righting levers. It stays as chosen from lesson to lesson.
- Try seven **lessons**, from a wet deck to a fire drill. Each has its own ship, which waits as you left it until you start it over or reload the page. Nothing is saved, and *Start over* neither asks nor can be undone. If she capsizes, salvage keeps your walls for another try.

The keys 1 to 9 choose a tool, and P pauses. With the focus on the picture, the arrow keys move the hand by a tile, or by a meter with Shift. Holding Space presses, and Escape lets go without building, cutting or unloading. Escape also drops a stroke that the pointer is drawing, if the picture has the focus. A stroke that Space holds is dropped if the focus leaves the picture, as it does on a click on a tool's button or on Play. Nothing is built, and there's nothing to undo.

Space only presses where the hand is shown. Once the pointer has moved the hand, or it has gone from the picture, as it does on Escape or when the focus leaves, Space does nothing until an arrow key brings it back. That goes on from where the keys left it.

## Undo
The **Undo** button, Ctrl+Z and Cmd+Z take back the latest stroke of Wall, Baffle, Tank or Cut, at once, paused or not. The tiles that it built are open again, and those that it cut are wall again.
- Each further Undo takes back the stroke before, as far as the lesson's first ship. There's no redo.
- A stroke that changed no tile, or that was dropped by Escape, doesn't count.
- It isn't a rewind. The voyage goes on, and pouring, pumping, spilling and loading aren't undone. It never changes the ledger or the tonnes aboard, any tile but those that its stroke changed, or another lesson's ship.
- A wall that comes back goes up as a drawn one does, since no wall may share a tile with water or a wagon. So water in the gap moves just aside, and **a tile stays open if a wagon now covers it, or its water has no clear spot within 0.5 m.** The stroke is used up all the same, and nothing says so. So the next Undo goes on to the one before, and what's left open has to be drawn again.
- Each lesson keeps its own strokes while it waits. *Start over* forgets them, and salvage and *Pump dry* don't.
- With no stroke to take back, the button is disabled. While a tool is held, Undo does nothing, by its keys or its button, and the tool stays held. The chosen tool and the pause stay as they are.

## Her stability
**The curve** gives her lever at each whole degree from 60° to port to 60° to starboard, in a calm, afloat at her present weight. A lever that turns her to port is positive. It uses her walls, wagons and water as they are now.
- Wagons stay where they stand, lashed or not.
- She's set upright, and each drop runs downhill from where it is. She's then heeled from there to each side, a degree at a time, and the water settles at each.
- Water finds one level through any gap or duct that's under its surface. It stays behind a wall, even one that's open at the top, until it rises over it. What has gone over stays over, unless it can run back. It falls plumb, and runs along a floor or a wall that it meets as far as the first gap, however narrow. Where it could run either way while she's upright, it goes to starboard.
- A squeezed compartment is simply full, with all of its tonnes.
- Nothing comes in or goes out: her openings count as shut. On each side, the curve is dashed from the first heel at which the calm sea would reach the sill of an opening, which is any open tile in her sides.

**Solid** is a second line, in orange, which keeps the water fixed where it settled upright. *Now* marks her present heel. Both lines can be read at any whole degree, by pointing, or with the focus on the plot by the arrow keys, Shift for ten degrees, Home and End.

**The scale** is ±1.5 m, or, if either line rights her by more than that, the next whole meter that holds it. A lever that tips her further doesn't count, and nor does the one at 0°. So the lines may run off the top and bottom. They're cut off there, and their levers can still be read under the plot.

**The figures** have their lengths to 0.01 m.
- **GM** is the curve's slope, per radian, from 2° to port to 2° to starboard. **Solid GM** is the other line's, and the difference between the two as they're shown is **Lost to free water**. A negative GM is marked as a danger.
- **Rests at** gives each heel where the curve rises through zero, to 0.1°. If there's none, she can't stay up. A rest is followed by "(flooding)", and marked as a danger, if its heel as shown is at or beyond where the sea comes in on its side. For 0.0°, either side counts. What lies behind the opening doesn't matter.
- For each side, in whole degrees: the **greatest lever** that rights her, and its heel; where the lever **vanishes**, beyond which it never rights her, or "over 60°"; and where the **sea comes in**. Each is "none" if there's none. The first two go by the levers from 1° outward.

They follow any change within 2 s, paused or not, and never show another lesson's ship. While she's capsized there's no curve. Looking changes nothing about the voyage or the ledger.

## The rules that it keeps
The water is whole drops of one tonne, at whole-number places on a grid of tiles. The fluid solver only proposes where each should go, and `Hold` decides. No other module can write a Hold's fields, so its rules hold whatever the solver does.

**Proved**

These rules are proved of the world behind the page, which takes the student's orders and moves on in steps of 1/60 s. How the pointer, keys and buttons become orders is only tested. That includes whether a tool is still held, and which lesson an order goes to. It also isn't proved that the world never panics.

A part of her is *walled off* if it's solid all round, in any shape, even where its walls touch only at their corners.
- **The water adds up.** The tonnes aboard always equal those poured and spilled in, less those pumped and spilled out. Each of those four changes its own figure in the ledger and no other. Water is spilled out when it gets outside the hull, and only then. (hold.stet, ferry.stet)
- **Water only comes and goes for a reason.** As she sails, only a held hose or the sprinklers pour, and only a held pump pumps. The sea only comes in while an opening in her side is under it. Otherwise the ledger only changes by *Pump dry* and salvage, which count all the water as pumped, and by *Start over*. While she's paused, her water, walls and wagons don't change by themselves, and she doesn't move. (world.stet, hand.stet, ferry.stet)
- **Water never crosses a solid partition.** No drop enters or leaves a part that's walled off, by flowing or by being moved aside for a new wall. No drop is ever inside a wall, or flows through one, even one that's open at its top or ends. Only something solid, or the edge of the grid, stops a move that the solver proposes. (hold.stet, layout.stet)
- **A closed compartment keeps its water.** As she sails, it only gains any if the hose, a running sprinkler or an opening that's under the sea is in it. It only loses any if the pump is working from it. The inside of a drawn tank is closed once all of its edge is solid. (world.stet, sketch.stet)
- **Sailing leaves the walls alone.** During a voyage they only change when a stroke is let go or taken back, and only in that stroke's tiles. The shell never changes. A stroke can begin anywhere, but changes nothing if both its ends are more than 1 m beyond the same edge of her. A cut or a tank covers the same tiles from either end. (world.stet, hand.stet)
- **Undo takes back the latest stroke, and nothing else.** Every stroke that changed a tile is kept, and no other, until it's taken back or the lesson is started over. Undo opens all the tiles that it built, or walls all that it cut, but for any that a wagon covers or whose water has nowhere to go outside the cut. It changes no other tile, nor the ledger, the tonnes aboard, the wagons or her motion. With a tool held, or no stroke left, it changes nothing. (world.stet, undo.stet)
- **Undo gives back every tile if it comes straight after the stroke, with no time passing.** Under way, even a second can be enough for water or a wagon to get into a cut, and keep a tile open. (world.stet)
- **Drawing and Undo only move water just aside.** They only move the drops in the tiles that they wall, by 0.5 m at most. A drop in a gap that's being closed may end up on either side of it. For drawing, it's also proved that a drop keeps to open tiles on its way, and that a tile is only left unbuilt if a wagon covers it or its water has nowhere to go outside the stroke. (hold.stet, ferry.stet, undo.stet)
- **The pump never takes water from behind a solid partition.** It takes nothing from a part that's walled off from the tile that it works from, and nothing while the hand is outside her. Otherwise it takes a drop whenever it can, and picks its tile and its drop as [described above](#what-you-can-do). (hold.stet, layout.stet, reach.stet, hand.stet, world.stet)
- **The balance comes from where everything lies.** Her weight, and the sums that give G and her inertia, count the empty ship, every drop and every wagon exactly. Moving any one drop changes them by just that move. Each step moves her by those sums, and the G that's reported comes from them too. (balance.stet, ferry.stet, world.stet)
- **The curve weighs all that's aboard, once each.** At any heel, and for either line, it counts the empty ship, every wagon and all of her water. Each part that's walled off has just the water that it has now. Where the water settles within a compartment, and the levers themselves, are only tested. (stability/water.stet, stability/loading.stet)
- **The notice of the limit** is due when she has 5,900 t or more aboard and hasn't capsized, and only then. Showing it is only tested. (world.stet)
- **Wagons** stay between her sides, and never overlap each other or a wall. A new one is only refused if it doesn't fit, and a move only if something is in the way. None jumps a wall or another wagon. Loading, moving or unloading one leaves the rest as they were. Sailing never adds or loses one, and doesn't move them while they're lashed. Only one that's dragged off the deck is unloaded. (cargo.stet, ferry.stet, hand.stet, world.stet)

**Only tested**
- That the page gives the world the right orders and settings, and no others. That includes working every tool by the keyboard, keeping each lesson as it was left, ignoring a second finger, having Space press only where the hand is shown, and stopping the hose when a touch is cut short. The proofs begin at `World.obey` and `World.step`.
- That the Undo button and its keys reach just the lesson that's showing and leave the tool and the pause alone, that the button is disabled with no stroke left, that none of them lets go of a tool that Space holds, that Escape drops a stroke, and that all the buttons fit at 980 by 620 and 360 by 740. The largest Undo, of a cut through a ship that was built solid and now holds 6,000 t, took about 0.3 s when it was measured by hand.
- Turning the pointer into a place aboard, meters into tiles and steps, and a drag into a wall's or a baffle's tiles. That includes taking an end that's outside her to the nearest tile. Also how far an opening is under the sea, the pump's 1.2 m, and where a dragged wagon counts as off the deck. The claims take all of these from the code.
- That the world does act when it's asked to: a press loads a wagon, letting go builds the stroke, the hose and the pump are run, the sprinklers pour 15 t a second, the sea comes in, and unlashed wagons skid.
- That the solver's moves are like water's: it settles level, keeps its volume where it has room to, sloshes at the period that theory gives, finds its level through a gap, and spreads under a low lid. The solver also says when a tile is too full to pour into. A tank that's one tile deep fills to within 5% in 30 s, wherever the hose is held.
- Turning the balance's sums into G and her inertia, and that she floats, lists, rolls and capsizes by them as the textbook says.
- That her shell is only open at her sides, and that orders in any order don't make the world panic.
- That shoved water takes the nearer side, and that a stroke builds every tile that it can when some have to be left, and a tank the same ones from either end. A wall along the roll tank's duct, or a tank drawn in a flooded hold, leaves her within 1° of upright in a calm.
- That all seven lessons turn out as they're meant to. The roll tank cuts her roll to under a quarter. On the wet deck, the gap that its text advises brings her under 8°, and walls drawn there don't. The gap that Full tank advises takes her over 10°, and cutting off its lid or the whole tank doesn't. Partitions starts with 100 t in each lane, and only the wet deck's water lists her in a calm. In the empty ship, a tank that's drawn and filled with the tools takes her roll from over 10° to under 2°, and does better hung high than low.
- That the curve's water settles as its rules say: in ships with random walls each body of it comes to one level and runs where a single drop would, a hole of one tile drains a floor wherever it is, a lane keeps the wedge that its wall can hold, and a slack tank costs the textbook's lever. Also the curve's figures in the lessons, and that the wet deck really rests where they say.
- That the page draws and reads out the curve and its figures, keeps them up to date, never shows another lesson's, marks just the rests that are flooding, and fits them in 980 by 620. Its scale follows the rule above, but that the lines are cut off at its edges has only been looked at. A minute of the wet deck is the same on Roll and on Stability. The curve is worked out from a copy, on another core, and that she doesn't stutter with 6,000 t aboard has only been measured by hand.
- That the picture shows the sky, the sea, the hull, walls, water, spills, wagons, G and B where they should be, and that the panel's figures are right. The hose's and the pump's rings are where they work, a preview marks just the tiles that letting go changes, the notice of the limit keeps clear of the tools and lets a press through, the plot holds both loops and says "over" just if its ship capsized, and no button covers her inside as a lesson begins. On any swell, the curved arrow points the way that her weight and the sea are turning her, and is green only if that rights her. The smoke, rain, gulls, fish and passengers have only been looked at. It has only been drawn on Chromium's software GPU.

## What the model leaves out
It's for teaching, and not for designing a ship.
- The sea that comes in through a sunken opening counts as *spilled in*, and the sprinklers' water as *poured*. Sea that only laps in an opening counts as spilled in and out, so both figures can climb while the tonnes aboard don't.
- She carries at most 6,000 t of water, and then keeps out the hose, the sprinklers and the sea. So she may survive what a real ship wouldn't, and a capsized ship floats keel up and never sinks. A notice on the picture warns of the limit from 5,900 t up, unless she has capsized.
- Water and wagons act on her by their weight and place, and not by the jolt of striking a wall. Walls weigh nothing.
- A new wall takes up its room at once, so a long one drawn in a full duct can splash water out of the wells, and one in a sealed tank squeezes it. Squeezed water is still counted, and weighed where it lies.
- Water passes through wagons, air is never trapped, and a wagon stays at deck height even over a hole or upside down.
- The sea lifts her hull up to the rail, whether or not the bulwarks have been cut, and no higher even if her sides are walled in.

The curve leaves out more.
- It's for a calm, with the water at rest at each heel. It knows nothing of waves, wind, sloshing or the speed of her roll. So a baffle only counts for the water that it holds back, and a roll tank that calms her still shows as a loss.
- No wagon skids, and no water comes or goes. Where it's dashed, the real ship would be flooding, and water on her deck may run out of an opening well before that. So she can go over sooner than the curve says.
- It stops at 60°, and only heels her outward from upright. So water that's penned at a list can hold her a little off her given rest. Water that an earlier roll has already thrown over a wall counts where it is now.
- It takes water at 4 t to a tile, unless its compartment is squeezed, and weighs it at the tile's middle.

## The code
It's all in site/src. Start with ferry.stet, whose `step` ties the rest together.

| | |
|-|-|
| grid, reach, layout, hold, cargo, balance | The rules, in whole numbers |
| flow/ | The fluid solver |
| hull, swell, motion | Her shape, the sea, and how she floats on it |
| stability/ | Her curve of righting levers, and its figures. Start with curve.stet |
| hand, sketch, undo, lessons, trace, motes, world | The tools, the lessons, and one voyage |
| draw/ | The picture. There are no images or meshes |
| app, controls, views/ | The page |

The page uses Stet's look, icons, tabs, tooltips and shortcuts, and extra/data_table for her stability on each side. The ledger is a few labeled figures, and not a table. It leaves dialog and toasts, since the notice of a capsize has to stay without blocking the picture, and extra/zoomable and extra/panes, since a drag belongs to the tools and the ship always fits.
