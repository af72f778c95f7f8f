# Reviews

## 2027-01-09, of d998f5c (Undo, and the plot's scale)
Three bugs were seen, all small, and all in how the page hears the keys, the mouse and a finger. None was found in the water, the ledger, the balance or the curve. Places are in meters, to starboard of her centerline and then above her keel. Each bug was seen in Chromium, at 980 by 620.

### Bugs, worst first
**1. The Undo button acts while Space holds a tool, and two strokes are lost.**
- *Input:* Full tank, paused, on Stability. Cut from (1.3, 1.1) to (1.4, 1.6), and GM is 1.84 m. Choose Wall, focus the picture, press Up, hold Space, and press Shift+Up. With Space still down, click Undo with the mouse. Let go of Space.
- *Right answer:* the cut stays. The ticket and README.md both say "While a tool is held, Undo does nothing", and Ctrl+Z keeps to that.
- *What it did:* the cut was taken back, GM went to 2.04 m, and Undo was disabled. The wall that was being drawn was dropped too. There's no redo.

**2. Escape doesn't drop a stroke that a finger is drawing.**
- *Input:* on a touch screen with a keyboard, tap Pause, Full tank, Stability and Cut. Put a finger down at (1.1, 1.1), and slide it to (2.6, 2). Press Escape, and then lift the finger.
- *Right answer:* nothing is cut, GM stays 2.04 m, and Undo stays disabled. README.md says "Escape also drops a stroke that the pointer is drawing". It does so for a mouse, and for a finger if the picture already had the focus.
- *What it did:* the tank was cut open, GM fell to 1.84 m, and the cut counted as a stroke.

**3. Once the mouse has moved the hand, Space presses somewhere else.**
- *Input:* Empty ship, paused, with Tankers chosen. Focus the picture, and press Shift+Right eight times. Move the mouse to (−8, 8), without clicking, and the green berth moves there. Press Space.
- *Right answer:* the tanker is loaded in the berth that's shown, or not at all. There's one hand, and README.md says that Space presses with it.
- *What it did:* it loaded the tanker 8 m to starboard, 16 m from the berth, where nothing was shown.

### For the owner to decide
README.md allows each of these, but a student could be hurt by them.
- **Should an Undo that can't bring a wall back say so, or keep its stroke?** The ticket says that cut tiles "are wall again", with no exception. Today the stroke is used up, and nothing says that a hole is left.
  - Partitions, paused: Wall from (−15, 4.1) to (15, 4.1), Cut from (−0.3, 7.1) to (0.3, 8.6), and load a car at (0.1, 8). Undo changes nothing at all. A student who presses it again loses the earlier wall, for good. With the car unloaded, GM is 1.12 m, where her first ship's is 1.60 m, and Undo is disabled.
  - A wagon can get there by itself. Partitions, with Lashings off: Cut from (−7.1, 7.1) to (7.1, 9.1), sail for 30 s, and Undo. 8 of the 32 tiles stay open.
  - Water only does it to a thick wall. Wet deck: draw walls at 11.65 m and 11.4 m, from 7.1 m up to 9.4 m, and sail for 20 s. Cut from (15, 7.6) to (9.9, 7.1), and Undo 1 s later. One of the 9 tiles stays open.
- **Should *Start over* ask first, now that there's an Undo?** One click throws away a ship and all of its strokes, and Ctrl+Z can't bring them back. An earlier ticket accepted that, when nothing could be undone.
- **Should "Rests at" allow for water that's penned at a list?** Wet deck, with the swell at 0: let her settle, and draw Wall from (6.1, 7.1) to (6.1, 7.6). She stays at 7.5° to starboard, but the only rest that's given is 6.7°, since the curve sets her upright first.

### Tried, and found right
- **Undo:** 120 random cuts in the four wet lessons, each taken back 1 to 4 s later under way, gave back every tile. It also worked after a capsize and a double click on *Salvage her*, with the focus on a switch or a tab, with Caps Lock, and on Russian and Greek keyboards.
- **The page:** a drag that strays over the tools and the panel, Escape with a tooltip showing, turning the lesson with the hose held, a hidden tab, and 150 random steps. Pictures at 980 by 620 and 360 by 740 show every tool, and the first shows the curve cut off at the plot's edges.
- **The water:** 56 voyages of 60 random uses of a tool each, with Undo, salvage and random seas, had no panic, and the ledger always added up. Full tank's advice held for gaps of four sizes, cut at five different times.
- **The curve:** of 80 random ships left in a calm, all that stayed up lay within 0.5° of a rest, but for one that was 1.6° off. GM held steady through two minutes of each wet lesson. With the deck cut away and 1,000 t aboard, the figures followed a change in about 0.6 s at most.
- **Not tried:** a real GPU, a real touch screen, or any browser but Chromium.

## 2027-01-09, of e16be47 (the solver, the sea, the roll plot and the wagons)
This looked where the review above didn't. The code is the same, so that review's bugs and questions still stand. Two more small bugs were seen, both in Chromium. None was found in the ledger's sums, the partitions or the balance. Places are given as above.

### Bugs, worst first
**1. Water doesn't spread in a tank that's one tile deep, so the hose all but stops while it's nearly empty.**
- *Input:* Empty ship, with the swell at 0, and let her settle. Draw Tank from (−11.1, 2.1) to (11.1, 2.6), which has room for 352 t. Hold Pour at (0.1, 2.35) for 30 s, and then wait a minute.
- *Right answer:* the water runs out along the floor, and the tank fills in a few seconds. README.md says that water "settles level". Drawn one tile deeper, up to 2.9 m, the same tank takes all of its 704 t within 10 s.
- *What it did:* it took 50 t. That stood as a plug about 4 m long, from floor to lid, with the floor dry on both sides, and was still a plug a minute later. On the lesson's own swell, a whole minute of pouring put in 193 t, which left her GM at 0.12 m, where the full tank would give about 2.2 m.

**2. The looping trace runs off the top of its plot.**
- *Input:* Empty ship, on Roll. Set the swell to 1.25 m and 6 s, and wait two minutes.
- *Right answer:* the whole loop is shown. SPEC.md has it show her roll, and the plot rescales itself to hold it. README.md only lets the stability plot's lines be cut off.
- *What it did:* with "Widest heel" at 7.4° and the scale at 8°, the top of the loop was cut off on every roll, which left an open U. By the plotted points, it also happens at the lesson's own 8 s, with a swell of 3.75 m.

### For the owner to decide
The first three are gaps that README.md names or allows. It doesn't mention the other three.
- **Should "Rests at" warn of a rest at which she'd be flooding?** Empty ship, with the swell at 0: load tankers at 9.9 m, 6.6 m and 3.4 m, a minute apart, and Cut from (15, 7.6) to (11.7, 7.1). The figures are GM 1.73 m and "Rests at 13.4° stbd", with no mark of danger, and she capsizes within 15 s. The only hints are the dashes, and "Sea comes in 10°".
- **Should "If frozen" move the water amidships?** It makes ballast look like a roll tank. Empty ship, with the swell at 0: fill a Tank from (7.1, 2.1) to (11.1, 5.6), and load tankers at −9.9 m, −6.6 m and −3.4 m. The tank is full, and no GM is lost to free water. Yet in a flat calm, "Widest heel" is 2.1°, and "If frozen" is 13.0°.
- **Should the ledger count sea that only laps in an opening?** Take the first ship in this list, and draw Wall from (11.6, 7.1) to (11.6, 12.9) straight after the cut. She lies still with 13 t aboard, while "Spilled in" and "Spilled out" each climb by about 280 t a minute.
- **Should a wagon jump to the hand when it's gripped off its middle?** Empty ship, paused: load a tanker at (0.1, 8), press it at (1.5, 9), move the mouse one pixel, and let go. It moves 1.5 m, and her rest goes from 0.1° to 1.1°. Undo doesn't cover wagons.
- **Should a click on the sky end a pause?** It does with Pour chosen, as it is at first, though nothing is poured.
- **Should so steep a wall be made level?** Any slope under 1 in 3 is, paused or not. Wall from (−8.1, 1.1) to (8.1, 6.1) lies flat on the floor, and ends 5 m below the hand. The preview does show it.

### Tried, and found right
- **Long voyages:** ten minutes of each lesson, and of Fire drill with a gap in each bulwark. Those that stay up keep a steady roll, and the roll tank keeps all of its 1,512 t.
- **The solver:** she came to rest in a calm with some 40 box and U tanks, hung high and low, and none kept her rolling. Water found one level in tubes one tile wide, and between slanted walls. It drained through a hole of one tile, and the sea filled a pocket on deck to its own level. The hose filled every tank of two tiles' depth or more to within 2%.
- **The proved rules, as the page's JavaScript:** a diamond-shaped tank, whose walls touch only at their corners, kept its 500 t through a capsize in the worst sea. The ledger and G's shift matched sums made apart from the program's, each second, up to 6,000 t.
- **The page:** the keys with the focus on a slider or on a button that has just been disabled, Ctrl+Shift+Z, a tank drawn with *Ride along* on a dense screen, and *Salvage her* in windows down to 568 by 320. In real time and with nothing drawn, it kept 60 frames a second with 6,000 t aboard, and its memory leveled off over two minutes on Stability.
- **Not tried:** a real GPU, a real touch screen, or any browser but Chromium.
