# Reviews

## 2027-01-09, of d998f5c (Undo, and the plot's scale)
Three bugs were seen, all small, and all in how the page hears the keys, the mouse and a finger. None was found in the water, the ledger, the balance or the curve. Places are in meters, to starboard of her centerline and then above her keel. Each bug was seen in Chromium, at 980 by 620.

### Bugs, worst first
**1. The Undo button acts while Space holds a tool, and two strokes are lost.**
- *Input:* Full tank, paused, on Stability. Cut from (1.3, 1.1) to (1.4, 1.6), and GM is 1.84 m. Choose Wall, focus the picture, press Up, hold Space, and press Shift+Up. With Space still down, click Undo with the mouse. Let go of Space.
- *Right answer:* the cut stays. The ticket and README.md both say "While a tool is held, Undo does nothing", and Ctrl+Z keeps to that.
- *What it did:* the cut was taken back, GM went to 2.04 m, and Undo was disabled. The wall that was being drawn was dropped too. There's no redo.

**2. Escape doesn't drop a stroke that a finger is drawing.**
- *Input:* on a touch screen with a keyboard, tap Pause, Full tank, Stability and Cut. Put a finger down at (1.1, 1.1), and slide it to (2.6, 2). Press Escape, and then lift the finger.
- *Right answer:* nothing is cut, GM stays 2.04 m, and Undo stays disabled. README.md says "Escape also drops a stroke that the pointer is drawing". It does so for a mouse, and for a finger if the picture already had the focus.
- *What it did:* the tank was cut open, GM fell to 1.84 m, and the cut counted as a stroke.

**3. Once the mouse has moved the hand, Space presses somewhere else.**
- *Input:* Empty ship, paused, with Tankers chosen. Focus the picture, and press Shift+Right eight times. Move the mouse to (−8, 8), without clicking, and the green berth moves there. Press Space.
- *Right answer:* the tanker is loaded in the berth that's shown, or not at all. There's one hand, and README.md says that Space presses with it.
- *What it did:* it loaded the tanker 8 m to starboard, 16 m from the berth, where nothing was shown.

### For the owner to decide
README.md allows each of these, but a student could be hurt by them.
- **Should an Undo that can't bring a wall back say so, or keep its stroke?** The ticket says that cut tiles "are wall again", with no exception. Today the stroke is used up, and nothing says that a hole is left.
  - Partitions, paused: Wall from (−15, 4.1) to (15, 4.1), Cut from (−0.3, 7.1) to (0.3, 8.6), and load a car at (0.1, 8). Undo changes nothing at all. A student who presses it again loses the earlier wall, for good. With the car unloaded, GM is 1.12 m, where her first ship's is 1.60 m, and Undo is disabled.
  - A wagon can get there by itself. Partitions, with Lashings off: Cut from (−7.1, 7.1) to (7.1, 9.1), sail for 30 s, and Undo. 8 of the 32 tiles stay open.
  - Water only does it to a thick wall. Wet deck: draw walls at 11.65 m and 11.4 m, from 7.1 m up to 9.4 m, and sail for 20 s. Cut from (15, 7.6) to (9.9, 7.1), and Undo 1 s later. One of the 9 tiles stays open.
- **Should *Start over* ask first, now that there's an Undo?** One click throws away a ship and all of its strokes, and Ctrl+Z can't bring them back. An earlier ticket accepted that, when nothing could be undone.
- **Should "Rests at" allow for water that's penned at a list?** Wet deck, with the swell at 0: let her settle, and draw Wall from (6.1, 7.1) to (6.1, 7.6). She stays at 7.5° to starboard, but the only rest that's given is 6.7°, since the curve sets her upright first.

### Tried, and found right
- **Undo:** 120 random cuts in the four wet lessons, each taken back 1 to 4 s later under way, gave back every tile. It also worked after a capsize and a double click on *Salvage her*, with the focus on a switch or a tab, with Caps Lock, and on Russian and Greek keyboards.
- **The page:** a drag that strays over the tools and the panel, Escape with a tooltip showing, turning the lesson with the hose held, a hidden tab, and 150 random steps. Pictures at 980 by 620 and 360 by 740 show every tool, and the first shows the curve cut off at the plot's edges.
- **The water:** 56 voyages of 60 random uses of a tool each, with Undo, salvage and random seas, had no panic, and the ledger always added up. Full tank's advice held for gaps of four sizes, cut at five different times.
- **The curve:** of 80 random ships left in a calm, all that stayed up lay within 0.5° of a rest, but for one that was 1.6° off. GM held steady through two minutes of each wet lesson. With the deck cut away and 1,000 t aboard, the figures followed a change in about 0.6 s at most.
- **Not tried:** a real GPU, a real touch screen, or any browser but Chromium.
