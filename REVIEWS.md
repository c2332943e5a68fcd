# Reviews

## 2027-01-08, after "Put the logs back after a flood"

I found no bug in the rules, and two small ones in the layout.

### What I tried

- Six random games of eight years each, with drops, lifts, gates and presses, against a separate model of the ticket's rules. Every log went back to the row where it was last dropped, or was blocked as README.md says. No press changed a fish, and no climber gained fat. Left alone for 60 years, the six first runs all survived.
- The page in Chromium: pressing twice, by Space and Enter, while paused, and with a row taken; a raft of eight logs; a drag that's let go over the bar; two mouse buttons at once; and 60 random steps.
- The layout at a dozen sizes of window, from 320x568 to 1366x657. In winter the springs' names are clear at 1280x800 and 390x800. There was no real GPU to try.

### Bugs

1. **On a small phone, the heading hides Cedar's name and percentage.** Open the page at 375x553, about what a 375x667 phone leaves below its browser's bars. All six names should be readable, since the ticket asks that they be clear in every season. Instead, the introduction is printed over "Cedar 99%", which can't be read, and runs into Snow's name and the Snow gate's button. At that width it covers Cedar at heights from 540 to 600, but not from 620. It does so at 320x568 too.
2. **"Things to try" opens at its end.** At 390x664, press "Things to try". It should open at its title. Instead it's scrolled down by 209 px, to the very bottom, so the reader starts partway through the tips. The title is also out of sight at 1366x657 (136 px), 390x800 (73 px) and 844x390 (403 px). At 1280x800 it all fits.

### For the owner to decide

- **A log whose row has been filled doesn't go back,** though the ticket says that every astray log does. With the three logs, at 70 s drop a new one in the middle row, and press. Two go back, and the button goes on offering the third. Each further press says "0 logs put back. 1 can't go back, since another log has its row." README.md gives this rule, but the page doesn't show which log is in the way. Should the blocked log forget its row instead?
- **A touch on open water can lift a log seven rows away, which then forgets its row.** With the three logs, at 70 s touch the river seven rows below the log at the first fork. No log is dropped. That one is lifted with no message, and "Put back 3 logs" becomes "Put back 2 logs". A touch anywhere in a pool lifts the pool's log, which looks deliberate, but README.md doesn't say so, and it now loses something that can't be got back.

## 2027-01-08, a second look: following a fish, the camera and long play

I found no bug in the rules, and two in the page. The two bugs above haven't been fixed.

### What I tried

- Six random games of ten years, working gates and logs from a few times a second to once in 25 s. No memory changed, each brood remembered its nest's water, and no fish swam through a log or cast more than eight times. The longest climb took 87 s.
- 25 years of random play in Chromium at fast forward, with following, zooming, gates and logs. There was no error, the JavaScript heap stayed near 7 MB, and the messages of runs founded and lost added up.
- Following fish from the sea to the nest and back, on a phone held both ways and on a laptop. Also Tab while zoomed in, repeated messages, and resizing from 1x1 to 5120x1440. There was no real GPU or phone to try.

### Bugs

1. **On a phone, the card hides the fish that you're following.** She should be in sight, since watching her is what picking a run is for.
   - At 844x390, open the page and pick Moss or Snow. She and her ring are under the card for the whole way up the estuary, and while she casts at the first fork. The card says "She casts from bank to bank", but covers her and the fork. Every climb starts that way.
   - At 390x800 or 390x664, pick Cedar at 5 s. From about 27 s she's under the card, where she spawns at 32 s and her eggs hatch at about 46 s. Dragging the map down doesn't bring her out. With the river left alone for ten years, 429 of the 598 Cedar fish that came home nested in the strip that the card covers.
2. **When zoomed in, Tab goes to gates that are off the screen, and Enter works them unseen.** At 1280x800, Tab to the river, press + three times, and press Tab. The focus should be on something that can be seen. It's on the Snow gate's button, far outside the window, and the view doesn't move to it. Enter then opens that gate, with nothing on the screen to show it. Three of the four gates are out of sight there, and all four can be while following a fish.

### For the owner to decide

- **A fish can swim through its home water and end up lost.** Touch nothing, and pick Snow + Iron at 45 s. From 61 s the card says "It smells like home. She's looking for gravel." She swims 28 rows of it, the season shifts the blend, and at 89 s she spawns at the Iron spring and counts as lost. Left alone for ten years, 62 of 3,764 climbs ended lost or worn out after reaching home water. README.md says that it's tested that "a fish stops in its home water", and doesn't give this exception. Should she stop, or should README.md say so?
- **One notch of the wheel stops the camera following, and it can't be resumed.** Pick Cedar, and zoom in while she digs her nest. Her young swim out of the picture while the card goes on describing them. Picking the run again takes whichever fish is next to climb, so that family is lost.
- **Repeats of a message pile up over the river on a phone.** At 390x664 with all twelve logs dropped, touch open water three times. Three copies of "All 12 logs are in the river. Touch one to lift it out." cover the southern half of the river for five seconds, with its logs and the Heather gate.
