# Reviews

## 2027-01-08, after "Put the logs back after a flood"

I found no bug in the rules, and two small ones in the layout.

### What I tried

- Six random games of eight years each, with drops, lifts, gates and presses, against a separate model of the ticket's rules. Every log went back to the row where it was last dropped, or was blocked as README.md says. No press changed a fish, and no climber gained fat. Left alone for 60 years, the six first runs all survived.
- The page in Chromium: pressing twice, by Space and Enter, while paused, and with a row taken; a raft of eight logs; a drag that's let go over the bar; two mouse buttons at once; and 60 random steps.
- The layout at a dozen sizes of window, from 320x568 to 1366x657. In winter the springs' names are clear at 1280x800 and 390x800. There was no real GPU to try.

### Bugs

1. **On a small phone, the heading hides Cedar's name and percentage.** Open the page at 375x553, about what a 375x667 phone leaves below its browser's bars. All six names should be readable, since the ticket asks that they be clear in every season. Instead, the introduction is printed over "Cedar 99%", which can't be read, and runs into Snow's name and the Snow gate's button. At that width it covers Cedar at heights from 540 to 600, but not from 620. It does so at 320x568 too.
2. **"Things to try" opens at its end.** At 390x664, press "Things to try". It should open at its title. Instead it's scrolled down by 209 px, to the very bottom, so the reader starts partway through the tips. The title is also out of sight at 1366x657 (136 px), 390x800 (73 px) and 844x390 (403 px). At 1280x800 it all fits.

### For the owner to decide

- **A log whose row has been filled doesn't go back,** though the ticket says that every astray log does. With the three logs, at 70 s drop a new one in the middle row, and press. Two go back, and the button goes on offering the third. Each further press says "0 logs put back. 1 can't go back, since another log has its row." README.md gives this rule, but the page doesn't show which log is in the way. Should the blocked log forget its row instead?
- **A touch on open water can lift a log seven rows away, which then forgets its row.** With the three logs, at 70 s touch the river seven rows below the log at the first fork. No log is dropped. That one is lifted with no message, and "Put back 3 logs" becomes "Put back 2 logs". A touch anywhere in a pool lifts the pool's log, which looks deliberate, but README.md doesn't say so, and it now loses something that can't be got back.
