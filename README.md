# The Smell of Home

Six springs each dye their water, and the dyes wind together on the way to the sea. Every salmon wears the blend that it hatched in, and casts from bank to bank at each fork to find it again. One that runs out of fat spawns where it is, and its young come back looking for that water instead. The seasons change both the clues and the effort, with floods that move your logs and low water that drains your channels.

    stet run     # serves it at http://127.0.0.1:8080, for a browser that has WebGPU
    stet prove
    stet test    # can take half an hour, since the picture is drawn in software

## The year

A year lasts 150 seconds, and begins at the height of autumn. Each spring gives this percentage of its usual flow at the height of a season. In between, the flow changes evenly, rounded down to a whole percent, and the change travels down with the water.

| | Autumn | Winter | Spring | Summer |
|-|-|-|-|-|
| Snow | 100 | 30 | 260 | 100 |
| Heather | 100 | 260 | 100 | 30 |
| Others | 100 | 80 | 100 | 60 |

- **Low water.** An open gate takes its share only while the stream that reaches it has at least half its usual volume. Otherwise its channel drains as if it were shut. The gate stays open, and the channel refills by itself.
- **Floods.** A row is in flood above 160% of its usual volume. A log there tears loose, even one that's just been dropped, and drifts with the water, keeping to the main stream at gates. Adrift, it costs no leap, shelters nothing and churns nothing.
- **A drifting log lodges** at the top of the first fork's pool that it enters, dry arm or not, where that row has neither a flood nor a lodged log. If it reaches the sea, it's yours to drop again. Until then it counts among the twelve, and a touch or Enter lifts it. Of several that enter a pool together, one lodges and the rest drift on.
- **A message says when logs tear loose.** It names the flood's spring, and is repeated only once that flood has gone eight seconds without tearing a log loose.

The world has already run for 70 seconds when the page opens, seasons and all, so the first year's water is like any other's. Each spring's name shows its present flow. The bar shows how far the year has gone, what the next season brings, and the logs in hand.

## Logs astray

- **A log is astray from when a flood tears it loose,** whether it's now adrift, lodged further down, or back in hand from the sea. It remembers the row where you last dropped it, through any number of floods and years. Lifting it makes it forget.
- **The button puts every astray log back in that row at once.** There it's as if just dropped: it lodges and is no longer astray, or, if the row is in flood, tears loose again. A message says how many went back. No log goes back unless you press it.
- **A log can't go back to a row where another stays lodged,** since no row holds two. It stays where it is, still astray, and the message says so. Of several that remember one calm row, one goes back, and one that's in the river goes before one that's in hand.
- **A drop uses a log that isn't astray first.** If there's none in hand, it uses an astray one from the sea, which forgets its old row.

## Fish, logs and gates

- **A strong fish doesn't turn back from a wrong arm.** It climbs on to that spring and spawns there, with fat to spare, and is counted as lost.
- **A fish that's still looking for gravel swims on if the water stops smelling like home,** and may end lost or worn out.
- **The young remember the whole row,** even just below a fork, where a nest may be drawn in one arm's water. A fish also knows its home from the whole row, exactly, and not from a whiff.
- **A log's slack water ends at a junction,** even at a shut gate or a dry channel, where the stream looks unbroken. So a log just above one shelters fewer than its seven rows, or none.
- **A gate cuts the water at its channel's head,** seven rows above where it's drawn. So for a second or two after it shuts, water and fish pass through its leaves.

## What you can do

- **Touch the river to drop a log,** and touch the log to lift it out. A touch between two close logs lifts the nearer, and a touch anywhere in a fork's pool lifts its lodged log. There are twelve. A log costs a leap but leaves slack water below it, so it helps just above rapids and hinders elsewhere. In the pool below a fork it lodges at the top and churns the two scents together, and the fish have to guess. Where streams overlap at a junction, a touch goes to the widest.
- **Put back the logs** after a flood, with the button beside the logs in hand. It counts those astray, and works by pointer or keyboard, even while paused.
- **Open a gate** to send 55% of a stream down a side channel. That makes a new fork and a new blend, eases the stream that it drains, and hardens the one that it swells. When you shut it, adults fall back out of the channel, and any eggs or fry that are left dry die, however soon the water is back. Its button says whether it's shut, open, or open but too low to run.
- **Pick a run** in the bar to follow one family through its generations. You see the fish's fat and what it smelled at each bank, and the river shows only the dyes that it remembers. The camera keeps her, her eggs or her young in the picture and clear of the card, and looks past the map's edge if it has to.
- **Zoom while following,** and the camera goes on following at the closeness that you chose. A drag or an arrow lets go of her, and the card then offers "Find her", which follows the same family again at the usual closeness, even while paused. Picking a run always takes its next fish to climb.
- **Scroll, pinch or drag** to look around, and pause or hurry time. Nothing is saved, so a reload starts afresh.
- **With a keyboard,** Tab to the river. Shift and the arrows move a ring, and Enter touches the river there. The arrows alone pan, and + and - zoom. A gate is out of sight while the middle of its button is outside the picture or under the card. Tab then skips it, and no key works it, even if it has the focus.

The page is laid out for any window that's at least 320x550, or at least 844x390. In a small one, the introduction is in "Things to try".

A run is all the fish that remember the same dyes. Strays found new runs, and any run can die out. The bar counts the young of one nest as one fish, and doesn't count eggs.

## The rules that it keeps

All but the last four of these rules are proved of the simulated world, and not of the page that drives it. It's only tested that the page's clock and controls make the right changes to that world, and no others.

These are proved of every fish, at every step of time, whatever the season, logs and gates:

- **Fat only falls on the way upstream.** It's a whole number, never below zero. A climb begins at the mouth and goes a row at a time. Each row gained and each cast takes some fat, nothing else does, and no climber goes back to sea.
- **A fish chooses by what it sampled there.** It casts only in the pool below a fork, and each cast ends with one whiff from its own row and the bank that it has reached. It tries the banks in turn, equally often. Where both arms have water, it never enters the one whose bank smelled less like home. It has decided by the eighth cast, and forgets those whiffs before the next fork.
- **No fish casts upstream of the log in a fork's pool,** however the fish or the log got there.
- **Only a fish that runs short settles for strange water,** unless it has climbed all the way to a spring. Water is strange if it has less than 90% in common with the blend that the fish remembers. A fish has run short when it can't pay for its next row or cast. It lays its eggs where it stopped.
- **The young remember the water that they hatched in,** as each dye's share in whole percent. The way down, growing up, the sea and the climb each leave that memory as it is.
- **Eggs and fry die as soon as they're left dry,** and nothing else in the river kills them. At sea, though, a whole brood may die. A climber that's left dry falls back at its next move, unless it's already spawning.
- **No fish comes from nowhere.** After the founders, each adult grew from a brood that had reached the sea. No living fish vanishes from the river, and no two share an id.

These are proved of the river:

- **No dye is made or lost.** In every season, the whole river gains only what the springs give, and loses only what reaches the sea.
- **An open gate takes 55% of a stream that has at least half its usual volume,** and otherwise nothing. Time never works a gate.
- **No fish swims up into a row that has a lodged log.** It leaps, which costs at least 75 fat. One that has already begun its move when a log lodges there finishes that move.
- **No log is made or lost.** Those lodged, adrift and in hand always come to twelve. Dropping or lifting one leaves the others alone, and so does working a gate.
- **Only the viewer, or a flood in its own row, moves a lodged log.** Whenever the water moves, every log in a flood tears loose, and every drifting log goes down a row. It lodges just where "The year" says, and comes back to hand only from the mouth. No two logs are lodged in one row.
- **A log is astray from when it tears loose, and time never changes the row that it remembers.** Lifting or dropping a log makes that one forget, and no other. A drop uses an astray log only when all those in hand are astray.
- **Putting the logs back returns every astray log to its row, as if just dropped.** If another log has that row, the astray one stays as it was. No other log moves, no gate is worked, and no fish is changed. Time alone only carries logs downstream.

These four are proved of the page:

- **Only the button can ask for the logs to be put back.**
- **Otherwise, it only asks to drop or lift a log after a tap or the Enter key.**
- **It only works a gate for a pointer's click, or once it has found that gate in sight.** Finding that out is only tested, and so is telling a pointer's click from a key's.
- **Only its clock asks for time to pass.**

The proofs stop short of these, which are only tested:

- A whiff is a fair sample of the water that it's drawn from, and a coin picks the first bank, which is what settles a tie. The proofs allow any throw of the dice. (That the nose can't use the map is plain from nose.stet, which doesn't import it.)
- What each spring gives through the year. The proofs only say that it's from 30% to 260%.
- The proofs take the map and the river as they find them. So it's tested that every stream drains to the sea, what each stream's usual volume is, that a drifting log keeps to the main stream, shelters nothing and churns nothing, and what lodged logs and gates do to the scent. What a row or a cast costs is tested too, since the proofs give it no upper limit.
- Every climb ends, in any season, and a fish stops in water that goes on smelling like home, which the proofs would let it swim through. At steady autumn flows, well-fed fish all get home in an untouched river, and spread their nests there. With no logs, nine in ten do however the gates are left.
- What the founders remember, how much fat a fish leaves the sea with, and that a brood can survive there. So too how runs last, begin, die out and are counted. Left alone for ten years, the six first runs survive, from each of two seeds.
- Which log a touch lifts, which stream and row a new one lands in, and that the pointer's faint log shows that place. A drag pans and a pinch zooms, and extra/gestures takes neither for a tap. Keys can do all that a pointer can.
- That the button puts the logs back whenever it's pressed, and only then, and does nothing else. So too the counts on it and in its message, and which of two logs gets a row that both remember.
- That a followed family is in sight at every frame: for each of the six runs from the sea and back, in random windows at every pace, and after any zoom. So too that following, zooming, panning and "Find her" change no fish, log or gate, and that Tab skips just the gates that are out of sight.
- The page's clock, its words and the picture. The tests look for the dyes, rapids, fish, fry, eggs, rings, logs, gates, trees, snow, floods and bare gravel on a software GPU. They check that no tree stands in one stream's flood, that logs drift without a jump, that the labels are whole and clear of each other and the heading in over a hundred windows, that "Things to try" opens at its title, that eleven runs fit the bar, and that the button for twelve logs covers nothing there. Its speed on a real GPU hasn't been measured, and the labels' fit only with Chromium's fonts on Linux. That the springs' names stand out from snow was only seen in screenshots, since a test can't read their colors.

A proof says nothing about a call that panics. Indexes, overflow and the ranges of types are checked at run time, wherever the compiler can't prove them safe.

## The code

- site/src/rules has the world, whose state is all whole numbers. Read water, springs, river, nose, climb, life and valley, in that order. climb_laws.stet and life_laws.stet state the rules about fish, log_laws.stet and water_laws.stet state those about the river, and `Valley.tick` claims them.
- site/src/scene draws it, starting from scene.stet. There are no images, since shaders cut out every shape.
- site/src has the page: world.stet holds its state, and the other files are views.

The page uses Stet's look, dialog, toasts, icons, extra/gestures, and the zoom rules of extra/zoomable. It leaves out the `Zoomable` view, which would enlarge the canvas's pixels where the camera draws them afresh. It also leaves out extra/data_table, since the runs are a row of buttons and not a table.
