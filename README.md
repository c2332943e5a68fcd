# The Smell of Home

This is a small world to watch and to meddle with, in which salmon find their way up a branching river by scent. Six springs each dye their water, and the dyes wind together on the way to the sea. Every salmon wears the blend that it hatched in, and casts from bank to bank at each fork to find it again. You drop logs and open gates, which changes both the clues and the effort of the climb. A fish that runs out of fat spawns where it is, and its young come back looking for that water instead.

## Running it

Run `stet run` in this folder, and open http://127.0.0.1:8080 in a browser that has WebGPU. The page is laid out for any window that's at least 320x550, or at least 844x390. Nothing is saved, so a reload starts afresh.

## A first visit

1. Open the page, and within ten seconds press Pause, the first of the three buttons at the bottom right. The bar below the river says "Autumn, year 1" and "12 logs in hand".
2. Touch the pink water just downstream of the Heather spring, at the lower right. A log lies across it, and the bar says "11 logs in hand".
3. Press "Cedar" in the bar, and then Play, which is beside Pause. The camera follows one fish, and a card says that her home is "100% Cedar".
4. Watch her climb. At the first fork the card says "She casts from bank to bank for a trace of home." Within about half a minute it says "This is the place. She digs her nest."
5. Close the card with its ×, and the whole river comes back. Winter's flood has carried your log downstream, so the bar now offers "Put back 1 log".
6. Wait until the bar says "Summer, year 1", or press Fast forward to get there sooner. Then press "Put back 1 log". A message says "1 log put back.", and the log is where you dropped it.

"Things to try", below the title, has more ideas. In a small window it has the page's introduction too.

## The controls

- **Touch the river to drop a log,** where the pointer shows a faint one, and touch a log to lift it out.
- **Press a gate's button to open or shut it.** The button says whether the gate is shut, open, or open but too low to run.
- **Press "Put back" to return the logs that a flood has moved.** The button counts them, and works even while time is paused.
- **Pick a run in the bar to follow one family** through its generations. A card shows the fish's fat and what she smelled at each bank, and the river shows only the dyes that she remembers. The card's × stops following.
- **Scroll or pinch to zoom, and drag to pan.**
- **Pause, play or hurry time** with the three buttons at the end of the bar.

Keys can do all that a pointer can. Tab goes to the buttons and to the river, where these keys work:

- Shift and the arrows move a ring, and Enter touches the river there.
- The arrows alone pan.
- The + and - keys zoom, and 0 zooms all the way out to show the whole river.

Each spring's name shows its present flow. The bar shows the runs, the logs in hand, how far the year has gone, and what the next season brings.

## The rules

The river is measured in rows, from bank to bank. The stretch just below a fork is that fork's pool.

### The climb

- **Fat only falls on the way upstream.** It's a whole number, and never below zero. A climb begins at the mouth and goes a row at a time. Each row gained and each cast takes some fat, nothing else does, and no climber goes back to sea.
- **A fish chooses at a fork by what it sampled there.** It casts only in the pool, and each cast ends with one whiff from its own row and the bank that it has reached. It tries the banks in turn, equally often. Where both arms have water, it never enters the one whose bank smelled less like home. It has decided by the eighth cast, and forgets those whiffs before the next fork.
- **A coin picks the first bank,** which is also what settles a tie.
- **A fish knows its home from the whole row,** exactly, and not from a whiff. Water is strange to it if it has less than 90% in common with the blend that the fish remembers.
- **Only a fish that runs short settles for strange water,** unless it has climbed all the way to a spring. It has run short when it can't pay for its next row or cast. Every fish lays its eggs where it stopped.
- **A strong fish doesn't turn back from a wrong arm.** It climbs on to that spring and spawns there, with fat to spare, and is counted as lost.
- **A fish stops in water that goes on smelling like home.** If the smell changes while it's still looking for gravel, it swims on, and may end lost or worn out.
- **A climber that's left dry falls back** at its next move, unless it's already spawning.

### The young

- **The young remember the water that they hatched in,** as each dye's share in whole percent. They remember the whole row, even just below a fork, where a nest may be drawn in one arm's water. The way down, growing up, the sea and the climb each leave that memory as it is.
- **Eggs and fry die as soon as they're left dry,** however soon the water is back, and nothing else in the river kills them. At sea, though, a whole brood may die.
- **No fish comes from nowhere.** After the founders, each adult grew from a brood that had reached the sea. No living fish vanishes from the river, and no two share an id.
- **A run is all the fish that remember the same dyes.** Strays found new runs, and any run can die out. The bar counts the young of one nest as one fish, and doesn't count eggs.

### The water and the year

- **No dye is made or lost.** In every season, the whole river gains only what the springs give, and loses only what reaches the sea.
- **A year lasts 150 seconds,** and begins at the height of autumn. The world has already run for 70 seconds when the page opens, seasons and all, so the first year's water is like any other's.
- **The springs rise and fall with the seasons.** Each gives the percentage of its usual flow that's shown below at the height of a season. In between, the flow changes evenly, rounded down to a whole percent, and the change travels down with the water.

| | Autumn | Winter | Spring | Summer |
|-|-|-|-|-|
| Snow | 100 | 30 | 260 | 100 |
| Heather | 100 | 260 | 100 | 30 |
| Others | 100 | 80 | 100 | 60 |

### Gates

- **An open gate sends 55% of its stream down a side channel.** That makes a new fork and a new blend, eases the stream that it drains, and hardens the one that it swells. A shut gate takes nothing, so its channel runs dry.
- **A gate takes nothing from a stream that has less than half its usual volume.** Its channel then drains as if it were shut, and refills by itself. The gate stays open, since time never works a gate.
- **A gate cuts the water at its channel's head,** seven rows above where it's drawn. So for a second or two after it shuts, water and fish pass through its leaves.
- **No key works a gate that's out of sight,** even if it has the focus, and Tab skips it. A gate is out of sight while the middle of its button is outside the picture or under the card.

### Logs

- **There are always twelve logs,** counting those lodged, adrift and in hand. No two are lodged in one row. Dropping or lifting one leaves the others alone, and so does working a gate.
- **A touch lifts the nearer of two close logs,** and a touch anywhere in a pool lifts its lodged log. Where streams overlap at a junction, a touch goes to the widest.
- **A fish has to leap a lodged log,** which costs at least 75 fat. One that has already begun its move when a log lodges there finishes that move.
- **A lodged log leaves seven rows of slack water below it,** so it helps just above rapids and hinders elsewhere. The slack water ends at a junction, even at a shut gate or a dry channel, where the stream looks unbroken. So a log just above one shelters fewer rows, or none.
- **A log in a pool lodges at its top, and churns the two scents together,** so that the fish have to guess. No fish casts upstream of it, however the fish or the log got there.

### Floods

- **A flood tears logs loose.** A row is in flood above 160% of its usual volume, and a log there tears loose even if it has just been dropped. Only you, or a flood in its own row, can move a lodged log.
- **A loose log drifts down a row whenever the water moves,** and keeps to the main stream at gates. Adrift, it costs no leap, shelters nothing and churns nothing, and a touch still lifts it.
- **It lodges at the top of the first pool that has room,** dry arm or not. There's room if that row has neither a flood nor a lodged log, so of several that enter together, one lodges and the rest drift on. A log that drifts out of the mouth comes back to your hand.
- **A message says when logs tear loose.** It names the flood's spring, and is repeated only once that flood has gone eight seconds without tearing a log loose.

### Putting logs back

- **A log is astray from when a flood tears it loose,** whether it's now adrift, lodged further down, or back in hand from the sea. It remembers the row where you last dropped it, through any number of floods and years. Lifting it or dropping it again makes that log forget, and no other.
- **A drop uses an astray log only when all those in hand are astray.**
- **The button puts every astray log back in its row at once.** There it's as if just dropped, so it lodges and is no longer astray, or tears loose again if the row is in flood. No other log moves, no gate is worked, and no fish is changed. A message says how many went back. No log goes back unless you press the button.
- **A log can't go back to a row where another stays lodged.** It stays where it is, still astray, and the message says so. Of several that remember one calm row, one goes back, and one that's in the river goes before one that's in hand.

### Following a family

- **Picking a run always takes its next fish to climb.**
- **The camera keeps her, her eggs or her young in the picture and clear of the card,** and looks past the map's edge if it has to.
- **A zoom doesn't let go of her,** even with the 0 key. The camera goes on following at the closeness that you chose.
- **A drag or an arrow lets go of her.** The card then offers "Find her", which follows the same family again at the usual closeness, even while time is paused.
- **Looking changes nothing.** Following, zooming, panning and "Find her" change no fish, log or gate.

## What is proved, and what is only tested

`stet prove` checks the proofs, which hold at every step of time, whatever the season, logs and gates. `stet test` runs the tests, which try chosen and random cases. They can take over half an hour, since the picture is drawn in software.

### In the simulated world

These go by the headings of the rules above.

- **The climb.** The rules about fat, choosing at a fork, knowing home, strange water and falling back are proved, for any throw of the dice. Only tests show that the whiffs and the coin are fair, what a row or a cast costs, that every climb ends, and that a fish stops in its home water. The nose can't use the map, since nose.stet doesn't import it.
- **The young.** The rules about their memory, their dying and where fish come from are proved. Only tests cover the founders' memories, the fat that a fish sets out with, that a brood can survive at sea, and the runs.
- **The water and the year.** It's proved that no dye is made or lost, and that a spring gives from 30% to 260%. Only tests cover the exact flows, each stream's usual volume, and that every stream drains to the sea.
- **Gates.** It's proved what a gate takes, and that time never works one. What that does to the scent and the effort is only tested.
- **Logs.** The rules about the twelve logs and the leap are proved, and so is that no fish casts above a pool's log. Only tests cover which log a touch lifts, where a new one lands, the slack water and the churning.
- **Floods.** It's proved when a log tears loose, that it drifts a row at a time, and where it lodges. Only tests show that it keeps to the main stream, shelters nothing and churns nothing.
- **Putting logs back.** What happens to the logs is proved, except for which of two gets a row that both remember, which is only tested.

Tests also show that the fish thrive. At steady autumn flows, well-fed fish all get home in an untouched river, and spread their nests there. With no logs, nine in ten get home however the gates are left. Left alone for ten years, the six first runs survive, from each of two seeds.

### On the page

Four things are proved about what the page can ask of the world:

- Only the button can ask for the logs to be put back.
- Otherwise, it only asks to drop or lift a log after a tap or the Enter key.
- It only works a gate for a pointer's click, or once it has found that gate in sight.
- Only its clock asks for time to pass.

Everything else about the page is only tested:

- **The controls and the clock** are tested to make the right changes to the world, and no others. That includes telling a tap from a drag or a pinch and a click from a key, and finding which gates are in sight.
- **Following** is tested at every frame, for each of the six runs from the sea and back, in random windows at every pace, and after zooms.
- **The words** on the card, in the bar and in the messages are read back, and the first visit above is played through.
- **The picture** is searched on a software GPU for the dyes, rapids, fish, fry, eggs, rings, logs, gates, trees, snow, floods and bare gravel. The tests also check that no tree stands in one stream's flood, that logs drift without a jump, and that the faint log is where a touch would drop one.
- **The layout** is measured. The labels are whole and clear of each other and the heading in over a hundred windows, and "Things to try" opens at its title. Eleven runs fit the bar, and the button for twelve logs covers nothing there.

### What neither covers

The page's speed hasn't been measured on a real GPU, and the labels' fit has been measured only with Chromium's fonts on Linux. That the springs' names stand out from snow was only seen in screenshots, since a test can't read their colors.

A proof says nothing about a call that panics. Indexes, overflow and the ranges of types are checked at run time, wherever the compiler can't prove them safe.

## The code

**site/src/rules has the world,** whose state is all whole numbers. Read it in this order:

1. water.stet, map.stet, calendar.stet and springs.stet say what the river is made of.
2. river.stet moves the water, and its two parts, gates.stet and logs.stet, have what the viewer changes. effort.stet prices a row of the climb.
3. scent.stet, nose.stet, salmon.stet, climb.stet and life.stet take one fish through its life.
4. valley.stet holds the river and all the lives. runs.stet counts them, and news.stet notices what deserves a message.

The four files that end in `_laws.stet` state the rules for the proofs. They restate the code on purpose, so keep them apart from it.

**site/src/scene draws the world,** starting from scene.stet. There are no images, since shaders cut out every shape.

**site/src has the page:**

- app.stet lays it out, and has the four proved rules about the page.
- world.stet holds the valley and makes every change to it. clock.stet keeps its time, and messages.stet words its messages.
- viewing.stet drives the camera. Its `Mode` says whether a family is being followed.
- stage.stet is the canvas. frames.stet draws each frame on it, and input.stet handles its pointers and keys.
- labels.stet has the springs' names and the gates' buttons, and labels.css places them. The other styles are in site/style.css.
- story.stet is the card, ledger.stet is the bar, and swatch.stet is the small fish that both show.

**Tests are beside the code that they test,** under the same name. picture.tests, following.tests, putting_back.tests and guide.tests each span several files. The shared helpers are in looking.tests, twin.tests and rules/fixtures.tests.

The page uses Stet's look, dialog, toasts, icons, extra/gestures, and the zoom rules of extra/zoomable. It leaves out the `Zoomable` view, which would enlarge the canvas's pixels where the camera draws them afresh. It also leaves out extra/data_table, since the runs are a row of buttons and not a table.
