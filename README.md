# The Smell of Home

Six springs each dye their water, and the dyes wind together on the way to the sea. Every salmon wears the blend that it hatched in, and casts from bank to bank at each fork to find it again. One that runs out of fat spawns where it is, and its young come back looking for that water instead.

    stet run     # serves it at http://127.0.0.1:8080, for a browser that has WebGPU
    stet prove
    stet test    # takes a few minutes, since the picture is drawn in software

## What you can do

- **Touch the river to drop a log,** and touch the log to lift it out. There are twelve. A log costs a leap but leaves slack water below it, so it helps just above rapids and hinders elsewhere. Below a fork it churns the two scents together, and the fish have to guess.
- **Open a gate** to send 55% of a stream down a side channel. That makes a new fork and a new blend, eases the stream that it drains, and hardens the one that it swells. When you shut it, adults fall back out of the channel, and any eggs or fry that are left dry die.
- **Pick a run** in the bar to follow one family through its generations. You see the fish's fat and what it smelled at each bank, and the river shows only the dyes that it remembers.
- **Scroll, pinch or drag** to look around, and pause or hurry time. Nothing is saved, so a reload starts afresh.

A run is all the fish that remember the same dyes. Strays found new runs, and any run can die out. The bar counts the young of one nest as one fish, and doesn't count eggs.

## The rules that it keeps

These are proved:

- **Fat only falls on the way upstream.** It's a whole number, never below zero. No move of a climb adds to it, and each row that a fish gains takes some. A climb begins at the mouth, and no climber goes back to sea. A fish with no fat left spawns where it is, or is carried downstream.
- **A fish chooses by what it sampled.** Where both arms of a fork have water, it only enters the one that its nose chose. The nose tries the banks in turn, equally often, and never picks the one that smelled less like home. It has decided by the eighth cast, and forgets those whiffs before the next fork.
- **The young remember the water that they hatched in,** as each dye's share in whole percent. The way down, growing up and the climb each leave that memory as it is.
- **No dye is made or lost** where streams meet, where a gate divides one, or where the banks' waters mix.

These are only tested:

- A whiff is a fair sample of the bank that the fish has reached, and well-fed fish all get home in an untouched river. (That the choice can't use the map is plain from nose.stet, which doesn't import it.)
- The valley moves its fish by the proved steps, so none gains fat whatever the viewer does.
- The whole river gains only what the springs give, and loses only what reaches the sea.
- What logs and gates do to the scent and the effort, and how runs last, begin and die out.
- The picture and the page's words. The tests look for the dyes, rapids, fish, fry, eggs, rings, logs, gates, trees and snow on a software GPU. Its speed on a real one hasn't been measured.

## The code

- site/src/rules has the world, whose state is all whole numbers. Read water, river, nose, climb, life and valley, in that order.
- site/src/scene draws it, starting from scene.stet. There are no images, since shaders cut out every shape.
- site/src has the page: world.stet holds its state, and the other files are views.

The page uses Stet's look, dialog, toasts, icons, extra/gestures, and the zoom rules of extra/zoomable. It leaves out the `Zoomable` view, which would enlarge the canvas's pixels where the camera draws them afresh. It also leaves out extra/data_table, since the runs are a row of buttons and not a table.
