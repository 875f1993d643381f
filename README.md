# The Fastest Slide

Students draw the slide that they think gets a bead from one point to another soonest. This command
times each one with friction, ranks them, and refines a challenger track of its own around the same
obstacles. It saves the race as an animated SVG, with energy bars and marks at equal intervals of
time. Open that in a browser.

    stet build -o tmp/slide
    tmp/slide examples/class.json tmp/race.svg

prints

    Rank  Name           Time  Notes
          Challenger  1.991 s  down from 2.000 s after 518 adjustments
       1  Ben         2.051 s
       2  Chloe       2.058 s
       3  Femi        2.355 s
       4  Ada         2.719 s
       4  Gus         2.719 s
       -  Emi               -  stalls at (4.74, 4.23) after 1.807 s and slides back
       -  Dev         1.978 s  illegal: touches obstacle 1

`--tries N` sets how many adjustments the challenger tries on each track that it starts from (20,000
by default), and `--seed N` chooses different ones. The exit code is 1 for a mistake in the course,
and 2 for a wrong option or a file that can't be read or written. A class takes about a second. A
thousand obstacles take a minute or two.

## The course

    {
      "title": "Friday's race",
      "start": [0, 5],
      "finish": [10, 1],
      "friction": 0.08,
      "obstacles": [
        {"shape": "circle", "center": [2.4, 1.9], "radius": 0.65},
        {"shape": "rectangle", "from": [6, 0.3], "to": [7.2, 1.2]}
      ],
      "entries": [
        {"name": "Ben", "through": [[1.2, 3.5], [4.5, 2.1]]},
        {"name": "Femi", "through": [[0, -0.6], [8.5, -0.6]], "lines": "straight"}
      ]
    }

- A place is `[x, y]` in meters, with y upward, from -500 to 500. Friction is a coefficient from 0
  to 1. The title, the obstacles and the entries may be left out.
- A track runs from the start, through its places, to the finish. It's a smooth curve, unless
  `"lines"` is `"straight"`. It may double back or loop.
- A few places make the best curve. Every wobble in a shaky tracing is a bend, and costs friction.
- An entry that touches an obstacle is illegal. It's timed and drawn, but not ranked.

The bead is a point that's threaded on the wire, and starts from rest, with g = 9.81 m/s². Friction
is in proportion to how hard the wire presses on it, so a dip or a corner costs more than a hump.

## How far to trust it

Proved, for every run that ends without a crash:

- A bead's height, motion and heat always add up to the energy that it started with. So no bead is
  ever higher than its start, less what friction has taken, even as it slides back.
- A bead only gets a time if it reaches every point of its track without stopping on the way. With
  no friction, it always gets one if its track stays below the start.
- The challenger's track joins the start to the finish, and no part of it touches an obstacle. It's
  timed just as the entries are.
- If any legal entry finishes, there's a challenger, and it's no slower.
- Just the legal finishers are ranked. Two share a rank exactly when their times round to the same
  millisecond, and otherwise the quicker is ahead.

Only tested:

- The times, and how much friction takes. They're compared with textbook formulas, and with Newton's
  law in small steps on wavy tracks, where finishing times agree to 2 ms.
- That an entry which is called illegal really touches an obstacle.
- How good the challenger is. With no friction or obstacles, it comes within 0.1% of the cycloid,
  which is the best possible. If no legal entry finishes, it may miss a very tight route, and then
  says that it found none.
- Reading the course, the curve through a student's places, and that the printed results and the
  picture show what was worked out.

Checked on every run: each entry's track joins the start to the finish.
