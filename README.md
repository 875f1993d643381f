# The Fastest Slide

Students design the slide that they think gets a bead from one point to another soonest. This command
times each one with friction, ranks them, and refines a challenger track of its own around the same
obstacles. It saves the race as an animated SVG picture, with energy bars and marks at equal intervals
of time.

The teacher describes the *course* in a JSON file. A student's entry is either a *typed track*, which
is a list of places in that file, or a *drawing*, which is an SVG file of their own.

## Running a race

From this folder, build the command, and give it a course and a name for the picture:

    stet build -o tmp/slide
    tmp/slide examples/class.json tmp/race.svg

It prints the results:

    Rank  Name           Time  Notes
          Challenger  1.991 s  down from 2.000 s after 508 adjustments
       1  Ben         2.051 s
       2  Chloe       2.058 s
       3  Femi        2.355 s
       4  Ada         2.719 s
       4  Gus         2.719 s
       -  Emi               -  stalls at (4.74, 4.23) after 1.806 s and slides back
       -  Dev         1.978 s  illegal: touches obstacle 1

Open tmp/race.svg in a browser to watch the race. To print the picture instead, name `/dev/stdout` as
its file. The results then go to standard error.

`--tries N` sets how many adjustments the challenger tries on each track that it starts from (20,000
by default), and `--seed N` chooses different ones. The challenger isn't always the best track
possible. With no entry to start from, it can be 6% off, even on a simple course.

The exit code is 1 for a mistake in the course or a drawing, and 2 for a wrong option or a file or
folder that can't be read or written.

A class of 30 takes about 2 seconds, or 5 to 8 if the challenger has to give up some of its clearance.
A thousand obstacles take a minute or two. With a clearance they take about four, and several times
that if the challenger has to give way.

## A lesson, from sheet to race

1. Write a course, like [examples/lesson/course.json](examples/lesson/course.json), and save its
   sheet:

       tmp/slide examples/lesson/course.json tmp/sheet.svg --sheet

   Take care with the name, since `--sheet` overwrites a drawing that's named as its picture. Look at
   the sheet before you hand it out, since its view can hide the only way past a tall wall.

2. Each student opens a copy in an SVG editor, and draws one unbroken line from Start to Finish with
   the pencil or the pen. They save it as SVG under their own name, such as `Ann.svg`.
   - The line has to be a `path` or a `polyline`. A brush that paints a filled outline won't do.
   - It may go in either direction. Each end has to be within 5% of the distance between the two
     circles, and is then shifted onto its circle's center. That moves the whole line a little, which
     can change whether it's legal.
   - If several lines fit, the last counts. So if the last attempt is in two strokes, an earlier whole
     one is raced.
   - A hidden line is passed over. That's one inside `defs`, or where it or an element around it has
     a `display` of `none`, as an attribute or in its `style` attribute. No other way of hiding is
     looked for, so a line still counts if it's transparent, or hidden by `visibility` or a style sheet.
     A line in a `clipPath` or a `symbol` counts too. So does one whose style has `/*` inside a `url()`
     before its `display:none`.
   - In those two attributes, an XML entity stands for the plain text that the file declares for it.
     The drawing is refused if one there is undeclared, external or built from other entities.
   - The two circles have to stay, since the line is measured by them. They count even when hidden.

3. Put the files in one folder. [examples/lesson/drawings](examples/lesson/drawings) has three: Ann
   drew freehand, Bo drew curves with the pen, and Cy drew a peak, starting from the finish.
   A name has to end in a lowercase `.svg`, so `Ed.SVG` is passed over without a word. Check that it's
   the right folder, since a drawing that was made for another course is turned and scaled to fit.

4. Race them. The picture has to be saved outside that folder. A link counts as where it leads.

       tmp/slide examples/lesson/course.json tmp/race.svg --drawings examples/lesson/drawings

   This prints:

       Rank  Name           Time  Notes
             Challenger  2.031 s  down from 2.808 s after 865 adjustments
          1  Ann         2.083 s
          2  Bo          2.122 s
          3  Ramp        2.808 s
          -  Cy                -  stalls at (6.28, 4.10) after 2.252 s and slides back

   If any drawing can't be raced, nothing is saved, and each such file is named with its reason.
   Mend or remove those, and run it again.

### Choosing a wobble

Every shake of a hand is a bend, and costs friction. The course's `"wobble"` is the size, in meters,
of the shakes to forgive. Each drawing and each typed smooth track is then steadied, and moves by no
more than that. Steadying never costs a student time or a finish, or changes who is legal.

A shake at the very start is forgiven, whichever way it points, if it stays within **half the wobble**
of the start. However large the wobble is, one that strays by over a tenth of the line's length counts
as meant. The line after the shake still has to set off more steeply than the friction coefficient,
or its bead never leaves. A wobble of 0 forgives nothing.

Start with half a percent of the distance from start to finish, which is about 3 pixels of the sheet:
0.05 for a course of 10 m, or 0.001 for one the size of A4. If a track still looks shaky in the race,
double it. Keep it well below the smallest hill that should count. A large wobble can also flatten a
clean S-curve, and so make it quicker. These are the lesson's times with four wobbles:

| Wobble | Ann | Bo | Cy | |
|-|-|-|-|-|
| 0 | 3.279 s | 2.122 s | stalls | Ann pays for every shake |
| 0.01 | 2.335 s | 2.122 s | stalls | too small for her shakes |
| 0.05 | 2.083 s | 2.122 s | stalls | about right |
| 0.5 | 2.079 s | 2.122 s | 3.603 s | so large that it cuts the top off Cy's peak |

### Keeping the challenger clear

The challenger's quickest way often passes within a millimeter of an obstacle, which looks like
touching. Give the course a `"clearance"`, in meters, and its track stays more than that from every
obstacle. In the lesson above, `"clearance": 0.25` shows a plain gap, and the challenger takes
2.054 s.

- Distance is to an obstacle's nearest point, so past a rectangle's corner it's from that corner. A
  gap has to be wider than twice the clearance, with some room to spare.
- The clearance doesn't apply to entries, so only touching makes one illegal. Obstacles are drawn at
  their true size.
- The course is refused if its start or its finish is no further than the clearance from an obstacle.
- **The challenger is still never slower than the best legal entry.** If that entry goes inside the
  clearance, and the challenger finds no clear track that's as quick, it gives up some of the
  clearance. It then keeps the widest distance at which a short search can match the entry, to within
  5%. That's one distance for the whole course. Its note ends with "inside the clearance, as the best
  entry is". In the lesson, Ann forces that at a clearance of 0.5, 1 or 2, and each time the
  challenger keeps 0.46 m. A small `--tries` makes it likelier.

## Writing a course

    {
      "title": "Friday's race",
      "start": [0, 5],
      "finish": [10, 1],
      "friction": 0.08,
      "obstacles": [
        {"shape": "circle", "center": [2.4, 1.9], "radius": 0.65},
        {"shape": "rectangle", "from": [6, 0.3], "to": [7.2, 1.2]}
      ],
      "entries": [
        {"name": "Ben", "through": [[1.2, 3.5], [4.5, 2.1]]},
        {"name": "Femi", "through": [[0, -0.6], [8.5, -0.6]], "lines": "straight"}
      ]
    }

- A place is `[x, y]` in meters, with y upward, from -500 to 500. Friction is a coefficient from 0
  to 1. The title, the obstacles and the entries may be left out. So may `"wobble"` and
  `"clearance"`, which are each from 0 (the default) to 500 meters. The clearance is rounded to
  micrometers, as places are.
- Keep the title under about 80 letters. A very long one runs off the picture.
- A typed track runs from the start, through its places, to the finish. It's a smooth curve, unless
  `"lines"` is `"straight"`. It may double back or loop.
- Between two neighboring places, counting the start and the finish, a smooth track is never higher
  than the higher of them. It may dip below both. So the top of a hump or a loop needs a place of
  its own.
- If its first place is lower than the start, a smooth track sets off at least as steeply downward
  as the straight line to that place.
- A few places make the best curve. Every shake in a tracing is a bend, and costs friction, unless
  the course has a wobble. The rules above describe a smooth track before it's steadied.
- An entry that touches an obstacle is illegal. It's timed and drawn, but not ranked.

The bead is a point that's threaded on the wire, and starts from rest, with g = 9.81 m/s². Friction
is in proportion to how hard the wire presses on it, so a dip or a corner costs more than a hump.

## What is proved, and what is only tested

The program's main rules are proved, for every run that ends without a crash:

1. **No bead climbs higher than its energy allows.** Its height, motion and heat always add up to the
   energy that it started with, even as it slides back.
2. **A bead that stalls gets no finishing time.** A bead gets a time exactly when it reaches every
   point of its track without stopping on the way.
3. **The challenger avoids every obstacle.** Its track joins the start to the finish, no part of it
   touches an obstacle, and it's timed just as the entries are.
4. **The challenger is never slower than the best legal entry.** If any legal entry finishes, there is
   a challenger.
5. **Entries with equal rounded times share a rank.** Just the legal finishers are ranked, and a rank
   is one more than the number of them with a quicker time, to the millisecond.

The proofs start from the course and the drawings once they've been read, and stop before the results
are laid out as a table or as SVG. They take the seconds and friction's losses as they're estimated,
so they'd hold even if friction took nothing. To them, a curved track is the few hundred straight
pieces that it's cut into. That no course makes the program crash or hang is only tested.

### Times and stalls

It's proved that a stall is placed where the bead first stops, and that with no friction a bead
finishes any track that stays below its start.

The times themselves are only tested, as are friction's losses, sliding back and where a bead is at
each moment. They're compared with textbook formulas and with Newton's law in small steps. Times on
wavy tracks agree to 2 ms, and places on loops and slides back agree to 1 cm. On tracks that only just
stall, tests check that rounding never lets a bead off any friction.

That a curve's pieces take the curve's own time is also only tested. A typed curve's time is within 1
ms of the true one for a friction that differs by 0.0005 plus 0.5%, or 5% with a hairpin, and a
little more if it bends tightly at the start. That's usually a millisecond or two. A drawn corner
that's rounded or has short pen handles does as well as a curve with no hairpin, and straight sides
take the same time however they're written. But a bead that only just sets off or clears a hump can
be out by much more, and may finish where it should stall, or the reverse.

### Typed tracks and drawings

It's proved that a typed track keeps the start and the finish as its ends, and that with no friction
it finishes if its places and the finish are all below the start. Before steadying, a smooth one
passes through its places in order, apart from any that it skips as too crowded. Between two of them
it's never higher than the higher one, because any point of its curve above that is left out. The
rest of its shape is only tested: that it stays low by itself, sets off steeply enough, is otherwise
left alone, and has no corner unless its places are crowded or turn by over 150 degrees.

It's proved that unless a drawing is refused, the race gains as many entries as there were drawings
read. That each entry's track has the course's own start and finish is checked on every run. Reading
the course, the sheet, and all the rest of reading drawings are only tested. That includes which files
and lines count, the shift of a line's ends and what's refused. The tests' drawings imitate an
editor's, and none was saved by one.

### Steadying

It's proved that a steadied track keeps its ends, and that every point of it is within the wobble of
the unsteadied track, and the reverse. A bead that finished still does, and no later. The entry is as
legal as it was, and its note names the same obstacle. These hold because each steadied track is
checked on every run, and the unsteadied one is raced if it fails. It's also proved that nothing
changes if the wobble is 0, or for an entry that was read as typed straight.

That steadying removes any shake is only tested, and one that's left in can still stall a bead. The
shaky lines in the tests come within 1% of their clean times, or 1.5% with random shakes, or 2% for
each obstacle that they skim. An opening shake costs a parabola under 1%, at wobbles of up to 2% of
the course's width, and up to 5% beside an obstacle. A line that sets off very gently can lose more,
above all if it goes on shaking or the wobble is larger. Tests check that cutting off an opening
doesn't start a bead on a line that's too gentle. But where a shake's end is unclear, the cut may go
on as far as half the wobble, and so start a bead on a line that only gets steep enough there.

### Obstacles, the clearance and the challenger

It's proved that an entry is illegal exactly when some point of its track is in an obstacle or on its
edge, and that the obstacle that's named is the first of those in the list. It's also proved that a
clearance has no part in timing an entry, ranking it or judging whether it's legal.

The challenger is proved to stay more than the clearance from every obstacle, unless an entry that's
ranked first goes inside it, and the search finds no clear track that's as quick as the best entry.
It then still keeps the smallest gap that a first-ranked entry leaves at any obstacle, to the
micrometer. That's one distance for the whole course, so it may pass close to an obstacle that those
entries stay far from. That it keeps more where it can is only tested. So are its note, which courses
a clearance refuses, and that a clearance changes neither an entry's shape nor how obstacles are
drawn.

The quality of the challenger's search is only tested. With no friction or obstacles, it comes within
0.1% of the cycloid, which is the best possible. If no legal entry finishes, it may miss a very tight
route, such as a gap beside a circle that leaves a few percent of the radius free, and say that it
found none. It may also miss a clear track, and so give way needlessly. Its search favors tracks
whose friction is underestimated, so its time can be about 0.1% too quick, or 0.2% with a friction of
1.

### The table and the picture

It's proved that the picture is drawn from a list that has each entry once, with its own track,
result, rank, legality and frames. In every frame, a bead is within 3 micrometers of its track. It's
only marked as finished if it got a time and is at the finish, and only as stalled if it got no time
and is no higher than where it first stopped. The text for a stalled bead's time has no number in it.

The rest is only tested, by reading the table and the picture back for races from millimeters to
hundreds of meters across. The tests compare the order of the rows, each rank, time, obstacle, track
and mark, and every frame of each bead, energy bar and the clock. They check that a bead finishes or
stalls at the moment that was timed, and that the picture runs until every winner has finished, for
up to 10 minutes. They check that a name of up to 30 columns is whole and clear of its bar, and that
up to four obstacles together have their numbers in view and clear of other text.

No test opens a browser, which moves a bead in a straight line between frames, and so can cut a
corner. The room for a name is an estimate, for Helvetica, Arial and DejaVu Sans, and very wide
symbols may overrun it. In a dense crowd of obstacles, their numbers can overlap.
