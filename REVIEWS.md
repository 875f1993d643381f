# Reviews

## 2027-01-08, at 9989fac

Tried, with nothing wrong but what's listed below:
- 2,500 random courses, from micrometers to a kilometer across, with loops, arcs, wobbles and
  clearances. None of the 1,909 that were accepted crashed or hung.
- 400 drawn curves and zigzags, against a separate model of the physics. They agreed on every stall,
  and on all but four times to 2 ms. Those four set off gently, and were within 0.4%.
- 600 random courses at up to three clearances, about 400 gaps between large circles, and the lesson
  at ten clearances. One picture was looked at in Chromium.
- Classes of 30 shaky drawings, hidden strokes, a race handed in as a drawing, a file cut short, the
  same drawing twice, odd names, links and pipes.

### Bugs, worst first

**1. A one-pixel shake at the start isn't forgiven, and costs the student their finish.**
The course is `{"start": [0, 5], "finish": [10, 1], "friction": 0.1, "wobble": 0.05}`. This is
Hook.svg, in which a pixel is 0.01 m:

    <svg xmlns='http://www.w3.org/2000/svg' viewBox='0 0 1200 900'>
    <circle id='start' cx='100' cy='100' r='15'/><circle id='finish' cx='1100' cy='500' r='15'/>
    <path d='M100 100l1 -1Q700 220 1100 500'/></svg>

Flat.svg has `h1` in place of `l1 -1`, and Clean.svg has neither. Race them with `--drawings`.

All three should finish in about 3.94 s. README.md says that the wobble is the size of the shakes to
forgive, and allows "a few percent" where a track sets off gently. These shakes are under a third of
the wobble that it recommends. The program prints:

       1  Clean       3.940 s
       -  Flat              -  never leaves the start
       -  Hook              -  never leaves the start

Hook still never leaves with a wobble of 0.1, 0.2 or 0.5, or with no friction. Steeper starts fail
too: `M100 100C400 220 500 600 1100 500` takes 2.462 s, and gets no time with `l1 -1` after its move.
The same hooks were forgiven on a straight ramp and on a deep dip.

**2. A race can be saved among the drawings through a link, and then beats the class.**
In a copy of examples/lesson, run `ln -s drawings/New.svg n.svg`, where New.svg doesn't exist yet, and
then `slide course.json n.svg --drawings drawings --tries 0`.

It should exit with 2 and save nothing, by rule 11 of NOTES.md, as it does for a link to Ann.svg. It
exits with 0 and writes drawings/New.svg. The next race ranks "New" first, at 2.045 s, ahead of Ann.

**3. A hidden stroke is raced if its style has `/*` inside a `url()`.** This is unlikely in a class.
Use the course and circles of bug 1, with no wobble, and these strokes:

    <path d='M100 100Q200 600 1100 500'/>
    <path style='fill:url(a/*b);display:none' d='M100 100L1100 500'/>

The second has a `display` of `none`, since CSS has no comments inside a `url()`. So the first should
be raced, in 2.031 s. The program races the second, in 2.808 s.

### For the owner to decide

- **Giving way at one obstacle gives up the clearance at all of them.** Use the ends and friction
  above, a clearance of 0.25, the lesson's circle and its Ramp. Add rectangles from (8, -500) to
  (8, 1.78) and from (8, 1.82) to (8, 500). Ramp goes through that slot, so the challenger has to.
  But it also passes 0.02 m from the circle, which Ramp misses by 1.34 m. That's the look that the
  clearance was meant to end. This bears on the open question in NOTES.md.
- **A student can be left out without a word.** `Ed.SVG` is passed over, as NOTES.md says, and the
  race is held with no warning.
- **A line that can't be seen can be raced.** One in a `clipPath` or a `symbol`, or with
  `visibility='hidden'`, replaces the visible line before it, as the ticket allows. And a line with
  `display='none' style='display:inline'`, which a browser would show, is passed over.
- **The sheet can overwrite a drawing.** `slide course.json drawings/Ann.svg --sheet --drawings drawings`
  replaces Ann's work with a blank sheet. Only a race is kept out of that folder.
- **The challenger can be 6% off the best on a simple course.** Use the ends above, a friction of 0.3,
  and one rectangle from (5.5, 1.3) to (9, 1.3). It takes 2.905 s, and ten times the tries gain 1 ms.
  Given an entry through (1.6, 2.9) to start from, it takes 2.736 s.
- **Giving way is slower than README.md's "a few seconds at most".** With a clearance of 1, the lesson
  took 9 s, and classes of 30 freehand drawings took 14 to 37 s (four runs at once, on four cores).

## 2027-01-08, a second review, at 2ef2166

The code is the same as above, so that review's bugs weren't tried again. Tried, with nothing wrong
but what's listed below:
- 1,500 lines with corners, each written nine ways in SVG. 1,200 corners with a short pen handle, and
  18 rounded corners, against a separate model of the physics.
- 100 curves rounded to whole pixels, with hooks at the finish, and 2,000 shaky lines that skim or
  touch obstacles. None lost more than 2.2% to its pixels, or for each obstacle.
- 1,493 courses built around a known track, with and without a clearance, and 237 with odd ends. The
  challenger never missed a route that was known, and was never over 3% slower than it.
- A million tries at six frictions, and lines of up to 100,000 points.
- File names that aren't UTF-8, control characters in names and titles, odd JSON, linked and oddly
  named folders, and a full output. Four races and a sheet were looked at in Chromium.

### Bugs, worst first

Each drawing has the `svg` element and the two circles of Hook.svg above. Unless another is given,
the course is `{"start": [0, 5], "finish": [10, 1], "friction": 0.1}`.

**1. A corner with a short pen handle is let off friction, and can win when it should lose or stall.**
A pen leaves such a handle if the mouse moves a pixel during a click. These are Sharp.svg and Handle.svg:

    <path d='M100 100L300 270L1100 500'/>
    <path d='M100 100L300 270C301 271 1100 500 1100 500'/>

They're under a pixel apart, but Handle turns 5 degrees the wrong way before it rounds the corner. So
it turns further, and by rule 6 of NOTES.md it should be slower. The right times come from following
the exact curve in 40,000 steps. That model agrees with the program on Sharp, to the millisecond.

| Friction | Sharp | Handle should take | The program gives Handle |
|-|-|-|-|
| 0.1 | 2.277 s | 2.291 s | 2.284 s |
| 0.3 | 3.229 s | 3.337 s | 3.240 s |
| 0.36 | 4.262 s | 4.760 s | 4.217 s, and first place |
| 0.375 | stalls | stalls, as it does at 0.37 | 5.242 s, and first place |

README.md's allowance for a curve with no hairpin would give 3.315 s at best, at a friction of 0.3.

It's worse at the size of A4. On `{"start": [0, 0.1], "finish": [0.25, 0], "friction": 0.3}`,
`M100 100L550 370C551 371 1100 500 1100 500` should take 0.572 s. It gets 0.530 s, and beats the plain
corner's 0.531 s. With handles of about 1 to 10 pixels and frictions of 0.1 to 0.3, the time was out by
over 0.5% for 89 of 611 lines on the 10 m course, and for 236 of 589 on this one. None had a wobble.

**2. The same line gets two different times and ranks, depending on how it's written.**
L.svg, Q.svg and T.svg are exactly the same two straight pieces:

    <path d='M100 100L870.7 358.1L1100 500'/>
    <path d='M100 100L870.7 358.1Q870.7 358.1 1100 500'/>
    <path d='M100 100L870.7 358.1T1100 500'/>

They should share first place at 3.130 s, which is also the model's time. The program prints:

       1  Q           3.083 s
       1  T           3.083 s
       3  L           3.130 s

A wobble of 0.05 doesn't close the gap. It can also cost time: with the corner at `851.7 447.6`, T takes
2.639 s and L takes 2.612 s. It's rare, and showed 9 times among the 1,500 lines, always with `Q`.

**3. A hidden stroke is raced if its style comes from an XML entity.** This is unlikely in a class,
though some editors can save styles so. Put `<!DOCTYPE svg [<!ENTITY st0 "display:none;">]>` first in
the file, and use these strokes:

    <path d='M100 100Q200 600 1100 500'/>
    <g style='&st0;'><path d='M100 100L1100 500'/></g>

The group's `style` attribute has a `display` of `none`, as Chromium confirms. So by TICKET.md the first
stroke should be raced, in 2.031 s. The program races the hidden one, in 2.808 s, with no warning.

### For the owner to decide

- **Shifting a line's ends can change whether it's legal.** Add a rectangle from (4, 0) to (5, 3.05).
  `M100 86L1100 486` begins and ends inside the two circles, and passes 9 cm above it, but is "illegal:
  touches obstacle 1". With the top at 2.95, `M100 114L1100 514` goes through it, and is ranked first.
  The ticket on drawings asked for the shift, but the sheet and the results don't mention it.
- **An earlier attempt is raced if the last one is broken.** After a straight line, draw
  `M100 100Q150 350 400 450` and `M400 450Q650 550 1100 500`, which look like one curve. The straight
  line is raced with no warning. A last line is also passed over if it's an `svg:path` in a plain `svg`,
  and a `path` of another namespace, inside `metadata`, is raced.
- **A drawing for another course is accepted.** With the finish at (4, 0), the lesson's Bo.svg is turned
  by 30 degrees to fit, and ranked. So naming last week's folder gives results that look right.
- **The sheet can hide the only way through.** Take the start (10, 5), the finish (0, 5), no friction and
  a rectangle from (4, 1) to (5, 50). The wall fills the sheet's view from top to bottom, and the
  challenger goes under it.
- **A title of over about 80 letters runs off the race's right edge,** with no "…".
- **A very dense line slows the race.** With no friction or wobble, one entry of 20,000 points took 13 s,
  and one of 100,000 took 70 s (four runs at once, on four cores).
