# Reviews

## 2027-01-08, at 9989fac

Tried, with nothing wrong but what's listed below:
- 2,500 random courses, from micrometers to a kilometer across, with loops, arcs, wobbles and
  clearances. None of the 1,909 that were accepted crashed or hung.
- 400 drawn curves and zigzags, against a separate model of the physics. They agreed on every stall,
  and on all but four times to 2 ms. Those four set off gently, and were within 0.4%.
- 600 random courses at up to three clearances, about 400 gaps between large circles, and the lesson
  at ten clearances. One picture was looked at in Chromium.
- Classes of 30 shaky drawings, hidden strokes, a race handed in as a drawing, a file cut short, the
  same drawing twice, odd names, links and pipes.

### Bugs, worst first

**1. A one-pixel shake at the start isn't forgiven, and costs the student their finish.**
The course is `{"start": [0, 5], "finish": [10, 1], "friction": 0.1, "wobble": 0.05}`. This is
Hook.svg, in which a pixel is 0.01 m:

    <svg xmlns='http://www.w3.org/2000/svg' viewBox='0 0 1200 900'>
    <circle id='start' cx='100' cy='100' r='15'/><circle id='finish' cx='1100' cy='500' r='15'/>
    <path d='M100 100l1 -1Q700 220 1100 500'/></svg>

Flat.svg has `h1` in place of `l1 -1`, and Clean.svg has neither. Race them with `--drawings`.

All three should finish in about 3.94 s. README.md says that the wobble is the size of the shakes to
forgive, and allows "a few percent" where a track sets off gently. These shakes are under a third of
the wobble that it recommends. The program prints:

       1  Clean       3.940 s
       -  Flat              -  never leaves the start
       -  Hook              -  never leaves the start

Hook still never leaves with a wobble of 0.1, 0.2 or 0.5, or with no friction. Steeper starts fail
too: `M100 100C400 220 500 600 1100 500` takes 2.462 s, and gets no time with `l1 -1` after its move.
The same hooks were forgiven on a straight ramp and on a deep dip.

**2. A race can be saved among the drawings through a link, and then beats the class.**
In a copy of examples/lesson, run `ln -s drawings/New.svg n.svg`, where New.svg doesn't exist yet, and
then `slide course.json n.svg --drawings drawings --tries 0`.

It should exit with 2 and save nothing, by rule 11 of NOTES.md, as it does for a link to Ann.svg. It
exits with 0 and writes drawings/New.svg. The next race ranks "New" first, at 2.045 s, ahead of Ann.

**3. A hidden stroke is raced if its style has `/*` inside a `url()`.** This is unlikely in a class.
Use the course and circles of bug 1, with no wobble, and these strokes:

    <path d='M100 100Q200 600 1100 500'/>
    <path style='fill:url(a/*b);display:none' d='M100 100L1100 500'/>

The second has a `display` of `none`, since CSS has no comments inside a `url()`. So the first should
be raced, in 2.031 s. The program races the second, in 2.808 s.

### For the owner to decide

- **Giving way at one obstacle gives up the clearance at all of them.** Use the ends and friction
  above, a clearance of 0.25, the lesson's circle and its Ramp. Add rectangles from (8, -500) to
  (8, 1.78) and from (8, 1.82) to (8, 500). Ramp goes through that slot, so the challenger has to.
  But it also passes 0.02 m from the circle, which Ramp misses by 1.34 m. That's the look that the
  clearance was meant to end. This bears on the open question in NOTES.md.
- **A student can be left out without a word.** `Ed.SVG` is passed over, as NOTES.md says, and the
  race is held with no warning.
- **A line that can't be seen can be raced.** One in a `clipPath` or a `symbol`, or with
  `visibility='hidden'`, replaces the visible line before it, as the ticket allows. And a line with
  `display='none' style='display:inline'`, which a browser would show, is passed over.
- **The sheet can overwrite a drawing.** `slide course.json drawings/Ann.svg --sheet --drawings drawings`
  replaces Ann's work with a blank sheet. Only a race is kept out of that folder.
- **The challenger can be 6% off the best on a simple course.** Use the ends above, a friction of 0.3,
  and one rectangle from (5.5, 1.3) to (9, 1.3). It takes 2.905 s, and ten times the tries gain 1 ms.
  Given an entry through (1.6, 2.9) to start from, it takes 2.736 s.
- **Giving way is slower than README.md's "a few seconds at most".** With a clearance of 1, the lesson
  took 9 s, and classes of 30 freehand drawings took 14 to 37 s (four runs at once, on four cores).
