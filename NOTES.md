# Notes

## Open questions
None.

## Rules that must always hold
1. No bead climbs higher than its energy allows.
2. A bead that stalls gets no finishing time.
3. The challenger's track joins the start to the finish, and avoids every obstacle.
4. The challenger is never slower than the best legal entry.
5. Entries with equal rounded times share a rank, and a quicker one is never ranked behind.
6. The times are those that a real bead would take, and the picture shows the race that was timed. If
   the winner takes at most 10 minutes, the picture shows it finishing.
7. Before steadying, a typed smooth track never rises above the higher of two neighboring places. So
   with no friction, a typed entry finishes if its places and the finish are all below the start.
8. Steadying keeps a track's ends, and never moves it by more than the wobble. It never costs a student
   time or a finish, or changes whether an entry is legal or which obstacle its note names.
9. If any drawing is refused, nothing is saved. A race is never saved among the drawings.
10. The challenger stays more than the clearance from every obstacle. The one exception is when the
    best legal entry doesn't, and no such track is found that's as quick. Then rule 4 wins, and the
    challenger gives up little more than it must to be no slower. It never goes nearer than that
    entry, in whole micrometers, and its note says if it's inside the clearance.
11. A clearance never changes an entry's track, time, rank or note.

## Other rules

### The course
- An obstacle may have no thickness.
- A course is refused, for its sheet too, if it has an unknown field, if its start and finish are the
  same, or if an obstacle covers either or is within the clearance of it. A finish that's above the
  start is accepted, and every bead stalls.
- A picture that would overwrite the course is refused.
- Names can't be blank or be "Challenger", and have to differ by more than case. Invisible
  characters don't count, and any run of spaces counts as one.
- A smooth track skips a place that's very near the one before: within 5 mm at 1 m below the start,
  and 12 mm at 5 m. A straight track keeps every place.
- A smooth curve that would set off too gently sets off along the line to its first place. One that
  would make a hill is turned toward the level at the places on either side of it. A curve that does
  neither is left alone, even if it rises almost to the higher of two places.

### Drawings
- Subfolders are passed over, and a race may be saved in one, but not over a file that a drawing is a
  link to. A link that leads out of the folder counts as unreadable.
- Of two files with the same name, the later is refused. A refused file is given one reason.
- A drawing is malformed if its XML is, or if a stroke that isn't hidden, one of the two circles or a
  transform on those can't be read. If two circles have one id, the first counts. Only `transform`
  attributes place things: styles, `use` and an inner `svg`'s own box don't.
- An element goes by its name, with or without the prefix of the outermost `svg`, and not by its
  namespace. So an `svg:path` in a plain `svg` is passed over.
- Any `display` of `none` hides a stroke, in capitals too, even if the same element has another
  `display` that a browser would prefer. One in a style's comment or string doesn't.
- An entity's first declaration counts, and comes before an HTML escape of the same name. Its text may
  have escapes. One that isn't plain text is refused in any element's `style` or `display`, even if
  that element is hidden or isn't a stroke.
- A drawn line skips a point that's within a micrometer of the straight way past it.

### Steadying
- The wobble is rounded down to micrometers, and one of up to 2 micrometers steadies nothing.
- Shakes are found by shape, and not by time. A shake is a wave that's shallower than the wobble, a
  tight curl or corner, or a slight corner between straight pieces. So a real corner is cut by up to
  the wobble, and a clean curve that bends one way is left alone.
- However large the wobble is, a bend that takes up over half of a line isn't a shake, unless it's
  shallower than 1% of the line's length.
- An opening shake ends at a corner, or where a tight curve straightens. It's cut off if that gets the
  bead under way, gains it a finish or saves 0.5% of its time. The rest of the line is then shifted
  onto the start, and keeps the slope that it sets off at. So a shake that helps its bead isn't cut off,
  and nor is one that's all that makes its line illegal.
- A track whose bead stalls is steadied too, and may then finish, or stall somewhere else.

### Beads
- A corner multiplies the speed by exp(-friction × angle), as a very tight bend would. With a short pen
  handle, the angle is all of its turning, out along the handle and back, even where that's too small
  to see. A handle of up to a micrometer counts as none.
- A bead that stops anywhere but the finish has stalled, even exactly on a hilltop. One that reaches
  the finish with no speed left has finished.
- A bead at rest stays put on a slope that's no steeper than the friction coefficient. On a
  steeper one it slides back, even if it stopped a micrometer past a joint. Within about a degree of
  that slope, rounding may decide.
- Friction's loss is rounded up, so with any friction, a straight track has to drop by more than
  the coefficient times its width for its bead to finish.

### The results
- The results list ranked entries, then stalled ones, then illegal ones, and ties keep the file's
  order. Half a millisecond rounds up.
- The challenger isn't an entry, so it has no rank, and the best student is first.
- The challenger starts from the best legal entry that keeps the clearance, and from two routes of
  its own. If the best of all goes too near, it also starts from that one, pushed out. The same course
  and options always give the same race. Its search only has to be as good as README.md says.

### The picture
- The animation takes 10 s and repeats. It runs until the last bead has finished or had time to slide
  back, but for at most five times the quickest time, unless an entry that's ranked first needs
  longer. It never covers more than 10 minutes. The printed times aren't cut off.
- The marks are 1, 2 or 5 times a power of ten seconds apart, and at most 14 are on the quickest track.
  At most 70 are on any track, so a very slow winner can leave the quickest with few or none.
- A name of over 30 columns is cut to 30, ending in "…", or to 29 where that would split a wide
  character. Two names may be cut alike. The results are in two columns, or in one if any name needs
  the room, which is from about 13 letters.
- The picture fits the tracks, so an obstacle that's far from all of them may be out of view. The
  sheet fits the start, the finish and the room to dip in the same way.
- The grid's labels are drawn over the obstacles.
- An obstacle that's at least partly in view has its number in view, in the middle of the part that
  shows. A number moves to keep off other text, the posts and where beads end up, but stays within
  32 pixels of its obstacle.
- Energy of height is measured from the lowest point of any track, so all the bars have one scale.
