# Notes

## Rules that must always hold
1. What I measured stays exactly as I typed it until I change it myself, and a number that I didn't
   measure never looks like one that I did. That goes for each of a slant's numbers too.
2. A length is recorded only if all that I typed for it is a length.
3. A missing length is filled in only when just one value fits, wherever I began a room's walk and
   whichever way round I went. It is filled in if it follows from rooms that close and doorways that
   agree, unless they give it two values. Next to a ring that doesn't line up, it may stay `?` until
   the mistake is corrected.
4. The room behind a door starts at that door, on the other side of the wall.
5. Areas and overlaps are those of the real floor, slants included, wherever I began a room's walk and
   whichever way round I went, and an "about" area doesn't depend on that either. Floor that two rooms
   both claim is pointed out. A room whose walls double back never gets an area.
6. A room that doesn't close tells me how big its gap is, and in which direction. Anything that's over
   2 cm out, either way, is in TO CHECK. That includes a slant in a finished room whose length and
   reaches, as shown, are that far from agreeing.
7. If a mistake costs a length or another room's area, TO CHECK says so, however small it is, and a
   smaller mistake never hides it. README.md's limits give the exceptions.
8. I never lose my work, and a file that the program can't read is never overwritten. If it says that
   my plan is saved, the next run opens that plan, unless something changes it afterwards.

## Other rules

### Typing
- A length is more than zero and at most 1,000,000 millimeters or sixteenths of an inch. One that's
  finer than those is refused, and never rounded. A wall's thickness may be zero.
- A letter or a sign that isn't a command begins a length, so Enter refuses a slip such as `l.5`.
  Once a length is begun every letter is part of it, except that `d` and `w` at its very end still
  choose a door or a window. So `3d5` is refused.
- A plan's units can't change once anything has been entered.

### Doors
- A door only has to be measured from one side. If both sides are, both numbers are kept. If neither
  is, a width that follows on one side is shown on both.
- Enter alone gives a new room's doorway the thickness of the latest doorway, which the prompt shows.
- A room's first door can only be turned round if the room is empty, or its next length goes straight
  into the room. A slant doesn't, and the first room has no such door. Like an edit, turning it round
  doesn't close an unfinished room.
- A door that a room begins at can't be removed or parted until that room is empty.

### Slants
- A slant's reach is a length in its direction like any other. The slant's length only fills in a reach
  if the length and the other reach were both typed, and that reach then serves as a measured one. A
  missing length follows once both reaches are known. Square roots are rounded to the nearest
  millimeter or sixteenth of an inch.
- A length that isn't longer than its one typed reach is refused at a slant's third question.
- A finished room doesn't close in either direction if a slant's typed length is over 2 cm from what
  its reaches give, or over 2 cm less than the only one that's known. The room's own measurements give
  those reaches if they can, and otherwise sound routes do (see below). A slant isn't blamed if it only
  disagrees by way of a room whose own slant disagrees without it. If two only disagree by way of each
  other's rooms, both are reported.
- Such a room only keeps its "about" area if each of those slants has both reaches, which then give the
  area. A slant that's over 10 cm out counts as a gap of over 10 cm.
- After a slant, the figure may turn any way, since its corner can be sharp. If slants turn back on each
  other so sharply that their directions don't show which side the room is on, `g` asks which way a
  door leads, and `j` only works from the other room.

### Which lengths follow
- Nothing follows from a room's closing until it's closed, by `c` or by coming back exactly.
- East-west and north-south are separate questions. In each, only *sound* routes give lengths and
  thicknesses. A route isn't sound if it goes in at one door and out at another of a finished room
  that doesn't close that way, however small the gap, or through a doorway that has two widths that
  way. Such a route neither fills in a length nor blocks one.
- Where sound routes disagree, the lengths that depend on them stay `?`. Those include the width of
  a door that the ring goes through, and whatever follows only by way of its doorways.
- A ring that doesn't line up leaves open that direction's missing lengths in each finished room that
  it passes through, unless it comes and goes through one straight wall and they're across that wall.
  It does the same in a room that shares an unmeasured door with one of those. If it needs a missing
  length to be too short, the rings that share a missing length with it are left open too. Rule 3's
  "next to" means just the lengths in this rule and the one before.

### Areas
- A room has an area once its corners are certain, even if its doors' and windows' places aren't.
- A small gap is shared among all the lengths in its direction, in proportion to their sizes. That's
  for the floor only, which starts where the walk does. If its walls then cross, the room has no area.
  The rooms behind it are still placed by the walk as it was measured, from its start to each door, so
  sharing can make an overlap.
- While a ring leaves one of a room's lengths open, the room only has an "about" area, and only if its
  own measurements fix its corners and the ring is at most 10 cm out each way. A ring isn't out in a
  direction in which it isn't sound. A door whose two rooms would give it different widths counts as a
  ring.
- Rings that run through each other count as one, if they share a doorway or a missing length. It has
  to be possible to line them all up by moving their doors, with the moves adding up to at most 10 cm
  each way. The two ends of a door that wasn't measured count as two moves.
- A finished room *doubles back* if a length runs straight back along the one before it, counting the
  last and the first. It's treated like one whose walls cross, even while lengths are missing. Two
  slants only do that if their reaches are known, and are in exactly the same proportion.

### Lines about gaps and doors
- However small its numbers, a line stays in TO CHECK if it says "at least". So does the line for a door
  whose two widths are over 2 cm apart, or whose other end may be over 2 cm out, and for a room whose
  walls cross once its gap is shared out.
- A door's line gives the end that comes first in the walk of the room that it leads to. It adds how
  far the other end is along the wall if the first isn't out that way, or if the door wasn't measured
  and that end is further out, and over 2 cm. "At least" goes by the doors that were joined before it,
  unless that gives 2 cm or less, when it goes by all that line up.

### What a mistake costs
- If a length stays `?` for want of a sound route that nothing disputes, each mistake on its routes
  *costs* that length, however many of them have to be corrected. It has to be out in that length's
  direction. A gap or a slant doesn't cost a length that sound routes disagree about.
- A door that doesn't line up also costs the lengths that its rings leave open.
- A side of a finished room counts as a length too, even if it's a sum of several `?`, so long as all
  of that room's corners would follow once everything was corrected. A door also counts as costing one
  if it's why a ring is over 10 cm out, and so takes away an "about" area.
- The line for a gap, a slant or a door with two widths then ends "Some lengths can't be worked out
  until this is corrected." The line for a door that doesn't line up says that they aren't filled in.

### Overlaps and spaces
- An unexplained space has different rooms on two opposite sides, and holds a square of more than
  50 cm. So a recess in an outside wall counts, but a notch in one room doesn't. For this alone, a room
  fills the whole rectangle of which each slant is the diagonal.
- A wall that ends at a space neither splits it nor takes from it, since its end counts as a side of the
  space there. A wall that runs on along a room hasn't ended, so the space doesn't grow into it. An
  opening of over 50 cm isn't a wall unless it was measured.
- Between two rooms, a wall may be as thick as any thickness that was typed for a doorway between those
  two, in its direction, and as much more as sharing out their gaps moved their floors apart there. A
  thickness that was worked out explains nothing. Where such a wall meets others isn't a space either,
  even if they're out of line.
- An overlap or a space that depends on a missing length is reported with "may", and with no size. So
  is a space that's in line with a room which could be further that way, or bigger, than it's drawn, or
  with that room's thick wall.
- An overlap or a space also has "may" and no size if its rooms are placed from each other through a
  room whose gap is over 10 cm, and it names that room. Rooms are placed by the doors that they begin
  at. If a missing length leaves it open too, it says that instead, even where a ring through the gap
  decides how that length is drawn.

### The drawing
- A missing length is drawn at a guess, and every gap is starred, however small.
- A slant is drawn in blocks, a slanted window in `◇`, and a slanted wall whose length is missing in
  dots. plan.txt only explains those if it has a slant.
- The drawing leaves out a length that it has no space for. The lists have them all.

### Saving
- Changes are saved within a quarter of a second, and on leaving. If that last save fails, the survey
  is printed. Undo lasts until the program ends.
- Only one run can have a plan open. A folder with a damaged survey.json, or with a plan.txt and no
  survey.json, is refused.
- If something else changes what survey.json holds while the plan is open, even to an empty survey,
  the screen says so after the next change. Saving goes on once that file has been moved away.
- Leaving checks survey.json even with nothing new to save. If it holds something else, it's left alone
  and the exit code is 1. If either file has gone, both are written again.
