# Notes

## Open questions
- **Should a room's gap say that it costs that room's own `?` lengths?** Today it doesn't, and neither
  does a slant that disagrees, just as neither does for the room's own area. Such a gap always has a
  line, which ends "whatever its missing lengths are".
- **Should a door say that it costs a length, if the gaps on its rings could explain all that it's
  out?** It may be a second mistake, but nothing shows that until the gaps are corrected. Today only
  the gaps say so.

## Rules that must always hold
1. What I measured stays exactly as I typed it, until I change it myself.
2. A length that I didn't measure never looks like one that I did.
3. A missing length is filled in only when just one value fits, wherever I began a room's walk and
   whichever way round I went.
4. A room that doesn't close tells me how big its gap is, and in which direction.
5. The room behind a door starts at that door, on the other side of the wall.
6. A room's area is the area of its floor, and floor that two rooms both claim is pointed out.
7. I never lose my work, and a file that the program can't read is never overwritten.
8. A length that follows from rooms that close and doorways that agree is filled in, unless they give
   it two values. Next to a ring that doesn't line up, it may stay `?` until the mistake is corrected.
   A slant's length only fills in a reach if the length and the other reach were both typed.
9. A length is recorded only if all that I typed for it is a length.
10. A room's area, "about" or not, is the same wherever I began its walk and whichever way round I
    went.
11. In a finished room, a slant's length and reaches, as shown, agree to within 2 cm, or the plan
    tells me that they don't.
12. Areas and overlaps are those of the real floor, slants included, wherever I began and whichever
    way round I went.
13. Each of a slant's numbers stays as I typed it, and one that I didn't measure never looks as if I
    did.
14. Anything that's over 2 cm out, either way, is in TO CHECK.
15. If a mistake costs a length or another room's area, TO CHECK says so, however small it is, and a
    smaller mistake never hides it. No mistake need be blamed for a length that only followed because
    it couldn't be any shorter.
16. Leaving a line out of TO CHECK changes no length and no area.
17. A room whose walls double back never gets an area.
18. If the program says that my plan is saved, the next run opens that plan, unless something changes
    it afterwards.

## Other rules
- TO CHECK and the red lines leave out a room's gap, or a door that doesn't line up, if it's at most
  2 cm (3/4") out each way. A line stays if it says "at least", or that lengths aren't filled in or
  can't be worked out, or if a door's two widths are over 2 cm apart. The drawing stars every gap.
- A door's line gives the end that comes first in the walk of the room that it leads to. It adds how
  far the other end is along the wall if the first isn't out that way, or if the door wasn't measured
  and that end is further out, and over 2 cm. "At least" goes by the doors that were joined before it,
  unless that gives 2 cm or less, when it goes by all that line up.
- A slant is one wall or window, and never a door. Its *reaches* are how far it goes east or west, and
  north or south. Each is a length in its direction like any other.
- If a slant's length and just one reach are typed, the length has to be the longer, and the other
  reach follows and serves as a measured one. A missing length follows once both reaches are known.
  Square roots are rounded to the nearest millimeter or sixteenth of an inch.
- A finished room doesn't close in either direction if a slant's typed length is over 2 cm from what
  its reaches give, or over 2 cm less than the only one that's known. The room's own measurements give
  those reaches if they can, and otherwise sound routes do. A slant isn't blamed if it only disagrees
  by way of a room whose own slant disagrees without it. If two only disagree by way of each other's
  rooms, both are reported.
- If each such slant has both reaches and is at most 10 cm out, the room keeps the area that they give,
  marked "about". One that's further out counts as a gap of over 10 cm.
- After a slant, the figure may turn any way, since its corner can be sharp. If slants turn back on each
  other so sharply that their directions don't show which side the room is on, `g` asks which way a
  door leads, and `j` only works from the other room.
- A slant is drawn in blocks, a slanted window in `◇`, and a slanted wall whose length is missing in
  dots. plan.txt only explains those if it has a slant.
- A length that isn't longer than its one typed reach is refused at a slant's third question.
- East-west and north-south are separate questions. In each, only *sound* routes give lengths and
  thicknesses. A route isn't sound if it goes in at one door and out at another of a finished room
  that doesn't close that way, however small the gap, or through a doorway that has two widths that
  way. Such a route neither fills in a length nor blocks one.
- If a length stays `?` for want of a sound route that nothing disputes, each mistake on its routes says
  so, however many of them have to be corrected. A gap, a slant or a door with two widths ends "Some
  lengths can't be worked out until this is corrected.", and a door that doesn't line up says that
  they aren't filled in. It has to be out in that length's direction. A gap or a slant doesn't say so
  for its own room's walls, or for a length that sound routes disagree about.
- A side of a finished room counts as a lost length too, even if it's a sum of several `?`, so long as
  all of that room's corners would follow once everything was corrected. A door also counts as costing
  one if it's why a ring is over 10 cm out, and so takes away an "about" area.
- Where sound routes disagree, the lengths that depend on them stay `?`. Those include the width of
  a door that the ring goes through, and whatever follows only by way of its doorways. A door that
  doesn't line up only says that lengths aren't filled in if its rings left some open. If they have
  gaps or doors with two widths, it has to be further out than those add up to.
- A ring that doesn't line up leaves open that direction's missing lengths in each finished room that
  it passes through, unless it comes and goes through one straight wall and they're across that wall.
  It does the same in a room that shares an unmeasured door with one of those. If it needs a missing
  length to be too short, the rings that share a missing length with it are left open too. Rule 8's
  "next to" means just the lengths in this rule and the one before.
- Rooms behind a gap are drawn and placed by the walk as it was measured, from its start to each door.
- A length is more than zero and at most 1,000,000 millimeters or sixteenths of an inch. One that's
  finer than those is refused, and never rounded. A wall's thickness may be zero.
- A letter or a sign that isn't a command begins a length, so Enter refuses a slip such as `l.5`.
  Once a length is begun every letter is part of it, except that `d` and `w` at its very end still
  choose a door or a window. So `3d5` is refused.
- A plan's units can't change once anything has been entered.
- Lengths are along the inside faces of the walls, and areas leave out walls and doorways.
- A door only has to be measured from one side. If both sides are, both numbers are kept, and a
  difference of over 2 cm is pointed out. If neither is, a width that follows on one side is shown on
  both.
- Nothing follows from a room's closing until it's closed, by `c` or by coming back exactly.
- A room has an area once its corners are certain, even if its doors' and windows' places aren't.
  While a ring leaves one of its lengths open, it only has the "about" area that README.md describes.
  A ring isn't out in a direction in which it isn't sound. A door whose two rooms would give it
  different widths counts as a ring.
- A room whose gap is at most 10 cm each way still has an area, marked "about". The gap is shared among
  all the lengths in its direction, in proportion to their sizes. That's for the floor only, which
  starts where the walk does. With a larger gap, or walls that cross once it's shared, the room has no
  area. A room with no area isn't checked for overlaps. Sharing doesn't move the rooms behind, so it
  can make an overlap.
- A finished room *doubles back* if a length runs straight back along the one before it, counting the
  last and the first. It's treated like one whose walls cross, even while lengths are missing. Two
  slants only do that if their reaches are known, and are in exactly the same proportion.
- An unexplained space has different rooms on two opposite sides, and holds a square of more than
  50 cm. So a recess in an outside wall counts, but a notch in one room doesn't. None is reported
  where a room that has no area yet is drawn. For this alone, a room fills the whole rectangle of
  which each slant is the diagonal.
- A wall that ends at a space neither splits it nor takes from it, since its end counts as a side of the
  space there. A wall that runs on along a room hasn't ended, so the space doesn't grow into it. An
  opening of over 50 cm isn't a wall unless it was measured.
- Between two rooms, a wall may be as thick as any thickness that was typed for a doorway between those
  two, in its direction, and as much more as sharing out their gaps moved their floors apart there. A
  thickness that was worked out explains nothing. Where such a wall meets others isn't a space either,
  even if they're out of line.
- A missing length is drawn at a guess. An overlap or a space that depends on one is reported with
  "may", and with no size. So is a space that's in line with a room which could be further that way,
  or bigger, than it's drawn, or with that room's thick wall.
- An overlap or a space also has "may" and no size if its rooms are placed from each other through a
  room whose gap is over 10 cm, and it names that room. Rooms are placed by the doors that they begin
  at. If a missing length leaves it open too, it says that instead, even where a ring through the gap
  decides how that length is drawn.
- Enter alone gives a new room's doorway the thickness of the latest doorway, which the prompt shows.
- The arrow back along the door that a room began at turns it round, if the figure is just past it, and
  the room is empty or its next length goes straight into the room. A slant doesn't, and the first
  room has no such door. Like an edit, that doesn't close an unfinished room.
- A door that a room begins at can't be removed or parted until that room is empty.
- The drawing leaves out a length that it has no space for. The lists have them all.
- Changes are saved within a quarter of a second, and on leaving. If that last save fails, the survey
  is printed. Undo lasts until the program ends.
- Only one run can have a plan open. A folder with a damaged survey.json, or with a plan.txt and no
  survey.json, is refused.
- If something else changes what survey.json holds while the plan is open, even to an empty survey,
  nothing is saved, and the screen says so after the next change. Saving goes on once that file has
  been moved away.
- Leaving checks survey.json even with nothing new to save. If it holds something else, it's left alone,
  the survey is printed, and the exit code is 1. If either file has gone, both are written again.
