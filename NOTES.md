# Notes

## Open questions
- **Slanted walls.** The spec speaks of corners but not of angles. Every corner is a right angle,
  since a tape alone doesn't give an angle. A bay or a cut corner has to be walked as steps.
- **What "fits" means when measurements disagree.** Missing lengths that depend on each other are
  settled together. If no values satisfy all of their rooms and doorways, none of them is filled in,
  and the disagreement is shown. East-west and north-south lengths are separate questions, so a gap
  in one direction doesn't stop a length in the other from being filled in.

## Rules that must always hold
1. What I measured stays exactly as I typed it, until I change it myself.
2. A length that I didn't measure never looks like one that I did.
3. A missing length is filled in only when just one value fits.
4. A room that doesn't close tells me how big its gap is, and in which direction.
5. The room behind a door starts at that door, on the other side of the wall.
6. A room's area is the area of its floor, and floor that two rooms both claim is pointed out.
7. I never lose my work, and a file that the program can't read is never overwritten.
