WALKING A ROOM
  arrows     Face that way. Turning marks a corner.
  3.45 Enter Walk a wall of that length. Type ? if you can't measure it.
  d  w       Make the next length a door or a window.
  s          Begin a slant, for a bay or a cut corner. See below.
  c          Close the room, which fills in the lengths that follow, or shows
             the gap. An exact walk closes itself. Press c twice to reopen it.
  n          Name the room.

SLANTS
  Press s and the arrow for the side that it goes toward, or w first for a
  window. Type its length along the wall, how far it reaches the way you face,
  and how far it reaches to that side. Afterwards you face as before.
  Any two of the three are enough, and the other can be ?. A room's only cut
  corner needs none, if you measure all of the other walls.
  For a bay, measure each slant along the wall, and how deep the bay is. Going
  east, this is one that's 0.6 deep, with slants of 1 and a front of 1.1:
    w s ↑ 1 Enter ? Enter 0.6 Enter
    w 1.1 Enter
    w s ↓ 1 Enter ? Enter 0.6 Enter

DOORS
  g          Go through the door behind you, or else walk up to one.
  Space      Walk on to the room's next door.
  j          Join this door to one that's already drawn, or part them.
  t          Change the thickness of the wall at this door.
  Tab        Jump to the next room.
  From a door in a corner, press the arrow toward that corner, and then the one
  along the side wall. If you forgot, step back to the door and press it then.

CORRECTING
  b  f       Step back or forward. A new length goes in where you stand.
  e  x       Edit or remove the length behind you.
  u  r       Undo or redo.

LOOKING
  z          Zoom in on this room, or out to the whole plan.
  p          Read the text plan, with every length and all that needs checking.
  q          Quit. Your work is saved as you go.

MARKS
  3.45 was measured, (3.45) was worked out, and ? doesn't follow from the rest.
