WALKING A ROOM
  arrows     Face that way. Turning marks a corner.
  3.45 Enter Walk a wall of that length. Type ? if you can't measure it.
  d  w       Make the next length a door or a window.
  c          Close the room, which fills in the lengths that follow, or shows
             the gap. An exact walk closes itself. Press c twice to reopen it.
  n          Name the room.

DOORS
  g          Go through the door behind you, or else walk up to one.
  Space      Walk on to the room's next door.
  j          Join this door to one that's already drawn, or part them.
  t          Change the thickness of the wall at this door.
  Tab        Jump to the next room.

CORRECTING
  b  f       Step back or forward. A new length goes in where you stand.
  e  x       Edit or remove the length behind you.
  u  r       Undo or redo.

LOOKING
  z          Zoom in on this room, or out to the whole plan.
  p          Read the text plan, with every length and all that needs checking.
  q          Quit. Your work is saved as you go.

MARKS
  3.45 was measured, (3.45) was worked out, and ? doesn't follow from the rest.
