# Reviews

## 2027-01-09, at e798549
Three bugs, all in what TO CHECK tells. I saw no wrong length or area, no lost work and no panic.

### What I tried
- The ticket's seven cases, typed into the built program. All pass.
- 50,000 made-up homes with rings, cut corners, missing lengths and mistakes of 5 mm to 25 cm, through
  a caller that isn't committed. Lengths and areas were the same from two walks. For 20,000, they were
  also compared with the true home before the mistakes, and with the build from before the 2 cm limit.
- 600 sessions of random keys at three screen sizes. Each reopened to the same plan.
- A survey.json that's cut short, has an unknown field, is a link, or is replaced while it's open. A
  second run, a folder that's moved, and a terminal that's closed straight after a length.
- Lengths of 1 mm and 1 km, names in Chinese and emoji, and 100 rooms in a chain of rings.

The keys below are for a new plan in meters. ⏎ is Enter, and spaces are only there for reading.

### Bug 1: a 1 cm gap costs a room its area, and TO CHECK is empty
    n Hall⏎ 1⏎ d 0.8⏎ 5.5⏎ d 0.8⏎ 1⏎ ↓ 1.5⏎ ← 9.11⏎ ↑ 1.5⏎ c
    g g 0.1⏎ n A⏎ 1⏎ ↑ 3⏎ → 2.7⏎ ↓ 1⏎ d 0.8⏎ 1.2⏎ ← 0.9⏎
    g g 0.1⏎ n B⏎ 1⏎ → ?⏎ w 1⏎ ?⏎ ↓ 1⏎ d 0.8⏎ 1.2⏎ ← ?⏎ w 1⏎ ?⏎ ↑ 1.2⏎ c
    Tab g g 0.1⏎ n C⏎ 1⏎ ↑ 1.2⏎ d 0.8⏎ 1⏎ → 2.8⏎ ↓ 3⏎ ← 1⏎ Space Space j ⏎ 0.1⏎

**The right answer** has Hall's gap in TO CHECK, saying that lengths can't be worked out until it's
corrected. With 9.1 for Hall's 9.11, the ring makes B 3.40 wide, B is 10.20 m², and the total is
40.35 m². So that centimeter is all that keeps the length of B's north and south sides from being worked
out, and the ticket and rule 15 say that TO CHECK tells of that "however small it is".

**The program** gives B "lengths missing" and a total of "about 30.16 m²  without 1 room", with no
TO CHECK and no red line. The gap is only noted beside Hall's area, like a harmless one. Before the
2 cm limit, TO CHECK had a line for it. If B's north side is a single `?` with no window, the line is
there today, with its sentence.

### Bug 2: a 50 cm mistake is told only as 1 cm
    n Hall⏎ 1⏎ d 0.8⏎ 2⏎ d 0.8⏎ 1⏎ ↓ 1.5⏎ ← 5.6⏎ ↑ 1.5⏎
    g g 0.1⏎ n A⏎ 1⏎ ↑ 3⏎ → 2.7⏎ ↓ 1⏎ d ?⏎ 1.2⏎ ← 0.9⏎ c
    Tab g g 0.1⏎ n B⏎ 1⏎ ↑ 1.7⏎ d ?⏎ 1⏎ → 2.8⏎ ↓ 3⏎ ← 1⏎ c Space Space j ⏎ 0.11⏎

This is the ticket's first flat, with the door between A and B unmeasured and B's 1.2 mistyped as 1.7.

**The right answer** tells of the 0.50 m north-south, and says that lengths aren't filled in (rules 14
and 15). The program does both if the last wall is 0.1: "in A it's at least 0.50 m south of where it
should be. No missing lengths can make up for that, …".

**The program** leaves the door's width `?`, and gives both A and B "lengths missing". The only line is
"The door from B to A doesn't line up: in A it's 0.01 m east of where it should be." That's the wrong
size and direction to go back for, and looks like the tape's error. The centimeter itself costs
nothing: with 1.2 and a wall of 0.11, every area is there and there's nothing to check. The words were
the same before the 2 cm limit. NOTES.md asks whether such a line should mention the lost lengths, but
not that it can hide a mistake of any size.

### Bug 3 (minor): a harmless 1 cm line stays
    n Hall⏎ 1⏎ d 0.8⏎ 2⏎ d 0.8⏎ 1⏎ ↓ 1.5⏎ ← 5.6⏎ ↑ 1.5⏎
    g g 0.1⏎ n A⏎ 1⏎ ↑ 3⏎ → 2.7⏎ ↓ 1⏎ d 0.8⏎ 1.2⏎ ← 0.9⏎
    Tab g g ?⏎ n B⏎ 1⏎ ↑ ?⏎ d 0.81⏎ ?⏎ → 2.8⏎ ↓ 3⏎ ← 1⏎ c Space Space j ⏎ 0.11⏎

**The right answer,** by the ticket, has no TO CHECK. The line gives 1 cm, the widths are 1 cm apart,
and it says neither "at least" nor that lengths are held up. None is: with 0.8 and 0.1, the same ones
are `?`. Nothing that was measured puts either end of the door over 1 cm out.

**The program** lists "The door from B to A doesn't line up: in A it's 0.01 m east of where it should
be. It's 0.81 wide in B, but 0.8 in A."

### For the owner to decide
NOTES.md names the first three.
- **A small gap can cost a wall's thickness with nothing in TO CHECK,** against rule 15. In bug 1, make
  B's north and south sides 3.6 each, and leave the thickness unmeasured at both of B's doors. With
  9.1 both are (0.00). With 9.11 both are `?`, and there's no TO CHECK. It takes walls of no thickness,
  so it should be rare.
- **Walls that cross by meters are told as a 1 cm gap.** `2⏎ ↓ 4⏎ → 2⏎ ↑ 2⏎ ← 4.01⏎ ↑ 2⏎ c` has no area,
  and its only line is "Room 1 doesn't close: it ends 0.01 m west of its start." The crossing is only
  told once that centimeter is corrected.
- **Some lines of 2 cm or less stay without saying why.** They're rare: 21 in the 20,000 homes,
  counting those like bug 3. Of those, 17 were in homes where the mistakes had cost a length.
- **Whether a centimeter is listed can depend on the walk.** In 280 of the 20,000 homes, one walk had a
  gap or a door to check and another had none. In those that I read, one walk's line said "at least", or
  it added a room's small gap to a door's. Both lines stay by the ticket.
- **The screen shows four red lines at most, and doesn't say that there are more.** With that many, each
  is cut to one row, which at 80 columns loses the words about lengths. `p` shows them all.

## 2027-01-09, at 51b3960
Six more bugs, of which the last three are minor. No code has changed since the review above, so its
three are still open. I saw no panic and nothing slow.

### What I tried
The review above looked mostly at gaps and doors, so I looked at spaces, the drawing, slips in a walk,
and leaving the program. All of it went through the built program.
- 3,600 made-up flats with one room left out, and 2,000 whose walls are all 0.6 thick and measured.
- 17,500 flats with lengths left out or rooms unfinished, each compared with its fully measured plan.
- 19,000 flats of up to 40 rooms with cut corners, wrong turns and lengths up to 100 times out, just
  for panics and time. The slowest took 0.06 s.
- Doors in corners, walks that double back, shafts, bays, and half-walked rooms.
- A survey.json that's replaced, cut short or deleted after the last change, and odd folder names.
- In a real terminal: feet, pasting, Backspace in a name, the help and plan pages, and shrinking to 1 by 1.

The keys are written as above.

### Bug 4: a door in a corner gives a wrong length, with no warning
    n Hall⏎ 3⏎ d 0.8⏎ 1⏎ ↓ 1.5⏎ ← 4.8⏎ ↑ 1.5⏎
    g g 0.1⏎ n A⏎ ↑ 3⏎ ← 2.8⏎ ↓ 3⏎ → ?⏎ c

A's door is in its south-east corner. The screen says "Follow its wall either way", so she goes north up
the east wall, and doesn't press → first to get to that end of the door.

**The right answer** is (2.00) for the last wall, as it is with that →, or else "The walls of A cross or
double back." As entered, that wall runs the whole length of the door, and the door then runs back over it.

**The program** fills in (3.60) for a wall of a room that's 2.8 wide, gives A its area, and has no
TO CHECK. It draws A 0.8 too far west, with its door outside it, against rule 5. A wall that doubles back
after `x` isn't told either: `4⏎ ↓ 1⏎ ← 1⏎ b x f ↓ 3⏎ ← 3⏎ ↑ 3⏎` lists east 4 and then west 1, with
nothing to check.

### Bug 5: work is lost if survey.json changes after the last edit, and the program says that it's saved
1. Type the first line of README.md's first plan, quit, and keep a copy of survey.json.
2. Open the plan again, type the Kitchen without the `q`, and wait a second.
3. Put the copy back, as a sync tool or a restored backup might. Press `Tab b z`, wait, and press `q`.

**The right answer,** by NOTES.md, is that the screen says that something else changed survey.json, and
that the survey is printed on leaving (and see rule 7). That's what happens if one more length is typed
before the `q`.

**The program** shows no warning, prints "The plan is saved as plan.txt", and exits with 0. The next run
opens the old survey and rewrites plan.txt, so the Kitchen is then in neither file. If survey.json is cut
short or deleted in step 3, leaving is just as quiet, and the next run refuses the folder.

### Bug 6: a 1.1 m shaft in the middle of the flat isn't pointed out
    n A⏎ 3⏎ ↓ 1⏎ d 0.8⏎ 0.7⏎ ← 0.5⏎ ↓ 0.5⏎ ← 2.5⏎ ↑ 3⏎
    g g 0.1⏎ n B⏎ 1⏎ → 3⏎ ↓ 3⏎ ← 1⏎ d 0.8⏎ 0.7⏎ ↑ 0.5⏎ ← 0.5⏎ ↑ 0.7⏎
    g g 0.1⏎ n C⏎ 1⏎ ↓ 3⏎ ← 3⏎ ↑ 1⏎ d 0.8⏎ 0.7⏎ → 0.5⏎ ↑ 0.5⏎ → 0.7⏎
    g g 0.1⏎ n D⏎ 1⏎ ← 3⏎ ↑ 3⏎ → 2.5⏎ ↓ 0.5⏎ → 0.5⏎ ↓ 0.7⏎

Four rooms meet at a chimney stack, which takes 0.5 by 0.5 from a corner of each.

**The right answer** is an unexplained space of about 1.21 m², 1.10 m by 1.10 m. It has different rooms
on all sides and holds a square of more than 50 cm, which is what NOTES.md asks for.

**The program** draws the hole, but has no hatching and no TO CHECK. With corners of 0.6 it finds the
space. A wall that ends at a space can also cut it in two or more: of 1,475 left-out rooms that were
reported against an outside wall, 375 got from two to five lines, each with a part of the size.

### Bug 7 (minor): a space that depends on a `?` is stated with a size, and isn't there
    n Hall⏎ 1⏎ d 0.8⏎ 2.46⏎ d 0.8⏎ 1⏎ ↓ 1.5⏎ ← 5.98⏎ ↑ 1.5⏎ c
    g g 0.1⏎ n A⏎ 1⏎ ↑ 3⏎ → 2.7⏎ ↓ 1⏎ d 0.8⏎ 1.2⏎ ← 0.9⏎
    g g ?⏎ n B⏎ 1⏎ → 2.8⏎ ↓ 3⏎ ← 1⏎ d 0.8⏎ 1⏎ ↑ 1.2⏎ g j ⏎ 0.1⏎

**The right answer** is "There may be an unexplained space between A and B. A missing length leaves that
open." The wall between them stays `?` because of Hall's 8 cm gap, and NOTES.md gives "may" and no size
to a space that depends on a missing length. The program does say that with 2.5 for the 2.46.

**The program** says "There's an unexplained space between A and B: about 1.68 m², 0.56 m by 3.00 m."
With the 2.46 corrected to 2.38, the wall is (0.48), and there's no space.

### Bug 8 (minor): where measured thick walls meet a little out of line, that's called a space
    n A⏎ 3⏎ ↓ 1⏎ d 0.8⏎ 1⏎ ← 1⏎ d 0.8⏎ 1.2⏎ ↑ 1⏎ d 0.8⏎ 1⏎
    Space g 0.6⏎ n B⏎ 1⏎ → 3⏎ ↓ 1⏎ d 0.8⏎ 1⏎ ← 1⏎ d 0.8⏎ 1.2⏎ ↑ 1⏎
    Space Space Space g 0.6⏎ n C⏎ 1⏎ ↓ 2.8⏎ ← 2.8⏎ ↑ 1⏎ d 0.8⏎ 1⏎ → 1⏎
    Space Space g 0.6⏎ n D⏎ 1⏎ ← 3.2⏎ ↑ 2.8⏎ → 1.2⏎ d 0.8⏎ 1.2⏎ ↓ 1⏎ Space Space j ⏎ 0.6⏎
    Tab g g 0.1⏎ n W⏎ 4.4⏎ ← 2⏎ ↑ 6.2⏎ → 2⏎ ↓ 1⏎
    Tab Tab g g 0.1⏎ n E⏎ 1⏎ → 2⏎ ↓ 6.2⏎ ← 2⏎ ↑ 4.4⏎

**The right answer** has no TO CHECK. All four walls were typed as 0.6, and by NOTES.md, where such walls
meet isn't a space. There's none if the wall between C and D is in line with the one between A and B.

**The program** says "There's an unexplained space between W and E: 0.48 m², 0.80 m by 0.60 m." Those two
rooms are about 3 m from it. This happened in 2 of the 2,000 flats.

### Bug 9 (minor): a half-walked room's length is written in its neighbor
    n Hall⏎ 1⏎ d 0.8⏎ 3⏎ ↓ 1.5⏎ ← 4.8⏎ ↑ 1.5⏎ g g 0.1⏎ n A⏎ → 2.5⏎ ↑ 2.9⏎

**The right answer** has the 2.5 on A's side of the wall, or leaves it out.

**The program** writes it inside Hall, in plan.txt too, so Hall's wall of 3 reads `2.5 3`. The lists are
right.

### For the owner to decide
README.md or NOTES.md names each of these.
- **One room with no area hides all of the space beside it.** These keys leave a hole 2.5 wide between
  WC and B, and there's no TO CHECK, not even with "may". WC's width is measured, so it can't fill the
  hole. With 3 for its `?`, the space is 7.50 m².

      n Hall⏎ 1⏎ d 0.8⏎ 1⏎ d 0.8⏎ 3.6⏎ d 0.8⏎ 1⏎ ↓ 1.5⏎ ← 9⏎ ↑ 1.5⏎
      g g 0.1⏎ n A⏎ 1⏎ ↑ 3⏎ → 2.4⏎ ↓ 3⏎ ← 0.6⏎
      Tab g g 0.1⏎ n WC⏎ 0.3⏎ ↑ ?⏎ → 1.2⏎ ↓ ?⏎ ← 0.1⏎ c
      Tab g g 0.1⏎ n B⏎ 1⏎ ↑ 3⏎ → 2.8⏎ ↓ 3⏎ ← 1⏎

  Where a space is still reported while a room has no area, it can be too small, and doesn't say so. That
  was so in 44 of the 17,500 flats, such as 2.15 m² for 7.98 m².
- **The open air between two bays is an unexplained space.** Two rooms side by side, each with README.md's
  bay of 0.6, get a line in TO CHECK that no measurement will clear.
- **A thickness that's accepted with Enter looks measured.** After a doorway of 0.6, Enter alone lists the
  next as "wall 0.6 thick", with no parentheses, and that explains away the 0.6 between those two rooms.
