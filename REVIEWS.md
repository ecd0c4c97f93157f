# Reviews

## 2027-01-09, at e798549
Three bugs, all in what TO CHECK tells. I saw no wrong length or area, no lost work and no panic.

### What I tried
- The ticket's seven cases, typed into the built program. All pass.
- 50,000 made-up homes with rings, cut corners, missing lengths and mistakes of 5 mm to 25 cm, through
  a caller that isn't committed. Lengths and areas were the same from two walks. For 20,000, they were
  also compared with the true home before the mistakes, and with the build from before the 2 cm limit.
- 600 sessions of random keys at three screen sizes. Each reopened to the same plan.
- A survey.json that's cut short, has an unknown field, is a link, or is replaced while it's open. A
  second run, a folder that's moved, and a terminal that's closed straight after a length.
- Lengths of 1 mm and 1 km, names in Chinese and emoji, and 100 rooms in a chain of rings.

The keys below are for a new plan in meters. ⏎ is Enter, and spaces are only there for reading.

### Bug 1: a 1 cm gap costs a room its area, and TO CHECK is empty
    n Hall⏎ 1⏎ d 0.8⏎ 5.5⏎ d 0.8⏎ 1⏎ ↓ 1.5⏎ ← 9.11⏎ ↑ 1.5⏎ c
    g g 0.1⏎ n A⏎ 1⏎ ↑ 3⏎ → 2.7⏎ ↓ 1⏎ d 0.8⏎ 1.2⏎ ← 0.9⏎
    g g 0.1⏎ n B⏎ 1⏎ → ?⏎ w 1⏎ ?⏎ ↓ 1⏎ d 0.8⏎ 1.2⏎ ← ?⏎ w 1⏎ ?⏎ ↑ 1.2⏎ c
    Tab g g 0.1⏎ n C⏎ 1⏎ ↑ 1.2⏎ d 0.8⏎ 1⏎ → 2.8⏎ ↓ 3⏎ ← 1⏎ Space Space j ⏎ 0.1⏎

**The right answer** has Hall's gap in TO CHECK, saying that lengths can't be worked out until it's
corrected. With 9.1 for Hall's 9.11, the ring makes B 3.40 wide, B is 10.20 m², and the total is
40.35 m². So that centimeter is all that keeps the length of B's north and south sides from being worked
out, and the ticket and rule 15 say that TO CHECK tells of that "however small it is".

**The program** gives B "lengths missing" and a total of "about 30.16 m²  without 1 room", with no
TO CHECK and no red line. The gap is only noted beside Hall's area, like a harmless one. Before the
2 cm limit, TO CHECK had a line for it. If B's north side is a single `?` with no window, the line is
there today, with its sentence.

### Bug 2: a 50 cm mistake is told only as 1 cm
    n Hall⏎ 1⏎ d 0.8⏎ 2⏎ d 0.8⏎ 1⏎ ↓ 1.5⏎ ← 5.6⏎ ↑ 1.5⏎
    g g 0.1⏎ n A⏎ 1⏎ ↑ 3⏎ → 2.7⏎ ↓ 1⏎ d ?⏎ 1.2⏎ ← 0.9⏎ c
    Tab g g 0.1⏎ n B⏎ 1⏎ ↑ 1.7⏎ d ?⏎ 1⏎ → 2.8⏎ ↓ 3⏎ ← 1⏎ c Space Space j ⏎ 0.11⏎

This is the ticket's first flat, with the door between A and B unmeasured and B's 1.2 mistyped as 1.7.

**The right answer** tells of the 0.50 m north-south, and says that lengths aren't filled in (rules 14
and 15). The program does both if the last wall is 0.1: "in A it's at least 0.50 m south of where it
should be. No missing lengths can make up for that, …".

**The program** leaves the door's width `?`, and gives both A and B "lengths missing". The only line is
"The door from B to A doesn't line up: in A it's 0.01 m east of where it should be." That's the wrong
size and direction to go back for, and looks like the tape's error. The centimeter itself costs
nothing: with 1.2 and a wall of 0.11, every area is there and there's nothing to check. The words were
the same before the 2 cm limit. NOTES.md asks whether such a line should mention the lost lengths, but
not that it can hide a mistake of any size.

### Bug 3 (minor): a harmless 1 cm line stays
    n Hall⏎ 1⏎ d 0.8⏎ 2⏎ d 0.8⏎ 1⏎ ↓ 1.5⏎ ← 5.6⏎ ↑ 1.5⏎
    g g 0.1⏎ n A⏎ 1⏎ ↑ 3⏎ → 2.7⏎ ↓ 1⏎ d 0.8⏎ 1.2⏎ ← 0.9⏎
    Tab g g ?⏎ n B⏎ 1⏎ ↑ ?⏎ d 0.81⏎ ?⏎ → 2.8⏎ ↓ 3⏎ ← 1⏎ c Space Space j ⏎ 0.11⏎

**The right answer,** by the ticket, has no TO CHECK. The line gives 1 cm, the widths are 1 cm apart,
and it says neither "at least" nor that lengths are held up. None is: with 0.8 and 0.1, the same ones
are `?`. Nothing that was measured puts either end of the door over 1 cm out.

**The program** lists "The door from B to A doesn't line up: in A it's 0.01 m east of where it should
be. It's 0.81 wide in B, but 0.8 in A."

### For the owner to decide
NOTES.md names the first three.
- **A small gap can cost a wall's thickness with nothing in TO CHECK,** against rule 15. In bug 1, make
  B's north and south sides 3.6 each, and leave the thickness unmeasured at both of B's doors. With
  9.1 both are (0.00). With 9.11 both are `?`, and there's no TO CHECK. It takes walls of no thickness,
  so it should be rare.
- **Walls that cross by meters are told as a 1 cm gap.** `2⏎ ↓ 4⏎ → 2⏎ ↑ 2⏎ ← 4.01⏎ ↑ 2⏎ c` has no area,
  and its only line is "Room 1 doesn't close: it ends 0.01 m west of its start." The crossing is only
  told once that centimeter is corrected.
- **Some lines of 2 cm or less stay without saying why.** They're rare: 21 in the 20,000 homes,
  counting those like bug 3. Of those, 17 were in homes where the mistakes had cost a length.
- **Whether a centimeter is listed can depend on the walk.** In 280 of the 20,000 homes, one walk had a
  gap or a door to check and another had none. In those that I read, one walk's line said "at least", or
  it added a room's small gap to a door's. Both lines stay by the ticket.
- **The screen shows four red lines at most, and doesn't say that there are more.** With that many, each
  is cut to one row, which at 80 columns loses the words about lengths. `p` shows them all.
