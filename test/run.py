#!/usr/bin/env python3
"""Types into the built program, $PROGRAM, on a pseudo-terminal, and checks the plan that it saves."""
import fcntl
import os
import pty
import struct
import subprocess
import termios
import threading
import time

KEYS = str.maketrans({"↑": "\x1b[A", "↓": "\x1b[B", "→": "\x1b[C", "←": "\x1b[D", ";": "\r"})


def pace(folder, keys):
    """Types the keys, in which a semicolon is Enter, then quits and returns the plan."""
    keyboard, terminal = pty.openpty()
    fcntl.ioctl(terminal, termios.TIOCSWINSZ, struct.pack("4H", 24, 80, 0, 0))
    program = subprocess.Popen([os.environ["PROGRAM"], folder], stdin=terminal, stdout=terminal)
    os.close(terminal)

    screen = b""
    while b"Length" not in screen:
        screen += os.read(keyboard, 4096)

    def type_keys():
        left = (keys + "q").translate(KEYS).encode()
        while left:
            left = left[os.write(keyboard, left):]

    # The screen has to be read while the keys are typed, or both sides would fill up and wait.
    started = time.monotonic()
    threading.Thread(target=type_keys, daemon=True).start()
    try:
        while os.read(keyboard, 65536):
            pass
    except OSError:
        pass  # On Linux, this is how a read says that the program has closed the terminal.

    assert program.wait() == 0
    print(f"{folder}: {len(keys)} keys in {time.monotonic() - started:.1f} s")
    with open(f"{folder}/plan.txt", encoding="utf-8") as file:
        return file.read()


# A small flat, in two sittings.
pace("flat", "nHall;5.6;↓1.4;←0.6;d0.8;?;↑?;c")
plan = pace("flat", "gg0.12;nKitchen;0.6;↓2.4;←1;w1.2;0.8;↑2.43;→?;c")
assert "7.84 m²" in plan and "about 7.24 m²" in plan, plan
assert "Kitchen doesn't close: it ends 0.03 m north of its start." in plan, plan

# A corridor with 60 rooms along it, each of another depth, and with two lengths left out.
corridor = "?;↓2;←" + "1.1;d0.8;1.2;" * 60 + "↑2;c"
rooms = "".join(f"gg0.1;1;↓3.{n:02};←1;w1;1;↑?;→?;c\tb" for n in range(60))
plan = pace("hotel", corridor + rooms)
assert "965.10 m²" in plan and "TO CHECK" not in plan, plan

# One room with 150 steps, in which every length is missing and depends on all of the others.
plan = pace("stairs", "→?;↓?;" * 150 + "←?;↑?;c")
assert "lengths missing" in plan and "TO CHECK" not in plan, plan

# A corridor with 40 rooms that are each joined to the one before, by a wall of unknown thickness.
# One of the corridor's walls is 1 cm too long, and then it's corrected.
corridor = "124;↓2;←1.11;d0.8;1.2;" + "1.1;d0.8;1.2;" * 39 + "↑2;c"
room = "gg0.1;1;↓1;d0.8;1.2;←3;↑1.2;d0.8;1;→?;c"
plan = pace("terrace", corridor + room + "\tb" + (room + "  j;;\tb") * 39)
assert plan.count("wall ? thick") == 2 * 39 and "about 608.01 m²" in plan, plan
assert "0.01 m west of its start. Some lengths can't be worked out until this is corrected." in plan
plan = pace("terrace", "\tfffe1.1;")
assert plan.count("wall (0.10) thick") == 2 * 39 and "TO CHECK" not in plan, plan

# The same rooms with walls of 0.6 that are measured, but every fourth one 1 cm too thick. Those
# ten rings run through each other, so they're 10 cm out in all.
corridor = "144;↓2;←" + "1.35;d0.8;1.45;" * 40 + "↑2;c"
joins = "".join(f"{room}  j;{0.61 if n % 4 == 0 else 0.6};\tb" for n in range(39))
plan = pace("castle", corridor + room + "\tb" + joins)
assert plan.count("doesn't line up") == 10 and "about 648.00 m²" in plan, plan
assert "lengths missing" not in plan and "an unexplained space" not in plan, plan

# The same again with every length measured, so that those centimeters cost nothing. Then one wall is
# made 21 mm too thick.
room_in_full = room.replace("→?;c", "→1.2;")
joins = "".join(f"{room_in_full}  j;{0.61 if n % 4 == 0 else 0.6};\tb" for n in range(39))
plan = pace("keep", corridor + room_in_full + "\tb" + joins)
assert "648.00 m²" in plan and "about" not in plan and "TO CHECK" not in plan, plan
plan = pace("keep", "  t0.621;")
assert plan.count("doesn't line up") == 1 and "0.021 m" in plan, plan

# A bay and a cut corner, whose length is then mistyped.
plan = pace("bay", "0.65;ws↑1;?;0.6;w1.1;ws↓1;?;0.6;0.65;↓2.2;s←1.13;?;?;←3.2;↑3;c")
assert "12.82 m²" in plan and "south-west  wall    1.13  (0.80) west, (0.80) south" in plan, plan
plan = pace("bay", "bbe1.2;;;")
assert "its south-west slant is 1.2, but the other lengths make it 1.131 m." in plan, plan

# One room with 150 teeth, each as long as a length can be, and a gap of 1 cm.
plan = pace("saw", "s↑?;3;1000;s↓?;3;1000;" * 150 + "↓1;←900.01;↑1;c")
assert "about 450902.50 m²  ends 0.01 m west of its start" in plan and "TO CHECK" not in plan, plan

# A corridor with 40 rooms in a chain of rings. Each has a cut corner whose reach comes from its ring,
# and whose length is 5 cm too long. Each that is reported cuts the ring that would check the next.
corridor = "124;↓2;←" + "1.1;d0.8;1.2;" * 40 + "↑2;c"
cut = "gg0.1;0.4;s↓0.9;?;?;↓0.4;d0.8;1.2;←?;↑1.2;d0.8;1;→1.2;c"
plan = pace("crescent", corridor + room + "\tb" + (cut + "  j;0.1;\tb") * 39)
assert plan.count("but the other lengths make it 0.849 m.") == 20 and "about 433.40 m²" in plan, plan

# A room that's left out, with 30 rooms to its west and one to its east. Each of the 30 is walked from
# the wrong end of a door in its corner, which is then turned round.
hall = "d0.8;6.8;d0.8;0.2;↓1.5;←8.6;↑1.5;"
stack = "g0.1;→↑2;→d0.8;1.9;↓2;←?;cbbbbb←ff"
plan = pace("tower", hall + "g" + stack * 30 + "\tgg0.1;1.8;↑62.9;→2.8;↓62.9;←0.2;")
assert plan.count("an unexplained space") == 1 and "194.99 m², 3.10 m by 62.90 m" in plan, plan
assert "double back" not in plan and "351.02 m²" in plan, plan
