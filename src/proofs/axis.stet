// What it means for an axis to say nothing that its survey doesn't.
part of axis

// Returns where a filling puts a line.
pub spec fn Axis.place(self, guess: Filling, line: Int) -> Int { place_in(@lines, guess, line) }

spec fn place_in(lines: [Line], guess: Filling, index: Int) -> Int {
  line = lines.get(index) else return 0
  guess.at(line.room, line.point)
}

spec fn Axis.is_in(self, line: Int, room: Size) -> Bool {
  @lines.get(line) is some(found) and found.room == room
}

// Says whether there's such a line, in a room that isn't open.
pub spec fn Axis.is_usable(self, line: Int) -> Bool {
  @lines.get(line) is some(found) and not @open_rooms.has(found.room)
}

pub spec fn Axis.is_usable_tie(self, tie: Tie) -> Bool {
  @is_usable(tie.from) and @is_usable(tie.to) and not @uneven_doorways.has(tie.doorway)
}

pub spec fn Axis.restates(self, paced: Survey) -> Bool {
  @walks.size == paced.rooms.size
    and @restates_rooms(paced)
    and (every tie in @ties {
      if @is_usable_tie(tie) { @restates_doorway(paced, tie) }
    })
    and every span in @spans {
      if @is_usable(span.low) and @is_usable(span.high) { @restates_blank(paced, span) }
    }
}

// Covers the rooms that have been added so far.
spec fn Axis.restates_rooms(self, paced: Survey) -> Bool {
  @walks.size <= paced.rooms.size
    and (every room in @open_rooms { room < @walks.size })
    and (every line in @lines { line.room < @walks.size and line.mark.anchor < @lines.size })
    and (every room, walk in @walks {
      walk.size == paced.rooms[room].legs.size + 1
        and @open_rooms.has(room) == not is_sound_room(paced, @is_east_west, @barred, room)
        and every line in walk { @is_in(line, room) }
    })
    and every guess: Filling {
      if guess.keeps_sound_rooms(paced, @is_east_west, @barred) {
        @keeps_stretches(guess) and @keeps_walks(guess)
      }
    }
}

pub spec fn Axis.keeps_stretches(self, guess: Filling) -> Bool {
  every index, line in @lines {
    @open_rooms.has(line.room)
      or @place(guess, index) == @place(guess, line.mark.anchor) + line.mark.offset
  }
}

spec fn Axis.keeps_walks(self, guess: Filling) -> Bool {
  every room, walk in @walks {
    @open_rooms.has(room)
      or every point, line in walk { @place(guess, line) == guess.at(room, point) }
  }
}

pub spec fn Axis.restates_doorway(self, paced: Survey, tie: Tie) -> Bool {
  is_sound_doorway(paced, @is_east_west, @barred, tie.doorway) and every guess: Filling {
    if guess.keeps_sound_rooms(paced, @is_east_west, @barred)
        and guess.keeps_doorway(paced, @is_east_west, tie.doorway) {
      @place(guess, tie.to) - @place(guess, tie.from) == tie.distance
    }
  }
}

pub spec fn Axis.restates_blank(self, paced: Survey, span: Span) -> Bool {
  is_missing(paced, @is_east_west, @barred, span.blank)
    and span.least == least_size(span.blank)
    and every guess: Filling {
      if guess.keeps_sound_rooms(paced, @is_east_west, @barred) {
        @place(guess, span.high) - @place(guess, span.low)
          == guess.size_of(paced, @is_east_west, span.blank)
      }
    }
}

spec fn Outline.is_of(self, room: Size, legs: Int) -> Bool {
  @walk.size == legs + 1
    and (every line in @walk { line < @lines.size })
    and every line in @lines { line.room == room and line.mark.anchor < @lines.size }
}

// Says whether the walk runs from the first line to the last, and each is marked from an earlier
// one.
spec fn Outline.is_in_order(self) -> Bool {
  @walk.first() == 0
    and @walk.last() is some(last)
    and last == @lines.size - 1
    and every index, line in @lines { line.mark.anchor <= index }
}

spec fn Outline.is_true_of(self, guess: Filling, room: Size) -> Bool {
  (every point, line in @walk { place_in(@lines, guess, line) == guess.at(room, point) })
    and every index, line in @lines {
      place_in(@lines, guess, index) == place_in(@lines, guess, line.mark.anchor) + line.mark.offset
    }
}
