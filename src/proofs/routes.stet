// What it means for a filling to fit the routes that aren't in doubt.
part of routes

// Says whether a filling fits the sound rooms and doorways, apart from those that were set aside.
pub spec fn Routes.allow(self, paced: Survey, guess: Filling) -> Bool {
  @doubts.allow_in_survey(paced, @axis, guess)
}

spec fn Doubts.allow_in_survey(self, paced: Survey, along: Axis, guess: Filling) -> Bool {
  is_east_west = along.is_east_west
  guess.keeps_sound_rooms(paced, is_east_west, along.barred)
    and (every index in 0..paced.doorways.size {
      if is_sound_doorway(paced, is_east_west, along.barred, index) and not @doorways.has(index) {
        guess.keeps_doorway(paced, is_east_west, index)
      }
    })
    and every index, span in along.spans {
      if @trust(along, index) and is_missing(paced, is_east_west, along.barred, span.blank) {
        guess.size_of(paced, is_east_west, span.blank) >= least_size(span.blank)
      }
    }
}

// Says the same of the axis's stretches, ties and spans.
spec fn Doubts.allow(self, along: Axis, guess: Filling) -> Bool {
  along.keeps_stretches(guess)
    and (every tie in along.ties {
      if along.is_usable_tie(tie) and not @doorways.has(tie.doorway) {
        along.place(guess, tie.to) - along.place(guess, tie.from) == tie.distance
      }
    })
    and every index, span in along.spans {
      if @trust(along, index) {
        along.place(guess, span.high) - along.place(guess, span.low) >= span.least
      }
    }
}

spec fn Doubts.trust(self, along: Axis, index: Int) -> Bool {
  span = along.spans.get(index) else return false
  group = along.span_groups.get(index) else return false
  not @groups.has(group) and along.is_usable(span.low) and along.is_usable(span.high)
}

spec fn places_of(along: Axis, guess: Filling) -> Places {
  claim every line: Size { (result.at.get(line) else 0) == along.place(guess, line) }

  Places { at: range_list(0, along.lines.size).map(line => along.place(guess, line)) }
}

spec fn are_true_of(marks: [Mark], along: Axis, guess: Filling) -> Bool {
  every line, mark in marks {
    if along.is_usable(line) {
      along.place(guess, line) == along.place(guess, mark.anchor) + mark.offset
    }
  }
}

spec fn Settled.is_true_of(self, along: Axis, guess: Filling) -> Bool {
  are_true_of(@marks, along, guess) and @answer.is_true_of(places_of(along, guess))
}
