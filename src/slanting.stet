// Entering or editing a slant, which takes three answers and is recorded as one change.
part of app

// A slant's numbers, in the order that they're asked for.
pub type Number = length | ahead | aside

// A slant whose numbers are being asked for. `edited` is where it is, if it's already in the walk.
pub data Draft {
  heading: Heading,
  part: Part,
  length: Text?,
  slant: Slant,
  edited: Spot? = none,
  asked: Number = :length,
}

pub fn Draft.leg(self) -> Leg {
  Leg { heading: @heading, part: @part, length: @length, slant: @slant }
}

// Returns what the number that's being asked for is so far.
pub fn Draft.number(self) -> Text? {
  match @asked {
    :length => @length
    :ahead => @slant.ahead
    :aside => @slant.aside
  }
}

pub fn App.begin_slant(edit self) {
  if @part is :door { return @refuse(survey.Refusal.slanted_door.message) }
  @question = :slant_direction
}

pub fn App.choose_slant(edit self, arrow: Heading?) {
  heading = @figure.heading
  if arrow is some(toward) and not toward.is_parallel(heading) {
    slant = Slant { toward, ahead: none, aside: none }
    @question = :slant(Draft { heading, part: @part, length: none, slant })
  } else {
    @refuse(
      "Press {heading.left().arrow} or {heading.right().arrow} first, or Esc to drop the slant."
    )
  }
}

fn App.answer_slant(edit self, take draft: Draft) {
  if @typed.is_blank() and draft.edited is none { return @refuse(type_a_length) }
  number = if @typed.is_blank() { draft.number() } else { @typed_length() }

  // This changes nothing, but refuses a bad number while it's still the one that's being typed.
  if not @change((edit paced) => survey.check_length(paced.units, number)) { return }
  match draft.asked {
    :length => (draft.length, draft.asked) = (number, :ahead)
    :ahead => (draft.slant.ahead, draft.asked) = (number, :aside)
    :aside => {
      draft.slant.aside = number
      return @record_slant(draft)
    }
  }

  (@typed, @question) = ("", :slant(draft))
}

fn App.record_slant(edit self, draft: Draft) {
  leg = draft.leg()
  spot = draft.edited else return @add_leg(leg)
  if @change((edit paced) => paced.set_slant(spot, leg)) { @cancel() }
}
