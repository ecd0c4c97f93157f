// Restates the missing lengths between some bodies as a question for the solver. A *body* is some
// lines that can only move as one, and the anchors of the marks that are given here are bodies.
import ./bounds { Places }
import ./cluster { Mark, Meeting, Solution, Unknown, obeys_pins, position }
import ./network { Network }
import ./solver

// A missing length, which puts `high` at least this far beyond `low`.
pub data Link { low: Mark, high: Mark, least: Int }

pub spec fn Link.allows(self, bodies: [Int]) -> Bool {
  position(bodies, @high) - position(bodies, @low) >= @least
}

pub type Answer {
  question: Question,
  solution: Solution,
  // The links of each block of rings that no lengths would fit.
  pub readonly conflicts: List<List<Size>>,
}

pub fn answer(bodies: Size, links: [Link]) -> Answer {
  claim every places: Places {
    if (every link in links { link.allows(places.at) }) { result.is_true_of(places) }
  }

  rings = Network.of(bodies, links.map(link => (link.low.anchor, link.high.anchor)))
  var question = Question.new(bodies)
  for branch in rings.branches {
    link = links[branch.link]
    question.add_branch(link, is_rising: link.low.anchor == branch.parent)
  }

  for closer in rings.closers {
    invariant every places: Places {
      if (every link in links { link.allows(places.at) }) { question.is_true_of(places) }
    }

    question.add_closer(links[closer])
  }

  solution = solver.solve(question.unknowns, question.meetings)
  var missed = List<Size>()
  for index, miss in solution.misses_in_turn {
    if miss != 0 { missed.push(rings.closers[index]) }
  }

  Answer { question, solution, conflicts: rings.blocks_with(missed) }
}

// Returns how far `to` is beyond `from`, if just one distance fits.
pub fn Answer.distance(self, from: Mark, to: Mark) -> Int? {
  claim every places: Places {
    if @is_true_of(places) and result is some(distance) {
      position(places.at, to) - position(places.at, from) == distance
    }
  }

  if @question.roots[from.anchor] != @question.roots[to.anchor] { return none }
  @solution.distance(rebase(from, @question.origins), rebase(to, @question.origins))
}

pub spec fn Answer.is_true_of(self, bodies: Places) -> Bool {
  @question.is_true_of(bodies) and obeys_pins(@question.anchors(bodies).at, @solution.pins)
}

pub fn rebase(mark: Mark, origins: [Mark]) -> Mark {
  Mark { ..origins[mark.anchor], offset: origins[mark.anchor].offset + mark.offset }
}

type Question {
  unknowns: List<Unknown> = [],
  meetings: List<Meeting> = [],
  // Bodies that are linked have the same root, and every root is put at the solver's anchor 0.
  roots: List<Size>,
  // Where each body is, from the solver's anchors.
  origins: List<Mark>,
  // What each of the solver's anchors stands for: how far a mark is beyond a root.
  tips: ProofOnly<List<(Mark, Size)>> = proof_only([(Mark { anchor: 0, offset: 0 }, 0)]),
}

// Returns where the solver's anchors are, if the bodies are at these places.
spec fn Question.anchors(self, bodies: Places) -> Places {
  Places { at: @tips.map(tip => position(bodies.at, tip.0) - (bodies.at.get(tip.1) else 0)) }
}

spec fn Question.is_true_of(self, bodies: Places) -> Bool {
  anchors = @anchors(bodies).at
  @roots.size == @origins.size
    and cluster.fits(anchors, @unknowns, @meetings)
    and (every unknown in @unknowns { unknown.from.anchor < anchors.size })
    and (every meeting in @meetings {
      max(meeting.start.anchor, meeting.end.anchor) < anchors.size
    })
    and every body, origin in @origins {
      origin.anchor < anchors.size
        and position(anchors, origin)
          == (bodies.at.get(body) else 0) - (bodies.at.get(@roots[body]) else 0)
    }
}

fn Question.new(bodies: Size) -> Question {
  claim every places: Places { result.is_true_of(places) }

  Question {
    roots: List.filled_by(bodies, body => Size(body)),
    origins: List.filled(bodies, Mark { anchor: 0, offset: 0 }),
  }
}

// Adds a link that reaches a new body. It's rising if it reaches it at its high end.
fn Question.add_branch(edit self, link: Link, is_rising: Bool) {
  claim every places: Places {
    if (old self).is_true_of(places) and link.allows(places.at) { @is_true_of(places) }
  }

  (near, far) = if is_rising { (link.low, link.high) } else { (link.high, link.low) }
  @add_unknown(near, far, is_rising, link.least)
  @origins[far.anchor] = Mark { anchor: @unknowns.size, offset: -far.offset }
  @roots[far.anchor] = @roots[near.anchor]
}

// Adds a link that closes a ring.
fn Question.add_closer(edit self, link: Link) {
  require @roots[link.low.anchor] == @roots[link.high.anchor]

  claim every places: Places {
    if (old self).is_true_of(places) and link.allows(places.at) { @is_true_of(places) }
  }

  @add_unknown(link.low, link.high, is_rising: true, link.least)
  @meetings.push(Meeting {
    start: Mark { anchor: @unknowns.size, offset: 0 },
    end: rebase(link.high, @origins),
  })
}

fn Question.add_unknown(edit self, near: Mark, far: Mark, is_rising: Bool, least: Int) {
  @unknowns.push(Unknown { from: rebase(near, @origins), is_rising, least, usual: least })
  @tips = proof_only(@tips + [(far, @roots.get(near.anchor) else 0)])
}
