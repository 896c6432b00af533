// One try at a contract: the moves so far, and the site as it was before each of them.
import ./site { Move, Site, Terms }

pub type Job {
  pub readonly site: Site,
  pub readonly moves: List<Move> = [],
  past: List<Frozen<Site>> = [],
}
  claim @past.size == @moves.size

pub fn Job.new(take terms: Terms) -> Job { Job { site: Site.new(terms) } }

// Fails with a Refusal if any of the moves is refused.
pub fn Job.replayed(take terms: Terms, moves: [Move]) -> Job {
  var job = Job.new(terms)
  for move in moves { job.play(move) }
  job
}

// Fails with a Refusal, and then changes nothing.
pub fn Job.play(edit self, move: Move) uses nothing {
  claim if fails { identical(self, old self) } else { @follows(old self, move) }

  next = @site.after(move)
  @past.push(Frozen.of(replace(edit @site, next)))
  @moves.push(move)
}

// Takes back the last move, and returns it.
pub fn Job.undo(edit self) -> Move? {
  claim result == (old @moves).last()
  claim if result is some(move) {
    (old self).follows(self, move)
  } else {
    identical(self, old self)
  }

  earlier = try @past.pop()
  @site = earlier.value
  @moves.pop()
}

// Whether `self` is `earlier` with one more move. Only one `earlier` can fit, so the claims of
// `play` and `undo` together say that an undo restores the whole job, with its own history.
spec fn Job.follows(self, earlier: Job, move: Move) -> Bool {
  @moves == earlier.moves + [move] and identical(@past, earlier.past + [Frozen.of(earlier.site)])
}
