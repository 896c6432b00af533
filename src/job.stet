// One try at a contract: the moves so far, and the site as it was before each of them.
part proofs/job

import ./site { Move, Site, Terms }

pub type Maker = player | foreman

pub type Job {
  pub readonly site: Site,
  pub readonly moves: List<Move> = [],
  // The positions of the moves that the foreman made.
  pub readonly by_foreman: List<Size> = [],
  past: List<Frozen<Site>> = [],
}
  claim @past.size == @moves.size
  claim are_positions(@by_foreman, @moves.size)
  // The job began on a fresh site, and each move made the next site from the one before.
  claim @site_before(0).is_fresh()
  claim every i, move in @moves { site_after(@site_before(i), move) == @site_before(i + 1) }

// Whether these are some of the positions in a list of that size, in order.
pub fn are_positions(positions: [Size], size: Size) -> Bool {
  every i, position in positions {
    position < size and positions[..i].all(earlier => earlier < position)
  }
}

// The site as it was before that move, or as it is now if there's no such move.
pub spec fn Job.site_before(self, position: Int) -> Site {
  if 0 <= position < @past.size { @past[position].value } else { @site }
}

pub spec fn Job.terms(self) -> Terms { @site_before(0).terms.value }

pub fn site_after(before: Site, move: Move) -> Site? {
  before.after(move) catch _ { none }
}

pub fn Job.new(take terms: Terms) -> Job { Job { site: Site.new(terms) } }

// Fails with a Refusal if any of the moves is refused.
pub fn Job.replayed(take terms: Terms, moves: [Move], by_foreman: [Size] = []) -> Job {
  require are_positions(by_foreman, moves.size)
  claim if succeeds {
    result.moves == moves and result.by_foreman == by_foreman and result.terms() == old terms
  }

  // If anyone has played these moves, they give back that same job, with its history.
  claim every played: Job {
    if played.terms() == old terms and played.moves == moves and played.by_foreman == by_foreman {
      succeeds and result == played
    }
  }

  var job = Job.new(terms)
  for done, move in moves {
    invariant job.moves == moves[..done] and job.terms() == old terms

    prove every played: Job {
      if played.terms() == old terms and played.moves == moves {
        site_after(job.site, move) is not none
      }
    } by {
      same_moves_same_sites(job, played, done)
    }

    job.play(move)
  }

  job.by_foreman = by_foreman
  prove every played: Job {
    if played.terms() == old terms and played.moves == moves and played.by_foreman == by_foreman {
      job == played
    }
  } by {
    same_moves_same_sites(job, played, moves.size)
  }

  job
}

pub fn Job.is_under_way(self) -> Bool { not @moves.is_empty() and not @site.is_finished() }

// With no moves, it's the player.
pub fn Job.last_maker(self) -> Maker {
  if @by_foreman.last() == @moves.size - 1 { :foreman } else { :player }
}

pub fn Job.ends_with_foremans_first_move(self) -> Bool {
  @last_maker() is :foreman and @by_foreman.size == 1
}

// Fails with a Refusal, and then changes nothing.
pub fn Job.play(edit self, move: Move, maker: Maker = :player) uses nothing {
  claim if fails { identical(self, old self) } else { @follows(old self, move, maker) }
  claim if site_after(old @site, move) is not none { succeeds }

  next = @site.after(move)
  @past.push(Frozen.of(replace(edit @site, next)))
  if maker is :foreman { @by_foreman.push(@moves.size) }
  @moves.push(move)
}

// Takes back the last move, and returns it.
pub fn Job.undo(edit self) -> Move? {
  claim result == (old @moves).last()
  claim if (old @site).collapse_day is not none { result is not none }
  claim if result is some(move) {
    (old self).follows(self, move, (old self).maker_of(@moves.size))
      and (old @site).comes_from(@site, move)
  } else {
    identical(self, old self)
  }

  earlier = try @past.pop()
  @site = earlier.value
  if @by_foreman.last() == @past.size { _ = @by_foreman.pop() }
  @moves.pop()
}

// Puts back the next of `later`'s moves, as whoever made it, and returns it. `later` has the site
// that the move left, so there's nothing to refuse.
pub fn Job.redo(edit self, later: Job) -> Move? {
  proved require @leads_to(later)
  claim result == later.moves.get((old @moves).size) and @leads_to(later)
  claim if result is some(move) {
    @follows(old self, move, later.maker_of((old @moves).size))
  } else {
    identical(self, old self)
  }

  position = @moves.size
  move = try later.moves.get(position)
  @past.push(later.past[position])
  @site = later.left_by(position)
  if later.by_foreman.get(@by_foreman.size) == position { @by_foreman.push(position) }
  @moves.push(move)
  move
}

// Whether `self` is `earlier` with one more move. Only one `earlier` can fit, so the claims of
// `play` and `undo` together say that an undo restores the whole job, with its own history.
pub spec fn Job.follows(self, earlier: Job, move: Move, maker: Maker) -> Bool {
  @moves == earlier.moves + [move]
    and identical(@past, earlier.past + [Frozen.of(earlier.site)])
    and if maker is :foreman {
      @by_foreman == earlier.by_foreman + [earlier.moves.size]
    } else {
      @by_foreman == earlier.by_foreman
    }
}

pub spec fn Job.maker_of(self, position: Int) -> Maker {
  if any his in @by_foreman { his == position } { :foreman } else { :player }
}

// Whether `self` is all that `later` was, before some of its moves were made.
pub spec fn Job.leads_to(self, later: Job) -> Bool {
  @moves.is_prefix_of(later.moves)
    and @past.is_prefix_of(later.past)
    and @site == later.site_before(@moves.size)
    and @by_foreman.is_prefix_of(later.by_foreman)
    and every i in @by_foreman.size..later.by_foreman.size { later.by_foreman[i] >= @moves.size }
}

// Whether a day began once that many moves had been made.
pub spec fn Job.has_morning_at(self, moves_made: Int) -> Bool {
  moves_made == 0 or @moves.get(moves_made - 1) == :end_day
}

// Whether that move worked a day on which something fell.
pub spec fn Job.has_collapse_at(self, position: Int) -> Bool {
  @moves.get(position) == :end_day
    and @site_before(position + 1).collapse_day == @site_before(position).day
}

// Whether `self` is all that `later` was, just before the collapse at that move.
pub spec fn Job.is_before_collapse_in(self, later: Job, position: Int) -> Bool {
  later.has_collapse_at(position) and @leads_to(later) and @moves.size == position
}

// Returns the site as it was once that many moves had been made.
pub fn Job.site_at(self, made: Size) -> read Site {
  require made <= @moves.size
  claim result == @site_before(made)

  if made < @past.size { @past[made].value } else { @site }
}

// Returns the site as that move left it.
pub fn Job.left_by(self, position: Size) -> read Site {
  require position < @moves.size
  claim result == @site_before(position + 1)

  @site_at(position + 1)
}

// Returns the position of the last move before `end` that brought on a collapse.
pub fn Job.last_collapse_before(self, end: Size) -> Size? {
  require end <= @moves.size
  claim if result is some(found) { found < end and @has_collapse_at(found) }
  claim every later in 0..end { later <= (result else -1) or not @has_collapse_at(later) }

  for position in reverse 0..end {
    if @moves[position] is :end_day and @left_by(position).collapse_day == @past[position].day {
      return position
    }
  }

  none
}
