// Why a job's moves determine the rest of it.
part of job

proof fn same_moves_same_sites(a: Job, b: Job, count: Int) {
  require a.terms() == b.terms()
  require 0 <= count <= min(a.moves.size, b.moves.size), a.moves[..count] == b.moves[..count]
  claim every i in 0..=count { a.site_before(i) == b.site_before(i) }
  decreases count

  if count > 0 { same_moves_same_sites(a, b, count - 1) }
}
