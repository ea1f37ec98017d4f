// Keeps the first few of many rows, in memory that's proportional to the limit.
import ./values { Row }

pub data Candidate { sort_key: List<u8>, row: Row }

pub type Shortlist {
  pub readonly limit: Size,
  kept: List<Candidate> = [],
  pub readonly offered: ProofOnly<List<Candidate>> = proof_only([]),
  dropped: ProofOnly<List<Candidate>> = proof_only([]),
}
  claim is_permutation(@kept + @dropped, @offered)
  claim every loser in @dropped { count_ahead(@kept, loser) >= @limit }

spec fn count_ahead(candidates: [Candidate], other: Candidate) -> Int {
  candidates.count(candidate => candidate.sort_key <= other.sort_key)
}

spec fn is_in_order(candidates: [Candidate]) -> Bool {
  every j in 0..candidates.size, i in 0..j { candidates[i].sort_key <= candidates[j].sort_key }
}

pub spec data Rest { candidates: List<Candidate> }

pub spec fn is_split(offered: [Candidate], chosen: [Candidate], rest: Rest) -> Bool {
  is_permutation(chosen + rest.candidates, offered)
    and every winner in chosen, loser in rest.candidates { winner.sort_key <= loser.sort_key }
}

// `chosen` is what sorting all that was offered, and then applying the limit, would give.
pub spec fn are_first(chosen: [Candidate], offered: [Candidate], limit: Int) -> Bool {
  chosen.size == min(limit, offered.size)
    and is_in_order(chosen)
    and any rest: Rest { is_split(offered, chosen, rest) }
}

pub fn Shortlist.new(limit: Size) -> Shortlist { Shortlist { limit } }

pub fn Shortlist.offer(edit self, take candidate: Candidate) {
  claim @offered == old @offered + [old candidate] and @limit == old @limit

  @offered = proof_only(@offered + [candidate])
  @kept.push(candidate)
  if @kept.size > 2 * @limit { @trim() }  // Waiting until then makes each offer cost O(log limit).
}

fn Shortlist.trim(edit self) {
  claim @offered == old @offered and @limit == old @limit
  claim @kept.size <= @limit and is_in_order(@kept)

  @kept.sort_by(candidate => candidate.sort_key[..])
  if @kept.size <= @limit { return }

  spec sorted = @kept
  @dropped = proof_only(@kept[@limit..] + @dropped)
  prove every loser in @dropped { count_ahead(sorted[..@limit], loser) >= @limit } by {
    prefix_is_ahead(sorted, @limit, loser)
  }

  @kept.truncate(@limit)
}

// In a sorted list, the candidates that are ahead of another come first.
proof fn prefix_is_ahead(sorted: [Candidate], size: Int, other: Candidate) {
  require is_in_order(sorted), 0 <= size <= sorted.size
  claim if count_ahead(sorted, other) >= size { count_ahead(sorted[..size], other) == size }
}

// Returns the candidates with the lowest sort keys, in order.
pub fn Shortlist.finish(take self) -> List<Candidate> {
  claim are_first(result, old @offered, old @limit)

  @trim()
  prove is_split(@offered, @kept, Rest { candidates: @dropped })
  @kept
}
