// Keeps the first few of many rows, in memory that's proportional to the limit.
import ./values { Row }

pub data Candidate { sort_key: List<u8>, row: Row }

pub type Shortlist { pub readonly limit: Size, kept: List<Candidate> = [] }

pub fn Shortlist.new(limit: Size) -> Shortlist { Shortlist { limit } }

pub fn Shortlist.offer(edit self, take candidate: Candidate) {
  @kept.push(candidate)
  if @kept.size > 2 * @limit { @trim() }  // Waiting until then makes each offer cost O(log limit).
}

fn Shortlist.trim(edit self) {
  @kept.sort_by(candidate => candidate.sort_key[..])
  @kept.truncate(@limit)
}

// Returns the candidates with the lowest sort keys, in order.
pub fn Shortlist.finish(take self) -> List<Candidate> {
  @trim()
  @kept
}
