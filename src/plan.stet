// Refuses a contradictory request, and settles what a sound one leaves open. Nothing here is
// random.
import ./request { Contradiction, Request }

// Drawing takes a Plan, and only this module can make one.
pub type Plan {
  pub readonly rows: Int,
  pub readonly columns: Int,
  pub readonly max_entry: Int,
  pub readonly rank: Int,
}

pub fn Plan.of(request: Request) -> Plan fails Contradiction {
  Request { rows, columns, max_entry, .. } = request
  if rows < 1 or columns < 1 { fail :size_below_one }
  if max_entry < 1 { fail :limit_below_one }

  rank = request.rank else min(rows, columns)
  if not (0 <= rank <= min(rows, columns)) { fail :rank_out_of_range }
  Plan { rows, columns, max_entry, rank }
}
