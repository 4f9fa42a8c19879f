// The problem that both solvers are set, with nothing of leases left in it. Each machine is an
// offer, which can close its own line or fill a gap (a lost line).
import ./money { Money }

pub data Offer {
  kind: Size,
  is_limited: Bool,   // whether it counts toward the market's limit
  own_saving: Money,  // from closing its own line, or 0 if it can't or wouldn't
  filling_cost: Money,
  is_due_back: Bool = false,  // whether it should close its own line even at a loss
} where is_due_back or own_saving >= 0

pub data Gap { kind: Size, saving: Money }

pub data Market {
  offers: List<Offer>,
  gaps: List<Gap>,
  gap_kind_count: Size,
  fits: List<List<Size>>,  // for each kind of offer, the kinds of gap that it can fill
  limit: Size,             // how many of the limited offers may be shipped
}

pub type Use = stays | closes_own_line | fills(gap: Size)
