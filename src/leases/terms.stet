// The lessor's terms, which cover all of its leases.
import json { Json }
import ./money { Amount, Percent }
import ./specs { Scales }
import ./spelling

pub data Terms {
  specs: Scales,
  early_return: Closing,
  buyout: Closing,  // A buyout costs the line's residual too.
  substitutes: Substitutes,
  damage: Damage = Damage {},
  lost_may_stay_rented: Bool = true,
}

pub Terms is Json

// A name that Terms doesn't have is refused, so that a misspelled fee isn't taken for no fee.
pub fn read_json(source: Str) -> Terms fails json.Error { json.decode_strict<Terms>(source) }

// The price of closing a line early: a share of the rent that's still to come, and a fee.
pub data Closing { rent_percent: Percent, fee: Amount = 0 }

pub data Substitutes { accepted: Accepted, fee: Amount = 0, may_be_damaged: Bool = true }

// Which of the customer's machines the lessor takes in place of a lost one.
pub type Accepted = nothing | owned | owned_or_leased

pub data Damage {
  charges: Map<Text, Amount> = Map(),
  refused: List<Text> = [],  // The lessor won't take a machine that has any of these.
} where has_one_spelling_each(charges.keys() + refused), "can't spell one kind in two ways"

// Damage that's refused under one spelling would otherwise be shipped under the other.
fn has_one_spelling_each(kinds: [Text]) -> Bool {
  Set.of(kinds.map(kind => spelling.of_word(kind))).size == Set.of(kinds).size
}
