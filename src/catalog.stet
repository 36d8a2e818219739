// The facts that the retailer supplies about its stores and products.
import json { Json }
import time

const code_characters = ascii_set_where(c => c is 'a'..='z' | 'A'..='Z' | '0'..='9' | '-' | '_')

// The retailer's own id for a store, a product, a need, a category or a region.
pub type Code = Text
  where 1 <= it.size <= 64 and it.bytes.all(c => code_characters.has(c)),
    "must be 1 to 64 letters, digits, hyphens or underscores"

pub type Name = Text where not it.is_blank() and it.size <= 200, "must be 1 to 200 bytes of text"

pub data Store { name: Name, region: Code }
pub Store is Json

// Something that shoppers come for, such as infant formula, which any of several products may meet.
pub data Need { name: Name, is_essential: Bool }
pub Need is Json

pub type Money = Decimal(2)
pub type Price = Money where 0 <= it <= 100_000
pub type Days = Int where 0 <= it <= 3_650
pub type Codes = Set<Code> where it.size <= 20, "may have at most 20 items"

pub data Product {
  name: Name,
  category: Code,
  price: Price,
  cost: Price,
  needs: Codes,
  refill_for: Codes = Set(),  // the devices that this is a refill for
  refill_days: Days = 365,    // for a device, how long its buyers count on the store for refills
}

pub Product is Json

pub type Share = Decimal(4) where 0 <= it <= 1

// The share of a product's shoppers who would switch to each alternative if it were gone. The rest
// would buy nothing.
pub type Shares = Map<Code, Share>
  where it.size <= 20 and it.values().sum(share => share.units) <= whole_share,
    "may have at most 20 alternatives, whose shares add up to at most 1"

// A share of 1, in a Share's units.
pub const whole_share = 10_000

pub type Units = Int where 0 <= it <= 1_000_000

// What is to become of a listing. Each text is the id of the case that decides it.
pub type Fate = staying | proposed(Text) | leaving(Text) | removed(Text)

pub fn Fate.case_id(self) -> Text? {
  match self {
    :staying => none
    :proposed(id) | :leaving(id) | :removed(id) => id
  }
}

// Whether the listing would still be sold if these cases were approved, as well as those that are.
pub fn Fate.survives(self, case_ids: [Str]) -> Bool {
  match self {
    :staying => true
    :proposed(id) => not case_ids.has(id)
    :leaving(_) | :removed(_) => false
  }
}

// One product in one store. `stock` includes what's on order.
pub data Listing {
  yearly_units: Units,
  stock: Units,
  last_sold: time.Date? = none,
  fate: Fate = :staying,
}

// Nobody can buy from a dead listing, so it keeps no need met and no device supplied.
pub fn Listing.is_live(self) -> Bool { @yearly_units > 0 or @stock > 0 }
