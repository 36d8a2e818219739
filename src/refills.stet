// Finds the refills that a case would take from people who have recently bought a device.
import json { Json }
import time { Date }
import ./cases { AcceptedGaps, Case, has_line, Line }
import ./demand
import ./state { State }
import ./survivors { Finder, is_live }

// The store has sold `device`, and would have no refill for it once `refill` is gone.
pub data RefillGap { store: Text, refill: Text, device: Text, needed_until: Date }
pub RefillGap is Json

// Older data may name a device as its own refill, but it never counts as one.
pub spec fn is_refill_for(state: State, refill: Str, device: Str) -> Bool {
  refill != device
    and state.products.row(refill) is some(product)
    and product.refill_for.has(device)
}

// The day is `refill_days` after the store last sold the device. If that sells but has no date, it
// counts as sold today.
pub spec fn is_last_day(state: State, store: Str, device: Str, today: Date, day: Date) -> Bool {
  state.listings.row((store, device)) is some(listing)
    and (listing.last_sold is not none or listing.yearly_units > 0)
    and state.products.row(device) is some(product)
    and (listing.last_sold else today).plus_days(product.refill_days) == day
}

// The device's owners still count on the store.
pub spec fn is_recent(state: State, store: Str, device: Str, today: Date) -> Bool {
  any day: Date {
    is_last_day(state, store, device, today, day) and today <= day
  }
}

pub spec fn has_refill(state: State, lines: [Line], store: Str, device: Str) -> Bool {
  any refill: Text {
    has_line(lines, store, refill) and is_refill_for(state, refill, device)
  }
}

pub spec fn is_at_stake(state: State, lines: [Line], today: Date, store: Str, device: Str) -> Bool {
  has_refill(state, lines, store, device) and is_recent(state, store, device, today)
}

pub spec fn keeps_a_refill(state: State, id: Str, store: Str, device: Str) -> Bool {
  any refill: Text {
    is_refill_for(state, refill, device)
      and is_live(state, store, refill)
      and demand.stays(state, id, store, refill)
  }
}

// The case `id`, which has these lines, would leave this gap today.
pub spec fn RefillGap.is_left_by(self, state: State, id: Str, lines: [Line], today: Date) -> Bool {
  has_line(lines, @store, @refill)
    and is_refill_for(state, @refill, @device)
    and @is_unmet(state, id, today)
}

// The device's owners still count on the store, and no live refill would outlast the case `id`.
pub spec fn RefillGap.is_unmet(self, state: State, id: Str, today: Date) -> Bool {
  is_last_day(state, @store, @device, today, @needed_until)
    and today <= @needed_until
    and not keeps_a_refill(state, id, @store, @device)
}

// Nothing in the store's figures rules out that someone bought the device today.
spec fn may_have_sold_today(state: State, store: Str, device: Str, today: Date) -> Bool {
  state.listings.row((store, device)) is some(listing)
    and listing.yearly_units > 0
    and not (listing.last_sold is some(last_sold) and last_sold < today)
}

// Leaves out the gaps that are `accepted`, without the search that it would take to find them.
pub fn gaps(
  state: State,
  id: Str,
  lines: [Line],
  today: Date,
  accepted: AcceptedGaps = Map(),
) -> List<RefillGap> {
  claim every gap: RefillGap {
    result.has(gap) == (gap.is_left_by(state, id, lines, today) and not gap.is_in(accepted))
  }

  // Whoever has just bought a device can still buy a refill, or else there's a gap to accept.
  claim every store: Text, refill: Text, device: Text {
    if has_line(lines, store, refill)
        and is_refill_for(state, refill, device)
        and may_have_sold_today(state, store, device, today)
        and not is_accepted(accepted, store, refill, device) {
      keeps_a_refill(state, id, store, device) or any gap in result {
        (gap.store, gap.refill, gap.device) == (store, refill, device)
      }
    }
  }

  var found = List<RefillGap>(), finder = Finder()
  by_device = refills_by_device(state, lines)
  for (store, device), refills in by_device {
    invariant finder.is_true_of(state)
    invariant every gap: RefillGap {
      found.has(gap)
        == (gap.is_left_by(state, id, lines, today)
          and not gap.is_in(accepted)
          and not _rest.has((gap.store, gap.device)))
    }

    invariant every key, _ in by_device {
      if not _rest.has(key) and may_have_sold_today(state, key.0, key.1, today) {
        is_recent(state, key.0, key.1, today)
      }
    }

    found.append(gaps_for_device(state, id, store, device, refills, today, accepted, edit finder))
  }

  prove every store: Text, refill: Text, device: Text, needed_until: Date {
    if has_line(lines, store, refill)
        and is_refill_for(state, refill, device)
        and is_last_day(state, store, device, today, needed_until)
        and today <= needed_until
        and not keeps_a_refill(state, id, store, device)
        and not is_accepted(accepted, store, refill, device) {
      found.has(RefillGap { store, refill, device, needed_until })
    }
  }

  found
}

// A later `needed_until` doesn't make a gap new.
pub spec fn RefillGap.is_in(self, accepted: AcceptedGaps) -> Bool {
  accepted.get((@store, @refill)) is some(devices) and devices.has(@device)
}

fn is_accepted(accepted: AcceptedGaps, store: Str, refill: Str, device: Str) -> Bool {
  accepted.get((store, refill)) is some(devices) and devices.has(device)
}

pub fn accept(edit accepted: AcceptedGaps, gaps: [RefillGap]) {
  claim every gap: RefillGap {
    gap.is_in(accepted)
      == (gap.is_in(old accepted) or any it in gaps {
        (it.store, it.refill, it.device) == (gap.store, gap.refill, gap.device)
      })
  }

  for gap in gaps {
    accepted.get_or_insert((gap.store, gap.refill), Set()).add(gap.device)
  }
}

pub spec fn has_no_gaps(state: State, id: Str, case: Case, today: Date) -> Bool {
  every gap: RefillGap { not gap.is_left_by(state, id, case.proposal.lines, today) }
}

pub spec fn are_all_accepted(state: State, id: Str, case: Case, today: Date) -> Bool {
  every gap: RefillGap {
    if gap.is_left_by(state, id, case.proposal.lines, today) { gap.is_in(case.accepted_gaps) }
  }
}

// The case's gaps that it has yet to accept.
pub fn new_gaps(state: State, id: Str, case: Case, today: Date) -> List<RefillGap> {
  claim result.is_empty() == are_all_accepted(state, id, case, today)
  claim every gap: RefillGap {
    result.has(gap)
      == (gap.is_left_by(state, id, case.proposal.lines, today)
        and not gap.is_in(case.accepted_gaps))
  }

  gaps(state, id, case.proposal.lines, today, case.accepted_gaps)
}

fn gaps_for_device(
  state: State,
  id: Str,
  store: Str,
  device: Str,
  refills: [Text],
  today: Date,
  accepted: AcceptedGaps,
  edit finder: Finder,
) -> List<RefillGap> {
  proved require finder.is_true_of(state)
  claim finder.is_true_of(state)
  claim every gap: RefillGap {
    result.has(gap)
      == ((gap.store, gap.device) == (store, device)
        and refills.has(gap.refill)
        and not gap.is_in(accepted)
        and gap.is_unmet(state, id, today))
  }

  claim if may_have_sold_today(state, store, device, today) {
    is_recent(state, store, device, today)
  }

  needed_until = refills_needed_until(state, store, device, today) else return []
  open = refills.filter(refill => not is_accepted(accepted, store, refill, device))
  if today > needed_until
      or open.is_empty()
      or has_other_refill(state, id, store, device, edit finder) {
    return []
  }

  open.map(refill => RefillGap { store, refill, device, needed_until })
}

// Each store and device that these lines have a refill for, and that still needs one. A dead
// refill counts too, since dropping one is checked like any other.
pub fn devices_at_stake(state: State, lines: [Line], today: Date) -> List<(Text, Text)> {
  claim every store: Text, device: Text {
    result.has((store, device)) == is_at_stake(state, lines, today, store, device)
  }

  by_device = refills_by_device(state, lines)
  prove every _, refills in by_device { refills.has(refills[0]) }
  prove every store: Text, device: Text {
    by_device.has((store, device)) == has_refill(state, lines, store, device)
  }

  by_device.keys().filter(key => needs_refills(state, key.0, key.1, today))
}

fn needs_refills(state: State, store: Str, device: Str, today: Date) -> Bool {
  claim result == is_recent(state, store, device, today)

  refills_needed_until(state, store, device, today) is some(last_day) and today <= last_day
}

// The refills among these lines, by store and device.
fn refills_by_device(state: State, lines: [Line]) -> Map<(Text, Text), List<Text>> {
  claim is_by_device(result, state, lines)
  claim every _, refills in result { not refills.is_empty() }

  var found = Map<(Text, Text), List<Text>>()
  for at, line in lines {
    invariant is_by_device(found, state, lines[..at])

    devices = state.product(line.product).refill_for
    for device in devices {
      invariant every store: Text, key: Text, refill: Text {
        (found.get((store, key)) is some(refills) and refills.has(refill))
          == ((has_line(lines[..at], store, refill) and is_refill_for(state, refill, key))
            or (store == line.store
              and refill == line.product
              and key != refill
              and devices.has(key)
              and not _rest.has(key)))
      }

      if device != line.product {
        found.get_or_insert((line.store, device), []).push(line.product)
      }
    }
  }

  found
}

spec fn is_by_device(found: Map<(Text, Text), List<Text>>, state: State, lines: [Line]) -> Bool {
  every store: Text, device: Text, refill: Text {
    (found.get((store, device)) is some(refills) and refills.has(refill))
      == (has_line(lines, store, refill) and is_refill_for(state, refill, device))
  }
}

// The device's own fate doesn't matter, since its owners need refills after it has left the shelf.
fn refills_needed_until(state: State, store: Str, device: Str, today: Date) -> Date? {
  claim every day: Date {
    (result == day) == is_last_day(state, store, device, today, day)
  }

  listing = try state.listings.get((store, device))
  last_sold = listing.last_sold else if listing.yearly_units > 0 { today } else { return none }
  last_sold.plus_days(state.product(device).refill_days) else panic("no sale is far in the future")
}

fn has_other_refill(state: State, id: Str, store: Str, device: Str, edit finder: Finder) -> Bool {
  proved require finder.is_true_of(state)
  claim finder.is_true_of(state)
  claim result == keeps_a_refill(state, id, store, device)

  finder.find(state, store, :refill_for(device), [id]) is not none
}

// A change opens no gap for the case `id` if it leaves products and sales alone, and all that
// stayed still stays, with its stock.
pub spec fn opens_no_gap(before: State, after: State, id: Str) -> Bool {
  identical(before.products, after.products) and every store: Text, product: Text {
    (was, listing) = (before.listings.row((store, product)), after.listings.row((store, product)))
    was?.last_sold == listing?.last_sold
      and was?.yearly_units == listing?.yearly_units
      and (not demand.stays(before, id, store, product)
        or (demand.stays(after, id, store, product) and was?.stock == listing?.stock))
  }
}

pub proof fn stay_accepted(before: State, after: State, id: Str, case: Case, today: Date) {
  require opens_no_gap(before, after, id) and are_all_accepted(before, id, case, today)
  claim are_all_accepted(after, id, case, today)
}
