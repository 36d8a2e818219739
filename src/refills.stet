// Finds the refills that a case would take from people who have recently bought a device.
import json { Json }
import time { Date }
import ./cases { Line }
import ./state { State }

// The store has sold `device`, and would have no refill for it once `refill` is gone.
pub data RefillGap { store: Text, refill: Text, device: Text, needed_until: Date }
pub RefillGap is Json

pub fn gaps(state: State, id: Str, lines: [Line], today: Date) -> List<RefillGap> {
  var found = List<RefillGap>()
  for (store, device), refills in refills_by_device(state, lines) {
    needed_until = refills_needed_until(state, store, device) else continue
    if today > needed_until or has_other_refill(state, id, store, device) { continue }
    for refill in refills {
      found.push(RefillGap { store, refill, device, needed_until })
    }
  }

  found
}

// The refills among these lines, by store and device.
fn refills_by_device(state: State, lines: [Line]) -> Map<(Text, Text), List<Text>> {
  var found = Map<(Text, Text), List<Text>>()
  for line in lines {
    for device in state.product(line.product).refill_for {
      found.get_or_insert((line.store, device), []).push(line.product)
    }
  }

  found
}

// The device's own fate doesn't matter, since its owners need refills after it has left the shelf.
fn refills_needed_until(state: State, store: Str, device: Str) -> Date? {
  last_sold = try state.listings.get((store, device))?.last_sold
  last_sold.plus_days(state.product(device).refill_days) else panic("no sale is far in the future")
}

fn has_other_refill(state: State, id: Str, store: Str, device: Str) -> Bool {
  refills = state.products.all_with_key(it => it.device, device)
  refills.any(row => state.survives(store, row.key(), [id]))
}
