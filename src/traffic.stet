// What has been put on the links that have a rate.
import ./plan { ByteCount, Contact, Name, Tick }

// What became of the sends in one direction of a contact. Over many ticks, the bytes may be too
// many for an Int.
pub data Usage { carried: i128 = 0, full_count: Int = 0 }

pub type Traffic {
  this_tick: Map<(Name, Name), ByteCount>,
  totals: Map<(Name, Name, Tick), Usage>,  // By sender, receiver and the contact's first tick.
}

pub fn Traffic.new() -> Traffic {
  claim every from: Name, to: Name { result.used(from, to) == 0 }

  Traffic { this_tick: Map(), totals: Map() }
}

// How much of this tick's room is taken, in one direction.
pub fn Traffic.used(self, from: Name, to: Name) -> Int { @this_tick.get((from, to)) else 0 }

pub fn Traffic.usage(self, contact: Contact, from: Name, to: Name) -> Usage {
  @totals.get((from, to, contact.first)) else Usage {}
}

// Takes room for a bundle on an open contact, or returns false if it doesn't fit.
pub fn Traffic.admit(edit self, contact: Contact, from: Name, to: Name, size: ByteCount) -> Bool {
  spec before = old @used(from, to)
  claim result == (contact.rate is not some(rate) or before + size <= rate)
  claim @used(from, to) == before + if result and contact.rate is not none { size } else { 0 }
  claim every one: Name, other: Name {
    (one == from and other == to) or @used(one, other) == (old self).used(one, other)
  }

  rate = contact.rate else return true
  used = @used(from, to) + size
  edit usage = @totals.get_or_insert((from, to, contact.first), Usage {})
  if used > rate {
    usage.full_count += 1
    return false
  }

  usage.carried += size
  @this_tick[(from, to)] = used
  true
}

// Unused room isn't saved for the next tick.
pub fn Traffic.end_tick(edit self) {
  claim every from: Name, to: Name { @used(from, to) == 0 }

  @this_tick.clear()
}
