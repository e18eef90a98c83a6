// Which retired host a connection from each address counts as from, since one can be reported after
// its source has gone. This has no bearing on any host's rules, as kept_out.stet has.
import addr { Addr }
import server/store
import ./parties { Party }
import ./ranges { AddressKey, sort_key }
import ./state { FormerKey, expiry }

// `former_key` is where its last labels are, among those that hosts have given up.
pub data RetiredSender { former_key: FormerKey, retired_at: Moment }
pub RetiredSender is store.Row { former_key as "host" }

pub fn RetiredSender.party(self) -> Party {
  (name, serial, _) = @former_key
  Party { name, serial }
}

pub data RetiredSenderIndexes { expiry: store.Due }

pub RetiredSenderIndexes is store.Indexes<AddressKey, RetiredSender> {
  fn add_keys(edit self, _address: AddressKey, sender: RetiredSender) {
    @expiry.add(expiry(sender.retired_at))
  }
}

pub type RetiredSenders =
  store.Table<AddressKey, RetiredSender, store.InMemory, RetiredSenderIndexes>

pub fn of(saved: RetiredSenders, address: Addr) -> RetiredSender? { saved.get(sort_key(address)) }

pub fn add(edit saved: RetiredSenders, given: [Addr], sender: RetiredSender) {
  claim every address: Addr {
    of(saved, address) == if given.has(address) { sender } else { of(old saved, address) }
  }

  for each in given { saved.put(sort_key(each), sender) }
}

pub fn remove(edit saved: RetiredSenders, given: [Addr]) {
  claim every address: Addr {
    of(saved, address) == if given.has(address) { none } else { of(old saved, address) }
  }

  for each in given { saved.remove(sort_key(each)) }
}
