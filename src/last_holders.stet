// The retired hosts that had each address last. A connection can be reported after its source has
// gone, and this says whose it was. It has no bearing on any host's rules.
import addr { Addr }
import server/store
import ./ranges { AddressKey, sort_key }
import ./state { FormerKey, expiry }

// `host` is where its last labels are, among those that hosts have given up.
pub data LastHolder { host: FormerKey, retired_at: Moment }

pub data LastHolderIndexes { expiry: store.Due }

pub LastHolderIndexes is store.Indexes<AddressKey, LastHolder> {
  fn add_keys(edit self, _address: AddressKey, holder: LastHolder) {
    @expiry.add(expiry(holder.retired_at))
  }
}

pub type LastHolders = store.Table<AddressKey, LastHolder, store.InMemory, LastHolderIndexes>

pub fn of(saved: LastHolders, address: Addr) -> LastHolder? { saved.get(sort_key(address)) }

pub fn add(edit saved: LastHolders, given: [Addr], holder: LastHolder) {
  claim every address: Addr {
    of(saved, address) == if given.has(address) { holder } else { of(old saved, address) }
  }

  for each in given { saved.put(sort_key(each), holder) }
}

pub fn remove(edit saved: LastHolders, given: [Addr]) {
  claim every address: Addr {
    of(saved, address) == if given.has(address) { none } else { of(old saved, address) }
  }

  for each in given { saved.remove(sort_key(each)) }
}
