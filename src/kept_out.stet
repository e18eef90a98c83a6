// The addresses that are kept out of the networks that give way, and so out of every host's rules,
// because a host was retired with them. They never expire.
import addr { Addr }
import server/store
import ./ranges { AddressKey, sort_key }

pub type KeptOut = store.Table<AddressKey, Addr>

pub fn has(saved: KeptOut, address: Addr) -> Bool { saved.has(sort_key(address)) }

pub fn addresses(saved: KeptOut) -> List<Addr> {
  claim every address: Addr { result.has(address) == has(saved, address) }

  var found = List<Addr>()
  for row in saved.all() {
    invariant every address: Addr {
      found.has(address) == (has(saved, address) and not _rest.rows_left().has(sort_key(address)))
    }

    if row.key() != sort_key(row.value()) { panic("an address is saved under its own key") }
    found.push(row.value())
  }

  found
}

pub fn add(edit saved: KeptOut, given: [Addr]) {
  claim every address: Addr {
    has(saved, address) == (has(old saved, address) or given.has(address))
  }

  for each in given { saved.put(sort_key(each), each) }
}

pub fn remove(edit saved: KeptOut, given: [Addr]) {
  claim every address: Addr {
    has(saved, address) == (has(old saved, address) and not given.has(address))
  }

  for each in given { saved.remove(sort_key(each)) }
}
