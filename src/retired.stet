// The addresses that retired hosts had, which the networks that give way still leave out.
import addr { Addr }
import server/store
import ./ranges { AddressKey, sort_key }

pub type Retired = store.Table<AddressKey, Addr>

pub fn has(saved: Retired, address: Addr) -> Bool { saved.has(sort_key(address)) }

pub fn addresses(saved: Retired) -> List<Addr> {
  claim every address: Addr { result.has(address) == has(saved, address) }

  var found = List<Addr>()
  for row in saved.all() {
    invariant every address: Addr {
      found.has(address) == (has(saved, address) and not _rest.rows_left().has(sort_key(address)))
    }

    if row.key() != sort_key(row.value()) { panic("an address is saved under its own key") }
    found.push(row.value())
  }

  found
}

pub fn add(edit saved: Retired, given: [Addr]) {
  claim every address: Addr {
    has(saved, address) == (has(old saved, address) or given.has(address))
  }

  for each in given { saved.put(sort_key(each), each) }
}

pub fn remove(edit saved: Retired, given: [Addr]) {
  claim every address: Addr {
    has(saved, address) == (has(old saved, address) and not given.has(address))
  }

  for each in given { saved.remove(sort_key(each)) }
}
