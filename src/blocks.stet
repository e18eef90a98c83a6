// The keys by which networks are found from an address. A block is the addresses that differ only
// in their last few bytes. Each of a network's ranges is filed under the smallest block that holds
// it, so a search has only to look in the 5 or 17 blocks around the address.
import addr { Addr }
import ./ranges { Addresses }

// How many bytes may differ, and then the rest, in two halves.
pub type Block = (Int, u64, u64)

// Starts with the smallest.
pub fn around(address: Addr) -> List<Block> {
  List.filled_by(if address is :v4(_) { 5 } else { 17 }, bytes => block_of(address, bytes))
}

pub fn holding(range: Addresses) -> Block {
  claim every address: Addr {
    if range.has(address) { around(address).has(result) }
  }

  var bytes: ByteCount = 0
  while block_of(range.first, bytes) != block_of(range.last, bytes) {
    invariant if range.first is :v4(_) { bytes <= 4 }

    bytes += 1
  }

  prove every address: Addr {
    if range.has(address) { around(address).has(block_of(range.first, bytes)) }
  } by {
    shares_block(range, address, bytes)
  }

  block_of(range.first, bytes)
}

// A block that has both ends of a range has everything in between.
proof fn shares_block(range: Addresses, address: Addr, bytes: ByteCount) {
  require range.has(address) and block_of(range.first, bytes) == block_of(range.last, bytes)
  claim block_of(address, bytes) == block_of(range.first, bytes) by { cases bytes }
}

type ByteCount = Int where 0 <= it <= 16

fn block_of(address: Addr, bytes: ByteCount) -> Block {
  (_, high, low) = ranges.sort_key(address)
  match bytes {
    0..=7 => (bytes, high, low >> (8 * bytes))
    8..=15 => (bytes, high >> (8 * bytes - 64), 0)
    else => (bytes, 0, 0)
  }
}
