// The keys of the tables of recent connections. Each begins with the four parts of a kind's key, so
// that a kind's rows are together. They aren't nested, since the store finds a group of rows by the
// first parts of a flat tuple.

// Hashes of the target's labels and of the source's labels or networks, and then the protocol and
// the port.
pub type Kind = ([u8; 32], [u8; 32], Text, Int)

pub type With1<A> = ([u8; 32], [u8; 32], Text, Int, A)
pub type With2<A, B> = ([u8; 32], [u8; 32], Text, Int, A, B)
pub type With3<A, B, C> = ([u8; 32], [u8; 32], Text, Int, A, B, C)

pub fn with_1<A>(kind: Kind, take a: A) -> With1<A> {
  (target, source, protocol, port) = kind
  (target, source, protocol, port, a)
}

pub fn with_2<A, B>(kind: Kind, take a: A, take b: B) -> With2<A, B> {
  (target, source, protocol, port) = kind
  (target, source, protocol, port, a, b)
}

pub fn with_3<A, B, C>(kind: Kind, take a: A, take b: B, take c: C) -> With3<A, B, C> {
  (target, source, protocol, port) = kind
  (target, source, protocol, port, a, b, c)
}

pub fn without_2<A, B>(key: With2<A, B>) -> Kind {
  (target, source, protocol, port, ..) = key
  (target, source, protocol, port)
}

pub fn without_3<A, B, C>(key: With3<A, B, C>) -> Kind {
  (target, source, protocol, port, ..) = key
  (target, source, protocol, port)
}
