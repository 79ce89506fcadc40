// A fixed pool of equal chunks of sound, from which any number of first-in, first-out chains are
// made. All of its memory is allocated at the start, and each operation takes constant time.

// A queue of chunks in a pool. It can't be copied, since the copy's chunks would be freed twice.
// `first` and `last` mean nothing while it's empty.
pub unique type Chain { first: Size, last: Size, pub readonly size: Size }

pub fn Chain.new() -> Chain { Chain { first: 0, last: 0, size: 0 } }

pub type Pool {
  pub readonly chunk_bytes: Size,
  pub readonly capacity: Size,
  pub readonly used: Size,
  bytes: List<u8>,
  next: List<Size>,  // For each slot, the one after it in its chain or in the free list.
  first_free: Size,
}
  claim @used <= @capacity
  claim @bytes.size == @capacity * @chunk_bytes and @next.size == @capacity

pub fn Pool.new(capacity: Size, chunk_bytes: Size) -> Pool {
  claim result.capacity == capacity and result.chunk_bytes == chunk_bytes and result.used == 0

  Pool {
    chunk_bytes,
    capacity,
    used: 0,
    bytes: List.filled(capacity * chunk_bytes, u8(0)),
    next: List.filled_by(capacity, slot => slot + 1),
    first_free: 0,
  }
}

// Copies a chunk to the end of a chain. Returns false if there's no room for it.
pub fn Pool.push(edit self, edit chain: Chain, chunk: [u8]) -> Bool {
  require chunk.size == @chunk_bytes

  claim result == (old @used < @capacity)
  claim @used == old @used + Int(result) and chain.size == old chain.size + Int(result)
  claim @capacity == old @capacity and @chunk_bytes == old @chunk_bytes
  claim never allocates

  if @used == @capacity { return false }
  slot = @first_free
  @first_free = @next[slot]
  @used += 1
  @bytes[slot * @chunk_bytes..(slot + 1) * @chunk_bytes].copy_from(chunk)

  if chain.size == 0 { chain.first = slot } else { @next[chain.last] = slot }
  chain.last = slot
  chain.size += 1
  true
}

// Moves a chain's first chunk into `out`, and frees its slot.
pub fn Pool.pop(edit self, edit chain: Chain, edit out: [u8]) {
  require chain.size > 0, out.size == @chunk_bytes

  claim @used == old @used - 1 and chain.size == old chain.size - 1
  claim @capacity == old @capacity and @chunk_bytes == old @chunk_bytes
  claim never allocates

  slot = chain.first
  out.copy_from(@bytes[slot * @chunk_bytes..(slot + 1) * @chunk_bytes])
  chain.first = @next[slot]
  chain.size -= 1

  // The slot that was freed last is used first, while it's still in the cache.
  @next[slot] = @first_free
  @first_free = slot
  @used -= 1
}
