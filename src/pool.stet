// A fixed pool of equal chunks of sound, from which any number of first-in, first-out chains are
// made. All of its memory is allocated at the start, and each operation takes constant time.

// Since a pool is allocated before any sound is read, an option mustn't be free to choose its size.
pub const max_bytes = 1 << 31

// A queue of chunks in a pool. It can't be copied, since the copy's chunks would be freed twice.
// `first` and `last` mean nothing while it's empty.
pub unique type Chain {
  first: Size = 0,
  last: Size = 0,
  pub readonly size: Size = 0,
  pub readonly id: ProofOnly<Size>,  // Each of a pool's chains has its own.
  pub readonly chunks: ProofOnly<List<List<u8>>> = proof_only([]),  // Oldest first.
  slots: ProofOnly<List<Size>> = proof_only([]),  // Where each of those is.
}
  claim @chunks.size == @size and @slots.size == @size
  claim if @size > 0 { @slots[0] == @first and @slots[@size - 1] == @last }

pub fn Chain.new(id: Size) -> Chain {
  claim result.id == id and result.size == 0

  Chain { id: proof_only(id) }
}

pub type Pool {
  pub readonly chunk_bytes: Size,
  pub readonly capacity: Size,
  pub readonly used: Size,
  bytes: List<u8>,
  next: List<Size>,  // For each slot, the one after it in its chain or in the free list.
  first_free: Size,
  free: ProofOnly<List<Size>>,
  owners: ProofOnly<List<Size?>>,  // For each slot, the id of the chain that it's in.
}
  claim @used <= @capacity and @bytes.size <= max_bytes
  claim @bytes.size == @capacity * @chunk_bytes and @next.size == @capacity
  claim @owners.size == @capacity and @free.size == @capacity - @used
  claim if @free.size > 0 { @free[0] == @first_free }
  claim is_linked(@free, @next) and is_owned(@free, @owners, none)

// The links lead through these slots in order, and through none of them twice.
spec fn is_linked(slots: [Size], next: [Size]) -> Bool {
  (every slot in slots { slot < next.size })
    and (every i in 1..slots.size { next[slots[i - 1]] == slots[i] })
    and every j in 0..slots.size {
      every i in 0..j { slots[i] != slots[j] }
    }
}

spec fn is_owned(slots: [Size], owners: [Size?], owner: Size?) -> Bool {
  every slot in slots { slot < owners.size and owners[slot] == owner }
}

spec fn chunk_at(bytes: [u8], chunk_bytes: Size, slot: Size) -> [u8] {
  opaque
  if (slot + 1) * chunk_bytes > bytes.size { return [] }
  bytes[slot * chunk_bytes..(slot + 1) * chunk_bytes]
}

// Following the chain's links through this pool gives its `chunks`, byte for byte.
pub spec fn Pool.holds(self, chain: Chain) -> Bool {
  opaque

  claim if chain.size == 0 { result }

  is_linked(chain.slots, @next)
    and is_owned(chain.slots, @owners, chain.id)
    and every i, slot in chain.slots { chunk_at(@bytes, @chunk_bytes, slot) == chain.chunks[i] }
}

pub fn Pool.new(capacity: Size, chunk_bytes: Size) -> Pool {
  proved require capacity * chunk_bytes <= max_bytes

  claim result.capacity == capacity and result.chunk_bytes == chunk_bytes and result.used == 0

  Pool {
    chunk_bytes,
    capacity,
    used: 0,
    bytes: List.filled(capacity * chunk_bytes, u8(0)),
    next: List.filled_by(capacity, slot => slot + 1),
    first_free: 0,
    free: proof_only(range_list(0, capacity).map(slot => Size(slot))),
    owners: proof_only(range_list(0, capacity).map(_ => none)),
  }
}

// Copies a chunk to the end of a chain. Returns false if there's no room for it.
pub fn Pool.push(edit self, edit chain: Chain, chunk: [u8]) -> Bool {
  require chunk.size == @chunk_bytes
  proved require @holds(chain)

  claim @holds(chain) and chain.id == old chain.id
  claim chain.chunks == if result { old chain.chunks + [chunk] } else { old chain.chunks }
  claim every other: Chain {
    if other.id != chain.id and (old self).holds(other) { @holds(other) }
  }

  claim result == (old @used < @capacity)
  claim @used == old @used + Int(result) and chain.size == old chain.size + Int(result)
  claim @capacity == old @capacity and @chunk_bytes == old @chunk_bytes
  claim never allocates

  if @used == @capacity { return false }
  slot = @first_free
  @first_free = @next[slot]
  @used += 1
  write_slot(edit @bytes, slot, chunk)

  if chain.size == 0 { chain.first = slot } else { @next[chain.last] = slot }
  chain.last = slot
  chain.size += 1

  @free = proof_only(@free[1..])
  @owners = proof_only(@owners.with_item_at(slot, some(chain.id)))
  chain.slots = proof_only(chain.slots + [slot])
  chain.chunks = proof_only(chain.chunks + [chunk])
  true
}

fn write_slot(edit bytes: [u8], slot: Size, chunk: [u8]) {
  claim chunk_at(bytes, chunk.size, slot) == chunk
  claim every other: Size {
    other == slot or chunk_at(bytes, chunk.size, other) == chunk_at(old bytes, chunk.size, other)
  }

  bytes[slot * chunk.size..(slot + 1) * chunk.size].copy_from(chunk)
}

// Moves a chain's first chunk into `out`, and frees its slot.
pub fn Pool.pop(edit self, edit chain: Chain, edit out: [u8]) {
  require chain.size > 0, out.size == @chunk_bytes
  proved require chain.size > 0, @holds(chain)

  claim @holds(chain) and chain.id == old chain.id
  claim out == (old chain.chunks)[0] and chain.chunks == (old chain.chunks)[1..]
  claim every other: Chain {
    if other.id != chain.id and (old self).holds(other) { @holds(other) }
  }

  claim @used == old @used - 1 and chain.size == old chain.size - 1
  claim @capacity == old @capacity and @chunk_bytes == old @chunk_bytes
  claim never allocates

  slot = chain.first
  out.copy_from(@bytes[slot * @chunk_bytes..(slot + 1) * @chunk_bytes])
  chain.first = @next[slot]
  chain.size -= 1

  // The slot that was freed last is used first, while it's still in the cache.
  @next[slot] = @first_free
  @first_free = slot
  @used -= 1

  @free = proof_only([slot] + @free)
  @owners = proof_only(@owners.with_item_at(slot, none))
  chain.slots = proof_only(chain.slots[1..])
  chain.chunks = proof_only(chain.chunks[1..])
}
