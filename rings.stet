// Keeps the last few items that it was given, without ever moving them.

pub type Ring<T: Plain> {
  pub readonly capacity: Size,
  items: List<T> = [],
  pub readonly next: Size = 0,
}
  claim @capacity > 0 and @next <= @items.size <= @capacity
  claim @next == @items.size or (@next > 0 and @items.size == @capacity)

pub fn Ring.new(capacity: Size) -> Ring<T> {
  proved require capacity > 0

  Ring { capacity }
}

// The items, oldest first.
pub spec fn Ring.in_order(self) -> [T] {
  claim result.size == @size()

  @items[@next..] + @items[..@next]
}

pub fn Ring.size(self) -> Size { @items.size }

pub spec fn Ring.unordered(self) -> [T] { @items }

// Whether the number of items pushed is a positive multiple of the capacity.
pub fn Ring.has_finished_lap(self) -> Bool { @next == @capacity }

// A wider ring grows as it's filled, since it may never be.
const first_allocation = 64

// Once the ring is full, this replaces the oldest item.
pub inline fn Ring.push(edit self, item: T) {
  spec before = (old self).in_order()
  spec kept = if before.size == old @capacity { before[1..] } else { before }
  claim identical(@in_order(), kept + [item])
  claim @next == if old @next == @capacity { 1 } else { old @next + 1 }

  if @has_finished_lap() { @next = 0 }
  if @next < @items.size {
    @items[@next] = item
  } else {
    if @items.is_empty() { @items.reserve_exact(min(@capacity, first_allocation)) }
    @items.push(item)
  }

  @next += 1
}

pub inline fn Ring.clear(edit self) {
  claim @in_order().is_empty() and @capacity == old @capacity

  @items.clear()
  @next = 0
}

// The newest item's age is 0.
pub inline fn Ring.aged(self, age: Size) -> edit T { @items[@slot_of(age)] }

inline fn Ring.slot_of(self, age: Size) -> Int {
  claim if age < @size() {
    0 <= result < @size() and identical(@items[result], @in_order()[@size() - 1 - age])
  }

  at = @next - 1 - age
  if at < 0 { at + @capacity } else { at }
}

test "a ring keeps its last items" (items: List<Int>, extra: u8) {
  capacity = 1 + Int(extra) % 9
  var ring = Ring<Int>.new(capacity)
  for item in items { ring.push(item) }
  expect List.filled_by(ring.size(), age => ring.aged(age)) == items.last_items(capacity).reversed()
}
