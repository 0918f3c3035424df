// Keeps the last few items that it was given, without ever moving them.

pub type Ring<T: Plain> { capacity: Size, items: List<T> = [], next: Size = 0 }

pub fn Ring.new(capacity: Size) -> Ring<T> { Ring { capacity } }

pub fn Ring.size(self) -> Size { @items.size }

// Whether the number of items pushed is a positive multiple of the capacity.
pub fn Ring.has_finished_lap(self) -> Bool { @next == @capacity }

// A wider ring grows as it's filled, since it may never be.
const first_allocation = 64

// Once the ring is full, this replaces the oldest item.
pub inline fn Ring.push(edit self, item: T) {
  if @has_finished_lap() { @next = 0 }
  if @next < @items.size {
    @items[@next] = item
  } else {
    if @items.is_empty() { @items.reserve_exact(min(@capacity, first_allocation)) }
    @items.push(item)
  }

  @next += 1
}

// The newest item's age is 0.
pub inline fn Ring.aged(self, age: Size) -> edit T {
  at = @next - 1 - age
  @items[if at < 0 { at + @capacity } else { at }]
}

test "a ring keeps its last items" (items: List<Int>, extra: u8) {
  capacity = 1 + Int(extra) % 9
  var ring = Ring<Int>.new(capacity)
  for item in items { ring.push(item) }
  expect List.filled_by(ring.size(), age => ring.aged(age)) == items.last_items(capacity).reversed()
}
