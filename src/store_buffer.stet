// A core's copy of its own stores that are on their way, so that a load which doesn't wait for them
// still sees them. Searching the bus instead would slow each load by every other core's stores.

must not panic

import ./bus { Store }

// Room for this many stores is worth keeping for the next ones.
const spare_room = 32

pub type StoreBuffer {
  // Oldest first.
  stores: Deque<Store> = Deque(),
  // The most that it has held since it last gave back its room.
  peak: Int = 0,
}

pub fn StoreBuffer.new() -> StoreBuffer { StoreBuffer {} }

// It has the last few of these stores, and the others have landed.
pub spec fn StoreBuffer.covers(self, sent: [Store], now: Int) -> Bool {
  dropped = sent.size - @stores.size
  dropped >= 0
    and @stores.items() == sent[dropped..]
    and every at in 0..dropped { sent[at].lands_at <= now }
}

// The value that the latest of these stores to a word has yet to write there.
pub spec fn on_its_way(sent: [Store], address: Int, now: Int) -> Int? {
  latest = try sent.last_where(store => store.address == address)
  if latest.lands_at > now { latest.value } else { none }
}

pub fn StoreBuffer.add(edit self, store: Store) {
  @stores.push_back(store)
  @peak = max(@peak, @stores.size)
}

// The value of the latest store to this word, unless that one has landed. A load outlasts all the
// stores before it, so no store is searched by two loads.
pub fn StoreBuffer.pending_value(self, address: Int, now: Int) -> Int? {
  claim every sent: List<Store> {
    if @covers(sent, now) { result == on_its_way(sent, address, now) }
  }

  for at in reverse 0..@stores.size {
    store = @stores[at]
    if store.address == address {
      return if store.lands_at > now { store.value } else { none }
    }
  }

  none
}

pub fn StoreBuffer.drop_landed(edit self, now: Int) {
  claim every sent: List<Store> {
    if (old self).covers(sent, now) { @covers(sent, now) }
  }

  while @stores.first() is some(store) and store.lands_at <= now {
    decreases @stores.size

    @stores.pop_front()
  }

  @give_back_room()
}

pub fn StoreBuffer.clear(edit self) {
  if @stores.is_empty() { return }
  @stores.clear()
  @give_back_room()
}

// Otherwise every unit could end up with room for max_pending_stores, by filling the bus in turn.
fn StoreBuffer.give_back_room(edit self) {
  if @peak > spare_room and @stores.size < @peak / 2 {
    @stores.shrink_to_fit()
    @peak = @stores.size
  }
}
