// Who had a hotel's rooms on each night, for finding the cheapest booking that isn't yet blamed for
// a lost one.
import ./booking { Booking }
import ./guest { GuestId, guest_id }
import ./week { Night }

// By hotel and night.
type Queues = Map<(Size, Int), List<Booking>>

pub type Holders {
  queues: Queues,
  pub readonly blamed: Set<GuestId>,
  pub readonly held: ProofOnly<List<Booking>>,
}
  claim every hotel: Size {
    every night: Night {
      is_queue(queue_of(@queues, hotel, night), @held, hotel, night, @blamed)
    }
  }

spec fn queue_of(queues: Queues, hotel: Size, night: Night) -> [Booking] {
  if queues.get((hotel, night)) is some(queue) { queue } else { [] }
}

// A queue has those who held its night, with the cheapest last. Only the blamed ever leave it.
spec fn is_queue(
  queue: [Booking],
  held: [Booking],
  hotel: Int,
  night: Int,
  blamed: Set<GuestId>,
) -> Bool {
  is_dearest_first(queue)
    and every it in queue { held.has(it) and it.holds(hotel, night) }
    and every it in held {
      if it.holds(hotel, night) { queue.has(it) or blamed.has(guest_id(it)) }
    }
}

spec fn is_dearest_first(bookings: [Booking]) -> Bool {
  every i in 0..bookings.size {
    every j in i..bookings.size { bookings[i].price >= bookings[j].price }
  }
}

pub fn Holders.new(held: [Booking], take blamed: Set<GuestId>) -> Holders {
  claim result.held == held and result.blamed == blamed

  var queues: Queues = Map()
  dearest_first = held.sorted_by(it => -it.price.units)
  prove is_dearest_first(dearest_first)
  for at, booking in dearest_first {
    invariant every h: Size {
      every n: Night {
        queue_of(queues, h, n) == dearest_first[..at].filter(it => it.holds(h, n))
      }
    }

    for night in booking.stay.arrival..booking.stay.departure() {
      invariant every h: Size {
        every n: Night {
          done = at + Int(n < night)
          queue_of(queues, h, n) == dearest_first[..done].filter(it => it.holds(h, n))
        }
      }

      queues.get_or_insert((booking.hotel, night), []).push(booking)
    }
  }

  prove every h: Size {
    every n: Night { is_dearest_first(queue_of(queues, h, n)) }
  }

  Holders { queues, blamed, held: proof_only(held) }
}

// Returns the cheapest booking that held a full night, among those that aren't blamed.
pub fn Holders.cheapest(edit self, hotel: Size, night: Night) -> Booking? {
  claim @held == old @held and identical(@blamed, old @blamed)
  claim if result is some(found) {
    @held.has(found) and found.holds(hotel, night) and not @blamed.has(guest_id(found))
  }

  claim every other in @held {
    if other.holds(hotel, night) and not @blamed.has(guest_id(other)) {
      result is some(found) and found.price <= other.price
    }
  }

  prove is_queue(queue_of(@queues, hotel, night), @held, hotel, night, @blamed)
  edit queue = @queues.get((hotel, night)) else panic("a full night has bookings")
  while queue.last() is some(last) and @blamed.has(guest_id(last)) {
    invariant is_queue(queue, @held, hotel, night, @blamed)

    _ = queue.pop()
  }

  prove every h: Size {
    every n: Night {
      queue_of(@queues, h, n)
        == if h == hotel and n == night { queue } else { queue_of(old @queues, h, n) }
    }
  }

  queue.last()
}

pub fn Holders.blame(edit self, booking: Booking) {
  claim @held == old @held
  claim every guest: GuestId {
    @blamed.has(guest) == (guest == guest_id(booking) or (old @blamed).has(guest))
  }

  @blamed.add(guest_id(booking))
}
