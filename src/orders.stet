// What the instructor tells a rider to do, in place of a job.
import ./geometry { Point }
import ./roster { Job }

// In meters a second.
pub table Pace | speed: F64 {
  walk         | 1.5
  trot         | 3.5
  lope         | 5.0
}

// Riders count from 0 here, and times are in seconds. With no `until`, it lasts to the drive's end.
pub data Order {
  rider: Size,
  from: Int,
  until: Int?,
  pace: Pace,
  points: List<Point>,
  words: Text,
  line_number: Int,
} where points.size > 0

pub fn Order.is_over_at(self, second: Int) -> Bool { @until is some(end) and end <= second }

pub fn Order.is_in_force(self, rider: Int, second: Int) -> Bool {
  @rider == rider and @from <= second and not @is_over_at(second)
}

pub fn Order.overlaps(self, other: Order) -> Bool {
  // Orders that don't overlap never give one rider two things to do at once.
  claim every second: Int {
    if @is_in_force(@rider, second) and other.is_in_force(@rider, second) { result }
  }

  later = max(@from, other.from)
  @is_in_force(other.rider, later) and other.is_in_force(@rider, later)
}

// For each rider, the index of the order that they're under in that second.
pub fn in_force(orders: [Order], rider_count: Size, second: Int) -> List<Size?> {
  claim result.size == rider_count
  claim every rider, found in result { is_their_order(found, orders, rider, second) }

  List.filled_by(rider_count, rider => orders.find_where(order => order.is_in_force(rider, second)))
}

// Whether each rider has one of their own orders if any covers that second, and otherwise a job.
pub spec fn obeys(jobs: [Job], orders: [Order], second: Int) -> Bool {
  every rider, job in jobs { is_their_order(job.order(), orders, rider, second) }
}

spec fn is_their_order(found: Size?, orders: [Order], rider: Int, second: Int) -> Bool {
  if found is some(index) {
    index < orders.size and covers(orders[index], rider, second)
  } else {
    every order in orders { not covers(order, rider, second) }
  }
}

spec fn covers(order: Order, rider: Int, second: Int) -> Bool {
  order.rider == rider and order.from <= second and if order.until is some(end) { second < end }
}
