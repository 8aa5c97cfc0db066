// What building a ranch may do to its rails and gates without opening a fence.
part of fencing

pub proof fn more_rails_open_nothing(
  fence: Segment,
  some_rails: [Segment],
  others: [Segment],
  gateways: [Segment],
) {
  claim if opens_only_at_gates(fence, some_rails, gateways)
      or opens_only_at_gates(fence, others, gateways) {
    opens_only_at_gates(fence, some_rails + others, gateways)
  }
}

pub proof fn turning_gates_opens_nothing(
  fence: Segment,
  standing: [Segment],
  gateways: [Segment],
  turned: [Segment],
) {
  require opens_only_at_gates(fence, standing, gateways)
  require turned.size == gateways.size,
    every i, gateway in gateways { is_same_line(turned[i], gateway) }
  claim opens_only_at_gates(fence, standing, turned)

  prove every place in 0..fence.end() {
    every i, gateway in gateways {
      if opens_at(place, fence, gateway) { opens_at(place, fence, turned[i]) }
    }
  }
}

pub proof fn turning_a_gate_moves_nothing(
  gateway: Segment,
  turned: Segment,
  drawn: Segment,
  fences: [Segment],
) {
  require is_where_drawn(gateway, drawn, fences), is_same_line(turned, gateway)
  claim is_where_drawn(turned, drawn, fences)
}
