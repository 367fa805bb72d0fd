// Why every chunk that's kept is in a group: each chosen gap starts at a viewer, and pays for all
// of its chain.
part of lane

pub spec fn Lane.is_well_reserved(self) -> Bool {
  every stop in @stops {
    if stop.reserved == 0 { stop.bridged == 0 } else { @suits(stop, stop.bridged, stop.reserved) }
  }
}

pub spec fn Lane.can_bridge(self, index: Int, gap: Gap) -> Bool {
  0 <= index < @stops.size and @suits(@stops[index], gap.length, gap.cost)
}

spec fn Lane.suits(self, end: Stop, length: Size, cost: Size) -> Bool {
  cost > 0
    and end.chain.size <= cost <= length
    and (end.playing.size > 0 or cost == end.chain.size)
    and @has_viewer_at(end.position - length)
}

spec fn Lane.has_viewer_at(self, position: Int) -> Bool {
  any stop in @stops { stop.position == position and not stop.is_vacant() }
}
