// Proves that the corners that `check_layout` tries cover every gear and every amount of wear.

part of pulleys

proof fn stays_in_reach(variator: Variator, belt: Belt, centers: F64, travel: F64, wear: Wear) {
  radius = variator.hub_radius + (travel - belt.narrowing_at(wear)) / belt.travel_per_radius()
  length = belt.length_at(wear)

  require is_workable(variator, belt, centers)
  require belt.narrowing_at(wear) <= travel <= variator.full_travel()

  claim geometry.is_in_reach(radius, centers, length)
  claim Fit(radius, centers, length).has_both_pulleys()

  top = variator.hub_radius + variator.full_travel() / belt.travel_per_radius()
  prove 0.00099 <= radius <= top + 1e-9
  prove length >= belt.length
  prove geometry.is_in_reach(radius, centers, length)
  geometry.keeps_both_pulleys(top, belt.length, radius, length, centers)
}

proof fn starts_in_reach(variator: Variator, belt: Belt, centers: F64, wear: Wear) {
  (hub, length) = (variator.hub_radius, belt.length_at(wear))

  require is_workable(variator, belt, centers)

  claim geometry.is_in_reach(hub, centers, length)
  claim Fit(hub, centers, length).has_both_pulleys()

  prove length >= belt.length
  prove geometry.is_in_reach(hub, centers, length)
  geometry.keeps_both_pulleys(hub, belt.length, hub, length, centers)
}
