// Why the search finds just the stops that some route leads to.
part of search

proof fn extends_route(
  kitchen: Kitchen,
  route: [Id],
  start: Id,
  tweaks: [Tweak],
  stop: Stop,
  next: Stop,
) {
  require leads_to(kitchen, route, start, tweaks, stop) and follows(kitchen, stop, next, tweaks)
  claim leads_to(kitchen, route + [next.id], start, tweaks, next)

  longer = route + [next.id]
  prove every count in 0..=route.size {
    starts_with_dishes(kitchen, longer, count) == starts_with_dishes(kitchen, route, count)
  }
}

// Once every stop has been explored, each route's last stop follows from the one before it.
proof fn misses_no_route(kitchen: Kitchen, route: [Id], start: Id, tweaks: [Tweak], reach: Reach) {
  require reach.has(first_stop(kitchen, start))
  require every stop, _ in reach { is_explored(kitchen, stop, tweaks, reach) }
  claim if is_open_route(kitchen, route, start, tweaks) { reach.has(last_stop(kitchen, route)) }

  if route.size > 1 and is_open_route(kitchen, route, start, tweaks) {
    shorter = route[..route.size - 1]
    misses_no_route(kitchen, shorter, start, tweaks, reach)
    prove is_open_route(kitchen, shorter, start, tweaks)
    prove follows(kitchen, last_stop(kitchen, shorter), last_stop(kitchen, route), tweaks)
  }
}
