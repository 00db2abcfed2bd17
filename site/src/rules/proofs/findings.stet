// Why summing up a search's stops is the same as summing up every route.
part of findings

proof fn sums_up_routes(
  kitchen: Kitchen,
  id: Id,
  tweaks: [Tweak],
  reach: Reach,
  allergen: Allergen,
) {
  require is_reach_of(kitchen, id, tweaks, reach)
  claim is_right(kitchen, id, tweaks, allergen, sum_up(kitchen, reach, allergen))

  prove every route: Route {
    if is_open_route(kitchen, route.ids, id, tweaks) {
      stop = last_stop(kitchen, route.ids)
      reach.has(stop)
        and mark_at_end(kitchen, route.ids, allergen) == own_mark(kitchen, stop.id, allergen)
        and passes_equipment(kitchen, route.ids) == (stop.way == :trace)
    }
  }
}
