import ./samples { sample_tariff }

test "rebates overlap only if their names match, and their airline, airport and kind are the same" {
  route = sample_tariff().new_routes[1]
  other = each(
    RouteRebate { ..route, name: "New route TTL" },
    RouteRebate { ..route, name: "New route TLL 2" },
    RouteRebate { ..route, airline: "BT" },
    RouteRebate { ..route, airport: "RIX" },
    RouteRebate { ..route, applies_to: :bags },
  )

  expect RouteRebates.of([route, other]) is not none
  expect RouteRebates.of([route, other, route]) is none
}
