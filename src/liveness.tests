import ./plan
import ./plans/samples

// Returns the first route of a train from one siding to another.
fn route_of(network: Network, rails: plan.Plan, train: Int, from: Str, to: Str) -> RouteId {
  names = network.places.map(place => rails.track.sections[place.siding()].name)
  network.routes.find_where(
    route => route.train == train and names[route.from] == from and names[route.to] == to
  ) else panic("there's such a route")
}

test "only moves that are open, and that bring every train round, show that none is locked in" {
  rails = plan.parse(samples.single_line)
  network = Network.new(rails)
  homes = network.homes
  [down_out, down_back, up_out, up_back] = [
    (0, "west_1", "east_1"),
    (0, "east_1", "west_1"),
    (1, "east_2", "west_1"),
    (1, "west_1", "east_2"),
  ].map(((train, from, to)) => {
    first = route_of(network, rails, train, from, "halt")
    second = network.places[network.routes[first].to].routes.first_where(
      id => rails.track.sections[network.places[network.routes[id].to].siding()].name == to
    ) else panic("it goes on")
    copy [first, second][..]
  }) else panic("there are four")

  round = down_out + up_out + up_back + down_back
  expect shows_live(network, homes, [], round)
  expect shows_live(network, homes, down_out, up_out + up_back + down_back + down_out)

  // One train never moves, or doesn't get back.
  expect not shows_live(network, homes, [], [])
  expect not shows_live(network, homes, [], down_out + down_back)
  expect not shows_live(network, homes, [], down_out + up_out + up_back)

  // One goes through the other, or sets off from where it isn't.
  expect not shows_live(network, homes, [], up_out + up_back + down_out + down_back)
  expect not shows_live(network, homes, up_out + up_back, round)
  expect not shows_live(network, homes, down_back, round)
}
