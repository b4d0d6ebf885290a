// One line's part of the network. Trains never wait on a crossing, so those of another line can't
// lock these in, or close the line to them. The searches only need to know about one line at a
// time.
import ./network { Network, RouteId }
import ./parts
import ./plan { Plan, TrainId }

// The lists have the ids that its trains and routes have in the whole network.
pub type Subnetwork {
  pub readonly network: Network,
  pub readonly trains: List<TrainId>,
  routes: List<RouteId>,
}

// Returns a line's part, and the plan that it's of.
pub fn of_line(plan: Plan, whole: Network, line: Size) -> (Subnetwork, Plan) {
  trains = parts.ids_below(whole.lines.size).filter(train => whole.lines[train] == line)
  routes = parts.ids_below(whole.routes.size).filter(id => whole.line_of(id) == line)
  part = parts.with_trains(plan, trains)
  network = if trains.size == plan.trains.size {
    whole
  } else {
    Network.new(part, whole.spare_detours)
  }

  (Subnetwork { network, trains, routes }, part)
}

pub fn Subnetwork.own_train(self, train: TrainId) -> TrainId {
  parts.new_id(@trains, train) else panic("the train is on this line")
}

pub fn Subnetwork.own_route(self, id: RouteId) -> RouteId {
  parts.new_id(@routes, id) else panic("the route is on this line")
}

// Leaves out the routes of other lines.
pub fn Subnetwork.own_routes(self, ids: [RouteId]) -> List<RouteId> {
  ids.filter_map(id => parts.new_id(@routes, id))
}

pub fn Subnetwork.whole_routes(self, ids: [RouteId]) -> List<RouteId> { ids.map(id => @routes[id]) }
