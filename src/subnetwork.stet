// The network of one line. Trains never wait on a crossing, so those of another line can't lock
// these in, or close the line to them. The searches only need to know about one line at a time.
import ./network { Network, RouteId }
import ./split
import ./plan { Plan, TrainId }

// The lists have the ids that its trains and routes have in the whole network.
pub type Subnetwork {
  pub readonly network: Network,
  pub readonly trains: List<TrainId>,
  routes: List<RouteId>,
}

// Returns a line's subnetwork, and the plan that it's of.
pub fn Subnetwork.of_line(plan: Plan, whole: Network, line: Size) -> (Subnetwork, Plan) {
  trains = split.ids_below(whole.lines.size).filter(train => whole.lines[train] == line)
  routes = split.ids_below(whole.routes.size).filter(id => whole.line_of(id) == line)
  own_plan = split.with_trains(plan, trains)
  network = if trains.size == plan.trains.size {
    whole
  } else {
    Network.new(own_plan, whole.spare_detours)
  }

  (Subnetwork { network, trains, routes }, own_plan)
}

pub fn Subnetwork.own_train(self, train: TrainId) -> TrainId {
  split.new_id(@trains, train) else panic("the train is on this line")
}

pub fn Subnetwork.own_route(self, id: RouteId) -> RouteId {
  split.new_id(@routes, id) else panic("the route is on this line")
}

// Leaves out the routes of other lines.
pub fn Subnetwork.own_routes(self, ids: [RouteId]) -> List<RouteId> {
  ids.filter_map(id => split.new_id(@routes, id))
}

pub inline fn Subnetwork.whole_trains(self, ids: [TrainId]) -> List<TrainId> {
  ids.map(id => @trains[id])
}

pub fn Subnetwork.whole_routes(self, ids: [RouteId]) -> List<RouteId> { ids.map(id => @routes[id]) }
