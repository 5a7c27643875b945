// Traces a route that a search has found, from its end back to its start.
import ./arms { Arms }
import ./ends { End }
import ./grid { Grid, Node }
import ./search { Search }
import ./shape { arm }

// Its nodes go from its end back to its start. Its fittings are those that it adds to the arms as
// they are now.
pub data Route { nodes: List<Node>, fittings: Int }

pub fn trace_route(search: Search, grid: Grid, arms: Arms, end: End) -> Route {
  claim result.nodes.first() == end.node and grid.leads_back(result.nodes)
  claim if search.has_arrival(end.node, end.arrival) {
    result.nodes.last() is some(start) and search.starts_at(start)
  }

  var node = end.node, arrival = end.arrival
  var route = Route { nodes: [node], fittings: arms.at(node).fittings_added(arrival.arm()) }
  while arrival.back is some(back) {
    invariant route.nodes.first() == end.node
      and route.nodes.last() == node
      and grid.leads_back(route.nodes)

    node = grid.step(node, back)?.to else panic("the route came that way")
    onward = arm(back.opposite())
    arrival = search.arrival_at(node, arms.at(node), onward)
    route.nodes.push(node)
    route.fittings += arms.at(node).fittings_added(arrival.arm() | onward)
  }

  route
}
