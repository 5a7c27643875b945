// Finds out quickly whether the sides of a cut can be joined with less new tray. Most can't, so
// this is where planning spends its time. improve.stet explains the terms.
//
// No side's leg needs more new tray than its nearest link, since that could take its place. So
// the floods needn't go far. None starts from the largest side, which is usually most of the
// network. rejoin.tests checks these shortcuts against a full search, which uses no flood.
import ./flood { Flood }
import ./grid { Grid }
import ./remains { Contact, Remains, Side, other_sides }

// Each flood is as large as the grid, so they're kept from one cut to the next.
pub type Survey { from_smallest: Flood, from_middle: Flood, from_junctions: Flood }

pub fn Survey.new(grid: Grid) -> Survey {
  Survey {
    from_smallest: Flood.new(grid),
    from_middle: Flood.new(grid),
    from_junctions: Flood.new(grid),
  }
}

// Returns none if the sides can't be joined within the limit. Otherwise it returns some stops on
// the largest side, which include all those at which the least new tray could join it.
pub fn Survey.landings(edit self, remains: Remains, limit: Int) -> List<Size>? {
  var contacts = flood_from_side(edit @from_smallest, remains, :smallest, limit)
  first = try contacts.first()
  rest = limit - first.new_length
  contacts += flood_from_side(edit @from_middle, remains, :middle, rest)

  // If those two are nearest to each other, the second link may come from either.
  if contacts.all(contact => contact.to != :largest) {
    contacts += flood_onward(edit @from_smallest, remains, from: :smallest, to: [:largest], rest)
    contacts += flood_onward(edit @from_middle, remains, from: :middle, to: [:largest], rest)
  }

  third_side: Side = if first.to == :middle { :largest } else { :middle }
  second = contacts
    .filter(contact => [contact.from, contact.to].has(third_side) and contact.new_length <= rest)
    .min_by(contact => contact.new_length)

  // A junction that only ties with two links may still need fewer fittings.
  by_junction = @flood_from_junctions(remains, first.new_length + (second?.new_length else rest))
  if second is none and by_junction.is_empty() { return none }
  (contacts + by_junction).filter(contact => contact.to == :largest).map(contact => contact.stop)
}

// Goes on to the largest side from every node at which the other two floods meet.
fn Survey.flood_from_junctions(edit self, remains: Remains, limit: Int) -> List<Contact> {
  @from_junctions.clear()
  for node in @from_smallest.reached {
    if @from_smallest.new_length_to(node) is some(first)
        and @from_middle.new_length_to(node) is some(second)
        and first + second <= limit {
      @from_junctions.start_at(node, first + second)
    }
  }

  flood_onward(edit @from_junctions, remains, from: :middle, to: [:largest], limit)
}

// Starts a flood again from all of a side, and returns its nearest contacts within the limit.
fn flood_from_side(edit flood: Flood, remains: Remains, from: Side, limit: Int) -> List<Contact> {
  flood.clear()
  for stop in remains.stops_on(from) { flood.start_at(remains.node_of(stop), 0) }
  flood_onward(edit flood, remains, from, to: other_sides(from), limit)
}

// Lets a flood go on from where it is, and returns all its nearest contacts with some sides, if
// they're within the limit.
fn flood_onward(
  edit flood: Flood,
  remains: Remains,
  from: Side,
  to: [Side],
  limit: Int,
) -> List<Contact> {
  nearest = flood.run_to_nearest(remains.grid, limit, reach => {
    remains.contact_at(reach.node, from, reach.new_length) is some(contact) and to.has(contact.to)
  })

  nearest.filter_map(reach => remains.contact_at(reach.node, from, reach.new_length))
}
