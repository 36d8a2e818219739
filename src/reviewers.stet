// Works out whose reviews a case needs, and which approvals outlast an amendment.
import ./cases { CaseAreas, Line, LineAreas, Review }
import ./state { State }

// Each line's areas, in the lines' order. Those that aren't `known` come from today's catalog.
pub fn areas_of(state: State, lines: [Line], known: CaseAreas = Map()) -> CaseAreas {
  var found = Map<Line, LineAreas>()
  for line in lines {
    found[line] = known.get(line) else state.areas_today(line) else panic("a line is listed")
  }

  found
}

// One review for supply, one for each line's category and one for each line's region.
spec fn is_needed(line_areas: CaseAreas, review: Review) -> Bool {
  review.approved_by is none and match (review.role, review.area) {
    (:supply_manager, none) => true
    (:category_manager, some(area)) => any _, areas in line_areas { areas.category == area }
    (:regional_manager, some(area)) => any _, areas in line_areas { areas.region == area }
    else => false
  }
}

pub fn needed(line_areas: CaseAreas) -> List<Review> {
  claim every review: Review { result.has(review) == is_needed(line_areas, review) }

  var reviews = Set.of([Review { role: :supply_manager }])
  for _, areas in line_areas { reviews.extend(areas.reviews()) }
  reviews.into_list()
}

// The reviews of a case that had `earlier`, and has been amended to have these lines.
pub fn after_amendment(
  earlier: [Review],
  line_areas: CaseAreas,
  added: [Line],
  has_new_days: Bool,
) -> List<Review> {
  supply = Review { role: :supply_manager }
  var cleared = Set<Review>()
  if has_new_days { cleared.add(supply) }

  // An added line changes where the shoppers of its store's other lines go.
  stores = Set.of(added.map(line => copy line.store))
  for line, areas in line_areas {
    if stores.has(line.store) { cleared.extend(areas.reviews()) }
  }

  given = Map.of(earlier, review => (review.unapproved(), review))
  reviews = needed(line_areas).map(it => if cleared.has(it) { it } else { given.get(it) else it })
  if reviews.any(review => review.approved_by is none) { return reviews }

  // Only an approval checks for gaps and conflicts, so one has to be left to give.
  reviews.map(review => if review.unapproved() == supply { supply } else { review })
}
