// Works out whose reviews a case needs, and which approvals outlast an amendment.
import ./cases { CaseAreas, Line, LineAreas, Review }
import ./state { State }

// Each line's areas, in the lines' order. Those that aren't `known` come from today's catalog.
pub fn areas_of(state: State, lines: [Line], known: CaseAreas = Map()) -> CaseAreas {
  claim every line: Line { result.has(line) == lines.has(line) }
  claim every line in lines {
    result.get(line) == (known.get(line) else state.areas_today(line))
  }

  var found = Map<Line, LineAreas>()
  for line in lines {
    found[line] = known.get(line) else state.areas_today(line) else panic("a line is listed")
  }

  found
}

// One review for supply, one for each line's category and one for each line's region.
spec fn is_needed(line_areas: CaseAreas, review: Review) -> Bool {
  review == Review { role: :supply_manager } or any line: Line {
    line_areas.get(line) is some(areas) and is_for(areas, review)
  }
}

spec fn is_for(areas: LineAreas, review: Review) -> Bool {
  review.approved_by is none and match (review.role, review.area) {
    (:supply_manager, none) => true
    (:category_manager, some(area)) => area == areas.category
    (:regional_manager, some(area)) => area == areas.region
    else => false
  }
}

pub fn needed(line_areas: CaseAreas) -> List<Review> {
  claim every review: Review { result.has(review) == is_needed(line_areas, review) }

  var reviews = Set.of([Review { role: :supply_manager }])
  for _, areas in line_areas {
    invariant every review: Review {
      reviews.has(review)
        == (review == Review { role: :supply_manager } or any done: Line {
          line_areas.get(done) is some(it) and not _rest.has(done) and is_for(it, review)
        })
    }

    reviews.extend(areas.reviews())
  }

  reviews.into_list()
}

// The review is for a line in a store that gains one.
spec fn is_affected(line_areas: CaseAreas, added: [Line], review: Review) -> Bool {
  any line: Line {
    line_areas.get(line) is some(areas)
      and is_for(areas, review)
      and any it in added { it.store == line.store }
  }
}

// An added line changes where the shoppers of its store's other lines go.
fn affected(line_areas: CaseAreas, added: [Line]) -> Set<Review> {
  claim every review: Review { result.has(review) == is_affected(line_areas, added, review) }

  stores = Set.of(added.map(line => copy line.store))
  var reviews = Set<Review>()
  for line, areas in line_areas {
    invariant every review: Review {
      reviews.has(review) == any done: Line {
        line_areas.get(done) is some(it)
          and not _rest.has(done)
          and is_for(it, review)
          and stores.has(done.store)
      }
    }

    if stores.has(line.store) { reviews.extend(areas.reviews()) }
  }

  reviews
}

// The reviews of a case that had `earlier`, and has been amended to have these lines.
pub fn after_amendment(
  earlier: [Review],
  line_areas: CaseAreas,
  added: [Line],
  has_new_days: Bool,
) -> List<Review> {
  // The case has just the reviews that its lines need, and one of them is left to give.
  claim every review: Review {
    result.any(it => it.unapproved() == review) == is_needed(line_areas, review)
  }

  claim any review in result { review.approved_by is none }

  // An approval stands only if it was given before, and nothing has cleared it.
  claim every review in result {
    review.approved_by is none
      or (earlier.has(review)
        and not is_affected(line_areas, added, review.unapproved())
        and not (has_new_days and review.role is :supply_manager))
  }

  // However that's worked out, each of an added line's managers has yet to approve it.
  claim every line: Line, review: Review {
    if line_areas.get(line) is some(areas) and areas.reviews().has(review) {
      result.any(it => it.unapproved() == review) and (not added.has(line) or result.has(review))
    }
  }

  supply = Review { role: :supply_manager }
  var cleared = affected(line_areas, added)
  if has_new_days { cleared.add(supply) }
  given = by_review(earlier)
  reviews = needed(line_areas).map(it => if cleared.has(it) { it } else { given.get(it) else it })
  if reviews.any(review => review.approved_by is none) { return reviews }

  // Only an approval checks for gaps and conflicts, so one has to be left to give.
  reviews.map(review => if review.unapproved() == supply { supply } else { review })
}

fn by_review(reviews: [Review]) -> Map<Review, Review> {
  claim every key, review in result { key == review.unapproved() and reviews.has(review) }

  Map.of(reviews, review => (review.unapproved(), review))
}
