import ./formula { Bands }
import ./names { Code }
import ./period { Period }
import ./policy { ClassSize, Policy }

type Few = Int where 0 <= it <= 12
type SmallClass = Int where 1 <= it <= 5
type SmallLimit = Int where 0 <= it <= 4

fn bands_of(sizes: [SmallClass; 3], students: [Few; 3]) -> Bands {
  List.filled_by(3, i => Band { name: "b{i}", class_size: sizes[i], students: students[i] })
}

test "both numbers match a search over every way that students could join" (
  sizes: [SmallClass; 3],
  projected: [Few; 3],
  counted: [Few; 3],
  minimum_posts: SmallLimit,
  protected_limit: SmallLimit,
) {
  terms = Policy {
    period: Period { first: 0, last: 9 },
    class_sizes: Map.of([0, 1, 2], i => (Code("b{i}"), ClassSize(sizes[i]))),
    minimum_posts,
    protected_limit,
    aide_ratios: Map(),
  }

  var allowance = Allowance(terms, bands_of(sizes, projected))
  allowance.recount(5, bands_of(sizes, counted))
  expect fewest(allowance) == search(allowance, [0, 1, 2])
  for at in 0..3 { expect in_band(allowance, at) == search(allowance, [at]) }
}

// Adds one student at a time to any of the `open` bands, and keeps each way that differs.
fn search(allowance: Allowance, open: [Size]) -> Int {
  latest = allowance.latest()
  var ways = Set.of([latest.bands.map(band => band.students)]), added = 0
  loop {
    var next = Set<List<Students>>()
    for way in ways {
      bands = List.filled_by(3, i => Band { ..latest.bands[i], students: way[i] })
      if allowance.posts_for(bands) > latest.posts { return added }
      for at in open {
        var grown = copy way
        grown[at] += 1
        next.add(grown)
      }
    }

    ways = next
    added += 1
  }
}
