// Each person is their recruiter's id and their network size. Ids count from 1, and a recruiter
// who isn't listed was excluded.
fn assigned(people: [(Int?, NetworkSize?)]) -> Weighting? {
  assign(List.filled_by(people.size, at => Interview {
    id: at + 1,
    seed_id: 1,
    recruiter_id: people[at].0,
    generation: 0,
    answers: [],
    network_size: people[at].1,
  }))
}

fn of_seeds(sizes: [NetworkSize?]) -> Weighting? { assigned(sizes.map(size => (none, size))) }

test "there are no weights until somebody gives a size, though 0 will do" {
  expect of_seeds([]) is none and of_seeds([none, none]) is none
  expect of_seeds([none, 0]) == Weighting { median: 0, weights: [1_000_000_000, 1_000_000_000] }
}

test "the median is the middle size that was given, or the lower of the two middle ones" {
  expect of_seeds([30, none, 10, none, 20])?.median == 20
  expect of_seeds([40, 10, 30, 20])?.median == 20
  expect of_seeds([7, 9, 7, 7])?.median == 7
}

test "a missing size is the median, a small one is a fifth of it, and a weight rounds down" {
  expect of_seeds([0, none, 11, 10_000, 40])?.weights
    == [333_333_333, 90_909_090, 90_909_090, 100_000, 25_000_000]
}

test "someone knows at least their recruits, and their recruiter unless that one was excluded" {
  expect assigned([(none, 1), (1, 1), (2, 0), (2, none)])?.weights
    == [1_000_000_000, 333_333_333, 1_000_000_000, 1_000_000_000]
  expect assigned([(9, 1), (1, 1), (1, 1)])?.weights == [500_000_000, 1_000_000_000, 1_000_000_000]
}
