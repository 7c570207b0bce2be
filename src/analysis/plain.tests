// The reports, worked out slowly from what README.md says of them. These share only their types
// with the real ones, and have to stay that way, or one slip would change both.
import ../questionnaire { NetworkSize, Question }
import ./estimate { Estimate, WeightedTree }
import ./findings { Finding }
import ./generations { Generation, Trend }
import ./homophily { Group, Homophily, Likeness }
import ./influence { Contribution, Influence }
import ./sample { Interview }
import ./shares { Share }
import ./spread { Concern, Spread }

fn ratio(part: Int, whole: Int) -> Share? {
  if whole == 0 { none } else { Share.from_ratio(part, whole, :half_even) }
}

// The lowest size that half or more of those who gave one are at or below.
pub fn median_of(sample: [Interview]) -> NetworkSize? {
  sizes = sample.filter_map(person => person.network_size)
  sizes.filter(size => 2 * sizes.count(other => other <= size) >= sizes.size).min()
}

pub type Weight = Decimal(9)

// Each person's weight, by their id.
pub fn weights_of(sample: [Interview], median: Int) -> Map<Int, Weight> {
  Map.of(sample, person => {
    met = sample.count(other => {
      other.recruiter_id == some(person.id) or person.recruiter_id == some(other.id)
    })

    var used = 1
    while used < (person.network_size else median) or used < met or 5 * used < median { used += 1 }
    (person.id, Weight.from_ratio(1, used, :floor) else panic("it's at most 1"))
  })
}

// The answers that some of the sample gave to the question at position `at`.
pub data Poll { question: Question, at: Size, people: List<Interview> }

pub fn poll(questions: [Question], at: Size, sample: [Interview]) -> Poll {
  people = sample.filter(person => person.answers[at] is not none)
  Poll { question: questions[at], at, people }
}

fn Poll.among(self, is_wanted: fn(Interview) -> Bool) -> Poll {
  Poll { question: @question, at: @at, people: @people.filter(is_wanted) }
}

fn Poll.choices(self) -> List<Text> { @question.choices.map(label => Text(label)) }

fn Poll.choice_of(self, person: Interview) -> Int {
  person.answers[@at] else panic("everyone in a poll answered")
}

fn Poll.counts(self) -> List<Size> {
  List.filled_by(@question.choices.size, choice => {
    @people.count(person => @choice_of(person) == choice)
  })
}

// This is empty if nobody answered.
fn Poll.shares(self) -> List<Share> { @counts().filter_map(count => ratio(count, @people.size)) }

fn Poll.distance_to(self, other: Poll) -> Share {
  (own, others) = (@shares(), other.shares())
  List.filled_by(own.size, choice => (own[choice] - others[choice]).abs()).max() else 0
}

pub fn Poll.trend(self) -> Trend {
  numbers = Set.of(@people.map(person => person.generation)).keys().sorted()
  generations = numbers.map(generation => {
    own = @among(person => person.generation == generation)
    so_far = @among(person => person.generation <= generation)
    Generation {
      generation,
      counts: own.counts(),
      shares: own.shares(),
      cumulative_shares: so_far.shares(),
      gap: so_far.distance_to(self),
    }
  })

  settled = numbers.filter(from => {
    generations.all(row => row.generation < from or row.gap <= 0.05)
      and 4 * @people.count(person => person.generation > from) >= @people.size
  })

  Trend { choices: @choices(), generations, settled_at: settled.min() }
}

pub fn Poll.influence(self) -> Influence {
  trees = Set.of(@people.map(person => person.seed_id)).keys().sorted().map(seed_id => {
    own = @among(person => person.seed_id == seed_id)
    others = @among(person => person.seed_id != seed_id)
    Contribution {
      seed_id,
      counts: own.counts(),
      share_of_answers: ratio(own.people.size, @people.size) else panic("the tree has an answer"),
      shares_without: if others.people.is_empty() { none } else { others.shares() },
      shift: if others.people.is_empty() { none } else { others.distance_to(self) },
    }
  })

  furthest = trees.filter_map(tree => tree.shift).max() else 0
  dominant = trees.first_where(tree => 2 * tree.counts.sum() > @people.size)
    else trees.first_where(tree => furthest > 0.05 and tree.shift == some(furthest))

  Influence {
    choices: @choices(),
    counts: @counts(),
    shares: if @people.is_empty() { none } else { @shares() },
    dominant_seed_id: dominant?.seed_id,
    trees,
  }
}

fn Poll.weight(self, weight_by_id: Map<Int, Weight>) -> Int {
  @people.sum(person => (weight_by_id.get(person.id) else panic("they're in the sample")).units)
}

// This is none if nobody answered.
fn Poll.weighted_shares(self, weight_by_id: Map<Int, Weight>) -> List<Share>? {
  if @people.is_empty() { return none }
  List.filled_by(@question.choices.size, choice => {
    own = @among(person => @choice_of(person) == choice)
    ratio(own.weight(weight_by_id), @weight(weight_by_id)) else panic("somebody answered")
  })
}

// `sample` is everyone, including those who aren't in the poll. It's none if they gave no sizes.
pub fn Poll.estimate(self, sample: [Interview]) -> Estimate? {
  median = try median_of(sample)
  weight_by_id = weights_of(sample, median)
  shares = @weighted_shares(weight_by_id)
  trees = Set.of(@people.map(person => person.seed_id)).keys().sorted().map(seed_id => {
    own = @among(person => person.seed_id == seed_id)
    shares_without = @among(person => person.seed_id != seed_id).weighted_shares(weight_by_id)
    WeightedTree {
      seed_id,
      share_of_weight: ratio(own.weight(weight_by_id), @weight(weight_by_id))
        else panic("the tree has an answer"),
      shift: differences(shares_without, shares).max(),
      shares_without,
    }
  })

  furthest = trees.filter_map(tree => tree.shift).max() else 0
  dominant = trees.first_where(tree => tree.share_of_weight > 0.5)
    else trees.first_where(tree => furthest > 0.05 and tree.shift == some(furthest))

  margins = List.filled_by(if trees.size >= 2 { @question.choices.size } else { 0 }, choice => {
    margin_of(trees.map(tree => differences(tree.shares_without, shares)[choice]))
  })

  Estimate {
    choices: @choices(),
    counts: @counts(),
    median_network_size: median,
    missing_sizes: @people.count(person => person.network_size is none),
    shares,
    margins: if margins.is_empty() { none } else { margins },
    dominant_seed_id: dominant?.seed_id,
    trees,
  }
}

// Tries each margin from 0 up, until half of it is at least the root of the sum of squares.
fn margin_of(moves: [Share]) -> Share {
  squares = moves.sum(move => move.units * move.units)
  var units = 0
  while units < 10_000 and units * units / 4 < squares { units += 1 }
  Share.units(units)
}

// How far apart two results are on each choice. This is empty if either is missing.
fn differences(a: List<Share>?, b: List<Share>?) -> List<Share> {
  (some(own), some(others)) = (a, b) else return []
  List.filled_by(own.size, choice => (own[choice] - others[choice]).abs())
}

// The choices of a recruiter and their recruit.
data Pair { recruiter: Int, recruit: Int }

fn Poll.pairs(self) -> List<Pair> {
  @people.filter_map(person => {
    recruiter = try @people.first_where(other => person.recruiter_id == some(other.id))
    Pair { recruiter: @choice_of(recruiter), recruit: @choice_of(person) }
  })
}

pub fn Poll.homophily(self) -> Homophily {
  (choices, pairs) = (@choices(), @pairs())
  groups = List.filled_by(choices.size, choice => {
    own = pairs.filter(pair => pair.recruiter == choice)
    Group {
      choice: choices[choice],
      recruited: List.filled_by(choices.size, other => own.count(pair => pair.recruit == other)),
      likeness: likeness(own, pairs),
    }
  })

  Homophily { overall: likeness(pairs, pairs), groups }
}

// Chance is what happens when each of these recruiters is tried with every one of the recruits.
fn likeness(own: [Pair], all: [Pair]) -> Likeness {
  tries = own.size * all.size
  alike = own.count(pair => pair.recruiter == pair.recruit)
  lucky = own.sum(pair => all.count(other => pair.recruiter == other.recruit))
  observed = alike * all.size
  Likeness {
    pairs: own.size,
    alike: ratio(alike, own.size),
    by_chance: ratio(lucky, tries),
    index: if observed < lucky {
      ratio(lucky - observed, lucky).map(shortfall => -shortfall)
    } else {
      ratio(observed - lucky, tries - lucky)
    },
  }
}

// Each of a group's recruiters is tried with every recruit, and chance is the average of those.
pub fn Poll.closed_choices(self) -> List<Text> {
  pairs = @pairs()
  var closed = List<Text>()
  for choice, label in @choices() {
    own = pairs.filter(pair => pair.recruiter == choice)
    crossings = own.sum(pair => pairs.count(other => other.recruit != pair.recruiter))
    if (likeness(own, pairs).index else 0) > 0.7 and crossings / pairs.size >= 10 {
      closed.push(label)
    }
  }

  closed
}

pub fn verdict(questions: [Question], sample: [Interview], max_tree_percent: Int) -> Spread {
  var concerns = Set<Concern>()
  beyond = sample.count(person => person.generation >= 3)
  if sample.is_empty() or beyond < sample.size - beyond { concerns.add(:near_seeds) }

  oversized_trees = Set.of(sample.map(person => person.seed_id)).keys().sorted().filter(seed_id => {
    100 * sample.count(person => person.seed_id == seed_id) > max_tree_percent * sample.size
  })

  if oversized_trees.size > 0 { concerns.add(:oversized_tree) }

  has_any_answer = sample.any(person => person.answers.any(answer => answer is not none))
  var findings = List<Finding>()
  for at, question in questions {
    answers = poll(questions, at, sample)
    finding = Finding {
      key: question.key,
      answered: answers.people.size,
      pairs: answers.pairs().size,
      settled_at: answers.trend().settled_at,
      dominant_seed_id: answers.influence().dominant_seed_id,
      weighted_dominant_seed_id: answers.estimate(sample)?.dominant_seed_id,
      homophily: answers.homophily().overall.index,
      closed_choices: answers.closed_choices(),
    }

    findings.push(finding)
    if answers.people.is_empty() and has_any_answer { continue }

    if finding.settled_at is none { concerns.add(:unsettled) }
    if finding.dominant_seed_id is not none { concerns.add(:dominated) }
    if finding.weighted_dominant_seed_id is not none { concerns.add(:dominated) }
    if (finding.homophily else 0) > 0.7 { concerns.add(:closed_groups) }
    if finding.closed_choices.size > 0 { concerns.add(:closed_groups) }
    if finding.pairs < 20 { concerns.add(:few_pairs) }
  }

  Spread {
    has_spread: concerns.is_empty(),
    concerns: Concern.all.filter(concern => concerns.has(concern)),
    sample_size: sample.size,
    share_beyond_circles: ratio(beyond, sample.size),
    oversized_trees,
    questions: findings,
  }
}
