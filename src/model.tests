// A study as two plain lists, which follows README.md and NOTES.md. It works everything out afresh
// from who recruited whom, and shares no code with the server.
import json { Json }
import ./analysis/lineage { Node }
import ./analysis/sample { Interview }
import ./analysis/shares { Share }
import ./codes { Status }
import ./questionnaire { Answers, NetworkSize }
import ./quota { Limits }
import ./respondents { Place }

// All that someone tells an interviewer.
pub data Response { answers: Answers, network_size: NetworkSize? }

// People count from 1, as their ids do. Codes count from 0, in the order that they were issued.
pub type Step =
  | seed(Response)
  | issue(holder: Int, count: Int)
  | admit(code: Int, response: Response)
  | admit_with_bad_answer(code: Int)
  | withdraw(code: Int)
  | replace(code: Int)
  | exclude(id: Int)
  | set_limits(Limits)

pub type Outcome =
  | done
  | placed(Place)
  | issued(Int)
  | replaced(holder_id: Int)
  | refused(status: Int, code: Text)

// Someone who has been excluded has no response.
pub data Person { id: Int, recruiter_id: Int?, response: Response? }
pub data Code { holder_id: Int, status: Status }
pub data Model { limits: Limits, people: List<Person> = [], codes: List<Code> = [] }

pub fn Model.apply(edit self, step: Step) -> Outcome {
  match step {
    :seed(response) => return @add_person(none, response)
    :issue(holder_id, count) => {
      if @refusal(holder_id, count) is some(reason) { return :refused(409, reason) }
      @codes.grow_by(count, Code { holder_id, status: :open })
      return :issued(count)
    }
    :admit(code, response) => {
      if @if_closed(code) is some(refusal) { return refusal }
      @codes[code].status = :used
      return @add_person(@codes[code].holder_id, response)
    }
    :admit_with_bad_answer(code) => return @if_closed(code) else :refused(400, "unknown_choice")
    :withdraw(code) => {
      if @if_closed(code) is some(refusal) { return refusal }
      @codes[code].status = :withdrawn
    }
    :replace(code) => {
      if @if_closed(code) is some(refusal) { return refusal }

      // It's one code for another, so it asks for no more than the holder has.
      holder_id = @codes[code].holder_id
      if @refusal(holder_id, 0) is some(reason) { return :refused(409, reason) }
      @codes[code].status = :withdrawn
      @codes.push(Code { holder_id, status: :open })
      return :replaced(holder_id)
    }
    :exclude(id) => {
      if @is_excluded(id) { return :refused(409, "excluded") }
      @people[id - 1].response = none
      for edit code in @codes {
        if code == Code { holder_id: id, status: :open } { code.status = :withdrawn }
      }
    }
    :set_limits(limits) => @limits = limits
  }

  :done
}

fn Model.add_person(edit self, recruiter_id: Int?, response: Response) -> Outcome {
  id = @people.size + 1
  @people.push(Person { id, recruiter_id, response })
  :placed(@place_of(id))
}

fn Model.if_closed(self, code: Int) -> Outcome? {
  match @codes[code].status {
    :open => none
    :used => :refused(409, "code_used")
    :withdrawn => :refused(409, "code_withdrawn")
  }
}

pub fn Model.place_of(self, id: Int) -> Place {
  var seed_id = id, generation = 0
  while @people[seed_id - 1].recruiter_id is some(above) {
    seed_id = above
    generation += 1
  }

  Place { id, seed_id, recruiter_id: @people[id - 1].recruiter_id, generation }
}

pub fn Model.places(self) -> List<Place> { @people.map(person => @place_of(person.id)) }
pub fn Model.is_excluded(self, id: Int) -> Bool { @people[id - 1].response is none }

pub fn Model.sample(self) -> List<Interview> {
  @places().filter_map(place => Interview {
    id: place.id,
    seed_id: place.seed_id,
    recruiter_id: place.recruiter_id,
    generation: place.generation,
    answers: try @people[place.id - 1].response?.answers,
    network_size: @people[place.id - 1].response?.network_size,
  })
}

fn Model.sample_size(self) -> Int { @people.count(person => person.response is not none) }

fn Model.size_of(self, seed_id: Int) -> Int {
  @places().count(place => place.seed_id == seed_id and not @is_excluded(place.id))
}

fn Model.open_codes_in(self, seed_id: Int) -> Int {
  @codes.count(code => code.status == :open and @place_of(code.holder_id).seed_id == seed_id)
}

fn Model.size_with_codes(self, seed_id: Int) -> Int { @size_of(seed_id) + @open_codes_in(seed_id) }

fn Model.permits_size(self, size: Int) -> Bool {
  100 * size <= @limits.max_tree_percent * @limits.planned_size
    or 100 * size <= @limits.max_tree_percent * @sample_size()
}

fn Model.refusal(self, holder_id: Int, count: Int) -> Text? {
  spent = @codes.filter(code => code.status != :withdrawn)
  if @is_excluded(holder_id) { return "excluded" }
  if not @permits_size(@size_with_codes(@place_of(holder_id).seed_id) + count) {
    return "tree_full"
  }

  if spent.count(code => code.holder_id == holder_id) + count > @limits.codes_per_respondent {
    return "allowance_spent"
  }

  if spent.size + count > @limits.code_budget { return "budget_spent" }
  none
}

fn Model.codes_left(self) -> Int {
  max(@limits.code_budget - @codes.count(code => code.status != :withdrawn), 0)
}

// ## The trees

pub data Forest is Json {
  sample_size: Int,
  permitted_tree_size: Int,
  codes_left: Int,
  trees: List<Summary>,
}

pub data Summary {
  seed_id: Int,
  size: Int,
  excluded: Int,
  depth: Int,
  share: Share?,
  open_codes: Int,
  room: Int,
}

pub fn Model.forest(self) -> Forest {
  var permitted_tree_size = 0
  while @permits_size(permitted_tree_size + 1) { permitted_tree_size += 1 }

  sample_size = @sample_size()
  trees = @people.filter(person => person.recruiter_id is none).map(seed => {
    members = @places().filter(place => place.seed_id == seed.id)
    size = @size_of(seed.id)
    Summary {
      seed_id: seed.id,
      size,
      excluded: members.size - size,
      depth: members.map(place => place.generation).max() else panic("a tree has its seed"),
      share: if sample_size == 0 { none } else { Share.from_ratio(size, sample_size, :half_even) },
      open_codes: @open_codes_in(seed.id),
      room: max(permitted_tree_size - @size_with_codes(seed.id), 0),
    }
  })

  Forest { sample_size, permitted_tree_size, codes_left: @codes_left(), trees }
}

// Someone, followed by each of their recruits' own outlines.
pub fn Model.outline(self, id: Int) -> List<Node> {
  Place { recruiter_id, generation, .. } = @place_of(id)
  recruits = @people.filter(person => person.recruiter_id == some(id))
  [Node { id, recruiter_id, generation, is_excluded: @is_excluded(id) }]
    + recruits.flat_map(recruit => @outline(recruit.id))
}

// ## The plan

pub data Plan is Json { codes_left: Int, codes_planned: Int, grants: List<Grant> }
pub data Grant { seed_id: Int, respondent_id: Int, generation: Int, codes: Int }

// Unlike a tree's size, this counts those who were excluded.
fn Model.people_and_codes_in(self, seed_id: Int) -> Int {
  @places().count(place => place.seed_id == seed_id) + @open_codes_in(seed_id)
}

// Issues single codes in a copy of the study, until it has `most` or they're all refused.
pub fn Model.plan(self, most: Int? = none) -> Plan {
  queue = @places().sorted_by(place => {
    has_withdrawn = @codes.has(Code { holder_id: place.id, status: :withdrawn })
    (place.seed_id, has_withdrawn, -place.generation, -place.id)
  })

  var future = copy self, chosen = List<Int>()
  while some(chosen.size) != most {
    allowed = queue.filter(place => future.refusal(place.id, 1) is none)
    next = allowed.min_by(place => future.people_and_codes_in(place.seed_id)) else break
    _ = future.apply(:issue(next.id, 1))
    chosen.push(next.id)
  }

  grants = queue.filter(place => chosen.has(place.id)).map(place => Grant {
    seed_id: place.seed_id,
    respondent_id: place.id,
    generation: place.generation,
    codes: chosen.count(id => id == place.id),
  })

  Plan { codes_left: @codes_left(), codes_planned: chosen.size, grants }
}
