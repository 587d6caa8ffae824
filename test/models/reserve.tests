// Compares a set with a reserve with a plain version, which is written from the rules in NOTES.md
// and calls nothing of the package's.
import pareto { Comparison, ReserveSet, Withdrawal, prefer_lower }
import random

// With so few values, items often tie and beat each other, and a key comes with different scores.
const id_count = 12

type Id = Int where 0 <= it < id_count
type CutOff = Int where 0 <= it <= id_count
type Score = Int where 0 <= it <= 3
type CriterionCount = Int where 0 <= it <= 3

data Point { id: Id, scores: [Score; 3] }

type Step = insert(Point) | withdraw(Id) | withdraw_all(List<Id>) | clear_below(CutOff)

fn id_of(point: Point) -> Int { point.id }

fn by_score(a: Point, b: Point, which: Int) -> Comparison {
  prefer_lower(a.scores[which], b.scores[which])
}

type Model { count: CriterionCount, in_play: List<Point> = [], withdrawn: List<Int> = [] }

fn Model.beats(self, a: Point, b: Point) -> Bool {
  (every i in 0..@count { a.scores[i] <= b.scores[i] })
    and any i in 0..@count { a.scores[i] < b.scores[i] }
}

fn Model.members(self) -> List<Point> {
  @in_play.filter(point => not @in_play.any(other => @beats(other, point))).sorted_by(id_of)
}

fn Model.is_beaten_by(self, point: Point, id: Int) -> Bool {
  @members().any(member => member.id == id and @beats(member, point))
}

fn Model.insert(edit self, point: Point) {
  if @withdrawn.has(point.id) or @in_play.map(id_of).has(point.id) { return }
  @in_play.push(point)
}

fn Model.withdraw(edit self, ids: [Int]) {
  @withdrawn.extend(ids)
  @in_play.retain(point => not ids.has(point.id))
}

fn ids_only_in(these: [Point], those: [Point]) -> List<Int> {
  these.filter(point => not those.has(point)).map(id_of)
}

// A set, and the model of what it should hold.
type Trial { set: ReserveSet<Point, Int>, model: Model }

fn Trial.after(steps: [Step], count: CriterionCount) -> Trial {
  var trial = Trial {
    set: ReserveSet.new(id_of, List.filled_by(count, which => by_score(_, _, which))),
    model: Model { count },
  }

  for step in steps { trial.check_step(step) }
  trial
}

fn Trial.check_step(edit self, step: Step) {
  match step {
    :insert(point) => @check_insertion(point)
    :withdraw(id) => @check_withdrawal([id])
    :withdraw_all(ids) => @check_withdrawal(ids.map(id => Int(id)))
    :clear_below(cut_off) => @check_clearing(cut_off)
  }

  @check_contents()
}

fn Trial.check_insertion(edit self, point: Point) {
  before = copy @model
  @model.insert(point)
  match @set.insert(point) {
    :added(displaced) => {
      expect ids_only_in(@model.members(), before.members()) == [point.id]
      expect displaced == ids_only_in(before.members(), @model.members())
    }
    :beaten_by(id) => { expect @model != before and @model.is_beaten_by(point, id) }
    :repeated => { expect before.in_play.map(id_of).has(point.id) }
    :withdrawn => { expect before.withdrawn.has(point.id) }
  }
}

fn Trial.check_withdrawal(edit self, ids: List<Int>) {
  before = @model.members()
  @model.withdraw(ids)
  after = @model.members()
  expect @set.withdraw(ids)
    == Withdrawal { left: ids_only_in(before, after), came_back: ids_only_in(after, before) }
}

// There are so few ids that the model needs no cut-off. It withdraws each one that's below it.
fn Trial.check_clearing(edit self, cut_off: CutOff) {
  before = @model.members()
  @model.withdraw(List.filled_by(cut_off, id => id))
  after = @model.members()
  expect @set.clear_below(cut_off)
    == Withdrawal { left: ids_only_in(before, after), came_back: ids_only_in(after, before) }
}

fn Trial.check_merge(edit self, other: Trial) {
  @set.merge(other.set)
  for point in other.model.in_play { @model.insert(point) }
  @model.withdraw(other.model.withdrawn)
  @check_contents()
}

fn Trial.check_contents(self) {
  members = @model.members()
  expect @set.items == members
  expect @set.reserve_size() == @model.in_play.size - members.size

  for id in 0..id_count {
    in_play = @model.in_play.first_where(point => point.id == id)
    expect @set.get(id) == members.first_where(member => member.id == id)
    match @set.status(id) {
      :member => { expect members.map(id_of).has(id) }
      :in_reserve(by) => {
        expect in_play is some(point) and @model.is_beaten_by(point, by)
      }
      :withdrawn => { expect @model.withdrawn.has(id) }
      :unknown => { expect in_play is none and not @model.withdrawn.has(id) }
    }
  }
}

// An item that was lost, or listed behind the wrong member, shows once those that beat it are gone.
fn Trial.check_draining(edit self) {
  while @model.members().last() is some(member) { @check_step(:withdraw(member.id)) }
}

test "each step agrees with comparing every pair of the items in play" (steps: List<Step>) {
  var trial = Trial.after(steps, each(0..=3))
  trial.check_draining()
}

fn random_id(edit rng: random.Rng) -> Id { Id(rng.below(id_count)) }
fn random_score(edit rng: random.Rng) -> Score { Score(rng.below(4)) }

// Generated steps soon withdraw every key, so these are mostly insertions, which fill the reserve.
fn busy_steps(edit rng: random.Rng, limit: Int) -> List<Step> {
  List.filled_by(rng.below(limit), _ => match rng.below(10) {
    0 => :withdraw(random_id(edit rng))
    1 => :withdraw_all([random_id(edit rng), random_id(edit rng), random_id(edit rng)])
    else => :insert(Point {
      id: random_id(edit rng),
      scores: [random_score(edit rng), random_score(edit rng), random_score(edit rng)],
    })
  })
}

// Busy steps with at most one clearing among them, since that takes out many keys at once.
fn cleared_steps(edit rng: random.Rng, limit: Int) -> List<Step> {
  var steps = busy_steps(edit rng, limit)
  if rng.below(3) > 0 {
    steps.insert(rng.below(steps.size + 1), :clear_below(CutOff(rng.below(id_count + 1))))
  }

  steps
}

// Each kind of search is tried, since one that's never cleared keeps more in its reserve.
type Search = never_cleared | cleared

fn Search.steps(self, edit rng: random.Rng, limit: Int) -> List<Step> {
  match self {
    :never_cleared => busy_steps(edit rng, limit)
    :cleared => cleared_steps(edit rng, limit)
  }
}

test "so does each step of a busy search, whether or not it's cleared" {
  // A search that's cleared has several rounds, so that it may be cleared more than once.
  (search, rounds, limit) = each((Search.never_cleared, 1, 30), (Search.cleared, 3, 15))
  count = each(1..=3)
  var rng = random.new(count)
  for _ in 0..300 {
    var steps = List<Step>()
    for _ in 0..rounds { steps += search.steps(edit rng, limit) }
    var trial = Trial.after(steps, count)
    trial.check_draining()
  }
}

// The merged set has to go on working, so it's given more steps, and is then drained.
fn check_merges(xs: [Step], ys: [Step], zs: [Step], later: [Step], count: CriterionCount) {
  var a = Trial.after(xs, count), b = Trial.after(ys, count)
  b.check_merge(Trial.after(zs, count))
  a.check_merge(b)
  a.check_merge(copy a)
  for step in later { a.check_step(step) }
  a.check_merge(b)
  a.check_draining()
}

test "a merge holds what one set would, if given the steps of both" (
  xs: List<Step>,
  ys: List<Step>,
  zs: List<Step>,
  later: List<Step>,
) {
  check_merges(xs, ys, zs, later, each(0..=3))
}

test "so does a merge of busy searches, whether or not they're cleared" {
  search = each(Search.all)
  count = each(1..=3)
  var rng = random.new(count)
  for _ in 0..300 {
    searches = List.filled_by(4, _ => search.steps(edit rng, 12))
    check_merges(searches[0], searches[1], searches[2], searches[3], count)
  }
}
