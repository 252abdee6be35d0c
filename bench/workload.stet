// Makes up what a citation index is asked to do. It never looks at the table, so every version of
// the package gets the same requests.
import random
import redirects { Id }

pub type Step = add(Id) | merge(Id, Id) | declare_distinct(Id, Id)

const loaded_ids = 10_000_000
const loaded_merges = 3_000_000
const loaded_declarations = 100_000
const large_works = 200

// Its identifiers are `members[start..start + size]`, and the live record is the first of them.
type Work { start: u32, size: u16 = 0, planned_size: u16, is_chain: Bool }

pub type Workload {
  pub rng: random.Rng = random.new(1),
  unmerged: List<Id> = [],
  members: List<Id> = [],
  works: List<Work> = [],
  to_extend: List<u32> = [],  // A work is here once for each merge that loading still owes it.
  declared: List<(Id, Id)> = [],
  added: Int = 0,
  next_in_run: Id = 0,
}

pub fn Workload.new() -> Workload {
  var workload = Workload {}
  while workload.to_extend.size < loaded_merges { workload.plan_work() }
  workload.rng.shuffle(edit workload.to_extend)
  workload
}

fn Workload.plan_work(edit self) {
  is_large = @works.size < large_works
  wanted = if is_large { @rng.between(1000, 5000) } else { 2 + min(@rng.below(7), @rng.below(7)) }
  size = min(wanted, loaded_merges - @to_extend.size + 1)
  @to_extend.grow_by(size - 1, u32(@works.size))
  is_chain = is_large and @rng.chance(0.25)
  @works.push(Work { start: u32(@members.size), planned_size: u16(size), is_chain })
  @members.grow_by(size, 0)
}

// Returns the next few of loading's steps, or none once it's over.
pub fn Workload.loading_steps(edit self) -> List<Step>? {
  var steps = List<Step>()
  while steps.size < 50_000 {
    (adds, merges) = (loaded_ids - @added, @to_extend.size)
    left = adds + merges + max(loaded_declarations - @declared.size, 0)
    if left == 0 { break }
    choice = @rng.below(left)
    if choice < adds or @unmerged.size < 100 {
      steps.push(@add())
    } else if choice < adds + merges {
      @extend_work(edit steps)
    } else {
      steps.push(@declare())
    }
  }

  if steps.is_empty() { none } else { steps }
}

fn Workload.add(edit self) -> Step {
  if @rng.below(2000) == 0 { @next_in_run = @rng.next() >> 20 }
  @next_in_run += 1 + u64(@rng.below(16))
  id = if @rng.chance(0.5) { @rng.next() } else { @next_in_run }
  @unmerged.push(id)
  @added += 1
  :add(id)
}

fn Workload.take_unmerged(edit self) -> Id { @unmerged.swap_remove(@rng.below(@unmerged.size)) }

fn Workload.extend_work(edit self, edit steps: List<Step>) {
  number = @to_extend.pop() else panic("a merge is owed")
  Work { start, size, is_chain, .. } = @works[number]
  if size == 0 { @members[start] = @take_unmerged() }
  count = Int(max(size, 1))
  newcomer = @take_unmerged()
  names_alias = count > 1 and not is_chain and @rng.chance(0.45)
  named = @members[Int(start) + if names_alias { 1 + @rng.below(count - 1) } else { 0 }]
  @members[Int(start) + count] = newcomer
  @works[number].size = u16(count + 1)
  if is_chain or @rng.chance(0.25) {
    steps.push(:merge(named, newcomer))
    @members.swap(start, Int(start) + count)
  } else {
    steps.push(:merge(newcomer, named))
  }
}

fn Workload.declare(edit self) -> Step {
  pair = (@any_known(), @any_known())
  @declared.push(pair)
  :declare_distinct(pair.0, pair.1)
}

fn Workload.any_known(edit self) -> Id {
  work = @works[@rng.below(@works.size)]
  if work.size == 0 or @rng.chance(0.6) { return @unmerged[@rng.below(@unmerged.size)] }
  @members[Int(work.start) + @rng.below(work.size)]
}

// Returns a tenth of a day's additions, merges and declarations.
pub fn Workload.curating_steps(edit self) -> List<Step> {
  var steps = List.filled_by(1000, _ => @add())
  for _ in 0..20 { steps.push(@declare()) }
  for _ in 0..500 {
    (a, b) = if @rng.chance(0.01) {
      @declared[@rng.below(@declared.size)]
    } else {
      (@earlier_known(), @earlier_known())
    }

    steps.push(:merge(a, b))
  }

  @rng.shuffle(edit steps)
  steps
}

fn Workload.earlier_known(edit self) -> Id {
  if @rng.chance(0.75) { return @unmerged[@rng.below(@unmerged.size - 1000)] }
  work = @works[@rng.below(@works.size)]
  @members[Int(work.start) + @rng.below(work.size)]
}

pub fn Workload.merged_works(edit self, count: Size) -> List<Id> {
  List.filled_by(count, _ => @members[@works[@rng.below(@works.size)].start])
}

// Half go to every hundredth work. A third name an alias, and 2% are unknown.
pub fn Workload.references(edit self, count: Size) -> List<Id> {
  List.filled_by(count, _ => {
    kind = @rng.below(100)
    stride = if @rng.chance(0.5) { 100 } else { 1 }
    if kind < 2 { return @rng.next() }
    if kind < 35 and stride == 1 { return @members[@rng.below(@members.size)] }
    if kind < 35 {
      work = @works[@rng.below(@works.size / stride) * stride]
      return @members[Int(work.start) + 1 + @rng.below(work.size - 1)]
    }

    n = @rng.below((@works.size + @unmerged.size) / stride) * stride
    if n < @works.size { @members[@works[n].start] } else { @unmerged[n - @works.size] }
  })
}
