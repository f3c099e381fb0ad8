import random
import ./layout { bytes_of_sets, fewest_exact_sizes, most_exact_sizes }
import ./records { gap_size, set_gap }

// A set with room for some records, beside a plain list of the ones that are in it. Equal gaps are
// in the list in the order in which they should be found.
type Trial {
  memory: List<u8>,
  sets: GapSets,
  set: SetNumber,
  members: List<Record>,
  spare: List<Record>,
}

fn Trial.new(count: Size, exact_sizes: ExactSizes) -> Trial {
  plan = Layout(count + 1, 1, exact_sizes, 0, u32(count))
  Trial {
    memory: List.filled(plan.end, u8(0)),
    sets: GapSets { layout: plan },
    set: 0,
    members: [],
    spare: List.filled_by(count, i => u32(i + 1)),
  }
}

fn Trial.add(edit self, size: u16) {
  record = @spare.pop() else return
  set_gap(edit @memory, record, size)
  @sets.insert(edit @memory, @set, record, size)
  first_equal = @members.find_where(member => gap_size(@memory, member) == size) else -1
  @members.insert(first_equal + 1, record)
}

fn Trial.drop_one(edit self, pick: Size) {
  if @members.is_empty() { return }
  record = @members.remove(pick % @members.size)
  @sets.remove(edit @memory, @set, record, gap_size(@memory, record))
  @spare.push(record)
}

fn Trial.check_search(self, size: u16) {
  largest = @members.map(record => gap_size(@memory, record)).max() else 0
  expect @sets.largest(Reserved { memory: @memory }, @set) == largest

  roomy = @members.filter(record => gap_size(@memory, record) >= size)
  wanted = roomy.min_by(record => gap_size(@memory, record)) else return
  var scratch = copy @memory, sets = copy @sets
  expect sets.take_best_fit(edit scratch, @set, size) == (wanted, gap_size(@memory, wanted))
}

// Takes the best fit, as a placement does, and so leaves its record with a gap of 0.
fn Trial.fill(edit self, size: u16) {
  if size > @sets.largest(Reserved { memory: @memory }, @set) { return }
  (record, _) = @sets.take_best_fit(edit @memory, @set, size)
  set_gap(edit @memory, record, 0)
}

// No cell is 0 wide, so that's never searched for.
type Wanted = u16 where it >= 1
type Step = add(u16) | drop_one(u8) | search(Wanted) | fill(Wanted)

test "it finds what a search of a plain list does" (steps: List<Step>, exact_sizes: ExactSizes) {
  var trial = Trial.new(steps.size, exact_sizes)
  for step in steps {
    match step {
      :add(size) => trial.add(size)
      :drop_one(pick) => trial.drop_one(pick)
      :fill(size) => trial.fill(size)
      :search(size) => trial.check_search(size)
    }
  }
}

test "crowded bins stay right, and are all zeros again once they're emptied" {
  (low, high) =
    each((0, 3), (1, 40), (60, 130), (230, 270), (1024, 1100), (1, 65_535), (49_152, 65_535))
  var rng = random.new(low), trial = Trial.new(60, each(fewest_exact_sizes, most_exact_sizes))
  for _ in 0..1500 {
    if rng.chance(0.55) {
      trial.add(u16(rng.between(low, high)))
    } else if rng.chance(0.2) {
      trial.fill(u16(rng.between(max(low, 1), high)))
    } else {
      trial.drop_one(rng.below(60))
    }

    trial.check_search(u16(rng.between(max(low, 1), high)))
  }

  while not trial.members.is_empty() { trial.drop_one(rng.below(60)) }
  expect bytes_of_sets(trial.sets.layout, trial.memory).all(byte => byte == 0)
}

test "the deepest trie tells neighboring sizes apart" {
  var trial = Trial.new(16, fewest_exact_sizes)
  for bit in reverse 0..15 { trial.add(u16(65_535 - (1 << bit))) }
  trial.add(65_535)
  while not trial.members.is_empty() {
    for size in 65_500..=65_535 { trial.check_search(u16(size)) }
    trial.drop_one(0)
  }
}
