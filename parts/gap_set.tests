import random
import ./records { record_size, set_gap }

// A set with room for some records, beside a plain list of the ones that are in it.
type Trial { memory: List<u8>, set: Int, members: List<Record>, spare: List<Record> }

fn Trial.new(count: Size) -> Trial {
  set = (count + 1) * record_size
  spare = List.filled_by(count, i => u32(i + 1))
  Trial { memory: List.filled(set + set_size, u8(0)), set, members: [], spare }
}

fn Trial.add(edit self, size: u16) {
  record = @spare.pop() else return
  set_gap(edit @memory, record, size)
  insert(edit @memory, @set, record)
  @members.push(record)
}

fn Trial.drop_one(edit self, pick: Size) {
  if @members.is_empty() { return }
  record = @members.swap_remove(pick % @members.size)
  remove(edit @memory, @set, record)
  @spare.push(record)
}

fn Trial.check_search(self, size: u16) {
  rows = Reserved { memory: @memory }
  found = best_fit(rows, @set, size)
  wanted = @members.map(record => gap_size(@memory, record)).filter(gap => gap >= size).min()
  match wanted {
    some(gap) => {
      expect @members.has(found) and gap_size(@memory, found) == gap
    }
    none => { expect found == no_record }
  }

  expect is_empty(rows, @set) == @members.is_empty()
}

type Step = add(u16) | drop_one(u8) | search(u16)

test "it finds what a search of a plain list does" (steps: List<Step>) {
  var trial = Trial.new(steps.size)
  for step in steps {
    match step {
      :add(size) => trial.add(size)
      :drop_one(pick) => trial.drop_one(pick)
      :search(size) => trial.check_search(size)
    }
  }
}

test "crowded bins stay right, and are all zeros again once they're emptied" {
  (low, high) = each((1, 40), (60, 130), (1024, 1100), (1, 65_535), (49_152, 65_535))
  var rng = random.new(low), trial = Trial.new(60)
  for _ in 0..1500 {
    if rng.chance(0.55) {
      trial.add(u16(rng.between(low, high)))
    } else {
      trial.drop_one(rng.below(60))
    }

    trial.check_search(u16(rng.between(low, high)))
  }

  while not trial.members.is_empty() { trial.drop_one(rng.below(60)) }
  expect trial.memory[trial.set..].all(byte => byte == 0)
}

test "the deepest trie tells neighboring sizes apart" {
  var trial = Trial.new(16)
  for bit in reverse 0..14 { trial.add(u16(65_535 - (1 << bit))) }
  trial.add(65_535)
  while not trial.members.is_empty() {
    for size in 65_500..=65_535 { trial.check_search(u16(size)) }
    trial.drop_one(0)
  }
}
