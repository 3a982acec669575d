// Gives ids the numbers of their nodes, in the order that they arrive.
//
// proved.stet rules out panics here. This code is generic, so with a `must` line of its own, every
// user's release would have to prove its claims again for their ids.

pub type Numbering<Id: Key + Copy + Owned> {
  numbers: Map<Id, Size>,
  // Where each number's entry is in `numbers`, so that an id isn't stored twice.
  places: List<Size?>,
}
  claim every at in 0..@numbers.size {
    @numbers.value_at(at) < @places.size and @places[@numbers.value_at(at)] == at
  }
  claim every number, place in @places {
    if place is some(at) { at < @numbers.size and @numbers.value_at(at) == number }
  }

pub fn Numbering.new() -> Numbering<Id> {
  claim result.issued_count() == 0
    and result.in_use_count() == 0
    and every id: Id { result.number_of(id) is none }

  Numbering { numbers: Map(), places: [] }
}

// How many numbers have been given out, including those whose ids have been removed.
pub fn Numbering.issued_count(self) -> Size { @places.size }

// How many numbers still have their ids.
pub fn Numbering.in_use_count(self) -> Size { @numbers.size }

pub fn Numbering.has(self, id: Id) -> Bool { @numbers.has(id) }

pub fn Numbering.is_in_use(self, number: Int) -> Bool {
  claim result == (@id_at(number) is not none)

  0 <= number < @places.size and @places[number] is not none
}

pub fn Numbering.number_of(self, id: Id) -> Size? {
  claim if result is some(number) { @id_at(number) == id }

  try @numbers.get(id)
}

pub fn Numbering.id_of(self, number: Size) -> read Id {
  require @is_in_use(number)

  claim @id_at(number) == result

  @numbers.key_at(@places[number] else panic("the number is in use"))
}

// allow(slow-guard): the call goes through the same list anyway.
pub fn Numbering.ids_of(self, numbers: [Size]) -> List<Id> {
  require every number in numbers { @is_in_use(number) }

  claim result == @ids_at(numbers)

  numbers.map(number => @id_of(number))
}

// allow(slow-guard): the call goes through the same list anyway.
pub fn Numbering.numbers_of(self, ids: [Id]) -> List<Size> {
  require every id in ids { @numbers.has(id) }

  claim result.size == ids.size
    and every at, id in ids { @number_of(id) == result[at] and @id_at(result[at]) == id }

  ids.map(id => @numbers[id])
}

// Gives the next numbers to those of these ids that have none.
pub fn Numbering.add(edit self, batch: [Id]) {
  spec before = old self
  spec first = old @places.size
  spec are_new = before.are_new(batch)

  claim if are_new {
    @issued_count() == first + batch.size and @in_use_count() == before.in_use_count() + batch.size
  }

  claim if are_new {
    every at, id in batch { @number_of(id) == first + at and @id_at(first + at) == id }
  }

  claim every id: Id { batch.has(id) or @number_of(id) == before.number_of(id) }
  claim every number in 0..first { @id_at(number) == before.id_at(number) }

  @numbers.reserve(batch.size)
  @places.reserve(batch.size)
  for at, id in batch {
    invariant @issued_count() >= first
    invariant if are_new {
      @issued_count() == first + at and @in_use_count() == before.in_use_count() + at
    }

    invariant if are_new {
      every done in 0..at { @id_at(first + done) == batch[done] }
    }

    invariant every other: Id {
      batch[..at].has(other) or @number_of(other) == before.number_of(other)
    }

    invariant every number in 0..first { @id_at(number) == before.id_at(number) }

    @add_one(id)
  }
}

fn Numbering.add_one(edit self, id: Id) {
  spec before = old self
  spec added = Int(not before.has(id))

  claim @issued_count() == before.issued_count() + added
    and @in_use_count() == before.in_use_count() + added
  claim before.has(id) or @id_at(before.issued_count()) == id
  claim every other: Id { other == id or @number_of(other) == before.number_of(other) }
  claim every number in 0..before.issued_count() { @id_at(number) == before.id_at(number) }

  next = @numbers.size
  if @numbers.position_or_insert(id, @places.size) == next { @places.push(next) }
}

// Forgets the ids that have these numbers. The numbers aren't given out again.
// allow(slow-guard): the call goes through the same list anyway.
pub fn Numbering.remove(edit self, numbers: [Size]) {
  spec before = old self

  require every number in numbers { number < @places.size }

  claim @issued_count() == before.issued_count()
  claim every number in 0..@issued_count() {
    @id_at(number) == if numbers.has(number) { none } else { before.id_at(number) }
  }

  for at, number in numbers {
    invariant @issued_count() == before.issued_count()
    invariant every other in 0..@issued_count() {
      @id_at(other) == if numbers[..at].has(other) { none } else { before.id_at(other) }
    }

    @remove_one(number)
  }
}

fn Numbering.remove_one(edit self, number: Size) {
  require number < @places.size

  claim @issued_count() == (old self).issued_count()
  claim every other in 0..@issued_count() {
    @id_at(other) == if other == number { none } else { (old self).id_at(other) }
  }

  place = @places[number].take() else return
  id = copy @numbers.key_at(place)
  @numbers.swap_remove(id)
  if place < @numbers.size { @places[@numbers.value_at(place)] = place }  // It filled the gap.
}

// Whether a batch has no id twice, and none that has a number.
pub spec fn Numbering.are_new(self, batch: [Id]) -> Bool {
  batch.all_distinct(id => id) and every id in batch { not @numbers.has(id) }
}

// This is `is_in_use` for a `proved require`, which can't call that or `id_at` (see AGENTS.md).
pub spec fn Numbering.has_id_at(self, number: Int) -> Bool {
  0 <= number < @places.size and @places[number] is not none
}

pub spec fn Numbering.id_at(self, number: Int) -> Id? {
  claim if result is some(id) { 0 <= number < @places.size and @numbers.get(id) == number }

  @numbers.key_at(try (try @places.get(number)))
}

pub spec fn Numbering.ids_at(self, numbers: [Size]) -> [Id] {
  claim if every number in numbers { @id_at(number) is not none } {
    result.size == numbers.size and every at, number in numbers { @id_at(number) == result[at] }
  }

  numbers.filter_map(number => @id_at(number))
}
