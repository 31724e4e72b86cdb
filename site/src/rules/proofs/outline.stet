// The proof that moving a company changes nobody else's owner.

part of outline

// The branch in start..end goes to the company at `owner`, whose own branch ends at `to`.
spec data Move { start: Int, end: Int, owner: Int, to: Int }

spec fn Move.new_position(self, i: Int) -> Int {
  if @start <= i < @end {
    if @to > @start { i + @to - @end } else { i + @to - @start }
  } else if @end <= i < @to {
    i - (@end - @start)
  } else if @to <= i < @start {
    i + (@end - @start)
  } else {
    i
  }
}

spec fn Move.old_position(self, i: Int) -> Int {
  size = @end - @start
  if @to > @start {
    if @start <= i < @to - size {
      i + size
    } else if @to - size <= i < @to {
      i + @end - @to
    } else {
      i
    }
  } else {
    if @to <= i < @to + size {
      i + @start - @to
    } else if @to + size <= i < @end {
      i - size
    } else {
      i
    }
  }
}

spec fn is_branch(start: Int, end: Int, companies: [Company]) -> Bool {
  0 <= start < end <= companies.size
    and (every i in start + 1..end { companies[i].depth > companies[start].depth })
    and (end == companies.size or companies[end].depth <= companies[start].depth)
}

// Whether `after` is the outline `before`, with this move made.
spec fn Move.leads(self, before: [Company], after: [Company]) -> Bool {
  is_branch(@start, @end, before)
    and is_branch(@owner, @to, before)
    and (@owner < @start or @end <= @owner)
    and (@to <= @start or @end <= @to)
    and after.size == before.size
    and every at, company in after {
      i = @old_position(at)
      drop = if @start <= i < @end { before[@owner].depth + 1 - before[@start].depth } else { 0 }
      company == Company { ..before[i], depth: company.depth }
        and company.depth == before[i].depth + drop
    }
}

proof fn owner_after_move(i: Size, move: Move, before: Group, after: Group) {
  require move.leads(before.companies, after.companies) and i < before.companies.size
  claim stands_at(
    move.new_position(i),
    after,
    before.companies[i],
    if i == move.start { some(before.companies[move.owner].id) } else { owner_id(i, before) },
  )

  at = move.new_position(i)
  if before.owner_of(i) is some(former) {
    owner = if i == move.start { move.owner } else { former }
    above = move.new_position(owner)

    // The owner is still listed first, and all that's between the two is still deeper than it.
    prove move.old_position(above) == owner and 0 <= above < at

    prove every between in above + 1..at {
      after.companies[between].depth > after.companies[above].depth
    }
  }
}
