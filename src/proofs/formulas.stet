// The lemmas behind the claims on flattening a formula.
part of formulas

// Each line uses only a preparation before its own stage, and the stages never go back.
spec fn are_in_order(staged: [StagedLine], preparations: [Preparation]) -> Bool {
  every at, each in staged {
    each.stage <= preparations.size
      and is_valid_line(each.line, preparations[..each.stage])
      and every later in at..staged.size { each.stage <= staged[later].stage }
  }
}

proof fn stages_are_in_order(formula: Formula, count: Int) {
  require is_valid(formula), 0 <= count <= formula.preparations.size + 1

  spec staged = lines_before(formula, count)
  claim are_in_order(staged, formula.preparations)
  claim every each in staged { each.stage < count }
  claim every stage in 0..count {
    every line in lines_of(formula, stage) { staged.has(StagedLine { stage, line }) }
  }

  if count > 0 { stages_are_in_order(formula, count - 1) }
}

proof fn scaled_quotient(amount: Int, size: Int, factor: Int) {
  require size > 0, amount >= 0, factor > 0, amount % size == 0
  claim (factor * amount) % size == 0 and (factor * amount) / size == factor * (amount / size)
}

// Multiplying the batches of every stage that has these lines multiplies what the lines take.
proof fn scaled_stages(
  earlier: [Nat],
  batches: [Nat],
  factor: Int,
  staged: [StagedLine],
  preparations: [Preparation],
  number: Int,
) {
  require factor > 0
  require every each in staged {
    needed(each, batches) == factor * needed(each, earlier)
      and needed(each, earlier) % batch_size(each.line, preparations) == 0
  }

  claim every each in staged {
    needed(each, batches) % batch_size(each.line, preparations) == 0
  }

  claim staged.sum(each => taken(each, number, batches, preparations))
    == factor * staged.sum(each => taken(each, number, earlier, preparations))

  prove every each in staged {
    needed(each, batches) % batch_size(each.line, preparations) == 0
      and taken(each, number, batches, preparations)
        == factor * taken(each, number, earlier, preparations)
  } by {
    scaled_quotient(needed(each, earlier), batch_size(each.line, preparations), factor)
  }

  sum_scaled(
    staged,
    factor,
    each => taken(each, number, earlier, preparations),
    each => taken(each, number, batches, preparations),
  )
}

// One step of `count_batches` keeps the balance.
proof fn one_more_use(
  earlier: [Nat],
  batches: [Nat],
  first: StagedLine,
  rest: [StagedLine],
  preparations: [Preparation],
) {
  spec factor = batch_size(first.line, preparations)

  require are_balanced(earlier, rest, preparations), batches.size == earlier.size
  require first.stage <= preparations.size
  require first.line is :preparation(source, _) and source < first.stage
  require every each in rest { first.stage <= each.stage <= preparations.size }
  require every stage, count in batches {
    count.value()
      == factor * earlier[stage].value()
        + if draws_on(first.line, stage) { needed(first, earlier) } else { 0 }
  }

  claim are_balanced(batches, [first] + rest, preparations)

  prove needed(first, batches) == factor * needed(first, earlier)
  prove needed(first, batches) % factor == 0
    and needed(first, batches) / factor == needed(first, earlier)
  scaled_stages(earlier, batches, factor, rest, preparations, 0)
  prove every number in 0..preparations.size {
    batches[number].value()
      == ([first] + rest).sum(each => taken(each, number, batches, preparations))
  } by {
    scaled_stages(earlier, batches, factor, rest, preparations, number)
  }
}

// Each preparation is used by a later stage, which is made, so some of it is made too.
proof fn every_stage_is_made(formula: Formula, batches: [Nat], from: Int) {
  spec preparations = formula.preparations
  spec staged = lines_before(formula, preparations.size + 1)

  require is_valid(formula),
    are_balanced(batches, staged, preparations),
    0 <= from <= preparations.size

  claim every stage in from..batches.size { batches[stage].value() > 0 }

  decreases formula.preparations.size - from

  if from < preparations.size {
    every_stage_is_made(formula, batches, from + 1)
    stages_are_in_order(formula, preparations.size + 1)
    prove is_used(from, formula)
    prove any each in staged { draws_on(each.line, from) }
    prove every each in staged { taken(each, from, batches, preparations) >= 0 }
  }
}
