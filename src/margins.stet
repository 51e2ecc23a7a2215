// Why the search can compare selections of different sizes by how far each is above a par.
import ./ratios { Ratio, exactly }
import ./rivals { Pick }

// The first has at least as high a margin, which is `gain - par * size`. A Ratio can't be below 0,
// so each side's product is moved to the other.
pub spec fn leads(first: Pick, second: Pick, par: Ratio) -> Bool {
  opaque
  first.gain.plus(par.times(second.size)).reaches(second.gain.plus(par.times(first.size)))
}

pub proof fn leading_is_transitive(a: Pick, b: Pick, c: Pick, par: Ratio) {
  about leads(a, b, par), leads(b, c, par)
  claim if leads(a, b, par) and leads(b, c, par) { leads(a, c, par) }

  (due_a, due_b, due_c) = (par.times(a.size), par.times(b.size), par.times(c.size))
  if leads(a, b, par) and leads(b, c, par) {
    ratios.plus_grows(a.gain.plus(due_b), due_c, b.gain.plus(due_a), due_c)
    ratios.plus_grows(b.gain.plus(due_c), due_a, c.gain.plus(due_b), due_a)

    // The two inequalities meet once the middle is reordered.
    ratios.plus_swaps(b.gain, due_a, due_c)

    // The higher end is reordered to add b's due last, so that it cancels.
    ratios.plus_swaps(a.gain, due_b, due_c)

    // The same goes for the lower end.
    ratios.plus_swaps(c.gain, due_b, due_a)
    ratios.plus_cancels(a.gain.plus(due_c), c.gain.plus(due_a), due_b)
  }
}

// A lead isn't lost by adding as much gain, for the same size.
pub proof fn leads_add_up(a: Pick, b: Pick, c: Pick, d: Pick, par: Ratio) {
  require leads(a, c, par), b.size == d.size, b.gain.reaches(d.gain)
  claim leads(a.plus(b), c.plus(d), par)

  (due_a, due_b, due_c) = (par.times(a.size), par.times(b.size), par.times(c.size))
  ratios.times_distributes(par, a.size, b.size)
  ratios.times_distributes(par, c.size, d.size)
  ratios.plus_regroups(a.gain, b.gain, due_c, due_b)
  ratios.plus_regroups(c.gain, d.gain, due_a, due_b)
  ratios.plus_grows(a.gain.plus(due_c), b.gain.plus(due_b), c.gain.plus(due_a), d.gain.plus(due_b))
}

// If the leader doesn't score above par, nor does the other.
pub proof fn leader_limits_score(leader: Pick, other: Pick, par: Ratio) {
  about leads(leader, other, par)
  claim if leads(leader, other, par) and leader.size != exactly(0) and par.reaches(leader.score()) {
    par.reaches(other.score())
  }

  (due_leader, due_other) = (par.times(leader.size), par.times(other.size))
  ratios.over_is_under(leader.gain, leader.size, par)
  if leads(leader, other, par) and due_leader.reaches(leader.gain) {
    ratios.plus_grows(due_leader, due_other, leader.gain, due_other)
    ratios.plus_cancels(due_other, other.gain, due_leader)
  }
}

pub proof fn more_gain_leads(first: Pick, second: Pick, par: Ratio) {
  require first.size == second.size, first.gain.reaches(second.gain)
  claim leads(first, second, par)

  ratios.plus_grows(first.gain, par.times(first.size), second.gain, par.times(first.size))
}

pub proof fn each_leads_itself(pick: Pick, par: Ratio) {
  about leads(pick, pick, par)
  claim leads(pick, pick, par)
}

// The larger one leads until the par is its extra gain over its extra size.
pub proof fn lines_cross(smaller: Pick, larger: Pick, par: Ratio) {
  spec extra_size = larger.size.minus(smaller.size)
  spec extra_gain = larger.gain.minus(smaller.gain)
  spec level = extra_gain.over(extra_size)

  require larger.size.reaches(smaller.size), extra_size != exactly(0)

  claim if par.reaches(level) or not larger.gain.reaches(smaller.gain) {
    leads(smaller, larger, par)
  }

  claim if level.reaches(par) and larger.gain.reaches(smaller.gain) { leads(larger, smaller, par) }

  (due, extra_due) = (par.times(smaller.size), par.times(extra_size))
  ratios.subtracting_is_undone(larger.size, smaller.size)
  ratios.times_distributes(par, smaller.size, extra_size)
  ratios.dividing_is_undone(extra_gain, extra_size)

  // Both sides have the smaller one's gain and due, and differ only in what's added to those.
  start = smaller.gain.plus(due)
  ratios.plus_swaps(due, smaller.gain, extra_due)
  prove smaller.gain.plus(par.times(larger.size)) == start.plus(extra_due)

  // So the larger one leads just while its extra gain covers its extra due.
  if larger.gain.reaches(smaller.gain) {
    ratios.subtracting_is_undone(larger.gain, smaller.gain)
    ratios.plus_swaps(smaller.gain, extra_gain, due)
    if par.reaches(level) {
      ratios.times_grows(par, extra_size, level, extra_size)
      ratios.plus_grows(start, extra_due, start, extra_gain)
    }

    if level.reaches(par) {
      ratios.times_grows(level, extra_size, par, extra_size)
      ratios.plus_grows(start, extra_gain, start, extra_due)
    }
  } else {
    ratios.reaching_is_an_order(larger.gain, smaller.gain)
    ratios.times_grows(par, larger.size, par, smaller.size)
    ratios.plus_grows(smaller.gain, par.times(larger.size), larger.gain, due)
  }
}
