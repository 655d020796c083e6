// Changes to the minimum that follow one another are a run, which is kept as if the chair had gone
// straight to its last number. proofs/runs.stet shows that the gym ends up the same.
part of meeting

// The last ruling changed the minimum, so another change would be part of the same run.
pub fn Meeting.is_in_run(self) -> Bool { @rounds[@rounds.size - 1].sets_minimum() }

// However a run is counted, each press acts on the gym as it stood: making this ruling on `before`
// leaves the gym like `after`.
spec fn settles_as(ruling: Ruling, before: Gym, after: Gym) -> Bool {
  every round: Round {
    if is_round_of(ruling, before, round) { is_alike(round.outcome(), after) }
  }
}

// Only a run's own rounds are replaced, and by at most one, which has the new ruling.
spec fn replaces_only_a_run(before: Meeting, ruling: Ruling, after: Meeting) -> Bool {
  after.rounds.size <= before.rounds.size + 1
    and every i, kept in before.rounds {
      kept.sets_minimum() or (i < after.rounds.size and identical(after.rounds[i], kept))
    }
    and every i, kept in after.rounds {
      (i < before.rounds.size and identical(kept, before.rounds[i]))
        or (i == after.rounds.size - 1 and kept.counts[0].cause == :ruled(ruling))
    }
}

// Within a run, raising the minimum is always free. A run of one ruling stays so, or costs nothing
// if it's back where it began, unless the new number would have spared a corner that it dissolved.
spec fn is_run_rightly_counted(before: Meeting, chosen: Minimum, after: Meeting) -> Bool {
  made = before.rulings_made()
  if chosen > before.gym().minimum and after.rulings_made() > made { return false }
  if before.rounds[made - 1].sets_minimum() { return true }

  after.rulings_made()
    == if not before.rounds[made].would_still_dissolve_at(chosen) {
      made + 1
    } else if chosen == before.rounds[made - 1].outcome().minimum {
      made - 1
    } else {
      made
    }
}

// Begins a run, or goes on with one.
fn Meeting.change_minimum(edit self, minimum: Minimum) {
  proved require not is_out_of_order(@puzzle, @gym(), :set_minimum(minimum))

  claim replaces_only_a_run(old self, :set_minimum(minimum), self)
  claim settles_as(:set_minimum(minimum), old @gym(), @gym())
  claim if old @is_in_run() {
    is_run_rightly_counted(old self, minimum, self)
  } else {
    adds_one_round(old self, :set_minimum(minimum), self)
  }

  spec stood = @gym()

  // The new number takes the place of the run's earlier ones. But one stays if it dissolved a
  // corner that this would have spared, since no one ruling does both, and par relies on that.
  while @is_in_run() and @rounds[@rounds.size - 1].would_still_dissolve_at(minimum) {
    invariant identical(@rounds[..], (old @rounds)[..@rounds.size])
    invariant every i in @rounds.size..old @rounds.size {
      (old @rounds)[i].sets_minimum() and (old @rounds)[i].would_still_dissolve_at(minimum)
    }

    // Going straight from here would still pass through the gym as it stood.
    invariant passes_through(@gym(), minimum, stood)

    proof a_step_can_be_skipped(
      @rounds[@rounds.size - 2].outcome(),
      @rounds[@rounds.size - 1],
      minimum,
      stood,
    )
    @rounds.truncate(@rounds.size - 1)
  }

  // A run that's back at the number that it began from leaves no round.
  if @gym().minimum == minimum {
    proof coming_back_ends_alike(@gym(), stood)
  } else {
    spec start = @gym()
    @add_round(:set_minimum(minimum))
    proof going_straight_ends_alike(start, minimum, stood, @rounds[@rounds.size - 1])
  }
}
