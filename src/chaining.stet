// Chains the groups' monthly means into an index.
import ./prices { Change }
import ./ratios { Ratio, WeightedMean }
import ./state { Weight }

// How a group changed in a month. `shown` is the mean for that month's point, and is of `products`.
// Later months go on from `regular`, so a sale lasts no longer in the index than on the shelf.
pub data GroupMeans { regular: Change, shown: Change, products: Size }

// Returns a group's index in each month, from its first.
pub fn group_levels(months: [GroupMeans]) -> List<Ratio> {
  claim result.size == months.size
  claim if result.first() is some(first) { first.is_one() }

  // No sale has a lasting effect.
  claim if every means in months { is_flat(means.regular) } {
    every at, means in months {
      if is_flat(means.shown) { result[at].is_one() }
    }
  }

  var levels = List<Ratio>(), regular = Ratio.one()
  for at, means in months {
    if at == 0 {
      levels.push(regular)
    } else {
      levels.push(regular.times(Ratio.of(means.shown)))
      regular = regular.times(Ratio.of(means.regular))
    }
  }

  levels
}

// One of a basket's groups, in one month.
pub data Part { group: Text, weight: Weight, means: GroupMeans }

// The overall index, as far as some month.
pub type Overall {
  pub readonly level: Ratio = Ratio.one(),
  regular: Ratio = Ratio.one(),
  regular_at_link: Ratio = Ratio.one(),

  // Each group's regular index, over what it was in the link month. It's 1 if it isn't here.
  since_link: Map<Text, Ratio> = Map(),
}

// The first month is its own link month, so each group starts from where it was a month before.
pub fn Overall.start(parts: [Part]) -> Overall {
  claim if are_steady(parts) { result.is_steady() }
  claim if are_steady(parts) and show_no_change(parts) { result.level.is_one() }

  var overall = Overall {}
  for part in parts {
    overall.since_link.put(part.group, Ratio.of(part.means.regular.inverse()))
  }

  overall.add_month(parts)
  overall
}

// Makes the latest month the link month, for a basket that begins in the next.
pub fn Overall.link(edit self) {
  claim if (old self).is_steady() { @is_steady() }

  @regular_at_link = @regular
  @since_link = Map()
}

// A group doesn't change until after its first point, so it counts as 100 before its start.
pub fn Overall.add_month(edit self, parts: [Part]) {
  claim if (old self).is_steady() and are_steady(parts) { @is_steady() }
  claim if (old self).is_steady() and are_steady(parts) and show_no_change(parts) {
    @level.is_one()
  }

  var shown = WeightedMean(), regular = WeightedMean()
  for part in parts {
    invariant if (old self).is_steady() and are_steady(parts) {
      @is_steady()
        and regular.value.is_one()
        and (shown.value.is_one() or not show_no_change(parts))
    }

    last_month = @since_link.get(part.group) else Ratio.one()
    this_month = last_month.times(Ratio.of(part.means.regular))
    shown.add(last_month.times(Ratio.of(part.means.shown)), part.weight)
    regular.add(this_month, part.weight)
    @since_link.put(part.group, this_month)
  }

  @level = @regular_at_link.times(shown.value)
  @regular = @regular_at_link.times(regular.value)
}

// ## While no regular price changes

pub spec fn is_flat(change: Change) -> Bool { change.after == change.before }

pub spec fn are_steady(parts: [Part]) -> Bool {
  every part in parts { is_flat(part.means.regular) }
}

pub spec fn show_no_change(parts: [Part]) -> Bool {
  every part in parts { is_flat(part.means.shown) }
}

// Everything that a later month goes on from is at 100.
pub spec fn Overall.is_steady(self) -> Bool {
  @regular.is_one()
    and @regular_at_link.is_one()
    and every _, ratio in @since_link { ratio.is_one() }
}
