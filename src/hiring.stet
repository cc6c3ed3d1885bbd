// Looks for the best casting of a real company, with as few new actors as it can. Like search.stet,
// it only gives advice, so a mistake here can cost an actor but can't break a condition.
import ./conditions { Member }
import ./cuts
import ./reshuffle
import ./script { Role }
import ./search { Grouping, Outcome, Scope }
import ./shortage

// What one of the company can take on beside their `plays`. For each open role, `leeway` is the
// longest gap at which they can, which is negative if they never can.
data Offer { leeway: List<Int>, room: Size }

// The roles that aren't cut or fixed by `plays`, which are numbered here by their positions in
// `roles`. Actors are numbered as in `offers`, and new ones come after those.
data Opening { roles: List<Role>, leeway: List<List<Int>>, offers: List<Offer>, dead_ends: Int }

fn offer_of(member: Member, open: [Role], leeway: [List<Int>]) -> Offer {
  Offer {
    leeway: open.map(role => {
      if not member.accepts(role) { return -1 }
      member.plays.map(fixed => leeway[role][fixed]).min() else Int.max_value()
    }),
    room: if member.at_most is some(limit) {
      min(limit - member.plays.size, open.size)
    } else {
      open.size
    },
  }
}

fn Opening.new(members: [Member], leeway: [List<Int>], kept: [Role], dead_ends: Int) -> Opening {
  roles = kept.filter(role => not conditions.is_fixed(members, role))
  Opening {
    roles,
    leeway: search.among(leeway, roles),
    offers: members.map(member => offer_of(member, roles, leeway)),
    dead_ends,
  }
}

fn Opening.new_actors(self, actor_of: [Size]) -> Size {
  search.company_size(actor_of.filter(actor => actor >= @offers.size))
}

// `earlier` is the best casting so far.
fn Opening.fit(self, new_actors: Size, gap: Int, earlier: [Size]) -> Outcome {
  var scopes = @offers.map(offer => {
    Scope { suits: offer.leeway.map(words => words >= gap), room: offer.room }
  })

  if shortage.is_certain(@leeway, gap, scopes, new_actors) { return :impossible }

  scopes.grow_by(new_actors, search.unlimited(@roles.size))
  clashes = search.clashes_at(@leeway, gap)
  outcome = search.fit_into(clashes, scopes, @dead_ends)
  if outcome is not :gave_up { return outcome }

  // A move takes about as long as a dead end, so the same number of them is allowed.
  :found(reshuffle.fit_into(clashes, scopes, earlier, @dead_ends) else return :gave_up)
}

fn Opening.with_fewest_new(self, gap: Size) -> Grouping {
  var actor_of: List<Size> = List.filled_by(@roles.size, at => @offers.size + at)
  var low = 0, known_fewest = 0
  while low < @new_actors(actor_of) {
    middle = (low + @new_actors(actor_of)) / 2
    match @fit(middle, gap, actor_of) {
      :found(better) => actor_of = better
      :gave_up => low = middle + 1
      :impossible => {
        low = middle + 1
        known_fewest = low
      }
    }
  }

  Grouping { actor_of, spare_words: 0, is_smallest: @new_actors(actor_of) == known_fewest }
}

// Looks for the fewest new actors, and then for the most time in the tightest change that isn't
// between two fixed roles. The members must have passed `conditions.check`. They're the first
// actors in the result, and `leeway` and `cut` are as for `search.group`.
pub fn group(
  members: [Member],
  leeway: [List<Int>],
  gap: Size,
  cut: [Role] = [],
  dead_ends: Int = search.max_dead_ends,
) -> Grouping {
  kept = cuts.kept_roles(leeway.size, cut)
  opening = Opening(members, leeway, kept, dead_ends)
  fewest_new = opening.with_fewest_new(gap)

  // A real company may have actors to spare, and so need no change at all. Each gap is one word
  // longer than a change, so that the last rules them all out.
  longer_gaps = search.change_lengths(search.among(leeway, kept), gap).map(words => words + 1)
  best = search.with_longest_gap(fewest_new, gap, longer_gaps, (longer, earlier) => {
    opening.fit(opening.new_actors(earlier), longer, earlier)
  })

  var grouping = best.renumbered(opening.roles, leeway.size)
  for actor, member in members {
    for role in member.plays { grouping.actor_of[role] = actor }
  }

  grouping
}
