// Looks for the best change to each party's timing.
//
// The parties take turns, in order, to pick the best change that fits those before them. One that
// has none sends the search back to the latest party that was in its way. Whether two changes fit
// is only worked out when it's needed, and is then kept in a bit mask.
import ./coils { Coil, has_line, line_mask }
import ./dance { Dance, Dancer, Party }
import ./pond { Pond }
import ./spacing { Band }

// Changes are multiples of this many milliseconds.
const step = 100

// Work is counted in units of about 20 ns. Counting each new verdict limits the memory too.
const max_work = 250_000_000
const look_work = 4
const verdict_work = 25

pub type Refusal = no_room(leader: Text) | gave_up

pub fn Refusal.message(self) -> Text {
  match self {
    :no_room(leader) => "no timing has room for {leader}"
    :gave_up => "gave up looking for a timing"
  }
}

// Returns a change in milliseconds for each party. Only tests pass a `work_limit`.
pub fn best_changes(dance: Dance, work_limit: Int = max_work) -> List<Int> {
  claim if succeeds { are_allowed(result, dance) }

  var search = Search.new(dance, if may_give_up(dance) { work_limit } else { Int.max_value() })
  var turn = 1, from = 0, furthest = 0
  while turn < search.groups.size {
    if turn > furthest {
      furthest = turn
      search.link(turn)
    }

    if search.pick(turn, from) {
      turn += 1
      from = 0
    } else {
      // Everyone before `furthest` has had room together, and nobody after it has been looked at.
      turn = search.go_back(turn) else fail Refusal.no_room(dance.parties[furthest - 1].leader)
      from = search.ranks[turn] + 1
    }
  }

  search.ranks[1..].map(rank => change_of(rank))
}

pub spec fn are_allowed(changes: [Int], dance: Dance) -> Bool {
  changes.size == dance.parties.size and every i, change in changes {
    change % 100 == 0
      and change.abs() <= dance.parties[i].leeway
      and 2 * change.abs() <= dance.length
  }
}

fn may_give_up(dance: Dance) -> Bool {
  dance.parties.size > 5 or dance.parties.any(party => min(party.leeway, dance.length / 2) > 4000)
}

// The ranks from 0 on stand for 0, +0.1 s, -0.1 s, +0.2 s and so on.
fn change_of(rank: Int) -> Int {
  (rank + 1) / 2 * if rank % 2 == 1 { step } else { -step }
}

type Search {
  pond: Pond,
  groups: List<Group>,     // The skaters who never change, and then each party.
  rank_counts: List<Int>,  // How many ranks each group has to pick from.
  ranks: List<Size>,       // What each group has picked.
  work: Work,
}
  claim @ranks.size == @rank_counts.size and every i, rank in @ranks { rank < @rank_counts[i] }

spec fn are_within_leeway(rank_counts: [Int], parties: [Party], length: Int) -> Bool {
  rank_counts.size == parties.size + 1 and every i, party in parties {
    rank_counts[i + 1] <= 1 + 2 * (min(party.leeway, length / 2) / step)
  }
}

type Work { done: Int = 0, limit: Int }

fn Work.add(edit self, amount: Int) {
  @done += amount
  if @done > @limit { fail Refusal.gave_up }
}

type Group {
  members: List<Dancer>,
  links: List<Link> = [],   // The first is to the skaters who never change.
  blamed: List<Bool> = [],  // Whether each earlier group has ruled out a rank in this turn.
}

// What's known of how a group fits with an earlier one.
type Link {
  earlier: Int,
  pairs: List<(Int, Int)>,  // The members of each who could come near each other.

  // The key is the earlier group's rank, and which 64 of this group's ranks the masks are for.
  verdicts: Map<(Int, Int), Verdicts> = Map(),

  // The dance is a loop, so whether two groups are ever tight only depends on how much more one has
  // changed than the other.
  is_tight_by_lead: Map<Int, Bool> = Map(),
}

data Verdicts { known: u64 = 0, blocked: u64 = 0 }

fn Search.new(dance: Dance, work_limit: Int) -> Search {
  claim are_within_leeway(result.rank_counts, dance.parties, dance.length)

  fixed = dance.dancers.filter(dancer => dancer.party is none)
  var groups: List<Group> = [Group { members: fixed }], rank_counts: List<Int> = [1]
  for position, party in dance.parties {
    members = dance.dancers.filter(dancer => dancer.party == position)

    // Once the members' laps have all come around, larger changes only repeat smaller ones.
    var repeat = step
    for member in members { repeat = spacing.common_lap(repeat, member.route.lap) }
    largest = min(party.leeway, min(dance.length, repeat) / 2)
    rank_counts.push(1 + 2 * (largest / step))
    groups.push(Group { members })
  }

  Search {
    pond: dance.pond,
    ranks: List.filled(rank_counts.size, Size(0)),
    rank_counts,
    groups,
    work: Work { limit: work_limit },
  }
}

// Links a group to each earlier one that it could come near.
fn Search.link(edit self, turn: Int) {
  far = Band.far_apart(@pond)
  for earlier in 0..turn {
    @work.add(@groups[turn].members.size * @groups[earlier].members.size)
    var pairs = List<(Int, Int)>()
    for i, mine in @groups[turn].members {
      for j, theirs in @groups[earlier].members {
        if not spacing.always_inside(mine, theirs, far) { pairs.push((i, j)) }
      }
    }

    if earlier == 0 or not pairs.is_empty() { @groups[turn].links.push(Link { earlier, pairs }) }
  }

  @groups[turn].blamed = List.filled(turn, false)
}

// Picks the group's first rank, from `start` on, that fits the earlier groups, if there is one.
fn Search.pick(edit self, turn: Int, start: Int) -> Bool {
  if start == 0 { @groups[turn].blamed.fill(false) }
  var rank = start
  loop {
    @work.add(1 + @groups[turn].links.size / 4 + turn / 64)
    open = @groups[turn].open_ranks(rank, @ranks)
    rank = rank.round_down(64) + open.trailing_zeros()
    if rank >= @rank_counts[turn] { return false }
    if open != 0 and @fits(turn, rank) {
      @ranks[turn] = rank
      return true
    }
  }
}

// Returns a mask of the ranks, from `first` to the end of its 64, that aren't known to be blocked.
// The groups that block the others get the blame.
fn Group.open_ranks(edit self, first: Int, ranks: [Size]) -> u64 {
  var open = u64.max_value() <<% (first % 64)
  for link in @links {
    blocked = open & link.verdicts_near(first, ranks).blocked
    if blocked != 0 { @blamed[link.earlier] = true }
    open &= ~blocked
  }

  open
}

fn Link.verdicts_near(self, rank: Int, ranks: [Size]) -> Verdicts {
  @verdicts.get((ranks[@earlier], rank / 64)) else Verdicts {}
}

fn Link.record(edit self, rank: Int, ranks: [Size], is_blocked: Bool) {
  edit verdicts = @verdicts.get_or_insert((ranks[@earlier], rank / 64), Verdicts {})
  verdicts.known |= line_mask(rank % 64)
  if is_blocked { verdicts.blocked |= line_mask(rank % 64) }
}

// Works out what isn't known yet about an open rank, until something blocks it.
fn Search.fits(edit self, turn: Int, rank: Int) -> Bool {
  for at in 0..@groups[turn].links.size {
    if has_line(@groups[turn].links[at].verdicts_near(rank, @ranks).known, rank % 64) { continue }
    is_blocked = @clashes(turn, at, rank)
    @groups[turn].links[at].record(rank, @ranks, is_blocked)
    if is_blocked { return false }
  }

  true
}

fn Search.clashes(edit self, turn: Int, at: Int, rank: Int) -> Bool {
  earlier = @groups[turn].links[at].earlier
  mine = @groups[turn].members_at(rank)
  theirs = @groups[earlier].members_at(@ranks[earlier])
  @work.add(verdict_work + (mine.size + theirs.size) * (look_work + mine.size / 16))
  my_homes = mine.map(dancer => dancer.home(@pond))
  their_homes = theirs.map(dancer => dancer.home(@pond))

  // Partners only have to start apart. That's put down to the first group, which can't move either.
  if earlier == 0 and any_start_tight(my_homes, @pond) { return true }

  edit link = @groups[turn].links[at]
  if link.pairs.any(((i, j)) => spacing.start_tight(my_homes[i], their_homes[j], @pond)) {
    return true
  }

  lead = change_of(rank) - change_of(@ranks[earlier])
  if link.is_tight_by_lead.get(lead) is some(is_tight) { return is_tight }
  culprit = link.pairs.find_where(((i, j)) => {
    scan = spacing.first_tight(mine[i], theirs[j], @pond)
    @work.add(1 + look_work * scan.looks)
    scan.found is not none
  })

  // A pair that's tight at one lead is the likeliest to be at the next, so it goes first.
  if culprit is some(position) { link.pairs.swap(0, position) }
  link.is_tight_by_lead[lead] = culprit is not none
  culprit is not none
}

fn Group.members_at(self, rank: Int) -> List<Dancer> {
  @members.map(member => member.moved_by(change_of(rank)))
}

fn any_start_tight(homes: [Coil], pond: Pond) -> Bool {
  homes.size.any_below(i => homes[..i].any(other => spacing.start_tight(homes[i], other, pond)))
}

// Returns the latest party that the group blames, which takes over the rest of that blame.
fn Search.go_back(edit self, turn: Int) -> Int? {
  latest = try @groups[turn].blamed.find_last_where(is_blamed => is_blamed)
  if latest == 0 { return none }
  for earlier in 0..latest {
    if @groups[turn].blamed[earlier] { @groups[latest].blamed[earlier] = true }
  }

  // If no other party shares the blame, that pick is no use whatever the others do.
  if not @groups[turn].blamed[1..latest].has(true) {
    @groups[latest].links[0].record(@ranks[latest], @ranks, is_blocked: true)
  }

  latest
}
