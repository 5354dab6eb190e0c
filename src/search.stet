// Looks for the best change to each party's timing.
//
// The parties take turns, in order, to pick the best change that fits those before them. One that
// has none sends the search back to the latest party that was in its way. Whether two changes fit
// is only worked out when it's needed, and is then kept in a bit mask.
import ./coils { Coil }
import ./dance { Dance, Dancer }
import ./pond { Pond }
import ./spacing { Band }

// Changes are multiples of this many milliseconds.
const step = 100

pub type Refusal = no_room(leader: Text)

pub fn Refusal.message(self) -> Text {
  match self {
    :no_room(leader) => "no timing has room for {leader}"
  }
}

// Returns a change in milliseconds for each party.
pub fn best_changes(dance: Dance) -> List<Int> {
  var search = Search.new(dance), turn = 1, from = 0, furthest = 0
  while turn < search.groups.size {
    if turn > furthest {
      furthest = turn
      search.link(turn)
    }

    if search.pick(turn, from) {
      turn += 1
      from = 0
    } else {
      // Everyone before `furthest` has had room together, and nobody after it has been looked at.
      turn = search.go_back(turn) else fail Refusal.no_room(dance.parties[furthest - 1].leader)
      from = search.ranks[turn] + 1
    }
  }

  search.ranks[1..].map(rank => change_of(rank))
}

// The ranks from 0 on stand for 0, +0.1 s, -0.1 s, +0.2 s and so on.
fn change_of(rank: Int) -> Int {
  (rank + 1) / 2 * if rank % 2 == 1 { step } else { -step }
}

type Search {
  pond: Pond,
  groups: List<Group>,  // The skaters who never change, and then each party.
  ranks: List<Int>,     // What each group has picked.
  work: Int = 0,
}

type Group {
  members: List<Dancer>,
  rank_count: Int,
  links: List<Link> = [],   // The first is to the skaters who never change.
  blamed: List<Bool> = [],  // Whether each earlier group has ruled out a rank in this turn.
}

// What's known of how a group fits with an earlier one.
type Link {
  earlier: Int,
  pairs: List<(Int, Int)>,  // The members of each who could come near each other.

  // The key is the earlier group's rank, and which 64 of this group's ranks the masks are for.
  verdicts: Map<(Int, Int), Verdicts> = Map(),

  // The dance is a loop, so whether two groups are ever tight only depends on how much more one has
  // changed than the other.
  is_tight_by_lead: Map<Int, Bool> = Map(),
}

data Verdicts { known: u64 = 0, blocked: u64 = 0 }

fn Search.new(dance: Dance) -> Search {
  fixed = dance.dancers.filter(dancer => dancer.party is none)
  var groups: List<Group> = [Group { members: fixed, rank_count: 1 }]
  for position, party in dance.parties {
    members = dance.dancers.filter(dancer => dancer.party == position)

    // Once the members' laps have all come around, larger changes only repeat smaller ones.
    var repeat = step
    for member in members { repeat = spacing.common_lap(repeat, member.route.lap) }
    largest = min(party.leeway, min(dance.length, repeat) / 2)
    groups.push(Group { members, rank_count: 1 + 2 * (largest / step) })
  }

  Search { pond: dance.pond, ranks: List.filled(groups.size, 0), groups }
}

// Links a group to each earlier one that it could come near.
fn Search.link(edit self, turn: Int) {
  far = Band.far_apart(@pond)
  for earlier in 0..turn {
    var pairs = List<(Int, Int)>()
    for i, mine in @groups[turn].members {
      for j, theirs in @groups[earlier].members {
        if not spacing.always_inside(mine, theirs, far) { pairs.push((i, j)) }
      }
    }

    if earlier == 0 or not pairs.is_empty() { @groups[turn].links.push(Link { earlier, pairs }) }
  }

  @groups[turn].blamed = List.filled(turn, false)
}

// Picks the group's first rank, from `start` on, that fits the earlier groups, if there is one.
fn Search.pick(edit self, turn: Int, start: Int) -> Bool {
  if start == 0 { @groups[turn].blamed.fill(false) }
  var rank = start
  while rank < @groups[turn].rank_count {
    open = @groups[turn].open_ranks(rank, @ranks)
    if open == 0 {
      rank = (rank + 1).round_up(64)
      continue
    }

    rank = rank.round_down(64) + open.trailing_zeros()
    if @fits(turn, rank) {
      @ranks[turn] = rank
      return true
    }
  }

  false
}

// Returns a mask of the ranks, from `first` to the end of its 64, that aren't known to be blocked.
// The groups that block the others get the blame.
fn Group.open_ranks(edit self, first: Int, ranks: [Int]) -> u64 {
  left = @rank_count - first.round_down(64)
  var open = (u64.max_value() <<% (first % 64)) & (u64.max_value() >> max(64 - left, 0))
  for link in @links {
    blocked = open & link.verdicts_near(first, ranks).blocked
    if blocked != 0 { @blamed[link.earlier] = true }
    open &= ~blocked
  }

  open
}

fn Link.verdicts_near(self, rank: Int, ranks: [Int]) -> Verdicts {
  @verdicts.get((ranks[@earlier], rank / 64)) else Verdicts {}
}

// Works out what isn't known yet about an open rank, until something blocks it.
fn Search.fits(edit self, turn: Int, rank: Int) -> Bool {
  bit = u64(1) << (rank % 64)
  for at in 0..@groups[turn].links.size {
    if @groups[turn].links[at].verdicts_near(rank, @ranks).known & bit != 0 { continue }
    is_blocked = @clashes(turn, at, rank)
    edit link = @groups[turn].links[at]
    edit verdicts = link.verdicts.get_or_insert((@ranks[link.earlier], rank / 64), Verdicts {})
    verdicts.known |= bit
    if is_blocked {
      verdicts.blocked |= bit
      return false
    }
  }

  true
}

fn Search.clashes(edit self, turn: Int, at: Int, rank: Int) -> Bool {
  earlier = @groups[turn].links[at].earlier
  mine = @groups[turn].members_at(rank)
  theirs = @groups[earlier].members_at(@ranks[earlier])
  my_homes = mine.map(dancer => dancer.home(@pond))
  their_homes = theirs.map(dancer => dancer.home(@pond))

  // Partners only have to start apart. That's put down to the first group, which can't move either.
  if earlier == 0 and any_start_tight(my_homes, @pond) { return true }

  edit link = @groups[turn].links[at]
  if link.pairs.any(((i, j)) => spacing.start_tight(my_homes[i], their_homes[j], @pond)) {
    return true
  }

  lead = change_of(rank) - change_of(@ranks[earlier])
  if link.is_tight_by_lead.get(lead) is some(is_tight) { return is_tight }
  is_tight = link.pairs.any(((i, j)) => spacing.ever_tight(mine[i], theirs[j], @pond, edit @work))
  link.is_tight_by_lead[lead] = is_tight
  is_tight
}

fn Group.members_at(self, rank: Int) -> List<Dancer> {
  @members.map(member => member.moved_by(change_of(rank)))
}

fn any_start_tight(homes: [Coil], pond: Pond) -> Bool {
  homes.size.any_below(i => homes[..i].any(other => spacing.start_tight(homes[i], other, pond)))
}

// Returns the latest party that the group blames, which takes over the rest of that blame.
fn Search.go_back(edit self, turn: Int) -> Int? {
  latest = try @groups[turn].blamed.find_last_where(is_blamed => is_blamed)
  if latest == 0 { return none }
  for earlier in 0..latest {
    if @groups[turn].blamed[earlier] { @groups[latest].blamed[earlier] = true }
  }

  latest
}
