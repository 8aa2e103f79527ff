// Groups the column-wise instructions that run in step and want the same swap, so that each loop
// nest is advised once.
import parallel
import ./body { Body }
import ./loops { Pair }
import ./recording { Recording }
import ./safety
import ./sequence { Id }
import ./walks { Order, Plan, Walk }

// A column-wise instruction, and the loops as it shows them.
pub data Walker { id: Id, walk: Walk }

pub fn Walker.body(self, recording: Recording, take order: Order) -> Body {
  Body.find(recording, @id, Plan { reach: @walk.reach, order })
}

pub fn Walker.has_bounds_of(self, other: Walker) -> Bool {
  @walk.largest.has_bounds_of(other.walk.largest)
}

pub spec fn Walker.is_second_order_safe(self, recording: Recording) -> Bool {
  if @body(recording, :second) returns second { safety.is_safe(recording, second, @walk) }
}

// The first of the walkers is the leader, and `body` is that of its swap.
pub type Group {
  pub readonly walkers: List<Walker>,
  pub readonly body: Body,
  pub readonly strays: Int,  // How many of the leader's accesses the swap doesn't apply to.
}
  // The swap that's checked is the one that the advice names.
  claim @walkers.first() is some(leader)
    and @body.plan == Plan { reach: leader.walk.reach }
    and @body.members.first()?.id == leader.id

pub fn Group.leader(self) -> read Walker { @walkers[0] }

pub spec fn Group.is_all_checked(self) -> Bool { @strays <= 0 and not @leader().walk.is_fragmented }

// Returns the walker whose loops `--best` may move. They're those of the printed formula. Where the
// leader has the same ones it stands in, so that the choice is as without `--only`.
pub fn Group.chooser(self, printed: Walker) -> Walker {
  (own, leader) = (printed.walk, @leader())
  is_alike =
    own.has_second_order_of(leader.walk) and own.loops_in(:second) == leader.walk.loops_in(:second)
  if is_alike { leader } else { printed }
}

// Each walker is in one group.
pub fn find(recording: Recording) -> List<Group> {
  var ungrouped = parallel.map(recording.streams, stream => walks.find(stream.addresses))
  var found = List<Group>()
  for id in recording.all_ids() {
    walk = ungrouped[id].take() else continue
    leader = Walker { id, walk }
    swap_body = leader.body(recording, :swap)
    var walkers: List<Walker> = [leader]
    for member in swap_body.members {
      if member.place.is_once_per_iteration()
          and ungrouped[member.id] is some(theirs)
          and theirs.moves_with(walk) {
        walkers.push(Walker { id: member.id, walk: theirs })
        ungrouped[member.id] = none
      }
    }

    strays = recording.streams[id].count - walk.accesses
    found.push(Group { walkers: with_shared_doubts(walkers), body: swap_body, strays })
  }

  found
}

// What's in doubt for one walker is in doubt for the loops, whichever of them is printed.
fn with_shared_doubts(walkers: [Walker]) -> List<Walker> {
  // Each keeps its own formula.
  claim result.size == walkers.size and every at, own in walkers {
    result[at].id == own.id
      and result[at].walk.largest == own.walk.largest
      and result[at].walk.reach == own.walk.reach
  }

  is_fragmented = walkers.any(walker => walker.walk.is_fragmented)
  var open_pairs = List<Pair>()
  for walker in walkers {
    for pair in walker.walk.open_pairs { open_pairs.push_unique(pair) }
  }

  walkers.map(walker => Walker {
    ..walker,
    walk: Walk { ..walker.walk, is_fragmented, open_pairs },
  })
}
