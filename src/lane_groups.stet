// Finds a lane's groups, and releases a show's last chunk with the group that played it.
part of lane

pub data Member { viewer: Size, is_paused: Bool }

// Viewers who are joined by chosen gaps, with the leader first.
pub type Group = List<Member>

// A stop that has viewers, and whether they're at the front of their group.
data Visit { index: Size, leads_group: Bool }

// Goes back through the stops that have viewers, from the one that's furthest into the show.
type GroupWalk {
  stops: [Stop],      // Those that it hasn't reached yet.
  bridged_from: Int,  // How far back the chosen gaps that it has passed reach.
}

fn Lane.walk_groups(self) -> GroupWalk { GroupWalk { stops: @stops, bridged_from: @length + 1 } }

GroupWalk is Iterator {
  fn next(edit self) -> Visit? {
    var leads_group = false
    for index, stop in reverse @stops {
      if stop.position < @bridged_from { leads_group = true }
      @bridged_from = min(@bridged_from, stop.position - stop.bridged)
      if not stop.is_vacant() {
        @stops = @stops[..index]
        return Visit { index, leads_group }
      }
    }

    none
  }
}

// Returns the groups that the last plan made, with the one that's furthest into the show first.
pub fn Lane.groups(self) -> List<Group> {
  var groups = List<Group>()
  for visit in @walk_groups() {
    if visit.leads_group { groups.push([]) }
    stop = @stops[visit.index]
    members = stop.playing.map(viewer => Member { viewer, is_paused: false })
      + stop.paused.map(viewer => Member { viewer, is_paused: true })
    groups[groups.size - 1].append(members.sorted_by(member => member.viewer))
  }

  groups
}

// Whether everyone in the leading group is about to play the show's last chunk. A chosen gap behind
// them doesn't rule that out, since its follower may have gone since it was chosen.
fn Lane.is_group_finishing(self) -> Bool {
  var walk = @walk_groups()
  front = @stops[(walk.next() else return false).index]
  front.position == @length - 1
    and front.paused.is_empty()
    and not front.is_stalled
    and (walk.next()?.leads_group else true)
}

// Releases the last chunk after such a group has played it, or it would be a chain for another.
// Any chunks before it stay, as they do whenever a follower goes.
fn Lane.release_ending(edit self, edit pool: Pool) {
  require @stops.size > 0 and @stops[@stops.size - 1].is_vacant()
  proved require @is_sound(pool)
  claim @keeps_chains(pool, old self, old pool) and @has_same_viewers(old self)
  claim if (old self).has_no_unused_stop() { @has_no_unused_stop() }

  last = @stops.size - 1
  end = @stops[last].position
  chain = pool.split(edit @stops[last].chain, @show, end, @stops[last].chain.size - 1)
  pool.release(edit @stops[last].chain, @show, end)
  @stops.truncate(last)
  if chain.size > 0 { @stops.push(Stop { position: end - 1, chain }) }
}
