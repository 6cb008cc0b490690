// Takes a whole run of the probing shape's edges down the tree, so that most of a detailed building
// is ruled out without trying its edges one by one.
part of closest

// A group is halved while its band's radius is over this share of the run's size. Until then the
// band is too loose to tell the run's parts apart.
const radii_per_run = 32

spec fn Roles.come_within(self, members: Members, run: EdgeRun, distance: Int) -> Bool {
  any at, edge in @probing.edges {
    run.has(at) and members.come_within(@searched, edge.segment, distance)
  }
}

spec fn Roles.can_try(self, group: Group, run: EdgeRun) -> Bool {
  group.members.are_sound(@searched) and group.holds_members(@searched) and @probing.has_run(run)
}

spec fn Roles.is_beyond(self, gap: Gap, group: Group, run: EdgeRun) -> Bool {
  every distance: Distance {
    if @come_within(group.members, run, distance) { gap.ceiling <= distance * distance }
  }
}

// None of the group's edges is closer to one of the run's than this.
fn Roles.least_gap_to_run(self, group: Group, run: EdgeRun) -> Gap {
  proved require @can_try(group, run)
  claim @is_beyond(result, group, run)

  prove every distance: Distance {
    every at, ours in @searched {
      every from, theirs in @probing.edges {
        if group.members.has(at)
            and run.has(from)
            and ours.segment.comes_within(theirs.segment, distance) {
          group.bounds.squared_gap(run.bounds) <= distance * distance
            and group.band.comes_within(theirs.segment, distance)
        }
      }
    }
  } by {
    segments.boxes_are_near(group.bounds, ours.segment, run.bounds, theirs.segment, distance)
  }

  to_box = Gap { ceiling: group.bounds.squared_gap(run.bounds) }
  to_band = group.band.least_gap_to_box(run.bounds)
  if to_band.ceiling > to_box.ceiling { to_band } else { to_box }
}

// Tries the nearer half first.
fn Search.try_run_on_halves(edit self, roles: Roles, low: Group, high: Group, run: EdgeRun) {
  proved require roles.can_try(low, run), roles.can_try(high, run)
  claim @has_added(old self, distance => {
    roles.come_within(low.members, run, distance) or roles.come_within(high.members, run, distance)
  })

  (to_low, to_high) = (roles.least_gap_to_run(low, run), roles.least_gap_to_run(high, run))
  if (to_low.ceiling, low.first) < (to_high.ceiling, high.first) {
    @try_run_on_group(roles, low, run, to_low)
    @try_run_on_group(roles, high, run, to_high)
  } else {
    @try_run_on_group(roles, high, run, to_high)
    @try_run_on_group(roles, low, run, to_low)
  }
}

// Unless the gap rules them out, this divides the group or the run, until the run is one edge.
fn Search.try_run_on_group(edit self, roles: Roles, group: Group, run: EdgeRun, gap: Gap) {
  proved require roles.can_try(group, run), roles.is_beyond(gap, group, run)
  claim @has_added(old self, distance => roles.come_within(group.members, run, distance))

  if @rules_out(gap, roles.road_edge(group.first, run.first())) { return }

  if run.height == 0 {
    probe = roles.probe(run.at)
    to_edge = @least_gap_to_edge(roles, group, probe)
    proof gap_is_least(group, to_edge, roles.searched, probe)
    return @try_edge_on_group(roles, group, to_edge, probe)
  }

  if group.members is :halves(low, high)
      and radii_per_run * group.band.radius > run.bounds.longer_side() {
    return @try_run_on_halves(roles, low, high, run)
  }

  var parts = roles.probing.parts_of(run).map(part => (part, roles.least_gap_to_run(group, part)))
  parts.sort_by(((_, to_part)) => to_part.ceiling)
  for done, (part, to_part) in parts {
    invariant @has_added(old self, distance => any tried in parts[..done] {
      roles.come_within(group.members, tried.0, distance)
    })

    @try_run_on_group(roles, group, part, to_part)
  }
}
