part of groups

spec fn are_numbered(chosen: [u32], group_numbers: [u32], matches: [Match]) -> Bool {
  matches.size <= group_numbers.size
    and (every number, id in chosen {
      is_representative(matches, id)
        and group_numbers[id] == number
        and every earlier in 0..number { chosen[earlier] < id }
    })
    and every id in 0..matches.size {
      if is_representative(matches, id) {
        group_numbers[id] < chosen.size and chosen[group_numbers[id]] == id
      }
    }
}

spec fn are_entered(
  memberships: [Membership],
  order: [u32],
  matches: [Match],
  group_numbers: [u32],
) -> Bool {
  matches.size <= order.size and every id, found in matches {
    order[id] < memberships.size
      and found.representative < group_numbers.size
      and memberships[order[id]].group == group_numbers[found.representative]
      and memberships[order[id]].distance == found.distance
  }
}

// Says of the groups what the matches' rules say of ids.
proof fn matches_keep_the_rules(
  scans: Scans,
  grouping: Grouping,
  order: [u32],
  matches: [Match],
  chosen: [u32],
  group_numbers: [u32],
) {
  spec tolerance = grouping.tolerance
  spec groups = grouping.groups
  spec memberships = grouping.memberships
  spec task = Task { catalog: scans.catalog, numbers: order, tolerance }

  require task.is_solved_by(matches),
    matches.size == order.size,
    are_numbered(chosen, group_numbers, matches)
  require are_entered(memberships, order, matches, group_numbers)
  require groups.size == chosen.size,
    every number, group in groups { group.representative == order[chosen[number]] }

  claim every shape in order {
    memberships[shape].group < groups.size
      and qualifies(scans, groups[memberships[shape].group], shape, tolerance)
      and memberships[shape].distance
        == distance(scans, groups[memberships[shape].group].representative, shape)
  }

  claim every shape in order {
    every number, group in groups {
      if qualifies(scans, group, shape, tolerance) {
        other = distance(scans, group.representative, shape)
        memberships[shape].distance < other
          or (memberships[shape].distance == other and memberships[shape].group <= number)
      }
    }
  }

  claim every number, group in groups {
    memberships.get(group.representative)?.group == number and every earlier in groups[..number] {
      not qualifies(scans, earlier, group.representative, tolerance)
    }
  }

  claim every id, shape in order {
    any number, group in groups {
      chosen[number] <= id and qualifies(scans, group, shape, tolerance)
    }
  }

  prove every number, group in groups {
    every id, shape in order {
      qualifies(scans, group, shape, tolerance) == (task.gap(chosen[number], id) <= tolerance)
        and if qualifies(scans, group, shape, tolerance) {
          task.gap(chosen[number], id) == distance(scans, group.representative, shape)
        }
    }
  }
}
