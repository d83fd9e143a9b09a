// Why settling ends. Each round brings a pledge into force, and each restart names a sponsor.
part of settle

proof fn fewer_are_waiting(earlier: [Bool], later: [Bool]) {
  require is_subset(earlier, later)

  spec started =
    earlier.count(is_in_force => not is_in_force) - later.count(is_in_force => not is_in_force)
  claim started > 0 or (started == 0 and earlier == later)

  if earlier.size > 0 {
    fewer_are_waiting(earlier[..earlier.size - 1], later[..later.size - 1])
  }
}

spec fn is_named(groups: [List<Size>], sponsor: Int) -> Bool {
  any group in groups {
    any member in group { member == sponsor }
  }
}

spec fn unnamed_count(groups: [List<Size>], count: Int) -> Int {
  claim result >= 0

  if count <= 0 {
    0
  } else {
    unnamed_count(groups, count - 1) + Int(not is_named(groups, count - 1))
  }
}

proof fn naming_more_leaves_fewer(named: [List<Size>], found: [List<Size>], count: Int) {
  spec drop = unnamed_count(named, count) - unnamed_count(named + found, count)
  claim drop >= 0
  claim if found.size > 0
      and found[0].size > 0
      and found[0][0] < count
      and not is_named(named, found[0][0]) {
    drop > 0
  }

  if count > 0 { naming_more_leaves_fewer(named, found, count - 1) }
}
