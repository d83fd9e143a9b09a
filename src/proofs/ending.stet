// Why settling ends. Each round brings a pledge into force.
part of settle

proof fn fewer_are_waiting(earlier: [Bool], later: [Bool]) {
  require is_subset(earlier, later)

  spec started =
    earlier.count(is_in_force => not is_in_force) - later.count(is_in_force => not is_in_force)
  claim started > 0 or (started == 0 and earlier == later)

  if earlier.size > 0 {
    fewer_are_waiting(earlier[..earlier.size - 1], later[..later.size - 1])
  }
}
