test "two characters look alike just when a group has both" {
  groups = look_alike_groups.words().list()
  for c in ' '..='~' {
    for other in ' '..='~' {
      share_group = groups.any(group => group.contains("{c}") and group.contains("{other}"))
      expect look_alikes_of(c).count(it => it == other) == Int(share_group and c != other)
    }
  }
}
