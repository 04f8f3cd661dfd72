// Crowds that are drawn as a few groups of clients that are alike.
import mclock { Count }

pub type Percent = Int where 1 <= it <= 100

// `rate` is this member's part of the server, in units a second.
pub data Member<Group: Owned> { rate: Count, group: Group }

// Returns each group's members, whose rates add up to at most `room`. `size_of` says how much a
// group takes of what those before it have left, and among how many members at most.
pub fn members_by_group<Group: Copy + Owned>(
  groups: [Group],
  room: Int,
  size_of: fn(Group) -> (Percent, Int),
) -> List<List<Member<Group>>> {
  var members = List<List<Member<Group>>>(), left = room
  for group in groups {
    (part, most) = size_of(group)
    total = left * part / 100
    count = min(most, total)
    alike = List.filled_by(count, _ => Member { rate: total / count, group })
    left -= alike.sum(member => member.rate)
    members.push(alike)
  }

  members
}

// The same, in one list.
pub fn members_of<Group: Copy + Owned>(
  groups: [Group],
  room: Int,
  size_of: fn(Group) -> (Percent, Int),
) -> List<Member<Group>> {
  members_by_group(groups, room, size_of).join([])
}
