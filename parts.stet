// The handles that address a form's parts. A handle stays with its part for life, and a form never
// gives the same one out twice.

// Holds one value.
pub type Field { id: Int }
Field is Equal

// Holds named parts.
pub type Group { internal id: Int }
Group is Equal

// Holds rows that can be added, moved and removed. Each row is a Group.
pub type Rows { id: Int }
Rows is Equal

pub type Part = field(Field) | group(Group) | rows(Rows)

pub fn id_of(part: Part) -> Int {
  match part {
    :field(field) => field.id
    :group(group) => group.id
    :rows(rows) => rows.id
  }
}

// Takes some parts out of a map.
pub fn remove_all<T: Owned>(edit map: Map<Part, T>, removed: [Part]) {
  claim every part: Part {
    identical(map.get(part), if removed.has(part) { none } else { (old map).get(part) })
  }

  for part in removed { _ = map.swap_remove(part) }
}

// The group that every form starts with.
pub const root = Group { id: 0 }

pub fn field_handle(id: Int) -> Field { Field { id } }
pub fn group_handle(id: Int) -> Group { Group { id } }
pub fn rows_handle(id: Int) -> Rows { Rows { id } }

// Lets a call take any kind of handle.
pub trait Handle { part(self) -> Part uses nothing }

pub Field is Handle {
  fn part(self) -> Part { :field(self) }
}

pub Group is Handle {
  fn part(self) -> Part { :group(self) }
}

pub Rows is Handle {
  fn part(self) -> Part { :rows(self) }
}

pub Part is Handle {
  fn part(self) -> Part { self }
}
