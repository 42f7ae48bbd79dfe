// Why a call was refused. A call that's refused changes nothing.
pub type Refusal =
  | no_such_part
  | name_taken(Text)
  | not_a_row
  | no_such_position(Int)
  | root_is_needed
  | row_reads_own_order

pub Refusal is Shown {
  fn text(self) -> Text {
    match self {
      :no_such_part => "the form has no such part"
      :name_taken(name) => "the group already has a part named {name}"
      :not_a_row => "only a row can be moved"
      :no_such_position(position) => "the rows have no position {position}"
      :root_is_needed => "the root can't be removed or switched off"
      :row_reads_own_order => "a check on the order of rows can't be inside one of them"
    }
  }
}
