// Why a call was refused. A call that's refused changes nothing.
pub type Refusal = no_such_part | name_taken(Text)

pub Refusal is Shown {
  fn text(self) -> Text {
    match self {
      :no_such_part => "the form has no such part"
      :name_taken(name) => "the group already has a part named {name}"
    }
  }
}
