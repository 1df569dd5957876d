// What players write, to each other or for themselves.

pub type Remark = Text
  where not it.is_blank() and it.char_count() <= 300, "Write something of up to 300 characters."
