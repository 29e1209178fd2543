// A study, as it's saved. A form shows the message that follows each `where`.

pub type Title = Text
  where not it.is_blank() and it.char_count() <= 100, "Enter a title of up to 100 characters."

// What the lead fills in.
pub data Plan { title: Title }

pub data Study { lead_id: Text, plan: Plan }
