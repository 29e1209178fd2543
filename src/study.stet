// A study, as it's saved. A form shows the message that follows each `where`.
import calls
import ../share/goal { max_goal }
import ../share/scale { SmallestGap }
import ../share/square { letter, max_prototypes, Index, Side }

pub type Title = Text
  where not it.is_blank() and it.char_count() <= 100, "Enter a title of up to 100 characters."

pub type Briefing = Text where it.char_count() <= 4_000, "Keep the briefing to 4,000 characters."

pub type PrototypeName = Text
  where not it.is_blank() and it.char_count() <= 60, "Enter a name of up to 60 characters."

// The id only tells the rows of a form apart. Everything else goes by the place in the list.
pub data Prototype { key id: Int, name: PrototypeName }

pub type Prototypes = List<Prototype>
  where 2 <= it.size <= max_prototypes, "List from 2 to 8 prototypes."

pub type Goal = Int where 1 <= it <= max_goal, "Choose a number from 1 to 50."
pub type RestMinutes = Int where 0 <= it <= 60, "Choose from 0 to 60 minutes."

// What the lead fills in.
pub data Plan {
  title: Title,
  briefing: Briefing = "",
  prototypes: Prototypes,
  goal: Goal = 2,  // How many finishers the lead wants in each order.
  smallest_gap: SmallestGap = 1.0,
  rest_minutes: RestMinutes = 0,
  is_blind: Bool,   // If so, testers know the prototypes only by their letters.
  is_listed: Bool,  // If not, testers need the study's link to find it.
}

pub type Status = draft | open | closed

pub data Study {
  lead_id: Text,
  plan: Plan,
  status: Status = :draft,
  former_lead_ids: List<Text> = [],  // They may have read its scores, so they can never join it.
}

pub fn Study.was_ever_led_by(self, user_id: Str) -> Bool {
  @lead_id == user_id or @former_lead_ids.has(user_id)
}

pub fn Study.side(self) -> Side { @plan.prototypes.size }

pub fn Study.name_for_testers(self, prototype: Index) -> Text {
  require prototype < @side()
  claim if @plan.is_blind { result == "Headset {letter(prototype)}" }
  claim if not @plan.is_blind { result == @plan.prototypes[prototype].name }

  if @plan.is_blind { "Headset {letter(prototype)}" } else { @plan.prototypes[prototype].name }
}

pub fn Study.check_is_open(self) {
  if @status is not :open { fail calls.invalid("This study is closed.") }
}
