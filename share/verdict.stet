// What can be said of two prototypes.
import ./square { Index }

// With fewer, nothing is left over to measure the noise by.
pub const min_testers = 3

pub type Verdict = alike | ahead(Index) | too_close

// `names` has every prototype's, in letter order.
pub fn Verdict.text(self, names: [Text]) -> Text {
  match self {
    :alike => "Alike"
    :ahead(prototype) => "{names[prototype]} is ahead"
    :too_close => "Too close to call"
  }
}
