// One closing of a study, as it's saved. It has no score, and nothing that's worked out from one,
// so those stay in the answers' private rows, which a withdrawal puts out of the lead's reach.
import ./study { Goal }

pub data Closing {
  at: Moment,
  goal: Goal,
  counted_ids: List<Text>,  // The testers that the balanced comparison had.
}
