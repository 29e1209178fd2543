// The most finishers that a lead can want in each order. A type's message can't name a constant, so
// `Goal` in src/study.stet also writes this out.
pub const max_goal = 50
