// The part that a procedure takes in making the plan.
pub type Role =
  | active   // The search may change what it opens, and packs trays for it.
  | dormant  // It's unlocked and has 0 cases a year. It's left to dormant.stet, after the search.
  | locked   // It opens just the trays on its card, however many cases it has.

pub table role_of(is_locked: Bool, per_year: Int) -> Role {
  true  | _ => :locked
  false | 0 => :dormant
  false | _ => :active
}
