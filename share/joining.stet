// Whether people can create their own accounts. If not, a manager has to invite each of them.
pub const anyone_may_join = true

// Marks the refusal that a newcomer gets until they're assigned to an apartment.
pub const waiting_code = "waiting"
