// Whether people can create their own accounts. They can't, since a specialist could then enter a
// usage under a second name and approve it herself.
pub const anyone_may_join = false
