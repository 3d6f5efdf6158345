// Whether people can create their own accounts. They can't, since someone with a second account
// could credit their own posts. A shift lead invites each of them.
pub const anyone_may_join = false
