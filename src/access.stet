// Who may do what. A route that's only for the admin says so by taking a `Staff`, and every other
// test of the caller is here.

pub const admin_role = 1

pub fn is_admin(role: Int) -> Bool { role >= admin_role }
