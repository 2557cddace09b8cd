// Who may do what. A route that's only for the admin says so by taking a `Staff`, and every other
// test of the caller is here.
import error
import server/http { SignedIn }

pub const admin_role = 1

pub fn is_admin(role: Int) -> Bool { role >= admin_role }

// Someone else's records get 404, as if they didn't exist.
pub fn check_self_or_admin(caller: SignedIn<Text>, member_id: Str) {
  if caller.id != member_id and not is_admin(caller.role) { fail error.not_found() }
}
