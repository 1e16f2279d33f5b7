// Publishers often want their prices kept within the university. If JOIN_DOMAIN is set, as to
// example.edu, only people with an address there can join without an invitation.
import calls
import email { Email }

pub fn check_may_join(address: Str) {
  domain = (Env.get("JOIN_DOMAIN") else "").trim().lower_ascii()
  if domain.is_empty() or is_within(address, domain) { return }
  fail calls.invalid("Use your {domain} address, or ask a librarian to invite you.", field: "email")
}

fn is_within(address: Str, domain: Str) -> Bool {
  theirs = (Email.read(address.trim()) else return false).domain.lower_ascii()
  theirs == domain or theirs.ends_with(".{domain}")
}

expect is_within(each("ann@uni.edu", "Ann@Physics.UNI.edu"), "uni.edu")

expect not is_within(
  each("ann@notuni.edu", "ann@uni.edu.example.com", "uni.edu@example.com", ""),
  "uni.edu",
)
