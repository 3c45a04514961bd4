// Voids every unused invitation code when an admin is removed, since they may hold any of them.
//
// The removal doesn't void the codes one by one, or that admin could make it too large to save, by
// inviting enough names. It counts the admins who have been removed, and each code is recorded with
// the count at which it was made. A code is void once the count has moved on.
part of state

// A new code's text can't be read, so this takes the library's SHA-256 of it. That's the hash that
// `check_not_void` works out from the text.
pub fn State.record_invitation(edit self, code: NewToken) {
  @invitations.put(code.hash, @admins_removed)
}

pub fn State.void_invitations(edit self) { @admins_removed += 1 }

// Whether the code is real, unused and in date is left to the library.
pub fn State.check_not_void(self, code: Str) {
  made_at = @invitations.get(sha256.sha256(code)) else before_any_removal
  if made_at != @admins_removed { fail error.forbidden(code: "bad_code") }
}

// Old data has codes that were never recorded. No removal had been counted when they were made.
const before_any_removal = 0
