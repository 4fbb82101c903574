// Who may do what. All staff may read everything, and each kind of write takes one of the callers
// below.
import error
import json { Json }
import server/http { SignedIn }
import server/members
import server/verbs

// `rank` is the role's number in the accounts. A higher one doesn't include the lower ones: an
// admin runs the service, and has no say over stock.
pub table Role | rank: Int {
  nurse        | 1
  pharmacist   | 2
  admin        | 3
}

pub Role is Json

pub fn role_of(rank: Int) -> Role? { Role.all.first_where(role => role.rank == rank) }

pub fn is_pharmacist(rank: Int) -> Bool { rank == Role.pharmacist.rank }

pub fn check_pharmacist(rank: Int) {
  if not is_pharmacist(rank) { fail error.forbidden("Only a pharmacist may do this.") }
}

// Anyone on the staff, from a nurse up.
pub type Employee = verbs.HasRole<Text, 1>

// main sets the library's `staff_role` to the admin's rank.
pub type Admin = http.Staff<Text>

// An admin manages everyone's account but their own, so one admin is always left. The library's
// `as_staff` doesn't cover other admins, so under that nobody could shut one out.
pub fn over_account(admin: Admin, id: Str) -> members.Permission {
  if id == admin.id {
    fail error.forbidden("Only another admin may change your access.")
  }

  members.allowed_by_app()
}

// An invitation only reaches an account that has no password yet, which is never the admin's own.
pub fn over_invitees(_: Admin) -> members.Permission { members.allowed_by_app() }

pub fn handles_stock(rank: Int) -> Bool { rank == Role.nurse.rank or is_pharmacist(rank) }

// A nurse or a pharmacist.
pub check Clinician { pub caller: SignedIn<Text> }

pub Clinician is verbs.Caller<Text> {
  checks = ["clinician"]
  fn admit(take by: SignedIn<Text>, _given: (), edit _tx: verbs.NoDatabase) -> Clinician {
    if not handles_stock(by.role) {
      fail error.forbidden("Only a nurse or a pharmacist may do this.")
    }

    Clinician { caller: by }
  }
}

pub check Pharmacist { pub caller: SignedIn<Text> }

pub Pharmacist is verbs.Caller<Text> {
  checks = ["pharmacist"]
  fn admit(take by: SignedIn<Text>, _given: (), edit _tx: verbs.NoDatabase) -> Pharmacist {
    check_pharmacist(by.role)
    Pharmacist { caller: by }
  }
}
