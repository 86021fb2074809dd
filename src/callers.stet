// Who is calling. A handler's first parameter is one of these callers, and says who may use its
// route. access.stet says which rows each of them can reach.

import error
import json { Json }
import keys
import serving
import sql { Row }
import server/auth
import server/db { Tx }
import server/http { SignedIn, Staff }
import server/verbs { NoDatabase }
import ./access
import ./rules { Side }

// The library ranks roles by position, and takes any from `admin` on for staff, so keep that last.
pub type Role = student | tutor | admin
pub Role is Json
pub Role is Row

pub type Admin = Staff<Identity>

pub type Who = student(Int) | tutor(Int) | admin

// Who signed in, and with which stored token. It carries `arrived_at` for arrival.stet.
pub type Identity { who: Who, token_hash: [u8; 32]?, pub readonly arrived_at: Moment? }

// The quota and the stored replies go by this, so they outlast a token.
pub fn account_key(identity: Identity) -> Text {
  match identity.who {
    :student(id) | :tutor(id) => "{id}"
    :admin => "admin"
  }
}

// The administrator has no account, and their token is a setting. Every other token is stored, as
// its hash.
pub fn sign_in(
  request: http.SignInRequest,
  admin_token: keys.Key,
  arrived_at: Moment?,
) -> auth.SignIn<Identity> {
  proof = auth.verify_key("ADMIN_TOKEN", request.bearer(), admin_token) catch e {
    return auth.key_unavailable(e)
  }

  if proof is not none {
    admin = Identity { who: :admin, token_hash: none, arrived_at }
    return auth.by_proof_lookup_with_id(proof, _ => :found(admin, Int(Role.admin)), account_key)
  }

  auth.by_hash_with_id(request.bearer(), hash => {
    owner = access.token_owner(hash) else return :unknown
    who: Who = match owner.role {
      :student => :student(owner.id)
      :tutor => :tutor(owner.id)
      :admin => panic("the account table only has students and tutors")
    }

    :found(Identity { who, token_hash: hash, arrived_at }, Int(owner.role))
  }, account_key)
}

// A token may be replaced after sign-in, while its request waits for its body or its turn. So a
// write asks again, in its own transaction.
fn still_signed_in(edit tx: Tx, identity: Identity) -> Who {
  if identity.token_hash is some(hash) and not access.is_token_current(edit tx, hash) {
    fail error.new(401, "That token has been replaced.")
  }

  identity.who
}

// Anyone who's signed in. A route that writes has to take one of the other callers.
pub check User { pub who: Who }

pub User is verbs.Caller<Identity> {
  checks = []
  may_write = false
  fn admit(take by: SignedIn<Identity>, _given: (), edit _tx: NoDatabase) -> User {
    User { who: by.id.who }
  }
}

pub fn admin_as_user(_: Admin) -> User { User { who: :admin } }

// A student or a tutor who writes. It isn't a `verbs.Caller`, so a route can only take one through
// counted_routes.stet, or as an `arrival.Timed` if it's `Uncounted`.
pub access trait Writer {
  const roles: List<Str>

  // This runs in the write's transaction, and fails to refuse the request.
  readonly let_in(take by: SignedIn<Identity>, edit tx: Tx) -> Self
    fails error.Error allowing serving.Reads
    from by
}

// A writer whom the quota doesn't apply to.
pub access trait Uncounted: Writer {}

pub check Student { pub id: Int }

pub Student is Writer {
  roles = ["student"]
  fn let_in(take by: SignedIn<Identity>, edit tx: Tx) -> Student {
    :student(id) =
      still_signed_in(edit tx, by.id) else fail error.forbidden("Only a student can do that.")
    Student { id }
  }
}

pub fn Student.as_user(self) -> User { User { who: :student(@id) } }
pub fn Student.as_party(self) -> Party { Party { side: :student, id: @id } }

// A student who asks what a booking would do. That saves nothing, so there's no quota on it.
pub check Previewer { pub student: Student }

pub Previewer is verbs.Caller<Identity> {
  checks = ["student"]
  may_write = false
  fn admit(take by: SignedIn<Identity>, _given: (), edit _tx: NoDatabase) -> Previewer {
    :student(id) = by.id.who else fail error.forbidden("Only a student can do that.")
    Previewer { student: Student { id } }
  }
}

pub check Tutor { pub id: Int }

pub Tutor is Writer {
  roles = ["tutor"]
  fn let_in(take by: SignedIn<Identity>, edit tx: Tx) -> Tutor {
    :tutor(id) =
      still_signed_in(edit tx, by.id) else fail error.forbidden("Only a tutor can do that.")
    Tutor { id }
  }
}

// A student or a tutor who cancels a lesson. There's no quota on that, since it adds no booking or
// slot, and a student who had to wait could lose their credit.
pub check Party { pub side: Side, pub id: Int }

pub Party is Writer, Uncounted {
  roles = ["student or tutor"]
  fn let_in(take by: SignedIn<Identity>, edit tx: Tx) -> Party {
    match still_signed_in(edit tx, by.id) {
      :student(id) => Party { side: :student, id }
      :tutor(id) => Party { side: :tutor, id }
      :admin => fail error.forbidden("Only a student or a tutor can do that.")
    }
  }
}

pub fn Party.as_user(self) -> User {
  User { who: if @side == :student { :student(@id) } else { :tutor(@id) } }
}

pub fn Party.as_tutor(self) -> Tutor? {
  if @side == :tutor { Tutor { id: @id } } else { none }
}
