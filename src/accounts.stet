// Signing up, logging in, roles and admission. A developer's account stands for one shop.
import error
import json { Json }
import server/http { Anyone, NoLimit, Request, Response, SignedIn, Staff }
import server/members
import server/verbs { Verbs }
import ./access { Role }
import ./admission
import ./state { database }

pub fn add_routes(edit router: http.Router<Text>) {
  router.write("POST /logout", log_out)
  router.write("PUT /members/:id/role", set_role)
  router.write("PUT /members/:id/admission", set_admission)

  // These hash a password, so they get a longer time limit.
  router.with(members.slow, group => {
    group.write("POST /join", join)
    group.write("POST /login", log_in)
  })
}

// server/members limits these two itself.
fn join(_: Anyone<NoLimit>, request: Request) -> Response {
  members.sign_up_by_name(request, database)
}

fn log_in(_: Anyone<NoLimit>, request: Request) -> Response {
  members.log_in_by_name(request, database)
}

fn log_out(caller: SignedIn<Text>, request: Request) -> Response {
  members.log_out(request, caller, database)
}

data NewRole is Json { role: Role }

// Staff may give any role up to their own, to a member whose role is lower than theirs.
fn set_role(caller: Staff<Text>, request: Request, id: Str, new: NewRole) -> Response {
  database.write(request, caller, (_, tx) => {
    members.set_role(edit tx, id, new.role.rank, members.as_staff(caller), database)
    http.empty(204)
  })
}

data NewAdmission is Json { admitted: Bool }
data Admission is Json { id: Text, name: Text, admitted: Bool }

fn set_admission(caller: Staff<Text>, request: Request, id: Str, new: NewAdmission) -> Response {
  database.write(request, caller, (state, tx) => {
    member = error.found(tx.members.get(id))
    admission.set(edit state, tx, member.id, new.admitted)
    http.json_of(200, Admission { id: member.id, name: member.name, admitted: new.admitted })
  })
}
