// Signing up, logging in and leaving.
import error
import settings
import server/account
import server/http { Anyone, NoLimit, Request, Response, SignedIn }
import server/members
import server/verbs { Verbs }
import ./federation { Federation }
import ./state { database, State }

pub fn add_routes(edit router: http.Router<Text>) {
  router.write("POST /logout", log_out)

  // These hash a password, so they get a longer time limit.
  router.with(members.slow, group => {
    group.write("POST /join", join)
    group.write("POST /login", log_in)
    group.write("DELETE /me", leave)
  })

  // This clears a deleted member's stored replies, and any seats that an earlier release left.
  members.on_removed(edit router, database, State.remove_member)
}

// server/members limits these two itself.
fn join(_: Anyone<NoLimit>, request: Request) -> Response {
  claim before members.sign_up_by_name(_, _) { Federation.admits returned true }

  // This comes first, so that an outsider can't learn which names are taken. A code that can't be
  // read as text is no code.
  code = account.text_if_sent(request, "federation_code") catch _ { none }
  if not settings.Given<Federation>.get().admits(code) {
    fail error.new(403, "Signing up needs the federation's code.", code: "not_in_federation")
  }

  members.sign_up_by_name(request, database)
}

fn log_in(_: Anyone<NoLimit>, request: Request) -> Response {
  members.log_in_by_name(request, database)
}

fn log_out(caller: SignedIn<Text>, request: Request) -> Response {
  members.log_out(request, caller, database)
}

// Ten minutes after logging in, a member has to send their password to do this.
fn leave(caller: SignedIn<Text>, request: Request) -> Response {
  password = account.password_if_sent(request)
  members.confirm_caller(request, caller, password, database, grace: 600s)

  // They leave their seasons in the same change, or a harvest could begin first and count them.
  database.change(caller, (state, tx) => {
    tx.allow_when_full()
    state.remove_member(edit tx, caller.id)
    members.remove_account(edit tx, caller.id, members.as_self(), database)
  })

  http.empty(204)
}
