// Who may sign in. Tenants' devices don't need to.
import net
import server/auth
import server/auth_throttle
import server/config
import ./names { Name }
import ./refusal { Refusal }

pub type Role = staff | plumber
pub data Worker { name: Name, role: Role }

pub fn Worker.check_may_load(self) {
  if @role is not :staff { fail Refusal.denied }
}

pub type Roster { staff: config.Tokens, plumbers: config.Tokens, pub readonly size: Size }

pub fn from_env() -> Roster {
  staff = config.tokens_from_env("STAFF_TOKENS")
  plumbers = config.tokens_from_env("PLUMBER_TOKENS")
  if staff.overlaps(plumbers) {
    fail config.exit_error(2, "a token is in both STAFF_TOKENS and PLUMBER_TOKENS")
  }

  everyone = Set.of(staff.names() + plumbers.names())
  if everyone.any(name => Name.of(name) is none) {
    fail config.exit_error(2, "a token's name has to be 1 to 64 letters, digits, '-', '_' or '.'")
  }

  Roster { staff, plumbers, size: everyone.size }
}

// Both lists are searched in one try, or a staff token would count as a wrong guess at a plumber's.
pub fn Roster.sign_in(self, socket: net.Conn, token: Str) -> Worker {
  source = auth_throttle.from_conn(socket).unless_long_token_text(token)
  match auth_throttle.attempt(source, () => @holder(token)) {
    :valid(worker) => worker
    :invalid => fail Refusal.bad_token
    :try_later => fail Refusal.too_many(:tries)
  }
}

fn Roster.holder(self, token: Str) -> Worker? {
  if name_in(@plumbers, token) is some(name) { return Worker { name, role: :plumber } }
  Worker { name: try name_in(@staff, token), role: :staff }
}

fn name_in(tokens: config.Tokens, token: Str) -> Name? {
  found = try auth.verify_token_text(token, tokens)
  Name.of(found.subject) else panic("from_env has checked the names")
}
