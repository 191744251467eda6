// Who may sign in. Tenants' devices don't need to.
import net
import server/auth_throttle
import server/config
import ./names { Name }
import ./refusal { Refusal }

pub type Role = staff | plumber
pub data Worker { name: Name, role: Role }

pub fn Worker.check_may_load(self) {
  if @role is not :staff { fail Refusal.denied }
}

pub type Roster { staff: config.Tokens, plumbers: config.Tokens }

pub fn from_env() -> Roster {
  staff = config.tokens_from_env("STAFF_TOKENS")
  plumbers = config.tokens_from_env("PLUMBER_TOKENS")
  if staff.overlaps(plumbers) {
    fail config.exit_error(2, "a token is in both STAFF_TOKENS and PLUMBER_TOKENS")
  }

  if (staff.names() + plumbers.names()).any(name => Name.of(name) is none) {
    fail config.exit_error(2, "a token's name has to be 1 to 64 letters, digits, '-', '_' or '.'")
  }

  Roster { staff, plumbers }
}

pub fn Roster.sign_in(self, socket: net.Conn, token: Str) -> Worker {
  if holder(socket, token, @plumbers) is some(name) { return Worker { name, role: :plumber } }
  Worker { name: holder(socket, token, @staff) else fail Refusal.bad_token, role: :staff }
}

fn holder(socket: net.Conn, token: Str, tokens: config.Tokens) -> Name? {
  match auth_throttle.verify_token_text(socket, token, tokens) {
    :valid(name) => Name.of(name) else panic("from_env has checked the names")
    :invalid => none
    :try_later => fail Refusal.too_many(:tries)
  }
}
