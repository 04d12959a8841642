// Who is calling. A scan's depot is the one that signed in, so no depot can speak for another.
import net
import server/auth_throttle
import server/config
import ./scans { Name }

pub type Caller = depot(Name)

pub type Accounts { depots: config.Tokens }

pub fn accounts_from_env() -> Accounts {
  depots = config.tokens_from_env("DEPOTS")
  if depots.names().any(name => Name.of(name) is none) {
    fail config.exit_error(2, "a name in DEPOTS isn't 1 to 64 letters, digits, '-', '_' or '.'")
  }

  Accounts { depots }
}

pub fn Accounts.sign_in(self, socket: net.Conn, token: Str) -> auth_throttle.Outcome<Caller> {
  match auth_throttle.verify_token_text(socket, token, @depots) {
    :valid(name) => :valid(:depot(Name.of(name) else panic("names are checked at startup")))
    :invalid => :invalid
    :try_later => :try_later
  }
}
