// Who may sign in as an agent or a supervisor. Readers need no token.
import net
import server/auth_throttle
import server/config { Tokens }
import ./protocol { Farewell }

pub type Staff { agents: Tokens, supervisors: Tokens }

pub fn from_env() -> Staff {
  agents = config.tokens_from_env("AGENT_TOKENS")
  supervisors = config.tokens_from_env("SUPERVISOR_TOKENS")
  if not (agents.names() + supervisors.names()).all(name => protocol.is_word(name)) {
    fail config.exit_error(2, "each name in AGENT_TOKENS and SUPERVISOR_TOKENS has to be one word")
  }

  Staff { agents, supervisors }
}

pub fn Staff.agent_name(self, socket: net.Conn, token: Str) -> Text {
  claim if succeeds { is_verified(token, @agents, result) }

  owner(socket, token, @agents)
}

pub fn Staff.supervisor_name(self, socket: net.Conn, token: Str) -> Text {
  claim if succeeds { is_verified(token, @supervisors, result) }

  owner(socket, token, @supervisors)
}

fn owner(socket: net.Conn, token: Str, tokens: Tokens) -> Text {
  match auth_throttle.verify_token_text(socket, token, tokens) {
    :valid(name) => name
    :invalid => fail Farewell.bad_token
    :try_later => fail Farewell.try_later
  }
}

spec fn is_verified(token: Str, tokens: Tokens, name: Text) -> Bool {
  any auth_throttle.verify_token_text(_, given, among) returned :valid(holder) {
    given == token and identical(among, tokens) and holder == name
  }
}
