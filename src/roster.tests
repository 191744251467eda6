import fake_net
import system { FakeEnv }

const long_token = "token-for-testing-bo"

with Env = FakeEnv {
  vars: Map.of_pairs([
    ("STAFF_TOKENS", "office:short"),
    ("PLUMBER_TOKENS", "ann:tiny,bo:{long_token}"),
  ]),
}

// Only a public address has its tries limited, and a scene's clients are all local.
fn sign_in_from_afar(workers: Roster, token: Str) -> Worker {
  _door = net.listen("127.0.0.1", 8090)
  socket = net.connect("127.0.0.1", 8090)
  Net.peer_key.answer_next(net.PeerKey { network: 1, subnet: 1, is_public: true })
  workers.sign_in(socket, token)
}

test "staff can sign in again and again" with fake_net {
  workers = from_env()
  for _ in 0..40 {
    expect sign_in_from_afar(workers, "short") == Worker { name: "office", role: :staff }
  }
}

test "an address gets just 30 wrong tries, whoever signs in between them" with fake_net {
  workers = from_env()
  (token, name, role) = each(
    ("short", "office", Role.staff),
    ("tiny", "ann", Role.plumber),
    (long_token, "bo", Role.plumber),
  )
  for _ in 0..30 {
    expect sign_in_from_afar(workers, token) == Worker { name, role }
    expect sign_in_from_afar(workers, "guess") fails :bad_token
  }

  for short in ["guess", "short", "tiny"] {
    expect sign_in_from_afar(workers, short) fails :too_many(:tries)
  }

  expect sign_in_from_afar(workers, long_token).name == "bo"
}
