import fake_net
import system { FakeEnv }

with Env = FakeEnv {
  vars: Map.of_pairs([("STAFF_TOKENS", "office:short"), ("PLUMBER_TOKENS", "ann:tiny")]),
}

// Only a public address has its tries limited, and a scene's clients are all local.
fn sign_in_from_afar(workers: Roster, token: Str) -> Worker {
  door = net.listen("127.0.0.1", 8090)
  socket = net.connect("127.0.0.1", 8090)
  Net.peer_key.answer_next(net.PeerKey { network: 1, subnet: 1, is_public: true })
  Net.peer_key.answer_next(net.PeerKey { network: 1, subnet: 1, is_public: true })
  workers.sign_in(socket, token)
}

test "staff can sign in again and again" with fake_net {
  workers = from_env()
  for _ in 0..40 {
    expect sign_in_from_afar(workers, "short") == Worker { name: "office", role: :staff }
  }
}
