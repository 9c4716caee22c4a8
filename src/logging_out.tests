// Logging out everywhere, which gets rid of someone who has stolen a token.
import random
import tasks
import server/scenarios { TestClient, anonymous, kill, start, wait }
import ./scenes {
  add_booking, add_site, first_ranger, has_stays, is_signed_in, july, log_in, post_password,
  sign_up, with_server,
}

with scenarios

test "logging out everywhere ends a stolen token at once, however many guesses it has sent" {
  with_server(() => {
    (stolen, ann, bo) = (sign_up("ann"), log_in("ann"), sign_up("bo"))
    site = add_site(first_ranger(), "Pine", "1")
    id = add_booking(ann, site, july(1), july(4))
    for i in 0..=10 {
      guess = post_password(stolen, "guess {i}", "a new password")
      expect guess.status() == if i < 10 { 403 } else { 429 }
    }

    began = Clock.now()
    expect ann.post("/logout-all", "").status() == 204
    expect Clock.now() - began < 100ms
    expect not is_signed_in(stolen) and not is_signed_in(ann)
    kill()
    start([])
    expect not is_signed_in(stolen) and not is_signed_in(ann) and is_signed_in(bo)

    back = log_in("ann")
    expect has_stays(back, [(id, site, july(1), july(4))])
    wait(1m)
    expect post_password(back, "ann password", "a new password").status() == 200
    expect anonymous().post("/logout-all", "").status() == 401
  })
}

test "guesses that are being slowed don't hold it up" {
  with_server(() => {
    (stolen, ann) = (sign_up("ann"), log_in("ann"))
    _ = tasks.all(
      () => tasks.map_index(20, i => post_password(stolen, "guess {i}", "a new password")),
      () => {
        wait(500ms)
        began = Clock.now()
        expect ann.post("/logout-all", "").status() == 204 and Clock.now() - began < 100ms
      },
    )

    expect not is_signed_in(stolen)
  })
}

test "a change of password that races with it is refused, or else ends the token first" {
  with_server(() => {
    (other, ann) = (sign_up("ann"), log_in("ann"))
    (changed, ended) = simulate(
      only: [],
      () => tasks.all(
        () => post_password(other, "ann password", "a new password"),
        () => ann.post("/logout-all", ""),
      ),
    )

    expect (changed.status() == 200) != (ended.status() == 204)
    expect not is_signed_in(other) and not is_signed_in(ann)
  })
}

test "whatever fails, the tokens end together, and for good once confirmed" {
  with_server(() => {
    (stolen, ann) = (sign_up("ann"), log_in("ann"))
    reply = simulate(() => ann.post("/logout-all", ""))
    expect is_signed_in(stolen) == is_signed_in(ann)
    expect reply.end is not :status(204) or not is_signed_in(stolen)
  })
}

test "an account keeps 20 tokens" {
  with_server(() => {
    from_joining = sign_up("cy")
    from_logins = List.filled_by(20, _ => log_in("cy"))
    expect not is_signed_in(from_joining) and from_logins.all(client => is_signed_in(client))
  })
}

// The rest compares the server with a plain list of tokens. Rae is the head ranger.
const names = ["ann", "rae"]

type Who = Int where 0 <= it <= 1

type Step =
  | log_in(Who)
  | log_out(token: u8)
  | log_out_everywhere(token: u8, reuses_key: Bool)
  | guess_until_held_off(token: u8)
  | crash

// An account keeps 20 tokens.
type Steps = List<Step> where it.size <= 19

type Token { who: Who, client: TestClient, is_live: Bool = true }

fn compare(steps: [Step]) {
  with_server(() => {
    var tokens: List<Token> = [
      Token { who: 0, client: sign_up("ann") },
      Token { who: 1, client: first_ranger() },
    ]
    for step in steps {
      match step {
        :log_in(who) => tokens.push(Token { who, client: log_in(names[who]) })
        :log_out(which) => {
          edit sent = tokens[Int(which) % tokens.size]
          expect sent.client.post("/logout", "").status() == if sent.is_live { 204 } else { 401 }
          sent.is_live = false
        }
        :log_out_everywhere(which, reuses_key) => {
          sent = tokens[Int(which) % tokens.size]
          client = if reuses_key {
            sent.client.with_header("idempotency-key", "out")
          } else {
            sent.client
          }

          expect client.post("/logout-all", "").status() == if sent.is_live { 204 } else { 401 }
          for edit token in tokens {
            if sent.is_live and token.who == sent.who { token.is_live = false }
          }
        }
        :guess_until_held_off(which) => {
          thief = tokens[Int(which) % tokens.size].client
          while post_password(thief, "a guess", "a new password").status() == 403 {}
        }
        :crash => {
          kill()
          start([])
        }
      }

      for token in tokens { expect is_signed_in(token.client) == token.is_live }
    }
  })
}

test "a token works until it's logged out, or its account is logged out everywhere" (steps: Steps) {
  compare(steps)
}

// Generated lists are short, and seldom log one account out everywhere twice.
test "that holds when an account keeps logging in and out" {
  var rng = random.new(each(0..16))
  var token_count = 2
  compare(List.filled_by(19, _ => {
    recent = u8(token_count - 1 - rng.below(2))
    match rng.below(12) {
      0 => Step.crash
      1 => :log_out(recent)
      2..=3 => :guess_until_held_off(recent)
      4..=6 => :log_out_everywhere(recent, reuses_key: rng.below(3) > 0)
      else => {
        token_count += 1
        :log_in(rng.below(2))
      }
    }
  }))
}
