// A head ranger chooses the other rangers, and is replaced by starting the server with a new name.
import json
import random
import tasks
import server/scenarios { TestClient, anonymous, as_user, checkpoint, kill, start }
import ./scenes {
  add_booking, add_site, first_ranger, has_stays, head_ranger_settings, is_outranked, july, log_in,
  put_limit, sign_up, with_server,
}

with scenarios

test "only the head ranger appoints and dismisses rangers" {
  with_server(() => {
    (ann, bo, head) = (sign_up("ann"), sign_up("bo"), first_ranger())
    expect ann.put("/rangers/ann", "").status() == 403
    expect head.put("/rangers/nobody", "").status() == 404
    expect head.put("/rangers/ann", "").status() == 204
    expect put_limit(ann, 3, 1).status() == 200
    expect ann.put("/rangers/bo", "").status() == 403 and bo.get("/all-bookings").status() == 403

    expect head.delete("/rangers/rae").status() == 403
    expect head.delete("/rangers/ann").status() == 204
    expect put_limit(ann, 4, 1).status() == 403 and ann.get("/all-bookings").status() == 403
  })
}

test "a new head ranger dismisses the earlier one, whom a restart doesn't bring back" {
  with_server(() => {
    (rae, dee) = (first_ranger(), sign_up("dee"))
    site = add_site(rae, "Pine", "1")
    id = add_booking(rae, site, july(1), july(4))
    expect rae.put("/rangers/dee", "").status() == 204

    start(head_ranger_settings("sam"))
    sam = log_in("sam")
    expect is_outranked(rae.delete("/rangers/sam")) and is_outranked(sam.delete("/rangers/sam"))
    expect sam.delete("/rangers/rae").status() == 204
    expect rae.get("/all-bookings").status() == 403
    expect has_stays(rae, [(id, site, july(1), july(4))])
    expect dee.get("/all-bookings").status() == 200

    start(head_ranger_settings("rae"))
    for client in [rae, log_in("rae")] { expect client.get("/all-bookings").status() == 403 }
    expect sam.delete("/rangers/dee").status() == 204
    expect dee.get("/all-bookings").status() == 403
  })
}

fn role_at_login(name: Str) -> Int {
  anonymous().post("/login", "name={name}&password={name}+password", :form).int_at("role")
}

test "a login's role is 0 for a camper, 1 for a ranger, and higher for each new head ranger" {
  with_server(() => {
    _ = (sign_up("ann"), sign_up("dee"))
    expect first_ranger().put("/rangers/dee", "").status() == 204
    for name in ["sam", "tia"] { start(head_ranger_settings(name)) }
    expect ["ann", "dee", "rae", "sam", "tia"].map(name => role_at_login(name)) == [0, 1, 2, 3, 4]

    tia = log_in("tia")
    expect tia.delete("/rangers/rae").status() == 204
    expect tia.put("/rangers/rae", "").status() == 204
    expect role_at_login("rae") == 1
  })
}

test "a restart warns just when its name is someone's who isn't a head ranger" {
  with_server(() => {
    _ = sign_up("dee")
    for (name, warns) in [("rae", false), ("sam", false), ("RAE", false), ("dee", true)] {
      since = checkpoint()
      start(head_ranger_settings(name))
      expect since.was_logged("it isn't added again") == warns
    }
  })
}

test "any name that could join makes a head ranger who outranks the earlier one, and no other" {
  name = each("Sam", " sam", "sam@example.com", "\u{ff52}ae", "r\u{200b}ae", " RAE ", "rae\u{a0}")
  form = json.object().put("name", name).put("password", "another password").finish()
  var can_join = false
  with_server(() => { can_join = anonymous().post("/join", form).status() == 200 })

  with_server(() => {
    start(["RANGER_NAME={name}", "RANGER_PASSWORD=another password"])
    login = anonymous().post("/login", form)
    expect login.status() == if can_join { 200 } else { 401 }
    if can_join {
      expect as_user("new").with_login(login).delete("/rangers/rae").status() == 204
    }
  })
}

test "a head ranger who's being dismissed can't strike back" {
  with_server(() => {
    rae = first_ranger()
    start(head_ranger_settings("sam"))
    sam = log_in("sam")
    replies = simulate(only: [], () => tasks.map_index(3, i => match i {
      0 => sam.delete("/rangers/rae")
      1 => rae.delete("/rangers/sam")
      else => rae.put("/rangers/rae", "")
    }))

    expect replies.map(reply => reply.status()) == [204, 403, 403]
    expect rae.get("/all-bookings").status() == 403 and sam.get("/all-bookings").status() == 200
  })
}

// The rest compares the server with a plain model of who may do what. It has no roles, and only
// remembers the order in which accounts were made.
const names = ["rae", "sam", "tia", "dee@example.com", "ed"]

type Who = Int where 0 <= it < 5
type Job = camper | ranger | head_ranger

type Step =
  | join(Who)
  | restart(Who, is_shouted: Bool, is_killed: Bool)
  | give_job(by: Who, to: Who, is_dismissal: Bool)

type Steps = List<Step> where it.size <= 20

type Account { job: Job, made_at: Int, client: TestClient }

// Returns how many times one head ranger took away another's job.
fn compare(steps: [Step]) -> Int {
  var replaced = 0
  with_server(() => {
    var accounts = Map<Int, Account>()
    accounts[0] = Account { job: :head_ranger, made_at: -1, client: first_ranger() }
    for now, step in steps {
      match step {
        :join(who) => if not accounts.has(who) {
          accounts[who] = Account { job: :camper, made_at: now, client: sign_up(names[who]) }
        }
        :restart(who, is_shouted, is_killed) => {
          if is_killed { kill() }
          name = if is_shouted { names[who].upper_ascii() } else { "{names[who]}" }
          start(["RANGER_NAME={name}", "RANGER_PASSWORD={names[who]} password"])
          if not accounts.has(who) {
            accounts[who] = Account { job: :head_ranger, made_at: now, client: log_in(names[who]) }
          }
        }
        :give_job(by, to, is_dismissal) => {
          (caller, path) = (accounts.get(by) else continue, "/rangers/{names[to]}")
          reply = if is_dismissal {
            caller.client.delete(path)
          } else {
            caller.client.put(path, "")
          }

          if caller.job is not :head_ranger {
            expect reply.status() == 403 and not is_outranked(reply)
          } else if edit accounts.get(to) is some(target) {
            if target.job is :head_ranger and target.made_at >= caller.made_at {
              expect is_outranked(reply)
            } else {
              expect reply.status() == 204
              if target.job is :head_ranger { replaced += 1 }
              target.job = if is_dismissal { :camper } else { :ranger }
            }
          } else {
            expect reply.status() == 404
          }
        }
      }

      for _, account in accounts { expect job_of(account.client) == account.job }
    }
  })

  replaced
}

// Finds out what a client may do, without changing anything.
fn job_of(client: TestClient) -> Job {
  match (client.get("/all-bookings").status(), client.put("/rangers/nobody", "").status()) {
    (403, 403) => :camper
    (200, 403) => :ranger
    (200, 404) => :head_ranger
    else => panic("no job gets those answers")
  }
}

test "each head ranger outranks just the earlier ones, and a restart changes nobody's job" (
  steps: Steps,
) {
  _ = compare(steps)
}

// Generated lists are short, and seldom have one head ranger act on another.
test "that holds when head rangers come and go" {
  replaced = List.filled_by(8, seed => {
    var rng = random.new(seed)
    compare(List.filled_by(60, _ => match rng.below(12) {
      0 => Step.join(rng.below(5))
      1..=3 => :restart(rng.below(5), is_shouted: rng.below(2) == 0, is_killed: rng.below(2) == 0)
      else => :give_job(by: rng.below(5), to: rng.below(5), is_dismissal: rng.below(2) == 0)
    }))
  })

  expect replaced.any(count => count >= 3)
}
