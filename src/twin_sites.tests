// Adds and renames sites under many spellings of a few plain names. The right answer goes by the
// plain name that each spelling was made from, so nothing here compares names as the server does.
import json
import random { Rng }
import server/scenarios
import ./scenes { add_site, close, date, first_ranger, is_refused, with_server }

with scenarios

// The last is a Cyrillic letter, which only looks like the one before it.
const plain_names: List<Text> = ["", "a é", "aé", "ae", "a", "\u{430}"]

// The ends of each range of Unicode's default ignorable characters, and then of its control
// characters that aren't white space.
const invisible = (
  "\u{ad}\u{34f}\u{61c}\u{115f}\u{1160}\u{17b4}\u{17b5}\u{180b}\u{180f}\u{200b}"
    + "\u{200f}\u{202a}\u{202e}\u{2060}\u{206f}\u{3164}\u{fe00}\u{fe0f}\u{feff}\u{ffa0}\u{fff0}"
    + "\u{fff8}\u{1bca0}\u{1bca3}\u{1d173}\u{1d17a}\u{e0000}\u{e0fff}"
    + "\u{0}\u{8}\u{e}\u{1f}\u{7f}\u{84}\u{86}\u{9f}"
).char_list()

const spaces = "\t\n\u{b}\u{c}\r \u{85}\u{a0}\u{1680}\u{2000}\u{200a}\u{2028}\u{2029}\u{202f}\u{205f}\u{3000}".char_list()

fn pick<T: Copy>(edit rng: Rng, choices: [T]) -> T { choices[rng.below(choices.size)] }

fn up_to_two(edit rng: Rng, choices: [Char]) -> Text {
  var text = ""
  for _ in 0..rng.below(3) { text.push_char(pick(edit rng, choices)) }
  text
}

fn respell(edit rng: Rng, plain: Str) -> Text {
  padding = spaces + invisible
  var text = up_to_two(edit rng, padding)
  for letter in plain.chars {
    text.add(match letter {
      ' ' => "{pick(edit rng, spaces)}{up_to_two(edit rng, padding)}"
      'a' => pick<Text>(edit rng, ["a", "A"])
      'é' => {
        in_pieces = "e{up_to_two(edit rng, invisible)}\u{301}"
        pick<Text>(edit rng, ["é", "É", in_pieces])
      }
      else => "{letter}"
    })

    text.add(up_to_two(edit rng, invisible))
  }

  text + up_to_two(edit rng, padding)
}

test "a site is listed once, however its names are spelled" (seed: u32) {
  with_server(() => {
    ranger = first_ranger()
    var rng = random.new(seed), listed = Map<Text, (Text, Text)>()
    for _ in 0..20 {
      plain = (pick(edit rng, plain_names), pick(edit rng, plain_names))
      (campground, name) = (respell(edit rng, plain.0), respell(edit rng, plain.1))
      form = json.object().put("campground", campground).put("name", name).finish()
      renamed: Text? = if listed.is_empty() or rng.below(3) > 0 {
        none
      } else {
        pick(edit rng, listed.keys())
      }

      reply = match renamed {
        some(id) => ranger.patch("/sites/{id}", form)
        none => ranger.post("/sites", form)
      }

      if plain.0 == "" or plain.1 == "" {
        expect reply.status() == 400
      } else if listed.any((id, names) => names == plain and renamed != id) {
        expect is_refused(reply, "site_exists")
      } else {
        expect reply.status() == if renamed is none { 201 } else { 200 }
        shown = ranger.get("/sites/{reply.text_at("id")}")
        expect shown.text_at("campground") == campground and shown.text_at("name") == name
        listed[reply.text_at("id")] = plain
      }
    }

    expect ranger.get("/sites").int_at("sites.size") == listed.size
  })
}

test "a campground's closure covers just its own sites, however its name is spelled" (seed: u32) {
  with_server(() => {
    ranger = first_ranger()
    var rng = random.new(seed), campgrounds = Map<Text, Text>()
    names = plain_names[1..]

    // Each campground is closed for a night of its own, between getting its two sites.
    for i, plain in names {
      campgrounds[add_site(ranger, respell(edit rng, plain), "1")] = plain
      expect close(ranger, :campground(respell(edit rng, plain)), 2 + i, 2 + i).status() == 201
      campgrounds[add_site(ranger, respell(edit rng, plain), "2")] = plain
    }

    for i, plain in names {
      page = ranger.get("/sites?check_in={date(2 + i)}&check_out={date(3 + i)}")
      free = List.filled_by(page.int_at("sites.size"), at => page.text_at("sites.{at}.id"))
      expect Set.of(free) == Set.of(campgrounds.keys().filter(id => campgrounds.get(id) != plain))
    }
  })
}
