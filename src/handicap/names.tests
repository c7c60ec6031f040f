import random { Rng }
import ./club { Club }
import ./competition { Competition }
import ./course { Course }
import ./formula { Formula }
import ./samples { cup, date, flat, flat_card, override_of, sample_club }

test "names match whatever their case or the space around them" {
  var club = sample_club()
  club.add_card(" Zoë ", date(0), "flat", flat_card(0, 10).scores)
  club.add_card("ZOE\u{308}", date(1), "FLAT ", flat_card(1, 10).scores)
  club.add_override(" Al ", override_of(0, none, 9.0))
  expect club.player_names() == ["Al", "Zoë"]
  expect club.player("zoë").cards.size == 2
  expect club.add_course(Course { ..flat(), name: "flat" }) fails :repeated_course("flat")
}

// All of Unicode's white space.
const spaces = " \t\n\u{b}\u{c}\r\u{85}\u{a0}\u{1680}\u{2000}\u{2001}\u{2002}\u{2003}\u{2004}"
  + "\u{2005}\u{2006}\u{2007}\u{2008}\u{2009}\u{200a}\u{2028}\u{2029}\u{202f}\u{205f}\u{3000}"

const invisibles = "\u{ad}\u{200b}\u{200c}\u{200d}\u{200e}\u{200f}\u{202a}\u{202b}\u{202c}\u{202d}"
  + "\u{202e}\u{2060}\u{2061}\u{2062}\u{2063}\u{2064}\u{2065}\u{2066}\u{2067}\u{2068}\u{2069}\u{feff}"

const kinds_of_i = "Iiİı"

fn one_of(chars: Str, edit rng: Rng) -> Char { chars.char_list()[rng.below(chars.char_count())] }

// Types a name some other way, with a run of white space for each space, either apostrophe, any i,
// accents as one character or two, and invisible characters anywhere.
fn retyped(name: Str, edit rng: Rng) -> Text {
  visible = respelled(unicode.nfd(name), edit rng)
  var out = ""
  for char in (if rng.below(2) == 0 { unicode.nfc(visible) } else { unicode.nfd(visible) }).chars {
    while rng.below(6) == 0 { out.push_char(one_of(invisibles, edit rng)) }
    out.push_char(char)
  }

  while rng.below(3) == 0 { out.push_char(one_of(invisibles + spaces, edit rng)) }
  out
}

fn respelled(name: Str, edit rng: Rng) -> Text {
  var out = ""
  for char in name.chars {
    match char {
      ' ' => for _ in 0..=rng.below(3) { out.push_char(one_of(spaces, edit rng)) }
      'i' => out.push_char(one_of(kinds_of_i, edit rng))
      '\'' if rng.below(2) == 0 => out.add("’")
      else => out.push_char(if rng.below(2) == 0 { unicode.upper_char(char) } else { char })
    }
  }

  out
}

test "a name is the same wherever it's given, however it's typed" (seed: u32) {
  var rng = random.new(seed), club = Club.new(Formula {})
  (player, course, event) = ("Zoë Lị D'Arcy O'Neil", "St Anne's Old Links", "Captaín's Prize")
  club.add_course(Course { ..flat(), name: retyped(course, edit rng) })
  club.add_conditions(retyped(course, edit rng), date(0), 1)
  club.add_competition(Competition {
    ..cup([3]),
    name: retyped(event, edit rng),
    courses: [retyped(course, edit rng)],
  })

  for day in 0..3 {
    (who, place) = (retyped(player, edit rng), retyped(course, edit rng))
    club.add_card(who, date(day), place, flat_card(day, 10).scores)
  }

  club.add_override(retyped(player, edit rng), override_of(3, none, 9.0))
  history = club.history(retyped(player, edit rng), date(3))
  expect club.player_names().size == 1 and history.rounds.size == 3 and history.handicap() == 9.0

  (who, place) = (retyped(player, edit rng), retyped(course, edit rng))
  club.enter_card(retyped(event, edit rng), who, date(3), place, flat_card(3, 10).scores)
  expect club.results(retyped(event, edit rng)).lines.map(line => line.entrant.name)
    == club.player_names()

  repeat = Course { ..flat(), name: retyped(course, edit rng) }
  expect club.add_course(repeat) fails :repeated_course(_)
  members = [retyped(player, edit rng), retyped(player, edit rng)]
  expect Club.of_members(Formula {}, members) fails :repeated_member(_)
  expect Club.of_members(Formula {}, [retyped(" ", edit rng)]) fails :blank_name
}

// These are the first 65,536, which have every alphabet that's widely used.
fn common_chars() -> List<Char> {
  List.filled_by(0x10000, at => Char.of(u32(at))).filter_map(c => c)
}

test "just the invisible characters count as nothing, and just four are an i" {
  keys = common_chars().map(char => (char, name_key("a{char}b")))
  expect keys.filter(pair => pair.1 == name_key("ab")).map(pair => pair.0) == invisibles.char_list()
  expect keys.filter(pair => pair.1 == name_key("aib")).map(pair => pair.0)
    == kinds_of_i.char_list()
}

test "every letter matches its own capital and its own small letter" {
  for char in common_chars() {
    for other in [unicode.upper_char(char), unicode.lower_char(char)] {
      if other != char { expect name_key("{other}") == name_key("{char}") }
    }
  }
}

test "an accent on an i still counts, and so does a dot on any other letter" {
  names = ["iz", "ìz", "íz", "îz", "ïz", "ịz", "iż", "íż", "i\u{307}e", "i\u{307}ė"]
  expect Set.of(names.map(name_key)).size == names.size
}

test "names that differ in any other way are different players" {
  var club = sample_club()
  names = ["Ann O'Neil", "AnnO'Neil", "Ann ONeil", "Ann O Neil", "Ann O' Neil", "Ann O'Néil"]
  for name in names {
    club.add_card(name, date(0), "Flat", flat_card(0, 10).scores)
  }

  expect club.player_names().size == names.size
}
