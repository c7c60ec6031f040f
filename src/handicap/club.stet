// The library's front door: a club, with its formula, courses, conditions, competitions and cards.
part proofs/club

import time { Date }
import unicode
import ./card { Card, Score }
import ./committee { Override, Overrides }
import ./competition { Competition }
import ./conditions { Adjustment, Conditions }
import ./course { Course }
import ./event { Event }
import ./formula { Formula }
import ./history { History, replay }
import ./names { name_key }
import ./player
import ./rules
import ./sheet { Sheet, placed_played_every_hole }
import ./tenths { Tenths }

pub type Player = player.Player

// The maps are keyed by `name_key`, so that "ann" doesn't start a second record for "Ann".
pub type Club {
  pub readonly formula: Formula,
  courses: Map<Text, Frozen<Course>> = Map(),
  players: Map<Text, Player> = Map(),
  events: Map<Text, Event> = Map(),
  conditions: Conditions = Conditions.new(),
  is_members_only: Bool = false,
}
  // No two courses have the same name, which is what `conditions` knows them by.
  claim every key, course in @courses { key == name_key(course.name) }
  claim every _, course in @courses { rules.has_possible_rating(course) }
  // A club that was given its members never gains a player, loses one or respells one.
  claim every method {
    @is_members_only == old @is_members_only
      and if @is_members_only {
        every key: Text { @players.get(key)?.name == (old @players).get(key)?.name }
      }
  }

pub type Problem =
  | blank_name
  | repeated_course(Text)
  | impossible_rating(course: Text, rating: Tenths, par: Int)
  | repeated_member(Text)
  | not_a_member(Text)
  | unknown_course(Text)
  | unknown_player(Text)
  | wrong_score_count(holes: Int, scores: Int)
  | nothing_played
  | refused_override(player: Text, from: Date, committee.Refusal)
  | repeated_conditions(course: Text, Date)
  | repeated_competition(Text)
  | mixed_holes(competition: Text)
  | unknown_competition(Text)
  | wrong_course(competition: Text, course: Text)
  | wrong_date(competition: Text, Date)
  | too_many_cards(competition: Text, player: Text, Date)

pub Problem is Shown {
  fn text(self) -> Text {
    match self {
      :blank_name => "a name can't be blank"
      :repeated_course(name) => "two courses are called \"{name}\""
      :impossible_rating(name, rating, par) =>
        "\"{name}\" has a rating of {rating} and a par of {par}, which are more than a stroke a "
          + "hole apart: a rating is for just the holes listed"
      :repeated_member(name) => "two members are called \"{name}\""
      :not_a_member(name) => "there's no member called \"{name}\""
      :unknown_course(name) => "there's no course called \"{name}\""
      :unknown_player(name) => "there's no player called \"{name}\""
      :wrong_score_count(holes, scores) => "the course has {holes.with_noun("hole", "holes")}, but the card has {scores.with_noun("score", "scores")}"
      :nothing_played => "no hole on the card was played"
      :refused_override(player, from, :ends_before_it_starts) =>
        "{player}'s override from {from} ends before it starts"
      :refused_override(player, from, :overlaps(other)) =>
        "{player}'s override from {from} overlaps the one from {other.from}"
      :repeated_conditions(course, date) =>
        "\"{course}\" has two entries for its conditions on {date}"
      :repeated_competition(name) => "two competitions are called \"{name}\""
      :mixed_holes(name) => "the courses of \"{name}\" don't all have the same number of holes"
      :unknown_competition(name) => "there's no competition called \"{name}\""
      :wrong_course(name, course) => "\"{name}\" isn't played on \"{course}\""
      :wrong_date(name, date) => "\"{name}\" has no round on {date}"
      :too_many_cards(name, player, date) =>
        "{player} has more cards on {date} than \"{name}\" has rounds"
    }
  }
}

// Makes a club that any player can join, with their first card or override.
pub fn Club.new(take formula: Formula) -> Club {
  claim result.conditions.is_empty()

  Club { formula }
}

// Makes a club whose players are just these members. It refuses anyone else's card or override.
pub fn Club.of_members(take formula: Formula, members: [Text]) -> Club fails Problem {
  claim if succeeds { result.conditions.is_empty() }
  claim if succeeds {
    result.is_members_only and result.formula == old formula and every key: Text {
      result.players.has(key) == members.any(name => name_key(name) == key)
        and result.cards_of(key).is_empty()
        and result.overrides_of(key).is_empty()
    }
  }

  var players = Map<Text, Player>()
  for name in members {
    key = key_of(name)
    if players.has(key) { fail :repeated_member(name) }
    players[key] = Player { name: unicode.trim(name) }
  }

  Club { formula, players, is_members_only: true }
}

pub fn Club.add_course(edit self, take course: Course) fails Problem {
  claim if fails { identical(self, old self) }
  claim @formula == old @formula and identical(@players, old @players)
  claim identical(@events, old @events) and identical(@conditions, old @conditions)
  claim succeeds
    == (name_key((old course).name) != ""
      and not (old @courses).has(name_key((old course).name))
      and rules.has_possible_rating(old course))
  claim if succeeds {
    added = old course
    not (old @courses).has(name_key(added.name)) and every other: Text {
      @courses.get(other)
        == if other == name_key(added.name) { Frozen.of(added) } else { (old @courses).get(other) }
    }
  }

  key = key_of(course.name)
  if @courses.has(key) { fail :repeated_course(course.name) }
  if (course.rating - Tenths(course.par())).abs() > Tenths(course.holes()) {
    fail :impossible_rating(course.name, course.rating, course.par())
  }

  @courses[key] = Frozen.of(course)
}

// Says how much harder than usual a course played on one day. Add the course first. That day's
// cards can be added before or after.
pub fn Club.add_conditions(edit self, course_name: Str, date: Date, adjustment: Adjustment)
    fails Problem {
  claim if fails { identical(self, old self) }
  claim identical(self, Club { ..old self, conditions: @conditions })
  claim succeeds
    == (name_key(course_name) != ""
      and @courses.get(name_key(course_name)) is some(named)
      and (old @conditions).entry(named.name, date.day_number()) is none)
  claim if succeeds {
    @courses.get(name_key(course_name)) is some(named)
      and @conditions.has_gained(old @conditions, named, date.day_number(), adjustment)
  }

  // So however its name was typed, that course gets the adjustment, and none of the others does.
  claim if succeeds {
    every key, course in @courses {
      every day: Int {
        is_entered = key == name_key(course_name) and day == date.day_number()
        @conditions.entry(course.name, day)
          == if is_entered { adjustment } else { (old @conditions).entry(course.name, day) }
      }
    }
  }

  course = @course(course_name)
  @conditions.add(course, date, adjustment) catch _ { fail :repeated_conditions(course.name, date) }
}

// Add its courses first.
pub fn Club.add_competition(edit self, take competition: Competition) fails Problem {
  claim if fails { identical(self, old self) }
  claim identical(self, Club { ..old self, events: @events })
  claim if succeeds {
    added = old competition
    not (old @events).has(name_key(added.name))
      and @events.get(name_key(added.name)) is some(event)
      and event.competition == added
      and event.cards.is_empty()
      and every other: Text {
        other == name_key(added.name) or identical(@events.get(other), (old @events).get(other))
      }
  }

  key = key_of(competition.name)
  if @events.has(key) { fail :repeated_competition(competition.name) }

  holes = competition.courses.map(name => @course(name).holes())
  if holes.any(count => count != holes[0]) { fail :mixed_holes(competition.name) }

  @events[key] = Event.new(competition)
}

// Cards can be added in any order of dates, but add one day's in the order that they were played.
// `scores` has an entry for each of the holes.
pub fn Club.add_card(edit self, player: Str, date: Date, course_name: Str, take scores: List<Score>)
    fails Problem {
  claim if fails { identical(self, old self) }
  claim @formula == old @formula and identical(@courses, old @courses)
  claim identical(@events, old @events) and identical(@conditions, old @conditions)
  claim if succeeds {
    @has_gained_card(old self, player, date, course_name, old scores)
  }

  key = @admitted_key(player)
  course = @course(course_name)
  if scores.size != course.pars.size { fail :wrong_score_count(course.holes(), scores.size) }
  if scores.all(score => score is :not_played) { fail :nothing_played }
  @players.get_or_insert(key, Player { name: unicode.trim(player) }).cards
    .push(Card { date, course, scores })
}

// Says that the card has gone after that player's others, and that nobody else's were touched.
spec fn Club.has_gained_card(
  self,
  before: Club,
  player: Str,
  date: Date,
  course_name: Str,
  scores: [Score],
) -> Bool {
  @courses.get(name_key(course_name)) is some(played)
    and @cards_of(name_key(player)).last() is some(added)
    and added.date == date
    and added.course == played
    and added.scores == scores
    and every other: Text {
      @overrides_of(other) == before.overrides_of(other)
        and @cards_of(other)
          == before.cards_of(other) + if other == name_key(player) { [added] } else { [] }
    }
}

// Adds a card as `add_card` does, and enters it as the player's next round of that date.
pub fn Club.enter_card(
  edit self,
  competition: Str,
  player: Str,
  date: Date,
  course_name: Str,
  take scores: List<Score>,
) fails Problem {
  claim if fails { identical(self, old self) }
  claim @formula == old @formula and identical(@courses, old @courses)
  claim identical(@conditions, old @conditions)

  // To the player's handicap, it's just what `add_card` would have made it.
  claim if succeeds {
    @has_gained_card(old self, player, date, course_name, old scores)
  }

  // It fills one round that was free, and every other entry is left alone.
  claim if succeeds {
    (old @events).get(name_key(competition)) is some(before)
      and @events.get(name_key(competition)) is some(after)
      and before.course_keys.has(name_key(course_name))
      and after.has_filled(before, name_key(player), date, @cards_of(name_key(player)).last())
  }

  claim every other: Text {
    other == name_key(competition) or identical(@events.get(other), (old @events).get(other))
  }

  key = @admitted_key(player)
  event = @event(competition)
  round = event.next_round(key, date, key_of(course_name)) catch event.Refusal(refusal) {
    name = event.competition.name
    fail match refusal {
      :wrong_course => Problem.wrong_course(name, course_name)
      :wrong_date => Problem.wrong_date(name, date)
      :no_free_round => Problem.too_many_cards(name, unicode.trim(player), date)
    }
  }

  @add_card(player, date, course_name, scores)
  added = @players[key].cards.last() else panic("the card has just been added")
  @events[name_key(competition)].fill(key, round, added)
}

pub fn Club.add_override(edit self, player: Str, added: Override) fails Problem {
  claim if fails { identical(self, old self) }
  claim @formula == old @formula and identical(@courses, old @courses)
  claim identical(@events, old @events) and identical(@conditions, old @conditions)
  claim if succeeds {
    every other: Text {
      @cards_of(other) == (old self).cards_of(other)
        and @overrides_of(other)
          == (old self).overrides_of(other) + if other == name_key(player) { [added] } else { [] }
    }
  }

  key = @admitted_key(player)
  var overrides = @players.get(key)?.overrides else Overrides.new()
  overrides.add(added) catch refusal { fail :refused_override(player, added.from, refusal) }
  @players.get_or_insert(key, Player { name: unicode.trim(player) }).overrides = overrides
}

spec fn Club.cards_of(self, key: Str) -> [Card] {
  if @players.get(key) is some(found) { found.cards } else { [] }
}

spec fn Club.overrides_of(self, key: Str) -> [Override] {
  if @players.get(key) is some(found) { found.overrides.all } else { [] }
}

fn key_of(name: Str) -> Text fails Problem {
  key = name_key(name)
  if key.is_empty() { fail :blank_name }
  key
}

// Returns the key of a player who may have cards and overrides here.
fn Club.admitted_key(self, name: Str) -> Text fails Problem {
  key = key_of(name)
  if @is_members_only and not @players.has(key) { fail :not_a_member(unicode.trim(name)) }
  key
}

fn Club.course(self, name: Str) -> Frozen<Course> fails Problem {
  @courses.get(key_of(name)) else fail :unknown_course(name)
}

internal fn Club.event(self, name: Str) -> read Event fails Problem {
  @events.get(key_of(name)) else fail :unknown_competition(unicode.trim(name))
}

// Returns the competitions in the order that they were added.
pub fn Club.competition_list(self) -> List<Competition> {
  @events.map((_, event) => event.competition)
}

// Returns the courses in the order that they were added.
pub fn Club.course_list(self) -> List<Frozen<Course>> { @courses.values() }

// Returns the players in the order of their names, ignoring case.
pub fn Club.player_names(self) -> List<Text> {
  @players.keys().sorted().map(key => @players[key].name)
}

pub fn Club.player(self, name: Str) -> read Player fails Problem {
  @players.get(key_of(name)) else fail :unknown_player(name)
}

// Replays a player's cards up to this morning. Those from that day or later aren't counted.
pub fn Club.history(self, name: Str, morning: Date) -> History fails Problem {
  claim if succeeds {
    result.cards == @cards_of(name_key(name))
      and result.overrides.all == @overrides_of(name_key(name))
      and result.formula == @formula
      and identical(result.conditions, @conditions)
      and result.today == morning.day_number()
  }

  player = @player(name)
  replay(player.cards, player.overrides, @formula, morning, @conditions)
}

// Returns a competition's result sheet, from all the cards that have been entered in it.
pub fn Club.results(self, competition: Str) -> Sheet fails Problem {
  claim if name_key(competition) != "" and @events.get(name_key(competition)) is some(event) {
    succeeds and result.is_of(event, @players, @formula, @conditions)
  } else {
    fails
  }

  // Whatever the format, nobody is placed on a card with a hole that they didn't play.
  claim if succeeds and @events.get(name_key(competition)) is some(event) {
    every line in result.lines {
      line.place is none or any slot in event.cards.keys() {
        @players.get(slot.0)?.name == line.entrant.name
          and event.has_played_every_hole(slot.0, result.rounds_so_far)
      }
    }
  }

  event = @event(competition)
  sheet = Sheet.of_event(event, @players, @formula, @conditions)
  proof placed_played_every_hole(sheet, event, @players, @formula, @conditions)
  sheet
}
