// Makes up competitions from a seed, and compares their sheets with a slow, plain model that shares
// no arithmetic with the library. Scores are close together, so that there are many ties.
import random { Rng }
import ./card { Card, Score }
import ./club { Club }
import ./committee { Override, Overrides }
import ./competition { Competition }
import ./course { Course, Par }
import ./formula { Formula, Pick }
import ./model { modeled }
import ./samples { cup, date, flat, override_of }
import ./seasons { Entry, Season, some_entries }
import ./sheet { Line }
import ./tenths { Tenths }

// Every round is played before this test day.
const end_day = 12

const names: List<Text> = ["Al", "Bo", "Cy", "Di", "Ed", "Flo", "Gus", "Hal", "Ida", "Jo"]

data Row { card: Card, is_entered: Bool }

data Golfer { name: Text, rows: List<Row>, overrides: Overrides }

data Meeting {
  formula: Formula,
  tees: List<Course>,
  competition: Competition,
  golfers: List<Golfer>,
  entries: List<Entry>,
}

fn meeting_from(seed: u32) -> Meeting {
  var rng = random.new(seed)
  holes = [2, 5, 7, 9, 11, 18, 18][rng.below(7)]
  tees = ["Red", "White"].map(name => some_course(edit rng, name, holes))
  days = List.filled_by(1 + rng.below(3), _ => end_day - 1 - rng.below(3)).sorted()
  competition = Competition {
    ..cup(days),
    format: if rng.below(2) == 0 { :medal } else { :stableford },
    courses: ["Red", "White"],
    allowance: [0, 50, 85, 95, 100][rng.below(5)],
    limit: if rng.below(2) == 0 { Tenths.units(rng.below(40)) } else { none },
    divisions: List.filled_by(rng.below(3), at => Tenths(2 * at)),
  }

  played = days[..days.size - rng.below(2) * rng.below(days.size)]
  Meeting {
    formula: Formula { standard_slope: 110 + rng.below(9), picks: [Pick { results: 1, best: 1 }] },
    tees,
    competition,
    golfers: names.map(name => some_golfer(edit rng, name, tees, played)),
    entries: some_entries(edit rng, tees, end_day),
  }
}

fn some_course(edit rng: Rng, name: Str, holes: Size) -> Course {
  var stroke_indexes = flat().stroke_indexes
  rng.shuffle(edit stroke_indexes)
  pars: List<Par> =
    List.filled_by(holes, _ => if rng.below(6) == 0 { 3 + 2 * rng.below(2) } else { 4 })
  Course {
    name,
    // This is within two strokes of par, which is as far as the shortest course's can be.
    rating: Tenths.units(10 * pars.sum() - 20 + rng.below(41)),
    slope: 100 + rng.below(40),
    pars,
    stroke_indexes: stroke_indexes[..holes],
  }
}

fn some_golfer(edit rng: Rng, name: Str, tees: [Course], days: [Int]) -> Golfer {
  var rows = List<Row>(), overrides = Overrides.new()
  if rng.below(5) > 0 {
    overrides.add(override_of(0, rng.below(end_day), Tenths.units(5 * rng.below(12) - 15)))
  }

  for day in days {
    if rng.below(12) > 0 {
      rows.push(Row { card: some_card(edit rng, tees, day), is_entered: true })
    }
  }

  for _ in 0..rng.below(3) {
    rows.push(Row { card: some_card(edit rng, tees, rng.below(end_day)), is_entered: false })
  }

  rng.shuffle(edit rows)
  Golfer { name, rows, overrides }
}

fn some_card(edit rng: Rng, tees: [Course], day: Int) -> Card {
  course = tees[rng.below(2)]
  var scores = course.pars.map(par => Score.strokes(par))
  for _ in 0..2 {
    hole = rng.below(scores.size)
    scores[hole] = :strokes(course.pars[hole] + [-1, 1, 1, 1, 1, 1, 2, 7][rng.below(8)])
  }

  if rng.below(10) == 0 {
    scores[rng.below(scores.size)] = if rng.below(2) == 0 { :picked_up } else { :not_played }
  }

  Card { date: date(day), course: Frozen.of(course), scores }
}

fn Meeting.club(self) -> Club {
  var club = Club.new(@formula)
  for course in @tees { club.add_course(course) }
  club.add_competition(@competition)
  for golfer in @golfers {
    for set in golfer.overrides.all { club.add_override(golfer.name, set) }
    for row in golfer.rows {
      card = row.card
      if row.is_entered {
        club.enter_card("Cup", golfer.name, card.date, card.course.name, card.scores)
      } else {
        club.add_card(golfer.name, card.date, card.course.name, card.scores)
      }
    }
  }

  for entry in @entries {
    club.add_conditions(entry.course.name, date(entry.day), entry.adjustment)
  }

  club
}

// Hands the golfer's entered cards out to the rounds, one at a time.
fn model_cards(golfer: Golfer, competition: Competition) -> List<Card?> {
  var left = golfer.rows.filter(row => row.is_entered).map(row => row.card), cards = List<Card?>()
  for day in competition.dates {
    cards.push(left.find_where(card => card.date == day).map(at => left.remove(at)))
  }

  cards
}

// Handicaps are in tenths. `holes` is empty if the round has no score.
data ModelRound { held: Int?, strokes: Int?, gross: Int?, holes: List<Int> = [] }

fn model_round(card: Card, held: Int?, meeting: Meeting) -> ModelRound {
  (course, competition, size) = (card.course, meeting.competition, card.scores.size)
  taken: List<Int?> =
    card.scores.map(score => if score is :strokes(count) { Int(count) } else { none })
  gross: Int? = if taken.has(none) { none } else { taken.sum(count => count else 0) }
  var handicap = held else return ModelRound { held, strokes: none, gross }
  if competition.limit is some(limit) and limit.units < handicap { handicap = limit.units }

  scale = 18 * meeting.formula.standard_slope
  exact = handicap * size * course.slope + (course.rating.units - 10 * course.pars.sum()) * scale
  strokes = (exact * competition.allowance + 500 * scale).floor_div(1000 * scale)

  hardest_first = List.filled_by(size, hole => hole).sorted_by(hole => course.stroke_indexes[hole])
  var to_match = course.pars.map(par => Int(par)), holes = List<Int>()
  for dealt in 0..strokes { to_match[hardest_first[dealt % size]] += 1 }
  for returned in 0..-strokes { to_match[hardest_first[size - 1 - returned % size]] -= 1 }
  for hole, count in taken {
    if competition.format == :stableford and not card.scores.has(:not_played) {
      holes.push(max(to_match[hole] + 2 - (count else 9999), 0))
    } else if count is some(finished) and gross is not none {
      holes.push(finished - to_match[hole])
    }
  }

  ModelRound { held, strokes, gross, holes }
}

data ModelEntrant {
  name: Text,
  rounds: List<ModelRound?>,
  // Why they aren't placed, if they aren't.
  reason: Text,
  division: Int?,
  new_handicap: Int?,
}

fn model_entrants(meeting: Meeting) -> List<ModelEntrant> {
  competition = meeting.competition
  var so_far = 0, entrants = List<ModelEntrant>()
  for golfer in meeting.golfers {
    for round, card in model_cards(golfer, competition) {
      if card is not none { so_far = max(so_far, round + 1) }
    }
  }

  days = competition.dates.map(day => day.day_number() - date(0).day_number())
  for golfer in meeting.golfers.filter(each => each.rows.any(row => row.is_entered)) {
    all_cards = golfer.rows.map(row => row.card)
    season = Season {
      formula: meeting.formula,
      cards: all_cards,
      overrides: golfer.overrides,
      entries: meeting.entries,
    }

    mornings = modeled(season, end_day).mornings
    var rounds = List<ModelRound?>(), reason = ""
    for at, entered in model_cards(golfer, competition)[..so_far] {
      round = entered.map(card => model_round(card, mornings[days[at]], meeting))
      if round is some(played) and played.held is none { reason = "no_handicap" }
      if reason == "" and (round?.holes.size else 0) == 0 { reason = "no_return" }
      rounds.push(round)
    }

    var division: Int? = none
    if mornings[days[0]] is some(held) and competition.divisions.size > 0 {
      division = 1
        + (competition.divisions.find_where(top => held <= top.units)
          else competition.divisions.size)
    }

    new_handicap = mornings[days[so_far - 1] + 1]
    entrants.push(ModelEntrant { name: golfer.name, rounds, reason, division, new_handicap })
  }

  entrants
}

fn ModelEntrant.total(self) -> Int { @rounds.sum(round => round?.holes.sum() else 0) }

// Returns the step by which `a` beats `b`, if they do.
fn win(a: ModelEntrant, b: ModelEntrant, competition: Competition) -> Text? {
  if a.reason != "" or b.reason != "" { return none }
  var step: Text = "total", ours = a.total(), theirs = b.total()
  for count in [99, 9, 6, 3, 1] {
    if ours != theirs { break }
    step = if count == 99 { "last round" } else { "last {count}" }
    ours = (try a.rounds[a.rounds.size - 1]).holes.last_items(count).sum()
    theirs = (try b.rounds[b.rounds.size - 1]).holes.last_items(count).sum()
  }

  is_better = if competition.format == :medal { ours < theirs } else { ours > theirs }
  if is_better { step } else { none }
}

data ModelLine {
  entrant: ModelEntrant,
  total: Int? = none,
  place: Int? = none,
  division_place: Int? = none,
  countback: Text? = none,
}

fn model_sheet(meeting: Meeting) -> List<ModelLine> {
  (entrants, competition) = (model_entrants(meeting), meeting.competition)
  var lines = List<ModelLine>()
  for place in 1..=entrants.size {
    for entrant in entrants.filter(each => each.reason == "") {
      winners = entrants.filter(other => win(other, entrant, competition) is not none)
      if winners.size + 1 != place { continue }

      next = entrants
        .filter(other => win(entrant, other, competition) is not none)
        .min_by(other => entrants.count(third => win(third, other, competition) is not none))
      step = if next is some(beaten) { win(entrant, beaten, competition) } else { none }
      lines.push(ModelLine {
        entrant,
        total: entrant.total(),
        place,
        division_place: entrant.division.map(
          own => 1 + winners.count(other => other.division == own)
        ),
        countback: if step == "total" { none } else { step },
      })
    }
  }

  lines + entrants.filter(each => each.reason != "").map(entrant => ModelLine { entrant })
}

fn as_modeled(line: Line) -> ModelLine {
  entrant = line.entrant
  rounds = entrant.rounds.map(round => round.map(played => ModelRound {
    held: played.held?.units,
    strokes: played.strokes,
    gross: played.gross,
    holes: played.holes else [],
  }))

  ModelLine {
    entrant: ModelEntrant {
      name: entrant.name,
      rounds,
      reason: if entrant.outcome is :finished(_, _) { "" } else { "{entrant.outcome}" },
      division: entrant.division,
      new_handicap: entrant.new_handicap?.units,
    },
    total: if entrant.outcome is :finished(total, _) { total } else { none },
    place: line.place?.overall,
    division_place: line.place?.in_division,
    countback: line.place?.countback.map(step => "{step.title}"),
  }
}

test "every sheet matches the model's, whoever handed in their cards first" (seed: u32) {
  var meeting = meeting_from(seed), rng = random.new(seed)
  expected = model_sheet(meeting)
  rng.shuffle(edit meeting.golfers)
  expect meeting.club().results("Cup").lines.map(as_modeled) == expected
}

test "the made-up competitions reach every step and every reason" {
  lines = List.filled_by(200, seed => model_sheet(meeting_from(u32(seed)))).flat_map(each => each)
  expect Set.of(lines.map(line => line.countback else line.entrant.reason)).keys().sorted()
    == ["", "last 1", "last 3", "last 6", "last 9", "last round", "no_handicap", "no_return"]
}

fn without_new_handicaps(club: Club) -> List<Line> {
  club.results("Cup").lines
    .map(line => Line { ..line, entrant: sheet.Entrant { ..line.entrant, new_handicap: none } })
}

test "no later card or override changes a score or a place" (seed: u32) {
  meeting = meeting_from(seed)
  var later = copy meeting, rng = random.new(seed)
  for edit golfer in later.golfers {
    card = some_card(edit rng, meeting.tees, end_day + rng.below(2))
    golfer.rows.insert(rng.below(golfer.rows.size + 1), Row { card, is_entered: false })
    golfer.overrides.add(Override { ..override_of(end_day, none, 40.0), resets_low: true })
  }

  expect without_new_handicaps(later.club()) == without_new_handicaps(meeting.club())
}

test "no conditions on the last day or later change a score or a place" (seed: u32) {
  meeting = meeting_from(seed)
  earlier =
    meeting.entries.filter(entry => meeting.competition.dates.any(day => date(entry.day) < day))
  expect without_new_handicaps(Meeting { ..meeting, entries: earlier }.club())
    == without_new_handicaps(meeting.club())
}

test "entering a card makes no difference to a player's history" (seed: u32) {
  meeting = meeting_from(seed)
  var ordinary = copy meeting
  for edit golfer in ordinary.golfers {
    for edit row in golfer.rows { row.is_entered = false }
  }

  (entered, plain) = (meeting.club(), ordinary.club())
  expect entered.player_names() == plain.player_names()
  for name in plain.player_names() {
    (actual, expected) = (entered.history(name, date(end_day)), plain.history(name, date(end_day)))
    expect actual.rounds == expected.rounds
    expect actual.timeline.revisions == expected.timeline.revisions
  }
}
