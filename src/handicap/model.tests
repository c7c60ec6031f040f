// A slow, plain version of the rules, which shares no arithmetic with the library. It visits every
// day, counts in tenths as Ints, and deals strokes out one at a time.
import ./card { Card }
import ./formula { Formula }
import ./samples { date }
import ./seasons { Season, season_days, season_from }

fn nearest(numerator: Int, denominator: Int) -> Int {
  below = numerator.floor_div(denominator)
  if (numerator - below * denominator) * 2 >= denominator { below + 1 } else { below }
}

fn model_differential(card: Card, held: Int, season: Season) -> Int {
  (course, formula) = (card.course, season.formula)
  holes = course.pars.size
  rating_over_par = course.rating.units - 10 * course.pars.sum()
  strokes = nearest(
    held * course.slope * holes + rating_over_par * formula.standard_slope * 18,
    formula.standard_slope * 180,
  )

  hardest_first = List.filled_by(holes, hole => hole).sorted_by(hole => course.stroke_indexes[hole])
  var caps = course.pars.map(par => Int(par) + formula.hole_cap)
  for dealt in 0..strokes { caps[hardest_first[dealt % holes]] += 1 }
  for returned in 0..-strokes { caps[hardest_first[holes - 1 - returned % holes]] -= 1 }

  adjustment = season.entries
    .filter(entry => entry.course.name == course.name and date(entry.day) == card.date)
    .sum(entry => Int(entry.adjustment))

  var over_rating = 0
  for hole, score in card.scores {
    if score is :not_played { continue }
    var counted = max(caps[hole], 1)
    if score is :strokes(taken) and taken < counted { counted = taken }
    over_rating += ((counted - course.pars[hole]) * 10 * holes - rating_over_par) * 18
    over_rating -= adjustment * 10 * holes
  }

  nearest(over_rating * formula.standard_slope, course.slope * holes * 18)
}

fn model_average(results: [Int], formula: Formula) -> Int? {
  recent = results.last_items(formula.recent).sorted()
  pick = try formula.picks.filter(row => row.results <= recent.size).max_by(row => row.results)
  nearest(recent[..pick.best].sum() * formula.percent, pick.best * 100) + pick.adjustment.units
}

fn model_brakes(proposed: Int, recent_low: Int?, formula: Formula) -> Int {
  low = recent_low else return min(proposed, formula.maximum.units)
  rise = proposed - low
  excess = max(rise - formula.soft_cap.units, 0)
  softened = rise - excess + nearest(excess * formula.soft_percent, 100)
  min(low + min(softened, formula.hard_cap.units), formula.maximum.units)
}

fn set_on(season: Season, day: Int) -> Int? {
  for each in season.overrides.all {
    if each.from <= date(day) and date(day) <= (each.until else date(day)) {
      return each.handicap.units
    }
  }

  none
}

// `rounds` are numbered from 1.
pub data ModelCut { day: Int, rounds: List<Int>, tenths: Int }

// The handicap on each morning from day 0 on, the low on each but the last, and the cuts earned.
pub data Modeled { mornings: List<Int?>, lows: List<Int?>, cuts: List<ModelCut> }

pub fn modeled(season: Season, last_day: Int) -> Modeled {
  formula = season.formula
  var mornings: List<Int?> = [set_on(season, 0)]
  var results = List<Int>(), part_holes = 0, part_total = 0
  var round = 0, part_rounds = List<Int>(), rounds_of = List<List<Int>>(), earned = List<ModelCut>()
  var counting = List<Int?>(), lows = List<Int?>()
  for day in 0..last_day {
    held = mornings[day]
    if season.overrides.all.any(each => each.resets_low and each.from == date(day)) {
      counting.clear()
    }

    counting.push(if results.size >= formula.low_after { held } else { none })
    lows.push(counting.last_items(formula.low_days).filter_map(each => each).min())

    results_before = results.size
    for card in season.cards.filter(each => each.date == date(day)) {
      round += 1
      differential = model_differential(card, held else formula.maximum.units, season)
      holes = card.scores.count(score => score != :not_played)
      if holes == 18 {
        results.push(differential)
        rounds_of.push([round])
        continue
      }

      part_rounds.push(round)
      part_holes += holes
      part_total += differential
      if part_holes >= 18 {
        results.push(nearest(part_total * 18, part_holes))
        rounds_of.push(replace(edit part_rounds, []))
        part_holes = 0
        part_total = 0
      }
    }

    var cuts = 0
    had_enough = model_average(results[..results_before], formula) is not none
    if held is some(handicap) and set_on(season, day) is none and had_enough {
      for at in results_before..results.size {
        var largest = 0
        for rule in formula.cuts {
          if results[at] + rule.margin.units <= handicap { largest = max(largest, rule.cut.units) }
        }

        cuts += largest
        if largest > 0 {
          earned.push(ModelCut { day, rounds: rounds_of[at], tenths: largest })
        }
      }
    }

    // Results that are no longer recent are never looked at again, so they can be cut too.
    for edit differential in results { differential -= cuts }

    var next = held
    if results.size > results_before or set_on(season, day) is not none {
      proposed = model_average(results, formula) else set_on(season, day)
      if proposed is some(value) { next = model_brakes(value, lows[day], formula) }
    }

    mornings.push(set_on(season, day + 1) else next)
  }

  Modeled { mornings, lows, cuts: earned }
}

test "every morning's handicap matches the model's" (seed: u32) {
  season = season_from(seed)
  last_day = season_days + 15
  history = season.on(last_day)
  actual =
    List.filled_by(last_day + 1, day => history.timeline.held_on(date(day).day_number())?.units)
  expect actual == modeled(season, last_day).mornings
}

test "every morning's low, and the one that each revision names, matches the model's" (seed: u32) {
  season = season_from(seed)
  lows = modeled(season, season_days).lows
  expect List.filled_by(season_days, day => season.on(day).recent_low()?.units) == lows
  for revision in season.on(season_days).timeline.revisions {
    if revision.basis is :results(_, limits) | :carried(limits) {
      expect limits.low?.units == lows[revision.day - 1 - date(0).day_number()]
    }
  }
}

test "the made-up seasons reach every kind of revision" {
  var seen = Set<Text>()
  for seed in 0..100 {
    for revision in season_from(u32(seed)).on(season_days).timeline.revisions {
      match revision.basis {
        :committee(_) => seen.add("override")
        :carried(_) => seen.add("carried")
        :results(average, limits) => {
          if limits.brake is some(brake) { seen.add(brake.title) }
          if average.counted.any(entry => entry.earned_cut > 0) { seen.add("cut") }
          if average.counted.any(entry => entry.rounds.size > 2) { seen.add("joined") }
        }
      }
    }
  }

  expect seen.keys().sorted().join(", ")
    == "carried, cut, hard cap, joined, maximum, override, soft cap"
}
