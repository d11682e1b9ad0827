// Decides when a shower can be watched, from how it looks at each moment of its night.

// The radiant's height is to the nearest degree, and is none unless it's high enough.
pub data View { is_dark: Bool, is_moon_up: Bool, height: Int? }

// The positions of a run's first and last moments, and of the first with its greatest height.
pub data Run { from: Size, to: Size, best: Size, height: Int }

pub table Obstacle | text: Str {
  no_radiant       | "no radiant"
  too_low          | "too low"
  never_dark       | "never dark"
  daytime          | "daytime"
}

// A shower gets a row for each run, or else one for the obstacle.
pub type Outlook = runs(List<Run>) | blocked(Obstacle)

pub fn judge(views: [View]) -> Outlook {
  claim match result {
    :runs(found) => found.size > 0 and are_the_runs(found, views)
    :blocked(obstacle) => every at in 0..views.size { not is_good_at(views, at) }
      and (obstacle is :too_low) == views.all(view => view.height is none)
      and (obstacle is :never_dark)
        == (views.any(view => view.height is not none) and views.all(view => not view.is_dark))
      and obstacle is not :no_radiant
  }

  found = runs(views)
  if not found.is_empty() { return :runs(found) }
  if views.all(view => view.height is none) { return :blocked(:too_low) }
  :blocked(if views.any(view => view.is_dark) { :daytime } else { :never_dark })
}

fn runs(views: [View]) -> List<Run> {
  claim are_the_runs(result, views)

  var found = List<Run>(), at = 0
  while at < views.size {
    if views[at].is_dark and views[at].height is some(height) {
      run = run_from(views, at, height)
      found.push(run)
      at = run.to + 1
    } else {
      at += 1
    }
  }

  found
}

fn run_from(views: [View], from: Size, first_height: Int) -> Run {
  var run = Run { from, to: from, best: from, height: first_height }
  for at in from + 1..views.size {
    view = views[at]
    height = view.height else break
    if not view.is_dark or view.is_moon_up != views[from].is_moon_up { break }
    run.to = at
    if height > run.height { run = Run { ..run, best: at, height } }
  }

  run
}

spec fn is_good_at(views: [View], at: Int) -> Bool {
  0 <= at < views.size and views[at].is_dark and views[at].height is not none
}

// The runs are in order and don't overlap, and hold every good moment and no other.
spec fn are_the_runs(found: [Run], views: [View]) -> Bool {
  every later in 0..found.size {
    is_a_run(found[later], views)
      and every earlier in 0..later { found[earlier].to < found[later].from }
  }
    and every at in 0..views.size {
      if is_good_at(views, at) {
        any run in found { run.from <= at <= run.to }
      }
    }
}

// Its moments are all good, with the Moon all up or all down, and it can't be made longer.
spec fn is_a_run(run: Run, views: [View]) -> Bool {
  run.from <= run.best <= run.to < views.size
    and every at in run.from..=run.to { goes_with(views, at, run.from) }
    and not goes_with(views, run.from - 1, run.from)
    and not goes_with(views, run.to + 1, run.from)
    and views[run.best].height == run.height
    and every at in run.from..=run.to {
      views[at].height is some(height)
        and height <= run.height
        and (at >= run.best or height < run.height)
    }
}

spec fn goes_with(views: [View], at: Int, other: Int) -> Bool {
  is_good_at(views, at)
    and is_good_at(views, other)
    and views[at].is_moon_up == views[other].is_moon_up
}
