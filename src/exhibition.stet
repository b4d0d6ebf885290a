// A whole plan, running. Each of its railways knows nothing of the others, so they can't delay it.
import ./layout { Accident }
import ./split
import ./plan { Plan, TrainId }
import ./railway { Railway }
import ./track { SectionId }
import ./units { clock_text }

// One of its railways. The lists have the ids that its trains and sections have in the whole plan.
pub data Exhibit { railway: Railway, trains: List<TrainId>, sections: List<SectionId> }

pub type Exhibition {
  pub readonly plan: Plan,
  pub readonly long_wait: Int,
  pub readonly explained: Size,
  pub readonly exhibits: List<Exhibit>,
  pub readonly now: Int = 0,
}

// An accident, in words.
pub data Crash { message: Text }

pub spec fn Exhibition.is_sound(self) -> Bool {
  every exhibit in @exhibits { exhibit.railway.is_sound() }
}

pub spec fn Exhibition.was_always_live(self) -> Bool {
  every exhibit in @exhibits { exhibit.railway.controller.was_always_live() }
}

// It keeps the reasons for waits of at least `long_wait` ticks, at the worst `explained` places.
pub fn Exhibition.new(plan: Plan, long_wait: Int, explained: Size) -> Exhibition {
  claim if succeeds { result.is_sound() }

  var exhibits = List<Exhibit>()
  for subplan in split.into_railways(plan) {
    railway = Railway.new(subplan.plan, long_wait, explained)
    exhibits.push(Exhibit { railway, trains: subplan.trains, sections: subplan.sections })
  }

  Exhibition { plan, long_wait, explained, exhibits }
}

// Runs until the clock shows `end`.
pub fn Exhibition.run_until(edit self, end: Int) {
  proved require @is_sound()
  claim if succeeds { @is_sound() }

  for edit exhibit in @exhibits {
    exhibit.railway.run_until(end) catch accident { fail crash_of(exhibit.railway, accident) }
  }

  @now = max(@now, end)
}

fn crash_of(railway: Railway, accident: Accident) -> Crash {
  train = railway.plan.trains[accident.train].name
  section = railway.plan.track.sections[accident.section].name
  Crash { message: "at {clock_text(railway.layout.now)}, {train} {accident.mishap.text} {section}" }
}

// Panics unless there's a way for every train to keep running, which would be a bug in the search.
pub fn Exhibition.check_live(edit self) {
  proved require @is_sound()
  claim @is_sound() and @was_always_live()

  for edit exhibit in @exhibits { exhibit.railway.check_live() }
}
