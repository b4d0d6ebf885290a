// The plain version of the railway, which steps everything in every tick. It's kept apart from the
// real one on purpose, so that one slip can't change both.
import ./controller { Controller }
import ./layout { Layout }
import ./logbook { Logbook }
import ../plan { Plan }

pub type Railway {
  pub readonly plan: Plan,
  pub readonly layout: Layout,
  pub readonly controller: Controller,
  pub readonly logbook: Logbook,
}

// The logbook keeps the reasons for waits of at least `long_wait` ticks.
pub fn Railway.new(plan: Plan, long_wait: Int = 6_000) -> Railway {
  controller = Controller.new(plan)
  layout = Layout.new(plan.track, plan.trains, controller.network.starts())
  Railway { plan, layout, controller, logbook: Logbook.new(plan.trains.size, long_wait) }
}

// Runs until the clock shows `end`.
pub fn Railway.run_until(edit self, end: Int) {
  while @layout.now < end {
    @controller.step(edit @layout)
    @layout.step()
    @logbook.record(@controller, @layout)
  }
}
