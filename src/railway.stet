// The layout and its controller, running together.
import ./controller { Controller, roads_are_clear, starts_in_command, stays_in_command }
import ./layout { Layout }
import ./logbook { Logbook }
import ./plan { Plan }

pub type Railway {
  pub readonly plan: Plan,
  pub readonly layout: Layout,
  pub readonly controller: Controller,
  pub readonly logbook: Logbook,
}

// This holds from the start of a run, until any accident.
pub spec fn Railway.is_sound(self) -> Bool { @controller.commands(@layout) }

// The logbook keeps the reasons for waits of at least `long_wait` ticks, at the worst `explained`
// places.
pub fn Railway.new(plan: Plan, long_wait: Int = 6_000, explained: Size = 5) -> Railway {
  claim if succeeds { result.is_sound() }

  controller = Controller.new(plan)
  starts = controller.network.starts()
  layout = Layout.new(plan.track, plan.trains, starts)
  logbook = Logbook.new(starts.map(start => start.section), long_wait, explained)
  Railway { plan, layout, controller, logbook }
}

// Runs until the clock shows `end`.
pub fn Railway.run_until(edit self, end: Int) {
  proved require @is_sound()
  claim if succeeds { @is_sound() }

  while @layout.now < end {
    next = @controller.step(edit @layout, edit @logbook)
    spec was = @layout
    proof roads_are_clear(@controller, was)
    @layout.run_until(min(next, end))
    proof stays_in_command(@controller, was, @layout)
  }
}
