// Adds up what each train did with its time.
import ./controller { Controller }
import ./layout { Layout }
import ./plan { TrainId }

// All of these are in ticks. For the rest of the time the train was moving.
pub data Timesheet { at_stops: Int = 0, waiting: Int = 0, longest_wait: Int = 0 }

pub type Logbook {
  pub readonly timesheets: List<Timesheet>,
  waits: List<Int>,  // How long each train has been waiting now.
}

pub fn Logbook.new(train_count: Size) -> Logbook {
  Logbook { timesheets: List.filled(train_count, Timesheet {}), waits: List.filled(train_count, 0) }
}

// Records the tick that has just ended.
pub fn Logbook.record(edit self, controller: Controller, layout: Layout) {
  for train, engine in layout.locomotives {
    if engine.speed > 0 {
      @waits[train] = 0
    } else if controller.drivers[train].phase is :stopping(_) | :dwelling(_) {
      @timesheets[train].at_stops += 1
    } else {
      @record_waiting(train)
    }
  }
}

fn Logbook.record_waiting(edit self, train: TrainId) {
  edit sheet = @timesheets[train]
  @waits[train] += 1
  sheet.waiting += 1
  sheet.longest_wait = max(sheet.longest_wait, @waits[train])
}
