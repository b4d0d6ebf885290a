// Adds up what each train did with its time, and keeps the reasons for its long waits.
import ./limit_times { LimitTimes }
import ./plan { TrainId }
import ./track { SectionId }

pub type Cause =
  | reserved(for_train: TrainId)
  | booked(for_train: TrainId)
  | deadlock(with_trains: List<TrainId>)
  | no_way_out
  | layover(by_trains: List<TrainId>)
  | switches_moving

// Why a train can't go on. The section is the one in its way, or else the siding that it's bound
// for.
pub data Obstacle { cause: Cause, section: SectionId }

// All of these are in ticks. For the rest of the time the train was moving.
pub data Timesheet { at_stops: Int = 0, waiting: Int = 0, longest_wait: Int = 0 }

// The part of a wait that had one cause.
pub data Share { cause: Cause, sections: List<SectionId> = [], ticks: Int = 0 }

// A time when a train stood still though it was ready to go.
pub data Wait {
  train: TrainId,
  siding: SectionId,
  start: Int,
  ticks: Int = 0,
  shares: List<Share> = [],  // In the order that they began.
}

// One train's long waits in one siding.
pub data Spot { count: Int, longest: Wait }

// A spot whose wait is only split into shares if it was among the worst when it ended.
type Tally { count: Int = 0, start: Int = 0, ticks: Int = 0, shares: List<Share> = [] }

type Spots { tallies: Map<(TrainId, SectionId), Tally> = Map(), explained: Size }

type Note { obstacle: Obstacle, since: Int }

// One train's record. Its latest halt isn't in the timesheet until it sets off again.
type Page {
  timesheet: Timesheet = Timesheet {},
  siding: SectionId,       // Where it stands, or is going to.
  halts_at: Int = 0,       // When it gets there.
  notes: List<Note> = [],  // What has stopped it since it asked for a route.
}

pub type Logbook {
  pub readonly long_wait: Int,
  pages: List<Page>,
  spots: Spots,
  pub limit_times: LimitTimes = LimitTimes.new(),  // A train's latest trip may not be in these yet.
}

// It keeps the reasons for the long waits at the worst `explained` places.
pub fn Logbook.new(sidings: [SectionId], long_wait: Int, explained: Size) -> Logbook {
  Logbook { long_wait, pages: sidings.map(siding => Page { siding }), spots: Spots { explained } }
}

// Records why a train can't go beyond the route that it's on, from now until the next note.
pub inline fn Logbook.note(edit self, train: TrainId, take obstacle: Obstacle, now: Int) {
  edit page = @pages[train]
  if now <= page.halts_at { page.notes.clear() }
  if page.notes.last() is some(last) and last.obstacle == obstacle { return }
  page.notes.push(Note { obstacle, since: now })
}

// Records that a train may go on, and when and where it will stand if it gets no other route.
pub inline fn Logbook.set_off(
  edit self,
  train: TrainId,
  now: Int,
  halts_at: Int,
  siding: SectionId,
) {
  edit page = @pages[train]
  page.timesheet = page.timesheet_at(now)
  if page.wait_until(now) >= @long_wait { @spots.add_wait(train, page, now) }
  page.notes.clear()
  page.halts_at = halts_at
  page.siding = siding
}

// Returns how long the train has stood since it asked for a route.
inline fn Page.wait_until(self, now: Int) -> Int {
  first = @notes.first() else return 0
  max(now - max(first.since, @halts_at), 0)
}

inline fn Page.timesheet_at(self, now: Int) -> Timesheet {
  wait = @wait_until(now)
  Timesheet {
    at_stops: @timesheet.at_stops + max(now - @halts_at, 0) - wait,
    waiting: @timesheet.waiting + wait,
    longest_wait: max(@timesheet.longest_wait, wait),
  }
}

pub fn Logbook.timesheets(self, now: Int) -> List<Timesheet> {
  @pages.map(page => page.timesheet_at(now))
}

fn Spots.add_wait(edit self, train: TrainId, page: Page, now: Int) {
  ticks = page.wait_until(now)
  edit tally = @tallies.get_or_insert((train, page.siding), Tally {})
  tally.count += 1
  if ticks <= tally.ticks { return }
  (tally.start, tally.ticks) = (now - ticks, ticks)
  is_explained = @is_among_worst(ticks)
  @tallies[(train, page.siding)].shares = if is_explained { page.shares(now) } else { [] }
}

// Once this is false of a wait, it always will be.
fn Spots.is_among_worst(self, ticks: Int) -> Bool {
  if @tallies.size <= @explained { return true }
  var worse = 0
  for _, tally in @tallies {
    worse += Int(tally.ticks > ticks)
    if worse >= @explained { return false }
  }

  true
}

// Splits the train's wait among its causes.
fn Page.shares(self, now: Int) -> List<Share> {
  var shares = List<Share>()
  for n, note in @notes {
    ticks = (@notes.get(n + 1)?.since else now) - max(note.since, @halts_at)
    if ticks <= 0 { continue }
    at = shares.find_last_where(share => share.cause == note.obstacle.cause) else shares.size
    if at == shares.size { shares.push(Share { cause: note.obstacle.cause }) }
    shares[at].sections.push_unique(note.obstacle.section)
    shares[at].ticks += ticks
  }

  shares
}

// Returns the worst places with long waits, worst first, and how many others there are. It counts
// the waits that haven't ended.
pub fn Logbook.worst_spots(self, now: Int) -> (List<Spot>, Int) {
  var spots = copy @spots
  for train, page in @pages {
    if page.wait_until(now) >= @long_wait { spots.add_wait(train, page, now) }
  }

  worst = spots.tallies.keys()
    .sorted_by(key => -spots.tallies[key].ticks)
    .first_items(spots.explained)
    .map(key => {
      Tally { count, start, ticks, shares } = spots.tallies[key]
      Spot { count, longest: Wait { train: key.0, siding: key.1, start, ticks, shares } }
    })

  (worst, spots.tallies.size - worst.size)
}
