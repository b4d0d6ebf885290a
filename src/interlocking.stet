// Keeps the reservations, and says which way each switch is to lie. Nothing else can change either.
import ./plan { TrainId }
import ./track { Mask, SectionId }

// What a route needs: its sections, and those of its switches that have to lie for the branch.
pub data Request { sections: Mask, branches: Mask } where sections.has_all(branches)

pub type Interlocking {
  pub readonly reservations: List<Mask>,  // Each train's reservation.
  pub readonly reserved: Mask,            // All of them together.
  pub readonly branches: Mask,            // The switches that are to lie for the branch.
}
  // No section is reserved for two trains.
  claim every a in 0..@reservations.size {
    every b in 0..@reservations.size {
      every section: Int {
        if @reservations[a].has(section) and @reservations[b].has(section) { a == b }
      }
    }
  }
  claim every train in 0..@reservations.size {
    every section: Int {
      if @reservations[train].has(section) { @reserved.has(section) }
    }
  }

  // A switch never moves while it's reserved, even for the train that has it.
  claim every method {
    every section: Int {
      if (old @reserved).has(section) { @branches.has(section) == (old @branches).has(section) }
    }
  }

pub fn Interlocking.new(train_count: Size) -> Interlocking {
  Interlocking {
    reservations: List.filled(train_count, Mask.new()),
    reserved: Mask.new(),
    branches: Mask.new(),
  }
}

// Reserves a whole route and sets its switches, or does nothing. `occupied` is what the detectors
// show.
pub fn Interlocking.reserve(edit self, train: TrainId, request: Request, occupied: Mask) -> Bool {
  require train < @reservations.size
  claim result
    == not ((old @reserved).has_any(request.sections) or occupied.has_any(request.sections))
  claim result or identical(self, old self)
  claim @reservations.size == (old @reservations).size
  claim every other in 0..@reservations.size {
    every section: Int {
      @reservations[other].has(section)
        == ((old @reservations)[other].has(section)
          or (result and other == train and request.sections.has(section)))
    }
  }

  claim every section: Int {
    if result and request.sections.has(section) {
      @branches.has(section) == request.branches.has(section)
    }
  }

  // A switch never moves while its detector shows a car.
  claim every section: Int {
    if occupied.has(section) { @branches.has(section) == (old @branches).has(section) }
  }

  claim if result { @has_granted(old self, train, request, occupied) }

  if @reserved.has_any(request.sections) or occupied.has_any(request.sections) { return false }
  @reservations[train].add_all(request.sections)
  @reserved.add_all(request.sections)
  @branches.remove_all(request.sections)
  @branches.add_all(request.branches)
  true
}

// All that has changed is that the train has reserved this route, which was free and empty.
pub spec fn Interlocking.has_granted(
  self,
  earlier: Interlocking,
  train: Int,
  request: Request,
  occupied: Mask,
) -> Bool {
  0 <= train < @reservations.size
    and @reservations.size == earlier.reservations.size
    and (every section: Int {
      if request.sections.has(section) {
        not earlier.reserved.has(section)
          and not occupied.has(section)
          and @branches.has(section) == request.branches.has(section)
      } else {
        @branches.has(section) == earlier.branches.has(section)
      }
    })
    and every other in 0..@reservations.size {
      every section: Int {
        @reservations[other].has(section)
          == (earlier.reservations[other].has(section)
            or (other == train and request.sections.has(section)))
      }
    }
}

// Frees one of a train's sections, if its detector shows that the last car has gone.
pub fn Interlocking.release(edit self, train: TrainId, section: SectionId, occupied: Mask) -> Bool {
  require train < @reservations.size, @reservations[train].has(section)
  claim result == not occupied.has(section)
  claim @reserved.has(section) == not result
  claim @reservations.size == (old @reservations).size
  claim every other in 0..@reservations.size {
    every each: Int {
      @reservations[other].has(each)
        == ((old @reservations)[other].has(each) and not (result and each == section))
    }
  }

  if occupied.has(section) { return false }
  @reservations[train].remove(section)
  @reserved.remove(section)
  true
}

pub fn Interlocking.owner(self, section: SectionId) -> TrainId? {
  @reservations.find_where(mask => mask.has(section))
}
