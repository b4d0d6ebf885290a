// These sections are in three words of a mask, and two of them share a bit's position.
table Spot | id: SectionId {
  first    | 0
  edge     | 63
  second   | 64
  far      | 130
}

type Driver = Int where 0 <= it <= 2

type Step =
  | reserve(Driver, straights: List<Spot>, branches: List<Spot>, occupied: Spot?)
  | release(Spot, is_occupied: Bool)

fn mask_of(spots: [Spot]) -> Mask { Mask.of(spots.map(spot => spot.id)) }

test "the masks agree with a plain table of owners" (steps: List<Step>) {
  var locks = Interlocking.new(3), owners = Map<Spot, Int>(), takes_branch = Map<Spot, Bool>()
  for step in steps {
    match step {
      :reserve(train, straights, branches, occupied) => {
        spots = straights + branches
        request = Request { sections: mask_of(spots), branches: mask_of(branches) }
        is_free = spots.all(spot => not owners.has(spot) and occupied != spot)
        detected = mask_of(Spot.all.filter(spot => occupied == spot))
        expect locks.reserve(train, request, detected) == is_free
        if not is_free { continue }
        for spot in spots {
          owners[spot] = train
          takes_branch[spot] = branches.has(spot)
        }
      }
      :release(spot, is_occupied) => {
        owner = owners.get(spot) else continue
        detected = if is_occupied { mask_of([spot]) } else { Mask.new() }
        expect locks.release(owner, spot.id, detected) == not is_occupied
        if not is_occupied { _ = owners.swap_remove(spot) }
      }
    }

    for spot in Spot.all {
      expect locks.owner(spot.id) == owners.get(spot)
      expect locks.branches.has(spot.id) == (takes_branch.get(spot) == true)
    }
  }
}
