// The rides that have been swept off the square, and haven't come back.
import ./bicycle { Move }
import ./jobs { Job }

pub data SweptRide { job: Job, moves: List<Move> }

// These are in the order that they were swept. A ride's id is its position, so one that has come
// back leaves a gap.
pub type SweptRides { pub readonly rides: List<SweptRide?> }
  // Nothing but bringing a ride back ever drops it or changes it.
  claim every method except [take_back] {
    every id, ride in old @rides { id < @rides.size and identical(@rides[id], ride) }
  }

pub fn SweptRides.new() -> SweptRides { SweptRides { rides: [] } }

// Returns the ride's id.
pub fn SweptRides.keep(edit self, job: Job, take moves: List<Move>) -> Size {
  claim result == old @rides.size and @rides.size == result + 1
  claim @rides[result] is some(kept) and kept.job == job and identical(kept.moves, old moves)

  @rides.push(SweptRide { job, moves })
  @rides.size - 1
}

// The id of the ride that was swept from a job most recently.
pub fn SweptRides.latest(self, job: Job) -> Size? {
  claim if result is some(id) { id < @rides.size and @rides[id]?.job == job }
  claim every id, ride in @rides {
    if ride?.job == job { result is some(latest) and id <= latest }
  }

  @rides.find_last_where(ride => ride?.job == job)
}

pub fn SweptRides.take_back(edit self, job: Job, id: Size) -> List<Move> {
  // A ride comes back only once, to its own job, and as it was. The others stay.
  require @rides.get(id) is some(some(ride)) and ride.job == job
  claim (old @rides)[id] is some(ride) and identical(result, ride.moves)
  claim @rides.size == old @rides.size and @rides[id] is none
  claim every other, ride in old @rides { other == id or identical(@rides[other], ride) }

  (@rides[id].take() else panic("it's required to be there")).moves
}

test "each job's rides come back newest first, around one that was taken out of turn" {
  zebra = Job.town(:zebra)
  var swept = SweptRides()
  for number, job in [zebra, :workshop, zebra, zebra] {
    expect swept.keep(job, [Move { heading: F64(number), is_skidding: false }]) == number
  }

  expect swept.take_back(zebra, 2)[0].heading == 2.0
  for id in [3, 0] {
    expect swept.latest(zebra) == id and swept.take_back(zebra, id)[0].heading == F64(id)
  }

  expect swept.latest(zebra) is none and swept.latest(:workshop) == 1
}
