// How many cells the town ordered, how many have the right color on top, and how many others
// were painted where they should be bare.
pub data Tally { ordered: Int, covered: Int, stray: Int }
  where 0 <= covered <= ordered and stray >= 0

pub type Percent = Int where 0 <= it <= 100

// Before rounding, this many stray cells cost as much as one covered cell earns.
pub const strays_per_cell = 4

// The least scores that earn one, two and three stars.
pub const star_scores = [50, 75, 90]

// A square with no guides has no whole to divide by, and all of its figures are 0.
spec fn is_rounded_down(figure: Int, part: Int, whole: Int) -> Bool {
  if whole == 0 { figure == 0 } else { figure * whole <= part < (figure + 1) * whole }
}

// The part of the guides that's covered. It's rounded down, so 100 means every cell.
pub fn Tally.coverage(self) -> Percent {
  claim (result == 100) == (@covered == @ordered and @ordered > 0)
  claim is_rounded_down(result, 100 * @covered, @ordered)

  if @ordered == 0 { 0 } else { 100 * @covered / @ordered }
}

// The points that stray marks cost. They're rounded down too, so a speck is free.
pub fn Tally.penalty(self) -> Int {
  claim is_rounded_down(result, 25 * @stray, @ordered)

  if @ordered == 0 { 0 } else { 100 * @stray / (strays_per_cell * @ordered) }
}

pub fn Tally.score(self) -> Percent {
  claim if @ordered > 0 {
    result == max(0, 100 * @covered / @ordered - 25 * @stray / @ordered)
  }

  claim result <= @coverage()
  claim if @stray == 0 { result == @coverage() }

  // The two roundings never give or take a whole point.
  spec unrounded = max(0, 100 * @covered - 25 * @stray)
  claim if @ordered > 0 {
    (result - 1) * @ordered < unrounded < (result + 1) * @ordered
  }

  max(0, @coverage() - @penalty())
}

// Covering more never lowers the score, and making more of a mess never raises it.
pub proof fn better_work_scores_no_less(better: Tally, worse: Tally) {
  require better.ordered == worse.ordered <= 1_000_000 and worse.stray <= 1_000_000
  require better.covered >= worse.covered and better.stray <= worse.stray
  claim better.score() >= worse.score()
}

pub fn stars_for(score: Percent) -> Int {
  claim result == Int(score >= 50) + Int(score >= 75) + Int(score >= 90)

  star_scores.count(least => score >= least)
}

// The coverage and the cost are each rounded down before one is taken from the other.
expect [0, 4, 5, 8, 9].map(stray => Tally { ordered: 112, covered: 112, stray }.score())
  == [100, 100, 99, 99, 98]

expect Tally { ordered: 112, covered: 111, stray: 0 }.score() == 99
expect Tally { ordered: 112, covered: 48, stray: 4 }.score() == 42
expect Tally { ordered: 200, covered: 151, stray: 83 }.score() == 75 - 10
expect Tally { ordered: 10, covered: 1, stray: 500 }.score() == 0
expect Tally { ordered: 0, covered: 0, stray: 5 }.score() == 0
expect [49, 50, 74, 75, 89, 90].map(score => stars_for(score)) == [0, 1, 1, 2, 2, 3]
