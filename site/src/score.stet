// How many cells the town ordered, how many have the right color on top, and how many others
// were painted where they should be bare.
pub data Tally { ordered: Int, covered: Int, stray: Int }
  where 0 <= covered <= ordered and stray >= 0

pub type Percent = Int where 0 <= it <= 100

// This many stray cells cancel one that's covered.
pub const strays_per_cell = 4

// The least scores that earn one, two and three stars.
pub const star_scores = [50, 75, 90]

// The part of the guides that's covered. It's rounded down, so 100 means every cell.
pub fn Tally.coverage(self) -> Percent {
  claim (result == 100) == (@covered == @ordered and @ordered > 0)

  if @ordered == 0 { 0 } else { 100 * @covered / @ordered }
}

// The points that stray marks cost. They're rounded down too, so a speck is free.
pub fn Tally.penalty(self) -> Int {
  if @ordered == 0 { 0 } else { 100 * @stray / (strays_per_cell * @ordered) }
}

pub fn Tally.score(self) -> Percent {
  claim result <= @coverage()
  claim if @stray == 0 { result == @coverage() }

  max(0, @coverage() - @penalty())
}

// Covering more never lowers the score, and making more of a mess never raises it.
pub proof fn better_work_scores_no_less(better: Tally, worse: Tally) {
  require better.ordered == worse.ordered <= 1_000_000 and worse.stray <= 1_000_000
  require better.covered >= worse.covered and better.stray <= worse.stray
  claim better.score() >= worse.score()
}

pub fn stars_for(score: Percent) -> Int { star_scores.count(least => score >= least) }

expect Tally { ordered: 200, covered: 151, stray: 83 }.score() == 75 - 10
expect Tally { ordered: 10, covered: 1, stray: 500 }.score() == 0
expect Tally { ordered: 0, covered: 0, stray: 5 }.score() == 0
expect [49, 50, 74, 75, 89, 90].map(score => stars_for(score)) == [0, 1, 1, 2, 2, 3]
