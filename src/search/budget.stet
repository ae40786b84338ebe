// The search counts steps and not seconds, so that its answer is the same on any machine. A step is
// about one pass over the volunteers.

// A step takes as long as going over this many figures for each volunteer, such as prices that are
// added up or entries of a matrix.
const figures_per_person = 20

// What it costs to go over this many figures, in a pool of this many people.
pub fn steps_for(figures: Int, people: Size) -> Int { 1 + figures / (figures_per_person * people) }

pub type Budget { pub readonly left: Int } where left >= 0

pub fn Budget.new(steps: Int) -> Budget {
  require steps >= 0

  Budget { left: steps }
}

pub fn Budget.is_spent(self) -> Bool { @left == 0 }

// Uses up a step, or returns false if there's none left.
pub fn Budget.step(edit self) -> Bool {
  if @left == 0 { return false }
  @left -= 1
  true
}

// Charges for work that's already done, as far as there are steps to pay for it.
pub fn Budget.charge(edit self, steps: Size) { @left -= min(steps, @left) }

// Lets `work` use at most this many of the steps that are left.
pub fn Budget.at_most<T: Owned>(edit self, steps: Int, work: fn(edit Budget) -> T) -> T {
  lent = min(steps, @left)
  var part = Budget(lent)
  answer = work(edit part)
  @left -= lent - part.left
  answer
}

// Lets `work` count in larger units, each of which costs this many steps. Starting costs one.
pub fn Budget.in_units<T: Owned>(edit self, steps: Int, work: fn(edit Budget) -> T) -> T {
  lent = @left / steps
  var units = Budget(lent)
  answer = work(edit units)
  @charge((lent - units.left + 1) * steps)
  answer
}
