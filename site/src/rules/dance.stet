// The doll and the plank together, moving on a millisecond at a time.
import ./contact { Tap }
import ./doll { Doll }
import ./hold { Hold }
import ./plank { Knock, Plank }

const tick_seconds = 0.001

pub type Dance {
  pub readonly doll: Doll = Doll(),
  pub readonly plank: Plank = Plank(),
  pub readonly time: Int = 0,
  is_lifted: [Bool; 4] = [false; 4],
}

pub fn Dance.new() -> Dance { Dance {} }

// The knock is of a heel or a toe that's on the plank at this moment, and is at that very place.
pub spec fn Dance.accounts_for(self, knock: Knock) -> Bool {
  :foot(sole) = knock.source else return false
  spot = @doll.spot(sole)
  spot.y >= @plank.surface(spot.x) and knock.x == spot.x and knock.time == @time
}

pub fn Dance.tap(edit self, tap: Tap) -> Knock {
  claim result.source == :hand(tap) and result.x == tap.x

  @plank.tap(tap, @time)
}

// Moves on by one millisecond, and gives the knocks that his feet made.
pub fn Dance.tick(edit self, hold: Hold) -> List<Knock> {
  claim every knock in result { (old self).accounts_for(knock) }

  knocks = @listen()
  for knock in knocks {
    if knock.source is :foot(sole) { @doll.jolt(sole.side, knock.force) }
  }

  @doll.advance(hold, edit @plank, tick_seconds)
  @plank.spring(tick_seconds)
  @time += 1
  knocks
}

fn Dance.listen(edit self) -> List<Knock> {
  claim every knock in result { (old self).accounts_for(knock) }

  var knocks = List<Knock>()
  for i, sole in contact.all {
    approach = @doll.approach(sole, @plank)
    if @plank.meet(approach, edit @is_lifted[i], @time) is some(knock) { knocks.push(knock) }
  }

  knocks
}
