// The clubs of one class's runners while they're being placed. A "pair" is two consecutive runners
// who are clubmates. Vacancies aren't here, since one that stays empty separates nobody.
import ./event { ClubId, Minute }

data Placed { minute: Minute, club: ClubId? }

pub type Lineup {
  placed: List<Placed> = [],  // in order of time
  pairs: Int = 0,
  waiting: Int = 0,
  waiting_by_club: Map<ClubId, Int> = Map(),
}

pub fn are_clubmates(a: ClubId?, b: ClubId?) -> Bool { a is not none and a == b }

pub fn Lineup.new() -> Lineup { Lineup {} }

pub fn Lineup.add_waiting(edit self, club: ClubId?) { @count_waiting(club, 1) }

pub fn Lineup.place(edit self, minute: Minute, club: ClubId?) {
  at = @position(minute)
  @pairs += @pairs_added(at, club)
  @placed.insert(at, Placed { minute, club })
  @count_waiting(club, -1)
}

// Undoes the `place` for this minute.
pub fn Lineup.take_back(edit self, minute: Minute) {
  at = @position(minute)
  club = @placed.remove(at).club
  @pairs -= @pairs_added(at, club)
  @count_waiting(club, 1)
}

// Returns how many pairs the class will have if its waiting runners go, in the best order, after
// all those who are placed before the deadline. With no deadline that can always be reached, since
// there's no limit on the last start.
//
// A club's waiting runners, and its members just before and after them, have a gap between each
// two. The others who are waiting can each fill one.
pub fn Lineup.outlook(self, deadline: Minute? = none) -> Int {
  at = if deadline is some(minute) { @position(minute) } else { @placed.size }
  (before, after) = (@club_at(at - 1), @club_at(at))
  var unseparated = 0
  for club, count in @waiting_by_club {
    gaps = count + Int(before == club) + Int(after == club) - 1
    unseparated = max(unseparated, gaps - (@waiting - count))
  }

  @pairs - Int(are_clubmates(before, after)) + unseparated
}

// Whether a runner of this club who started in this minute would come straight after a clubmate.
pub fn Lineup.would_follow_clubmate(self, minute: Minute, club: ClubId?) -> Bool {
  are_clubmates(@club_at(@position(minute) - 1), club)
}

// Returns how many pairs a runner of this club would add in this minute, which is -1 if they'd
// split one.
pub fn Lineup.would_add(self, minute: Minute, club: ClubId?) -> Int {
  @pairs_added(@position(minute), club)
}

pub fn Lineup.minutes(self) -> List<Minute> { @placed.map(placed => placed.minute) }

pub fn Lineup.next_start_after(self, minute: Minute) -> Minute? {
  @placed.get(@position(minute + 1))?.minute
}

fn Lineup.position(self, minute: Minute) -> Size {
  @placed.partition_point(placed => placed.minute < minute)
}

// Past either end there's no runner, and so no club.
fn Lineup.club_at(self, at: Int) -> ClubId? { (try @placed.get(at)).club }

fn Lineup.pairs_added(self, at: Size, club: ClubId?) -> Int {
  before = @club_at(at - 1)
  after = @club_at(at)
  Int(are_clubmates(before, club))
    + Int(are_clubmates(club, after))
    - Int(are_clubmates(before, after))
}

fn Lineup.count_waiting(edit self, club: ClubId?, change: Int) {
  @waiting += change
  if club is some(id) { @waiting_by_club.get_or_insert(id, 0) += change }
}
