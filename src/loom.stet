// A loom, with its warp and the work that's booked on it. A job takes its yarn when it's booked,
// so that all it needs afterward is time.
import ./calendar { Time, Week }
import ./piece { Piece, WarpYard, Yard }
import ./plaid { Plaid }
import ./sett { Color, Sett }
import ./yarn { Hank, Preference, Store, YardOfYarn, Yards }

pub const threading_days = 3

// The part of a warp that no piece is booked on.
pub data Warp { stripes: Sett, yards: List<WarpYard> } where yards.size > 0

// How many hanks of this color and lot are in it.
pub spec fn Warp.tally(self, hank: Hank) -> Int {
  @yards.sum(yard => yard.hanks.count(each => each == hank))
}

pub type Work = threading(stripes: Sett, yards: Yards) | weaving(Piece)

pub data Job { work: Work, starts: Time, ends: Time } where starts < ends

// A job that's booked by hand has to start this week. A run's jobs wait their turn.
pub type Start = this_week | when_free

pub type Refusal =
  | still_warped(yards_left: Int)
  | no_warp
  | warp_too_short(yards_left: Int)
  | week_is_full
  | season_ends_first
  | already_begun(label: Text)

pub type Loom {
  pub readonly warp: Warp? = none,
  pub readonly jobs: List<Job> = [],
  pub readonly booked_until: Time = 0,
}
  // It does one job at a time, and each for as long as that takes.
  claim every at in 1..@jobs.size { @jobs[at - 1].ends <= @jobs[at].starts }
  claim every job in @jobs { job.ends <= @booked_until and takes_its_time(job) }
  // Its warp and its pieces are made of the stripes that they're said to have.
  claim if @warp is some(warp) {
    every yard in warp.yards { yarn.follows(yard.hanks, warp.stripes) }
  }
  claim every job in @jobs {
    if job.work is :weaving(cloth) { piece.is_true_to_plaid(cloth) }
  }
  // Only threading changes the stripes of the warp, from one job to the next or to what's spare.
  claim every at in 1..@jobs.size {
    @jobs[at].work is :threading(_, _) or warp_of(@jobs[at]) == warp_of(@jobs[at - 1])
  }
  claim if @warp is some(warp) and @jobs.last() is some(job) { warp_of(job) == warp.stripes }
  // Its spare warp lies in the order that it was threaded.
  claim if @warp is some(warp) {
    every at in 1..warp.yards.size { warp.yards[at - 1].place <= warp.yards[at].place }
  }

spec fn warp_of(job: Job) -> Sett {
  match job.work {
    :threading(stripes, _) => stripes
    :weaving(cloth) => cloth.plaid.warp
  }
}

spec fn takes_its_time(job: Job) -> Bool {
  job.ends - job.starts == match job.work {
    :threading(_, _) => 9
    :weaving(cloth) => cloth.yards.size
  }
}

// The loom comes free by Friday or the job can wait, and it would end within the season's 180
// shifts.
spec fn has_time(loom: Loom, week: Week, shifts: Int, start: Start) -> Bool {
  (loom.booked_until < 15 * week or start is :when_free)
    and max(loom.booked_until, 15 * (week - 1)) + shifts <= 180
}

// How many hanks of this color and lot are in its spare warp and its booked pieces.
pub spec fn Loom.tally(self, hank: Hank) -> Int {
  tally_of_jobs(@jobs, hank) + if @warp is some(warp) { warp.tally(hank) } else { 0 }
}

pub spec fn tally_of_jobs(jobs: [Job], hank: Hank) -> Int {
  jobs.sum(job => if job.work is :weaving(cloth) { piece.woven_into(cloth.yards, hank) } else { 0 })
}

pub fn Loom.new() -> Loom { Loom {} }

pub fn Loom.warp_left(self) -> Size { @warp?.yards.size else 0 }

pub fn Loom.pieces(self) -> List<Piece> {
  @jobs.filter_map(job => if job.work is :weaving(cloth) { cloth } else { none })
}

// Returns the position of the job that weaves this piece.
pub fn Loom.find(self, label: Str) -> Size? {
  @jobs.find_where(job => job.work is :weaving(cloth) and cloth.label == label)
}

pub fn Loom.free_at(self, week: Week) -> Time { max(@booked_until, calendar.start_of(week)) }

// Returns when a new job would start and end. It follows the work that's booked.
fn Loom.next_slot(self, week: Week, shifts: Yards, start: Start) -> (Time, Time) {
  starts = @free_at(week)
  if start is :this_week and starts >= calendar.end_of(week) { fail Refusal.week_is_full }
  ends = Time.of(starts + shifts) else fail Refusal.season_ends_first
  (starts, ends)
}

pub fn Loom.thread(
  edit self,
  edit store: Store,
  week: Week,
  stripes: Sett,
  yards: Yards,
  preference: Preference,
  start: Start = :this_week,
) -> Job {
  claim if fails { self == old self and store == old store }
  claim succeeds
    == (old @warp is none
      and has_time(old self, week, 9, start)
      and (old store).has_enough(stripes, yards))
  claim if succeeds {
    old @warp is none
      and @warp is some(warp)
      and warp.stripes == stripes
      and warp.yards.size == yards
      and every at, yard in warp.yards { yard.place == at }
  }

  claim if succeeds {
    @jobs == old @jobs + [result] and result.work == :threading(stripes, yards)
  }

  claim if succeeds { result.starts >= calendar.start_of(week) }
  claim if succeeds {
    every color: Color {
      store.stock(color) == (old store).stock(color) - stripes.count(color) * yards
    }
  }

  // It gains just the hanks that leave the store.
  claim every hank: Hank {
    @tally(hank) - (old self).tally(hank) == store.issued(hank) - (old store).issued(hank)
  }

  if @warp is some(warp) { fail Refusal.still_warped(warp.yards.size) }
  (starts, ends) = @next_slot(week, threading_days * calendar.shifts_a_day, start)
  drawn = store.draw(stripes, yards, preference)
  @warp = Warp {
    stripes,
    yards: List.filled_by(yards, place => WarpYard { place, hanks: drawn[place] }),
  }

  job = Job { work: :threading(stripes, yards), starts, ends }
  @jobs.push(job)
  @booked_until = ends
  job
}

pub fn Loom.weave(
  edit self,
  edit store: Store,
  week: Week,
  label: Str,
  weft: Sett,
  yards: Yards,
  preference: Preference,
  start: Start = :this_week,
) -> Job {
  claim if fails { self == old self and store == old store }
  claim succeeds
    == ((old self).warp_left() >= yards
      and has_time(old self, week, yards, start)
      and (old store).has_enough(weft, yards))
  claim if succeeds {
    @jobs == old @jobs + [result] and result.starts >= calendar.start_of(week)
  }

  claim if succeeds {
    every color: Color {
      store.stock(color) == (old store).stock(color) - weft.count(color) * yards
    }
  }

  // The piece is made of the earliest spare yards, and the rest stay as they were.
  claim if succeeds {
    old @warp is some(before)
      and result.work is :weaving(cloth)
      and cloth.plaid == Plaid { warp: before.stripes, weft }
      and cloth.yards.size == yards
      and (every at, yard in cloth.yards {
        yard.warp == before.yards[at] and yarn.follows(yard.weft, weft)
      })
      and @warp_left() == before.yards.size - yards
      and if @warp is some(after) {
        after.stripes == before.stripes and after.yards == before.yards[yards..]
      }
  }

  // It gains just the hanks that leave the store.
  claim every hank: Hank {
    @tally(hank) - (old self).tally(hank) == store.issued(hank) - (old store).issued(hank)
  }

  warp = @warp else fail Refusal.no_warp
  if warp.yards.size < yards { fail Refusal.warp_too_short(warp.yards.size) }
  (starts, ends) = @next_slot(week, yards, start)
  picks = store.draw(weft, yards, preference)
  cloth = Piece {
    label,
    plaid: Plaid { warp: warp.stripes, weft },
    yards: List.filled_by(yards, at => Yard { warp: warp.yards[at], weft: picks[at] }),
  }

  @warp = if warp.yards.size == yards {
    none
  } else {
    Warp { stripes: warp.stripes, yards: copy warp.yards[yards..] }
  }

  job = Job { work: :weaving(cloth), starts, ends }
  @jobs.push(job)
  @booked_until = ends
  job
}

// Takes off the piece at this position, and moves the later jobs up. Its yards of warp go back to
// their places, unless one of those jobs threads another warp. Then they're returned as waste.
pub fn Loom.cancel(edit self, edit store: Store, week: Week, at: Size) -> Warp? {
  spec booked = old @jobs
  claim fails == (booked[at].starts < 15 * (week - 1))
  claim if fails { self == old self and store == old store }

  // The earlier jobs stay, and the later ones do the same work, sooner by the piece's shifts.
  spec gained = booked[at].ends - booked[at].starts
  claim if succeeds {
    @jobs.size == booked.size - 1
      and @booked_until == old @booked_until - gained
      and (every i in 0..at { @jobs[i] == booked[i] })
      and every i in at..@jobs.size {
        @jobs[i].work == booked[i + 1].work
          and @jobs[i].starts == booked[i + 1].starts - gained
          and @jobs[i].ends == booked[i + 1].ends - gained
      }
  }

  // No job that's begun is moved, and none is moved into a week that's over.
  claim if succeeds {
    every i in at..@jobs.size { @jobs[i].starts >= 15 * (week - 1) }
  }

  // Its weft goes back to its own lots, and its own yards of warp are spare, or else waste.
  claim yarn.same_batches(store, old store)
  claim if succeeds and booked[at].work is :weaving(gone) {
    every hank: Hank {
      store.issued(hank)
        == (old store).issued(hank) - yarn.tally(gone.yards.map(yard => yard.weft), hank)
    }
  }

  claim if succeeds and booked[at].work is :weaving(gone) {
    its_warp = gone.yards.map(yard => yard.warp)
    if booked[at + 1..].any(each => each.work is :threading(_, _)) {
      @warp == old @warp and result is some(waste) and waste.yards == its_warp
    } else {
      result is none and is_permutation(spare_yards(self), its_warp + spare_yards(old self))
    }
  }

  // It loses just the hanks that go to the store or to waste.
  claim if succeeds {
    every hank: Hank {
      @tally(hank)
          - (old self).tally(hank)
          + (if result is some(waste) { waste.tally(hank) } else { 0 })
        == store.issued(hank) - (old store).issued(hank)
    }
  }

  job = @jobs[at]
  :weaving(cloth) = job.work else panic("only a piece is canceled")
  if job.starts < calendar.start_of(week) { fail Refusal.already_begun(cloth.label) }

  store.put_back(cloth.yards.map(yard => yard.weft))
  shifts = cloth.yards.size
  later = @jobs[at + 1..]
  is_rethreaded = later.any(each => each.work is :threading(_, _))
  @jobs = @jobs[..at]
    + later.map(each => Job { ..each, starts: each.starts - shifts, ends: each.ends - shifts })
  @booked_until -= shifts

  freed = Warp { stripes: cloth.plaid.warp, yards: cloth.yards.map(yard => yard.warp) }
  prove every hank: Hank {
    piece.woven_into(cloth.yards, hank)
      == freed.tally(hank) + yarn.tally(cloth.yards.map(yard => yard.weft), hank)
  }

  prove every hank: Hank {
    tally_of_jobs(@jobs, hank) == tally_of_jobs(booked, hank) - piece.woven_into(cloth.yards, hank)
  }

  if is_rethreaded { return freed }
  spare = freed.yards + (@warp?.yards else [])
  @warp = Warp { ..freed, yards: spare.sorted_by(yard => yard.place) }
  none
}

spec fn spare_yards(loom: Loom) -> [WarpYard] {
  if loom.warp is some(warp) { warp.yards } else { [] }
}

// Gives up the warp that no piece is booked on, and returns it as waste.
pub fn Loom.cut_off(edit self) -> Warp {
  claim fails == (old @warp is none)
  claim @warp is none and @jobs == old @jobs
  claim if succeeds { old @warp == result }

  @warp.take() else fail Refusal.no_warp
}

// Removes and returns the jobs that are done by Friday night.
pub fn Loom.finish_week(edit self, week: Week) -> List<Job> {
  claim result + @jobs == old @jobs and @warp == old @warp
  claim every job in result { job.ends <= calendar.end_of(week) }
  claim every job in @jobs { job.ends > calendar.end_of(week) }
  claim every hank: Hank {
    @tally(hank) + tally_of_jobs(result, hank) == (old self).tally(hank)
  }

  var done = List<Job>()
  while @jobs.first() is some(job) and job.ends <= calendar.end_of(week) {
    done.push(@jobs.remove(0))
  }

  done
}
