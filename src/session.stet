// One sitting at the game: a line goes in, and the lines to print come out.
import ./accounts
import ./advice
import ./command { Command, Design, JobRequest }
import ./help
import ./loom
import ./market
import ./mill { Mill }
import ./order { Order }
import ./planner { RunRequest }
import ./report
import ./screen
import ./sett { Sett }
import ./swatch { Ink }
import ./wording
import ./yarn { Yards }

pub type Session {
  mill: Mill,
  ink: Ink = :plain,
  // The mill before each of this week's moves. Undo stops at Monday, or it would show the future.
  earlier: List<Mill> = [],
  has_quit: Bool = false,
}

pub fn Session.new(seed: Int, ink: Ink = :plain) -> Session {
  Session { mill: Mill.new(market.deal(seed)), ink }
}

pub fn Session.opening(self) -> List<Text> { screen.monday(@mill) }

pub fn Session.is_over(self) -> Bool { @has_quit or @mill.is_closed }

pub fn Session.answer(edit self, line: Str) -> List<Text> {
  require not @is_over()

  // A line that can't be read costs nothing. Nor does any other, unless it can be undone.
  claim if command.parse(line) returns typed {
    typed is :next | :undo
      or (identical(@mill, old @mill) and identical(@earlier, old @earlier))
      or identical(@earlier, old @earlier + [old @mill])
  } else {
    identical(self, old self)
  }

  if line.is_blank() { return [] }
  parsed = command.parse(line) catch mistake { return [mistake.message()] }
  before = copy @mill
  lines = @obey(parsed) catch e {
    return match e {
      yarn.Shortage(shortage) => [wording.shortage(shortage)]
      loom.Refusal(refusal) => [wording.loom_refusal(refusal)]
      mill.Refusal(refusal) => [wording.mill_refusal(refusal)]
      planner.NothingToWeave(refusal) => wording.nothing_to_weave(refusal)
    }
  }

  if is_move(parsed) { @earlier.push(before) }
  lines
}

fn is_move(command: Command) -> Bool {
  match command {
    :dye(_) | :warp(_) | :weave(_) | :book(_) | :cancel(_) | :cut(_) | :sell(_, _) | :rag(_) => true
    :look | :order(_) | :share(_) | :share_with(_) | :plan(_) | :swatch(_) => false
    :undo | :next | :help | :quit => false
  }
}

fn Session.obey(edit self, command: Command) -> List<Text> {
  claim if fails { identical(self, old self) }
  claim if command is :plan(_) { identical(self, old self) }
  claim if command is not :next | :undo {
    identical(@earlier, old @earlier) and (is_move(command) or identical(@mill, old @mill))
  }

  match command {
    :dye(batches) => {
      lots = @mill.dye(batches)
      [wording.dyed(batches, lots, @mill.cash)]
    }
    :warp(request) => @book_job(:warp, request)
    :weave(request) => @book_job(:weave, request)
    :plan(request) => advice.plan(@mill, planner.propose(@mill, request))
    :book(request) => @book_run(request)
    :cancel(label) => wording.canceled(@mill.cancel(label))
    :cut(side) => ["You cut off {wording.yards(@mill.cut_off(side))} of warp as waste."]
    :sell(number, labels) => [wording.sale(@mill.sell(number, labels))]
    :rag(labels) => [wording.rags(@mill.sell_as_rags(labels))]
    :undo => [@undo()]
    :next => @next_week()
    :look => screen.everything(@mill) + advice.remnant_sales(@mill)
    :order(number) => advice.comparison(@mill, @mill.order(number), @ink)
    :share(warp) => advice.sharing(@mill, warp)
    :share_with(number) => advice.sharing(@mill, @mill.order(number).sample.warp)
    :swatch(plaid) => swatch.large(plaid, @ink)
    :help => help.rules()
    :quit => {
      @has_quit = true
      []
    }
  }
}

type JobKind = warp | weave

fn Session.book_job(edit self, kind: JobKind, request: JobRequest) -> List<Text> {
  (side, preference) = (request.side, request.preference)
  (yards, stripes, wanted) = fill_in(@mill, kind, request.design)
  before = @mill.store
  job = match (kind, wanted) {
    (:warp, _) => @mill.thread(side, stripes, yards, preference)
    (:weave, none) => @mill.weave(side, stripes, yards, preference)
    (:weave, some(order)) => @mill.weave_for(order.number, side, stripes, yards, preference)
  }

  outlook = wanted.map(order => advice.outlook(@mill, order, side, job)) else []
  [wording.booked(side, job)] + wording.yarn_used(before, @mill.store) + outlook
}

// Returns a job's length and stripes, and the order that it's for, which supplies any that the
// player left out.
fn fill_in(works: Mill, kind: JobKind, design: Design) -> (Yards, Sett, Order?) {
  match design {
    :own(yards, stripes) => (yards, stripes, none)
    :for_order(number, yards, stripes) => {
      wanted = works.order(number)
      usual = if kind is :warp { wanted.sample.warp } else { wanted.sample.weft }
      (yards else wanted.yards, stripes else usual, wanted)
    }
  }
}

fn Session.book_run(edit self, request: RunRequest) -> List<Text> {
  proposal = planner.propose(@mill, request)
  _ = @mill.book(proposal.run)
  advice.booked_run(@mill, proposal) + ["Booked. You have {wording.pounds(@mill.cash)}."]
}

fn Session.undo(edit self) -> Text {
  claim if (old @earlier).is_empty() {
    identical(self, old self)
  } else {
    identical(@earlier + [@mill], old @earlier)
  }

  @mill = @earlier.pop() else return "There's nothing to undo this week."
  "Undone. You have {wording.pounds(@mill.cash)}."
}

fn Session.next_week(edit self) -> List<Text> {
  @earlier.clear()
  week = @mill.run_week()
  var lines = report.friday(@mill, week, @ink)
  if not @mill.is_closed {
    return lines + [""] + screen.monday(@mill) + advice.remnant_sales(@mill)
  }

  if not @mill.shelf.is_empty() { lines.push(wording.rags(@mill.clear_shelf())) }
  lines + [""] + accounts.closing(@mill)
}
