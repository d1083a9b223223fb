// A game whose every answer is checked: against the plain mill in model.tests, the books in
// audit.tests, and what then happens, in hindsight.tests.
import ./audit { Audit }
import ./command
import ./hindsight
import ./market { Market }
import ./mill { Mill }
import ./model { Model }
import ./session { Game, loom_columns }
import ./wording

pub type AuditedGame { game: Game, model: Model, books: Audit, earlier_books: List<Audit> = [] }

pub fn AuditedGame.new(season: Market) -> AuditedGame {
  AuditedGame { game: Game.with_market(season), model: Model.new(season), books: Audit.new() }
}

pub fn AuditedGame.mill(self) -> read Mill { @game.mill() }

pub fn AuditedGame.is_over(self) -> Bool { @game.is_over() }

pub fn AuditedGame.type_line(edit self, line: Str) { _ = @answer(line) }

pub fn AuditedGame.type_lines(edit self, lines: [Text]) {
  for line in lines { @type_line(line) }
}

pub fn AuditedGame.answer(edit self, line: Str) -> List<Text> {
  before = copy @mill()
  moves = @game.moves_to_undo()
  answer = @game.answer(line)
  typed = command.parse(line)
  @model.obey(typed)
  @model.compare(@mill())
  if typed is :next | :look and not @game.is_over() {
    hindsight.check_hints(answer, @mill())
    expect loom_columns(answer) == @model.loom_columns()
  }

  if typed is :next {
    @books.record(before, typed)
    @earlier_books.clear()
    @books.compare(@mill())
    hindsight.check_friday(before, @mill())
  } else if @game.moves_to_undo() > moves {
    @earlier_books.push(@books)
    @books.record(before, typed)
    if typed is :book(request) { @books.record_run(before, request.side, answer) }
    if typed is :cancel(label) { hindsight.check_cancel(before, @mill(), label) }
    if typed is :warp(job) and job.design is :for_order(number, _, _) {
      hindsight.check_threading(answer, @mill(), job.side, @mill().order(number))
    }

    if typed is :weave(job) and job.design is :for_order(number, _, _) {
      hindsight.check_forecast(answer, @mill(), @mill().order(number))
    }
  } else if @game.moves_to_undo() < moves {
    @books = @earlier_books.pop() else panic("it undid a move that wasn't made")
  } else {
    expect @mill() == before
  }

  answer
}

// Plans a run and then books it. Returns what plan said.
pub fn AuditedGame.plan_and_book(edit self, words: Str) -> List<Text> {
  :plan(request) = command.parse("plan {words}") else panic("it's a plan")
  planned = @answer("plan {words}")
  expect planned.filter(line => line.contains("is left out")) == @model.left_out(request)

  moves = @game.moves_to_undo()
  booked = @answer("book {words}")
  last = planned[planned.size - 1]
  if @game.moves_to_undo() > moves {
    expect booked == planned + ["Booked. You have {wording.pounds(@mill().cash)}."]
    hindsight.check_run(planned, @mill())
  } else if last.starts_with("That would cost") {
    expect booked == [last] and not planned.any(line => line.contains("the bank"))
  } else {
    expect booked == planned
  }

  planned
}
