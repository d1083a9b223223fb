// Types these lines, and returns the answer to the last one.
fn Session.say(edit self, lines: Str) -> Text {
  var answer = List<Text>()
  for line in lines.lines() { answer = @answer(line) }
  answer.join("\n")
}

test "dyeing, threading, weaving and cutting off" {
  var game = Session.new(1)
  expect game.say("warp left 20 G6 B6") == "There isn't enough yarn. Hanks missing: B 120 G 120"
  expect game.say("dye B 200 G 200")
    == "Dyed 200 blue (lot 1), 200 green (lot 2) for £500. You have £2,000."
  expect game.say("warp left 20 G6 B6")
    == "The left loom is threading 20 yards of GGGGGGBBBBBB, until Wednesday of week 1."
  expect game.say("weave left 8 G2 B10")
    == "The left loom is weaving piece A, 8 yards, until Monday of week 2."
  expect game.say("weave left 1 G12") == "That loom is booked for the rest of this week."
  expect game.say("cut left") == "You cut off 12 yards of warp as waste."
}
