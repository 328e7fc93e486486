// What the tests of several modules share.
import ./expedition { Expedition }
import ./game
import ./steps { Step }
import ./supplies { Count, Supplies }

// This season has no blizzards on the Barrier.
pub const calm_season = 55007

// Full rations for a party of four.
pub fn for_days(days: Count) -> Supplies { Supplies { food: 4 * days, fuel: days } }

// Plays the lines, which are separated by slashes, and returns the last answer.
pub fn answer_in(season: Int, script: Str) -> Text {
  var trip = Expedition.new(season), plan = List<Step>(), reply = List<Text>()
  for line in script.split('/') { reply = game.answer(edit trip, edit plan, line) }
  reply.join("\n")
}

pub fn answer_to(script: Str) -> Text { answer_in(calm_season, script) }
