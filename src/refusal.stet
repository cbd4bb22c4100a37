// Every way in which the game can turn a move down. A case's name is the code that a client sees.
import error

pub table Refusal | status: u16 | reason: Literal {
  already_joined  | 409         | "You are in this season already."
  season_full     | 409         | "A season has at most 12 growers."
}

pub fn Refusal.error(self) -> error.Error { error.new(@status, "{@reason}", code: "{self}") }
