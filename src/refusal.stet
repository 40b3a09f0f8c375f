// The reasons for refusing a request. A case's name is the error code that the client gets.
import error

pub table Refusal  | status: u16 | message: Literal {
  too_few_artists  | 400         | "A mural needs at least two artists."
  repeated_artist  | 400         | "An artist is named twice."
  no_neighbors     | 400         | "The wall needs two paintable panels that share an edge."
  too_many_artists | 400         | "There are more artists than panels to draw."
  not_organizer    | 403         | "Only the mural's organizer may do that."
}

pub fn Refusal.error(self) -> error.Error { error.new(@status, "{@message}", code: "{self}") }
