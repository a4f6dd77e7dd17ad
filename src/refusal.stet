// Why a step of a case is refused. The name of each is the error code that the client gets.
import error
import ./review { Verdict }

pub table Refusal | status: u16 | message: error.Sentence {
  no_threat       | 409         | "No known approach is inside the limit."
  no_help         | 409         | "The burn doesn't widen any approach that's inside the limit."
  creates_risk    | 409         | "The burn brings another approach inside the limit."
  leaves_risk     | 409         | "The burn leaves an approach inside the limit."
  no_contact      | 409         | "No contact can deliver the command before the burn."
  wrong_status    | 409         | "The case's status doesn't allow that."
}

pub fn Refusal.of_verdict(verdict: Verdict) -> Refusal {
  match verdict {
    :no_threat => :no_threat
    :no_help => :no_help
    :creates_risk => :creates_risk
    :leaves_risk => :leaves_risk
    :clear => panic("a clear burn isn't refused")
  }
}

pub fn Refusal.to_error(self) -> error.Error { error.new(@status, @message, code: "{self}") }
