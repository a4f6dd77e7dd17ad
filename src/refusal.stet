// Why a step of a case, or the acceptance of a threat, is refused. The name of each is the error
// code that the client gets.
import error
import ./review { Verdict }

pub table Refusal   | status: u16 | message: error.Sentence {
  no_threat         | 409         | "No known approach is inside the limit."
  no_help           | 409         | "The burn doesn't widen any approach that's inside the limit."
  creates_risk      | 409         | "The burn brings another approach inside the limit."
  leaves_risk       | 409         | "The burn leaves an approach inside the limit."
  no_contact        | 409         | "No contact can deliver the command before the burn."
  wrong_status      | 409         | "The case's status doesn't allow that."
  not_at_a_desk     | 403         | "You don't sit at any of this satellite's desks."
  not_called_in     | 403         | "A deputy acts only once their desk has missed its deadline."
  old_round         | 409         | "That isn't the case's current round. Look at its figures again."
  already_signed    | 409         | "You or your desk have signed this round already."
  risk_not_accepted | 409         | "The director, and nobody else, lists in accepts each warning that ends up inside the limit."
  burn_pending      | 409         | "This satellite already has an authorized burn pending."
  cannot_send       | 409         | "That contact isn't under way, or has too little time left for the command."
  go_ahead_lapsed   | 409         | "The go-ahead was given, but it no longer holds, so don't send the command. Look at the case again."
  not_due           | 409         | "The burn's time hasn't come yet."
  cannot_accept     | 403         | "Only the flight director can accept a threat, or their deputy while it's late or has no contact."
  not_found         | 404         | "There's no such warning."
  not_a_threat      | 409         | "That warning isn't a threat."
  old_revision      | 409         | "That isn't the warning's stored revision. Look at it again."
  below_floor       | 409         | "The miss is under that floor already, by itself or with the burn that was sent."
}

pub fn Refusal.of_verdict(verdict: Verdict) -> Refusal {
  match verdict {
    :no_threat => :no_threat
    :no_help => :no_help
    :creates_risk => :creates_risk
    :leaves_risk => :leaves_risk
    :clear => panic("a clear burn isn't refused")
  }
}

pub fn Refusal.to_error(self) -> error.Error { error.new(@status, @message, code: "{self}") }
