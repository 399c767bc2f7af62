// A customer's problem, and who is answerable for it.
import error
import ./handover { Handover }
import ./label { Label }

pub type Severity = urgent | normal

pub type Outcome = accepted | failed | canceled

// Someone's request that a case be passed on. It stands until it has an outcome.
pub data PassRequest {
  by: Text,
  is_by_manager: Bool,  // They were a manager or an admin at the time.
  to: Text? = none,     // With nobody named, the candidates are asked by rank.
  outcome: Outcome? = none,
}

pub data Case {
  title: Label,
  customer: Label,
  severity: Severity,
  opened_at: Moment,
  due: Moment? = none,  // when the customer has been promised an update
  owner: Text? = none,
  handover: Handover? = none,
  resolved_at: Moment? = none,
  request: PassRequest? = none,  // the latest
}

pub fn Case.is_open(self) -> Bool { @resolved_at is none }

pub fn Case.receiver(self) -> Text? { @handover?.receiver }

pub fn Case.is_requested(self) -> Bool { @request is some(request) and request.outcome is none }

// Returns the person whom a standing request names.
pub fn Case.named(self) -> Text? {
  if @is_requested() { @request?.to } else { none }
}

pub fn Case.check_open(self) {
  if not @is_open() {
    fail error.conflict("That case is resolved.", code: "resolved")
  }
}

pub fn Case.claim_for(edit self, engineer: Str) {
  claim succeeds == (old @owner is none)
  claim if succeeds { @owner == engineer }

  if @owner is not none {
    fail error.conflict("That case has an owner.", code: "already_claimed")
  }

  @owner = engineer
  @handover = none
  @end_request(:canceled)
}

pub fn Case.check_offered_to(self, engineer: Str) {
  if @receiver() != engineer {
    fail error.conflict("That case isn't being offered to you.", code: "not_offered")
  }
}

pub fn Case.accept(edit self, engineer: Str) {
  claim succeeds == ((old self).receiver() == engineer)
  claim if succeeds { @owner == engineer and @handover is none }

  @check_offered_to(engineer)
  @owner = engineer
  @handover = none
  @end_request(:accepted)
}

pub fn Case.decline(edit self, engineer: Str, now: Moment) {
  @check_offered_to(engineer)
  if edit @handover is some(handover) { handover.decline(now) }
}

pub fn Case.resolve(edit self, now: Moment) {
  @resolved_at = now
  @end_request(:canceled)
}

// Begins a handover or joins the one under way. The next review makes the offer.
pub fn Case.make_request(edit self, take request: PassRequest, now: Moment) {
  claim @owner == old @owner and @receiver() is none

  var handover = @handover else Handover(now)
  handover.start_over(now)
  handover.was_requested = true
  @handover = handover
  @request = request
}

// The next review calls the handover off, unless the case has to move anyway.
pub fn Case.cancel_request(edit self, now: Moment) {
  claim @owner == old @owner

  if not @is_requested() {
    fail error.conflict("That case has no request to cancel.", code: "no_request")
  }

  @end_request(:canceled)
  if edit @handover is some(handover) { handover.start_over(now) }
}

// A request that has already ended keeps its outcome.
pub fn Case.end_request(edit self, outcome: Outcome) {
  if edit @request is some(request) and request.outcome is none { request.outcome = outcome }
}
