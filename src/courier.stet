// The call to an office. An office takes only the first body that it gets with each number, and
// always answers with a receipt for that one. So a delivery whose fate is unknown can be settled by
// sending its number again with no notices: the office either has it, or now never will.
import json { Json }
import system
import web
import ./config { Office }
import ./desk { Outcome }
import ./hours
import ./notices { Notice }
import ./permit { Fields }

const timeout = 30s

pub type Errand = deliver(List<Notice>) | recall(households: List<Text>)

spec fn Errand.notice_count(self) -> Int {
  match self {
    :deliver(notices) => notices.size
    :recall(households) => households.size
  }
}

spec fn Errand.is_about(self, household: Str) -> Bool {
  match self {
    :deliver(notices) => any notice in notices { notice.household == household }
    :recall(households) => households.has(household)
  }
}

pub data NoReceipt { reason: LogLine, is_out_of_step: Bool = false }

data Body is Json { office: Text, number: Int, stamp: Text?, notices: List<Notice> }

// This describes the first body that the office got with the number. It needn't give the stamp.
data Receipt is Json { number: Int, notices: Int, stamp: Text?, rejected: List<Text> = [] }

pub fn run(office: Office, number: Int, stamp: Text?, errand: Errand) -> Outcome fails NoReceipt {
  // A delivery is taken only on a receipt for all of its notices, and recalled only on one for
  // none.
  claim if succeeds {
    last post(_, _, _, _) returned receipt
      and receipt.notices == if result is :recalled { 0 } else { errand.notice_count() }
  }

  // The households that count as rejected are just those that it names, and all were in the body.
  claim if succeeds {
    last post(_, _, _, _) returned receipt and every household: Text {
      result.rejects(household) == receipt.rejected.has(household)
        and if result.rejects(household) { errand.is_about(household) }
    }
  }

  // A receipt for some other body settles nothing.
  claim if succeeds {
    last post(_, _, _, _) returned receipt
      and receipt.number == number
      and (receipt.stamp is none or receipt.stamp == stamp)
  }

  // The one call has this delivery's number and stamp, and a recall has no notices.
  claim post.calls.size == 1
  claim before post(called_office, sent_number, sent_stamp, sent) {
    identical(called_office, office)
      and sent_number == number
      and sent_stamp == stamp
      and if errand is :deliver(notices) { identical(sent, notices) } else { sent.is_empty() }
  }

  (receipt, households) = match errand {
    :deliver(notices) =>
      (post(office, number, stamp, notices), notices.map(notice => notice.household))
    :recall(recalled) => (post(office, number, stamp, []), copy recalled)
  }

  is_recalled = errand is :recall(_) and receipt.notices == 0
  first_body: List<Text> = if is_recalled { [] } else { households }
  if receipt.notices != first_body.size {
    fail NoReceipt { reason: "its receipt has the wrong count of notices" }
  }

  rejected = Set.of(receipt.rejected)
  if not rejected.all(household => first_body.has(household)) {
    fail NoReceipt { reason: "its receipt rejects a household that wasn't in the delivery" }
  }

  if is_recalled {
    :recalled
  } else if rejected.is_empty() {
    :taken
  } else {
    :taken_except(rejected)
  }
}

// Returns the office's receipt for this number and stamp.
fn post(office: Office, number: Int, stamp: Text?, notices: [Notice]) -> Receipt fails NoReceipt {
  // This is the last place to stop a field from leaking, so it doesn't trust its callers.
  require notices.all(notice => is_permitted(notice, office))
  claim never uses network except [web.Client.send]
  claim before web.Client.send(client, _, _) {
    identical(client.site, office.site)
      and every notice in notices { notice.is_allowed_by(office.permit) }
  }

  claim before web.Client.send(_, _, _) {
    last hours.Hours.is_open(tested, _) returned true and identical(tested, office.hours)
  }

  // Neither the client nor its pool may send it again. By then, a change in it may have been
  // retracted, or the office may have closed.
  claim web.Http.send.calls.size <= 1
  claim before web.Http.send(_, _, sent) { sent.effect is :once and sent.max_redirects == 0 }

  body = json.encode(Body { office: office.name, number, stamp, notices })
  if not office.hours.is_open(hours.germany().to_local(Clock.now())) {
    fail NoReceipt { reason: "it has just closed" }
  }

  request = web.Request { method: "POST", body: :json(body), effect: :once }

  // The office might be closing a kept connection, and that would lose the call. Without
  // `connect_timeout`, a TLS handshake would only get 10 s.
  network = web.Network { reuse: :never, connect_timeout: timeout }
  sent = web.Client { site: office.site, timeout, network }.send("/deliveries", request)
  :response(response) = sent else fail NoReceipt { reason: system.unquoted_line(sent.describe()) }
  if not 200 <= response.status <= 299 {
    fail NoReceipt { reason: "it answered {response.status}" }
  }

  receipt = json.decode<Receipt>(response.body) catch _ {
    fail NoReceipt { reason: "its answer isn't a receipt" }
  }

  if receipt.number != number {
    fail NoReceipt { reason: "its receipt has the wrong number" }
  }

  if receipt.stamp is not none and receipt.stamp != stamp {
    fail NoReceipt {
      reason: "its receipt has another stamp, so the data folder is out of step with it",
      is_out_of_step: true,
    }
  }

  receipt
}

fn is_permitted(notice: Notice, office: Office) -> Bool {
  (notice.periods else []).all(period => are_permitted(period.fields, office))
    and are_permitted(notice.fields, office)
    and are_permitted(notice.previous, office)
}

fn are_permitted(shown: Fields?, office: Office) -> Bool {
  fields = shown else return true
  fields.all((name, _) => office.permit.fields.any(permitted => permitted == name))
}
