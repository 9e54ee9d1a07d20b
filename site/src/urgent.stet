// The urgent mail that has been sent, and how each message stands against its deadline.
import ./office { Office }
import ./plan { Errand }

// An urgent message that has been sent. `spare` is how many ticks it has left, or had left when it
// arrived, so it's negative for one that's late.
pub data Urgent { key id: Size, errand: Errand, is_delivered: Bool, spare: Int }

pub fn Urgent.is_late(self) -> Bool { @spare < 0 }

fn urgent_at(office: Office, id: Size) -> Urgent? {
  :urgent(_, index) = office.post.sent[id].kind else return none
  errand = office.plan.errands[index]
  arrival = office.post.delivered_at.get(id)
  spare = errand.due() - (arrival else office.post.now)
  Urgent { id, errand, is_delivered: arrival is not none, spare }
}

pub fn urgent_mail(office: Office) -> List<Urgent> {
  claim every id in 0..office.post.sent.size {
    if urgent_at(office, id) is some(urgent) { result.has(urgent) }
  }

  claim every urgent in result {
    urgent.id < office.post.sent.size and urgent_at(office, urgent.id) == urgent
  }

  var found = List<Urgent>()
  for id in 0..office.post.sent.size {
    if urgent_at(office, id) is some(urgent) { found.push(urgent) }
  }

  found
}
