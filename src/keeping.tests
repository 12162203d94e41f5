// An asker keeps a request from the people on its list.
import server/scenarios { checkpoint, wait }
import ./account { joined, signed_in }
import ./admissions { Graduate, admitted, application_by, save_profile }
import ./circle { acquaint }
import ./introductions { passes_on, statuses }
import ./main { play }
import ./notices { mail_to }
import ./person { Profile }
import ./profiles { count_of }
import ./requests { progress_of }
import ./people

with scenarios

// Ann's shortest chain is through Bo to Cy. The next is through Di and Ed to Flo.
pub data Six {
  ann: Graduate,
  bo: Graduate,
  cy: Graduate,
  di: Graduate,
  ed: Graduate,
  flo: Graduate,
}

pub fn six() -> Six {
  (ann, bo, cy) = (admitted("Ann"), admitted("Bo"), admitted("Cy", :law))
  (di, ed, flo) = (admitted("Di"), admitted("Ed"), admitted("Flo", :law))
  acquaint([cy, bo, ann, di, ed, flo])
  Six { ann, bo, cy, di, ed, flo }
}

pub fn asks_without(asker: Graduate, people: [Graduate]) -> Text {
  asker.client.send(Server.requests.ask(:law, "Leaving?", "I'm unhappy.", people.map(it => it.id)))
}

fn forecast_without(asker: Graduate, people: [Graduate]) -> Int? {
  asker.client.send(Server.requests.distance(:law, people.map(it => it.id)))
}

fn newcomer() -> Graduate {
  client = joined("Nat")
  save_profile(client, Profile { class_year: 2015 })
  Graduate { id: application_by("Nat", signed_in("admin")).id, client }
}

test "a request goes round someone on its list, whether or not its asker knows them" {
  play(() => {
    Six { ann, bo, cy, di, ed, flo } = six()
    boss = if each(true, false) { bo } else { cy }
    wait(10s)
    since = checkpoint()
    expect forecast_without(ann, []) == 1 and forecast_without(ann, [boss]) == 2
    id = asks_without(ann, [boss])
    passes_on(di, id, ed)
    passes_on(ed, id, flo)
    flo.client.send(Server.introductions.advise(id, "Leave."))
    expect progress_of(ann, id) is :answered(advice) and advice.author.id == flo.id

    for (name, other) in [("Bo", bo), ("Cy", cy)] {
      expect other.client.send(Server.introductions.one(id)) fails e and e.kind is :not_found
      expect mail_to(name, since).is_empty() and count_of(other) == 0
    }
  })
}

const yourself = "Choose someone other than yourself."
const not_a_member = "Someone you picked isn't in the network."
const too_many = "You can keep a request from up to 5 people."

test "asking and its forecast refuse the asker's own name, a sixth, and anyone who isn't a member" {
  play(() => {
    (Six { ann, bo, cy, di, ed, flo }, gus, hal) = (six(), admitted("Gus"), admitted("Hal"))
    signed_in("admin").send(Server.people.set_disabled(hal.id, true))
    refused: List<(List<Graduate>, Str)> = [
      ([bo, ann], yourself),
      ([newcomer()], not_a_member),
      ([hal], not_a_member),
      ([Graduate { ..hal, id: "nobody" }], not_a_member),
      ([bo, cy, di, ed, flo, gus], too_many),
    ]

    for (people, refusal) in refused {
      expect forecast_without(ann, people) fails e and e.message == refusal
      expect asks_without(ann, people) fails e and e.message == refusal
    }

    expect ann.client.send(Server.requests.mine()).is_empty() and statuses(bo).is_empty()
    expect progress_of(ann, asks_without(ann, [bo, cy, di, ed, flo, bo])) is :stuck
  })
}
