// A refusal lasts: the asker's next requests in that field leave its maker out.
import server/scenarios { checkpoint, wait }
import ./admissions { Graduate, admitted, save_profile }
import ./circle { acquaint }
import ./introductions { passes_on, statuses }
import ./main { play }
import ./notices { mail_to }
import ./person { Profile }
import ./requests { ask_about_law, progress_of }

// Ann knows Bo, and Bo knows Cy, who advises in law and finance.
fn ann_bo_and_cy() -> (Graduate, Graduate, Graduate) {
  (ann, bo, cy) = (admitted("Ann"), admitted("Bo"), admitted("Cy"))
  save_profile(cy.client, Profile { class_year: 2015, fields: [:finance, :law], is_advising: true })
  acquaint([ann, bo, cy])
  (ann, bo, cy)
}

fn ask_be_declined_and_withdraw(asker: Graduate, friend: Graduate, adviser: Graduate) {
  id = ask_about_law(asker)
  passes_on(friend, id, adviser)
  adviser.client.send(Server.introductions.decline(id))
  asker.client.send(Server.requests.withdraw(id))
}

fn is_refused_another_look(asker: Graduate, id: Str) -> Bool {
  asker.client.send(Server.requests.look_again(id)) catch refusal {
    return refusal.message == "There's still no chain to a willing adviser."
  }

  false
}

test "someone who declined isn't reached by the asker's next request in that field" with scenarios {
  play(() => {
    (ann, bo, cy) = ann_bo_and_cy()
    ask_be_declined_and_withdraw(ann, bo, cy)
    wait(10s)

    since = checkpoint()
    id = ann.client.send(Server.requests.ask(:law, "The bar", "In other words"))
    expect progress_of(ann, id) is :stuck and is_refused_another_look(ann, id)
    expect statuses(bo) == [:passed_on] and statuses(cy) == [:declined]
    expect mail_to("Bo", since).is_empty() and mail_to("Cy", since).is_empty()
    for other in [bo, cy] {
      expect other.client.send(Server.introductions.one(id)) fails e and e.kind is :not_found
    }
  })
}
