import calls { Seen }
import server/scenarios { Checkpoint, checkpoint, set_peer, start, wait }
import ./admissions
import ./introductions
import ./main { play }
import ./people
import ./person { Profile }
import ./requests
import ./testing/casts { ForkAtBo, ann_bo_and_cy, fork_at_ann, fork_at_bo }
import ./testing/steps { ask_about_law, passes_on, statuses }
import ./testing/users {
  acquaint, admitted, application_by, joined, mail_to, save_profile, signed_in,
}

with scenarios

test "a newcomer is mailed when they're admitted" {
  play(() => {
    since = checkpoint()
    _ = admitted("ann")
    expect mail_to("ann", since).last()
      == "You've been admitted to Pass Along. https://app.example/"
  })
}

test "each person is mailed when a request reaches them, and its asker when it ends" {
  play(() => {
    ForkAtBo { ann, bo, cy, di, .. } = fork_at_bo()
    wait(10s)
    since = checkpoint()
    id = ask_about_law(ann)
    waiting: Text =
      "A request for advice is waiting for you. https://app.example/introductions/{id}"
    expect mail_to("Bo", since) == [waiting] and mail_to("Cy", since).is_empty()
    passes_on(bo, id, cy)
    expect mail_to("Cy", since) == [waiting]

    news = if each(true, false) {
      cy.client.send(Server.introductions.advise(id, "Never too late."))
      "An adviser has written back."
    } else {
      for holder in [cy, di] { holder.client.send(Server.introductions.decline(id)) }
      "No chain is left for your request."
    }

    expect mail_to("Ann", since) == ["{news} https://app.example/requests/{id}"]
    expect mail_to("Bo", since) == [waiting] and mail_to("Flo", since).is_empty()
  })
}

test "people are also mailed when a request reaches them after a silence, or a second look" {
  play(() => {
    (ann, bo, cy) = (admitted("ann"), admitted("bo", :law), admitted("cy", :law))
    id = ask_about_law(ann)
    acquaint([bo, ann, cy])
    wait(10s)
    since = checkpoint()
    ann.client.send(Server.requests.look_again(id))
    for expected in [[0, 1, 0], [0, 1, 1], [1, 1, 1]] {
      expect ["ann", "bo", "cy"].map(name => mail_to(name, since).size) == expected
      wait(168h + 1m)
    }
  })
}

test "after the relay has been down, only the mail that's still true is sent" {
  play(() => {
    ForkAtBo { ann, bo, cy, .. } = fork_at_bo()
    wait(10s)
    set_peer("smtp", :down)
    passes_on(bo, ask_about_law(ann), cy)
    since = checkpoint()
    set_peer("smtp", :ok)
    wait(15m)
    expect mail_to("Bo", since).is_empty() and mail_to("Cy", since).size == 1
  })
}

test "thanks are mailed to the chain that was answered, and not to a helper in an earlier one" {
  play(() => {
    ForkAtBo { ann, bo, cy, di, flo } = fork_at_bo()
    id = ask_about_law(ann)
    passes_on(bo, id, cy)
    acquaint([ann, di])
    cy.client.send(Server.introductions.decline(id))
    passes_on(di, id, flo)
    flo.client.send(Server.introductions.advise(id, "Never too late."))
    wait(10s)

    since = checkpoint()
    ann.client.send(Server.requests.thank(id, "Thank you."))
    expect ["Ann", "Bo", "Cy", "Di", "Flo"].map(name => mail_to(name, since).size)
      == [0, 0, 0, 1, 1]
    expect statuses(bo) == [:passed_on]
      and bo.client.send(Server.introductions.one(id)).thanks is none
  })
}

// ## A long outage

// Brings the relay back after this long, and gives the mail 12 hours to go out.
fn comes_back_after(outage: Duration) -> Checkpoint {
  wait(outage)
  since = checkpoint()
  set_peer("smtp", :ok)
  wait(12h)
  since
}

test "after an outage of days, a request's holder is mailed, and not someone who had it earlier" {
  set_time_limit(120s)
  play(() => {
    ann = fork_at_ann().ann
    wait(10s)
    set_peer("smtp", :down)
    _ = ask_about_law(ann)
    (outage, expected) = each((100h, [1, 0]), (24h * 8, [0, 1]))
    since = comes_back_after(outage)
    expect ["Bo", "Di"].map(name => mail_to(name, since).size) == expected
  })
}

type Mishap = nothing | restart | disabled_for_an_hour

test "each kind of mail that's still true goes out once, after an outage of up to 30 days" {
  set_time_limit(5m)
  play(() => {
    (ForkAtBo { ann, bo, cy, .. }, admin) = (fork_at_bo(), signed_in("admin"))
    (hal, ivy) = (admitted("Hal"), admitted("Ivy", :law))
    (jo, kim) = (admitted("Jo"), admitted("Kim", :law))
    for pair in [[hal, ivy], [jo, kim]] { acquaint(pair) }
    gus = joined("Gus")
    save_profile(gus, Profile { class_year: 2015 })
    wait(10s)

    set_peer("smtp", :down)
    application = application_by("Gus", admin)
    admin.send(Server.admissions.admit(Seen.of(application)))
    id = ask_about_law(ann)
    passes_on(bo, id, cy)
    cy.client.send(Server.introductions.advise(id, "Never too late."))
    ann.client.send(Server.requests.thank(id, "Thank you."))
    ivy.client.send(Server.introductions.decline(ask_about_law(hal)))
    _ = ask_about_law(jo)

    mishap = each(Mishap.nothing, Mishap.restart, Mishap.disabled_for_an_hour)
    for is_disabled in [true, false] {
      wait(1h)
      if mishap == :restart { start([]) }
      if mishap != :disabled_for_an_hour { continue }
      for reader in [application.id, ann.id, bo.id, hal.id] {
        admin.send(Server.people.set_disabled(reader, is_disabled))
      }
    }

    outage = each(3h, 73h, 167h, 24h * 30)
    since = comes_back_after(outage - 2h)
    for (name, subject) in [
      ("Gus", some(News.admitted)),
      ("Ann", some(News.answered)),
      ("Bo", some(News.thanked)),
      ("Cy", some(News.thanked)),
      ("Hal", some(News.stuck)),
      ("Ivy", none),
      ("Kim", if outage < 168h { some(News.asked) } else { none }),
    ] {
      sent = mail_to(name, since).map(line => Text(line.cut('.').0))
      expect sent == if subject is some(news) { [Text(news.subject())] } else { [] }
    }
  })
}

test "nobody is mailed while they're disabled, even about what happened before" {
  play(() => {
    (ann, bo) = (admitted("Ann"), admitted("Bo", :law))
    acquaint([ann, bo])
    wait(10s)
    set_peer("smtp", :down)
    bo.client.send(Server.introductions.advise(ask_about_law(ann), "Never too late."))
    wait(1h)
    signed_in("admin").send(Server.people.set_disabled(ann.id, true))
    expect mail_to("Ann", comes_back_after(1h)).is_empty()
  })
}

test "a mail that no outage has held up doesn't wait for a disabled reader" {
  play(() => {
    ((ann, bo, cy), admin) = (ann_bo_and_cy(), signed_in("admin"))
    id = ask_about_law(ann)
    passes_on(bo, id, cy)
    cy.client.send(Server.introductions.advise(id, "Never too late."))
    wait(10s)

    since = checkpoint()
    admin.send(Server.people.set_disabled(bo.id, true))
    ann.client.send(Server.requests.thank(id, "Thank you."))
    wait(1m)
    admin.send(Server.people.set_disabled(bo.id, false))
    wait(1h)
    expect ["Bo", "Cy"].map(name => mail_to(name, since).size) == [0, 1]
  })
}
