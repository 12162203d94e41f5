import server/scenarios { anonymous, kill, start, wait }
import ./main { play }
import ./testing/steps { ask_about_law, progress_of }
import ./testing/users { Graduate, acquaint, admitted, joined, signed_in }

with scenarios

test "a request that has no chain can be sent once there is one" {
  play(() => {
    (ann, bo, cy) = (admitted("ann"), admitted("bo"), admitted("cy", :law))
    id = ask_about_law(ann)
    expect progress_of(ann, id) is :stuck
      and ann.client.send(Server.requests.distance(:law)) is none
    expect ann.client.send(Server.requests.look_again(id)) fails e
      and e.message == "There's still no chain to a willing adviser."

    acquaint([ann, bo, cy])
    expect ann.client.send(Server.requests.distance(:law)) == 1

    // The second call mustn't take the request away from Bo.
    for _ in 0..2 { ann.client.send(Server.requests.look_again(id)) }
    expect progress_of(ann, id) == :traveling(2)

    ann.client.send(Server.requests.withdraw(id))
    expect ann.client.send(Server.requests.look_again(id)) fails e
      and e.message == "This request is closed."
  })
}

test "a member has one open request in a field, and makes five in a week" {
  play(() => {
    ann = admitted("ann")
    for _ in 0..5 {
      id = ask_about_law(ann)
      expect ask_about_law(ann) fails e and e.message.contains("already have an open request")
      ann.client.send(Server.requests.withdraw(id))
    }

    wait(167h)
    expect ask_about_law(ann) fails e and e.message.contains("5 requests in the last week")
    wait(1h)
    _ = ask_about_law(ann)
  })
}

test "only a member can ask, and only they can open or change their request" {
  play(() => {
    (id, bo) = (ask_about_law(admitted("ann")), admitted("bo").client)
    asking = Server.requests.ask(:law, "Hello", "Hello")
    expect anonymous().send(asking) fails e and e.kind is :signed_out
    expect joined("cy").send(asking) fails e and e.kind is :forbidden
    expect signed_in("admin").send(Server.requests.one(id)) fails e and e.kind is :forbidden
    expect bo.send(Server.requests.mine()).is_empty()
    expect bo.send(Server.requests.one(id)) fails e and e.kind is :not_found
    expect bo.send(Server.requests.look_again(id)) fails e and e.kind is :not_found
    expect bo.send(Server.requests.withdraw(id)) fails e and e.kind is :not_found
  })
}

test "a request is made once, even if it's sent again after the server is killed" {
  play(() => {
    ann = admitted("ann")
    same_call = Graduate { ..ann, client: ann.client.with_header("idempotency-key", "k1") }
    id = ask_about_law(same_call)
    kill()
    start([])
    expect ask_about_law(same_call) == id and ann.client.send(Server.requests.mine()).size == 1
  })
}
