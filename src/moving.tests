// Moving a payment that was entered for the wrong person.
import tasks
import server/scenarios { kill, start }
import ./main { play }
import ./people
import ./tabs
import ./helpers/accounts { id_of, invited, joined, signed_in }
import ./helpers/office { Office }

with scenarios

const stale = "That tab has just changed. Check it, and try again."

test "a moved payment covers the second person's oldest bills, and can be voided there" {
  play(() => {
    office = Office()
    _ = office.bill(office.ann, 14.25, day: 0)
    _ = office.bill(office.bo, 12.50, day: 1)
    _ = office.bill(office.bo, 8.00, day: 0)
    _ = office.bill(office.bo, 9.00, day: 2, placer: office.eli)
    (anns, bos) = (office.tab(office.ann, office.dana), office.tab(office.bo, office.dana))
    with_eli = office.tab(office.bo, office.eli).statement()
    anns.enter(:payment, 14.25, "cash")
    anns.kept_by(office.eli).move(0, office.bo)
    statements = (anns.statement(), bos.statement())
    kill()
    start([])
    expect (anns.statement(), bos.statement()) == statements
    expect anns.balance() == 14.25 and bos.balance() == 6.25 and bos.left() == [0, 6.25]
    expect bos.statement().entries[0].note == "cash"
    expect office.tab(office.bo, office.eli).statement() == with_eli
      and with_eli.tab.standing.balance == 9

    bos.void(0)
    expect bos.move(0, office.ann) fails e and e.message == "That entry has already been voided."
    expect anns.move(0, office.eli) fails e and e.message == "That payment has already been moved."
    expect anns.void(0) fails e and e.message == "That payment has already been moved."
    expect bos.balance() == 20.50 and anns.balance() == 14.25
  })
}

test "a move opens the second person's tab, and the payment can be moved back" {
  play(() => {
    (office, cy) = (Office(), invited("Cy"))
    (anns, cys) = (office.tab(office.ann, office.dana), office.tab(cy, office.dana))
    anns.enter(:payment, 50.00)
    anns.move(0, cy)
    expect cys.kept_by(cy).balance() == -50.00 and anns.balance() == 0
    cys.move(0, office.ann)
    expect anns.balance() == -50.00 and cys.balance() == 0
  })
}

test "only a coordinator moves a payment, and only to someone else who could have paid it" {
  play(() => {
    (office, admin) = (Office(), signed_in("admin"))
    newcomer = joined("cy")
    admin.send(Server.people.invite("Fay", "fay@example.com", :coworker))
    anns = office.tab(office.ann, office.dana)
    anns.enter(:payment, 10.00)
    before = (anns.statement(), admin.send(Server.tabs.list()))
    for payer_id in [office.ann.id, office.dana.id, newcomer.id, id_of("fay")] {
      expect anns.keeper.send(anns.moving(0, payer_id)) fails e and e.kind is :invalid
    }

    expect anns.keeper.send(anns.moving(0, "nobody")) fails e and e.kind is :not_found
    expect anns.move(each(-1, 1), office.bo) fails e and e.kind is :not_found
    for coworker in [office.ann, office.bo] {
      expect coworker.send(anns.moving(0, office.bo.id)) fails e and e.kind is :forbidden
    }

    expect (anns.statement(), admin.send(Server.tabs.list())) == before
  })
}

test "a payment to a former coordinator moves to a tab that's open, and opens no other" {
  play(() => {
    (office, admin) = (Office(), signed_in("admin"))
    _ = office.bill(office.bo, 9.00, day: 0, placer: office.eli)
    anns = office.tab(office.ann, office.eli)
    anns.enter(:payment, 9.00)
    admin.send(Server.people.set_role(office.eli.id, :coworker))
    admin.send(Server.people.set_role(office.bo.id, :waiting))
    expect anns.move(0, office.dana) fails e
      and e.message == "A tab can only be opened with a current coordinator."
    anns.move(0, office.bo)
    expect anns.balance() == 0 and office.tab(office.bo, office.eli).balance() == 0
  })
}

test "a refund isn't moved, and nor is a payment that a refund rests on" {
  play(() => {
    office = Office()
    anns = office.tab(office.ann, office.dana)
    anns.enter(:payment, 10.00)
    anns.enter(:payment, 2.00)
    anns.enter(:refund, 2.01)
    expect anns.move(2, office.bo) fails e and e.message == "A refund can't be moved."
    expect anns.move(0, office.bo) fails e and e.message.ends_with("Void the refund first.")
    anns.void(2)
    anns.enter(:refund, 2.00)
    anns.move(0, office.bo)
    expect anns.balance() == 0 and office.tab(office.bo, office.dana).balance() == -10.00
  })
}

test "a move needs the first tab as it stands, and puts pages of both tabs out of date" {
  play(() => {
    office = Office()
    (anns, bos) = (office.tab(office.ann, office.dana), office.tab(office.bo, office.dana))
    anns.enter(:payment, 8.00)
    too_early = anns.moving(0, office.bo.id)
    anns.enter(:payment, 1.00)
    anns.void(1)
    expect office.eli.send(too_early) fails e and e.message == stale

    moving = anns.moving(0, office.bo.id)
    bos.enter(:payment, 3.00)
    entering = [anns.entering(:payment, 1.00), bos.entering(:payment, 1.00)]
    office.eli.send(moving)
    if each(false, true) { bos.move(1, office.ann) }
    for call in entering { expect office.eli.send(call) fails e and e.message == stale }
  })
}

test "of two coordinators who move one payment at once, the second is told" {
  play(() => {
    (office, cy) = (Office(), invited("Cy"))
    anns = office.tab(office.ann, office.dana)
    anns.enter(:payment, 8.00)
    both = [office.dana, office.eli]
    moves = [anns.moving(0, office.bo.id), anns.moving(0, cy.id)]
    simulate(only: [], () => {
      replies = tasks.map_index(2, it => both[it].post_call(moves[it]))
      expect replies.count(reply => reply.contains(stale)) == 1
    })

    expect anns.balance() == 0
    expect [office.bo, cy].map(it => office.tab(it, office.dana).balance()).sorted() == [-8.00, 0]
  })
}

test "a move is saved whole and once, even if the server crashes or its disk fails" {
  play(() => {
    office = Office()
    (anns, bos) = (office.tab(office.ann, office.dana), office.tab(office.bo, office.dana))
    anns.enter(:payment, 4.25)
    (same_call, call) = (office.dana.retrying(), anns.moving(0, office.bo.id))
    _ = simulate(() => same_call.post_call(call))
    expect anns.balance() + bos.balance() == -4.25
    same_call.send(call)
    kill()
    start([])
    same_call.send(call)
    expect anns.balance() == 0 and bos.balance() == -4.25 and bos.entries().size == 1
  })
}
