// Moving a payment that was entered for the wrong person.
import tasks
import server/scenarios { kill, start }
import ./main { play }
import ./people
import ./tabs
import ./helpers/accounts { id_of, invited, joined, signed_in }
import ./helpers/week { Week }

with scenarios

const stale = "That tab has just changed. Check it, and try again."

test "a moved payment covers the second person's oldest bills, and can be voided there" {
  play(() => {
    week = Week()
    _ = week.bill(week.ann, 14.25, day: 0)
    _ = week.bill(week.bo, 12.50, day: 1)
    _ = week.bill(week.bo, 8.00, day: 0)
    _ = week.bill(week.bo, 9.00, day: 2, placer: week.eli)
    (anns, bos) = (week.tab(week.ann, week.dana), week.tab(week.bo, week.dana))
    with_eli = week.tab(week.bo, week.eli).statement()
    anns.enter(:payment, 14.25, "cash")
    anns.kept_by(week.eli).move(0, week.bo)
    statements = (anns.statement(), bos.statement())
    kill()
    start([])
    expect (anns.statement(), bos.statement()) == statements
    expect anns.balance() == 14.25 and bos.balance() == 6.25 and bos.left() == [0, 6.25]
    expect bos.statement().entries[0].note == "cash"
    expect week.tab(week.bo, week.eli).statement() == with_eli
      and with_eli.tab.standing.balance == 9

    bos.void(0)
    expect bos.move(0, week.ann) fails e and e.message == "That entry has already been voided."
    expect anns.move(0, week.eli) fails e and e.message == "That payment has already been moved."
    expect anns.void(0) fails e and e.message == "That payment has already been moved."
    expect bos.balance() == 20.50 and anns.balance() == 14.25
  })
}

test "a move opens the second person's tab, and the payment can be moved back" {
  play(() => {
    (week, cy) = (Week(), invited("Cy"))
    (anns, cys) = (week.tab(week.ann, week.dana), week.tab(cy, week.dana))
    anns.enter(:payment, 50.00)
    anns.move(0, cy)
    expect cys.kept_by(cy).balance() == -50.00 and anns.balance() == 0
    cys.move(0, week.ann)
    expect anns.balance() == -50.00 and cys.balance() == 0
  })
}

test "only a coordinator moves a payment, and only to someone else who could have paid it" {
  play(() => {
    (week, admin) = (Week(), signed_in("admin"))
    newcomer = joined("cy")
    admin.send(Server.people.invite("Fay", "fay@example.com", :coworker))
    anns = week.tab(week.ann, week.dana)
    anns.enter(:payment, 10.00)
    before = (anns.statement(), admin.send(Server.tabs.list()))
    for payer_id in [week.ann.id, week.dana.id, newcomer.id, id_of("fay")] {
      expect anns.keeper.send(anns.moving(0, payer_id)) fails e and e.kind is :invalid
    }

    expect anns.keeper.send(anns.moving(0, "nobody")) fails e and e.kind is :not_found
    expect anns.move(each(-1, 1), week.bo) fails e and e.kind is :not_found
    for coworker in [week.ann, week.bo] {
      expect coworker.send(anns.moving(0, week.bo.id)) fails e and e.kind is :forbidden
    }

    expect (anns.statement(), admin.send(Server.tabs.list())) == before
  })
}

test "a payment to a former coordinator moves to a tab that's open, and opens no other" {
  play(() => {
    (week, admin) = (Week(), signed_in("admin"))
    _ = week.bill(week.bo, 9.00, day: 0, placer: week.eli)
    anns = week.tab(week.ann, week.eli)
    anns.enter(:payment, 9.00)
    admin.send(Server.people.set_role(week.eli.id, :coworker))
    admin.send(Server.people.set_role(week.bo.id, :waiting))
    expect anns.move(0, week.dana) fails e
      and e.message == "A tab can only be opened with a current coordinator."
    anns.move(0, week.bo)
    expect anns.balance() == 0 and week.tab(week.bo, week.eli).balance() == 0
  })
}

test "a refund isn't moved, and nor is a payment that a refund rests on" {
  play(() => {
    week = Week()
    anns = week.tab(week.ann, week.dana)
    anns.enter(:payment, 10.00)
    anns.enter(:payment, 2.00)
    anns.enter(:refund, 2.01)
    expect anns.move(2, week.bo) fails e and e.message == "A refund can't be moved."
    expect anns.move(0, week.bo) fails e and e.message.ends_with("Void the refund first.")
    anns.void(2)
    anns.enter(:refund, 2.00)
    anns.move(0, week.bo)
    expect anns.balance() == 0 and week.tab(week.bo, week.dana).balance() == -10.00
  })
}

test "a move needs the first tab as it stands, and puts pages of both tabs out of date" {
  play(() => {
    week = Week()
    (anns, bos) = (week.tab(week.ann, week.dana), week.tab(week.bo, week.dana))
    anns.enter(:payment, 8.00)
    too_early = anns.moving(0, week.bo.id)
    anns.enter(:payment, 1.00)
    anns.void(1)
    expect week.eli.send(too_early) fails e and e.message == stale

    moving = anns.moving(0, week.bo.id)
    bos.enter(:payment, 3.00)
    entering = [anns.entering(:payment, 1.00), bos.entering(:payment, 1.00)]
    week.eli.send(moving)
    if each(false, true) { bos.move(1, week.ann) }
    for call in entering { expect week.eli.send(call) fails e and e.message == stale }
  })
}

test "of two coordinators who move one payment at once, the second is told" {
  play(() => {
    (week, cy) = (Week(), invited("Cy"))
    anns = week.tab(week.ann, week.dana)
    anns.enter(:payment, 8.00)
    both = [copy week.dana, copy week.eli]
    moves = [anns.moving(0, week.bo.id), anns.moving(0, cy.id)]
    simulate(only: [], () => {
      replies = tasks.map_index(2, it => both[it].post_call(moves[it]))
      expect replies.count(reply => reply.contains(stale)) == 1
    })

    expect anns.balance() == 0
    expect [week.bo, cy].map(it => week.tab(it, week.dana).balance()).sorted() == [-8.00, 0]
  })
}

test "a move is saved whole and once, even if the server crashes or its disk fails" {
  play(() => {
    week = Week()
    (anns, bos) = (week.tab(week.ann, week.dana), week.tab(week.bo, week.dana))
    anns.enter(:payment, 4.25)
    (same_call, call) = (week.dana.retrying(), anns.moving(0, week.bo.id))
    _ = simulate(() => same_call.post_call(call))
    expect anns.balance() + bos.balance() == -4.25
    same_call.send(call)
    kill()
    start([])
    same_call.send(call)
    expect anns.balance() == 0 and bos.balance() == -4.25 and bos.entries().size == 1
  })
}
