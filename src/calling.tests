import tasks
import server/scenarios
import ./main { play }
import ./helpers/accounts { invited }
import ./helpers/office { Office }
import ./helpers/posted_lunch { PostedLunch, curry, rolls, soup }

with scenarios

fn read_aloud(lunch: PostedLunch) -> List<Text> {
  lunch.sheet().lines.map(line => {
    notes = line.variations.map(it => ", {it.count} {it.note}").join("")
    "{line.count} {line.name}{notes}: {line.cost}"
  })
}

test "the list is redone as dishes run out, and as they come back" {
  play(() => {
    office = Office()
    lunch = PostedLunch(office.dana)
    _ = office.crowd(lunch)
    as_picked: List<Text> = ["1 Pad thai: 12.50", "3 Green curry, 2 Mild: 42.75"]
    expect read_aloud(lunch) == as_picked

    lunch.limit(curry, 1)
    expect read_aloud(lunch)
      == ["1 Pad thai: 12.50", "1 Green curry, 1 Mild: 14.25", "2 Tom yum, 1 Extra lime: 19.50"]
    lunch.limit(soup, 0)
    expect read_aloud(lunch) == ["2 Pad thai, 1 No peanuts: 25.00", "1 Green curry, 1 Mild: 14.25"]
    lunch.limit(curry, none)
    expect read_aloud(lunch) == as_picked
  })
}

test "four people race for two portions, and the first two in line get them" {
  play(() => {
    office = Office()
    lunch = PostedLunch(office.dana)
    lunch.limit(curry, 2)
    people = [office.ann, office.bo, invited("Cy"), office.eli]
    call = lunch.picking(people[0], [curry, rolls])
    simulate(only: [], () => {
      _ = tasks.map_index(people.size, it => people[it].send(call))
    })

    for person in people {
      mine = lunch.seen_by(person).mine else panic("everyone has picked")
      expect mine.meal?.dish.id == if mine.place <= 2 { curry } else { rolls }
    }
  })
}

test "only a coordinator reads the call sheet or sets a limit, and only for a real dish" {
  play(() => {
    office = Office()
    lunch = PostedLunch(office.dana)
    expect office.ann.send(Server.calling.sheet(lunch.id)) fails e and e.kind is :forbidden
    expect office.ann.send(lunch.limiting(curry, 0)) fails e and e.kind is :forbidden
    expect lunch.limit(99, 0) fails e and e.message == "That dish is no longer on the menu."
  })
}

test "each note is said with its own dish, and only notes that read the same are said together" {
  play(() => {
    office = Office()
    lunch = PostedLunch(office.dana)
    lunch.limit(rolls, 0)
    for index, note in ["NO CRÈME", "\u{a0}no crème", "no creme", " \u{a0}"] {
      lunch.pick(invited("diner{index}"), [rolls, curry], ["For the rolls", note])
    }

    lunch.pick(office.dana, [soup], ["no crème"])
    expect read_aloud(lunch)
      == ["4 Green curry, 2 NO CRÈME, 1 no creme: 57.00", "1 Tom yum, 1 no crème: 9.75"]
  })
}
