const patience = 3s

type Who = a | b | c | d
type Step = join(Who) | make_urgent(Who) | return_to_front(Who) | admit(Who) | forget(Who)

data PlainWait {
  who: Who,
  since: Duration,
  is_ordinary: Bool = true,
  is_urgent: Bool = false,
  passers: Set<Who> = Set(),
}

fn Who.id(self) -> PreviewId { PreviewId { client: "acme", name: @name } }

test "a line agrees with a list in which each wait has a set of its passers" (steps: List<Step>) {
  var line = Line(), plain = List<PlainWait>(), now = 0s
  for step in steps {
    now += 1s
    match step {
      :join(who) => {
        line.join(who.id(), now)
        if not plain.any(it => it.who == who) { plain.push(PlainWait { who, since: now }) }
      }
      :make_urgent(who) => {
        at = plain.find_where(it => it.who == who) else continue
        line.make_urgent(who.id())
        if replace(edit plain[at].is_ordinary, false) { plain[at].is_urgent = true }
        plain.sort_by(it => it.is_ordinary)
      }
      :return_to_front(who) => if not plain.any(it => it.who == who) {
        line.return_to_front(who.id(), now)
        plain.insert(0, PlainWait { who, since: now, is_ordinary: false })
      }
      :admit(who) => {
        at = plain.find_where(it => it.who == who) else continue
        line.admit(who.id(), patience)
        admitted = plain.remove(at)
        for position, edit wait in plain {
          is_newcomer = admitted.is_urgent and admitted.since - wait.since >= patience
          if position < at or is_newcomer { wait.passers.add(who) }
        }
      }
      :forget(who) => {
        line.forget(who.id())
        plain.retain(it => it.who != who)
        for edit wait in plain { wait.passers.swap_remove(who) }
      }
    }

    expect line.previews() == plain.map(it => it.who.id())
    for at, wait in line.waits {
      expect wait.since == plain[at].since
      expect Set.of(Who.all.filter(who => line.has_passed(who.id(), wait, patience)))
        == plain[at].passers
    }
  }
}

test "a passer that goes back to the front has still passed just those that it was behind" {
  var line = Line()
  line.join(Who.a.id(), 0s)
  line.join(Who.b.id(), 0s)
  line.admit(Who.b.id(), patience)
  for who in [Who.c, :b, :d] { line.return_to_front(who.id(), 1s) }
  line.admit(Who.b.id(), patience)
  passed = line.waits.filter(wait => line.has_passed(Who.b.id(), wait, patience))
  expect passed.map(wait => wait.preview.name).join(" ") == "d a"
}

test "a wait that becomes urgent keeps its passers, and gains none that were admitted before" {
  var line = Line()
  for who in Who.all { line.join(who.id(), 0s) }
  for who in [Who.b, :d] { line.admit(who.id(), patience) }
  line.make_urgent(Who.c.id())
  passers = Who.all.filter(who => line.has_passed(who.id(), line.waits[0], patience))
  expect line.previews() == [Who.c.id(), Who.a.id()] and passers == [Who.d]
}
