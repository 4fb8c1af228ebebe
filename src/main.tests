// These tests run the real main on a simulated machine, with a fake helper and simulated time.
import exec { Script }
import server/scenarios { run_command, set_disk_fault, start_command, wait, write_file }
import ./scenes {
  Pace, checking, event, expect_news, fake_helper, helper_calls, news_of, on, one_job, push, roomy,
  run_events, summary, tight,
}

// Revisions of a web service that calls a database. Each service takes 100 MB.
const v1 = "web:v1>db db:16"
const v2 = "web:v2>db db:16"
const v3 = "web:v3>db db:16"
const bad = "web:bad>db db:16"

with scenarios

fn with_helper(pace: Pace, scene: fn()) {
  scenarios.run(main, autostart: false, () => {
    fake_helper(pace)
    scene()
  })
}

// Events and helpers

test "a push becomes a running preview, and a bad line doesn't stop the work" {
  with_helper(:usual, () => {
    worker = start_command(tight)
    worker.type_text("\n[]\n" + push("a", v1))
    wait(21s)
    expect worker.stdout().lines() == [
      `{"type":"rejected","line":2,"reason":"must be an object"}`,
      `{"type":"starting","client":"acme","preview":"a","revision":"v1"}`,
      `{"type":"ready","client":"acme","preview":"a","revision":"v1","addresses":{"db":"at-1","web":"at-2"}}`,
    ]
    expect helper_calls() == ["start 1 acme db 16 100", "start 2 acme web v1 100 db=at-1"]
  })
}

test "a rejection gives its line once" {
  lines = [
    "\n",
    `{"type":"visit","client":"acme","preview":"pr-1","urgent":true}` + "\n",
    push("a", v1).replace("calls", "call"),
    `{"type":"visit","client":"acme"}`,
  ]

  with_helper(:usual, () => {
    expect run_events(tight, lines).stdout.lines() == [
      `{"type":"rejected","line":2,"reason":"the name at column 50 isn't allowed here"}`,
      `{"type":"rejected","line":3,"reason":"\"services[0]\": call isn't allowed here. Did you mean calls?"}`,
      `{"type":"rejected","line":4,"reason":"\"preview\": is needed"}`,
    ]
  })
}

test "a push that's refused says why, and opens no preview" {
  events = [
    push("a", "", revision: "r1"),
    push("a", "web:1 web:2", revision: "r2"),
    push("a", "web:1>db", revision: "r3"),
    "\n",
    push("a", "web:1>api api:1>web", revision: "r4"),
    event("visit", "a"),
    event("close", "b"),
  ]

  with_helper(:quick, () => {
    ended = run_events(one_job, events)
    expect ended.exit_code == 0
    expect ended.stdout.lines() == [
      `{"type":"failed","client":"acme","preview":"a","revision":"r1","reason":"there are no services"}`,
      `{"type":"failed","client":"acme","preview":"a","revision":"r2","reason":"web is declared twice"}`,
      `{"type":"failed","client":"acme","preview":"a","revision":"r3","reason":"web calls db, which isn't declared"}`,
      `{"type":"failed","client":"acme","preview":"a","revision":"r4","reason":"these services call each other in a circle: api, web"}`,
      `{"type":"unknown","client":"acme","preview":"a"}`,
      `{"type":"closed","client":"acme","preview":"b"}`,
    ]
  })
}

test "a service is shared only if its client, its memory and all that it calls are the same" {
  pushes = [
    push("a", "db:16 web:v1>db"),
    push("b", "db:17 web:v1>db"),
    push("c", "web:v1>db db:16"),
    push("d", "db:16:200"),
    push("a", "db:16", client: "zeta"),
  ]

  with_helper(:quick, () => {
    ended = run_events(one_job, pushes)
    expect_news(ended, [
      "starting a, starting b, starting c, starting d, starting a",
      "ready a, ready c, ready b, ready d, ready a",
      "asleep a, asleep c, asleep b, asleep d, asleep a",
    ])
    expect ended.stdout.lines()[5..7].all(it => it.ends_with(`{"db":"at-1","web":"at-2"}}`))
    expect helper_calls().filter(call => call.starts_with("start")) == [
      "start 1 acme db 16 100",
      "start 2 acme web v1 100 db=at-1",
      "start 3 acme db 17 100",
      "start 4 acme web v1 100 db=at-3",
      "start 5 acme db 16 200",
      "start 6 zeta db 16 100",
    ]
  })
}

test "a start has to print an address last, and in time" {
  with_helper(:quick, () => {
    on("start chatty", prints: "pulling the image\nweb.test\n\n")
    on("start mute", prints: "all done\n")
    pushes = [push("a", "web:chatty"), push("b", "web:mute"), push("c", "web:bad")]
    ended = run_events("{one_job} --timeout 2s", pushes)
    expect_news(ended, [
      "starting a, starting b, starting c, ready a, failed b, failed c, asleep a",
    ])
    lines = ended.stdout.lines()
    expect lines[3].ends_with(`"addresses":{"web":"web.test"}}`)
    expect lines[4].ends_with(`"reason":"web didn't start: the helper printed no address"}`)
    expect lines[5].ends_with(`"reason":"web didn't start: the helper took over 2s"}`)
  })
}

test "helpers run at the same time, and events are answered meanwhile" {
  with_helper(:usual, () => {
    worker = start_command(tight)
    worker.type_text(push("a", v1) + push("b", v2))
    wait(5s)
    worker.type_text(event("visit", "z"))
    wait(16s)
    expect summary(worker.stdout()) == "starting a, starting b, unknown z, ready a, ready b"
  })
}

test "a replacement that hangs times out, and only it is stopped" {
  with_helper(:usual, () => {
    worker = start_command(tight)
    worker.type_text(push("a", v1))
    wait(1m)
    worker.type_text(push("a", bad))
    wait(6m)
    expect summary(worker.stdout()) == "starting a, ready a, starting a, failed a"
    expect worker.stdout().contains("web didn't start: the helper took over 300s")
    expect helper_calls()[2..] == ["start 3 acme web bad 100 db=at-1", "stop 3"]
  })
}

test "a start whose helper is killed has failed" {
  with_helper(:usual, () => {
    Exec.wait.answer_next(:killed(15))
    ended = run_command(tight, input: push("a", "web:a:100"))
    expect ended.exit_code == 0 and summary(ended.stdout) == "starting a, failed a"
    expect ended.stdout.contains("web didn't start: the helper was killed by signal 15")
  })
}

// The line

test "a preview that waits for memory starts when another goes idle" {
  with_helper(:usual, () => {
    worker = start_command(tight)
    worker.type_text(push("a", v1) + push("b", v2) + push("c", v3))
    wait(5m)
    worker.type_text(event("visit", "a"))
    wait(5m)
    expect summary(worker.stdout()) == "starting a, starting b, waiting c, ready a, ready b"
    wait(40s)
    expect summary(worker.stdout()).ends_with("ready b, asleep b, starting c, ready c")
  })
}

test "a large preview gets its turn, though small ones keep coming" {
  with_helper(:usual, () => {
    worker = start_command(roomy)
    worker.type_text(push("first", "web:first:200") + push("large", "web:large:900"))
    for number in 1..=6 {
      wait(4m)
      expect news_of("large", worker.stdout()).has("ready") == (number == 6)
      worker.type_text(push("small-{number}", "web:small-{number}:200"))
    }

    // The third was the last to pass it. Once that one was idle, there was room.
    expect summary(worker.stdout()).contains("ready small-3, waiting small-4, waiting small-5")
  })
}

test "with no patience nobody passes a large preview, even after a newer push to it" {
  newer = each("", push("big", "web:big2:900"))
  pushes = [push("a", "web:a:300"), push("big", "web:big:900"), push("c", "web:c:300"), newer]
  with_helper(:usual, () => {
    expect_news(run_events("{one_job} --idle 0s --patience 0s", pushes), [
      "starting a, waiting big, waiting c, ready a, asleep a",
      "starting big, ready big, asleep big, starting c, ready c, asleep c",
    ])
  })
}

test "a preview that isn't overdue is passed" {
  pushes = [push("a", "web:a:300"), push("big", "web:big:900"), push("c", "web:c:300")]
  with_helper(:usual, () => {
    expect_news(run_events("{one_job} --idle 0s", pushes), [
      "starting a, starting c, waiting big, ready a, ready c, asleep c, asleep a",
      "starting big, ready big, asleep big",
    ])
  })
}

test "a preview that becomes overdue isn't passed when memory comes free" {
  pushes = [
    push("a", "web:a:600"),
    push("b", "web:b:300"),
    push("big", "web:big:900"),
    push("c", "web:c:500"),
  ]
  with_helper(:usual, () => {
    expect_news(run_events("{one_job} --idle 0s --patience 1s", pushes), [
      "starting a, starting b, waiting big, waiting c, ready a, ready b, asleep b, asleep a",
      "starting big, ready big, asleep big, starting c, ready c, asleep c",
    ])
  })
}

test "previews pass for as long as the protected one would fit beside them all" {
  pushes = [
    push("a", "web:a:500"),
    push("big", "web:big:700"),
    push("c", "web:c:200"),
    push("d", "web:d:100"),
    push("e", "web:e:1"),
  ]

  with_helper(:usual, () => {
    expect_news(run_events("{one_job} --idle 1h --patience 0s", pushes), [
      "starting a, starting c, starting d, waiting big, waiting e, ready a, ready c, ready d",
      "asleep a, asleep c, asleep d, asleep big, asleep e",
    ])
  })
}

test "what a passer would share with the protected preview counts once, before it has started" {
  pushes = [
    push("a", "web:a:200", client: "zeta"),
    push("big", "db:16:600 web:big:300>db"),
    push("x", "db:16:600 web:x>db", client: "beta"),
    push("c", "db:16:600 web:c>db"),
  ]

  with_helper(:usual, () => {
    expect_news(run_events("{one_job} --idle 1h --patience 0s", pushes), [
      "starting a, starting c, waiting big, waiting x, ready a, ready c",
      "asleep a, asleep c, asleep big, asleep x",
    ])
  })
}

test "a preview that shares all of its services isn't held back" {
  twin = push("twin", "web:a:500")
  pushes = [push("a", "web:a:500"), push("big", "web:big:900"), twin, push("c", "web:c:200")]
  with_helper(:usual, () => {
    expect_news(run_events("{one_job} --idle 1h --patience 0s", pushes), [
      "starting a, starting twin, waiting big, waiting c, ready a, ready twin",
      "asleep a, asleep twin, asleep big, asleep c",
    ])
  })
}

test "a preview that can't fit beside a failed stop isn't protected" {
  with_helper(:usual, () => {
    on("start broken", code: 3)
    on("stop 1", code: 9)
    pushes = [push("broken", "web:broken:200"), push("big", "web:big:900"), push("c", "web:c:300")]
    ended = run_events("{one_job} --idle 1h --patience 0s", pushes)
    expect ended.stderr.contains("running")
    expect_news(
      ended,
      [
        "starting broken, waiting big, waiting c, failed broken, starting big, stop_failed",
        "waiting big, starting c, ready c, asleep c, asleep big",
      ],
      exit_code: 1,
    )
  })
}

// Urgent pushes

// The announcements of previews that have the memory one after another.
fn in_turn(previews: [Str]) -> Text {
  waiting = previews[1..].map(it => "waiting {it}")
  later = previews[1..].map(it => "starting {it}, ready {it}, asleep {it}")
  first = previews[0]
  "starting {first}, {waiting.join(", ")}, ready {first}, asleep {first}, {later.join(", ")}"
}

test "an urgent push goes first" {
  pushes = [
    push("a", "app:a1:600"),
    push("b", "app:b1:600"),
    push("c", "app:c1:600", is_urgent: true),
  ]
  with_helper(:usual, () => {
    expect_news(run_events("{one_job} --idle 0s", pushes), [in_turn(["c", "a", "b"])])
  })
}

test "urgent previews keep the order in which they became so" {
  pushes = [
    push("a", "app:a1:600"),
    push("b", "app:b1:600", is_urgent: true),
    push("c", "app:c1:600"),
    push("d", "app:d1:600", is_urgent: true),
    push("b", "app:b2:600", is_urgent: true),
  ]

  with_helper(:usual, () => {
    expect_news(run_events("{one_job} --idle 0s", pushes), [in_turn(["b", "d", "a", "c"])])
  })
}

test "a waiting preview moves up, and later pushes and visits leave it there" {
  pushes = [
    push("a", "app:a1:600"),
    push("b", "app:b1:600"),
    push("c", "app:c1:600"),
    push("c", "app:c2:600", is_urgent: true),
    push("c", "app:c3:600"),
    event("visit", "c"),
    push("b", "app:b2:600", is_urgent: true),
  ]

  with_helper(:usual, () => {
    expect_news(run_events("{one_job} --idle 0s", pushes), [in_turn(["c", "b", "a"])])
    expect helper_calls().filter(call => call.starts_with("start"))
      == ["start 1 acme app c3 600", "start 2 acme app b2 600", "start 3 acme app a1 600"]
  })
}

test "a refused push makes nothing urgent, and a closure ends the urgency" {
  pushes = [
    push("a", "app:a1:600"),
    push("b", "app:b1:600"),
    push("b", "web:b:1001", is_urgent: true),
    push("c", "app:c1:600", is_urgent: true),
    event("close", "c"),
    push("c", "app:c2:600"),
  ]

  with_helper(:usual, () => {
    expect_news(run_events("{one_job} --idle 0s", pushes), [
      "failed b, closed c",
      in_turn(["a", "b", "c"]),
    ])
  })
}

test "an ordinary preview shares what an urgent one starts" {
  pushes = [
    push("z", "app:d1:700", client: "zeta"),
    push("a", "db:16:400 web:a1:200>db"),
    push("e", "db:16:400 web:e1:200>db", is_urgent: true),
  ]

  with_helper(:usual, () => {
    expect_news(run_events(one_job, pushes), [
      "starting e, starting a, waiting z, ready e, ready a, asleep e, asleep a, asleep z",
    ])
  })
}

test "a preview that fits passes an urgent one that doesn't, and the next run has no urgent ones" {
  pushes = [
    push("a", "web:a:600", is_urgent: true),
    push("b", "web:b:600", is_urgent: true),
    push("c", "web:c:300"),
  ]
  with_helper(:usual, () => {
    expect summary(run_events(one_job, pushes).stdout)
      == "starting a, starting c, waiting b, ready a, ready c, asleep a, asleep c, asleep b"
    expect summary(run_events(one_job, ["c", "a", "b"].map(it => event("visit", it))).stdout)
      == "asleep a, asleep b, asleep c, starting c, starting a, waiting b, ready c, ready a, "
        + "asleep c, asleep a, asleep b"
  })
}

test "a large preview gets its turn, though urgent ones keep coming" {
  with_helper(:usual, () => {
    worker = start_command(roomy)
    worker.type_text(push("first", "web:first:200") + push("large", "web:large:900"))
    for number in 1..=6 {
      wait(4m)
      expect news_of("large", worker.stdout()).has("ready") == (number == 6)
      worker.type_text(push("fix-{number}", "web:fix-{number}:200", is_urgent: true))
    }

    expect summary(worker.stdout()).contains("ready fix-3, waiting fix-4, waiting fix-5")
  })
}

test "with no patience, an urgent push goes first if the protected preview fits beside it" {
  pushes = [push("a", "web:a:600"), push("fix", "web:fix:400", is_urgent: true)]
  with_helper(:usual, () => {
    expect_news(run_events("{one_job} --patience 0s", pushes), [
      "starting fix, starting a, ready fix, ready a, asleep fix, asleep a",
    ])
  })
}

test "with no patience, an urgent push that leaves no room for the protected preview waits" {
  pushes = [push("a", "web:a:600"), push("fix", "web:fix:401", is_urgent: true)]
  with_helper(:usual, () => {
    expect_news(run_events("{one_job} --patience 0s", pushes), [
      "starting a, waiting fix, ready a, asleep a, asleep fix",
    ])
  })
}

// Turns among starting previews

test "a later preview uses at once just the memory that an earlier one won't need" {
  pushes = [
    push("old", "x:0:500 y:0:500"),
    push("big", "app:0:900"),
    push("s1", "one:0"),
    push("s2", "two:0"),
  ]

  with_helper(:quick, () => {
    on("stop 1", takes: 1.5s)
    on("stop 4", takes: 3s)
    expect_news(run_events("{roomy} --idle 0s", pushes), [
      "starting old, waiting big, waiting s1, waiting s2, ready old, asleep old",
      "starting big, starting s1, ready s1, asleep s1, starting s2, ready big, ready s2",
      "asleep big, asleep s2",
    ])
  })
}

test "a fix starts, though another preview keeps getting new revisions" {
  with_helper(:quick, () => {
    worker = start_command(roomy)
    is_urgent = each(false, true)
    for number in 1..=7 {
      worker.type_text(push("busy", "web{number}:slow:300", is_urgent: is_urgent))
      if number == 3 { worker.type_text(push("fix", "web:fix:600")) }
      wait(700ms)
    }

    expect news_of("fix", worker.stdout()) == ["starting", "ready"]
  })
}

test "a large preview starts, though stops are slow and small previews keep coming" {
  with_helper(:quick, () => {
    on("stop", takes: 1s)
    worker = start_command("{roomy} --idle 0s --patience 0s")
    for number in 1..=30 {
      worker.type_text(push("small-{number}", "web:small-{number}:100"))
      if number == 13 { worker.type_text(push("big", "web:big:900")) }
      wait(400ms)
    }

    expect news_of("big", worker.stdout()).has("ready")
  })
}

test "after a failed stop, the latest preview goes back, though all of it has begun" {
  pushes = [
    push("old", "x:0:400 y:0:600"),
    push("first", "db:slow web:0:500>db"),
    push("late", "app:slow:400"),
  ]

  with_helper(:quick, () => {
    on("stop 1", takes: 1s, code: 1)
    expect_news(
      run_events("{roomy} --idle 0s", pushes),
      [
        "starting old, waiting first, waiting late, ready old, asleep old",
        "starting first, starting late, stop_failed, waiting late",
        "ready first, asleep first, starting late, ready late, asleep late",
      ],
      exit_code: 1,
    )
  })
}

test "after a failed stop, only as many go back as have to" {
  pushes = [
    push("old", "x:0:400 y:0:600"),
    push("first", "db:slow web:slow:300>db"),
    push("mid", "api:slow:200"),
    push("late", "app:slow:300"),
  ]

  with_helper(:quick, () => {
    on("stop 1", takes: 1s, code: 1)
    expect_news(
      run_events("{roomy} --idle 0s", pushes),
      [
        "starting old, waiting first, waiting mid, waiting late, ready old, asleep old",
        "starting first, starting mid, starting late, stop_failed, waiting late",
        "ready mid, ready first, asleep first, starting late, ready late, asleep mid, asleep late",
      ],
      exit_code: 1,
    )
  })
}

// The end of a run, saving and restarts

test "at the end of the input, the starts finish and then everything is stopped in order" {
  with_helper(:usual, () => {
    ended = run_command(tight, input: push("a", v1).trim_end())
    expect ended.exit_code == 0 and summary(ended.stdout) == "starting a, ready a, asleep a"
    expect helper_calls()[2..] == ["stop 2", "stop 1"]
  })
}

test "what the last stops log reaches the worker's standard error" {
  with_helper(:usual, () => {
    Exec.register("helper", Script { steps: [:stderr("farewell\n")] }, ["stop"])
    ended = run_command(tight, input: push("a", "web:a:100"))
    expect ended.exit_code == 0 and ended.stderr == "farewell\n"
  })
}

test "a signal cuts the starts short, and stops all that may be running" {
  with_helper(:usual, () => {
    worker = start_command(tight)
    worker.type_text(push("a", v1) + push("b", bad) + push("c", v3))
    wait(1m)
    worker.signal(each(:term, :int, :hup))
    expect worker.wait_for_exit(10s) == 0
    expect summary(worker.stdout()).ends_with("ready a, asleep a, asleep b, asleep c")
    expect helper_calls()[3..] == ["stop 2", "stop 3", "stop 1"]
  })
}

// A helper can die of a signal just before the worker notices its own.
test "a start or stop that ends with the signal hasn't failed, but one that ended earlier has" {
  with_helper(:usual, () => {
    worker = start_command(roomy)
    worker.type_text(push("a", v1) + push("b", v2))
    wait(1m)
    is_start = each(true, false)
    Exec.register_once("helper", Script { steps: [:sleep(5s)], code: 143 }, [
      if is_start { "start" } else { "stop" },
    ])
    worker.type_text(if is_start { push("a", v3) } else { event("close", "b") })
    while helper_calls().size == 3 { wait(1ms) }

    is_earlier = each(false, true)
    wait(if is_earlier { 5.1s } else { 5.005s })
    worker.signal(each(:term, :int, :hup))
    expect worker.wait_for_exit(1m) == 0 and worker.stdout().contains("failed") == is_earlier

    revision = if is_start and not is_earlier { "v3" } else { "v1" }
    woken = run_command(roomy, input: event("visit", "a"))
    expect woken.stdout.contains(`"ready","client":"acme","preview":"a","revision":"` + revision)
  })
}

test "a check that ends with the signal finds no death" {
  with_helper(:usual, () => {
    on("check", takes: 5s, code: 3)
    worker = start_command("{tight} --check 1s")
    worker.type_text(push("a", "web:a:100"))
    wait(11s)
    expect helper_calls().size == 1
    while helper_calls().size == 1 { wait(1ms) }
    wait(5.005s)
    worker.signal(:term)
    expect worker.wait_for_exit(1m) == 0
    expect summary(worker.stdout()) == "starting a, ready a, asleep a"
  })
}

test "if nobody reads the announcements, the services are still stopped" {
  with_helper(:usual, () => {
    worker = start_command(tight)
    worker.type_text(push("a", v1))
    wait(5s)
    worker.close_output()
    expect worker.wait_for_exit(1m) == 1 and worker.stderr().lines().size == 1
    expect helper_calls()[2..] == ["stop 2", "stop 1"]
  })
}

test "no job begins if the announcements that go before it are lost" {
  with_helper(:usual, () => {
    worker = start_command(tight)
    worker.close_output()
    worker.type_text(push("a", v1))
    expect worker.wait_for_exit(1m) == 1
    expect not helper_calls().any(call => call.starts_with("start"))
  })
}

test "no service starts unless the state folder lists it" {
  with_helper(:usual, () => {
    worker = start_command(tight)
    wait(1s)
    set_disk_fault(:full)
    worker.type_text(push("a", v1))
    expect worker.wait_for_exit(1m) == 1
    expect not helper_calls().any(call => call.starts_with("start"))
  })
}

test "a preview isn't announced until a restart would remember it" {
  with_helper(:usual, () => {
    worker = start_command(tight)
    wait(1s)
    set_disk_fault(:slow(10s))
    worker.type_text(push("a", v1))
    wait(5s)
    expect worker.stdout() == ""
    wait(2m)
    expect summary(worker.stdout()).starts_with("starting a")
  })
}

test "what couldn't be saved isn't announced, and the addresses are taken back all the same" {
  with_helper(:usual, () => {
    worker = start_command(tight)
    worker.type_text(push("a", v1))
    wait(1m)
    set_disk_fault(:full)
    worker.type_text(event("close", "a") + push("b", v2))
    expect worker.wait_for_exit(1m) == 1 and worker.stderr().lines().size == 1
    expect summary(worker.stdout()) == "starting a, ready a, asleep a"
    expect helper_calls()[2..] == ["stop 2", "stop 1"]
  })
}

test "a closure that arrives with a signal outlasts a kill during the last stops" {
  with_helper(:usual, () => {
    worker = start_command(tight)
    worker.type_text(push("a", v1))
    wait(1m)
    worker.type_text(event("close", "a"))
    worker.signal(:term)
    wait(1s)
    expect summary(worker.stdout()).ends_with("closed a")
    worker.signal(:kill)
    wait(1s)
    expect summary(run_command(tight, input: event("visit", "a")).stdout).ends_with("unknown a")
  })
}

test "a closure that couldn't be announced is announced by the next run, and only by that" {
  with_helper(:usual, () => {
    worker = start_command(tight)
    worker.type_text(push("a", v1))
    wait(1m)
    worker.close_output()
    is_reopened = each(false, true)
    worker.type_text(event("close", "a") + if is_reopened { push("a", v2) } else { "" })
    expect worker.wait_for_exit(1m) == 1

    expect summary(run_command(tight).stdout)
      == if is_reopened { "closed a, asleep a" } else { "closed a" }
    expect summary(run_command(tight).stdout) == if is_reopened { "asleep a" } else { "" }
  })
}

test "addresses are taken back before the last stops, and before those after a crash" {
  with_helper(:usual, () => {
    var worker = start_command(tight)
    worker.type_text(push("a", v1))
    wait(1m)
    is_crash = each(false, true)
    worker.signal(if is_crash { :kill } else { :term })
    if is_crash {
      wait(1s)
      worker = start_command(tight)
    }

    wait(1s)
    expect summary(worker.stdout()).ends_with("asleep a") and helper_calls()[2..] == ["stop 2"]
  })
}

test "a failed stop is tried again every 30 seconds, however long the worker has run" {
  with_helper(:usual, () => {
    for _ in 0..2 {
      Exec.register_once("helper", Script { steps: [:sleep(2s)], code: 9 }, ["stop", "2"])
    }

    worker = start_command(tight)
    worker.type_text(push("a", v1))
    wait(5m)
    worker.type_text(event("close", "a"))
    wait(31s)
    expect helper_calls()[2..] == ["stop 2"]
    wait(2s)
    expect helper_calls()[2..] == ["stop 2", "stop 2"]
    wait(30s)
    expect helper_calls()[2..] == ["stop 2", "stop 2"]
    wait(4s)
    expect helper_calls()[2..] == ["stop 2", "stop 2", "stop 2", "stop 1"]
  })
}

test "a service that won't stop keeps its callees, and is reported" {
  with_helper(:usual, () => {
    on("stop 2", code: 9)
    ended = run_command(tight, input: push("a", v1))
    expect_news(ended, ["starting a, ready a, asleep a"], exit_code: 1)
    expect helper_calls()[2..] == ["stop 2"]
    expect ended.stderr.lines() == [
      "previews: instance 2 didn't stop: the helper exited with 9",
      "previews: 2 of the services may still be running",
    ]
  })
}

test "after a crash, the leftovers are stopped first, and a visit wakes a preview" {
  with_helper(:usual, () => {
    crashed = start_command(tight)
    crashed.type_text(push("a", v1) + push("b", v2) + event("close", "b"))
    wait(15s)
    crashed.signal(:kill)
    wait(1s)

    ended = run_command(tight, input: event("visit", "a") + event("visit", "b"))
    expect summary(ended.stdout) == "asleep a, unknown b, starting a, ready a, asleep a"
    expect helper_calls()[2..5] == ["stop 2", "stop 1", "start 3 acme db 16 100"]
  })
}

test "after a restart, a preview whose newest revision fails goes back to the one that worked" {
  with_helper(:usual, () => {
    first = start_command(tight)
    first.type_text(push("a", v1))
    wait(1m)
    first.type_text(push("a", bad))
    wait(1m)
    first.signal(each(:term, :kill))
    wait(1m)

    second = start_command(tight)
    second.type_text(event("visit", "a"))
    wait(6m)
    expect summary(second.stdout()) == "asleep a, starting a, failed a"
    second.type_text(event("visit", "a"))
    wait(1m)
    expect second.stdout().contains(`"type":"ready","client":"acme","preview":"a","revision":"v1"`)
  })
}

test "nothing starts while an earlier run's service won't stop" {
  with_helper(:usual, () => {
    on("stop 1", code: 9)
    _ = run_command(tight, input: push("a", v1))
    expect run_command(tight, input: push("a", v2)).exit_code == 1
    expect helper_calls()[2..] == ["stop 2", "stop 1", "stop 1"]
  })
}

test "a saved preview that no longer fits fails when it's visited" {
  with_helper(:usual, () => {
    _ = run_command(tight, input: push("a", v1))
    ended = run_command(tight.replace("300", "199"), input: event("visit", "a"))
    expect summary(ended.stdout) == "asleep a, failed a"
  })
}

// A run that was killed left this. Don't update it, since such folders have to go on opening.
const earlier_state = `{"next_id":9,"previews":[{"id":{"client":"acme","name":"pr-1"},"wanted":{"revision":"a2","services":[{"name":"db","version":"16","memory_mb":400,"calls":[]},{"name":"web","version":"bad","memory_mb":200,"calls":[0]}]},"last_ready":{"revision":"a1","services":[{"name":"db","version":"16","memory_mb":400,"calls":[]},{"name":"web","version":"a1","memory_mb":200,"calls":[0]}]}}],"leftovers":[{"id":7,"calls":[]},{"id":8,"calls":[7]}],"closures":[{"client":"acme","preview":"pr-2"}]}`

test "a state folder from an earlier release opens, and all of it is used" {
  visit = [event("visit", "pr-1")]
  with_helper(:quick, () => {
    on("start bad", code: 4)
    write_file("state/state.json", earlier_state)
    first = run_events(one_job, visit)
    expect_news(first, ["closed pr-2, asleep pr-1, starting pr-1, failed pr-1"])
    expect first.stdout.contains(`"a2","reason":"web didn't start: the helper exited with 4"`)
    expect helper_calls()[..3] == ["stop 8", "stop 7", "start 9 acme db 16 400"]

    second = run_events(one_job, visit)
    expect_news(second, ["asleep pr-1, starting pr-1, ready pr-1, asleep pr-1"])
    expect second.stdout.contains(`"a1","addresses":{"db":"at-11","web":"at-12"}`)

    third = run_events(one_job.replace("1000", "599"), visit)
    expect_news(third, ["asleep pr-1, failed pr-1"])
    expect third.stdout.contains(`"a1","reason":"it needs 600 MB, and the limit is 599 MB"`)
  })
}

test "a second worker refuses to start, and stops nothing" {
  with_helper(:usual, () => {
    start_command(tight).type_text(push("a", v1))
    wait(1m)
    second = run_command(tight)
    expect second.exit_code == 1 and second.stderr.contains("another worker")
    expect helper_calls().size == 2
  })
}

test "a damaged state isn't taken for an empty one" {
  with_helper(:usual, () => {
    write_file("state/state.json", each("", "\{}", `{"next_id":9,"previews":[`))
    ended = run_command(tight, input: push("a", v1))
    expect ended.stdout == ""
    expect ended.exit_code == 1 and ended.stderr.contains("is damaged") and helper_calls() == []
  })
}

test "a state whose next instance number no run could have reached is damaged" {
  with_helper(:usual, () => {
    next_id = each(Int.max_value(), 0, -1)
    write_file("state/state.json", `{"next_id":` + "{next_id}" + `,"previews":[],"leftovers":[]}`)
    ended = run_command(tight, input: push("a", v1))
    expect ended.exit_code == 1 and ended.stderr.contains("is damaged") and helper_calls() == []
  })
}

test "whatever fails, the next run stops every service that was started" {
  with_helper(:usual, () => {
    _ = simulate(() => run_command(tight, input: push("a", v1) + push("b", v2)))
    expect run_command(tight, input: event("visit", "a")).exit_code == 0

    var started = Set<Text>(), running = Set<Text>()
    for call in Exec.calls.filter(call => call[0] == "helper") {
      if call[1] == "start" {
        expect started.add(call[2]) and running.add(call[2]) and running.size <= 3
      } else {
        running.swap_remove(call[2])
      }
    }

    expect running.is_empty()
  })
}

type Mishap = disk_fails(after_syncs: Int) | output_is_lost | signal

test "however a run ends, the next one agrees with what it announced" {
  events = [push("a", v1), push("b", v2), event("close", "a"), push("c", v3)]
  unlucky = each(0..events.size)
  mishap = each(Mishap.disk_fails(each(0..4)), Mishap.output_is_lost, Mishap.signal)
  is_killed = each(false, true)
  with_helper(:usual, () => {
    worker = start_command(tight)
    for at, line in events {
      wait(1m)
      worker.type_text(line)
      if at != unlucky { continue }
      match mishap {
        :disk_fails(syncs) => set_disk_fault(:error_after(syncs), optional: true)
        :output_is_lost => worker.close_output()
        :signal => worker.signal(:term)
      }

      wait(1s)
      if is_killed { worker.signal(:kill) }
    }

    worker.close_input()
    expect worker.wait_for_exit(5m) is not none
    set_disk_fault(:ok)
    previews = ["a", "b", "c"]
    next = run_events(tight, previews.map(it => event("visit", it)))
    expect next.exit_code == 0

    for preview in previews {
      heard = news_of(preview, worker.stdout())
      heard_next = news_of(preview, next.stdout)
      is_forgotten = heard_next.has("unknown")
      if heard.has("closed") { expect is_forgotten }
      if not heard.is_empty() and preview != "a" { expect not is_forgotten }

      // The next run's first word on it takes back any address that the reader still has.
      if heard.last() is some(last) and last != "closed" {
        expect heard_next[0] == if is_forgotten { "closed" } else { "asleep" }
      }
    }
  })
}

// Checks and repairs

test "a repair keeps the database, and doesn't wait behind an overdue preview" {
  pushes = [
    push("pr-1", "db:16:400 api:a1:200>db web:a1:200>api", revision: "r1"),
    push("pr-9", "app:slow:200", client: "zeta"),
    push("pr-5", "app:w1:300", client: "beta"),
  ]

  with_helper(:quick, () => {
    on("check 2", code: 3)
    ended = run_events("{checking} --patience 0s", pushes)
    expect_news(ended, [
      "starting pr-1, starting pr-9, waiting pr-5, ready pr-1, died, down pr-1, starting pr-1",
      "ready pr-9, ready pr-1, asleep pr-9, asleep pr-1, asleep pr-5",
    ])
    expect ended.stdout.lines()[4..6] == [
      `{"type":"died","client":"acme","service":"api","instance":2}`,
      `{"type":"down","client":"acme","preview":"pr-1","revision":"r1"}`,
    ]
    expect ended.stdout.lines()[8].ends_with(`{"db":"at-1","api":"at-5","web":"at-6"}}`)
  })
}

test "a shared database that dies is replaced once, for both of its previews" {
  pushes = [
    push("pr-2", "db:16:300 web:b1>db"),
    push("pr-1", "db:16:300 web:a1>db"),
    push("pr-9", "db:16:300 app:slow:200>db", client: "zeta"),
  ]

  with_helper(:quick, () => {
    on("check 1", code: 3)
    ended = run_events(checking, pushes)
    expect_news(ended, [
      "starting pr-2, starting pr-1, starting pr-9, ready pr-2, ready pr-1, died",
      "down pr-1, starting pr-1, down pr-2, starting pr-2, ready pr-9, ready pr-1, ready pr-2",
      "asleep pr-9, asleep pr-1, asleep pr-2",
    ])
    expect ended.stdout.lines()[11].ends_with(`{"db":"at-6","web":"at-7"}}`)
    expect ended.stdout.lines()[12].ends_with(`{"db":"at-6","web":"at-8"}}`)
  })
}

test "an idle preview isn't repaired, and one that shares its database serves on" {
  pushes = [
    push("pr-1", "db:16:300 web:a1>db"),
    push("pr-2", "db:16:300 web:b1>db"),
    push("pr-9", "app:slow:200", client: "zeta"),
  ]

  with_helper(:quick, () => {
    on("check 2", code: 3)
    expect_news(run_events("{checking} --idle 0s", pushes), [
      "starting pr-1, starting pr-2, starting pr-9, ready pr-1, ready pr-2, died, down pr-1",
      "asleep pr-1, ready pr-9, asleep pr-2, asleep pr-9",
    ])
  })
}

test "a lost service that then fails to start doesn't fail the repair" {
  with_helper(:quick, () => {
    on("start 2", takes: 2s, code: 1)
    on("check 1", code: 3)
    ended = run_events(checking, [push("pr-1", "db:16:600 web:a1:400>db")])
    expect_news(ended, ["starting pr-1, died, ready pr-1, asleep pr-1"])
    expect ended.stdout.lines()[2].ends_with(`{"db":"at-3","web":"at-4"}}`)
  })
}

test "a preview whose database always dies fails after two repairs" {
  with_helper(:quick, () => {
    on("check", code: 3)
    ended = run_events(checking, [push("pr-1", "db:16:600 web:slow:400>db", revision: "r1")])
    expect ended.exit_code == 0
    expect ended.stdout.lines()[1..] == [
      `{"type":"died","client":"acme","service":"db","instance":1}`,
      `{"type":"died","client":"acme","service":"db","instance":3}`,
      `{"type":"died","client":"acme","service":"db","instance":5}`,
      `{"type":"failed","client":"acme","preview":"pr-1","revision":"r1","reason":"db died after 2 repairs"}`,
    ]
  })
}

test "a check that keeps failing is announced once, and leaves the service alone" {
  pushes = [push("pr-1", "db:16:500"), push("pr-9", "app:slow:200", client: "zeta")]
  with_helper(:quick, () => {
    on("check 1", code: 1)
    ended = run_events(checking, pushes)
    expect_news(ended, [
      "starting pr-1, starting pr-9, ready pr-1, check_failed, ready pr-9, asleep pr-1, asleep pr-9",
    ])
    expect ended.stdout.lines()[3]
      == `{"type":"check_failed","client":"acme","service":"db","instance":1,"reason":"the helper exited with 1"}`
  })
}

test "checks that hang hold up neither the starts nor the end" {
  pushes = [
    push("pr-1", "db:16:500"),
    push("pr-9", "app:slow:200", client: "zeta"),
    push("pr-5", "app:w1:300", client: "beta"),
  ]

  with_helper(:quick, () => {
    on("check", takes: 30s)
    began = Clock.monotonic()
    expect_news(run_events(checking, pushes), [
      "starting pr-1, starting pr-9, starting pr-5, ready pr-1, ready pr-9, ready pr-5",
      "asleep pr-1, asleep pr-9, asleep pr-5",
    ])
    expect Clock.monotonic() - began < 3s
  })
}

test "a service that dies is noticed and replaced, but only with --check" {
  with_helper(:usual, () => {
    on("check 2", code: 3)
    is_checked = each(true, false)
    worker = start_command(if is_checked { "{tight} --check 1m" } else { tight })
    worker.type_text(push("a", v1))
    wait(2m)
    if not is_checked {
      expect helper_calls().size == 2
      return
    }

    expect summary(worker.stdout()) == "starting a, ready a, died, down a, starting a, ready a"
    expect helper_calls()[2..]
      == ["check 1", "check 2", "stop 2", "start 3 acme web v1 100 db=at-1"]
  })
}

test "a check that hangs is cut short when its preview is closed, and when the worker ends" {
  with_helper(:usual, () => {
    on("check", takes: 24h)
    worker = start_command("{tight} --check 1s --jobs 1")
    worker.type_text(push("a", "web:a:100") + push("b", "web:b:100"))
    wait(1m)
    worker.type_text(event("close", "a"))
    wait(1s)
    expect helper_calls().last_items(2) == ["stop 1", "check 2"]
    wait(1m)
    if each(true, false) { worker.close_input() } else { worker.signal(:term) }
    expect worker.wait_for_exit(3s) == 0
    expect summary(worker.stdout())
      == "starting a, starting b, ready a, ready b, closed a, asleep b"
  })
}

test "a start that fails together with the death of its callee doesn't fail the preview" {
  with_helper(:usual, () => {
    on("start 2", takes: 5s, code: 1)
    on("check 1", takes: 5s, code: 3)
    worker = start_command("{tight} --check 1s")
    worker.type_text(push("a", v1))
    wait(12s)

    // Both end while the worker is saving.
    set_disk_fault(:slow(5s))
    worker.type_text(event("close", "z"))
    wait(6s)
    set_disk_fault(:ok)
    wait(2m)
    expect summary(worker.stdout()) == "starting a, closed z, died, ready a"
  })
}

// Options

test "--jobs limits the starts, and the last stops too" {
  with_helper(:usual, () => {
    worker = start_command("{tight} --jobs 1")
    worker.type_text(push("a", v1) + push("b", v2))
    wait(25s)
    expect summary(worker.stdout()) == "starting a, starting b, ready a"
    wait(10s)
    worker.close_input()
    wait(1s)
    expect helper_calls()[3..] == ["stop 2"]
  })
}

test "--timeout limits each helper" {
  with_helper(:usual, () => {
    ended = run_command("{tight} --timeout 9s", input: push("a", v1))
    expect ended.stdout.contains("db didn't start: the helper took over 9s")
  })
}

test "wrong options are refused" {
  with_helper(:usual, () => {
    expect run_command("--helper helper --state state").exit_code == 2
    expect run_command("--helper helper --state state --memory 0").exit_code == 2
    expect run_command("{tight} --jobs 0").exit_code == 2
    expect run_command("{tight} --timeout 0s").exit_code == 2
    expect run_command("{tight} --check {each("0s", "-1s", "soon", "15", "")}").exit_code == 2
    expect run_command("{tight} --patience {each("-1s", "soon", "15", "")}").exit_code == 2
  })
}
