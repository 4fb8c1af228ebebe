fn push_of(service: Str) -> Text {
  `{"type":"push","client":"acme","preview":"pr-1","revision":"r1","services":[` + service + "]}"
}

fn complaint(line: Str) -> Text {
  _ = parse(line) catch e { return e.reason }
  "accepted"
}

test "each kind of event is read" {
  target = Target { client: "acme", preview: "añadir/menú" }
  expect parse(`{"type":"visit","client":"acme","preview":"añadir/menú"}`) == :visit(target)
  expect parse(`{"preview":"añadir/menú","client":"acme","type":"close"}`) == :close(target)

  web = Declared { name: "web", version: "2", memory_mb: 64, calls: ["db"] }
  expect parse(push_of(`{"name":"web","version":"2","memory_mb":64,"calls":["db"]}`))
    == :push(Push { client: "acme", preview: "pr-1", revision: "r1", services: [web] })
}

test "a line that isn't an event says what's wrong with it" {
  expect complaint(`{"type":"visit","client":"acme"}`) == `"preview": is needed`
  expect complaint(`{"type":"merge"}`) == `"type": must be push, visit or close`
  expect complaint(push_of(`{"name":"web","version":"2","memory_mb":0}`))
    == `"services[0].memory_mb": must be 1 to 4294967296`
  expect complaint(push_of(`{"name":"web","version":"--rm","memory_mb":1}`))
    == `"services[0].version": must be a letter or digit followed by letters, digits or ._-:/@+`
  expect complaint(push_of(`{"name":"web","version":"2","memory_mb":1,"call":["db"]}`))
    == `"services[0]": call isn't allowed here. Did you mean calls?`
}

fn push_with(field: Str) -> Text { push_of("").trim_suffix("}") + field + "}" }

test "a push is urgent only if it says so with a Bool" {
  field = each("", `,"urgent":false`, `,"urgent":true`)
  expect parse(push_with(field)) is :push(push) and push.urgent == field.ends_with("true")
  expect complaint(push_with(`,"urgent":` + each("1", "0", `"true"`, `""`)))
    == `"urgent": must be true or false`
  expect complaint(push_with(`,"urgent":null`)) == `"urgent": is null`
}

test "a visit or a closure can't be urgent" {
  target = `{"type":"` + each("visit", "close") + `","client":"acme","preview":"pr-1"`
  expect complaint(target + `,"urgent":` + each("true", "false") + "}")
    == "the name at column 50 isn't allowed here"
}

const pieces: List<Text> = [
  `"x":1,`,
  `"x":1`,
  `"clint":"a",`,
  `"name":"a",`,
  `"`,
  ",",
  "[",
  "]",
  "\{",
  "}",
  "\r",
  "\\",
  "/",
  "é",
]

test "no reason gives a line number, wherever an event is damaged" {
  event = push_of(`{"name":"web","version":"2","memory_mb":64,"calls":["db"]}`)
  for at in 0..=event.size {
    for piece in pieces {
      expect not complaint("{event[..at]}{piece}{event[at..]}").contains("line")
      expect not complaint("{event[..at]}{piece}").contains("line")
    }
  }
}
