// A short way to write services in tests.
import ./plans { Declared, Megabytes, Plan }

// Reads services such as "web:2:300>api,db db:1", which is version 2 of web, taking 300 MB and
// calling api and db, and version 1 of db. A service takes 100 MB unless it says otherwise.
pub fn services(text: Str) -> List<Declared> {
  text.words().map(word => {
    (head, callees) = word.cut('>')
    parts = head.split(':').list()
    memory_mb: Megabytes = (parts.get(2) else "100").to_int() else panic("not a number")
    var service = Declared { name: parts[0], version: parts[1], memory_mb }
    if callees is some(names) {
      for name in names.split(',') { service.calls.push(name) }
    }

    service
  })
}

pub fn plan(text: Str) -> Plan {
  Plan("r1", services(text)) catch e { panic("a bad sample: {e.reason()}") }
}
