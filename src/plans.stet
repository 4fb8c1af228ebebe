// Checks the services that a push declares, and puts them in an order in which they can start.
import graph

pub type Megabytes = Int where 1 <= it <= 1 << 32

// Names and versions become a helper's arguments, so they can't look like options or shell code.
pub type Name = Text
  where is_word(it, "._-"), "must be a letter or digit followed by letters, digits or ._-"

pub type Version = Text
  where is_word(it, "._-:/@+"), "must be a letter or digit followed by letters, digits or ._-:/@+"

fn is_word(text: Str, marks: Str) -> Bool {
  first = text.bytes.first() else return false
  is_alphanumeric(first) and text.bytes.all(byte => is_alphanumeric(byte) or marks.bytes.has(byte))
}

fn is_alphanumeric(byte: u8) -> Bool { byte.is_letter() or byte.is_digit() }

// A service as a push declares it.
pub data Declared { name: Name, version: Version, memory_mb: Megabytes, calls: List<Name> = [] }

// `calls` holds positions in the plan, in the order of those services' names.
pub data Service { name: Name, version: Version, memory_mb: Megabytes, calls: List<Size> }

// One revision of a preview. Each service comes after all that it calls.
pub data Plan { revision: Text, services: List<Service> } where calls_come_first(services)

fn calls_come_first(services: [Service]) -> Bool {
  every at in 0..services.size { services[at].calls.all(callee => callee < at) }
}

pub type PlanError =
  | no_services
  | declared_twice(Text)
  | unknown_callee(caller: Text, callee: Text)
  | circular(List<Text>)

pub fn PlanError.reason(self) -> Text {
  match self {
    :no_services => "there are no services"
    :declared_twice(name) => "{name} is declared twice"
    :unknown_callee(caller, callee) => "{caller} calls {callee}, which isn't declared"
    :circular(names) => "these services call each other in a circle: {names.join(", ")}"
  }
}

pub fn Plan.new(revision: Str, declared: [Declared]) -> Plan {
  var positions = Map<Text, Size>(), services = List<Service>()
  for service in start_order(declared) {
    var callees = service.calls.sorted()
    callees.dedup()
    calls = callees.map(callee => positions.get(callee) else panic("a callee comes earlier"))
    positions[service.name] = services.size
    Declared { name, version, memory_mb, .. } = service
    services.push(Service { name, version, memory_mb, calls })
  }

  Plan { revision, services }
}

pub fn Plan.memory_mb(self) -> Int { @services.sum(service => Int(service.memory_mb)) }

// The services that the two plans would share, if they belonged to one client.
pub fn Plan.common_with(self, other: Plan) -> Plan {
  by_name = Map.of(other.services, service => (service.name, service))
  var positions = Map<Text, Size>(), services = List<Service>()
  for ours in @services {
    theirs = by_name.get(ours.name) else continue
    if ours.version != theirs.version or ours.memory_mb != theirs.memory_mb { continue }

    callees = @callee_names(ours)
    calls = callees.filter_map(callee => positions.get(callee))
    if calls.size < callees.size or callees != other.callee_names(theirs) { continue }
    positions[ours.name] = services.size
    services.push(Service { ..ours, calls })
  }

  Plan { revision: @revision, services }
}

fn Plan.callee_names(self, service: Service) -> List<Name> {
  service.calls.map(at => @services[at].name)
}

fn start_order(declared: [Declared]) -> List<Declared> {
  if declared.is_empty() { fail PlanError.no_services }

  var by_name = Map<Text, Declared>(), calls = List<(Text, Text)>()
  for service in declared {
    if by_name.has(service.name) { fail PlanError.declared_twice(service.name) }
    by_name[service.name] = service
  }

  for service in declared {
    for callee in service.calls {
      if not by_name.has(callee) { fail PlanError.unknown_callee(service.name, callee) }
      calls.push((service.name, callee))
    }
  }

  match graph.dependency_order(by_name.keys(), calls) {
    :sorted(names) => names.map(name => by_name[name])
    :cycle(names) => fail PlanError.circular(names.sorted())
  }
}
