// The umask and the limits that a caller hands down to its job.
import error
import exec
import io
import json { Json }
import unix { Resource }

pub type Umask = Int where 0 <= it <= 0o777

// Either value may be `unix.unlimited`.
pub data Limit { resource: Resource, soft: Int, hard: Int } where 0 <= soft <= hard
pub data Inheritance { umask: Umask, limits: List<Limit> }

pub Inheritance is Json

// What a command would get if it were run in this program's place.
pub fn Inheritance.own() -> Inheritance {
  // The only way to ask for the umask is to set it.
  umask = ProcessControl.umask(0o777)
  _ = ProcessControl.umask(umask)

  var limits = List<Limit>()
  for resource in Resource.all {
    (soft, hard) = own_limit(resource)
    first_soft = if resource == :files { first_soft_limit_on_files() else hard } else { soft }
    limits.push(Limit { resource, soft: first_soft, hard })
  }

  Inheritance { umask, limits }
}

// Stet raises this limit before main begins, but starts a child with the one that it found. Any
// child will do, since /proc shows its limits until it has been reaped.
fn first_soft_limit_on_files() -> Int? {
  :started(child) =
    exec.start("/bin/sh -c :", exec.Start { settings: [exec.unset("*")] }) else return none
  listing = io.read_text("/proc/{Exec.pid(child)}/limits") catch _ { return none }
  _ = take child

  (_, columns) = listing.cut_text("Max open files")
  (try (try columns).words().first()).to_int()
}

// The nearest that this process can grant without the privilege to raise a hard limit.
pub fn Limit.within_own(self) -> Limit {
  (_, most) = own_limit(@resource)
  Limit { resource: @resource, soft: min(@soft, most), hard: min(@hard, most) }
}

fn own_limit(resource: Resource) -> (Int, Int) {
  match Process.resource_limit(resource) {
    :ok(soft, hard) => (soft, hard)
    :failed(cause) => fail error.other("can't read the limit on {resource.name}: {cause}")
  }
}
