// What a job is, and which processes are in it.
import json { Json }
import ./kin
import ./needs { Need }
import ./processes { Details }

pub type JobId = distinct Int
pub type Priority = foreground | background

// Sessions 0 and 1 are the kernel's and init's, so no job can have them.
pub type Session = Int where it > 1

// A loop may tangle its job again faster than it can be stopped, so a tangle counts for this many
// looks. That's no fixed time: looks are up to 50 ms apart during foreground work and up to a
// second apart otherwise, and come sooner for a caller or when one is repeated.
const looks_to_stay_tangled = 20

pub JobId is Json
pub Priority is Json

// A job is the session that its command was started in. No process can join a session from outside,
// and the number can't be reused until the launcher has reaped that command.
pub type Job {
  pub readonly id: JobId,
  pub readonly priority: Priority,
  pub readonly command: List<Text>,
  pub readonly session: Session,
  pub readonly needs: List<Need>,
  pub readonly members: List<Details> = [],
  // A held job gets no turns while it's throttled, unless `relief.share_of` says otherwise.
  pub readonly is_held: Bool = false,
  // Whether the latest update found a new member, or none at all. Others may have been born since.
  pub readonly is_in_flux: Bool = false,
  // For how many more looks it counts as tangled.
  tangled_for: Int = 0,
  // How many looks in a row have found no member.
  empty_for: Int = 0,
}
  claim every member in @members { member.session == @session }
  claim @empty_for == 0 or @members.is_empty()

pub fn Job.new(
  id: JobId,
  priority: Priority,
  command: [Text],
  session: Session,
  needs: [Need] = [],
) -> Job {
  Job { id, priority, command: copy command, session, needs: copy needs }
}

// Whether there's no safe order in which to stop its members, or wasn't lately.
pub fn Job.is_tangled(self) -> Bool { @tangled_for > 0 }

pub fn Job.set_hold(edit self, is_held: Bool) { @is_held = is_held }

// Takes the job's members from a look's list of all processes.
pub fn Job.update(edit self, everyone: [Details]) {
  claim @is_update_of(old self, everyone)

  before = Set.of(@members.map(member => member.id))
  @members = everyone.filter(process => process.session == @session and process.state != :exited)
  @empty_for = if @members.is_empty() { @empty_for + 1 } else { 0 }
  @is_in_flux = @members.is_empty() or @members.any(member => not before.has(member.id))
  exited = everyone.filter(process => process.session == @session and process.state == :exited)
  if kin.is_tangled(@members, exited) {
    @tangled_for = looks_to_stay_tangled
  } else if @tangled_for > 0 {
    @tangled_for -= 1
  }
}

// The jobs that have no process left, and never will again.
//
// A listing of /proc can miss a process that's born while its parent exits. Making sure takes a
// search, which is only worth it once a job has been empty twice in a row.
pub fn find_ended(jobs: [Job]) -> List<Job> {
  claim if succeeds {
    every job in result { jobs.has(job) and job.members.is_empty() }
  }

  likely = jobs.filter(job => job.empty_for >= 2)
  empty = processes.find_empty(Set.of(likely.map(job => Int(job.session))))
  likely.filter(job => empty.has(job.session))
}

// It's the same job, and its members are just the live processes in its session.
pub spec fn Job.is_update_of(self, before: Job, everyone: [Details]) -> Bool {
  @id == before.id
    and @priority == before.priority
    and @session == before.session
    and @needs == before.needs
    and @is_held == before.is_held
    and (every member in @members { everyone.has(member) and member.state != :exited })
    and every process in everyone {
      if process.session == @session and process.state != :exited { @members.has(process) }
    }
}

pub fn has_foreground(jobs: [Job]) -> Bool { jobs.any(job => job.priority == :foreground) }
