// What a job is, and which processes are in it.
import json { Json }
import ./kin
import ./needs { Need }
import ./processes { Details }

pub type JobId = distinct Int
pub type Priority = foreground | background

// Sessions 0 and 1 are the kernel's and init's, so no job can have them.
pub type Session = Int where it > 1

// A loop may tangle its job again faster than it can be stopped. This is about a second.
const updates_to_stay_tangled = 20

pub JobId is Json
pub Priority is Json

// A job is the session that its command was started in. No process can join a session from outside,
// and the number can't be reused until the launcher has reaped that command.
pub type Job {
  pub readonly id: JobId,
  pub readonly priority: Priority,
  pub readonly command: List<Text>,
  pub readonly session: Session,
  pub readonly needs: List<Need>,
  pub readonly members: List<Details> = [],
  // A held job gets no turns while it's throttled, unless `relief.share_of` says otherwise.
  pub readonly is_held: Bool = false,
  // Whether the latest update found a new member, or none at all. Others may have been born since.
  pub readonly is_in_flux: Bool = false,
  // For how many more updates it counts as tangled.
  tangled_for: Int = 0,
  was_empty: Bool = false,
}
  claim every member in @members { member.session == @session }

pub fn Job.new(
  id: JobId,
  priority: Priority,
  command: [Text],
  session: Session,
  needs: [Need] = [],
) -> Job {
  Job { id, priority, command: copy command, session, needs: copy needs }
}

// Whether there's no safe order in which to stop its members, or wasn't lately.
pub fn Job.is_tangled(self) -> Bool { @tangled_for > 0 }

pub fn Job.set_hold(edit self, is_held: Bool) { @is_held = is_held }

// Takes the job's members from a list of all processes, and returns whether the job seems over.
//
// A listing of /proc can miss a process that's born while its parent exits. Making sure takes a
// search, which is only worth it once the job has been empty twice in a row.
pub fn Job.update(edit self, everyone: [Details]) -> Bool {
  claim @is_update_of(old self, everyone)
  claim if result { @members.is_empty() }

  before = Set.of(@members.map(member => member.id))
  @members = everyone.filter(process => process.session == @session and process.state != :exited)
  @is_in_flux = @members.is_empty() or @members.any(member => not before.has(member.id))
  exited = everyone.filter(process => process.session == @session and process.state == :exited)
  if kin.is_tangled(@members, exited) {
    @tangled_for = updates_to_stay_tangled
  } else if @tangled_for > 0 {
    @tangled_for -= 1
  }

  seems_over = @was_empty and @members.is_empty()
  @was_empty = @members.is_empty()
  seems_over
}

// It's the same job, and its members are just the live processes in its session.
pub spec fn Job.is_update_of(self, before: Job, everyone: [Details]) -> Bool {
  @id == before.id
    and @priority == before.priority
    and @session == before.session
    and @needs == before.needs
    and @is_held == before.is_held
    and (every member in @members { everyone.has(member) and member.state != :exited })
    and every process in everyone {
      if process.session == @session and process.state != :exited { @members.has(process) }
    }
}

pub fn has_foreground(jobs: [Job]) -> Bool { jobs.any(job => job.priority == :foreground) }
