// What a client does in a generated session. server_model.tests works out the lines and their
// answers, and sessions.tests plays the same steps on a phone with no server.
import ./phone_model { Ask }

// The numbers are small, so that jobs, deadlines and tails often meet.
pub type Short = Int where 0 <= it <= 40
pub type Long = Int where 0 <= it <= 120
pub type Bytes = Int where 0 <= it <= 20
pub type Period = Int where 1 <= it <= 25
pub type Limit = Int where 0 <= it <= 25
pub type Power = Int where 0 <= it <= 7
pub type Speed = Int where 1 <= it <= 3

// There are few names, so that two steps often have the same one.
pub type App = mail | chat | maps
pub type Poll = sync | feed

pub data SmallRadio { wake_uj: Short, active_mw: Power, idle_mw: Power, tail: Short, speed: Speed }
pub data Job { app: App, work: Short, size: Bytes }

// Each case is drawn about as often as the next. So calls have cases to themselves, and the rest
// share `aside`, or the link would seldom be crowded.
pub type Step =
  | call(Job, Long)
  | urgent(Job)
  | repeat(Job, Long?, Poll, Period)  // It's urgent if it has no wait.
  | stop(App, Poll)
  | advance(Short)
  | linger(Limit?)
  | finish
  | aside(Aside)

pub type Aside = report | radio(SmallRadio) | bodies(Bool) | mistake

// A test takes this as a parameter of its own. Inside a record or another list, it would be drawn
// very short.
pub type Steps = List<Step>

pub type StartTime = Int where 0 <= it <= phone_model.last_time

// Before its steps, a client describes its radio, moves its clock to `start`, and may set a limit.
pub data Opening { radio: SmallRadio, start: StartTime, linger: Limit? }

// It's urgent if there's no wait.
pub fn Job.ask(self, wait: Long?) -> Ask {
  Ask { app: @app.name, name: "job{@work}", work_ms: @work, size: @size, wait }
}
