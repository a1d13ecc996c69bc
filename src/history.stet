// The record of every upload, download and decision, in the order that they happened.
import server/store
import ./spans { Span }

// Events are numbered from 0 with no gaps. A file's id is the number of the event that uploaded it.
pub type History = store.Table<Int, Event>

pub data Event { at: Moment, action: Action }
pub type Action = upload(Upload) | download(Download) | inspection(Inspection) | ruling(Ruling)

// An upload takes its place in the history when its last byte has arrived, since the machine could
// have put anything that it knew by then into the file. `started` is when its request came in,
// to within a second.
pub data Upload { token: Text, machine: Text, started: Moment }

pub data Download { token: Text, machine: Text, file: Int, span: Span }

// A responder's download. Responders can't upload, so it passes no suspicion on.
pub data Inspection { responder: Text, file: Int, span: Span }

// A responder's decision about a leak. Reporting one is its first `:set_start`.
pub data Ruling { responder: Text, leak: Text, decision: Decision }

pub type Decision =
  | set_start(Moment)
  | clear(Int)
  | withdraw_clearance(Int)
  | record_rebuild(Text, Moment)
  | withdraw_rebuild(Text, Moment)
  | record_reproduction(file: Int, copy_id: Int)
  | withdraw_reproduction(file: Int, copy_id: Int)

// Is `earlier` what this history was, before some events were added?
pub spec fn begins_with(history: History, earlier: History) -> Bool {
  earlier.size() <= history.size() and every number: Int {
    if number < earlier.size() { earlier.row(number) == history.row(number) }
  }
}

// Do the times of the first `count` events never go back?
pub spec fn is_in_order(history: History, count: Int) -> Bool {
  every later in 0..count {
    every earlier in 0..later {
      history.row(earlier) is some(first)
        and history.row(later) is some(second)
        and first.at <= second.at
    }
  }
}

// Returns how many of the first `count` events came before this time.
pub fn count_before(history: History, count: Int, time: Moment) -> Int {
  claim if is_in_order(history, count) {
    every number in 0..result { history.row(number) is some(event) and event.at < time }
  }

  var low = 0, high = count
  while low < high {
    invariant low >= 0 and high <= count

    middle = (low + high) / 2
    event = history.get(middle) else panic("events are numbered with no gaps")
    if event.at < time { low = middle + 1 } else { high = middle }
  }

  low
}

// Is `file` recorded as a promotion is? Its upload comes right after its machine's download of none
// of the source's bytes, and had started by then.
pub spec fn is_promotion(history: History, source: Int, file: Int) -> Bool {
  source < file - 1
    and history.row(file - 1) is some(first)
    and first.action is :download(download)
    and history.row(file) is some(second)
    and second.action is :upload(upload)
    and download.file == source
    and download.span.start == download.span.end
    and download.machine == upload.machine
    and upload.started <= first.at
}

// Returns the decisions among the events from this number on.
pub fn decisions_from(history: History, first: Int) -> List<Decision> {
  claim if every number in first..history.size() {
    history.row(number)?.action is some(:ruling(_))
  } {
    result.size == max(history.size() - first, 0) and every i, decision in result {
      history.row(first + i)?.action is some(:ruling(ruling)) and ruling.decision == decision
    }
  }

  var decided = List<Decision>()
  for number in first..history.size() {
    if history.get(number)?.action is some(:ruling(ruling)) { decided.push(ruling.decision) }
  }

  decided
}

// Times are kept in whole milliseconds, as the store's are. Any other time has to be rounded by
// this before it's compared with one, or an event could seem to come before a time that it
// followed.
pub fn to_recorded_time(time: Moment) -> Moment { time.round_down(1ms) }

// Adds an event, and returns its number. If the clock has been set back, the event gets the time of
// the one before it, so that times stay in the order of the events.
pub fn record(edit history: History, now: Moment, take action: Action) -> Int {
  number = history.size()
  at = if history.get(number - 1) is some(previous) { max(previous.at, now) } else { now }
  history.insert(number, Event { at, action })
  number
}
