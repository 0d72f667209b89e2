// Runs the night, with a task for each instrument.
//
// The tasks work side by side, but hand in their reports in the order of the night's own clock. So
// the result doesn't depend on how fast the machine is, or on which task happens to run first.
import tasks
import ./night { Night }
import ./orders { Order, Report }
import ./planner { Planner }
import ./simulator
import ./tray { Tray }

// What the desk knows about an instrument's task.
type Slot =
  | idle
  | ordered(Order)  // The task hasn't said yet when this order will end.
  | ending_at(Int)

type DeskState { planner: Planner, slots: List<Slot> }

shared port Desk = DeskState { order_for, is_over, announce_end, is_next, hand_in, night }

const desk_changed = tasks.Notify.new()

fn DeskState.new(tray: Tray) -> DeskState {
  var desk = DeskState {
    planner: Planner.new(tray),
    slots: List.filled(tray.instruments.size, Slot.idle),
  }

  desk.give_orders()
  desk
}

// An urgent sample that's just coming free may need an instrument whose report came before its own.
// So ordinary samples wait for that report, which takes none of the night's time.
fn DeskState.give_orders(edit self) {
  for order in @planner.start_jobs(urgent_only: @is_urgent_scan_ending()) {
    @slots[order.job.instrument] = :ordered(order)
  }
}

// An urgent sample's scan ends at this very moment, and its report is still to be handed in.
fn DeskState.is_urgent_scan_ending(self) -> Bool {
  tonight = @planner.night
  tonight.stations.any(
    station => station.running is some(order)
      and tonight.tray.samples[order.job.sample].urgent
      and @slots[order.job.instrument] == :ending_at(tonight.now)
  )
}

fn DeskState.order_for(self, instrument: Int) -> Order? {
  if @slots[instrument] is :ordered(order) { order } else { none }
}

// Only a report can lead to more orders.
fn DeskState.is_over(self) -> Bool { @slots.all(slot => slot is :idle) }

fn DeskState.announce_end(edit self, instrument: Int, time: Int) {
  @slots[instrument] = :ending_at(time)
  desk_changed.wake_all()
}

// Returns true if no other instrument can still report something earlier. Ties go by position.
fn DeskState.is_next(self, instrument: Int, time: Int) -> Bool {
  for other, slot in @slots {
    match slot {
      :idle => {}
      :ordered(_) => return false
      :ending_at(other_time) => if (other_time, other) < (time, instrument) { return false }
    }
  }

  true
}

fn DeskState.hand_in(edit self, take report: Report) {
  @slots[report.order.job.instrument] = :idle
  @planner.finish(report)
  @give_orders()
  desk_changed.wake_all()
}

fn DeskState.night(self) -> Night { @planner.night }

// `speed` is how many times faster than real time the night passes. With none, nothing waits.
// If the caller is canceled, this returns the night so far, without the scans that were under way.
pub fn run(tray: Tray, seed: Int, speed: Int? = none) -> Night {
  dusk = Clock.monotonic()
  with Desk = DeskState.new(tray) {
    tasks.each_index(tray.instruments.size, instrument => {
      while next_order(instrument) is some(order) {
        report = simulator.carry_out(tray, seed, order)
        Desk.announce_end(instrument, report.ended_at)
        if speed is some(times) {
          _ = tasks.sleep(dusk + Duration.from_ms(report.ended_at / times) - Clock.monotonic())
        }

        if not wait_until(() => Desk.is_next(instrument, report.ended_at)) { return }
        Desk.hand_in(report)
      }
    })

    Desk.night()
  }
}

// Returns none when the night is over.
fn next_order(instrument: Int) -> Order? {
  if not wait_until(() => Desk.order_for(instrument) is not none or Desk.is_over()) { return none }
  Desk.order_for(instrument)
}

// Returns false if the task is canceled. It yields first, so that a task which never has to wait
// still notices.
fn wait_until(is_ready: nonblocking fn() -> Bool) -> Bool {
  tasks.yield_now() and desk_changed.wait_until(forever, is_ready)
}
