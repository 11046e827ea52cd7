// Plays a scenario on a network, with random faults that a seed repeats exactly.
import random
import ./drive { Drive, Input }
import ./events { Event }
import ./network { Network, Ticket, are_same_drives }
import ./recordings { DriveId }
import ./scenario { Cue, Scenario }

pub type Percent = Int where 0 <= it <= 100
pub type Span = u32 where it >= 1

pub data Faults {
  // The chances for each message.
  loss: Percent = 0,
  repeat: Percent = 0,
  delay: Percent = 0,
  max_delay: Span = 1,
  // The chances for each drive in each tick.
  crash: Percent = 0,
  unplug: Percent = 0,
  max_away: Span = 1,
}

pub data Entry { tick: Int, drive: DriveId, event: Event }

// `missed` counts the deliveries to a drive that was unplugged or lost.
pub data Traffic { lost: Int = 0, repeated: Int = 0, delayed: Int = 0, missed: Int = 0 }

type Presence = plugged_in | away_until(Int) | away
type Job = turn(DriveId) | crash(DriveId) | delivery(Ticket, sent_at: Int, will_repeat: Bool)

pub type Simulation {
  pub readonly network: Network,
  pub readonly log: List<Entry> = [],
  pub readonly traffic: Traffic = Traffic {},
  pub readonly tick: Int = 0,
  faults: Faults,
  rng: random.Rng,
  presence: List<Presence>,
  jobs_by_tick: Map<Int, List<Job>> = Map(),
}

// The drives are the scenario's, each in the building and of the size that it was given there.
spec fn are_as_declared(drives: [Drive], scenario: Scenario) -> Bool {
  drives.size == scenario.drives.size and every id, setup in scenario.drives.values() {
    drives[id].custody.place.building == setup.building
      and drives[id].custody.capacity == setup.sizes.capacity
  }
}

pub fn run(scenario: Scenario, faults: Faults, seed: Int, last_tick: Size) -> Simulation {
  claim result.tick == last_tick
  claim are_as_declared(result.network.drives, scenario)

  // A drive is only written off by a line of the scenario whose tick has come.
  claim before Network.write_off(_, id) {
    any cue in scenario.cues { cue.tick <= last_tick and cue.action == :write_off(id) }
  }

  var simulation = Simulation {
    network: Network(scenario.drives.map((_, setup) => (setup.building, setup.sizes))),
    faults,
    rng: random.new(seed),
    presence: List.filled(scenario.drives.size, Presence.plugged_in),
  }

  var next_cue = 0
  spec declared = simulation.network.drives
  prove are_as_declared(declared, scenario)
  for tick in 0..=last_tick {
    // Saying this keeps the proof quick.
    invariant are_same_drives(declared, simulation.network.drives)

    simulation.tick = tick
    while scenario.cues.get(next_cue) is some(cue) and cue.tick <= tick {
      simulation.follow(cue)
      next_cue += 1
    }

    for drive in 0..scenario.drives.size { simulation.schedule_drive(drive) }
    while simulation.next_job() is some(job) { simulation.do_job(job) }
  }

  simulation
}

pub fn Simulation.is_plugged_in(self, drive: DriveId) -> Bool { @presence[drive] is :plugged_in }

fn Simulation.follow(edit self, cue: Cue) {
  claim are_same_drives(old @network.drives, @network.drives)

  match cue.action {
    :record(recording) => {
      @plug_in(cue.drive)
      @prompt(cue.drive, :record(recording))
    }
    :free => {
      @plug_in(cue.drive)
      @note(cue.drive, :asked_to_free)
      @prompt(cue.drive, :free)
    }
    :wipe => {
      @plug_in(cue.drive)
      @prompt(cue.drive, :wipe)
    }
    :unplug => @unplug(cue.drive, :away)
    :plug => @plug_in(cue.drive)
    :crash => @crash(cue.drive)
    :lose => {
      @note(cue.drive, :lost(@network.drives[cue.drive].custody.copies.size))
      @network.lose(cue.drive)
      @presence[cue.drive] = :away
    }
    :write_off(lost) => {
      @plug_in(cue.drive)
      @note(cue.drive, :wrote_off(lost))
      @network.write_off(lost)
      @prompt(cue.drive, :write_off(lost))
    }
  }
}

fn Simulation.plug_in(edit self, drive: DriveId) {
  if not @is_plugged_in(drive) { @note(drive, :plugged_in) }
  @presence[drive] = :plugged_in
}

fn Simulation.unplug(edit self, drive: DriveId, absence: Presence) {
  claim if (old self).is_plugged_in(drive) { @network.drives[drive].is_freshly_started() }

  if @is_plugged_in(drive) {
    @note(drive, :unplugged)
    @prompt(drive, :restart)
  }

  @presence[drive] = absence
}

fn Simulation.crash(edit self, drive: DriveId) {
  claim if (old self).is_plugged_in(drive) { @network.drives[drive].is_freshly_started() }

  if not @is_plugged_in(drive) { return }
  @note(drive, :crashed)
  @prompt(drive, :restart)
}

fn Simulation.schedule_drive(edit self, drive: DriveId) {
  claim are_same_drives(old @network.drives, @network.drives)

  match @presence[drive] {
    :plugged_in => if @happens(@faults.unplug) {
      @unplug(drive, :away_until(@tick + @rng.between(1, @faults.max_away)))
    }
    :away_until(tick) => if tick <= @tick { @plug_in(drive) }
    :away => {}
  }

  if not @is_plugged_in(drive) { return }
  @schedule(0, :turn(drive))
  if @happens(@faults.crash) { @schedule(0, :crash(drive)) }
}

// A tick's jobs run in random order, along with any replies that they cause. So drives act at the
// same time, and a crash can fall between any two messages.
fn Simulation.next_job(edit self) -> Job? {
  if edit @jobs_by_tick.get(@tick) is some(jobs) and not jobs.is_empty() {
    return jobs.swap_remove(@rng.below(jobs.size))
  }

  @jobs_by_tick.swap_remove(@tick)
  none
}

fn Simulation.do_job(edit self, job: Job) {
  claim are_same_drives(old @network.drives, @network.drives)

  match job {
    :turn(drive) => @prompt(drive, :turn)
    :crash(drive) => @crash(drive)
    :delivery(ticket, sent_at, will_repeat) => {
      @deliver(ticket)
      if not will_repeat { return @network.discard(ticket) }
      @traffic.repeated += 1
      @schedule_delivery(ticket, sent_at, false)
    }
  }
}

fn Simulation.prompt(edit self, drive: DriveId, input: Input) {
  proved require input is not :message(_, _)

  first_ticket = @network.next_ticket
  for event in @network.prompt(drive, input) { @note(drive, event) }
  @route_from(first_ticket)
}

fn Simulation.deliver(edit self, ticket: Ticket) {
  drive = @network.in_flight[ticket].to
  if not @is_plugged_in(drive) {
    @traffic.missed += 1
    return
  }

  first_ticket = @network.next_ticket
  for event in @network.deliver(ticket) { @note(drive, event) }
  @route_from(first_ticket)
}

// Decides the fate of each message that has just been sent.
fn Simulation.route_from(edit self, first_ticket: Ticket) {
  for ticket in first_ticket..@network.next_ticket {
    if @happens(@faults.loss) {
      @traffic.lost += 1
      @network.discard(ticket)
    } else {
      @schedule_delivery(ticket, @tick, @happens(@faults.repeat))
    }
  }
}

// A repeat's delay counts from when the message was sent, too.
fn Simulation.schedule_delivery(edit self, ticket: Ticket, sent_at: Int, will_repeat: Bool) {
  var wait = 0
  if @happens(@faults.delay) {
    @traffic.delayed += 1
    wait = max(sent_at + @rng.between(1, @faults.max_delay) - @tick, 0)
  }

  @schedule(wait, :delivery(ticket, sent_at, will_repeat))
}

fn Simulation.schedule(edit self, wait: Int, job: Job) {
  @jobs_by_tick.get_or_insert(@tick + wait, []).push(job)
}

fn Simulation.happens(edit self, chance: Percent) -> Bool { @rng.below(100) < chance }

fn Simulation.note(edit self, drive: DriveId, take event: Event) {
  @log.push(Entry { tick: @tick, drive, event })
}
