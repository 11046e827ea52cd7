// The rules that each drive follows. A drive sees only its own state and the messages that reach
// it.
import ./custody { Custody }
import ./fetching { lessens_risk }
import ./gossip { Gossip }
import ./locations { Contents, Locations }
import ./messages { Drop, Message, News, Outbox }
import ./plan { Plan }
import ./planner { Planner }
import ./prospects { pinned_for_absent }
import ./recordings { DriveId, Gigabytes, Place, Recording, are_enough }

// `reserve` is the room that the drive tries to keep free for new recordings.
pub data Sizes { capacity: Gigabytes, reserve: u32 = 0 } where reserve <= capacity

// What has become of a drive. None of the others can see this.
pub type Fate = intact | lost | written_off

pub type Drive {
  pub readonly fate: Fate = :intact,
  pub readonly pins_when_lost: ProofOnly<Set<Drop>> = proof_only(Set()),
  // These are on its disk, but for what `custody`, `planner` and `gossip` forget when they restart.
  pub readonly custody: Custody,
  pub readonly is_being_freed: Bool = false,
  locations: Locations,
  reserve: Int,
  turns: Int = 0,
  planner: Planner = Planner(),
  gossip: Gossip,
  // This is lost when it loses power.
  awaited: Set<Recording> = Set(),
}

pub fn Drive.new(place: Place, sizes: Sizes, drive_count: Int) -> Drive {
  claim result.reserve == sizes.reserve

  others = List.filled_by(drive_count, id => DriveId(id)).filter(id => id != place.drive)
  Drive {
    custody: Custody(place, sizes.capacity),
    locations: Locations(place),
    reserve: sizes.reserve,
    gossip: Gossip(others),
  }
}

pub fn Drive.is_lost(self) -> Bool { @fate is not :intact }

pub fn Drive.lose(edit self) {
  @fate = :lost
  @pins_when_lost = proof_only(@custody.pins)
  @is_being_freed = false
  @custody.lose()
}

pub fn Drive.mark_written_off(edit self) { @fate = :written_off }

// All that can happen to a drive until it's lost.
pub type Input =
  | turn  // Some time has passed.
  | message(sender: Place, Message)
  | record(Recording)
  | free                // The engineer wants the drive emptied.
  | wipe                // The engineer wants it erased, and back in service.
  | write_off(DriveId)  // The engineer says that this other drive won't be back.
  | restart

pub spec fn writes_off(input: Input, drive: DriveId) -> Bool {
  match input {
    :write_off(lost) => lost == drive
    :message(_, :written_off(drives) | :survey_answer(_, drives)) => drives.has(drive)
    else => false
  }
}

// It has nothing in memory, so each drop that it had begun is off.
pub spec fn Drive.is_freshly_started(self) -> Bool {
  @custody.attempts.is_empty() and @planner.has_no_rests() and @awaited.is_empty()
}

// It holds nothing, has no plans, and has no record of any other drive.
spec fn Drive.is_blank(self) -> Bool {
  @custody.copies.is_empty()
    and @custody.pins.is_empty()
    and @is_freshly_started()
    and not @planner.is_in_line()
    and @locations.knows_no_others()
}

pub fn Drive.handle(edit self, input: Input) -> Outbox {
  // A copy is only dropped on hearing of a pin, and only if the witnesses alone meet its rule.
  claim every recording in old @custody.copies {
    @custody.copies.has(recording)
      or ((old @custody).attempts.get(recording) is some(attempt)
        and input is :message(sender, :pinned(drop))
        and drop == attempt.drop
        and not (old @custody).written_off.has(sender.drive)
        and are_enough(attempt.witnesses + [sender], recording.rule))
  }

  // A holder only becomes a witness by its own word about that very drop, and never by a record.
  claim every drop: Drop {
    every holder: Place {
      if @custody.counts_on(holder, drop) and not (old @custody).counts_on(holder, drop) {
        input is :message(sender, :pinned(pin)) and sender == holder and pin == drop
      }
    }
  }

  // Nothing removes a pin but word that its drop is settled, or that the drive that asked for it is
  // written off: not time, and not a restart.
  claim every pin in old @custody.pins {
    @custody.pins.has(pin)
      or (input is :message(_, :settled(drop)) and drop == pin)
      or writes_off(input, pin.drive)
  }

  // A drive is written off exactly when the word comes, never for its silence, and it stays so.
  claim every drive: DriveId {
    @custody.written_off.has(drive)
      == ((old @custody).written_off.has(drive) or writes_off(input, drive))
  }

  // A settled drop stays settled, and is never made.
  claim every drop: Drop {
    if (old @custody).has_settled(drop) { @custody.has_settled(drop) }
  }

  claim if input is :message(_, :pinned(drop)) and (old @custody).has_settled(drop) {
    @custody.copies == old @custody.copies
  }

  // A copy never comes from nowhere, or a drop could count on one that isn't real.
  claim every recording in @custody.copies {
    (old @custody).copies.has(recording)
      or (input is :record(arrival) | :message(_, :audio(arrival)) and arrival == recording)
  }

  // A new recording is taken if it fits.
  claim if input is :record(recording)
      and old @custody.used + recording.gigabytes <= @custody.capacity {
    @custody.copies.has(recording)
  }

  // Only a new recording may use the reserve.
  claim if @custody.used > old @custody.used and input is not :record(_) {
    @custody.used + @reserve <= @custody.capacity
  }

  // Only a new recording, or a wipe once it's empty, puts a drive back in service.
  claim @is_being_freed == match input {
    :free => true
    :wipe => old @is_being_freed and not (old @custody).copies.is_empty()
    :record(recording) => old @is_being_freed and not @custody.copies.has(recording)
    else => old @is_being_freed
  }

  claim if old @is_being_freed and @is_being_freed {
    every recording in @custody.copies { (old @custody).copies.has(recording) }
  }

  // A pin is only made on request.
  claim every pin in @custody.pins {
    (old @custody).pins.has(pin) or (input is :message(_, :pin_request(drop, _)) and drop == pin)
  }

  // A wipe blanks an empty drive and says so, and leaves any other just as it was.
  claim if input is :wipe {
    if (old @custody).copies.is_empty() {
      @is_blank() and result.events is [:wiped]
    } else {
      identical(self, old self) and result.events is [:wipe_refused(_)]
    }
  }

  claim if input is :restart { @is_freshly_started() }
  claim @custody.stands_by(result)
  claim @custody.place == old @custody.place and @custody.capacity == old @custody.capacity
  claim @reserve == old @reserve and @fate == old @fate

  var out = Outbox {}
  match input {
    :turn => @take_turn(edit out)
    :message(sender, message) => @receive(sender, message, edit out)
    :record(recording) => @record(recording, edit out)
    :free => @is_being_freed = true
    :wipe => @wipe(edit out)
    :write_off(lost) => @write_off(Set.of([lost]))
    :restart => @restart()
  }

  out
}

// How many gigabytes the drive wants to use. Only a new recording can take it past that.
fn Drive.limit(self) -> Int {
  if @is_being_freed { 0 } else { @custody.capacity - @reserve }
}

fn Drive.room(self) -> Int { max(@limit() - @custody.used, 0) }

fn Drive.record(edit self, recording: Recording, edit out: Outbox) {
  if not @custody.store(recording) { return out.report(:turned_away(recording)) }
  @is_being_freed = false
  out.report(:recorded(recording))
}

// A copy only goes by a drop, so the drive has to be empty already. All that `custody` has then is
// its write-offs and its count of drops. Those stay, or the drive could count on a lost one again,
// or take an old confirmation for a fresh one.
fn Drive.wipe(edit self, edit out: Outbox) {
  if not @custody.copies.is_empty() {
    return out.report(:wipe_refused(@custody.copies.keys().sorted_by(held => held.number)))
  }

  // Only the fields that are named here outlast a wipe. The others are as on a new drive.
  @locations.wipe()
  self = Drive {
    fate: @fate,
    pins_when_lost: @pins_when_lost,
    custody: @custody,
    locations: @locations,
    reserve: @reserve,
    gossip: Gossip(@gossip.others),
  }

  @restart()
  out.report(:wiped)
}

fn Drive.write_off(edit self, lost: Set<DriveId>) {
  if not @custody.written_off.has_all(lost) { @gossip.hear_new_write_off() }
  @custody.write_off(lost)
  @locations.forget(lost)
}

fn Drive.restart(edit self) {
  @custody.restart()
  @planner.restart()
  @gossip.restart()
  @awaited.clear()
}

fn Drive.receive(edit self, sender: Place, message: Message, edit out: Outbox) {
  @locations.attendance.hear_from(sender.drive)
  was_dropping = not @custody.attempts.is_empty()
  match message {
    :ask_if_newer(versions) => {
      news = @locations.newer_than(versions)
      if not news.is_empty() { out.send(sender.drive, :newer_records(news)) }
    }
    :newer_records(news) => @learn(news)
    :survey_question(versions) =>
      out.send(sender.drive, :survey_answer(@locations.newer_than(versions), @custody.written_off))
    :survey_answer(news, lost) => {
      @write_off(lost)
      @learn(news)
      @gossip.hear_answer(sender.drive)
    }
    :roll_call => out.send(sender.drive, :present)
    :present => {}
    :fetch(recording) => if @custody.copies.has(recording) {
      out.send(sender.drive, :audio(recording))
    }
    :audio(recording) => @accept_copy(sender, recording, edit out)
    :pin_request(drop, news) => {
      @learn(news)
      @custody.on_pin_request(drop, edit out)
    }
    :pinned(drop) => @custody.on_pinned(sender, drop, edit out)
    :no_copy(drop) => @custody.on_declined(sender.drive, drop, :no_copy, edit out)
    :dropping_too(drop) => @custody.on_declined(sender.drive, drop, :dropping_too, edit out)
    :settled(drop) => @custody.on_settled(drop)
    :written_off(drives) => @write_off(drives)
  }

  if was_dropping and @custody.attempts.is_empty() { @announce_drops(edit out) }
}

fn Drive.learn(edit self, news: News) {
  for record in news {
    if not @custody.written_off.has(record.place.drive) { @locations.learn(record) }
  }
}

// A late or repeated copy is ignored, or it could bring back one that was just dropped.
fn Drive.accept_copy(edit self, sender: Place, recording: Recording, edit out: Outbox) {
  was_awaited = @awaited.swap_remove(recording)
  if was_awaited and recording.gigabytes <= @room() and @custody.store(recording) {
    out.report(:fetched(recording, sender.drive))
  }
}

fn Drive.take_turn(edit self, edit out: Outbox) {
  claim @custody.risks_no_more_than(old @custody)
  claim if (old @custody).stands_by(old out) { @custody.stands_by(out) }

  @turns += 1
  @custody.take_turn(edit out)

  plan = @planner.take_turn(@custody, @locations, @limit(), @gossip.unanswered())
  changed = @locations.publish(@contents(plan))
  for recording in plan.drops {
    // Saying this keeps the proof quick.
    invariant if (old @custody).stands_by(old out) { @custody.stands_by(out) }

    holders = @locations.holders_of(recording).all().map(holder => holder.drive)
    @custody.propose_drop(recording, holders, @locations.records.values(), edit out)
  }

  fetches = plan.fetches.filter(recording => @may_fetch(recording))
  @awaited = Set.of(fetches)
  for recording in fetches { @ask_for_copy(recording, edit out) }

  if changed is some(record) { @gossip.announce(record, edit out) }
  @gossip.ask_around(plan.fetches, @locations, @turns, edit out)
  if @needs_roll_call() {
    is_waiting = @planner.is_waiting_for_holder()
    @gossip.call_roll(edit @locations.attendance, is_waiting, @custody.written_off, edit out)
  }

  @gossip.spread_write_offs(@custody, @locations, edit out)
}

// A copy is never said to be staying while it could be dropped, nor between two tries at that.
fn Drive.contents(self, plan: Plan) -> Contents {
  leaving = Set.of(plan.leaving + @planner.unwanted() + @custody.attempts.keys())
  staying = @custody.copies.difference(leaving)
  is_making_room = plan.leaving.is_empty() and not leaving.is_empty()
  Contents {
    staying: staying.into_list(),
    leaving: leaving.into_list(),
    room: @room(),
    stranded: plan.stranded,
    is_making_room,
    pinned: pinned_for_absent(@custody, @locations),
  }
}

// The drive may be taken away before its next turn, so it says at once which copies are gone. That
// waits for the last open drop, since a new record for each of thousands would be slow.
fn Drive.announce_drops(edit self, edit out: Outbox) {
  claim if @custody.stands_by(old out) { @custody.stands_by(out) }

  last = @locations.records[@custody.place.drive].contents
  leaving = last.leaving.filter(recording => @custody.copies.has(recording))
  stranded = last.stranded.intersection(@custody.copies)
  changed = @locations.publish(Contents { ..last, leaving, stranded, room: @room() })
  if changed is some(record) { @gossip.announce(record, edit out) }
}

fn Drive.may_fetch(self, recording: Recording) -> Bool {
  holders = @locations.holders_of(recording)
  @gossip.allows_fetch(holders, is_at_risk: lessens_risk(@custody.place, holders, recording.rule))
}

// Each turn tries the next holder, since any of them may be unplugged.
fn Drive.ask_for_copy(self, recording: Recording, edit out: Outbox) {
  claim if @custody.stands_by(old out) { @custody.stands_by(out) }

  holders = @locations.holders_of(recording).all()
  out.send(holders[@turns % holders.size].drive, :fetch(recording))
}

// Who is absent matters while some drive wants rid of a copy, or this one is waiting for a holder.
// After a write-off it also matters to a drive that's in line, or each shelved drive ahead of it
// would hold up the replacement.
fn Drive.needs_roll_call(self) -> Bool {
  @locations.records.any((_, record) => not record.contents.leaving.is_empty())
    or @planner.is_waiting_for_holder()
    or (not @custody.written_off.is_empty() and @planner.is_in_line())
}
