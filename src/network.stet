// All the drives, and the messages between them. Whoever runs it chooses what happens next: any
// message may be delivered at any time, any number of times or never, but none can be forged.
import ./drive { Drive, Input, Sizes }
import ./events { Event }
import ./messages { Message }
import ./recordings { BuildingId, DriveId, Place, Recording }

// Messages are numbered in the order that they're sent.
pub type Ticket = Int

pub data Envelope { from: DriveId, to: DriveId, message: Message }

pub type Network {
  pub readonly drives: List<Drive>,
  pub readonly in_flight: Map<Ticket, Envelope> = Map(),
  pub readonly next_ticket: Ticket = 0,
}

pub fn Network.new(drives: [(BuildingId, Sizes)]) -> Network {
  Network {
    drives: List.filled_by(drives.size, id => {
      (building, sizes) = drives[id]
      Drive(Place { drive: id, building }, sizes, drives.size)
    }),
  }
}

// Gives a drive an input that doesn't come from the network.
pub fn Network.prompt(edit self, id: DriveId, input: Input) -> List<Event> {
  require input is not :message(_, _)

  @step(id, input)
}

// The message stays in flight until it's discarded, so it can be delivered again.
pub fn Network.deliver(edit self, ticket: Ticket) -> List<Event> {
  envelope = @in_flight[ticket]
  @step(envelope.to, :message(@drives[envelope.from].custody.place, envelope.message))
}

pub fn Network.discard(edit self, ticket: Ticket) { @in_flight.swap_remove(ticket) }

fn Network.step(edit self, id: DriveId, input: Input) -> List<Event> {
  out = @drives[id].handle(input)
  for letter in out.letters {
    @in_flight[@next_ticket] = Envelope { from: id, to: letter.to, message: letter.message }
    @next_ticket += 1
  }

  out.events
}

// Where a recording's copies really are, which no drive can know.
pub fn Network.copies_of(self, recording: Recording) -> List<Place> {
  var places = List<Place>()
  for drive in @drives {
    if drive.custody.copies.has(recording) { places.push(drive.custody.place) }
  }

  places
}
