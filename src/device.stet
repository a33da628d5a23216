// A tablet with its simulated disk. What's entered on it is saved at once. What it hears from
// others is saved only now and then, since it can ask for that again.
import ./questionnaire { Questionnaire }
import ./register { EntryId, Role }
import ./tablet { Action, Entry, Message, Tablet, records }

pub type Device {
  pub readonly name: Text,
  pub readonly role: Role,
  pub readonly disk: List<Entry> = [],
  pub readonly memory: Tablet?,  // This is none from a crash until the restart.
}
  claim if @memory is some(running) { running.log.starts_with(@disk) }
  claim if @memory is some(running) { running.name == @name and running.role == @role }

  // What has been saved is never lost or changed.
  claim every method { @disk.starts_with(old @disk) }

pub data IsDown {}

pub fn Device.new(name: Str, role: Role) -> Device {
  Device { name, role, memory: Tablet.new(name, role) }
}

pub fn Device.is_running(self) -> Bool { @memory is not none }

pub fn Device.enter(edit self, form: Questionnaire, address: Str, action: Action) -> EntryId {
  claim if succeeds { @memory is some(running) and running.log == @disk }

  // What's confirmed is on the disk, where it wasn't before.
  claim if succeeds {
    @disk.size > (old @disk).size
      and @disk.last() is some(entry)
      and entry.stamp.id == result
      and records(entry, address, action)
  }

  edit running = @memory else fail IsDown {}
  id = running.enter(form, address, action)
  @save()
  id
}

// The power fails partway through `enter`. The entry was never confirmed, and may or may not
// survive.
pub fn Device.enter_and_crash(
  edit self,
  form: Questionnaire,
  address: Str,
  action: Action,
  written: Size,
) {
  // It mustn't carry on with an entry that's unsaved, whose id it could later give to another.
  claim if succeeds { @memory is none }

  edit running = @memory else fail IsDown {}
  _ = running.enter(form, address, action)
  @crash(written)
}

// A device that's down misses the message.
pub fn Device.receive(edit self, message: Message) -> Message? {
  edit running = try @memory
  running.receive(message)
}

pub fn Device.unsaved(self) -> Size {
  running = @memory else return 0
  running.log.size - @disk.size
}

pub fn Device.save(edit self) { @write(@unsaved()) }

// The power fails during a save, when at most this many whole entries have reached the disk.
pub fn Device.crash(edit self, written: Size) {
  @write(written)
  @memory = none
}

pub fn Device.restart(edit self) {
  claim @memory is some(running) and running.log == @disk

  @memory = Tablet.new(@name, @role, @disk)
}

fn Device.write(edit self, count: Size) {
  if @memory is some(running) { @disk.extend(running.log[@disk.size..].first_items(count)) }
}
