// A run that the model follows, so that anything the two disagree on fails the test.
import ./actions { Number }
import ./board { Board }
import ./model { Model }
import ./network { Faults }
import ./script
import ./world { World }

pub data CheckedRun { world: World, model: Model }

pub fn CheckedRun.new(names: [Text], faults: Faults, seed: Int) -> CheckedRun {
  CheckedRun { world: World(names, faults, seed), model: Model() }
}

// Compares what has happened since the last call with the model. A step on kept work has to be
// checked before any more time passes, as it's judged by its client's version.
pub fn CheckedRun.check(edit self) {
  for entry in @world.take_entries() {
    @model.observe(entry, match @world.devices.get(entry.node)?.client {
      some(:up(running)) => running.saved.version
      some(:down(disk)) => disk.version
      none => @world.log().size
    })
  }

  for name, device in @world.devices {
    if device.client is :up(running) {
      @model.check_screen(name, running.saved.version)
      @model.check_kept(name, running.list_kept())
    }
  }
}

// Takes and checks some of ann's and bob's steps. Unlike in a script, a user's step takes no time.
pub fn CheckedRun.play(edit self, steps: Str) {
  for step in script.parse("clients ann bob\n{steps}").steps {
    if step is :act(name, action) { @world.act(name, action) } else { step.perform(edit @world) }
    @check()
  }
}

// Ends the run, checks how it ended, and returns the board that everyone sees.
pub fn CheckedRun.finish(edit self) -> ignorable Board {
  agreed = @world.finish()
  @check()
  @model.check_finished()
  for name, _ in @world.devices { @model.check_screen(name, @world.log().size) }
  agreed
}

// The number of one of the user's pending commands or, now and then, any number.
pub fn CheckedRun.pick_pending(self, name: Str, choice: u8) -> Number {
  numbers = @model.pending(name).map(call => call.id.number) + [Int(choice) + 1]
  Number(numbers[Int(choice) % numbers.size])
}
