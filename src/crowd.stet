// Made-up users. They choose from only a few names, so that they often get in each other's way.
import random
import ./actions { Action, Name, Number, TaskPath, TypedCommand, Way }
import ./board { Board }
import ./client { Kept, fits }
import ./commands { Id }
import ./network { Percent }
import ./world { World }

const people: List<Name> = ["ann", "bob", "cy", "dee", "eve", "finn", "gus", "hal"]
const projects: List<Name> = ["Launch", "Website", "Office", "Hiring"]
const titles: List<Name> = ["Docs", "Logo", "Budget"]

pub type Crowd {
  pub readonly names: List<Name>,
  retries: Percent,  // The chance that a user who has kept work spends their step on it.
  rng: random.Rng,
}

pub fn Crowd.new(size: Size, seed: Int, retries: Percent = 0) -> Crowd {
  require size > 0

  names = List.filled_by(size, index => people.get(index) else Name("user{index + 1}"))
  Crowd { names, retries, rng: random.stream(seed, 2) }  // The world uses streams 0 and 1.
}

// After a pause, someone gives a command. Now and then they first lose or regain their connection.
pub fn Crowd.step(edit self, edit run: World) {
  run.wait(@rng.between(1, 40))
  name = pick(edit @rng, @names)
  is_online = run.devices[name].is_online
  if @rng.chance(if is_online { 0.1 } else { 0.25 }) { run.set_online(name, not is_online) }

  :up(running) = run.devices[name].client else return

  // Without retries no number is drawn here, so a seed's run doesn't depend on what's kept.
  turns_to_kept = @retries > 0 and not running.saved.kept.is_empty() and @rng.below(100) < @retries
  action: Action = if turns_to_kept {
    @choose_for_kept(running.saved.kept, running.view)
  } else {
    :give(@choose(name, running.view))
  }

  run.act(name, action)
}

// Chooses some kept work, and either discards it or retries it in a way that fits it.
fn Crowd.choose_for_kept(edit self, all: Map<Int, Kept>, view: Board) -> Action {
  call = all.value_at(@rng.below(all.size)).call
  number = Number(call.id.number)
  if @rng.chance(0.2) { return :discard(number) }

  var ways: List<Way<Name>> = [
    :unchanged,
    :named(pick(edit @rng, if call.command is :create_project(_) { projects } else { titles })),
  ]

  // allow(slow-guard): each name is one short word.
  if @rng.choice(view.projects.values()) is some(project) { ways.push(:into(Name(project))) }
  ways.retain(way => fits(way, call.command))
  :retry(number, ways[@rng.below(ways.size)])
}

// Chooses a command that the user's screen allows, unless several tries find none.
fn Crowd.choose(edit self, name: Name, view: Board) -> TypedCommand {
  for _ in 0..30 {
    typed = @propose(name, view)
    if is_allowed(typed, name, view) { return typed }
  }

  @propose(name, view)
}

fn is_allowed(typed: TypedCommand, name: Name, view: Board) -> Bool {
  command = typed.resolve(view) catch _ { return false }
  view.ruling(Id { author: name, number: 0 }, command) is :allowed(_)
}

fn Crowd.propose(edit self, name: Name, view: Board) -> TypedCommand {
  project = pick(edit @rng, projects)
  path = @task_on(view) else TaskPath { project, title: pick(edit @rng, titles) }
  match @rng.below(20) {
    0..=1 => :create(project)
    2..=4 => :delete_project(project)
    5..=6 => :add(TaskPath { project, title: pick(edit @rng, titles) })
    7..=9 => :assign(path, name)
    10 => :assign(path, pick(edit @rng, @names))
    11 => :release(path)
    12..=14 => :finish(path)
    15 => :move(path, project)
    else => :delete_task(path)
  }
}

fn Crowd.task_on(edit self, view: Board) -> TaskPath? {
  task = try @rng.choice(view.tasks.values())

  // allow(slow-guard): each name is one short word.
  TaskPath { project: Name(view.projects[task.project]), title: Name(task.title) }
}

fn pick(edit rng: random.Rng, names: [Name]) -> Name { names[rng.below(names.size)] }
