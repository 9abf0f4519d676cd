// Makes random trees and traces, in which exports, renames and faults keep running into each other.
import random { Rng }
import ./census { Row }
import ./line { Cost }
import ./model { Step }
import ./protocol { Time, Timeout }
import ./runs { Run }

// A client that takes these steps one after another.
pub data Writer { start: Time, steps: List<Step> }

// The writers come first in `lines`, so each one's position is its number as a client.
pub data Storm { seed: Int, servers: Size, tree: Text, writers: List<Writer>, lines: Text }

// Changing the order of these draws would give every seed another run.
pub fn draw(seed: Int, draw_writers: fn(edit Rng) -> List<Writer> = four_writers) -> Storm {
  var rng = random.new(seed), lines = ""
  servers = server_count(edit rng)
  tree = delegated_tree(edit rng, servers)
  writers = draw_writers(edit rng)
  for id, writer in writers {
    for step in writer.steps { lines.add("{writer.start} writer{id} {step.words()}\n") }
  }

  lines.add(readers(edit rng))
  lines.add(faults(edit rng, servers))
  Storm { seed, servers, tree, writers, lines }
}

pub fn Storm.run(self, cost: Cost? = none, timeout: Timeout? = none) -> Run {
  runs.run(@tree, @lines, @seed, @servers, cost, timeout)
}

// Returns the entries that the run starts with.
pub fn Storm.first_rows(self) -> List<Row> { runs.run(@tree, "", @seed, @servers).rows }

const folders: List<Text> = ["/a", "/b", "/c", "/a/a", "/a/b", "/b/a", "/a/a/a"]

pub fn pick(edit rng: Rng, words: [Text]) -> Text { words[rng.below(words.size)] }

// A lone server can't export, and many spread the load thin, so most runs have two to four.
fn server_count(edit rng: Rng) -> Size {
  counts: [Size; 8] = [1, 2, 2, 3, 3, 4, 5, 8]
  counts[rng.below(counts.size)]
}

// It's drawn apart from the rest, so that a seed gives the same trace with and without a cost.
pub fn cost(seed: Int) -> Cost {
  var rng = random.stream(seed, 1000)
  costs: [Cost; 6] = [1, 2, 5, 13, 40, 100]
  costs[rng.below(costs.size)]
}

// From less than a round trip to longer than most faults.
pub fn timeout(seed: Int) -> Timeout {
  var rng = random.stream(seed, 1001)
  limits: [Timeout; 8] = [3, 10, 20, 30, 45, 80, 150, 400]
  limits[rng.below(limits.size)]
}

// The folders above, some of them delegated.
fn delegated_tree(edit rng: Rng, servers: Size) -> Text {
  folders
    .map(path => if rng.chance(0.3) { "{path}/ on {rng.below(servers)}" } else { "{path}/" })
    .join("\n")
}

fn any_path(edit rng: Rng) -> Text {
  var path = ""
  for _ in 0..=rng.below(3) { path.add(pick(edit rng, ["/a", "/a", "/b", "/c", "/d"])) }
  path
}

pub fn any_step(edit rng: Rng) -> Step {
  match rng.below(8) {
    0 => :list(any_path(edit rng))
    1 => :create(any_path(edit rng))
    2 | 3 => :create("{any_path(edit rng)}/")
    else => :rename(any_path(edit rng), any_path(edit rng))
  }
}

pub fn four_writers(edit rng: Rng) -> List<Writer> {
  List.filled_by(4, _ => {
    start = rng.below(600)
    Writer { start, steps: List.filled_by(20, _ => any_step(edit rng)) }
  })
}

// Clients that only list, in bursts that keep shifting the load over the first 1.5 s.
fn readers(edit rng: Rng) -> Text {
  var lines = ""
  for reader in 0..12 {
    lines.add("{rng.below(1500)} reader{reader} list {pick(edit rng, folders)} 25 times\n")
  }

  lines
}

// Many of these begin just after a round ends, which is when exports are under way.
fn faults(edit rng: Rng, servers: Size) -> Text {
  var lines = ""
  for _ in 0..rng.below(12) {
    at = if rng.chance(0.5) { rng.below(2000) } else { 200 * rng.below(10) + 20 + rng.below(20) }
    trouble = match rng.below(6) {
      0 | 1 => "crash {rng.below(servers)} for {rng.below(60)}"
      2 => "isolate {rng.below(servers)} for {rng.below(400)}"
      3 => "drop {rng.below(50)}% for {rng.below(800)}"
      4 => "duplicate {rng.below(101)}% for {rng.below(2000)}"
      else => "delay {rng.below(rng.between(1, 400))} for {rng.below(300)}"
    }

    lines.add("{at} {trouble}\n")
  }

  lines
}
