// Pieces of traces that many tests use. Each ends with a newline.
import ./protocol { Time }

// A run ends as soon as all is quiet. This fault loses nothing, and just keeps it going until 1 ms
// after `end`. If that's late enough, all loads have faded to 0.0, so the printed tables don't
// depend on how long each packet took.
pub fn idle_until(end: Time) -> Text { "{end} drop 0% for 1\n" }

// Shows in the final tree whether `path` was made by time `at`. Another client tries to rename it
// then, so the tree has `in_time` if it was in time, and still has `path` if it was late.
pub fn probe(at: Time, path: Str, in_time: Str) -> Text { "{at} check rename {path} {in_time}\n" }

// Gives one folder a quarter of the work and another the rest. If they have the same owner, it
// exports the lighter one.
pub fn burst(at: Time, lighter: Str, heavier: Str) -> Text {
  "{at} ann list {lighter} 100 times\n"
    + ["bo", "cy", "di"].map(client => "{at} {client} list {heavier} 100 times\n").join("")
}

// Clients c0, c1 and so on each do the operation, beginning `gap` ms apart. A # in it stands for
// the client's number.
pub fn crowd(count: Size, operation: Str, start: Time = 0, gap: Time = 0) -> Text {
  List
    .filled_by(count, id => "{start + id * gap} c{id} {operation.replace("#", "{id}")}\n")
    .join("")
}
