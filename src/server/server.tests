import ../layout
import ../protocol { Action }

const root = EntryId { birthplace: 0, serial: 0 }

fn lone_server(tree: Str) -> Server {
  entries = layout.parse(tree, 1)
  Server.new(0, entries.deal(1)[0], entries.entries.size)
}

// Sends client 0's request about the root, and returns the answer, if there is one.
fn Server.ask(edit self, number: Int, action: Action) -> Answer? {
  @serve(Request { client: 0, number, folder: root, action })
  @take_effects()
    .filter_map(effect => {
      if effect is :send(:reply(_, _, reply)) { some(reply.answer) } else { none }
    })
    .first()
}

test "a created entry can be looked up and listed, and isn't replaced" {
  var server = lone_server("/a")
  expect server.ask(1, :look_up("b")) == :done(:missing)
  expect server.ask(2, :create("b", :folder)) == :done(:ok)
  expect server.ask(3, :look_up("b")) is some(:found(Link { kind: :folder, .. }))
  expect server.ask(4, :create("a", :folder)) == :done(:exists)
  expect server.ask(5, :list) == :listing([("a", :file), ("b", :folder)])
}

test "a repeated request gets the same answer, and an outdated one gets none" {
  var server = lone_server("")
  expect server.ask(2, :create("a", :file)) == :done(:ok)
  expect server.ask(2, :create("a", :file)) == :done(:ok)
  expect server.ask(1, :create("b", :file)) is none
  expect server.ask(3, :list) == :listing([("a", :file)])
}
