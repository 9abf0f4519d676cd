// Taking time. With a cost, each create, list and rename goes through the line before it's served.
part of server

fn Server.needs_work(self, request: Request) -> Bool {
  line = @memory.line else return false
  if request.action is :look_up(_) or line.worked.has(request) { return false }

  receipt = @disk.store.folders[request.folder].receipts.get(request.client) else return true
  receipt.number < request.number
}

fn Server.join_line(edit self, request: Request) {
  edit line = @memory.line else panic("only a server with a line has work to do")
  if not line.join(request, @now) { return }

  length = line.length()
  @notify(:joined(request, length))
  if length == 1 { @await_work() }
}

// Call this whenever other work may have come in hand. An alarm too many does no harm.
fn Server.await_work(edit self) {
  if @memory.line is some(line) and line.in_hand is some(work) {
    @set_alarm(work.began + line.cost - @now, :finish_work)
  }
}

fn Server.finish_work(edit self) {
  edit line = @memory.line else panic("only a server with a line has work to do")
  request = line.finish(@now) else return
  @notify(:worked(request))
  @await_work()
  @serve(request)
}
